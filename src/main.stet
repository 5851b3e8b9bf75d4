// allocdiff BEFORE AFTER
//
// Reads two allocation traces, and explains the difference between their peaks.
import cli
import cores
import io
import system
import ./align { align }
import ./reading
import ./recorder { BadLine }
import ./report { report }
import ./trace { Trace }

// Explains why one build's memory use peaks higher or lower than another's.
data Options {
  before: cli.File,  // the old build's trace
  after: cli.File,   // the new build's trace of the same job
  top: Size = 20,    // how many changes to list before the rest are added up
}

Options is cli.Cli { before as "BEFORE", after as "AFTER", top as "-n --top N" }

data Failure { exit_code: u8, message: Text }

// A regular file can keep every core busy. A pipe can't, so then the two are read side by side.
fn read_traces(files: [cli.File]) -> List<Trace> {
  if files.all(is_regular) {
    files.map(file => named(file, () => reading.read_file(io.open(file.path()))))
  } else {
    cores.map(files, file => named(file, () => reading.read_stream(io.reader(file.path()))))
  }
}

// What's wrong with a file is left for its reading to report. Those in /proc claim to be empty.
fn is_regular(file: cli.File) -> Bool {
  stat = io.stat(file.path()) catch _ { return false }
  stat is some(found) and found.kind is :file and found.size > 0
}

// Says which file a failure is about.
fn named(file: cli.File, read: fn() -> Trace fails BadLine | io.Error) -> Trace {
  read() catch e {
    fail match e {
      BadLine(line) => Failure {
        exit_code: 1,
        message: "{file}:{line.number}: {line.problem.message}",
      }
      io.Error(error) => Failure { exit_code: 2, message: error.unquoted() }
    }
  }
}

fn run(options: Options) {
  var traces = read_traces([options.before, options.after])
  after = traces.remove(1)
  matching = align(traces.remove(0), after)
  io.write_stdout(report(matching, options.top)) catch e {
    fail Failure { exit_code: 3, message: "the output is incomplete: {e.unquoted()}" }
  }
}

fn main() -> u8 {
  options = cli.read<Options>("allocdiff") catch e { return cli.report(e) }
  run(options) catch e {
    return io.report(e.exit_code, "allocdiff: {system.unquoted_line(e.message)}")
  }

  0
}
