// allocdiff BEFORE AFTER
//
// Reads two allocation traces, and explains the difference between their peaks.
import cli
import cores
import io
import system
import ./align { align }
import ./reading
import ./recorder { BadLine }
import ./report { report }
import ./trace { Trace }

// Explains why one build's memory use peaks higher or lower than another's.
data Options {
  before: cli.File,  // the old build's trace
  after: cli.File,   // the new build's trace of the same job
  top: Size = 20,    // how many changes to list before the rest are added up
}

Options is cli.Cli { before as "BEFORE", after as "AFTER", top as "-n --top N" }

data Failure { exit_code: u8, message: Text }

fn read_trace(file: cli.File) -> Trace {
  reading.read_stream(io.reader(file.path())) catch e {
    fail match e {
      BadLine(line) => Failure {
        exit_code: 1,
        message: "{file}:{line.number}: {line.problem.message}",
      }
      io.Error(error) => Failure { exit_code: 2, message: error.unquoted() }
    }
  }
}

fn run(options: Options) {
  var traces = cores.map([options.before, options.after], read_trace)
  after = traces.remove(1)
  matching = align(traces.remove(0), after)
  io.write_stdout(report(matching, options.top)) catch e {
    fail Failure { exit_code: 3, message: "the output is incomplete: {e.unquoted()}" }
  }
}

fn main() -> u8 {
  options = cli.read<Options>("allocdiff") catch e { return cli.report(e) }
  run(options) catch e {
    return io.report(e.exit_code, "allocdiff: {system.unquoted_line(e.message)}")
  }

  0
}
