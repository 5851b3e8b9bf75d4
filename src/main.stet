// allocdiff BEFORE AFTER
//
// Reads two allocation traces, and explains the difference between their peaks.
import cli
import cores
import io
import system
import ./align { align }
import ./parse { Parser, Problem }
import ./report { report }
import ./trace { Trace }

// Explains why one build's memory use peaks higher or lower than another's.
data Options {
  before: cli.File,  // the old build's trace
  after: cli.File,   // the new build's trace of the same job
  top: Size = 20,    // how many changes to list before the rest are added up
}

Options is cli.Cli { before as "BEFORE", after as "AFTER", top as "-n --top N" }

data Failure { exit_code: u8, message: Text }

fn read_trace(file: cli.File) -> Trace {
  var parser = Parser.new(), line_number = 0
  io.reader(file.path()).each_line(line => {
    line_number += 1
    parser.add_line(line)
  }) catch e {
    fail match e {
      Problem(problem) => Failure {
        exit_code: 1,
        message: "{file}:{line_number}: {problem.message}",
      }
      io.Error(error) => Failure { exit_code: 2, message: error.unquoted() }
    }
  }

  parser.finish()
}

fn run(options: Options) {
  var traces = cores.map([options.before, options.after], read_trace)
  after = traces.remove(1)
  matching = align(traces.remove(0), after)
  io.write_stdout(report(matching, options.top)) catch e {
    fail Failure { exit_code: 3, message: "the output is incomplete: {e.unquoted()}" }
  }
}

fn main() -> u8 {
  options = cli.read<Options>("allocdiff") catch e { return cli.report(e) }
  run(options) catch e {
    return io.report(e.exit_code, "allocdiff: {system.unquoted_line(e.message)}")
  }

  0
}
