// allocdiff BEFORE AFTER
//
// Reads two allocation traces, and explains the difference between their peaks.
import cli
import cores
import io
import system
import ./align { align }
import ./last_frames { FrameCount }
import ./patterns { Patterns }
import ./reading { Source }
import ./recorder { BadLine }
import ./report { frames_report, report }
import ./rewrites { Rewrites }
import ./schedule { Fault }
import ./trace { Trace }

// Explains why one build's memory use peaks higher or lower than another's.
data Options {
  before: cli.File,  // the old build's trace
  after: cli.File,  // the new build's trace of the same job
  top: Size = 20,  // how many changes to list before the rest are added up
  renames: List<(Text, Text)>,  // read the name OLD as NEW in both traces
  skips: List<cli.AnyText>,  // drop each frame that matches, where * is any text
  only: List<cli.AnyText>,  // list only the changes whose call path has a frame that matches
  last: FrameCount?,  // cut call paths to their last N frames, and add up the changes by those
  frames: Bool,  // list the frames that only one trace has, in place of the changes
}
  where not frames or last is none, "--frames can't be given with --last",
    not frames or only.is_empty(), "--frames can't be given with --only"

Options is cli.Cli {
  before as "BEFORE",
  after as "AFTER",
  top as "-n --top N",
  renames as "--rename OLD=NEW",
  skips as "--skip PATTERN",
  only as "--only PATTERN",
  last as "--last N"
}

data Failure { exit_code: u8, message: Text }

fn read_traces(files: [cli.File], rewrites: Rewrites) -> List<Trace> {
  sources = files.filter_map(open_regular)
  if sources.size == files.size {
    return reading.read_files(sources, rewrites) catch bad {
      fail failure(files[bad.index], bad.fault)
    }
  }

  cores.map(files, file => reading.read_stream(io.reader(file.path()), rewrites) catch e {
    fail match e {
      BadLine(line) => failure(file, :bad_line(line))
      io.Error(error) => failure(file, :unreadable(error))
    }
  })
}

// Returns none for what has to be read in order, such as a pipe, or a file in /proc that claims to
// be empty. If the file can't be opened, that's left for its reading in order to report.
fn open_regular(file: cli.File) -> Source? {
  {
    stat = try io.stat(file.path())
    if stat.kind is :file and stat.size > 0 { Source(io.open(file.path())) } else { none }
  } catch _ {
    none
  }
}

fn failure(file: cli.File, fault: Fault) -> Failure {
  match fault {
    :bad_line(line) => Failure {
      exit_code: 1,
      message: "{file}:{line.number}: {line.problem.message}",
    }
    :unreadable(error) => Failure { exit_code: 2, message: error.unquoted() }
  }
}

// Two readers would each get a part of it. A file that can't be looked at is left for its reading
// to report.
fn is_one_pipe(before: cli.File, after: cli.File) -> Bool {
  {
    (some(first), some(second)) = (io.stat(before.path()), io.stat(after.path())) else return false
    first.kind is :pipe and first.is_same_file(second)
  } catch _ {
    false
  }
}

fn run(options: Options, rewrites: Rewrites, only: Patterns) {
  if is_one_pipe(options.before, options.after) {
    fail Failure { exit_code: 2, message: "BEFORE and AFTER are the same pipe" }
  }

  var traces = read_traces([options.before, options.after], rewrites)
  after = traces.remove(1)
  before = traces.remove(0)
  text = if options.frames {
    frames_report(before, after)
  } else {
    report(align(before, after), options.top, options.last, only)
  }

  io.write_stdout(text) catch e {
    fail Failure { exit_code: 3, message: "the output is incomplete: {e.unquoted()}" }
  }
}

fn main() -> u8 {
  options = cli.read<Options>("allocdiff") catch e { return cli.report(e) }
  rewrites = Rewrites(options.renames, options.skips.map(skip => skip.text())) catch misuse {
    return cli.report(cli.invalid("allocdiff", misuse.message))
  }

  only = Patterns.parse(options.only.map(pattern => pattern.text())) else {
    message: LogLine =
      "--only takes a pattern for one frame, so it can't be empty or hold a semicolon"
    return cli.report(cli.invalid("allocdiff", message))
  }

  run(options, rewrites, only) catch e {
    return io.report(e.exit_code, "allocdiff: {system.unquoted_line(e.message)}")
  }

  0
}
