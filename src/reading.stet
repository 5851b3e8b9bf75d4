// Reads traces from pipes, or from regular files on all cores.
import cores
import io
import tasks
import ./batch { Batch }
import ./parse { Parser, whole_lines }
import ./recorder { BadLine, Recorder }
import ./rewrites { Rewrites, no_rewrites }
import ./schedule { Fault, Jobs, Part, Run, Schedule }
import ./trace { Trace }

const byte_order_mark = "\u{feff}"

// Reads a pipe, or a file on just one core.
pub fn read_stream(take input: io.Reader, rewrites: Rewrites = no_rewrites) -> Trace {
  var parser = Parser.new(rewrites), recorder = Recorder.new(), events = Batch {}
  var wanted = byte_order_mark.size
  _ = input.fill(wanted)
  if input.buffered().starts_with(byte_order_mark) {
    input.skip(wanted)
    if input.fill(1) == 0 { fail BadLine { number: 1, problem: :cut_short } }
  }

  loop {
    is_last = input.fill(wanted) < wanted
    text = input.buffered()
    end = if is_last { text.size } else { whole_lines(text).size }
    wanted = 2 * (text.size - end) + 1  // Doubling keeps the work on a very long line linear.
    events.clear()
    parser.add_lines(text[..end], edit events)
    recorder.add(events, 0)
    if is_last { return recorder.finish() }
    input.skip(end)
  }
}

// A part is one core's job, and is read in pieces that stay in that core's cache.
data Sizes { part: Size = 1 << 20, piece: Size = 128 << 10 }

// A regular file, whose text is in `start..end`.
pub type Source { file: io.File, start: Size, end: Size }

// Takes in as much of the file as there is now. Fails if that's less than its size, as in /sys.
pub fn Source.new(take file: io.File) -> Source {
  end = file.size()
  if end > 0 and file.read_exact(end - 1, 1) is none { fail file.error(:busy) }

  first_bytes = file.read_exact(0, min(end, byte_order_mark.size)) else fail file.error(:busy)
  Source {
    file,
    start: if first_bytes == byte_order_mark.bytes { first_bytes.size } else { 0 },
    end,
  }
}

// What's wrong with the first file that has a fault.
pub data BadFile { index: Size, fault: Fault }

// For less text than this, huge pages would cost more than they save.
const huge_page_bytes = 256 << 20

pub fn read_files(sources: [Source], rewrites: Rewrites = no_rewrites) -> List<Trace> {
  sizes = Sizes {}
  bytes = sources.sum(source => source.end)
  if bytes > huge_page_bytes { cores.use_huge_pages() }

  // Starting threads would take longer than a small job does, here or later.
  cores.at_most(bytes / sizes.part + 1)
  read_parts(sources, cores.count(), sizes, rewrites)
}

fn read_parts(
  sources: [Source],
  core_count: Size,
  sizes: Sizes,
  rewrites: Rewrites = no_rewrites,
) -> List<Trace> {
  part_counts: List<Size> =
    sources.map(source => max((source.end - source.start).ceil_div(sizes.part), 1))
  with Jobs = Schedule(part_counts, core_count) {
    cores.each(core_count, core => work(sources, core, sizes, rewrites))
    List.filled_by(sources.size, index => match Jobs.take_outcome(index) {
      :finished(trace) => trace
      :failed(fault) => fail BadFile { index, fault }
      :pending => panic("a file is only given up after an earlier one has failed")
    })
  }
}

fn work(sources: [Source], core: Size, sizes: Sizes, rewrites: Rewrites) {
  var parsers = List.filled_by(sources.size, _ => Parser.new(rewrites)), buffer = List<u8>()
  loop {
    match Jobs.next_job(core) {
      :parse(job) => {
        var part = job
        part.events.clear()
        sources[part.file].parse_part(
          part.number,
          sizes,
          edit parsers[part.file],
          edit buffer,
          edit part.events,
        ) catch e {
          part.error = e
        }

        Jobs.add_part(part)
      }
      :record(run) => record(run)
      :wait => { _ = tasks.sleep(100us) }
      :stop => return
    }
  }
}

fn record(take run: Run) {
  for part in run.parts {
    run.recorder.add(part.events, part.core, part.progress) catch line {
      Jobs.end(run.file, :failed(:bad_line(line)))
      return
    }

    if part.error is some(error) {
      Jobs.end(run.file, :failed(:unreadable(error)))
      return
    }
  }

  if run.is_last {
    Jobs.end(run.file, :finished((take run.recorder).finish()))
  } else {
    Jobs.return_run(run)
  }
}

// Parses the lines that begin in a part, and reads on to the end of the last of them.
fn Source.parse_part(
  self,
  number: Size,
  sizes: Sizes,
  edit parser: Parser,
  edit buffer: List<u8>,
  edit into: Batch,
) {
  is_just_a_mark = @start > 0 and @start == @end
  if is_just_a_mark { parser.add_cut_line("", edit into) }

  start = @start + number * sizes.part
  end = min(start + sizes.part, @end)
  var at = if number == 0 { start } else { @next_line(start - 1, end, sizes, edit buffer) }
  var wanted = sizes.piece
  while at < end {
    count = min(min(wanted, end - at + wanted / 64), @end - at)
    @read(at, count, edit buffer)
    text = buffer[..count]
    lines = if at + count < end {
      whole_lines(text)
    } else if text[end - at - 1..].find('\n') is some(extra) {
      text[..end - at + extra]
    } else if at + count == @end {
      text
    } else {
      whole_lines(text)
    }

    parser.add_lines(lines, edit into)
    at += lines.size
    wanted = if lines.is_empty() { 2 * wanted } else { sizes.piece }
  }
}

// Returns the position after the first newline in `from..end`, or `end` if there's none.
fn Source.next_line(self, from: Size, end: Size, sizes: Sizes, edit buffer: List<u8>) -> Size {
  step = sizes.piece.ceil_div(64)
  for at in from..end by step {
    count = min(step, end - at)
    @read(at, count, edit buffer)
    if buffer[..count].find('\n') is some(newline) { return at + newline + 1 }
  }

  end
}

// Fails as a Reader does if the file has become shorter.
fn Source.read(self, at: Size, count: Size, edit buffer: List<u8>) {
  buffer.grow_to(count, 0)
  if @file.read_at(at, edit buffer[..count]) < count { fail @file.error(:busy) }
}
