// Reads a trace from a file or a pipe.
//
// A file is cut into parts. Each core reads and parses a part at a time, and the cores take turns
// at recording the batches in order.
import cores
import io
import ./batch { Batch }
import ./parse { Parser }
import ./recorder { Recorder }
import ./trace { Trace }

const byte_order_mark = "\u{feff}"

// Reads a pipe, or a file on just one core.
pub fn read_stream(take input: io.Reader) -> Trace {
  var parser = Parser.new(), recorder = Recorder.new(), events = Batch {}
  var wanted = byte_order_mark.size
  _ = input.fill(wanted)
  if input.buffered().starts_with(byte_order_mark) { input.skip(wanted) }

  loop {
    is_last = input.fill(wanted) < wanted
    text = input.buffered()
    end = if is_last { text.size } else { whole_lines(text).size }
    wanted = 2 * (text.size - end) + 1  // Doubling keeps the work on a very long line linear.
    events.clear()
    parser.add_lines(text[..end], edit events)
    recorder.add(events, 0)
    if is_last { return recorder.finish() }
    input.skip(end)
  }
}

fn whole_lines(text: [u8]) -> [u8] { text[..(text.find_last('\n') else -1) + 1] }

// A part is one core's job, and is read in pieces that stay in that core's cache.
data Sizes { part: Size = 2 << 20, piece: Size = 128 << 10 }

// What a core needs for a part. It's used again, since its parser has learned the call paths.
type Worker { number: Size, parser: Parser = Parser.new(), buffer: List<u8> = [] }

type Pool { idle: List<Worker> = [], count: Size = 0, spare_batches: List<Batch> = [] }

locked port Workers = Pool { lend, give_back, spare_batch, recycle }

fn Pool.lend(edit self) -> Worker {
  @idle.pop() else {
    @count += 1
    return Worker { number: @count - 1 }
  }
}

fn Pool.give_back(edit self, take worker: Worker) { @idle.push(worker) }

fn Pool.spare_batch(edit self) -> Batch { @spare_batches.pop() else Batch {} }

fn Pool.recycle(edit self, take events: Batch) { @spare_batches.push(events) }

// Reads as much of a regular file as there is now.
pub fn read_file(file: io.File) -> Trace { read_parts(file, file.size(), Sizes {}) }

fn read_parts(file: io.File, size: Size, sizes: Sizes) -> Trace {
  first = text_start(file, size)
  with Workers = Pool {} {
    (recorder, _) = cores.fold_stream(
      first,
      (edit next_start) => {
        if next_start >= size { return none }

        // Workers are lent in the order of the parts, so each one's batches stay in order too.
        start = replace(edit next_start, next_start + sizes.part)
        (start, Workers.lend())
      },
      :in_order,
      Recorder.new(),
      (take job) => {
        var worker = take job.1
        end = min(job.0 + sizes.part, size)
        start = if job.0 == first { first } else { worker.next_line(file, job.0 - 1, end, sizes) }
        var events = Workers.spare_batch()
        events.clear()
        worker.parse_lines(file, size, start, end, sizes, edit events)
        parsed = (events, worker.number)
        Workers.give_back(worker)
        parsed
      },
      (edit recorder, take parsed) => {
        recorder.add(parsed.0, parsed.1)
        Workers.recycle(take parsed.0)
      },
    )

    recorder.finish()
  }
}

// Parses the lines that begin in `start..end`, and reads on to the end of the last of them.
fn Worker.parse_lines(
  edit self,
  file: io.File,
  size: Size,
  start: Size,
  end: Size,
  sizes: Sizes,
  edit into: Batch,
) {
  var at = start, wanted = sizes.piece
  while at < end {
    count = min(min(wanted, end - at + wanted / 64), size - at)
    @read(file, at, count)
    text = @buffer[..count]
    lines = if at + count < end {
      whole_lines(text)
    } else if text[end - at - 1..].find('\n') is some(extra) {
      text[..end - at + extra]
    } else if at + count == size {
      text
    } else {
      whole_lines(text)
    }

    @parser.add_lines(lines, edit into)
    at += lines.size
    wanted = if lines.is_empty() { 2 * wanted } else { sizes.piece }
  }
}

fn text_start(file: io.File, size: Size) -> Size {
  first_bytes = file.read_exact(0, min(size, byte_order_mark.size)) else fail file.error(:busy)
  if first_bytes == byte_order_mark.bytes { first_bytes.size } else { 0 }
}

// Returns the position after the first newline in `from..end`, or `end` if there's none.
fn Worker.next_line(edit self, file: io.File, from: Size, end: Size, sizes: Sizes) -> Size {
  step = sizes.piece.ceil_div(64)
  for at in from..end by step {
    count = min(step, end - at)
    @read(file, at, count)
    if @buffer[..count].find('\n') is some(newline) { return at + newline + 1 }
  }

  end
}

// Fails as a Reader does if the file has become shorter.
fn Worker.read(edit self, file: io.File, at: Size, count: Size) {
  @buffer.grow_to(count, 0)
  if file.read_at(at, edit @buffer[..count]) < count { fail file.error(:busy) }
}
