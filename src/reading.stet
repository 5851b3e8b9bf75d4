// Reads a trace from a file or a pipe.
import io
import ./parse { Parser }
import ./recorder { Recorder }
import ./trace { Trace }

const byte_order_mark = "\u{feff}"

pub fn read_stream(take input: io.Reader) -> Trace {
  var parser = Parser.new(), recorder = Recorder.new(), wanted = byte_order_mark.size
  _ = input.fill(wanted)
  if input.buffered().starts_with(byte_order_mark) { input.skip(wanted) }

  loop {
    is_last = input.fill(wanted) < wanted
    text = input.buffered()
    end = if is_last { text.size } else { whole_lines(text).size }
    wanted = 2 * (text.size - end) + 1  // Doubling keeps the work on a very long line linear.
    parser.add_lines(text[..end])
    recorder.add(parser.take_batch(), 0)
    if is_last { return recorder.finish() }
    input.skip(end)
  }
}

fn whole_lines(text: [u8]) -> [u8] { text[..(text.find_last('\n') else -1) + 1] }
