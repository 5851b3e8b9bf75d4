// This folder is the whole program, written plainly and with no care for speed, for the tests to
// compare with. It shares no code with the real one. To change an answer, change it in both.
import ./align { align }
import ./options { Options }
import ./parse { Parser, Problem }
import ./report { frames_report, report }
import ./trace { Trace }

pub data BadLine { number: Int, message: Text }

pub fn read_trace(text: [u8], options: Options = Options {}) -> Trace {
  var parser = Parser.new(options)
  is_cut_short = not text.is_empty() and not text.ends_with("\n")
  ended = if is_cut_short { concat([text, "\n"]) } else { copy text }
  lines = ended.lines()
  for index, line in lines {
    parser.add_line(line) catch problem {
      fail BadLine { number: index + 1, message: problem.message }
    }
  }

  if is_cut_short {
    fail BadLine { number: lines.size, message: Problem.cut_short.message }
  }

  parser.finish()
}

// Lists the partner of each block in `before`.
pub fn partners(before: [u8], after: [u8]) -> List<u32?> {
  side = align(read_trace(before), read_trace(after)).before
  List.filled_by(side.trace.blocks.size, id => side.partner(id))
}

pub fn output(before: [u8], after: [u8], top: Size, options: Options = Options {}) -> Text {
  report(align(read_trace(before, options), read_trace(after, options)), top, options)
}

pub fn frames_output(before: [u8], after: [u8], options: Options) -> Text {
  frames_report(read_trace(before, options), read_trace(after, options))
}
