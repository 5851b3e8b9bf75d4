// This folder is the program as it was before it was tuned, for the tests to compare with. It
// shares no code with the real one. To change an answer, change it in both.
import ./align { align }
import ./parse { Parser }
import ./report { report }
import ./trace { Trace }

pub data BadLine { number: Int, message: Text }

pub fn read_trace(text: [u8]) -> Trace {
  var parser = Parser.new()
  for index, line in text.lines() {
    parser.add_line(line) catch problem {
      fail BadLine { number: index + 1, message: problem.message }
    }
  }

  parser.finish()
}

// Lists the partner of each block in `before`.
pub fn partners(before: [u8], after: [u8]) -> List<u32?> {
  side = align(read_trace(before), read_trace(after)).before
  List.filled_by(side.trace.blocks.size, id => side.partner(id))
}

pub fn output(before: [u8], after: [u8], top: Size) -> Text {
  report(align(read_trace(before), read_trace(after)), top)
}
