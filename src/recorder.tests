import random
import ./jobs { untidy_trace }
import ./parse { Parser }

// Records the lines in batches of `batch_size`, and returns the one that's refused, if any.
fn refused_line(lines: [Str], batch_size: Size, max_blocks: Size) -> BadLine? {
  var parser = Parser.new(), recorder = Recorder { live: LiveBlocks(), max_blocks }
  for chunk in lines.chunks(batch_size) {
    var events = Batch {}
    parser.add_lines(chunk.join("\n") + "\n", edit events)
    recorder.add(events, 0) catch line { return line }
  }

  none
}

test "a trace is refused at its first block past the limit, and not before" (seed: u32) {
  var rng = random.new(seed)
  text = untidy_trace(edit rng).replace("free t0", "# a comment\nfree t0")
  lines = text.lines()
  allocating = List.filled_by(lines.size, at => at).filter(at => lines[at].contains("alloc"))
  max_blocks = each(0, rng.below(allocating.size + 1), allocating.size)
  expect refused_line(lines, 1 + rng.below(100), max_blocks)
    == allocating.get(max_blocks).map(at => BadLine { number: at + 1, problem: :too_many_blocks })
}
