import ./helpers { Event, explain_texts, plain_peak, summary_of, trace_text }

test "each cause is named, and ranked by its bytes" {
  before = "a10 b20"
  after = "a15 b20 b20 c90"
  expect summary_of(before, after) == "new c 90, more frequent b 20, larger a 5"
  expect summary_of(after, before) == "gone c -90, less frequent b -20, smaller a -5"
}

test "gains and losses are both listed when they cancel" {
  expect summary_of("a10", "b10") == "new b 10, gone a -10"
}

test "a call path's larger and smaller blocks share a line" {
  expect summary_of("a10 a50", "a30 a45") == "larger a 15"
}

test "a change away from the peaks is listed with no bytes" {
  expect summary_of("a90 -a b1", "a90 -a b2 c3") == "larger b 0, new c 0"
}

test "when the peak moves, the blocks that it leaves behind aren't blamed" {
  expect summary_of("a90 -a b10 c30", "a90 -a b10 c200") == "larger c 170, timing a -50"
}

test "an inner loop's extra blocks don't shift the sizes of the rest" {
  expect summary_of("a1 x10 a1 x20 a1 x30", "a1 x10 x5 a1 x20 x5 a1 x30 x5") == "more frequent x 15"
}

test "empty traces, empty blocks and the largest sizes" {
  expect summary_of("", "") == "" and summary_of("", "a0") == "new a 0"
  most = Int.max_value()
  expect summary_of("a{most}", "b{most}") == "new b {most}, gone a -{most}"
}

test "the entries add up to the change in the peak" (first: List<Event>, second: List<Event>) {
  entries = explain_texts(trace_text(first), trace_text(second))
  expect entries.sum(entry => entry.bytes) == plain_peak(second) - plain_peak(first)
  expect entries.is_sorted_by(entry => -entry.bytes.abs())
}

test "swapping the traces turns each gain into a loss" (first: List<Event>, second: List<Event>) {
  forward = explain_texts(trace_text(first), trace_text(second))
  backward = explain_texts(trace_text(second), trace_text(first))
  expect forward.map(entry => (entry.cause.name, entry.bytes, entry.gain.blocks)).sorted()
    == backward.map(entry => (entry.cause.name, -entry.bytes, entry.loss.blocks)).sorted()
}
