import ./align { align }
import ./helpers { Step, parse_text, plain_peak, sketch, trace_text }

fn summary(before: Str, after: Str) -> Text {
  matching = align(sketch(before), sketch(after))
  lines =
    explain(matching).map(entry => "{entry.label()} {matching.paths()[entry.path]} {entry.bytes}")
  lines.join(", ")
}

fn explain_texts(before: Str, after: Str) -> List<Entry> {
  explain(align(parse_text(before), parse_text(after)))
}

test "each cause is named, and ranked by its bytes" {
  before = "a10 b20"
  after = "a15 b20 b20 c90"
  expect summary(before, after) == "new c 90, more frequent b 20, larger a 5"
  expect summary(after, before) == "gone c -90, less frequent b -20, smaller a -5"
}

test "gains and losses are both listed when they cancel" {
  expect summary("a10", "b10") == "new b 10, gone a -10"
}

test "a call path's larger and smaller blocks share a line" {
  expect summary("a10 a50", "a30 a45") == "larger a 15"
}

test "a change away from the peaks is listed with no bytes" {
  expect summary("a90 -a b1", "a90 -a b2 c3") == "larger b 0, new c 0"
}

test "when the peak moves, the blocks that it leaves behind aren't blamed" {
  expect summary("a90 -a b10 c30", "a90 -a b10 c200") == "larger c 170, timing a -50"
}

test "empty traces, empty blocks and the largest sizes" {
  expect summary("", "") == "" and summary("", "a0") == "new a 0"
  most = Int.max_value()
  expect summary("a{most}", "b{most}") == "new b {most}, gone a -{most}"
}

test "the entries add up to the change in the peak" (first: List<Step>, second: List<Step>) {
  entries = explain_texts(trace_text(first), trace_text(second))
  expect entries.sum(entry => entry.bytes) == plain_peak(second) - plain_peak(first)
  expect entries.is_sorted_by(entry => -entry.bytes.abs())
}

test "traces that differ only in addresses show no change" (steps: List<Step>, base: u32) {
  expect explain_texts(trace_text(steps), trace_text(steps, Int(base) + 1, false)).is_empty()
}
