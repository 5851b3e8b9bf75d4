import ./align { align }
import ./helpers { Event, Few, explain_texts, parse_text, plain_peak, sketch, trace_text }

fn summary(before: Str, after: Str) -> Text {
  matching = align(sketch(before), sketch(after))
  lines =
    explain(matching).map(entry => "{entry.label()} {matching.paths()[entry.path]} {entry.bytes}")
  lines.join(", ")
}

test "each cause is named, and ranked by its bytes" {
  before = "a10 b20"
  after = "a15 b20 b20 c90"
  expect summary(before, after) == "new c 90, more frequent b 20, larger a 5"
  expect summary(after, before) == "gone c -90, less frequent b -20, smaller a -5"
}

test "gains and losses are both listed when they cancel" {
  expect summary("a10", "b10") == "new b 10, gone a -10"
}

test "a call path's larger and smaller blocks share a line" {
  expect summary("a10 a50", "a30 a45") == "larger a 15"
}

test "a change away from the peaks is listed with no bytes" {
  expect summary("a90 -a b1", "a90 -a b2 c3") == "larger b 0, new c 0"
}

test "when the peak moves, the blocks that it leaves behind aren't blamed" {
  expect summary("a90 -a b10 c30", "a90 -a b10 c200") == "larger c 170, timing a -50"
}

test "blocks that pile up are freed later" {
  before = "a10 -a a10 -a a10 -a"
  after = "a10 a10 a10 -a -a -a"
  expect summary(before, after) == "freed later a 20"
  expect summary(after, before) == "freed earlier a -20"
}

test "a block that's kept into the next phase is freed later, even from another thread" {
  expect summary("a10 -a b90 -b", "a10 b90 -a -b") == "freed later a 10"
  expect summary("a10 -a @2 b90 -b", "a10 @2 b90 -b @1 -a") == "freed later a 10"
  expect summary("a90 -a b10 -b", "a90 b10 -a -b") == "freed later a 90, timing a -80"
}

test "a leak is freed later, even if the call path at the peak was renamed" {
  expect summary("a10 -a b90", "a10 c90") == "new c 90, gone b -90, freed later a 10"
  expect summary("a10 c90", "a10 -a b90") == "new b 90, gone c -90, freed earlier a -10"
}

test "a leak is freed later if both builds peak at their last block, even if it's that block" {
  expect summary("a10 -a b90", "a10") == "gone b -90, freed later a 10"
}

test "a leak isn't blamed for a peak that would have held the block anyway" {
  expect summary("a10 -a b90 c0", "a10 c0") == "gone b -90, timing a 10, freed later a 0"
  expect summary("a10 b90 -a", "a10 c90") == "new c 90, gone b -90, freed later a 0"
}

test "a block isn't blamed where a new call path may just have moved the peak" {
  expect summary("a10 b5 -b -a b50", "a10 c90 -c -a c50") == "new c 90, gone b -50, timing a 10"
  expect summary("a10 -a b50", "a10 c90 -c b50") == "new c 90, timing b -40, freed later a 0"
}

test "a block that's larger and freed later is split between the two" {
  expect summary("a10 -a b90", "a15 b90 -a") == "freed later a 10, larger a 5"
}

test "a longer life away from the peak is listed with no bytes" {
  expect summary("z90 -z a1 -a b1 -b", "z90 -z a1 b1 -a -b") == "freed later a 0"
  expect summary("a10 -a", "a10") == "freed later a 0"
}

test "new blocks don't make the others seem to live longer" {
  expect summary("a10 b10 -b -a", "a10 n1 -n n1 -n b10 -b -a") == "new n 0"
}

test "a thread that just runs later changes nothing" {
  expect summary("a90 b1 -b -a @2 c1 -c c1 -c", "@2 c1 -c c1 -c @1 a90 b1 -b -a") == ""
  expect summary("a1 @2 c90 @1 b1 -a -b -c", "@2 c90 @1 a1 b1 -a -b -c") == ""
}

test "an inner loop's extra blocks don't shift the sizes of the rest" {
  expect summary("a1 x10 a1 x20 a1 x30", "a1 x10 x5 a1 x20 x5 a1 x30 x5") == "more frequent x 15"
}

test "a buffer that doubles twice more is larger" {
  before = "a1 -a a2 b1"
  after = "a1 -a a2 b1 -a a4 -a a8"
  expect summary(before, after) == "larger a 6, more frequent a 0"
  expect summary(after, before) == "smaller a -6, less frequent a 0"
}

test "a buffer that's leaked is freed later, with the same steps or fewer" {
  expect summary("a16 >a64 -a z900", "a16 >a64 z900") == "freed later a 64"
  expect summary("a16 >a32 >a64 -a z900", "a64 z900") == "freed later a 64, less frequent a 0"
}

test "an extra buffer isn't matched with another's extra step" {
  expect summary("a16 >a32 >a64", "a64 a64") == "more frequent a 64"
}

test "a block that's kept past a realloc is freed later, unless the steps may have moved instead" {
  expect summary("a16 x50 -x >a900", "a16 x50 >a900 -x") == "freed later x 50"
  expect summary("a16 x50 -x >a900", "a24 x50 >a900 -x") == "timing x 50, larger a 0"
  expect summary("a16 x50 -x >a900", "a24 x50 >a900") == "freed later x 50, larger a 0"
}

test "a realloc that just comes later isn't a later free" {
  expect summary("a16 x1 >a32 x1 x1", "a16 x1 x1 x1 >a32") == ""
}

test "a change to any of a call path's buffers may move the others' steps" {
  expect summary("a16 a32 >a64 -a z900", "a24 a32 -a >a64 z900") == "larger a 0"
}

test "freeing and allocating in place of a realloc is no change" {
  expect summary("a16 >a32 a16 >a32", "a16 -a a32 a16 >a32") == ""
  expect summary("a16 >a32 b1", "a16 -a a32 b1") == ""
}

test "a leak is blamed though its partner lived through more of a buffer's steps" {
  expect summary("a1 x50 >a2 >a3 -x z900", "a2 >a2 >a3 x50 z900") == "freed later x 50, larger a 0"
}

test "reserving room isn't a longer life when threads race" {
  before = "@1 a16 x1 >a32 -a @2 a16 x1 >a32 -a z900"
  after = "@1 a100 x1 @2 a100 x1 @1 -a @2 -a z900"
  expect summary(before, after) == "less frequent a 0, larger a 0"
}

test "an extra block that replaces none is more frequent" {
  expect summary("a90 -a b50", "a90 -a b50 a90") == "more frequent a 90, timing a -40"
}

test "one block can't replace two" {
  before = "a1 a1 -a -a"
  expect summary(before, "{before} a8 -a") == "larger a 7, timing a -1, more frequent a 0"
}

test "empty traces, empty blocks and the largest sizes" {
  expect summary("", "") == "" and summary("", "a0") == "new a 0"
  most = Int.max_value()
  expect summary("a{most}", "b{most}") == "new b {most}, gone a -{most}"
}

test "the entries add up to the change in the peak" (first: List<Event>, second: List<Event>) {
  entries = explain_texts(trace_text(first), trace_text(second))
  expect entries.sum(entry => entry.bytes) == plain_peak(second) - plain_peak(first)
  expect entries.is_sorted_by(entry => -entry.bytes.abs())
}

test "traces that differ only in addresses show no change" (events: List<Event>, base: u32) {
  expect explain_texts(trace_text(events), trace_text(events, Int(base) + 1, false)).is_empty()
}

test "swapping the traces turns each gain into a loss" (first: List<Event>, second: List<Event>) {
  forward = explain_texts(trace_text(first), trace_text(second))
  backward = explain_texts(trace_text(second), trace_text(first))
  expect forward.map(entry => (entry.cause.name, entry.bytes, entry.gain.blocks)).sorted()
    == backward.map(entry => (entry.cause.name, -entry.bytes, entry.loss.blocks)).sorted()
}

// Each of the first frees is left out if its bit is set.
fn without_frees(text: Str, leaks: u64) -> Text {
  var result = "", bits = leaks
  for line in text.lines() {
    if line.starts_with("free") and replace(edit bits, bits >> 1) & 1 == 1 { continue }
    result.add("{line}\n")
  }

  result
}

fn expect_only_lifetime(entries: [Entry], bytes: Int) {
  expect entries.sum(entry => if entry.cause is :lifetime { entry.bytes } else { 0 }) == bytes
  expect not entries.any(entry => entry.cause is :timing)
}

test "what leaks before the peak is all freed later, whatever call path reaches the peak" (
  events: List<Event>,
  leaks: u64,
) {
  text = trace_text(events, reuses_addresses: false)
  before = text + "alloc t0 1 1000000 summary\n"
  after = without_frees(text, leaks) + "alloc t0 1 1000000 {each("summary", "report;summary")}\n"
  leaked = parse_text(after).usage.peak_bytes - parse_text(before).usage.peak_bytes
  expect_only_lifetime(explain_texts(before, after), leaked)
  expect_only_lifetime(explain_texts(after, before), -leaked)
}

test "renaming and resizing a call path changes no other's lifetime" (
  events: List<Event>,
  size: Few,
) {
  before = trace_text(events)
  after = before.replace("main;f0", "main;g").replace(" {size * 10} main;g", " 99 main;g")
  expect not explain_texts(before, after).any(entry => entry.cause is :lifetime)
}
