import random
import sim
import ./helpers { parse_text, sketch, trace_text }
import ./jobs { job_traces, sized_job_traces, untidy_trace }
import ./plain/program as plain

// Lists the position in `before` of the partner of each block in `after`, or a dot if it has none.
fn partners(before: Str, after: Str) -> Text {
  matching = align(sketch(before), sketch(after))
  List
    .filled_by(
      matching.after.block_count(),
      id => old_partner(matching, id).map(at => "{at}") else ".",
    )
    .join(" ")
}

fn old_partner(matching: Matching, id: Int) -> Int? {
  expect matching.partners.count(partner => partner == id) == Int(matching.taken.has(id))
  matching.partners.find(BlockId(id))
}

test "blocks are matched by call path and order" {
  expect partners("a1 b1 a1", "b2 c1 a1 a1 a1") == "1 . 0 2 ."
  expect partners("", "a1") == "." and partners("a1", "") == ""
}

test "threads needn't be the same" { expect partners("a1 b1 a1", "@2 a1 @3 b1 @4 a1") == "0 1 2" }

test "an inner loop's extra rounds stay in their own outer round" {
  expect partners("a1 x1 b1 a1 x1 b1", "a1 x1 x1 x1 b1 a1 x1 x1 b1") == "0 1 . . 2 3 4 . 5"
}

test "reallocs that haven't changed mark the rounds of a loop" {
  expect partners("a1 x1 >a2 x1 >a3 x1", "a1 x1 x1 >a2 x1 x1 >a3 x1") == "0 1 . 2 3 . 4 5"
}

test "a step is only matched within its buffer's counterpart" {
  expect partners("a1 >a2 >a3 a1", "a1 a1 >a2 >a3") == "2 . . 3"
}

test "a new call path at the start of each round doesn't hide the loop" {
  expect partners("a1 x1 a1 x1", "n1 a1 x1 x1 n1 a1 x1") == ". 0 1 . . 2 3"
}

test "what follows a loop is matched when the loop runs for longer" {
  expect partners("a1 b1 a1 b1 z1", "a1 b1 a1 b1 a1 b1 z1") == "0 1 2 3 . . 4"
}

test "rounds are paired when they move to other threads, and interleave" {
  expect partners("a1 x1 a1 x1", "@1 a1 @2 a1 x1 x1 @1 x1") == "0 2 3 . 1"
  expect partners("@1 a1 x1 @2 a1 x1", "@3 a1 x1 x1 @4 a1 x1") == "0 1 . 2 3"
}

test "a block that moves to another round is still matched" {
  expect partners("a1 x1 a1 a1", "a1 a1 a1 x1") == "0 2 3 1"
}

test "loops that nest past the limit are still matched" {
  var before = "z1", after = "z1 z1"
  for letter in "abcdefghijklmnopqrst".chars {
    before = "{letter}1 {before} {letter}1"
    after = "{letter}1 {after} {letter}1"
  }

  expect partners(before, after).count(".") == 1
}

test "an inserted block or round is found by its size" {
  expect partners("a1 b1 a1", "b2 c1 a3 a1 a1") == "1 . . 0 2"
  expect partners("a10 a20 a30", "a10 a99 a20 a30") == "0 . 1 2"
  expect partners("a1 x10 a1 x20", "a1 x99 a1 x10 a1 x20") == ". . 0 1 2 3"
}

test "threads that race are told apart by their sizes" {
  expect partners("@1 a1 x10 @2 a1 x20", "@3 a1 x20 @4 a1 x10") == "2 3 0 1"
}

test "blocks that were resized are matched by order, even where sizes coincide" {
  expect partners("a1 a2 a4 a8", "a2 a4 a8 a16") == "0 1 2 3"
  expect partners("a10 a20", "a20 a10") == "0 1"
}

test "a block that could replace two takes the partner of the first" {
  expect partners("@1 a1 @2 a2", "@1 a2 @2 a1 -a -a a8") == ". 0 1"
  expect partners("@1 a2 @2 a1 -a -a a8", "@1 a1 @2 a2") == "1 2"
}

test "each block is matched at most once, to its own call path, and no pair is missed" (
  first: List<helpers.Event>,
  second: List<helpers.Event>,
) {
  before = parse_text(trace_text(first))
  after = parse_text(trace_text(second))
  matching = align(before, after)
  var taken = Set<Int>(), spare_paths = Set<Text>()
  for id in 0..after.block_count() {
    if old_partner(matching, id) is some(partner) {
      expect not taken.has(partner)
      expect before.paths[before.path(partner)] == after.paths[after.path(id)]
      taken.add(partner)
    } else {
      spare_paths.add(after.paths[after.path(id)])
    }
  }

  for id in 0..before.block_count() {
    expect taken.has(id) or not spare_paths.has(before.paths[before.path(id)])
  }
}

test "a trace is matched with itself block for block" (events: List<helpers.Event>) {
  trace = parse_text(trace_text(events))
  matching = align(trace, trace)
  for id in 0..trace.block_count() { expect matching.partner(id) == BlockId(id) }
}

fn expect_plain_partners(before: Str, after: Str, max_part_size: Int = 200) {
  matching = align(parse_text(before), parse_text(after), part_size: 1 + Sim.below(max_part_size))
  expect List.filled_by(matching.before.block_count(), id => matching.partner(id))
    == plain.partners(before, after)
}

test "a job's blocks get the partners that the plain version gives them" (seed: u32) {
  (before, after) = job_traces(seed, 60)
  expect_plain_partners(before, after)
  expect_plain_partners(after, before)
}

test "any blocks get the partners that the plain version gives them" (
  first: List<helpers.Event>,
  second: List<helpers.Event>,
) {
  expect_plain_partners(trace_text(first), trace_text(second))
}

test "with hundreds of call paths, blocks get the plain version's partners" (seed: u32) {
  (before, after) = sized_job_traces(seed, 150, 300, seed % 2 == 0)
  expect_plain_partners(before, after)
}

test "reallocated blocks get the plain version's partners, wherever the parts end" (seed: u32) {
  var rng = random.new(seed)
  before = untidy_trace(edit rng)
  expect_plain_partners(before, untidy_trace(edit rng), 8)
}
