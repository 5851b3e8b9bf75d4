// A buffer is compared with its counterpart, however many steps either took to grow.
import random { Rng }
import server/scenarios
import ./account { Entry, explain }
import ./commands { expect_output }
import ./helpers {
  expect_plain_report, explain_texts, matching_of, report_on, summary_of, table_of, trace_of,
}
import ./jobs { pick }
import ./trace { Trace }

// Writes the lines that grow a buffer from `main;grow`. Each step moves it to the next address.
fn step_lines(sizes: [Int], address: Int) -> List<Text> {
  List.filled_by(sizes.size, step => {
    event = if step == 0 { "alloc t" } else { "realloc t {address + step - 1}" }
    "{event} {address + step} {sizes[step]} main;grow\n"
  })
}

// Grows the buffers one after another, and either keeps them all or frees each before the next.
fn grown(buffers: [List<Int>], are_freed: Bool = false) -> Text {
  var text = "", address = 1
  for sizes in buffers {
    text.add(step_lines(sizes, address).join(""))
    address += sizes.size
    if are_freed { text.add("free t {address - 1}\n") }
  }

  text
}

test "reserving room in a buffer makes it larger" {
  expect report_on(grown([[16, 32, 64]; 3]), grown([[100]; 3])) == """
    Before: 9 blocks on 1 thread, with a peak of 192 bytes in main;grow
    After: 3 blocks on 1 thread, with a peak of 300 bytes in main;grow

    Bytes  Cause          At peak  In the whole run                   Call path
     +108  larger               3  3 larger, such as 64 -> 100 bytes  main;grow
        0  less frequent        0  9 -> 3 blocks                      main;grow
     +108  in all

    """
}

test "more and larger steps make a buffer larger" {
  expect report_on(grown([[16, 32, 64]; 3]), grown([[24, 48, 96, 192]; 3])) == """
    Before: 9 blocks on 1 thread, with a peak of 192 bytes in main;grow
    After: 12 blocks on 1 thread, with a peak of 576 bytes in main;grow

    Bytes  Cause          At peak  In the whole run                   Call path
     +384  larger               3  9 larger, such as 64 -> 192 bytes  main;grow
        0  more frequent        0  9 -> 12 blocks                     main;grow
     +384  in all

    """
}

test "a buffer that's freed doesn't go on as the next one" {
  expect report_on(grown([[16, 32, 64]; 3], true), grown([[100]; 3], true)) == """
    Before: 9 blocks on 1 thread, with a peak of 64 bytes in main;grow
    After: 3 blocks on 1 thread, with a peak of 100 bytes in main;grow

    Bytes  Cause          At peak  In the whole run                   Call path
      +36  larger               1  3 larger, such as 64 -> 100 bytes  main;grow
        0  less frequent        0  9 -> 3 blocks                      main;grow
      +36  in all

    """
}

test "each buffer can take its own number of steps" {
  expect report_on(grown([[16, 32], [16], [16, 32, 64]]), grown([[40], [20], [24, 80]])) == """
    Before: 6 blocks on 1 thread, with a peak of 112 bytes in main;grow
    After: 4 blocks on 1 thread, with a peak of 140 bytes in main;grow

    Bytes  Cause          At peak  In the whole run                  Call path
      +28  larger               3  4 larger, such as 32 -> 40 bytes  main;grow
        0  less frequent        0  6 -> 4 blocks                     main;grow
      +28  in all

    """
}

// There are so few sizes that the two builds' often coincide.
fn any_steps(edit rng: Rng, only_grows: Bool) -> List<Int> {
  sizes = List.filled_by(1 + rng.below(4), _ => 16 << rng.below(4))
  if only_grows { sizes.sorted() } else { sizes }
}

// For each buffer, the other events between its first step and the next buffer's. They allocate
// from other call paths, and free those blocks and the earlier buffers.
fn any_surroundings(edit rng: Rng) -> List<List<Text>> {
  var live = List<Int>(), most_events = pick(edit rng, [0, 1, 4])
  List.filled_by(1 + rng.below(8), buffer => {
    events = List.filled_by(rng.below(most_events + 1), event => {
      if not live.is_empty() and rng.chance(0.6) {
        return "free t {live.remove(rng.below(live.size))}\n"
      }

      address = 100 * buffer + 10 + event
      live.push(address)
      "alloc t {address} {8 << rng.below(5)} f{rng.below(3)}\n"
    })

    live.push(100 * buffer + 9)
    events
  })
}

// Gives each buffer any steps, which come at any time before the next buffer starts.
fn with_any_steps(surroundings: [List<Text>], edit rng: Rng) -> Text {
  var text = ""
  for buffer, events in surroundings {
    sizes = any_steps(edit rng, rng.chance(0.7))
    var steps = step_lines(sizes, 100 * buffer + 10 - sizes.size), others = copy events
    text.add(steps.remove(0))
    while not (steps.is_empty() and others.is_empty()) {
      is_step = rng.below(steps.size + others.size) < steps.size
      text.add(if is_step { steps.remove(0) } else { others.remove(0) })
    }
  }

  text
}

test "changing only the buffers' steps lists nothing as freed later or earlier" (seed: u32) {
  var rng = random.new(seed)
  for _ in 0..10 {
    surroundings = any_surroundings(edit rng)
    before = with_any_steps(surroundings, edit rng)
    after = with_any_steps(surroundings, edit rng)

    // With the same steps, it's the other events that have moved.
    if steps_in(before) == steps_in(after) { continue }

    expect not explain_texts(before, after).any(entry => entry.cause is :lifetime)
  }
}

fn steps_in(text: Str) -> List<Str> { text.lines().filter(line => line.ends_with("main;grow")) }

fn growing_buffers(edit rng: Rng, count: Int) -> List<List<Int>> {
  List.filled_by(count, _ => any_steps(edit rng, true))
}

fn last_sizes(buffers: [List<Int>]) -> Int { buffers.sum(sizes => sizes[sizes.size - 1]) }

test "buffers that are kept are larger by just what their last steps are" (seed: u32) {
  var rng = random.new(seed)
  count = 1 + rng.below(8)
  before = growing_buffers(edit rng, count)
  after = growing_buffers(edit rng, count)
  summary = "alloc t 999 1 summary\n"
  entries = explain_texts(grown(before) + summary, grown(after) + summary)
  for entry in entries {
    expect entry.bytes
      == if entry.cause is :size { last_sizes(after) - last_sizes(before) } else { 0 }
  }
}

test "an allocation between the buffers changes no line" (seed: u32) {
  var rng = random.new(seed)
  count = 1 + rng.below(8)
  before = grown(growing_buffers(edit rng, count), rng.chance(0.5))
  after = grown(growing_buffers(edit rng, count), rng.chance(0.5))
  expect table_of(before, after) == table_of(with_headers(before), with_headers(after))
}

fn with_headers(text: Str) -> Text {
  "\n{text}".replace("\nalloc", "\nalloc t fff 0 header\nfree t fff\nalloc")
}

test "a leak beside the buffers is freed later, whatever their steps" (seed: u32) {
  var rng = random.new(seed)
  surroundings = any_surroundings(edit rng)
  leaky = surroundings.map(events => events.filter(event => not is_other_free(event)))
  summary = "alloc t 999 100000 summary\n"
  before = with_any_steps(surroundings, edit rng) + summary
  after = with_any_steps(leaky, edit rng) + summary

  // With the same steps, the other events have moved too, so there's more than the leak to list.
  if steps_in(before) == steps_in(after) { return }

  matching = matching_of(before, after)
  leaked = other_bytes_at_peak(matching.after) - other_bytes_at_peak(matching.before)
  entries = explain(matching).filter(entry => entry.cause is :lifetime)
  expect entries.sum(entry => entry.bytes) == leaked
  expect not entries.any(entry => matching.paths()[entry.path] == "main;grow")
}

// A buffer's last address ends in 9.
fn is_other_free(line: Str) -> Bool { line.starts_with("free") and not line.ends_with("9\n") }

fn other_bytes_at_peak(trace: Trace) -> Int {
  List
    .filled_by(trace.block_count(), id => id)
    .filter(id => trace.is_at_peak(id) and trace.paths[trace.path(id)] != "main;grow")
    .sum(id => trace.size(id))
}

test "any buffers' report is the plain version's" (seed: u32) {
  var rng = random.new(seed)
  surroundings = any_surroundings(edit rng)
  before = with_any_steps(surroundings, edit rng)
  others = if rng.chance(0.5) { any_surroundings(edit rng) } else { surroundings }
  text = with_any_steps(others, edit rng)
  after = if rng.chance(0.3) { text.replace("realloc t", "realloc u") } else { text }
  expect_plain_report(before, after)
}

test "with the same steps among other blocks, the report is the plain version's" (seed: u32) {
  var rng = random.new(seed)
  before = with_any_steps(any_surroundings(edit rng), edit rng)
  var after = ""
  for number, line in before.lines() {
    if rng.chance(0.3) { after.add("alloc t {10_000 + number} 8 f{rng.below(3)}\n") }
    after.add("{line}\n")
  }

  expect_plain_report(before, after)
}

// Each of 1,000 requests doubles a buffer, by a realloc or by a free and an alloc.
fn doubled(uses_realloc: Bool, scratch_blocks: Int, is_freed: Bool) -> Text {
  var text = ""
  for request in 1..=1000 {
    size = 100 + request * 7919 % 9000
    text.add("alloc t ffff 8 scratch\nfree t ffff\n".repeat(scratch_blocks))
    text.add("alloc t {request} {size} grow\n")
    text.add(if uses_realloc { "realloc t {request}" } else { "free t {request}\nalloc t" })
    text.add(" {request} {2 * size} grow\n")
    if is_freed { text.add("free t {request}\n") }
  }

  text
}

test "a free and an alloc in place of a realloc is no change, even if other blocks have gone" {
  is_freed = each(false, true)
  expect table_of(doubled(true, 1, is_freed), doubled(false, 0, is_freed)) == """
    Bytes  Cause   At peak  In the whole run   Call path
        0  gone          0  1,000 -> 0 blocks  scratch
        0  in all
    """
}

// Grows the buffers one after another, and frees some. Each realloc is written as a free and an
// alloc by `chance`. Another thread allocates so many scratch blocks at any points, which the other
// trace lacks.
fn with_any_reallocs(
  buffers: [List<Int>],
  chance: F64,
  scratch_blocks: Int,
  edit rng: Rng,
) -> Text {
  var lines = List<Text>()
  for number, sizes in buffers {
    address = number + 1
    for step, size in sizes {
      is_realloc = step > 0 and not rng.chance(chance)
      if step > 0 and not is_realloc { lines.push("free t {address}\n") }
      lines.push(
        "{if is_realloc { "realloc t {address}" } else { "alloc t" }} {address} {size} grow\n"
      )
    }

    if sizes[0] > 16 { lines.push("free t {address}\n") }
  }

  for _ in 0..scratch_blocks {
    lines.insert(rng.below(lines.size + 1), "alloc u ffff 0 scratch{chance}\nfree u ffff\n")
  }

  lines.join("")
}

test "a free and an alloc in place of any reallocs is no change, among any blocks" (seed: u32) {
  var rng = random.new(seed)
  buffers = growing_buffers(edit rng, 1 + rng.below(4))
  before = with_any_reallocs(buffers, 0.0, rng.below(8), edit rng)
  after = with_any_reallocs(buffers, pick(edit rng, [0.5, 1.0]), rng.below(4), edit rng)
  for (first, second) in [(before, after), (after, before)] {
    matching = expect_plain_report(first, second)
    expect explain(matching).all(entry => matching.paths()[entry.path] != "grow")
  }
}

test "a free and an alloc in place of a realloc aren't listed beside a call path that's gone"
    with scenarios {
  before = trace_of("""
    alloc t ff 8 scratch, free t ff, alloc t 1 300 grow, realloc t 1 1 600 grow,
    alloc t ff 8 scratch, free t ff, alloc t 2 100 grow, realloc t 2 2 200 grow,
    alloc t ff 8 scratch, free t ff, alloc t 3 500 grow, realloc t 3 3 1000 grow
    """)
  after = trace_of("""
    alloc t 1 300 grow, free t 1, alloc t 1 600 grow, alloc t 2 100 grow, free t 2,
    alloc t 2 200 grow, alloc t 3 500 grow, free t 3, alloc t 3 1000 grow
    """)
  stdout = """
    Before: 9 blocks on 1 thread, with a peak of 1,800 bytes in grow
    After: 6 blocks on 1 thread, with a peak of 1,800 bytes in grow

    Bytes  Cause   At peak  In the whole run  Call path
        0  gone          0  3 -> 0 blocks     scratch
        0  in all

    """
  expect_output(before, after, "", stdout)
}

test "a buffer that doubles twice more is larger" {
  before = "a1 -a a2 b1"
  after = "a1 -a a2 b1 -a a4 -a a8"
  expect summary_of(before, after) == "larger a 6, more frequent a 0"
  expect summary_of(after, before) == "smaller a -6, less frequent a 0"
}

test "a buffer that's leaked is freed later, with the same steps or fewer" {
  expect summary_of("a16 >a64 -a z900", "a16 >a64 z900") == "freed later a 64"
  expect summary_of("a16 >a32 >a64 -a z900", "a64 z900") == "freed later a 64, less frequent a 0"
}

test "an extra buffer isn't matched with another's extra step" {
  expect summary_of("a16 >a32 >a64", "a64 a64") == "more frequent a 64"
}

test "a block that's kept past a realloc is freed later, unless the steps may have moved instead" {
  expect summary_of("a16 x50 -x >a900", "a16 x50 >a900 -x") == "freed later x 50"
  expect summary_of("a16 x50 -x >a900", "a24 x50 >a900 -x") == "timing x 50, larger a 0"
  expect summary_of("a16 x50 -x >a900", "a24 x50 >a900") == "freed later x 50, larger a 0"
}

test "a realloc that just comes later isn't a later free" {
  expect summary_of("a16 x1 >a32 x1 x1", "a16 x1 x1 x1 >a32") == ""
}

test "a change to any of a call path's buffers may move the others' steps" {
  expect summary_of("a16 a32 >a64 -a z900", "a24 a32 -a >a64 z900") == "larger a 0"
}

test "freeing and allocating in place of a realloc is no change" {
  expect summary_of("a16 >a32 a16 >a32", "a16 -a a32 a16 >a32") == ""
  expect summary_of("a16 >a32 b1", "a16 -a a32 b1") == ""
}

test "a leak is blamed though its partner lived through more of a buffer's steps" {
  expect summary_of("a1 x50 >a2 >a3 -x z900", "a2 >a2 >a3 x50 z900")
    == "freed later x 50, larger a 0"
}

test "reserving room isn't a longer life when threads race" {
  before = "@1 a16 x1 >a32 -a @2 a16 x1 >a32 -a z900"
  after = "@1 a100 x1 @2 a100 x1 @1 -a @2 -a z900"
  expect summary_of(before, after) == "less frequent a 0, larger a 0"
}

test "an extra block that replaces none is more frequent" {
  expect summary_of("a90 -a b50", "a90 -a b50 a90") == "more frequent a 90, timing a -40"
}

test "one block can't replace two" {
  before = "a1 a1 -a -a"
  expect summary_of(before, "{before} a8 -a") == "larger a 7, timing a -1, more frequent a 0"
}

test "a block that's freed and allocated again to grow is larger" with scenarios {
  before = trace_of("alloc t 1 16 grow, free t 1, alloc t 1 32 grow, alloc t 2 5 note")
  after = trace_of("""
    alloc t 1 16 grow, free t 1, alloc t 1 32 grow, alloc t 2 5 note, free t 1, alloc t 1 64 grow,
    free t 1, alloc t 1 128 grow
    """)
  stdout = """
    Before: 3 blocks on 1 thread, with a peak of 37 bytes in note
    After: 5 blocks on 1 thread, with a peak of 133 bytes in grow

    Bytes  Cause          At peak  In the whole run                   Call path
      +96  larger               1  1 larger, such as 32 -> 128 bytes  grow
        0  more frequent        0  2 -> 4 blocks                      grow
      +96  in all

    """
  expect_output(before, after, "", stdout)
}
