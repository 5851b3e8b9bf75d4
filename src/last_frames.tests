import ./align { align }
import ./helpers { Few, parse_text }
import ./jobs { any_traces }
import ./plain/options { Options }
import ./plain/program as plain
import ./report { report }
import ./rewrites { Rewrites }

test "a call path is cut to its last frames, even empty ones" {
  expect [1, 2, 3, 4, 5].map(count => last_frames(";é;b;", count))
    == ["", "b;", "é;b;", ";é;b;", ";é;b;"]
  expect last_frames("a;b", none) == "a;b" and last_frames("a;b", Int.max_value()) == "a;b"
}

// Reads a trace whose events are between commas, and have no thread.
fn events(text: Str) -> Text {
  text.split(',')
    .map(event => event.trim().cut(' '))
    .map(((kind, rest)) => "{kind} t {rest else ""}\n")
    .join("")
}

fn report_on(before: Str, after: Str, last: FrameCount) -> Text {
  report(align(parse_text(events(before)), parse_text(events(after))), 20, last)
}

test "each count is added up, and the example is from the line that ranked first" {
  before = "alloc 1 1 a;f, alloc 2 9 a;f, alloc 3 20 b;f, alloc 4 5 c;f, alloc 5 5 d;f"
  after = "alloc 1 5 a;f, alloc 2 8 a;f, alloc 3 30 b;f, alloc 4 5 c;f, alloc 5 5 c;f"
    + ", alloc 6 5 d;f, alloc 7 5 d;f, alloc 8 5 d;f"
  expect report_on(before, after, 1).ends_with("""
    Bytes  Cause          At peak  In the whole run                             Call path
      +15  more frequent        3  2 -> 5 blocks                                f (2 call paths)
      +13  larger               3  2 larger, 1 smaller, such as 20 -> 30 bytes  f (2 call paths)
      +28  in all

    """)
}

test "ties go by the call path that's left, and then by cause" {
  before = "alloc 1 0 a;z, alloc 2 0 b;y, alloc 3 0 a;y, alloc 4 0 a;y"
  after = "alloc 1 0 a;y, alloc 2 0 c;y"
  expect report_on(before, after, 1).ends_with("""
    Bytes  Cause          At peak  In the whole run  Call path
        0  new                  0  0 -> 1 block      y
        0  gone                 0  1 -> 0 blocks     y
        0  less frequent        0  2 -> 1 block      y
        0  gone                 0  1 -> 0 blocks     z
        0  in all

    """)
}

test "the heading and the timing line are cut too" {
  before = "alloc 1 90 main;load;read, free 1, alloc 2 80 main;save;write"
  text = report_on(before, before.replace("80", "99"), 2)
  expect text.contains("90 bytes in load;read\n") and text.contains("99 bytes in save;write\n")
  expect text.lines().any(line => line.contains("timing") and line.ends_with("  load;read"))
  expect not text.contains("main")
}

const renames: List<(Text, Text)> = [("f1", "f2"), ("load", "main")]

test "with any options, the report is the plain version's" (seed: u32, last: Few, top: Few) {
  (before, after) = any_traces(seed)
  cut: FrameCount? = if last > 0 { last } else { none }
  options = each(Options { last: cut }, Options { renames, patterns: ["g*", "f3*"], last: cut })
  rewrites = Rewrites(options.renames, options.patterns)
  matching = align(parse_text(before, rewrites), parse_text(after, rewrites))
  expect report(matching, top.pow(4), cut) == plain.output(before, after, top.pow(4), options)
}

// Adds up the printed bytes for each word under Cause, and for "in all".
fn totals(text: Str) -> Map<Text, Int> {
  var sums = Map<Text, Int>()
  for line in text.lines() {
    [first, word, ..] = line.trim().split_text("  ").list() else continue
    if first.replace(",", "").to_int() is some(bytes) { sums.get_or_insert(word, 0) += bytes }
  }

  sums
}

test "--last moves no byte to another cause, and the lines still add up" (seed: u32, last: Few) {
  (before, after) = any_traces(seed)
  rewrites = each(Rewrites([]), Rewrites(renames, ["s*"]))
  matching = align(parse_text(before, rewrites), parse_text(after, rewrites))
  var sums = totals(report(matching, 1000, last + 1))
  expect sums == totals(report(matching, 1000))

  change = parse_text(after).usage.peak_bytes - parse_text(before).usage.peak_bytes
  expect (sums.swap_remove("in all") else 0) == change and sums.values().sum() == change
}

test "if no call path is cut, --last changes nothing" (seed: u32) {
  (before, after) = any_traces(seed)
  matching = align(parse_text(before), parse_text(after))
  expect report(matching, 1000, 1000) == report(matching, 1000)
}
