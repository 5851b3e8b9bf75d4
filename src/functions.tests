import ./align { align }
import ./frames { FrameCount, last_frames }
import ./helpers { parse_text }
import ./report { report }

test "a call path is cut to its last frames, even empty ones" {
  expect [1, 2, 3, 4, 5].map(count => last_frames(";é;b;", count))
    == ["", "b;", "é;b;", ";é;b;", ";é;b;"]
  expect last_frames("a;b", none) == "a;b" and last_frames("a;b", Int.max_value()) == "a;b"
}

// Reads a trace whose events are between commas, and have no thread.
fn events(text: Str) -> Text {
  text.split(',')
    .map(event => event.trim().cut(' '))
    .map(((kind, rest)) => "{kind} t {rest else ""}\n")
    .join("")
}

fn report_on(before: Str, after: Str, last: FrameCount) -> Text {
  report(align(parse_text(events(before)), parse_text(events(after))), 20, last)
}

test "each count is added up, and the example is from the line that ranked first" {
  before = "alloc 1 1 a;f, alloc 2 9 a;f, alloc 3 20 b;f, alloc 4 5 c;f, alloc 5 5 d;f"
  after = "alloc 1 5 a;f, alloc 2 8 a;f, alloc 3 30 b;f, alloc 4 5 c;f, alloc 5 5 c;f"
    + ", alloc 6 5 d;f, alloc 7 5 d;f, alloc 8 5 d;f"
  expect report_on(before, after, 1).ends_with("""
    Bytes  Cause          At peak  In the whole run                             Call path
      +15  more frequent        3  2 -> 5 blocks                                f (2 call paths)
      +13  larger               3  2 larger, 1 smaller, such as 20 -> 30 bytes  f (2 call paths)
      +28  in all

    """)
}

test "ties go by the call path that's left, and then by cause" {
  before = "alloc 1 0 a;z, alloc 2 0 b;y, alloc 3 0 a;y, alloc 4 0 a;y"
  after = "alloc 1 0 a;y, alloc 2 0 c;y"
  expect report_on(before, after, 1).ends_with("""
    Bytes  Cause          At peak  In the whole run  Call path
        0  new                  0  0 -> 1 block      y
        0  gone                 0  1 -> 0 blocks     y
        0  less frequent        0  2 -> 1 block      y
        0  gone                 0  1 -> 0 blocks     z
        0  in all

    """)
}

test "the heading and the timing line are cut too" {
  before = "alloc 1 90 main;load;read, free 1, alloc 2 80 main;save;write"
  text = report_on(before, before.replace("80", "99"), 2)
  expect text.contains("90 bytes in load;read\n") and text.contains("99 bytes in save;write\n")
  expect text.lines().any(line => line.contains("timing") and line.ends_with("  load;read"))
  expect not text.contains("main")
}
