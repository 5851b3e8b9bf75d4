// --last, on its own and then through the command.
import server/scenarios { CommandResult, run_command }
import ./commands { expect_output, expect_wrong_use }
import ./helpers { Few, expect_plain_report, parse_text, printed_rows, report_on, trace_of }
import ./jobs { traces_that_end_alike }
import ./plain/options { Options }

test "a call path is cut to its last frames, even empty ones" {
  expect [1, 2, 3, 4, 5].map(count => last_frames(";é;b;", count))
    == ["", "b;", "é;b;", ";é;b;", ";é;b;"]
  expect last_frames("a;b", none) == "a;b" and last_frames("a;b", Int.max_value()) == "a;b"
}

test "each count is added up, and the example is from the line that ranked first" {
  before =
    trace_of("alloc t 1 1 a;f, alloc t 2 9 a;f, alloc t 3 20 b;f, alloc t 4 5 c;f, alloc t 5 5 d;f")
  after = trace_of("""
    alloc t 1 5 a;f, alloc t 2 8 a;f, alloc t 3 30 b;f, alloc t 4 5 c;f, alloc t 5 5 c;f,
    alloc t 6 5 d;f, alloc t 7 5 d;f, alloc t 8 5 d;f
    """)
  expect report_on(before, after, options: Options { last: 1 }).ends_with("""
    Bytes  Cause          At peak  In the whole run                             Call path
      +15  more frequent        3  2 -> 5 blocks                                f (2 call paths)
      +13  larger               3  2 larger, 1 smaller, such as 20 -> 30 bytes  f (2 call paths)
      +28  in all

    """)
}

test "ties go by the call path that's left, and then by cause" {
  before = trace_of("alloc t 1 0 a;z, alloc t 2 0 b;y, alloc t 3 0 a;y, alloc t 4 0 a;y")
  after = trace_of("alloc t 1 0 a;y, alloc t 2 0 c;y")
  expect report_on(before, after, options: Options { last: 1 }).ends_with("""
    Bytes  Cause          At peak  In the whole run  Call path
        0  new                  0  0 -> 1 block      y
        0  gone                 0  1 -> 0 blocks     y
        0  less frequent        0  2 -> 1 block      y
        0  gone                 0  1 -> 0 blocks     z
        0  in all

    """)
}

test "the heading and the timing line are cut too" {
  before = trace_of("alloc t 1 90 main;load;read, free t 1, alloc t 2 80 main;save;write")
  text = report_on(before, before.replace("80", "99"), options: Options { last: 2 })
  expect text.contains("90 bytes in load;read\n") and text.contains("99 bytes in save;write\n")
  expect text.lines().any(line => line.contains("timing") and line.ends_with("  load;read"))
  expect not text.contains("main")
}

const renames: List<(Text, Text)> = [("f1", "f2"), ("load", "main")]

test "with any options, the report is the plain version's" (seed: u32, last: Few, top: Few) {
  (before, after) = traces_that_end_alike(seed)
  cut: Int? = if last > 0 { last } else { none }
  options = each(Options { last: cut }, Options { renames, patterns: ["g*", "f3*"], last: cut })
  expect_plain_report(before, after, top.pow(4), options)
}

// Adds up the printed bytes for each word under Cause, and for "in all".
fn bytes_by_cause(text: Str) -> Map<Text, Int> {
  var sums = Map<Text, Int>()
  for row in printed_rows(text) { sums.get_or_insert(row.cells[0], 0) += row.bytes }
  sums
}

test "--last moves no byte to another cause, and the lines still add up" (seed: u32, last: Few) {
  (before, after) = traces_that_end_alike(seed)
  options = each(Options {}, Options { renames, patterns: ["s*"] })
  var sums = bytes_by_cause(report_on(before, after, 1000, Options { ..options, last: last + 1 }))
  expect sums == bytes_by_cause(report_on(before, after, 1000, options))

  change = parse_text(after).usage.peak_bytes - parse_text(before).usage.peak_bytes
  expect (sums.swap_remove("in all") else 0) == change and sums.values().sum() == change
}

test "if no call path is cut, --last changes nothing" (seed: u32) {
  (before, after) = traces_that_end_alike(seed)
  expect report_on(before, after, 1000, Options { last: 1000 }) == report_on(before, after, 1000)
}

test "--last adds up a shared function's lines, but keeps larger and smaller apart" with scenarios {
  before = """
    alloc t 10 10 main;read_name;string_new
    alloc t 20 20 main;read_city;string_new
    alloc t 30 30 main;read_city;string_new
    alloc t 40 50 main;read_note;string_new
    alloc t 50 5 string_new

    """
  after = """
    alloc t 10 26 main;read_name;string_new
    alloc t 20 36 main;read_city;string_new
    alloc t 30 46 main;read_city;string_new
    alloc t 40 43 main;read_note;string_new
    alloc t 45 40 main;donate;score_fraud
    alloc t 50 21 string_new

    """
  stdout = """
    Before: 5 blocks on 1 thread, with a peak of 115 bytes in string_new
    After: 6 blocks on 1 thread, with a peak of 212 bytes in string_new

    Bytes  Cause    At peak  In the whole run                   Call path
      +64  larger         4  4 larger, such as 20 -> 36 bytes   string_new (3 call paths)
      +40  new            1  0 -> 1 block                       score_fraud
       -7  smaller        1  1 smaller, such as 50 -> 43 bytes  string_new
      +97  in all

    """
  expect_output(before, after, "--last 1", stdout)
}

test "--top and others count the lines that --last leaves" with scenarios {
  before = """
    alloc t 10 300 main;by_card;parse;copy;std::alloc
    alloc t 20 9 main;log;open
    alloc t 30 4 main;config;open

    """
  after = """
    alloc t 10 200 main;by_bank;parse;copy;std::alloc
    alloc t 15 150 main;by_wallet;parse;copy
    alloc t 20 12 main;log;open
    alloc t 30 6 main;config;open

    """
  stdout = """
    Before: 3 blocks on 1 thread, with a peak of 313 bytes in config;open
    After: 4 blocks on 1 thread, with a peak of 368 bytes in config;open

    Bytes  Cause     At peak  In the whole run  Call path
     +350  new             2  0 -> 2 blocks     parse;copy (2 call paths)
     -300  gone            1  1 -> 0 blocks     parse;copy
       +5  2 others
      +55  in all

    """
  expect_output(before, after, "--skip 'std::*' --last 2 --top 2", stdout)
}

test "a wrong --last exits with 2" with scenarios {
  expect_wrong_use("--last {each("", "0", "-1", "x", "1 --frames")}")
}
