// --only, on its own and then through the command.
import random
import server/scenarios { CommandResult, run_command }
import ./commands { expect_output, expect_wrong_use, with_traces }
import ./helpers { Few, expect_plain_report, parse_text, printed_rows, report_on, trace_of }
import ./jobs { pick, traces_that_end_alike }
import ./plain/options { Options }

// Each of these matches some of the frames in `traces_that_end_alike`, but for the last.
const some_patterns: List<Text> = [
  "f2", "f1*", "*3*", "serve", "copy", "grow", "main", "load", "?", "(skipped)", "*", "f",
]

fn any_patterns(seed: u32) -> List<Text> {
  var rng = random.stream(seed, 1000)
  List.filled_by(1 + rng.below(3), _ => pick(edit rng, some_patterns))
}

test "with --only and any other options, the report is the plain version's" (
  seed: u32,
  last: Few,
  top: Few,
) {
  (before, after) = traces_that_end_alike(seed)
  renames: List<(Text, Text)> = [("f1", "f2"), ("load", "main")]
  base = Options { only: any_patterns(seed), last: if last > 0 { last } else { none } }
  options = each(base, Options { ..base, renames, patterns: ["g*", "main"] })
  expect_plain_report(before, after, top.pow(4), options)
}

test "the heading and the chosen lines are as they are without --only" (seed: u32) {
  (before, after) = traces_that_end_alike(seed)
  options = Options { only: any_patterns(seed) }
  (whole, part) = (report_on(before, after, 1000), report_on(before, after, 1000, options))
  expect part.cut_text("\n\n").0 == whole.cut_text("\n\n").0

  // The rows that add up other lines have just one cell after their bytes.
  lines = printed_rows(whole).filter(row => row.cells.size > 1)
  expect printed_rows(part).filter(row => row.cells.size > 1) == lines.filter(
    row => row.cells[0] == "timing" or options.chooses(row.cells[row.cells.size - 1])
  )
}

test "whatever is chosen, the printed rows add up to the change in the peak" (seed: u32, top: Few) {
  (before, after) = traces_that_end_alike(seed)
  change = parse_text(after).usage.peak_bytes - parse_text(before).usage.peak_bytes
  options = Options { only: any_patterns(seed), last: each(none, 1) }
  var amounts = printed_rows(report_on(before, after, top * top, options)).map(row => row.bytes)
  expect (amounts.pop() else 0) == change and amounts.sum() == change
}

test "--only '*' changes nothing" (seed: u32) {
  (before, after) = traces_that_end_alike(seed)
  options = Options { last: each(none, 1) }
  expect report_on(before, after, 5, Options { ..options, only: ["*"] })
    == report_on(before, after, 5, options)
}

test "--only lists the lines that have a frame that matches in full" with scenarios {
  before = """
    alloc t 1 30 main;donate_report;row
    free t 1
    alloc t 2 100 main+0x1f;donate+0x8;receipt
    alloc t 3 500 main;summary

    """
  after = """
    alloc t 1 35 main;donate_report;row
    free t 1
    alloc t 2 116 main+0x2a;donate+0xc;receipt
    alloc t 4 24 main+0x2a;donate+0x30
    alloc t 3 500 main;summary

    """
  stdout = """
    Before: 3 blocks on 1 thread, with a peak of 600 bytes in main;summary
    After: 4 blocks on 1 thread, with a peak of 640 bytes in main;summary

    Bytes  Cause   At peak  In the whole run                    Call path
      +24  new           1  0 -> 1 block                        main;donate
      +16  larger        1  1 larger, such as 100 -> 116 bytes  main;donate;receipt
      +40  in all

    """
  expect_output(before, after, "--only donate", stdout)
}

test "a line is chosen if any pattern matches" with scenarios {
  before = """
    alloc t 1 64 main;db::open
    alloc t 2 200 main;log_text
    alloc t 3 40 main;cache;fill
    alloc t 4 500 main;summary

    """
  after = """
    alloc t 1 96 main;db::open
    alloc t 2 200 main;log_json
    alloc t 3 32 main;cache;fill
    alloc t 4 500 main;summary

    """
  stdout = """
    Before: 4 blocks on 1 thread, with a peak of 804 bytes in main;summary
    After: 4 blocks on 1 thread, with a peak of 828 bytes in main;summary

    Bytes  Cause    At peak  In the whole run                   Call path
      +32  larger         1  1 larger, such as 64 -> 96 bytes   main;db::open
       -8  smaller        1  1 smaller, such as 40 -> 32 bytes  main;cache;fill
      +24  in all

    """
  expect_output(before, after, "--only 'db::*' --only cache", stdout)
}

test "lines are chosen before --last cuts them and adds them up" with scenarios {
  before = """
    alloc t 1 10 main;boot;string_new
    free t 1
    alloc t 2 20 main;donate;name;string_new
    alloc t 3 30 main;donate;city;string_new
    alloc t 4 500 main;summary

    """
  after = """
    alloc t 1 26 main;boot;string_new
    free t 1
    alloc t 2 36 main;donate;name;string_new
    alloc t 3 54 main;donate;city;string_new
    alloc t 4 500 main;summary

    """
  stdout = """
    Before: 4 blocks on 1 thread, with a peak of 550 bytes in summary
    After: 4 blocks on 1 thread, with a peak of 590 bytes in summary

    Bytes  Cause   At peak  In the whole run                  Call path
      +40  larger        2  2 larger, such as 30 -> 54 bytes  string_new (2 call paths)
      +40  in all

    """
  expect_output(before, after, "--only donate --last 1", stdout)
}

test "--only comes after renames and skips, and (skipped) is a frame" with scenarios {
  before = """
    alloc t 1 10 main;with_retry;ping
    free t 1
    alloc t 2 100 main;parse_form
    alloc t 3 8 with_retry
    alloc t 4 500 main;summary

    """
  after = """
    alloc t 1 12 main;with_retry;ping
    free t 1
    alloc t 2 116 main;with_retry;decode_form
    alloc t 3 12 with_retry
    alloc t 4 500 main;summary

    """
  stdout = """
    Before: 4 blocks on 1 thread, with a peak of 608 bytes in main;summary
    After: 4 blocks on 1 thread, with a peak of 628 bytes in main;summary

    Bytes  Cause   At peak  In the whole run                    Call path
      +16  larger        1  1 larger, such as 100 -> 116 bytes  main;decode_form
       +4  larger        1  1 larger, such as 8 -> 12 bytes     (skipped)
      +20  in all

    """
  expect_output(
    before,
    after,
    "--rename parse_form=decode_form --skip with_retry --only decode_form --only with_retry --only '(skipped)'",
    stdout,
  )
}

test "--top and others count the chosen lines" with scenarios {
  before = """
    alloc t 1 100 main;log_text
    alloc t 2 10 main;donate;a
    alloc t 3 10 main;donate;b
    alloc t 4 10 main;donate;c
    alloc t 5 500 main;summary

    """
  after = """
    alloc t 1 100 main;log_json
    alloc t 2 15 main;donate;a
    alloc t 3 40 main;donate;b
    alloc t 4 8 main;donate;c
    alloc t 5 500 main;summary

    """
  stdout = """
    Before: 5 blocks on 1 thread, with a peak of 630 bytes in main;summary
    After: 5 blocks on 1 thread, with a peak of 663 bytes in main;summary

    Bytes  Cause     At peak  In the whole run                  Call path
      +30  larger          1  1 larger, such as 10 -> 40 bytes  main;donate;b
       +3  2 others
      +33  in all

    """
  expect_output(before, after, "--only donate --top 1", stdout)
}

test "the timing line is always chosen" with scenarios {
  before = """
    alloc t 1 90 main;load;read
    free t 1
    alloc t 2 80 main;save;write

    """
  after = """
    alloc t 1 90 main;load;read
    free t 1
    alloc t 2 99 main;save;write

    """
  stdout = """
    Before: 2 blocks on 1 thread, with a peak of 90 bytes in main;load;read
    After: 2 blocks on 1 thread, with a peak of 99 bytes in main;save;write

    Bytes  Cause   At peak  In the whole run                  Call path
      +19  larger        1  1 larger, such as 80 -> 99 bytes  main;save;write
      -10  timing                                             main;load;read
       +9  in all

    Timing is the bytes at the new peak that no other line explains, less those at the old peak.
    Its call path is the one that contributes most.

    """
  expect_output(before, after, "--only save", stdout)
}

test "if no line is chosen, the report says so" with scenarios {
  before = """
    alloc t 1 10 main;boot
    free t 1
    alloc t 2 500 main;donate

    """
  after = """
    alloc t 1 26 main;boot
    free t 1
    alloc t 2 500 main;donate

    """
  stdout = """
    Before: 2 blocks on 1 thread, with a peak of 500 bytes in main;donate
    After: 2 blocks on 1 thread, with a peak of 500 bytes in main;donate

    No change matches.

    """
  expect_output(before, after, "--only donate", stdout)
}

// The peak is 127 bytes higher, and 97 of those are outside donate.
const parts_before = """
  alloc t 1 10 main;donate;a
  alloc t 2 10 main;donate;b
  alloc t 3 10 main;boot;copy
  alloc t 4 10 main;log;copy

  """

const parts_after = """
  alloc t 1 30 main;donate;a
  alloc t 2 20 main;donate;b
  alloc t 3 100 main;boot;copy
  alloc t 4 17 main;log;copy

  """

test "the lines that aren't chosen get a row, if the table needs it to add up" with scenarios {
  stdout = """
    Before: 4 blocks on 1 thread, with a peak of 40 bytes in copy
    After: 4 blocks on 1 thread, with a peak of 167 bytes in copy

    Bytes  Cause         At peak  In the whole run                  Call path
      +20  larger              1  1 larger, such as 10 -> 30 bytes  a
      +10  1 other
      +97  2 not chosen
     +127  in all

    """
  expect_output(parts_before, parts_after, "--only donate --top 1 --last 1", stdout)
}

test "if the peaks differ and no line is chosen, a table still adds up" with scenarios {
  stdout = """
    Before: 4 blocks on 1 thread, with a peak of 167 bytes in main;log;copy
    After: 4 blocks on 1 thread, with a peak of 40 bytes in main;log;copy

    No change matches.

    Bytes  Cause         At peak  In the whole run  Call path
     -127  4 not chosen
     -127  in all

    """
  expect_output(parts_after, parts_before, "--only summary", stdout)
}

test "if there are no changes at all, --only doesn't say that none matches" with scenarios {
  with_traces(parts_before, parts_before, () => {
    stdout = run_command("old new --only {each("donate", "summary")}").stdout
    expect stdout.ends_with("main;log;copy\n\nNo change.\n")
  })
}

test "a pattern for --only can start with a dash" with scenarios {
  with_traces("", "alloc t 1 8 a;-[NSView draw]\n", () => {
    expect run_command("--only '-[NSView *]' old new") == run_command("old new")
  })
}

test "a wrong --only exits with 2" with scenarios {
  expect_wrong_use("--only {each("", "''", "'a;b'", "a --only ';'", "a --frames")}")
}

test "the row for what isn't chosen comes last, even if it's the largest" with scenarios {
  before = trace_of("""
    alloc t 1 10 main;donate;a, alloc t 2 10 main;donate;b, alloc t 3 900 main;boot,
    alloc t 4 10 main;log
    """)
  after = trace_of("""
    alloc t 1 35 main;donate;a, alloc t 2 7 main;donate;b, alloc t 3 400 main;boot,
    alloc t 4 12 main;log
    """)
  stdout = """
    Before: 4 blocks on 1 thread, with a peak of 930 bytes in main;log
    After: 4 blocks on 1 thread, with a peak of 454 bytes in main;log

    Bytes  Cause         At peak  In the whole run                  Call path
      +25  larger              1  1 larger, such as 10 -> 35 bytes  main;donate;a
       -3  1 other
     -498  2 not chosen
     -476  in all

    """
  expect_output(before, after, "--only donate --top 1", stdout)
}
