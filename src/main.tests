// These tests run the real main on a simulated machine.
import server/scenarios { CommandResult, run_command }
import ./commands { expect_output, expect_wrong_use, with_traces }
import ./helpers { trace_of }

test "traces that differ only in addresses show no change" with scenarios {
  with_traces(
    "alloc t 0x10 8 a+0x1\nfree t 0x10\n",
    "alloc u 0x99 8 a+0x2\r\nfree u 0x99\r\n",
    () => {
      stdout = """
        Before: 1 block on 1 thread, with a peak of 8 bytes in a
        After: 1 block on 1 thread, with a peak of 8 bytes in a

        No change.

        """
      expect run_command("old new") == CommandResult { stdout }
    },
  )
}

test "the first trace is the old one" with scenarios {
  with_traces("alloc t 1 8 a\n", "alloc t 1 9 a\n", () => {
    expect run_command("old new").stdout.contains("+1  larger")
    expect run_command("new old").stdout.contains("-1  smaller")
  })
}

test "--top adds up the changes that it leaves out" with scenarios {
  with_traces("", "alloc t 1 1 a\nalloc t 2 20 b\nalloc t 3 4 c\n", () => {
    expect run_command("old new --top 1").stdout.ends_with("b\n   +5  2 others\n  +25  in all\n")
    expect run_command("old new --top -1").exit_code == 2
  })
}

test "a bad line is named by its file and number" with scenarios {
  with_traces("", "# recorded today\nalloc t 1 8\n", () => {
    expect run_command("old new") == CommandResult {
      exit_code: 1,
      stderr: "allocdiff: new:2: expected a call path after the size\n",
    }
  })
}

test "lines that end in just a CR aren't taken for one line" with scenarios {
  with_traces("# old\ralloc t 1 8 a\r", "alloc t 1 8 a\ralloc t 2 900 b\r", () => {
    expect run_command("old new").stderr.starts_with("allocdiff: old:1: ")
    expect run_command("new new").exit_code == 1
  })
}

test "a trace that stops in the middle of a line is refused" with scenarios {
  start = "alloc t 10 40 main;load\nalloc t 20 8 main;sa"
  with_traces("{start}ve\n", start, () => {
    expect run_command("old new") == CommandResult {
      exit_code: 1,
      stderr: "allocdiff: new:2: the trace was cut short, since its last line doesn't end in LF\n",
    }
  })
}

test "if both files have a bad line, the old one's is named" with scenarios {
  with_traces("free t 1\nfree\n", "wrong\n", () => {
    expect run_command("old new").stderr.starts_with("allocdiff: old:2: expected a thread")
    expect run_command("new old").stderr.starts_with("allocdiff: new:1: expected alloc")
  })
}

test "a missing file or operand exits with 2" with scenarios {
  with_traces("", "", () => {
    expect run_command("old x")
      == CommandResult { exit_code: 2, stderr: "allocdiff: x: no such file or folder\n" }
    expect run_command("old").exit_code == 2
  })
}

test "--only lists the lines that have a frame that matches in full" with scenarios {
  before = """
    alloc t 1 30 main;donate_report;row
    free t 1
    alloc t 2 100 main+0x1f;donate+0x8;receipt
    alloc t 3 500 main;summary

    """
  after = """
    alloc t 1 35 main;donate_report;row
    free t 1
    alloc t 2 116 main+0x2a;donate+0xc;receipt
    alloc t 4 24 main+0x2a;donate+0x30
    alloc t 3 500 main;summary

    """
  stdout = """
    Before: 3 blocks on 1 thread, with a peak of 600 bytes in main;summary
    After: 4 blocks on 1 thread, with a peak of 640 bytes in main;summary

    Bytes  Cause   At peak  In the whole run                    Call path
      +24  new           1  0 -> 1 block                        main;donate
      +16  larger        1  1 larger, such as 100 -> 116 bytes  main;donate;receipt
      +40  in all

    """
  expect_output(before, after, "--only donate", stdout)
}

test "a line is chosen if any pattern matches" with scenarios {
  before = """
    alloc t 1 64 main;db::open
    alloc t 2 200 main;log_text
    alloc t 3 40 main;cache;fill
    alloc t 4 500 main;summary

    """
  after = """
    alloc t 1 96 main;db::open
    alloc t 2 200 main;log_json
    alloc t 3 32 main;cache;fill
    alloc t 4 500 main;summary

    """
  stdout = """
    Before: 4 blocks on 1 thread, with a peak of 804 bytes in main;summary
    After: 4 blocks on 1 thread, with a peak of 828 bytes in main;summary

    Bytes  Cause    At peak  In the whole run                   Call path
      +32  larger         1  1 larger, such as 64 -> 96 bytes   main;db::open
       -8  smaller        1  1 smaller, such as 40 -> 32 bytes  main;cache;fill
      +24  in all

    """
  expect_output(before, after, "--only 'db::*' --only cache", stdout)
}

test "lines are chosen before --last cuts them and adds them up" with scenarios {
  before = """
    alloc t 1 10 main;boot;string_new
    free t 1
    alloc t 2 20 main;donate;name;string_new
    alloc t 3 30 main;donate;city;string_new
    alloc t 4 500 main;summary

    """
  after = """
    alloc t 1 26 main;boot;string_new
    free t 1
    alloc t 2 36 main;donate;name;string_new
    alloc t 3 54 main;donate;city;string_new
    alloc t 4 500 main;summary

    """
  stdout = """
    Before: 4 blocks on 1 thread, with a peak of 550 bytes in summary
    After: 4 blocks on 1 thread, with a peak of 590 bytes in summary

    Bytes  Cause   At peak  In the whole run                  Call path
      +40  larger        2  2 larger, such as 30 -> 54 bytes  string_new (2 call paths)
      +40  in all

    """
  expect_output(before, after, "--only donate --last 1", stdout)
}

test "--only comes after renames and skips, and (skipped) is a frame" with scenarios {
  before = """
    alloc t 1 10 main;with_retry;ping
    free t 1
    alloc t 2 100 main;parse_form
    alloc t 3 8 with_retry
    alloc t 4 500 main;summary

    """
  after = """
    alloc t 1 12 main;with_retry;ping
    free t 1
    alloc t 2 116 main;with_retry;decode_form
    alloc t 3 12 with_retry
    alloc t 4 500 main;summary

    """
  stdout = """
    Before: 4 blocks on 1 thread, with a peak of 608 bytes in main;summary
    After: 4 blocks on 1 thread, with a peak of 628 bytes in main;summary

    Bytes  Cause   At peak  In the whole run                    Call path
      +16  larger        1  1 larger, such as 100 -> 116 bytes  main;decode_form
       +4  larger        1  1 larger, such as 8 -> 12 bytes     (skipped)
      +20  in all

    """
  expect_output(
    before,
    after,
    "--rename parse_form=decode_form --skip with_retry --only decode_form --only with_retry --only '(skipped)'",
    stdout,
  )
}

test "--top and others count the chosen lines" with scenarios {
  before = """
    alloc t 1 100 main;log_text
    alloc t 2 10 main;donate;a
    alloc t 3 10 main;donate;b
    alloc t 4 10 main;donate;c
    alloc t 5 500 main;summary

    """
  after = """
    alloc t 1 100 main;log_json
    alloc t 2 15 main;donate;a
    alloc t 3 40 main;donate;b
    alloc t 4 8 main;donate;c
    alloc t 5 500 main;summary

    """
  stdout = """
    Before: 5 blocks on 1 thread, with a peak of 630 bytes in main;summary
    After: 5 blocks on 1 thread, with a peak of 663 bytes in main;summary

    Bytes  Cause     At peak  In the whole run                  Call path
      +30  larger          1  1 larger, such as 10 -> 40 bytes  main;donate;b
       +3  2 others
      +33  in all

    """
  expect_output(before, after, "--only donate --top 1", stdout)
}

test "the timing line is always chosen" with scenarios {
  before = """
    alloc t 1 90 main;load;read
    free t 1
    alloc t 2 80 main;save;write

    """
  after = """
    alloc t 1 90 main;load;read
    free t 1
    alloc t 2 99 main;save;write

    """
  stdout = """
    Before: 2 blocks on 1 thread, with a peak of 90 bytes in main;load;read
    After: 2 blocks on 1 thread, with a peak of 99 bytes in main;save;write

    Bytes  Cause   At peak  In the whole run                  Call path
      +19  larger        1  1 larger, such as 80 -> 99 bytes  main;save;write
      -10  timing                                             main;load;read
       +9  in all

    Timing is the bytes at the new peak that no other line explains, less those at the old peak.
    Its call path is the one that contributes most.

    """
  expect_output(before, after, "--only save", stdout)
}

test "if no line is chosen, the report says so" with scenarios {
  before = """
    alloc t 1 10 main;boot
    free t 1
    alloc t 2 500 main;donate

    """
  after = """
    alloc t 1 26 main;boot
    free t 1
    alloc t 2 500 main;donate

    """
  stdout = """
    Before: 2 blocks on 1 thread, with a peak of 500 bytes in main;donate
    After: 2 blocks on 1 thread, with a peak of 500 bytes in main;donate

    No change matches.

    """
  expect_output(before, after, "--only donate", stdout)
}

// The peak is 127 bytes higher, and 97 of those are outside donate.
const parts_before = """
  alloc t 1 10 main;donate;a
  alloc t 2 10 main;donate;b
  alloc t 3 10 main;boot;copy
  alloc t 4 10 main;log;copy

  """

const parts_after = """
  alloc t 1 30 main;donate;a
  alloc t 2 20 main;donate;b
  alloc t 3 100 main;boot;copy
  alloc t 4 17 main;log;copy

  """

test "the lines that aren't chosen get a row, if the table needs it to add up" with scenarios {
  stdout = """
    Before: 4 blocks on 1 thread, with a peak of 40 bytes in copy
    After: 4 blocks on 1 thread, with a peak of 167 bytes in copy

    Bytes  Cause         At peak  In the whole run                  Call path
      +20  larger              1  1 larger, such as 10 -> 30 bytes  a
      +10  1 other
      +97  2 not chosen
     +127  in all

    """
  expect_output(parts_before, parts_after, "--only donate --top 1 --last 1", stdout)
}

test "if the peaks differ and no line is chosen, a table still adds up" with scenarios {
  stdout = """
    Before: 4 blocks on 1 thread, with a peak of 167 bytes in main;log;copy
    After: 4 blocks on 1 thread, with a peak of 40 bytes in main;log;copy

    No change matches.

    Bytes  Cause         At peak  In the whole run  Call path
     -127  4 not chosen
     -127  in all

    """
  expect_output(parts_after, parts_before, "--only summary", stdout)
}

test "if there are no changes at all, --only doesn't say that none matches" with scenarios {
  with_traces(parts_before, parts_before, () => {
    stdout = run_command("old new --only {each("donate", "summary")}").stdout
    expect stdout.ends_with("main;log;copy\n\nNo change.\n")
  })
}

test "a pattern for --only can start with a dash" with scenarios {
  with_traces("", "alloc t 1 8 a;-[NSView draw]\n", () => {
    expect run_command("--only '-[NSView *]' old new") == run_command("old new")
  })
}

test "a wrong --only exits with 2" with scenarios {
  expect_wrong_use("--only {each("", "''", "'a;b'", "a --only ';'", "a --frames")}")
}

test "a larger batch frees its rows later, and resizes none" with scenarios {
  before = trace_of("""
    alloc t 1 64 batch, free t 1, alloc t 10 110 row, alloc t 11 120 row, free t 10,
    free t 11, alloc t 1 64 batch, free t 1, alloc t 12 930 row, alloc t 13 940 row,
    free t 12, free t 13, alloc t 1 64 batch, free t 1, alloc t 14 150 row,
    alloc t 15 160 row, free t 14, free t 15, alloc t 1 64 batch, free t 1,
    alloc t 16 170 row, alloc t 17 180 row, free t 16, free t 17
    """)
  after = trace_of("""
    alloc t 1 64 batch, free t 1, alloc t 10 110 row, alloc t 11 120 row, alloc t 12 930 row,
    alloc t 13 940 row, free t 10, free t 11, free t 12, free t 13, alloc t 1 64 batch,
    free t 1, alloc t 14 150 row, alloc t 15 160 row, alloc t 16 170 row, alloc t 17 180 row,
    free t 14, free t 15, free t 16, free t 17
    """)
  stdout = """
    Before: 12 blocks on 1 thread, with a peak of 1,870 bytes in row
    After: 10 blocks on 1 thread, with a peak of 2,100 bytes in row

    Bytes  Cause          At peak  In the whole run  Call path
     +230  freed later          2  4 freed later     row
        0  less frequent        0  4 -> 2 blocks     batch
     +230  in all

    """
  expect_output(before, after, "", stdout)
}

test "swapped statements are no change" with scenarios {
  before = trace_of("""
    alloc t 1 16 id, alloc t 2 300 name, alloc t 3 16 id, alloc t 4 100 name,
    alloc t 5 16 id, alloc t 6 400 name, alloc t 7 16 id, alloc t 8 200 name
    """)
  after = trace_of("""
    alloc t 2 300 name, alloc t 1 16 id, alloc t 4 100 name, alloc t 3 16 id,
    alloc t 6 400 name, alloc t 5 16 id, alloc t 8 200 name, alloc t 7 16 id
    """)
  stdout = """
    Before: 8 blocks on 1 thread, with a peak of 1,064 bytes in name
    After: 8 blocks on 1 thread, with a peak of 1,064 bytes in id

    No change.

    """
  expect_output(before, after, "", stdout)
}

test "the same requests on other workers are no change" with scenarios {
  before = trace_of("""
    alloc a 10 8 miss, alloc a 1 100 body, alloc a 2 200 body, alloc a 30 8 miss,
    alloc a 3 300 body, alloc a 4 400 body
    """)
  after = trace_of("""
    alloc a 10 8 miss, alloc a 1 100 body, alloc b 2 200 body, alloc b 30 8 miss,
    alloc b 3 300 body, alloc a 4 400 body
    """)
  stdout = """
    Before: 6 blocks on 1 thread, with a peak of 1,016 bytes in body
    After: 6 blocks on 2 threads, with a peak of 1,016 bytes in body

    No change.

    """
  expect_output(before, after, "", stdout)
}

test "an extra request and an extra byte get a line each" with scenarios {
  var before = ""
  for body in 1..=100 {
    before.add("alloc t {body} {100 + body * 7919 % 9000} body\n")
    if body % 2 == 1 { before.add("free t {body}\n") }
  }

  after = "alloc t ffff 50 body\n" + before.replace(" 9000 ", " 9001 ")
  stdout = """
    Before: 100 blocks on 1 thread, with a peak of 236,450 bytes in body
    After: 101 blocks on 1 thread, with a peak of 236,501 bytes in body

    Bytes  Cause          At peak  In the whole run                        Call path
      +50  more frequent        1  100 -> 101 blocks                       body
       +1  larger               1  1 larger, such as 9,000 -> 9,001 bytes  body
      +51  in all

    """
  expect_output(before, after, "", stdout)
}

test "blocks that all grow by 16 bytes are all larger, though their sizes coincide" with scenarios {
  before = trace_of("""
    alloc t 1 32 name, free t 1, alloc t 2 16 name, alloc t 3 48 name, free t 3,
    alloc t 4 32 name, alloc t 5 64 name, free t 5, alloc t 6 16 name, alloc t 7 48 name,
    free t 7, alloc t 8 32 name, alloc t 99 1000 summary
    """)
  after = trace_of("""
    alloc t 1 48 name, free t 1, alloc t 2 32 name, alloc t 3 64 name, free t 3,
    alloc t 4 48 name, alloc t 5 80 name, free t 5, alloc t 6 32 name, alloc t 7 64 name,
    free t 7, alloc t 8 48 name, alloc t 99 1000 summary
    """)
  stdout = """
    Before: 9 blocks on 1 thread, with a peak of 1,096 bytes in summary
    After: 9 blocks on 1 thread, with a peak of 1,160 bytes in summary

    Bytes  Cause   At peak  In the whole run                  Call path
      +64  larger        4  8 larger, such as 16 -> 32 bytes  name
      +64  in all

    """
  expect_output(before, after, "", stdout)
}

test "a leak is freed later, though its thread runs later and blocks follow the peak"
    with scenarios {
  before = trace_of("""
    alloc a 1 100 session, alloc a 2 200 session, alloc b 9 8 log, free b 9, free a 1,
    free a 2, alloc b 5 5000 summary, free b 5, alloc b 6 8 bye
    """)
  after = trace_of("""
    alloc b 9 8 log, free b 9, alloc a 1 100 session, alloc a 2 200 session,
    alloc b 5 5000 summary, free b 5, alloc b 6 8 bye
    """)
  stdout = """
    Before: 5 blocks on 2 threads, with a peak of 5,000 bytes in summary
    After: 5 blocks on 2 threads, with a peak of 5,300 bytes in summary

    Bytes  Cause        At peak  In the whole run  Call path
     +300  freed later        2  2 freed later     session
     +300  in all

    """
  expect_output(before, after, "", stdout)
}

test "a free and an alloc in place of a realloc aren't listed beside a call path that's gone"
    with scenarios {
  before = trace_of("""
    alloc t ff 8 scratch, free t ff, alloc t 1 300 grow, realloc t 1 1 600 grow,
    alloc t ff 8 scratch, free t ff, alloc t 2 100 grow, realloc t 2 2 200 grow,
    alloc t ff 8 scratch, free t ff, alloc t 3 500 grow, realloc t 3 3 1000 grow
    """)
  after = trace_of("""
    alloc t 1 300 grow, free t 1, alloc t 1 600 grow, alloc t 2 100 grow, free t 2,
    alloc t 2 200 grow, alloc t 3 500 grow, free t 3, alloc t 3 1000 grow
    """)
  stdout = """
    Before: 9 blocks on 1 thread, with a peak of 1,800 bytes in grow
    After: 6 blocks on 1 thread, with a peak of 1,800 bytes in grow

    Bytes  Cause   At peak  In the whole run  Call path
        0  gone          0  3 -> 0 blocks     scratch
        0  in all

    """
  expect_output(before, after, "", stdout)
}
