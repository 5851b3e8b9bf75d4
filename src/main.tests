// These tests run the real main on a simulated machine.
import server/scenarios { CommandResult, run_command }
import ./commands { expect_output, with_traces }
import ./helpers { trace_of }

test "traces that differ only in addresses show no change" with scenarios {
  with_traces(
    "alloc t 0x10 8 a+0x1\nfree t 0x10\n",
    "alloc u 0x99 8 a+0x2\r\nfree u 0x99\r\n",
    () => {
      stdout = """
        Before: 1 block on 1 thread, with a peak of 8 bytes in a
        After: 1 block on 1 thread, with a peak of 8 bytes in a

        No change.

        """
      expect run_command("old new") == CommandResult { stdout }
    },
  )
}

test "the first trace is the old one" with scenarios {
  with_traces("alloc t 1 8 a\n", "alloc t 1 9 a\n", () => {
    expect run_command("old new").stdout.contains("+1  larger")
    expect run_command("new old").stdout.contains("-1  smaller")
  })
}

test "--top adds up the changes that it leaves out" with scenarios {
  with_traces("", "alloc t 1 1 a\nalloc t 2 20 b\nalloc t 3 4 c\n", () => {
    expect run_command("old new --top 1").stdout.ends_with("b\n   +5  2 others\n  +25  in all\n")
    expect run_command("old new --top -1").exit_code == 2
  })
}

test "a bad line is named by its file and number" with scenarios {
  with_traces("", "# recorded today\nalloc t 1 8\n", () => {
    expect run_command("old new") == CommandResult {
      exit_code: 1,
      stderr: "allocdiff: new:2: expected a call path after the size\n",
    }
  })
}

test "lines that end in just a CR aren't taken for one line" with scenarios {
  with_traces("# old\ralloc t 1 8 a\r", "alloc t 1 8 a\ralloc t 2 900 b\r", () => {
    expect run_command("old new").stderr.starts_with("allocdiff: old:1: ")
    expect run_command("new new").exit_code == 1
  })
}

test "a trace that stops in the middle of a line is refused" with scenarios {
  start = "alloc t 10 40 main;load\nalloc t 20 8 main;sa"
  with_traces("{start}ve\n", start, () => {
    expect run_command("old new") == CommandResult {
      exit_code: 1,
      stderr: "allocdiff: new:2: the trace was cut short, since its last line doesn't end in LF\n",
    }
  })
}

test "if both files have a bad line, the old one's is named" with scenarios {
  with_traces("free t 1\nfree\n", "wrong\n", () => {
    expect run_command("old new").stderr.starts_with("allocdiff: old:2: expected a thread")
    expect run_command("new old").stderr.starts_with("allocdiff: new:1: expected alloc")
  })
}

test "a missing file or operand exits with 2" with scenarios {
  with_traces("", "", () => {
    expect run_command("old x")
      == CommandResult { exit_code: 2, stderr: "allocdiff: x: no such file or folder\n" }
    expect run_command("old").exit_code == 2
  })
}

test "a larger batch frees its rows later, and resizes none" with scenarios {
  before = trace_of("""
    alloc t 1 64 batch, free t 1, alloc t 10 110 row, alloc t 11 120 row, free t 10,
    free t 11, alloc t 1 64 batch, free t 1, alloc t 12 930 row, alloc t 13 940 row,
    free t 12, free t 13, alloc t 1 64 batch, free t 1, alloc t 14 150 row,
    alloc t 15 160 row, free t 14, free t 15, alloc t 1 64 batch, free t 1,
    alloc t 16 170 row, alloc t 17 180 row, free t 16, free t 17
    """)
  after = trace_of("""
    alloc t 1 64 batch, free t 1, alloc t 10 110 row, alloc t 11 120 row, alloc t 12 930 row,
    alloc t 13 940 row, free t 10, free t 11, free t 12, free t 13, alloc t 1 64 batch,
    free t 1, alloc t 14 150 row, alloc t 15 160 row, alloc t 16 170 row, alloc t 17 180 row,
    free t 14, free t 15, free t 16, free t 17
    """)
  stdout = """
    Before: 12 blocks on 1 thread, with a peak of 1,870 bytes in row
    After: 10 blocks on 1 thread, with a peak of 2,100 bytes in row

    Bytes  Cause          At peak  In the whole run  Call path
     +230  freed later          2  4 freed later     row
        0  less frequent        0  4 -> 2 blocks     batch
     +230  in all

    """
  expect_output(before, after, "", stdout)
}

test "swapped statements are no change" with scenarios {
  before = trace_of("""
    alloc t 1 16 id, alloc t 2 300 name, alloc t 3 16 id, alloc t 4 100 name,
    alloc t 5 16 id, alloc t 6 400 name, alloc t 7 16 id, alloc t 8 200 name
    """)
  after = trace_of("""
    alloc t 2 300 name, alloc t 1 16 id, alloc t 4 100 name, alloc t 3 16 id,
    alloc t 6 400 name, alloc t 5 16 id, alloc t 8 200 name, alloc t 7 16 id
    """)
  stdout = """
    Before: 8 blocks on 1 thread, with a peak of 1,064 bytes in name
    After: 8 blocks on 1 thread, with a peak of 1,064 bytes in id

    No change.

    """
  expect_output(before, after, "", stdout)
}

test "the same requests on other workers are no change" with scenarios {
  before = trace_of("""
    alloc a 10 8 miss, alloc a 1 100 body, alloc a 2 200 body, alloc a 30 8 miss,
    alloc a 3 300 body, alloc a 4 400 body
    """)
  after = trace_of("""
    alloc a 10 8 miss, alloc a 1 100 body, alloc b 2 200 body, alloc b 30 8 miss,
    alloc b 3 300 body, alloc a 4 400 body
    """)
  stdout = """
    Before: 6 blocks on 1 thread, with a peak of 1,016 bytes in body
    After: 6 blocks on 2 threads, with a peak of 1,016 bytes in body

    No change.

    """
  expect_output(before, after, "", stdout)
}

test "an extra request and an extra byte get a line each" with scenarios {
  var before = ""
  for body in 1..=100 {
    before.add("alloc t {body} {100 + body * 7919 % 9000} body\n")
    if body % 2 == 1 { before.add("free t {body}\n") }
  }

  after = "alloc t ffff 50 body\n" + before.replace(" 9000 ", " 9001 ")
  stdout = """
    Before: 100 blocks on 1 thread, with a peak of 236,450 bytes in body
    After: 101 blocks on 1 thread, with a peak of 236,501 bytes in body

    Bytes  Cause          At peak  In the whole run                        Call path
      +50  more frequent        1  100 -> 101 blocks                       body
       +1  larger               1  1 larger, such as 9,000 -> 9,001 bytes  body
      +51  in all

    """
  expect_output(before, after, "", stdout)
}

test "blocks that all grow by 16 bytes are all larger, though their sizes coincide" with scenarios {
  before = trace_of("""
    alloc t 1 32 name, free t 1, alloc t 2 16 name, alloc t 3 48 name, free t 3,
    alloc t 4 32 name, alloc t 5 64 name, free t 5, alloc t 6 16 name, alloc t 7 48 name,
    free t 7, alloc t 8 32 name, alloc t 99 1000 summary
    """)
  after = trace_of("""
    alloc t 1 48 name, free t 1, alloc t 2 32 name, alloc t 3 64 name, free t 3,
    alloc t 4 48 name, alloc t 5 80 name, free t 5, alloc t 6 32 name, alloc t 7 64 name,
    free t 7, alloc t 8 48 name, alloc t 99 1000 summary
    """)
  stdout = """
    Before: 9 blocks on 1 thread, with a peak of 1,096 bytes in summary
    After: 9 blocks on 1 thread, with a peak of 1,160 bytes in summary

    Bytes  Cause   At peak  In the whole run                  Call path
      +64  larger        4  8 larger, such as 16 -> 32 bytes  name
      +64  in all

    """
  expect_output(before, after, "", stdout)
}

test "a leak is freed later, though its thread runs later and blocks follow the peak"
    with scenarios {
  before = trace_of("""
    alloc a 1 100 session, alloc a 2 200 session, alloc b 9 8 log, free b 9, free a 1,
    free a 2, alloc b 5 5000 summary, free b 5, alloc b 6 8 bye
    """)
  after = trace_of("""
    alloc b 9 8 log, free b 9, alloc a 1 100 session, alloc a 2 200 session,
    alloc b 5 5000 summary, free b 5, alloc b 6 8 bye
    """)
  stdout = """
    Before: 5 blocks on 2 threads, with a peak of 5,000 bytes in summary
    After: 5 blocks on 2 threads, with a peak of 5,300 bytes in summary

    Bytes  Cause        At peak  In the whole run  Call path
     +300  freed later        2  2 freed later     session
     +300  in all

    """
  expect_output(before, after, "", stdout)
}

test "a free and an alloc in place of a realloc aren't listed beside a call path that's gone"
    with scenarios {
  before = trace_of("""
    alloc t ff 8 scratch, free t ff, alloc t 1 300 grow, realloc t 1 1 600 grow,
    alloc t ff 8 scratch, free t ff, alloc t 2 100 grow, realloc t 2 2 200 grow,
    alloc t ff 8 scratch, free t ff, alloc t 3 500 grow, realloc t 3 3 1000 grow
    """)
  after = trace_of("""
    alloc t 1 300 grow, free t 1, alloc t 1 600 grow, alloc t 2 100 grow, free t 2,
    alloc t 2 200 grow, alloc t 3 500 grow, free t 3, alloc t 3 1000 grow
    """)
  stdout = """
    Before: 9 blocks on 1 thread, with a peak of 1,800 bytes in grow
    After: 6 blocks on 1 thread, with a peak of 1,800 bytes in grow

    Bytes  Cause   At peak  In the whole run  Call path
        0  gone          0  3 -> 0 blocks     scratch
        0  in all

    """
  expect_output(before, after, "", stdout)
}
