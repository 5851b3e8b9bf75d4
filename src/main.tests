// The command's operands, exit codes and refusals. The tests of each option and of each rule of the
// account are in its own file, even those that run the command. README.md says which.
import server/scenarios { CommandResult, run_command }
import ./commands { expect_output, with_traces }
import ./helpers { trace_of }

test "the first trace is the old one" with scenarios {
  with_traces("alloc t 1 8 a\n", "alloc t 1 9 a\n", () => {
    expect run_command("old new").stdout.contains("+1  larger")
    expect run_command("new old").stdout.contains("-1  smaller")
  })
}

test "--top adds up the changes that it leaves out" with scenarios {
  with_traces("", "alloc t 1 1 a\nalloc t 2 20 b\nalloc t 3 4 c\n", () => {
    expect run_command("old new --top 1").stdout.ends_with("b\n   +5  2 others\n  +25  in all\n")
    expect run_command("old new --top -1").exit_code == 2
  })
}

test "a bad line is named by its file and number" with scenarios {
  with_traces("", "# recorded today\nalloc t 1 8\n", () => {
    expect run_command("old new") == CommandResult {
      exit_code: 1,
      stderr: "allocdiff: new:2: expected a call path after the size\n",
    }
  })
}

test "lines that end in just a CR aren't taken for one line" with scenarios {
  with_traces("# old\ralloc t 1 8 a\r", "alloc t 1 8 a\ralloc t 2 900 b\r", () => {
    expect run_command("old new").stderr.starts_with("allocdiff: old:1: ")
    expect run_command("new new").exit_code == 1
  })
}

test "a trace that stops in the middle of a line is refused" with scenarios {
  start = "alloc t 10 40 main;load\nalloc t 20 8 main;sa"
  with_traces("{start}ve\n", start, () => {
    expect run_command("old new") == CommandResult {
      exit_code: 1,
      stderr: "allocdiff: new:2: the trace was cut short, since its last line doesn't end in LF\n",
    }
  })
}

test "if both files have a bad line, the old one's is named" with scenarios {
  with_traces("free t 1\nfree\n", "wrong\n", () => {
    expect run_command("old new").stderr.starts_with("allocdiff: old:2: expected a thread")
    expect run_command("new old").stderr.starts_with("allocdiff: new:1: expected alloc")
  })
}

test "a missing file or operand exits with 2" with scenarios {
  with_traces("", "", () => {
    expect run_command("old x")
      == CommandResult { exit_code: 2, stderr: "allocdiff: x: no such file or folder\n" }
    expect run_command("old").exit_code == 2
  })
}

test "a trace may have a byte order mark, tabs and CR LF, and its first peak counts"
    with scenarios {
  before = "\u{feff}# recorded today\r\n\r\nalloc\tt\t0x10\t50\tload\r\nfree t 10\r\n"
    + "  alloc  t  20  50  save\r\n"
  after = trace_of("alloc u 7 50 load, free u 7, alloc u 7 42 save")
  stdout = """
    Before: 2 blocks on 1 thread, with a peak of 50 bytes in load
    After: 2 blocks on 1 thread, with a peak of 50 bytes in load

    Bytes  Cause    At peak  In the whole run                   Call path
        0  smaller        0  1 smaller, such as 50 -> 42 bytes  save
        0  in all

    """
  expect_output(before, after, "", stdout)
}

test "a lost free is named before a bad line that's nearer the start of the new trace"
    with scenarios {
  before = "# a free was lost\nalloc t 10 8 a\nalloc t 0x10 8 a\n"
  with_traces(before, "alloc t 10 9223372036854775808 a\n", () => {
    expect run_command("old new") == CommandResult {
      exit_code: 1,
      stderr: "allocdiff: old:3: the block that was last allocated at this address hasn't been freed\n",
    }
  })
}
