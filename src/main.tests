// These tests run the real main on a simulated machine.
import server/scenarios { CommandResult, run_command }

fn with_traces(before: Str, after: Str, scene: fn()) {
  scenarios.run(main, autostart: false, files: [("old", before), ("new", after)], scene)
}

test "traces that differ only in addresses show no change" with scenarios {
  with_traces(
    "alloc t 0x10 8 a+0x1\nfree t 0x10\n",
    "alloc u 0x99 8 a+0x2\r\nfree u 0x99\r\n",
    () => {
      stdout = """
        Before: 1 block on 1 thread, with a peak of 8 bytes in a
        After: 1 block on 1 thread, with a peak of 8 bytes in a

        No change.

        """
      expect run_command("old new") == CommandResult { stdout }
    },
  )
}

test "the first trace is the old one" with scenarios {
  with_traces("alloc t 1 8 a\n", "alloc t 1 9 a\n", () => {
    expect run_command("old new").stdout.contains("+1  larger")
    expect run_command("new old").stdout.contains("-1  smaller")
  })
}

test "--top adds up the changes that it leaves out" with scenarios {
  with_traces("", "alloc t 1 1 a\nalloc t 2 20 b\nalloc t 3 4 c\n", () => {
    expect run_command("old new --top 1").stdout.ends_with("b\n   +5  2 others\n  +25  in all\n")
    expect run_command("old new --top -1").exit_code == 2
  })
}

test "a bad line is named by its file and number" with scenarios {
  with_traces("", "# recorded today\nalloc t 1 8\n", () => {
    expect run_command("old new") == CommandResult {
      exit_code: 1,
      stderr: "allocdiff: new:2: expected a call path after the size\n",
    }
  })
}

test "lines that end in just a CR aren't taken for one line" with scenarios {
  with_traces("# old\ralloc t 1 8 a\r", "alloc t 1 8 a\ralloc t 2 900 b\r", () => {
    expect run_command("old new").stderr.starts_with("allocdiff: old:1: ")
    expect run_command("new new").exit_code == 1
  })
}

test "a trace that stops in the middle of a line is refused" with scenarios {
  start = "alloc t 10 40 main;load\nalloc t 20 8 main;sa"
  with_traces("{start}ve\n", start, () => {
    expect run_command("old new") == CommandResult {
      exit_code: 1,
      stderr: "allocdiff: new:2: the trace was cut short, since its last line doesn't end in LF\n",
    }
  })
}

test "if both files have a bad line, the old one's is named" with scenarios {
  with_traces("free t 1\nfree\n", "wrong\n", () => {
    expect run_command("old new").stderr.starts_with("allocdiff: old:2: expected a thread")
    expect run_command("new old").stderr.starts_with("allocdiff: new:1: expected alloc")
  })
}

test "a missing file or operand exits with 2" with scenarios {
  with_traces("", "", () => {
    expect run_command("old x")
      == CommandResult { exit_code: 2, stderr: "allocdiff: x: no such file or folder\n" }
    expect run_command("old").exit_code == 2
  })
}

test "--rename applies to both traces, from a file or in order" with scenarios {
  // If a file is empty, both are read in order.
  with_traces(each("", "alloc t 1 8 parse(Form&)\n"), "alloc t 1 9 decode(Form&)\n", () => {
    stdout = run_command("--rename parse=decode old new --rename Form=Page --rename x=y").stdout
    expect stdout.contains("decode(Page&)") and not stdout.contains("Form")
    expect not stdout.contains("gone")
  })
}

// The traces have bad lines, which would exit with 1 if they were read.
fn expect_wrong_use(options: Str) {
  with_traces("wrong\n", "wrong\n", () => {
    result = run_command("old new {options}")
    expect result.exit_code == 2 and result.stdout == "" and result.stderr != ""
  })
}

test "a wrong --rename exits with 2" with scenarios {
  renames =
    each("", "a", "a=", "=b", "a=b=c", "a::b=c", "a=a", "a=b --rename a=c", "a=b --rename b=c")
  expect_wrong_use("--rename {renames}")
}
