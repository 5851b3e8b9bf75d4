// These tests run the real main on a simulated machine.
import server/scenarios { CommandResult, run_command }

fn with_traces(before: Str, after: Str, scene: fn()) {
  scenarios.run(main, autostart: false, files: [("old", before), ("new", after)], scene)
}

test "prints both peaks" with scenarios {
  with_traces("alloc t 1 8 a\n", "alloc t 1 9 a\r\n", () => {
    expect run_command("old new") == CommandResult { stdout: "Peak before: 8\nPeak after: 9\n" }
  })
}

test "a bad line is named by its file and number" with scenarios {
  with_traces("", "# recorded today\nalloc t 1 8\n", () => {
    expect run_command("old new") == CommandResult {
      exit_code: 1,
      stderr: "allocdiff: new:2: expected a call path after the size\n",
    }
  })
}

test "a missing file or operand exits with 2" with scenarios {
  with_traces("", "", () => {
    expect run_command("old x")
      == CommandResult { exit_code: 2, stderr: "allocdiff: x: no such file or folder\n" }
    expect run_command("old").exit_code == 2
  })
}
