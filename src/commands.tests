// Runs the real main on a simulated machine, where the traces are the files old and new.
import server/scenarios { CommandResult, run_command }
import ./main

pub fn with_traces(before: Str, after: Str, scene: fn()) {
  scenarios.run(main.main, autostart: false, files: [("old", before), ("new", after)], scene)
}

pub fn expect_output(before: Str, after: Str, options: Str, stdout: Str) {
  with_traces(before, after, () => {
    expect run_command("old new {options}") == CommandResult { stdout }
  })
}

// The traces have bad lines, which would exit with 1 if they were read.
pub fn expect_wrong_use(options: Str) {
  with_traces("wrong\n", "wrong\n", () => {
    result = run_command("old new {options}")
    expect result.exit_code == 2 and result.stdout == "" and result.stderr != ""
  })
}

// The new build has a wrapper, two new names, a larger struct and a leak.
pub const form_before = """
  alloc t 10 100 main+0x1f;donate+0x8;parse_form(Form&)
  alloc t 20 40 main+0x1f;donate+0x30;open_session
  free t 20
  alloc t 30 500 main+0x44;summary

  """

pub const form_after = """
  alloc t 110 116 main+0x2a;with_retry+0x5;donate+0x8;decode_form(Page&)
  alloc t 120 40 main+0x2a;with_retry+0x5;with_retry+0x19;donate+0x30;open_session
  alloc t 130 500 main+0x50;summary

  """
