// --frames, on its own and then through the command.
import random
import server/scenarios { CommandResult, run_command }
import ./commands { expect_output, form_after, form_before }
import ./helpers { parse_text }
import ./jobs { untidy_trace }
import ./plain/options { Options }
import ./plain/program as plain
import ./report { frames_report }
import ./rewrites { Rewrites }

// Returns the lines after the heading, for traces that have a block from each of these call paths.
fn listing(before: [Str], after: [Str], patterns: [Text] = []) -> Text {
  rewrites = Rewrites([], patterns)
  text = frames_report(parse_text(blocks(before), rewrites), parse_text(blocks(after), rewrites))
  text.cut_text("\n\n").1 else panic("a blank line follows the heading")
}

fn blocks(paths: [Str]) -> Text { paths.map(path => "alloc t 1 8 {path}\nfree t 1\n").join("") }

test "frames are listed by side, then by their blocks, and then in byte order" {
  after = ["main;é;b;B;a;a;a", "z;main;z", "z"] + List.filled(1200, "main;retry"[..])
  expect listing(["main;parse"], after) == """
    Only before: parse (1 block)
    Only after: retry (1,200 blocks)
    Only after: z (2 blocks)
    Only after: B (1 block)
    Only after: a (1 block)
    Only after: b (1 block)
    Only after: é (1 block)

    """
}

test "a frame that only moved isn't listed" {
  expect listing(["a;b"], ["b", "a;a"]) == "No frame is in only one trace.\n"
  expect listing([], []) == "No frame is in only one trace.\n"
}

test "(skipped) and an empty frame are listed like any other" {
  expect listing(["a", "b"], ["a;"], ["b"])
    == "Only before: (skipped) (1 block)\nOnly after:  (1 block)\n"
}

test "a frame can't control the terminal" {
  expect listing([], ["a\u{1b}[2J"]) == "Only after: a\u{fffd}[2J (1 block)\n"
}

test "the frames are the plain version's" (seed: u32) {
  var rng = random.new(seed)
  (before, after) = (untidy_trace(edit rng), untidy_trace(edit rng))
  options = each(Options {}, Options { renames: [("load", "main")], patterns: ["*?"] })
  rewrites = Rewrites(options.renames, options.patterns)
  expect frames_report(parse_text(before, rewrites), parse_text(after, rewrites))
    == plain.frames_output(before, after, options)
}

test "--frames lists all the frames that one trace has, whatever --top says" with scenarios {
  stdout = """
    Before: 3 blocks on 1 thread, with a peak of 600 bytes in main;summary
    After: 3 blocks on 1 thread, with a peak of 656 bytes in main;summary

    Only before: parse_form(Form&) (1 block)
    Only after: with_retry (2 blocks)
    Only after: decode_form(Page&) (1 block)

    """
  expect_output(form_before, form_after, "--frames --top 1", stdout)
}

test "--frames comes after renames and skips, and leaves out failures" with scenarios {
  stdout = """
    Before: 3 blocks on 1 thread, with a peak of 600 bytes in main;summary
    After: 3 blocks on 1 thread, with a peak of 656 bytes in main;summary
      Ignored 1 allocation that failed.

    No frame is in only one trace.

    """
  expect_output(
    form_before,
    "{form_after}alloc t (nil) 64 main;never\n",
    "--rename parse_form=decode_form --rename Form=Page --rename unused=spare --skip 'with_*' --frames",
    stdout,
  )
}
