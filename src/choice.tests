import random
import ./helpers { Few, expect_plain_report, parse_text, printed_rows, report_on }
import ./jobs { pick, traces_that_end_alike }
import ./plain/options { Options }

// Each of these matches some of the frames in `traces_that_end_alike`, but for the last.
const some_patterns: List<Text> = [
  "f2", "f1*", "*3*", "serve", "copy", "grow", "main", "load", "?", "(skipped)", "*", "f",
]

fn any_patterns(seed: u32) -> List<Text> {
  var rng = random.stream(seed, 1000)
  List.filled_by(1 + rng.below(3), _ => pick(edit rng, some_patterns))
}

test "with --only and any other options, the report is the plain version's" (
  seed: u32,
  last: Few,
  top: Few,
) {
  (before, after) = traces_that_end_alike(seed)
  renames: List<(Text, Text)> = [("f1", "f2"), ("load", "main")]
  base = Options { only: any_patterns(seed), last: if last > 0 { last } else { none } }
  options = each(base, Options { ..base, renames, patterns: ["g*", "main"] })
  expect_plain_report(before, after, top.pow(4), options)
}

test "the heading and the chosen lines are as they are without --only" (seed: u32) {
  (before, after) = traces_that_end_alike(seed)
  options = Options { only: any_patterns(seed) }
  (whole, part) = (report_on(before, after, 1000), report_on(before, after, 1000, options))
  expect part.cut_text("\n\n").0 == whole.cut_text("\n\n").0

  // The rows that add up other lines have just one cell after their bytes.
  lines = printed_rows(whole).filter(row => row.cells.size > 1)
  expect printed_rows(part).filter(row => row.cells.size > 1) == lines.filter(
    row => row.cells[0] == "timing" or options.chooses(row.cells[row.cells.size - 1])
  )
}

test "whatever is chosen, the printed rows add up to the change in the peak" (seed: u32, top: Few) {
  (before, after) = traces_that_end_alike(seed)
  change = parse_text(after).usage.peak_bytes - parse_text(before).usage.peak_bytes
  options = Options { only: any_patterns(seed), last: each(none, 1) }
  var amounts = printed_rows(report_on(before, after, top * top, options)).map(row => row.bytes)
  expect (amounts.pop() else 0) == change and amounts.sum() == change
}

test "--only '*' changes nothing" (seed: u32) {
  (before, after) = traces_that_end_alike(seed)
  options = Options { last: each(none, 1) }
  expect report_on(before, after, 5, Options { ..options, only: ["*"] })
    == report_on(before, after, 5, options)
}
