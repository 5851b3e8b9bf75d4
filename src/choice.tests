import random
import ./align { align }
import ./helpers { Few, parse_text }
import ./jobs { any_traces, pick }
import ./last_frames { FrameCount }
import ./plain/options { Options }
import ./plain/program as plain
import ./report { report }
import ./rewrites { Rewrites }

// Each of these matches some of the frames in `any_traces`, but for the last.
const some_patterns: List<Text> = [
  "f2", "f1*", "*3*", "serve", "copy", "grow", "main", "load", "?", "(skipped)", "*", "f",
]

fn any_patterns(seed: u32) -> List<Text> {
  var rng = random.stream(seed, 1000)
  List.filled_by(1 + rng.below(3), _ => pick(edit rng, some_patterns))
}

fn parsed(texts: [Text]) -> Patterns { Patterns.parse(texts) else panic("they're patterns") }

test "with --only and any other options, the report is the plain version's" (
  seed: u32,
  last: Few,
  top: Few,
) {
  (before, after) = any_traces(seed)
  cut: FrameCount? = if last > 0 { last } else { none }
  renames: List<(Text, Text)> = [("f1", "f2"), ("load", "main")]
  base = Options { only: any_patterns(seed), last: cut }
  options = each(base, Options { ..base, renames, patterns: ["g*", "main"] })
  rewrites = Rewrites(options.renames, options.patterns)
  matching = align(parse_text(before, rewrites), parse_text(after, rewrites))
  expect report(matching, top.pow(4), cut, parsed(options.only))
    == plain.output(before, after, top.pow(4), options)
}

// Returns the cells of each row that starts with a number of bytes, leaving out empty cells.
fn printed_rows(text: Str) -> List<List<Str>> {
  text.lines()
    .map(line => line.split_text("  ").map(cell => cell.trim()).filter(cell => not cell.is_empty()))
    .filter(cells => bytes_in(cells) is not none)
}

fn bytes_in(cells: [Str]) -> Int? { (try cells.first()).replace(",", "").to_int() }

test "the heading and the chosen lines are as they are without --only" (seed: u32) {
  (before, after) = any_traces(seed)
  matching = align(parse_text(before), parse_text(after))
  options = Options { only: any_patterns(seed) }
  (whole, part) = (report(matching, 1000), report(matching, 1000, only: parsed(options.only)))
  expect part.cut_text("\n\n").0 == whole.cut_text("\n\n").0

  // The rows that add up other lines have just two cells.
  lines = printed_rows(whole).filter(cells => cells.size > 2)
  expect printed_rows(part).filter(cells => cells.size > 2)
    == lines.filter(cells => cells[1] == "timing" or options.chooses(cells[cells.size - 1]))
}

test "whatever is chosen, the printed rows add up to the change in the peak" (seed: u32, top: Few) {
  (old_text, new_text) = any_traces(seed)
  (before, after) = (parse_text(old_text), parse_text(new_text))
  change = after.usage.peak_bytes - before.usage.peak_bytes
  last: FrameCount? = each(none, 1)
  text = report(align(before, after), top * top, last, parsed(any_patterns(seed)))
  var amounts = printed_rows(text).filter_map(cells => bytes_in(cells))
  expect (amounts.pop() else 0) == change and amounts.sum() == change
}

test "--only '*' changes nothing" (seed: u32) {
  (before, after) = any_traces(seed)
  matching = align(parse_text(before), parse_text(after))
  last: FrameCount? = each(none, 1)
  expect report(matching, 5, last, parsed(["*"])) == report(matching, 5, last)
}
