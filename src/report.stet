// Words the account for a person to read.
import printf
import unicode
import ./account { Cause, Entry }
import ./choice { is_chosen }
import ./frames { Frame }
import ./last_frames { FrameCount, add_up, last_frames, word_total }
import ./matching { Matching }
import ./patterns { Patterns, no_patterns }
import ./trace { Trace }

const timing_note = """
  Timing is the bytes at the new peak that no other line explains, less those at the old peak.
  Its call path is the one that contributes most.
  """

// The number in a row's first cell, as a person would read it.
spec fn amount(cells: List<Text>) -> Int {
  opaque

  cell = cells.first() else return 0
  parsed_int(cell.bytes.filter(byte => byte != ',')) else 0
}

// Whether the last row shows the total, and those between it and the headings add up to that.
spec fn adds_up(rows: [List<Text>], total: Int) -> Bool {
  rows.size >= 2
    and amount(rows[rows.size - 1]) == total
    and rows[1..rows.size - 1].sum(cells => amount(cells)) == total
}

// Whether the first `count` rows under the headings are ranked by the size of their effect.
spec fn is_ranked(rows: [List<Text>], count: Int) -> Bool {
  every at in 2..min(count + 1, rows.size - 1) {
    amount(rows[at - 1]).abs() >= amount(rows[at]).abs()
  }
}

// Lists the `top` largest changes that `only` chooses, and adds up the rest of those in one line.
// With `last`, their call paths are cut to that many frames, and the lines that are then alike
// become one.
pub fn report(
  matching: Matching,
  top: Size,
  last: FrameCount? = none,
  only: Patterns = no_patterns,
) -> Text {
  // The rows, with "others" and "not chosen", add up to the total, and that's the difference
  // between the peaks. If those differ, there's always a table.
  spec change = matching.after.usage.peak_bytes - matching.before.usage.peak_bytes
  claim before unicode.format_table(rows, _) { adds_up(rows, change) }
  claim change == 0 or unicode.format_table called

  // The lines that `only` chooses from the whole account. With no patterns, that's all of them.
  spec wanted = account.explain(matching).filter(entry => is_chosen(entry, matching.paths(), only))

  // The rows are ranked, but for "not chosen", which is only there if the chosen lines don't add up
  // to the change. None of the "others" has a larger effect than one that's listed.
  spec has_unchosen_row = wanted.sum(entry => entry.bytes) != change
  claim before unicode.format_table(rows, _) {
    is_ranked(rows[..rows.size - Int(has_unchosen_row)], top)
  }

  claim before account_table(_, shown, others, _, _) {
    every entry in shown {
      every other in others { other.bytes.abs() <= entry.bytes.abs() }
    }
  }

  // If any line is chosen there's a table. Without `last`, it has just those lines, unchanged.
  claim wanted.is_empty() or unicode.format_table called
  claim before account_table(_, shown, others, _, _) {
    last is not none or shown + others == wanted
  }

  // Whatever `last` is, they have the same bytes under each word as the lines for whole call paths.
  claim before account_table(_, shown, others, _, _) {
    every cause: Cause {
      every is_gain: Bool {
        word_total(shown, cause, is_gain) + word_total(others, cause, is_gain)
          == word_total(wanted, cause, is_gain)
      }
    }
  }

  var text = heading(matching.before, matching.after, last)
  paths = matching.paths().map(path => last_frames(path, last))
  changes = account.explain(matching)
  if changes.is_empty() { return text + "\nNo change.\n" }

  (chosen, unchosen) = choice.split(changes, matching.paths(), only)
  if chosen.is_empty() {
    text.add("\nNo change matches.\n")
    if unchosen.sum(entry => entry.bytes) == 0 { return text }
  }

  entries = if last is none { chosen } else { add_up(chosen, paths) }
  listed = entries.first_items(top)
  text.add("\n{account_table(matching, listed, entries[listed.size..], unchosen, paths)}")
  if listed.any(entry => entry.cause is :timing) { text.add("\n{timing_note}\n") }
  text
}

// Lists the frames that only one trace has, in place of the account.
pub fn frames_report(before: Trace, after: Trace) -> Text {
  (old_frames, new_frames) = frames.unshared(before, after)
  lines = frame_lines("before", old_frames) + frame_lines("after", new_frames)
  listing = if lines.is_empty() { "No frame is in only one trace.\n" } else { lines }
  "{heading(before, after, none)}\n{listing}"
}

fn frame_lines(side: Str, unshared: [Frame]) -> Text {
  var text = ""
  for frame in unshared {
    blocks = frame.blocks.with_noun("block")
    text.add("Only {side}: {printf.replace_control_chars(frame.text)} ({blocks})\n")
  }

  text
}

fn heading(before: Trace, after: Trace, last: FrameCount?) -> Text {
  describe_trace("Before", before, last) + describe_trace("After", after, last)
}

fn describe_trace(name: Str, trace: Trace, last: FrameCount?) -> Text {
  blocks = trace.block_count().with_noun("block")
  threads = trace.thread_count.with_noun("thread")
  var text =
    "{name}: {blocks} on {threads}, with a peak of {trace.usage.peak_bytes.with_noun("byte")}"
  if trace.usage.peak > 0 {
    path = last_frames(trace.paths[trace.path(trace.usage.peak - 1)], last)
    text.add(" in {printf.replace_control_chars(path)}")
  }

  if trace.unknown_frees > 0 {
    text.add("\n  Ignored {trace.unknown_frees.with_noun("free")} where there was no block.")
  }

  if trace.failed_allocations > 0 {
    text.add("\n  Ignored {trace.failed_allocations.with_noun("allocation")} that failed.")
  }

  text + "\n"
}

fn account_table(
  matching: Matching,
  listed: [Entry],
  rest: [Entry],
  unchosen: [Entry],
  paths: [Str],
) -> Text {
  spec total = matching.after.usage.peak_bytes - matching.before.usage.peak_bytes
  spec hidden = unchosen.sum(entry => entry.bytes)
  proved require listed.sum(entry => entry.bytes) + rest.sum(entry => entry.bytes) + hidden == total
  claim before unicode.format_table(table, _) { adds_up(table, total) }
  claim before unicode.format_table(table, _) {
    table.size == listed.size + Int(not rest.is_empty()) + Int(hidden != 0) + 2
      and every at, entry in listed { amount(table[at + 1]) == entry.bytes }
  }

  claim unicode.format_table called

  var rows: List<List<Text>> = [["Bytes", "Cause", "At peak", "In the whole run", "Call path"]]
  for done, entry in listed {
    invariant rows.size > 0
      and rows[1..].sum(cells => amount(cells)) == listed[..done].sum(each => each.bytes)
    invariant rows.size == done + 1
      and every at in 0..done { amount(rows[at + 1]) == listed[at].bytes }

    whole_run = match entry.cause {
      :presence | :frequency => from_to(entry.counts.0, entry.counts.1, "block")
      :size => "{both_ways(entry)}, such as {from_to(entry.sizes.0, entry.sizes.1, "byte")}"
      :lifetime => both_ways(entry)
      :timing => ""
    }

    peak_blocks = Int(entry.gain.peak_blocks) + entry.loss.peak_blocks
    at_peak = if entry.cause is :timing { "" } else { peak_blocks.with_commas() }
    rows.push(row(entry.bytes, [entry.label(), at_peak, whole_run, path_cell(entry, paths)]))
  }

  if not rest.is_empty() {
    rows.push(row(rest.sum(entry => entry.bytes), [rest.size.with_noun("other")]))
  }

  // Without this row, the table wouldn't add up to the difference between the peaks.
  unchosen_bytes = unchosen.sum(entry => entry.bytes)
  if unchosen_bytes != 0 {
    rows.push(row(unchosen_bytes, ["{unchosen.size.with_commas()} not chosen"]))
  }

  change = matching.after.usage.peak_bytes - matching.before.usage.peak_bytes
  rows.push(row(change, ["in all"]))
  unicode.format_table(rows, [:right, :left, :right])
}

fn path_cell(entry: Entry, paths: [Str]) -> Text {
  path = paths[entry.path]
  if entry.path_count == 1 { path } else { "{path} ({entry.path_count.with_noun("call path")})" }
}

// Counts the blocks that changed each way, as in "3 larger, 1 smaller".
fn both_ways(entry: Entry) -> Text {
  var parts = List<Text>()
  if entry.gain.blocks > 0 {
    parts.push("{Int(entry.gain.blocks).with_commas()} {entry.cause.gain}")
  }

  if entry.loss.blocks > 0 {
    parts.push("{Int(entry.loss.blocks).with_commas()} {entry.cause.loss}")
  }

  parts.join(", ")
}

fn from_to(before: Int, after: Int, noun: Str) -> Text {
  "{before.with_commas()} -> {after.with_noun(noun)}"
}

fn row(bytes: Int, other_cells: List<Text>) -> List<Text> {
  claim amount(result) == bytes

  [signed(bytes)] + other_cells
}

fn signed(bytes: Int) -> Text {
  claim parsed_int(result.bytes.filter(byte => byte != ',')) == bytes

  proof decimal_without_commas(bytes)
  if bytes > 0 { "+{bytes.with_commas()}" } else { bytes.with_commas() }
}
