// Words the account for a person to read.
import printf
import unicode
import ./account { Entry }
import ./matching { Matching }
import ./trace { Trace }

const timing_note = """
  Timing is the bytes at the new peak that no other line explains, less those at the old peak.
  Its call path is the one that contributes most.
  """

// Lists the `top` largest changes, and adds up the rest in one line.
pub fn report(matching: Matching, top: Size) -> Text {
  var text = describe_trace("Before", matching.before.trace)
  text.add(describe_trace("After", matching.after.trace))
  entries = account.explain(matching)
  if entries.is_empty() { return text + "\nNo change.\n" }

  listed = entries.first_items(top)
  text.add("\n{account_table(matching, listed, entries[listed.size..])}")
  if listed.any(entry => entry.cause is :timing) { text.add("\n{timing_note}\n") }
  text
}

pub fn frames_report(before: Trace, after: Trace) -> Text {
  lines = only_in("before", before, after) + only_in("after", after, before)
  listing = if lines.is_empty() { "No frame is in only one trace." } else { lines.join("\n") }
  "{describe_trace("Before", before)}{describe_trace("After", after)}\n{listing}\n"
}

fn only_in(side: Str, own: Trace, other: Trace) -> List<Text> {
  var frames = own.paths.flat_map(path => path.split(';').map(frame => "{frame}")).sorted()
  frames.dedup()
  frames.retain(frame => blocks_with(own, frame) > 0 and blocks_with(other, frame) == 0)
  frames.sort_by(frame => -blocks_with(own, frame))
  frames.map(frame => {
    blocks = blocks_with(own, frame).with_noun("block")
    "Only {side}: {printf.replace_control_chars(frame)} ({blocks})"
  })
}

fn blocks_with(trace: Trace, frame: Str) -> Int {
  trace.blocks.count(block => trace.paths[block.path].split(';').has(frame))
}

fn describe_trace(name: Str, trace: Trace) -> Text {
  blocks = trace.blocks.size.with_noun("block")
  threads = trace.thread_count.with_noun("thread")
  var text = "{name}: {blocks} on {threads}, with a peak of {trace.peak_bytes().with_noun("byte")}"
  if trace.peak > 0 {
    path = trace.paths[trace.blocks[trace.peak - 1].path]
    text.add(" in {printf.replace_control_chars(path)}")
  }

  if trace.unknown_frees > 0 {
    text.add("\n  Ignored {trace.unknown_frees.with_noun("free")} where there was no block.")
  }

  if trace.failed_allocations > 0 {
    text.add("\n  Ignored {trace.failed_allocations.with_noun("allocation")} that failed.")
  }

  text + "\n"
}

fn account_table(matching: Matching, listed: [Entry], rest: [Entry]) -> Text {
  var rows: List<List<Text>> = [["Bytes", "Cause", "At peak", "In the whole run", "Call path"]]
  old_counts = matching.before.trace.block_counts()
  new_counts = matching.after.trace.block_counts()
  for entry in listed {
    path = entry.path
    whole_run = match entry.cause {
      :presence | :frequency => from_to(old_counts[path], new_counts[path], "block")
      :size => "{both_ways(entry)}, such as {example_sizes(matching, entry)}"
      :lifetime => both_ways(entry)
      :timing => ""
    }

    peak_blocks = entry.gain.peak_blocks + entry.loss.peak_blocks
    at_peak = if entry.cause is :timing { "" } else { peak_blocks.with_commas() }
    rows.push([signed(entry.bytes), entry.label(), at_peak, whole_run, matching.paths()[path]])
  }

  if not rest.is_empty() {
    rows.push([signed(rest.sum(entry => entry.bytes)), rest.size.with_noun("other")])
  }

  change = matching.after.trace.peak_bytes() - matching.before.trace.peak_bytes()
  rows.push([signed(change), "in all"])
  unicode.format_table(rows, [:right, :left, :right])
}

// Counts the blocks that changed each way, as in "3 larger, 1 smaller".
fn both_ways(entry: Entry) -> Text {
  var parts = List<Text>()
  if entry.gain.blocks > 0 {
    parts.push("{entry.gain.blocks.with_commas()} {entry.cause.gain}")
  }

  if entry.loss.blocks > 0 {
    parts.push("{entry.loss.blocks.with_commas()} {entry.cause.loss}")
  }

  parts.join(", ")
}

fn example_sizes(matching: Matching, entry: Entry) -> Text {
  (before, after) = if entry.is_gain() {
    id = entry.gain.example else panic("a gain has a block")
    (matching.after.partner(id) else panic("a larger block has a partner"), id)
  } else {
    id = entry.loss.example else panic("a loss has a block")
    (id, matching.before.partner(id) else panic("a smaller block has a partner"))
  }

  from_to(
    matching.before.trace.blocks[before].size,
    matching.after.trace.blocks[after].size,
    "byte",
  )
}

fn from_to(before: Int, after: Int, noun: Str) -> Text {
  "{before.with_commas()} -> {after.with_noun(noun)}"
}

fn signed(bytes: Int) -> Text {
  if bytes > 0 { "+{bytes.with_commas()}" } else { bytes.with_commas() }
}
