// Words the account for a person to read.
import printf
import unicode
import ./account { Entry }
import ./matching { Matching }
import ./options { Options }
import ./trace { Trace }

const timing_note = """
  Timing is the bytes at the new peak that no other line explains, less those at the old peak.
  Its call path is the one that contributes most.
  """

// The entries that are printed as one, in the order that they ranked.
data Line { path: Text, entries: List<Entry> }

fn Line.bytes(self) -> Int { @entries.sum(entry => entry.bytes) }

// Lists the `top` largest changes, and adds up the rest in one line.
pub fn report(matching: Matching, top: Size, options: Options) -> Text {
  var text = describe_trace("Before", matching.before.trace, options)
  text.add(describe_trace("After", matching.after.trace, options))
  entries = account.explain(matching)
  if entries.is_empty() { return text + "\nNo change.\n" }

  lines =
    ranked_lines(matching, entries.filter(entry => is_chosen(matching, entry, options)), options)
  if lines.is_empty() {
    text.add("\nNo change matches.\n")
    if matching.before.trace.peak_bytes() == matching.after.trace.peak_bytes() { return text }
  }

  unchosen = entries.filter(entry => not is_chosen(matching, entry, options))
  listed = lines.first_items(top)
  text.add("\n{account_table(matching, listed, lines[listed.size..], unchosen)}")
  if listed.any(line => line.entries[0].cause is :timing) { text.add("\n{timing_note}\n") }
  text
}

fn is_chosen(matching: Matching, entry: Entry, options: Options) -> Bool {
  entry.cause is :timing or options.chooses(matching.paths()[entry.path])
}

fn ranked_lines(matching: Matching, entries: [Entry], options: Options) -> List<Line> {
  var lines = List<Line>()
  for entry in entries {
    path = options.printed(matching.paths()[entry.path])
    alike = lines.find_where(line => line.path == path and line.entries[0].label() == entry.label())
    if alike is some(at) {
      lines[at].entries.push(entry)
    } else {
      lines.push(Line { path, entries: [entry] })
    }
  }

  if options.last is none { return lines }
  words = account.Cause.all.flat_map(cause => [cause.gain, cause.loss])
  lines.sorted_by(
    line => (
      -line.bytes().abs(),
      -line.bytes(),
      -line.entries.sum(entry => entry.gain.blocks + entry.loss.blocks),
      line.path[..],
      words.find(line.entries[0].label()) else panic("it has a cause"),
    )
  )
}

pub fn frames_report(before: Trace, after: Trace) -> Text {
  lines = only_in("before", before, after) + only_in("after", after, before)
  listing = if lines.is_empty() { "No frame is in only one trace." } else { lines.join("\n") }
  "{describe_trace("Before", before)}{describe_trace("After", after)}\n{listing}\n"
}

fn only_in(side: Str, own: Trace, other: Trace) -> List<Text> {
  var frames = own.paths.flat_map(path => path.split(';').map(frame => "{frame}")).sorted()
  frames.dedup()
  frames.retain(frame => blocks_with(own, frame) > 0 and blocks_with(other, frame) == 0)
  frames.sort_by(frame => -blocks_with(own, frame))
  frames.map(frame => {
    blocks = blocks_with(own, frame).with_noun("block")
    "Only {side}: {printf.replace_control_chars(frame)} ({blocks})"
  })
}

fn blocks_with(trace: Trace, frame: Str) -> Int {
  trace.blocks.count(block => trace.paths[block.path].split(';').has(frame))
}

fn describe_trace(name: Str, trace: Trace, options: Options = Options {}) -> Text {
  blocks = trace.blocks.size.with_noun("block")
  threads = trace.thread_count.with_noun("thread")
  var text = "{name}: {blocks} on {threads}, with a peak of {trace.peak_bytes().with_noun("byte")}"
  if trace.peak > 0 {
    path = options.printed(trace.paths[trace.blocks[trace.peak - 1].path])
    text.add(" in {printf.replace_control_chars(path)}")
  }

  if trace.unknown_frees > 0 {
    text.add("\n  Ignored {trace.unknown_frees.with_noun("free")} where there was no block.")
  }

  if trace.failed_allocations > 0 {
    text.add("\n  Ignored {trace.failed_allocations.with_noun("allocation")} that failed.")
  }

  text + "\n"
}

fn account_table(matching: Matching, listed: [Line], rest: [Line], unchosen: [Entry]) -> Text {
  var rows: List<List<Text>> = [["Bytes", "Cause", "At peak", "In the whole run", "Call path"]]
  old_counts = matching.before.trace.block_counts()
  new_counts = matching.after.trace.block_counts()
  for line in listed {
    (entries, first) = (line.entries, line.entries[0])
    whole_run = match first.cause {
      :presence | :frequency => from_to(
        entries.sum(entry => old_counts[entry.path]),
        entries.sum(entry => new_counts[entry.path]),
        "block",
      )
      :size => "{both_ways(entries)}, such as {example_sizes(matching, first)}"
      :lifetime => both_ways(entries)
      :timing => ""
    }

    peak_blocks = entries.sum(entry => entry.gain.peak_blocks + entry.loss.peak_blocks)
    at_peak = if first.cause is :timing { "" } else { peak_blocks.with_commas() }
    number = if entries.size > 1 { " ({entries.size.with_commas()} call paths)" } else { "" }
    rows.push([signed(line.bytes()), first.label(), at_peak, whole_run, line.path + number])
  }

  if not rest.is_empty() {
    rows.push([signed(rest.sum(line => line.bytes())), rest.size.with_noun("other")])
  }

  change = matching.after.trace.peak_bytes() - matching.before.trace.peak_bytes()
  if listed.sum(line => line.bytes()) + rest.sum(line => line.bytes()) != change {
    bytes = unchosen.sum(entry => entry.bytes)
    rows.push([signed(bytes), "{unchosen.size.with_commas()} not chosen"])
  }

  rows.push([signed(change), "in all"])
  unicode.format_table(rows, [:right, :left, :right])
}

// Counts the blocks that changed each way, as in "3 larger, 1 smaller".
fn both_ways(entries: [Entry]) -> Text {
  gains = entries.sum(entry => entry.gain.blocks)
  losses = entries.sum(entry => entry.loss.blocks)
  var parts = List<Text>()
  if gains > 0 { parts.push("{gains.with_commas()} {entries[0].cause.gain}") }
  if losses > 0 { parts.push("{losses.with_commas()} {entries[0].cause.loss}") }
  parts.join(", ")
}

fn example_sizes(matching: Matching, entry: Entry) -> Text {
  (before, after) = if entry.is_gain() {
    id = entry.gain.example else panic("a gain has a block")
    (matching.after.partner(id) else panic("a larger block has a partner"), id)
  } else {
    id = entry.loss.example else panic("a loss has a block")
    (id, matching.before.partner(id) else panic("a smaller block has a partner"))
  }

  from_to(
    matching.before.trace.blocks[before].size,
    matching.after.trace.blocks[after].size,
    "byte",
  )
}

fn from_to(before: Int, after: Int, noun: Str) -> Text {
  "{before.with_commas()} -> {after.with_noun(noun)}"
}

fn signed(bytes: Int) -> Text {
  if bytes > 0 { "+{bytes.with_commas()}" } else { bytes.with_commas() }
}
