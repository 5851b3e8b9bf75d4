// Short ways for a test to write a trace, run the program's parts on it and read what they print.
import ./account { Entry, explain }
import ./align { align }
import ./batch { Batch }
import ./last_frames { FrameCount }
import ./matching { Matching }
import ./parse { Parser }
import ./patterns { Patterns }
import ./plain/options { Options }
import ./plain/program as plain
import ./recorder { Recorder }
import ./report { report }
import ./rewrites { Rewrites, no_rewrites }
import ./trace { Trace }

pub fn parse_text(text: [u8], rewrites: Rewrites = no_rewrites) -> Trace {
  var parser = Parser.new(rewrites), recorder = Recorder.new(), events = Batch {}
  parser.add_lines(text, edit events)
  recorder.add(events, 0) catch line { fail line.problem }
  recorder.finish()
}

// `options` are those of the command line, in the form that the plain program takes too.
pub fn matching_of(before: Str, after: Str, options: Options = Options {}) -> Matching {
  rewrites = Rewrites(options.renames, options.patterns)
  align(parse_text(before, rewrites), parse_text(after, rewrites))
}

pub fn explain_texts(before: Str, after: Str) -> List<Entry> { explain(matching_of(before, after)) }

pub fn report_on(before: Str, after: Str, top: Size = 20, options: Options = Options {}) -> Text {
  report_with(matching_of(before, after, options), top, options)
}

fn report_with(matching: Matching, top: Size, options: Options) -> Text {
  only = Patterns.parse(options.only) else panic("they're patterns")
  report(matching, top, options.last.map(count => FrameCount(count)), only)
}

// Returns the report on two traces, without its heading or its note on timing.
pub fn table_of(before: Str, after: Str) -> Text {
  text = report_on(before, after)
  parts = text.trim_end().split_text("\n\n").list()
  parts[1]
}

// Expects the plain program to print the same report. Returns the matching that's behind it.
pub fn expect_plain_report(
  before: Str,
  after: Str,
  top: Size = 20,
  options: Options = Options {},
) -> ignorable Matching {
  matching = matching_of(before, after, options)
  expect report_with(matching, top, options) == plain.output(before, after, top, options)
  matching
}

// A row of the printed table. `cells` are those after the bytes, leaving out the empty ones.
pub data Row { bytes: Int, cells: List<Text> }

// Returns the rows under the table's headings, of which the last is "in all".
pub fn printed_rows(text: Str) -> List<Row> {
  text.lines().filter_map(line => {
    cells = line.split_text("  ").map(cell => "{cell.trim()}").filter(cell => not cell.is_empty())
    bytes = try (try cells.first()).replace(",", "").to_int()
    Row { bytes, cells: copy cells[1..] }
  })
}

// Writes a trace from its lines, which have commas between them.
pub fn trace_of(lines: Str) -> Text { lines.split(',').map(line => "{line.trim()}\n").join("") }

// One event of a generated trace. There are few threads, paths and sizes, so that they often recur.
pub type Event = allocate(thread: Few, path: Few, size: Few) | free(choice: u8)
pub type Few = Int where 0 <= it <= 3

// Writes the events as a valid trace, whose addresses start at `base`. If `reuses_addresses`, a
// block gets the lowest address that's free, and otherwise one that has never been used. Each
// call path has a code offset that varies in the same way.
pub fn trace_text(events: [Event], base: Int = 16, reuses_addresses: Bool = true) -> Text {
  var text = "", live = List<Int>()
  for number, event in events {
    match event {
      :allocate(thread, path, size) => {
        var address = if reuses_addresses { base } else { base + number }
        while live.has(address) { address += 1 }
        live.push(address)
        text.add("alloc t{thread} 0x{address.hex(1)} {size * 10} main;f{path}+0x{address.hex(1)}\n")
      }
      :free(choice) => if not live.is_empty() {
        text.add("free t0 0x{live.remove(Int(choice) % live.size).hex(1)}\n")
      }
    }
  }

  text
}

// Works out the peak from the events alone, by adding up the live blocks after each one.
pub fn plain_peak(events: [Event]) -> Int {
  var sizes = List<Int>(), peak = 0
  for event in events {
    match event {
      :allocate(_, _, size) => sizes.push(size * 10)
      :free(choice) => if not sizes.is_empty() { sizes.remove(Int(choice) % sizes.size) }
    }

    peak = max(peak, sizes.sum())
  }

  peak
}

// Reads a trace in which `a8` allocates 8 bytes from the call path a, `-a` frees the oldest block
// that's left from a, `>a16` reallocates the newest, and `@2` switches to thread 2.
pub fn sketch(events: Str) -> Trace {
  var text = "", thread = "@1", live = List<(Str, Int)>(), address = 0
  for event in events.words() {
    if event.starts_with("@") {
      thread = event
    } else if event.strip_prefix("-") is some(path) {
      at = live.find_where(block => block.0 == path) else panic("there's no {path} to free")
      text.add("free {thread} {live.remove(at).1}\n")
    } else if event.strip_prefix(">") is some(growth) {
      latest =
        live.last_where(block => block.0 == growth[..1]) else panic("there's nothing to grow")
      text.add("realloc {thread} {latest.1} {latest.1} {growth[1..]} {growth[..1]}\n")
    } else {
      address += 1
      live.push((event[..1], address))
      text.add("alloc {thread} {address} {event[1..]} {event[..1]}\n")
    }
  }

  parse_text(text)
}

// Gives the account of two sketches in short, as in "new c 90, larger a 5".
pub fn summary_of(before: Str, after: Str) -> Text {
  matching = align(sketch(before), sketch(after))
  lines =
    explain(matching).map(entry => "{entry.label()} {matching.paths()[entry.path]} {entry.bytes}")
  lines.join(", ")
}
