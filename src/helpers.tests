// Short ways to write a trace in a test.
import ./align { align }
import ./batch { Batch }
import ./parse { Parser }
import ./recorder { Recorder }
import ./report { report }
import ./rewrites { Rewrites, no_rewrites }
import ./trace { Trace }

pub fn parse_text(text: [u8], rewrites: Rewrites = no_rewrites) -> Trace {
  var parser = Parser.new(rewrites), recorder = Recorder.new(), events = Batch {}
  parser.add_lines(text, edit events)
  recorder.add(events, 0) catch line { fail line.problem }
  recorder.finish()
}

// Returns the report on two traces, without its heading or its note on timing.
pub fn table_of(before: Str, after: Str) -> Text {
  text = report(align(parse_text(before), parse_text(after)), 20)
  parts = text.trim_end().split_text("\n\n").list()
  parts[1]
}

// One event of a generated trace. There are few threads, paths and sizes, so that they often recur.
pub type Event = allocate(thread: Few, path: Few, size: Few) | free(choice: u8)
pub type Few = Int where 0 <= it <= 3

// Writes the events as a valid trace, whose addresses start at `base`. If `reuses_addresses`, a
// block gets the lowest address that's free, and otherwise one that has never been used. Each
// call path has a code offset that varies in the same way.
pub fn trace_text(events: [Event], base: Int = 16, reuses_addresses: Bool = true) -> Text {
  var text = "", live = List<Int>()
  for number, event in events {
    match event {
      :allocate(thread, path, size) => {
        var address = if reuses_addresses { base } else { base + number }
        while live.has(address) { address += 1 }
        live.push(address)
        text.add("alloc t{thread} 0x{address.hex(1)} {size * 10} main;f{path}+0x{address.hex(1)}\n")
      }
      :free(choice) => if not live.is_empty() {
        text.add("free t0 0x{live.remove(Int(choice) % live.size).hex(1)}\n")
      }
    }
  }

  text
}

// Works out the peak from the events alone, by adding up the live blocks after each one.
pub fn plain_peak(events: [Event]) -> Int {
  var sizes = List<Int>(), peak = 0
  for event in events {
    match event {
      :allocate(_, _, size) => sizes.push(size * 10)
      :free(choice) => if not sizes.is_empty() { sizes.remove(Int(choice) % sizes.size) }
    }

    peak = max(peak, sizes.sum())
  }

  peak
}

// Reads a trace in which `a8` allocates 8 bytes from the call path a, `-a` frees the oldest block
// that's left from a, `>a16` reallocates the newest, and `@2` switches to thread 2.
pub fn sketch(events: Str) -> Trace {
  var text = "", thread = "@1", live = List<(Str, Int)>(), address = 0
  for event in events.words() {
    if event.starts_with("@") {
      thread = event
    } else if event.strip_prefix("-") is some(path) {
      at = live.find_where(block => block.0 == path) else panic("there's no {path} to free")
      text.add("free {thread} {live.remove(at).1}\n")
    } else if event.strip_prefix(">") is some(growth) {
      latest =
        live.last_where(block => block.0 == growth[..1]) else panic("there's nothing to grow")
      text.add("realloc {thread} {latest.1} {latest.1} {growth[1..]} {growth[..1]}\n")
    } else {
      address += 1
      live.push((event[..1], address))
      text.add("alloc {thread} {address} {event[1..]} {event[..1]}\n")
    }
  }

  parse_text(text)
}
