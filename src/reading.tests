import system { FakeDisk }
import ./helpers { parse_text }
import ./jobs { job_traces }
import ./plain/program as plain

with Fs, Disk, FileInfo, FileControl = FakeDisk.new()

type CutSize = Int where 1 <= it <= 200

fn read_in_parts(text: [u8], sizes: Sizes) -> Trace {
  read_parts([source("trace", text)], 3, sizes)[0]
}

fn source(name: Str, text: [u8]) -> Source {
  io.save("./{name}", text)
  Source(io.open("./{name}"))
}

fn read_in_order(text: [u8]) -> Trace {
  io.save("trace", text)
  read_stream(io.reader("trace"))
}

test "a trace is the same however it's cut up" (seed: u32, part: CutSize, piece: CutSize) {
  text = job_traces(seed, 20).1
  expect read_in_parts(text, Sizes { part: 5 * part, piece: 3 * piece }) == parse_text(text)
  expect read_in_order(text) == parse_text(text)
}

test "a cut can fall anywhere, even in a byte order mark or a CR LF" {
  text = "alloc t 1 8 a\r\n\n# note\nrealloc u 1 2 9 b\r\nfree t 2" + each("\n", "\r\n")
  marked = each("", byte_order_mark) + text
  sizes = Sizes { part: each(1, 2, 3, 5, 14, 15, 16, 99), piece: each(1, 7, 99) }
  expect read_in_parts(marked, sizes) == parse_text(text)
  expect read_in_order(marked) == parse_text(text)
}

fn plain_refusal(text: [u8]) -> plain.BadLine? {
  _ = plain.read_trace(text) catch line { return line }
  none
}

// Returns the line that's refused, which has to be the same however the trace is read.
fn refusal(text: [u8], sizes: Sizes) -> plain.BadLine? {
  in_parts: plain.BadLine? = {
    _ = read_in_parts(text, sizes)
    none
  } catch BadFile { fault: :bad_line(line), .. } {
    plain.BadLine { number: line.number, message: line.problem.message }
  }

  in_order: plain.BadLine? = {
    _ = read_in_order(text)
    none
  } catch BadLine(line) {
    plain.BadLine { number: line.number, message: line.problem.message }
  }

  expect in_parts == in_order
  if not text.starts_with(byte_order_mark) { expect in_parts == plain_refusal(text) }
  in_parts
}

test "a trace is refused at its last line wherever it's cut, except between lines" (
  seed: u32,
  place: u16,
  part: CutSize,
) {
  whole = job_traces(seed, 5).1.replace("\nfree", "\n\n # a note\nfree")
  text = each("", byte_order_mark) + whole.replace("\n", each("\n", "\r\n"))
  cut = text.bytes[..Int(place) % (text.size + 1)]
  is_whole = cut.is_empty() or cut.ends_with("\n")
  expect refusal(cut, Sizes { part: 5 * part, piece: 400 })?.number
    == if is_whole { none } else { cut.count(byte => byte == '\n') + 1 }
}

test "a last line with no ending was cut short, unless it has another fault" {
  start = each("", "alloc t 1 8 a\n" + "free t 9\n".repeat(30))
  sizes = Sizes { part: each(1, 16, 9999), piece: each(7, 999) }
  for line in ["alloc t 2 8 a", "alloc t 0 8 a", "free t 1", "free t 1\r", "# a", " ", "\r"] {
    expect refusal(start + line, sizes)?.message is some(message) and message.contains("cut short")
  }

  for lines in ["alloc t 2", "fr", "alloc t 2 8 a\nalloc t 2 8 a", "wrong\nfree t 1"] {
    expect refusal(start + lines, sizes) is some(line)
      and line == refusal("{start}{lines}\n", sizes)
  }

  expect refusal(byte_order_mark, sizes)?.message is some(message) and message.contains("cut short")
}

test "a line can be longer than anything that's read at once" {
  text = "alloc t 1 8 {"f;".repeat(100_000)}\nfree t 1\n"
  expect read_in_parts(text, Sizes { part: 30_000, piece: 4096 }) == parse_text(text)
  expect read_in_order(text) == parse_text(text)
}

test "the first bad line is the plain version's" (seed: u32, part: CutSize, places: [u16; 3]) {
  text = job_traces(seed, 20).1
  var lines: List<Text> = text.lines().map(line => "{line}")
  huge = "alloc t fffffffffffffff0 {Int.max_value()} a"
  for index, bad in ["alloc t 1 8 a\nalloc t 1 8 a", "#\n\nfree", huge] {
    lines.insert(Int(places[index]) % (lines.size + 1), bad)
  }

  damaged = lines.join("\n")
  _ = read_in_parts(damaged, Sizes {
    part: 5 * part,
    piece: 400,
  }) catch BadFile { fault: :bad_line(line), .. } {
    expected = plain.BadLine { number: line.number, message: line.problem.message }
    _ = plain.read_trace(damaged) catch found {
      expect found == expected
      return
    }
  }

  panic("the trace should have been refused")
}

test "a file that becomes shorter isn't taken for a whole trace" {
  sources = [Source { ..source("trace", "alloc t 1 8 a\n"), end: 20 }]
  expect read_files(sources) fails BadFile {
    fault: :unreadable(io.Error { reason: :busy, .. }),
    ..,
  }
}

test "cores that read two files at the same time build the same traces" {
  (before, after) = job_traces(3, 10)
  sources = [source("old", before), source("new", after)]
  expected = [parse_text(before), parse_text(after)].list()
  simulate(only: [], () => {
    expect read_parts(sources, 3, Sizes { part: after.size / 20 + 1, piece: 500 }) == expected
  })
}

test "the first file's fault is the one that's reported, even if it's found later" {
  good = "free t 1\n".repeat(30)
  late = source("late", good + "wrong")
  early = source("early", "wrong\n" + good)
  sources = [source("good", good), late, early]
  simulate(only: [], () => {
    expect read_parts(sources, 3, Sizes { part: 10, piece: 10 }) fails BadFile {
      index: 1,
      fault: :bad_line(BadLine { number: 31, .. }),
    }
  })
}
