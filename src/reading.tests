import system { FakeDisk }
import ./helpers { parse_text }
import ./jobs { job_traces }
import ./plain/program as plain
import ./recorder { BadLine }

with Fs, Disk, FileInfo, FileControl = FakeDisk.new()

type Few = Int where 1 <= it <= 200

fn read_in_parts(text: [u8], sizes: Sizes) -> Trace {
  io.save("trace", text)
  read_parts(io.open("trace"), text.size, sizes)
}

fn read_in_order(text: [u8]) -> Trace {
  io.save("trace", text)
  read_stream(io.reader("trace"))
}

test "a trace is the same however it's cut up" (seed: u32, part: Few, piece: Few) {
  text = job_traces(seed, 20).1
  expect read_in_parts(text, Sizes { part: 5 * part, piece: 3 * piece }) == parse_text(text)
  expect read_in_order(text) == parse_text(text)
}

test "a cut can fall anywhere, even in a byte order mark or a CR LF" {
  text = "alloc t 1 8 a\r\n\n# note\nrealloc u 1 2 9 b\r\nfree t 2" + each("", "\n")
  marked = each("", byte_order_mark) + text
  sizes = Sizes { part: each(1, 2, 3, 5, 14, 15, 16, 99), piece: each(1, 7, 99) }
  expect read_in_parts(marked, sizes) == parse_text(text)
  expect read_in_order(marked) == parse_text(text)
}

test "a line can be longer than anything that's read at once" {
  text = "alloc t 1 8 {"f;".repeat(100_000)}\nfree t 1\n"
  expect read_in_parts(text, Sizes { part: 30_000, piece: 4096 }) == parse_text(text)
  expect read_in_order(text) == parse_text(text)
}

test "the first bad line is the plain version's" (seed: u32, part: Few, places: [u16; 3]) {
  text = job_traces(seed, 20).1
  var lines: List<Text> = text.lines().map(line => "{line}")
  huge = "alloc t fffffffffffffff0 {Int.max_value()} a"
  for index, bad in ["alloc t 1 8 a\nalloc t 1 8 a", "#\n\nfree", huge] {
    lines.insert(Int(places[index]) % (lines.size + 1), bad)
  }

  damaged = lines.join("\n")
  _ = read_in_parts(damaged, Sizes { part: 5 * part, piece: 400 }) catch BadLine(line) {
    expected = plain.BadLine { number: line.number, message: line.problem.message }
    _ = plain.read_trace(damaged) catch found {
      expect found == expected
      return
    }
  }

  panic("the trace should have been refused")
}

test "a file that becomes shorter isn't taken for a whole trace" {
  io.save("trace", "alloc t 1 8 a\n")
  expect read_parts(io.open("trace"), 20, Sizes {}) fails io.Error { reason: :busy, .. }
}

test "cores that parse parts at the same time build the same trace" {
  text = job_traces(3, 10).1
  io.save("trace", text)
  file = io.open("trace")
  expected = parse_text(text)
  simulate(only: [], () => {
    expect read_parts(file, text.size, Sizes { part: text.size / 12 + 1, piece: 500 }) == expected
  })
}
