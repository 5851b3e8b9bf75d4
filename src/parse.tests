import random { Rng }
import ./helpers { Event, parse_text, plain_peak, trace_text }
import ./jobs { job_traces }
import ./plain/program as plain
import ./trace { never_freed }

test "reads each kind of line" {
  trace = parse_text("""
    # a comment

    alloc main 0x10 100 main;operator new(unsigned long)
      alloc\tworker  FF 5   main;g
    realloc worker ff 0x20 7 main;g
    free worker 10

    """)
  expect trace.paths == ["main;operator new(unsigned long)", "main;g"]
  expect List.filled_by(
    trace.block_count(),
    id => (trace.size(id), trace.path(id), trace.thread(id)),
  ) == [(100, 0, 0), (5, 1, 1), (7, 1, 1)]
  expect trace.usage.freed == [3, 2, never_freed]
  expect trace.thread_count == 2 and trace.usage.peak_bytes == 107
}

test "of two equal peaks, the first counts" {
  expect parse_text("alloc t 1 8 a\nfree t 1\nalloc t 1 8 b\n").usage.peak == 1
}

test "a free of an unknown block is counted, unless it's null" {
  trace = parse_text("free t 0\nfree t 1\nrealloc t 0 1 8 a\nfree t 1\nfree t 1\n")
  expect trace.unknown_frees == 2 and trace.usage.peak_bytes == 8
}

test "refuses a line that it can't understand" {
  expect parse_text("malloc t 1 8 a") fails :unknown_event
  expect parse_text("free") fails :bad_address
  expect parse_text("alloc t 0x 8 a") fails :bad_address
  expect parse_text("alloc t 10000000000000000 8 a") fails :bad_address
  expect parse_text("alloc t 1 -8 a") fails :bad_size
  expect parse_text("alloc t 1 9223372036854775808 a") fails :bad_size
  expect parse_text("alloc t 1 8 ") fails :no_path
  expect parse_text("alloc t 1 8 a\rfree t 1") fails :bad_ending
  expect parse_text("free t 1 8") fails :extra_text
  expect parse_text("alloc t 1 8 a\nalloc t 0x01 8 a") fails :address_in_use
  expect parse_text("alloc t 1 9223372036854775807 a\nalloc t 2 1 a") fails :too_many_bytes
  expect parse_text(concat(["alloc t 1 8 ", [0xff]])) fails :path_not_utf8
}

test "the peak is the most that was ever held" (events: List<Event>) {
  expect parse_text(trace_text(events)).usage.peak_bytes == plain_peak(events)
}

test "addresses leave no mark on a trace" (events: List<Event>, base: u32) {
  expect parse_text(trace_text(events)) == parse_text(trace_text(events, Int(base) + 1, false))
}

test "damaged input doesn't cause a panic" (position: u16, new_byte: u8?) {
  var input = copy "# c\nalloc t 0x10 8 a+0x1f;b\nrealloc t 10 20 9 0x4\nfree t 20\n".bytes
  index = Int(position) % input.size
  if new_byte is some(byte) { input[index] = byte } else { input.truncate(index) }
  trace = parse_text(input) catch _ { return }
  expect trace.block_count() <= 2
}

test "no event is lost in the line before it" (seed: u32, place: u16) {
  text = job_traces(seed, 5).1
  lines = text.lines()
  at = Int(place) % lines.size
  start = lines[..at + 1].join("\n") + each("", "\n# a comment")
  damaged = start + each("\r", "\0", "\0".repeat(100)) + "free t 1\n" + padding
  _ = parse_text(damaged) catch _ { return }
  panic("the trace should have been refused")
}

// Returns the first choice, except by `chance`.
fn usually(edit rng: Rng, chance: F64, choices: [Str]) -> Text {
  choices[if rng.chance(chance) { rng.below(choices.size) } else { 0 }]
}

fn any_digits(edit rng: Rng, digits: Str, most: Int) -> Text {
  List.filled_by(1 + rng.below(most), _ => "{Char(digits[rng.below(digits.size)])}").join("")
}

fn any_address(edit rng: Rng) -> Text {
  if rng.chance(0.2) { return usually(edit rng, 0.7, ["(nil)", "0", "0x0"]) }
  usually(edit rng, 0.4, ["0x", "", "0x000", "", "0X"])
    + any_digits(edit rng, "0123456789abcdefABCDEF", 17)
}

// Returns a line that's often valid, and often just past what the quick way can read.
fn any_line(edit rng: Rng) -> List<u8> {
  event = usually(edit rng, 0.8, ["alloc", "free", "free", "realloc", "#", "allocate", "free\0"])
  var words = [event, "t".repeat(1 + rng.below(1 + rng.below(60))), any_address(edit rng)].list()
  if event == "realloc" { words.push(any_address(edit rng)) }
  if event != "free" {
    words.push(any_digits(edit rng, "0123456789", if rng.chance(0.2) { 20 } else { 9 }))
    words.push(usually(edit rng, 0.5, ["a+0x1;b", "new (long)", "\r", "\u{c}a", "0x1;".repeat(30)]))
  }

  if rng.chance(0.1) { words.truncate(rng.below(words.size)) }
  if rng.chance(0.1) { words.push("x") }
  var line = copy usually(edit rng, 0.1, ["", " "]).bytes
  for index, word in words {
    if index > 0 {
      line.extend(usually(edit rng, 0.2, [" ", "\t", " \t ", " ".repeat(40)]))
    }

    line.extend(word)
  }

  line.extend(usually(edit rng, 0.3, ["", " ", "\r", "\r\r", " \r"]))
  if not line.is_empty() and rng.chance(0.3) { line[rng.below(line.size)] = u8(rng.below(256)) }
  line
}

// Returns the batch's events, with the sizes and names that they refer to.
fn described(events: Batch) -> Text {
  paths = events.paths.map(path => events.new_paths[path])
  threads = events.threads.map(thread => events.new_threads[thread].map(byte => Int(byte)))
  kinds = events.kinds.map(kind => Int(kind))
  problem = events.problem?.message else ""
  skipped = "{events.skipped} {events.failed_allocations}"
  "{kinds} {events.addresses} {events.sizes} {paths} {threads} {skipped} {problem}"
}

fn line_by_line(text: [u8]) -> Batch {
  var parser = Parser.new(), events = Batch {}
  for line in text.lines() {
    parser.add_line(line, edit events) catch problem { return Batch { ..events, problem } }
  }

  events
}

fn plain_problem(text: [u8]) -> Text {
  _ = plain.read_trace(text) catch line { return line.message }
  ""
}

// Its lines are usual, and fill the margins.
const padding = "free t 1\n".repeat(20)

test "a line among usual ones means what it does alone, and gets the plain version's refusal" (
  seed: u32,
) {
  var rng = random.new(seed)
  for _ in 0..30 {
    text = concat([padding, any_line(edit rng), "\n", padding])
    var parser = Parser.new(), events = Batch {}
    parser.add_lines(text, edit events)
    expect described(events) == described(line_by_line(text))
    expect (events.problem?.message else "") == plain_problem(text)
  }
}

test "a job's lines mean what they do alone" (seed: u32) {
  text = padding + job_traces(seed, 60).1.replace("a-thread-with-a-long-name-", "thread-") + padding
  var parser = Parser.new(), events = Batch {}
  parser.add_lines(text, edit events)
  expect described(events) == described(line_by_line(text))
}

test "the scanner takes each usual form of line" {
  line = each(
    "free t 0",
    "realloc t (nil) 1 2 a",
    "free t (nil)",
    "realloc t 0XF 0X1 2 a",
    "alloc\tt\t0xFF\t12345678\ta\r",
    "realloc t 0xffffffffffffffff 2 0 new (long)",
  )
  text = " ".repeat(margin_before) + "{line}\n".repeat(20) + " ".repeat(margin_after + 64)
  var scanner = Scanner(), events = Batch {}
  expect scanner.find_lines(text) == margin_before + 20 * (line.size + 1)
  expect scanner.scan(text, edit events)
  expect events.addresses == line_by_line(text).addresses
    and events.sizes == line_by_line(text).sizes
}

test "lines are counted across windows, however short or long they are" {
  line = each(
    "",
    "#",
    "free t 0",
    "realloc t 0 0 1 a",
    "realloc t 2 2 1 a",
    "#".repeat(64),
    "#".repeat(3 * window_size),
  )
  count = 2 * window_size / (line.size + 1) + 2
  var parser = Parser.new(), events = Batch {}
  parser.add_lines("{line}\n".repeat(count) + "free t 1\nwrong\n" + padding, edit events)
  expect events.addresses.last() == 1 and events.lines_before(events.kinds.size - 1) == count
  expect events.lines_before(events.kinds.size) == count + 1 and events.problem == :unknown_event
}
