import random { Rng }
import ./helpers { Step, parse_text, plain_peak, trace_text }
import ./plain/parse as plain
import ./trace { never_freed }

test "reads each kind of line" {
  trace = parse_text("""
    # a comment

    alloc main 0x10 100 main;operator new(unsigned long)
      alloc\tworker  FF 5   main;g
    realloc worker ff 0x20 7 main;g
    free worker 10
    """)
  expect trace.paths == ["main;operator new(unsigned long)", "main;g"]
  expect List.filled_by(
    trace.block_count(),
    id => (trace.size(id), trace.path(id), trace.thread(id)),
  ) == [(100, 0, 0), (5, 1, 1), (7, 1, 1)]
  expect trace.freed == [3, 2, never_freed]
  expect trace.thread_count == 2 and trace.peak_bytes == 107
}

test "of two equal peaks, the first counts" {
  expect parse_text("alloc t 1 8 a\nfree t 1\nalloc t 1 8 b").peak == 1
}

test "a free of an unknown block is counted, unless it's null" {
  trace = parse_text("free t 0\nfree t 1\nrealloc t 0 1 8 a\nfree t 1\nfree t 1")
  expect trace.unknown_frees == 2 and trace.peak_bytes == 8
}

test "refuses a line that it can't understand" {
  expect parse_text("malloc t 1 8 a") fails :unknown_event
  expect parse_text("free") fails :bad_address
  expect parse_text("alloc t 0x 8 a") fails :bad_address
  expect parse_text("alloc t 10000000000000000 8 a") fails :bad_address
  expect parse_text("alloc t 1 -8 a") fails :bad_size
  expect parse_text("alloc t 1 9223372036854775808 a") fails :bad_size
  expect parse_text("alloc t 1 8 ") fails :no_path
  expect parse_text("free t 1 8") fails :extra_text
  expect parse_text("alloc t 1 8 a\nalloc t 0x01 8 a") fails :address_in_use
  expect parse_text("alloc t 1 9223372036854775807 a\nalloc t 2 1 a") fails :too_many_bytes
  expect parse_text(concat(["alloc t 1 8 ", [0xff]])) fails :path_not_utf8
}

test "the peak is the most that was ever held" (steps: List<Step>) {
  expect parse_text(trace_text(steps)).peak_bytes == plain_peak(steps)
}

test "addresses leave no mark on a trace" (steps: List<Step>, base: u32) {
  expect parse_text(trace_text(steps)) == parse_text(trace_text(steps, Int(base) + 1, false))
}

test "damaged input doesn't cause a panic" (position: u16, new_byte: u8?) {
  var input = copy "# c\nalloc t 0x10 8 a+0x1f;b\nrealloc t 10 20 9 0x4\nfree t 20\n".bytes
  index = Int(position) % input.size
  if new_byte is some(byte) { input[index] = byte } else { input.truncate(index) }
  trace = parse_text(input) catch _ { return }
  expect trace.block_count() <= 2
}

// Returns the first choice, except by `chance`.
fn usually(edit rng: Rng, chance: F64, choices: [Str]) -> Text {
  choices[if rng.chance(chance) { rng.below(choices.size) } else { 0 }]
}

fn any_digits(edit rng: Rng, digits: Str, most: Int) -> Text {
  List.filled_by(1 + rng.below(most), _ => "{Char(digits[rng.below(digits.size)])}").join("")
}

fn any_address(edit rng: Rng) -> Text {
  usually(edit rng, 0.4, ["0x", "", "0x000", ""])
    + any_digits(edit rng, "0123456789abcdefABCDEF", 17)
}

// Returns a line that's often valid, and often just past what the quick way can read.
fn any_line(edit rng: Rng) -> List<u8> {
  event = usually(edit rng, 0.8, ["alloc", "free", "free", "realloc", "#", "allocate", "free\0"])
  var words = [event, "t".repeat(1 + rng.below(1 + rng.below(60))), any_address(edit rng)].list()
  if event == "realloc" { words.push(any_address(edit rng)) }
  if event != "free" {
    words.push(any_digits(edit rng, "0123456789", if rng.chance(0.2) { 20 } else { 9 }))
    words.push(usually(edit rng, 0.5, ["a+0x1;b", "new (long)", "\r", "\u{c}a", "0x1;".repeat(30)]))
  }

  if rng.chance(0.1) { words.truncate(rng.below(words.size)) }
  if rng.chance(0.1) { words.push("x") }
  var line = copy usually(edit rng, 0.1, ["", " "]).bytes
  for index, word in words {
    if index > 0 {
      line.extend(usually(edit rng, 0.2, [" ", "\t", " \t ", " ".repeat(40)]))
    }

    line.extend(word)
  }

  line.extend(usually(edit rng, 0.3, ["", " ", "\r", "\r\r", " \r"]))
  if not line.is_empty() and rng.chance(0.3) { line[rng.below(line.size)] = u8(rng.below(256)) }
  line
}

// Returns the batch's events, with the sizes and names that they refer to.
fn described(batch: Batch) -> Text {
  allocations = batch.allocations.map(
    each_one => (each_one.size, batch.new_paths[each_one.path], batch.new_threads[each_one.thread])
  )
  "{batch.events} {allocations} {batch.problem?.message else ""}"
}

test "a line means the same wherever it is, and what it means to the plain version" (seed: u32) {
  var rng = random.new(seed)
  for _ in 0..50 {
    line = any_line(edit rng)
    var quick = Parser.new(), slow = Parser.new(), model = plain.Parser.new()
    quick.add_lines(concat([line, "\n", "\n".repeat(200)]))
    for part in concat([line, "\n"]).lines() {
      slow.add_line(part) catch problem { slow.batch.problem = problem }
      if slow.batch.problem is not none { break }
      slow.batch.line_count += 1
    }

    expect described(quick.batch) == described(slow.batch)
    var message = ""
    for part in concat([line, "\n"]).lines() {
      model.add_line(part) catch problem {
        message = problem.message
        break
      }
    }

    expect (quick.batch.problem?.message else "") == message
    expect quick.batch.new_paths == model.finish().paths
  }
}

test "lines are counted across windows, however short or long they are" {
  size = each(0, 1, 20, 63, 64, window_bytes, 3 * window_bytes)
  count = 3 * window_bytes / (size + 1) + 2
  var parser = Parser.new()
  parser.add_lines("{"#".repeat(size)}\n".repeat(count) + "free t 1\nwrong\n" + "\n".repeat(200))
  expect parser.batch.events == [Event { address: 1, line: u32(count), is_alloc: false }]
  expect parser.batch.line_count == count + 1 and parser.batch.problem == :unknown_event
}
