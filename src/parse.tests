import ./helpers { Step, parse_text, plain_peak, trace_text }
import ./trace { Block }

test "reads each kind of line" {
  trace = parse_text("""
    # a comment

    alloc main 0x10 100 main;operator new(unsigned long)
      alloc\tworker  FF 5   main;g
    realloc worker ff 0x20 7 main;g
    free worker 10
    """)
  expect trace.paths == ["main;operator new(unsigned long)", "main;g"]
  expect trace.blocks == [
    Block { size: 100, path: 0, thread: 0, freed: 3 },
    Block { size: 5, path: 1, thread: 1, freed: 2 },
    Block { size: 7, path: 1, thread: 1 },
  ]
  expect trace.thread_count == 2 and trace.peak_bytes() == 107
}

test "of two equal peaks, the first counts" {
  expect parse_text("alloc t 1 8 a\nfree t 1\nalloc t 1 8 b").peak == 1
}

test "a free of an unknown block is counted, unless it's null" {
  trace = parse_text("free t 0\nfree t 1\nrealloc t 0 1 8 a\nfree t 1\nfree t 1")
  expect trace.unknown_frees == 2 and trace.peak_bytes() == 8
}

test "refuses a line that it can't understand" {
  expect parse_text("malloc t 1 8 a") fails :unknown_event
  expect parse_text("free") fails :bad_address
  expect parse_text("alloc t 0x 8 a") fails :bad_address
  expect parse_text("alloc t 10000000000000000 8 a") fails :bad_address
  expect parse_text("alloc t 1 -8 a") fails :bad_size
  expect parse_text("alloc t 1 9223372036854775808 a") fails :bad_size
  expect parse_text("alloc t 1 8 ") fails :no_path
  expect parse_text("free t 1 8") fails :extra_text
  expect parse_text("alloc t 1 8 a\nalloc t 0x01 8 a") fails :address_in_use
  expect parse_text("alloc t 1 9223372036854775807 a\nalloc t 2 1 a") fails :too_many_bytes
  expect parse_text(concat(["alloc t 1 8 ", [0xff]])) fails :path_not_utf8
}

test "the peak is the most that was ever held" (steps: List<Step>) {
  expect parse_text(trace_text(steps)).peak_bytes() == plain_peak(steps)
}

test "addresses leave no mark on a trace" (steps: List<Step>, base: u32) {
  expect parse_text(trace_text(steps)) == parse_text(trace_text(steps, Int(base) + 1, false))
}

test "damaged input doesn't cause a panic" (position: u16, new_byte: u8?) {
  var input = copy "# c\nalloc t 0x10 8 a+0x1f;b\nrealloc t 10 20 9 0x4\nfree t 20\n".bytes
  index = Int(position) % input.size
  if new_byte is some(byte) { input[index] = byte } else { input.truncate(index) }
  trace = parse_text(input) catch _ { return }
  expect trace.blocks.size <= 2
}
