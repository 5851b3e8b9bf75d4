// Turns stretches of a trace's text into batches of events. A stretch needs nothing from the ones
// before it, so several can be parsed at once.
//
//     alloc THREAD ADDRESS SIZE CALL-PATH
//     realloc THREAD OLD-ADDRESS NEW-ADDRESS SIZE CALL-PATH
//     free THREAD ADDRESS
import hint
import ./call_paths
import ./names { Names }
import ./scanning { Head, find_newlines, head_margin, keyword }
import ./trace { ByteCount }

pub table Problem | message: Str {
  unknown_event   | "expected alloc, realloc or free"
  bad_address     | "expected a thread, and then an address of up to 64 bits in hexadecimal"
  bad_size        | "expected a size in decimal, below 2^63"
  no_path         | "expected a call path after the size"
  path_not_utf8   | "the call path isn't UTF-8"
  extra_text      | "expected nothing after the freed address"
  address_in_use  | "the block that was last allocated at this address hasn't been freed"
  too_many_bytes  | "2^63 bytes or more are in use"
  too_many_blocks | "the trace has 2^32 - 1 blocks or more"
}

// An allocation or a free. A realloc is one of each. Lines count from 0 in each batch.
pub data Event { address: u64, line: u32, is_alloc: Bool }

// A parser numbers the call paths and threads in the order that it meets them.
pub data Allocation { size: ByteCount, path: u32, thread: u32 }

pub data Batch {
  events: List<Event> = [],
  allocations: List<Allocation> = [],  // One for each event that allocates.
  new_paths: List<Text> = [],          // Those that the parser's earlier batches didn't have.
  new_threads: List<List<u8>> = [],
  line_count: u32 = 0,
  problem: Problem? = none,  // What's wrong with the next line, where parsing stopped.
}

pub type Parser {
  batch: Batch = Batch {},
  threads: Names = Names(),
  spellings: Names = Names(),  // Call paths with their addresses still in them.
  newlines: List<u16> = List.filled(window_bytes + 3, 0),  // Scratch space for one window.
}

// This much text is searched for newlines at a time, and is still in the nearest cache afterward.
const window_bytes = 8192

pub fn Parser.new() -> Parser { Parser {} }

pub fn Parser.take_batch(edit self) -> Batch { replace(edit @batch, Batch {}) }

// Adds whole lines to the batch. Only a trace's last line can go without its ending.
pub fn Parser.add_lines(edit self, text: [u8]) {
  if @batch.problem is not none { return }

  (@add_text(text)) catch problem { @batch.problem = problem }
}

simd fn Parser.add_text(edit self, text: [u8]) {
  var start: Size = 0
  limit = text.size - head_margin
  for window in 0..limit by window_bytes {
    count = find_newlines(text[window..min(window + window_bytes, limit)], edit @newlines)
    for index in 0..count {
      newline = window + @newlines[index]
      line = text[start..newline - Int(newline > start and text[newline - 1] == '\r')]
      if not @add_usual_line(line, text[start..start + head_margin]) { @add_line(line) }
      @batch.line_count += 1
      start = newline + 1
    }
  }

  for line in text[start..].lines() {
    @add_line(line)
    @batch.line_count += 1
  }
}

const free_keyword = keyword("free")
const alloc_keyword = keyword("alloc")
const realloc_keyword = keyword("realloc")

// Does what add_line would, for a line whose numbers are short and near its start. For any other,
// it does nothing and returns false.
inline fn Parser.add_usual_line(edit self, line: [u8], first_bytes: [u8]) -> Bool {
  require first_bytes.size == head_margin

  var head = Head(first_bytes, line.size)
  event = head.keyword()
  (thread_start, thread_end) = head.word()
  first_address = head.hex()
  if event == free_keyword {
    if not (head.is_usual & (head.next_start() == 64) & (line.size < 64)) { return false }
    @free(first_address)
    return true
  }

  is_realloc = event == realloc_keyword
  address = if is_realloc { head.hex() } else { first_address }
  size = head.decimal()
  path_start = head.next_start()
  if not (head.is_usual & (path_start < 64) & (is_realloc | (event == alloc_keyword))) {
    return false
  }

  if is_realloc { @free(first_address) }
  @allocate(line[thread_start..thread_end], address, size, line[path_start..])
  true
}

fn Parser.add_line(edit self, line: [u8]) {
  hint.no_inline()
  var fields = Fields { line }
  event = fields.word()
  if event.is_empty() or event[0] == '#' { return }

  thread = fields.word()
  if event == "free" {
    address = fields.address()
    if not fields.rest().is_empty() { fail Problem.extra_text }
    @free(address)
    return
  }

  if event == "realloc" {
    @free(fields.address())
  } else if event != "alloc" {
    fail Problem.unknown_event
  }

  address = fields.address()
  size = fields.size()
  @allocate(thread, address, size, fields.rest())
}

fn Parser.free(edit self, address: u64) {
  @batch.events.push(Event { address, line: @batch.line_count, is_alloc: false })
}

inline fn Parser.allocate(
  edit self,
  thread_name: [u8],
  address: u64,
  size: ByteCount,
  spelling: [u8],
) {
  path = @spellings.find(spelling) else @add_spelling(spelling)
  thread = @threads.find(thread_name) else @add_thread(thread_name)
  @batch.events.push(Event { address, line: @batch.line_count, is_alloc: true })
  @batch.allocations.push(Allocation { size, path, thread })
}

fn Parser.add_spelling(edit self, spelling: [u8]) -> u32 {
  hint.no_inline()
  text = spelling.trim().utf8() else fail Problem.path_not_utf8
  if text.is_empty() { fail Problem.no_path }

  @batch.new_paths.push(call_paths.without_addresses(text))
  @spellings.add(spelling)
}

fn Parser.add_thread(edit self, name: [u8]) -> u32 {
  hint.no_inline()
  @batch.new_threads.push(name)
  @threads.add(name)
}

const blank = ascii_set(" \t")

// A cursor over the words of one line.
type Fields { line: [u8], at: Size = 0 }

// Returns an empty word at the end of the line.
fn Fields.word(edit self) -> [u8] {
  start = @line.skip(@at, blank)
  @at = start + @line[start..].find_in_or_end(blank)
  @line[start..@at]
}

fn Fields.address(edit self) -> u64 {
  word = @word()
  digits = word.strip_prefix("0x") else word
  digits.parse_digits_u64(16) else fail Problem.bad_address
}

fn Fields.size(edit self) -> ByteCount { @word().parse_digits(10) else fail Problem.bad_size }

fn Fields.rest(self) -> [u8] { @line[@at..].trim() }
