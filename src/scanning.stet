// Reads a window of lines that are all in the usual form, in several passes. Each pass does one
// thing to every line without branching on what it holds, and most are vectorized.
//
// A usual line is an event, with one blank between its words. Its call path starts in its first 64
// bytes, its addresses have at most 16 digits, and its size has at most 8. If it allocates, it
// doesn't return null.
import masks
import ./batch { Batch, Kind }

// This much text stays in the nearest cache from one pass to the next.
pub const window_size = 16 << 10

// Loads go this far before a line's start, and after it.
pub const margin_before = 16
pub const margin_after = 96

// A position in a window and its margins.
pub data Span { start: u16 = 0, end: u16 = 0 }

// An allocating line, as far as the first pass read it.
data Rest {
  blanks: u64 = 0,
  line: Span = Span {},
  event: u16 = 0,
  thread_start: u8 = 0,
  thread_end: u8 = 0,
}

// "free t 0" and its newline.
const max_lines = window_size / 9
const max_events = 2 * max_lines

pub type Scanner {
  newlines: List<u16> = List.filled(window_size + 4, 0),
  line_count: Size = 0,
  rests: List<Rest> = List.filled(max_lines, Rest {}),
  kinds: List<Kind> = List.filled(max_events, 0),
  hex_digits: List<u8> = List.filled(16 * max_events, 0),  // Each address's, padded with zeros.
  address_bytes: List<u8> = List.filled(8 * max_events, 0),
  size_digits: List<u64> = List.filled(max_lines, 0),

  // For each allocation that `scan` found.
  pub readonly paths: List<Span> = [],
  pub readonly threads: List<Span> = [],
}

pub fn Scanner.new() -> Scanner { Scanner {} }

// Finds the whole lines in a window, which `text` has with its margins. Returns where they end.
pub fn Scanner.find_lines(edit self, text: [u8]) -> Size {
  @line_count = find_newlines(text[..text.size - margin_after], edit @newlines)
  if @line_count == 0 { margin_before } else { @newlines[@line_count - 1] + 1 }
}

// Adds those lines' events and sizes to the batch. If any isn't usual, it returns false instead.
pub fn Scanner.scan(edit self, text: [u8], edit into: Batch) -> Bool {
  if @line_count > max_lines { return false }

  (events, allocations) = read_starts(
    text,
    @newlines[..@line_count],
    edit @kinds,
    edit @hex_digits,
    edit @rests,
  ) else return false
  @paths.grow_to(allocations, Span {})
  @paths.truncate(allocations)
  @threads.grow_to(allocations, Span {})
  @threads.truncate(allocations)
  edit sizes = @size_digits[..allocations]
  is_usual = read_rests(
    text,
    @rests[..allocations],
    edit @hex_digits,
    edit sizes,
    edit @paths,
    edit @threads,
  )
    and convert_hex(edit @hex_digits[..16 * events], edit @address_bytes[..8 * events])
    and convert_decimal(edit sizes)
    and not allocates_null(@kinds[..events], @address_bytes[..8 * events])
  if is_usual {
    append(@kinds[..events], @address_bytes[..8 * events], sizes, edit into)
  }

  is_usual
}

// Looks from the end of the first margin, and leaves out any bytes after the last whole 64.
simd fn find_newlines(text: [u8], edit positions: [u16]) -> Size {
  require margin_before <= text.size <= margin_before + window_size

  // Most blocks are all call path, so it first lists those that have a newline.
  var found = [u64(0); window_size / 64 + 1]
  var starts = [u16(0); window_size / 64 + 1]
  var block_count = 0
  for block in 0..(text.size - margin_before) / 64 {
    start = margin_before + 64 * block
    newlines = masks.bitmask_x64(k => text[start + k] == '\n')
    found[block_count] = newlines
    starts[block_count] = u16(start)
    block_count += Int(newlines != 0)
  }

  var count: Size = 0
  for block in 0..block_count {
    var newlines = found[block]
    end = count + newlines.count_ones()
    loop {
      edit next = positions[count..count + 3]
      for k in 0..3 {
        next[k] = starts[block] +% u16(masks.first_set_bit(newlines))
        newlines = masks.clear_first_set_bit(newlines)
      }

      if newlines == 0 { break }
      count += 3
    }

    count = end
  }

  count
}

// These are indexed by the size of a line's first word. No word is as large as the spare keywords.
const keywords: [u64; 8] = [
  1 << 63,
  1 << 63,
  1 << 63,
  1 << 63,
  word("free"),
  word("alloc"),
  1 << 63,
  word("realloc"),
]

const first_kinds: [Kind; 8] = [0, 0, 0, 0, batch.free, batch.alloc, 0, batch.release]

fn word(text: Str) -> u64 { text.bytes.load_le64_padded() }

// A line's start, with its margins.
inline fn head_of(text: [u8], start: Int) -> [u8] {
  text[start - margin_before..start + margin_after]
}

inline fn blanks_in(head: [u8]) -> u64 {
  require head.size == margin_before + margin_after

  masks.bitmask_x64(k => head[margin_before + k] == ' ')
    | masks.bitmask_x64(k => head[margin_before + k] == '\t')
}

// Reads each line as far as its first address. Returns the numbers of events and allocations.
simd fn read_starts(
  text: [u8],
  newlines: [u16],
  edit kinds: [Kind],
  edit digits: [u8],
  edit rests: [Rest],
) -> (Size, Size)? {
  require kinds.size == max_events, digits.size == 16 * max_events, rests.size == max_lines
  require newlines.size <= max_lines

  var start = margin_before, event = 0, allocation = 0
  for line, newline in newlines {
    // No claim needs this, but it takes the guards off the writes below.
    invariant margin_before <= start <= 1 << 16, 0 <= event <= 2 * line, 0 <= allocation <= line

    head = head_of(text, start)
    end = newline - Int(text[Int(newline) - 1] == '\r')
    size = end - start
    var blanks = blanks_in(head)
    word_size = pop(edit blanks)
    thread_end = pop(edit blanks)
    address_end = min(masks.first_set_bit(blanks), size)
    if word_size > 7 or thread_end == word_size + 1 or address_end == 64 { return none }

    is_free = word_size == 4
    first_word = head.load_le64(margin_before) & ((u64(1) << (8 * word_size)) - 1)
    if first_word != keywords[word_size] or is_free != (address_end == size) { return none }
    if not copy_digits(head, thread_end, address_end, edit digits[16 * event..16 * event + 16]) {
      return none
    }

    edit next_kinds = kinds[event..event + 2]
    next_kinds[0] = first_kinds[word_size]
    next_kinds[1] = batch.alloc
    rests[allocation] = Rest {
      blanks,
      line: Span { start: u16(start), end: u16(end) },
      event: u16(event),
      thread_start: u8(word_size + 1),
      thread_end: u8(thread_end),
    }

    event += 1 + Int(word_size == "realloc".size)
    allocation += Int(not is_free)
    start = Int(newline) + 1
  }

  (event, allocation)
}

type Column = Int where 0 <= it <= 64

// Removes the first blank, and returns where it is, or 64 if there's none.
inline fn pop(edit blanks: u64) -> Column {
  first = masks.first_set_bit(blanks)
  blanks = masks.clear_first_set_bit(blanks)
  first
}

// From `count`, it has a mask for the last `count` of 16 bytes.
const ramp = List.filled(16, u8(0)) + List.filled(16, u8(0xff))

// Copies the word between two blanks without its 0x, if that leaves 1 to 16 bytes. Each is xored
// with '0', which turns a decimal digit into its value. (nil) becomes all zeros.
inline fn copy_digits(head: [u8], before: Column, end: Int, edit digits: [u8]) -> Bool {
  require head.size == margin_before + margin_after, digits.size == 16

  start = head.load_le64(margin_before + before + 1)
  has_prefix = (start & 0xffff) | 0x2000 == word("0x")  // The x can be in either case.
  var count = end - before - 1 - 2 * Int(has_prefix)
  if not (1 <= count <= 16) { return false }
  if start & 0xff_ffff_ffff == word("(nil)") and count == 5 { count = 0 }

  var row = [u8(0); 16]
  for k in 0..16 { row[k] = (head[end + k] ^ '0') & ramp[count + k] }
  for k in 0..16 { digits[k] = row[k] }
  true
}

const zero_digits: u64 = 0x3030_3030_3030_3030

simd fn read_rests(
  text: [u8],
  rests: [Rest],
  edit digits: [u8],
  edit sizes: [u64],
  edit paths: [Span],
  edit threads: [Span],
) -> Bool {
  require sizes.size == rests.size, paths.size == rests.size, threads.size == rests.size

  for index, rest in rests {
    start = rest.line.start
    head = head_of(text, start)
    var blanks = rest.blanks, before_size = pop(edit blanks)
    if rest.thread_start == "realloc ".size {
      address_end = pop(edit blanks)
      at = 16 * (Int(rest.event) + 1)
      if not copy_digits(head, before_size, address_end, edit digits[at..at + 16]) { return false }
      before_size = address_end
    }

    size_end = pop(edit blanks)
    count = size_end - before_size - 1
    path_start = start +% u16(size_end + 1)
    if not (1 <= count <= 8) or size_end == 64 or path_start >= rest.line.end { return false }

    // Turning the bytes before the size into zeros leaves 0 in a digit's place.
    sizes[index] = (head.load_le64(margin_before + size_end - 8) ^ zero_digits)
      & (u64.max_value() <<% (64 - 8 * count))
    paths[index] = Span { start: path_start, end: rest.line.end }
    threads[index] = Span { start: start +% rest.thread_start, end: start +% rest.thread_end }
  }

  true
}

// Packs each two digits into a byte, and returns whether they were all digits.
simd fn convert_hex(edit digits: [u8], edit bytes: [u8]) -> Bool {
  require digits.size == 2 * bytes.size

  var worst: u8 = 0
  for edit digit in digits {
    letter = min(((digit ^ '0') | 0x20) -% 'a', 6) + 10
    digit = if digit < 10 { digit } else { letter }
    worst |= digit
  }

  for index, edit byte in bytes { byte = (digits[2 * index] <<% 4) | digits[2 * index + 1] }
  worst < 16
}

// Turns each eight digits, one to a byte, into their number. Returns whether they were all digits.
simd fn convert_decimal(edit numbers: [u64]) -> Bool {
  var faults: u64 = 0
  for edit number in numbers {
    faults |= number | (number +% 0x0606_0606_0606_0606)
    pairs = ((number *% 10) +% (number >> 8)) & 0x00ff_00ff_00ff_00ff
    fours = ((pairs *% 100) +% (pairs >> 16)) & 0x0000_ffff_0000_ffff
    number = (fours & 0xffff) * 10_000 + (fours >> 32)
  }

  faults & 0xf0f0_f0f0_f0f0_f0f0 == 0
}

simd fn allocates_null(kinds: [Kind], address_bytes: [u8]) -> Bool {
  require address_bytes.size == 8 * kinds.size

  var found = false
  for index, kind in kinds {
    found |= (kind == batch.alloc) & (address_bytes.load_le64(8 * index) == batch.null)
  }

  found
}

simd fn append(kinds: [Kind], address_bytes: [u8], sizes: [u64], edit into: Batch) {
  require address_bytes.size == 8 * kinds.size

  into.kinds.extend(kinds)
  for index in 0..kinds.size { into.addresses.push(address_bytes.load_be64(8 * index)) }
  for size in sizes { into.sizes.push(u32.wrap(size)) }
}
