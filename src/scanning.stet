// Finds lines, words and numbers many bytes at a time, without branching on what they hold.
import masks

// Notes where each newline is, and returns how many there are. Any bytes after the last whole 64
// are left out. `positions` needs a few spare items, which are overwritten.
pub simd fn find_newlines(text: [u8], edit positions: [u16]) -> Size {
  require text.size < 1 << 15, positions.size >= text.size + 3

  var count: Size = 0, at: Size = 0
  while at + 64 <= text.size {
    var newlines = masks.bitmask_x64(k => text[at + k] == '\n')
    end = count + newlines.count_ones()
    loop {
      edit next = positions[count..count + 3]
      for k in 0..3 {
        next[k] = u16(at + masks.first_set_bit(newlines))
        newlines = masks.clear_first_set_bit(newlines)
      }

      if newlines == 0 { break }
      count += 3
    }

    count = end
    at += 64
  }

  count
}

// A number's digits are loaded 16 at a time, so a Head needs this much text from a line's start.
pub const head_margin = 96

type Column = Int where 0 <= it <= 64

// A cursor over the words in a line's first 64 bytes. Each mask has a bit for each of those bytes.
pub type Head {
  bytes: [u8],
  starts: u64,  // Of the words that are left.
  ends: u64,
  not_hex: u64,
  not_decimal: u64,
  // Whether each word so far was all there, and each number was short and well formed. If not, what
  // the methods returned means nothing.
  pub readonly is_usual: Bool = true,
} where bytes.size == head_margin

pub inline fn Head.new(bytes: [u8], line_size: Size) -> Head {
  require bytes.size == head_margin

  in_line = if line_size < 64 { (u64(1) << line_size) - 1 } else { u64.max_value() }
  blanks = masks.bitmask_x64(k => bytes[k] == ' ') | masks.bitmask_x64(k => bytes[k] == '\t')
  in_word = in_line & ~blanks
  digits = masks.bitmask_x64(k => bytes[k] -% '0' < 10)
  letters = masks.bitmask_x64(k => (bytes[k] | 0x20) -% 'a' < 6)
  Head {
    bytes,
    starts: in_word & ~(in_word <<% 1),
    ends: ~in_word & (in_word <<% 1),
    not_hex: ~(digits | letters),
    not_decimal: ~digits,
  }
}

// Returns where the next word starts, or 64 if there's none.
pub inline fn Head.next_start(self) -> Column { masks.first_set_bit(@starts) }

// Returns where the next word starts and ends.
pub inline fn Head.word(edit self) -> (Column, Column) {
  (start, end) = (masks.first_set_bit(@starts), masks.first_set_bit(@ends))
  @is_usual &= @ends != 0
  @starts = masks.clear_first_set_bit(@starts)
  @ends = masks.clear_first_set_bit(@ends)
  (start, end)
}

// Returns the next word's bytes as a little-endian number, with its size in the top byte.
pub inline fn Head.keyword(edit self) -> u64 {
  (start, end) = @word()
  size = (end - start) & 7
  @is_usual &= size == end - start
  (@bytes.load_le64(start) & ((u64(1) << (8 * size)) - 1)) | (u64(size) << 56)
}

pub fn keyword(word: Str) -> u64 { word.bytes.load_le64_padded() | (u64(word.size) << 56) }

// Reads up to 16 digits, which may follow a 0x.
pub inline fn Head.hex(edit self) -> u64 {
  (word_start, end) = @word()
  start = word_start + 2 * Int(@bytes.load_be16(word_start) == 0x3078)
  count = end - start
  @is_usual &= (count >= 1) & (count <= 16) & (run_length(@not_hex, start) >= count)
  digits = (eight_hex(@bytes.load_be64(start)) << 32) | eight_hex(@bytes.load_be64(start + 8))
  digits >> ((64 - 4 * count) & 63)
}

// Reads up to 8 digits.
pub inline fn Head.decimal(edit self) -> u32 {
  (start, end) = @word()
  count = end - start
  @is_usual &= (count <= 8) & (run_length(@not_decimal, start) >= count)
  digits = (@bytes.load_le64(start) <<% ((64 - 8 * count) & 63)) & 0x0f0f_0f0f_0f0f_0f0f
  pairs = ((digits *% (10 * 0x100 + 1)) >> 8) & 0x00ff_00ff_00ff_00ff
  fours = ((pairs *% (100 * 0x1_0000 + 1)) >> 16) & 0x0000_ffff_0000_ffff
  u32((fours *% (10_000 * 0x1_0000_0000 + 1)) >> 32)
}

// A start of 64 or more only comes with a word that's already been found unusual.
inline fn run_length(stops: u64, start: Size) -> Int { (stops >> (start & 63)).trailing_zeros() }

// A byte that isn't a digit spoils only its own place.
inline fn eight_hex(text: u64) -> u64 {
  letters = (text >> 6) & 0x0101_0101_0101_0101
  digits = ((text & 0x0f0f_0f0f_0f0f_0f0f) + 9 * letters) & 0x0f0f_0f0f_0f0f_0f0f
  pairs = (digits | (digits >> 4)) & 0x00ff_00ff_00ff_00ff
  fours = (pairs | (pairs >> 8)) & 0x0000_ffff_0000_ffff
  (fours | (fours >> 16)) & 0xffff_ffff
}
