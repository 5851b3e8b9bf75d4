// Numbers the distinct strings of bytes that a parser meets.
//
// A call path is hundreds of bytes long, and hashing all of it would take as long as the rest of
// its line. So a few of its bytes make a guess, and it's only hashed if the guess is wrong.
import masks
import ./scanning { Span }

const multiplier: u64 = 0x9e37_79b9_7f4a_7c15

// The number of a name that hasn't been added.
pub const unknown: u32 = 0xffff_ffff

pub type Names {
  numbers: Map<List<u8>, ()> = Map(),  // A name's number is its position.
  short_names: List<ShortName> = List.filled(1 << 10, ShortName {}),
  guesses: List<u32> = [],
  slots: List<u16> = [],  // Scratch space.
}

// A name of up to 15 bytes, and then zeros, with its size in the last byte.
data ShortName { low: u64 = 0, high: u64 = 0, number: u32 = unknown }

pub fn Names.new() -> Names { Names {} }

pub fn Names.find(self, name: [u8]) -> u32 { u32(@numbers.position(name) else unknown) }

pub fn Names.add(edit self, name: [u8]) -> u32 { u32(@numbers.position_or_insert(name, ())) }

// Does what `find` does for each span of the text, and is quickest if they're short. The text has
// to go on for 16 bytes from each one's start.
pub simd fn Names.find_short(edit self, text: [u8], spans: [Span], edit numbers: [u32]) {
  require numbers.size == spans.size

  for index, span in spans {
    size = span.end - span.start
    if size > 15 {
      numbers[index] = @find(text[span.start..span.end])
      continue
    }

    bytes = text[span.start..Int(span.start) + 16]
    low = bytes.load_le64(0) & low_bytes[size]
    high = (bytes.load_le64(8) & high_bytes[size]) | (u64(size) << 56)
    slot = ((low ^ high.rotate_left(29)) *% multiplier) >> 54
    known = @short_names[Int(slot)]
    if known.low == low and known.high == high {
      numbers[index] = known.number
    } else {
      numbers[index] = @find(text[span.start..span.end])
      if numbers[index] != unknown {
        @short_names[Int(slot)] = ShortName { low, high, number: numbers[index] }
      }
    }
  }
}

const low_bytes = List.filled_by(16, size => first_bytes(size))
const high_bytes = List.filled_by(16, size => first_bytes(size - 8))

fn first_bytes(count: Int) -> u64 {
  if count >= 8 { u64.max_value() } else { (u64(1) << (8 * max(count, 0))) - 1 }
}

// The same, and is quickest if they're long. A rare name is three cache misses away, so each pass
// fetches what the next one needs.
pub simd fn Names.find_long(edit self, text: [u8], spans: [Span], edit numbers: [u32]) {
  require numbers.size == spans.size

  if @numbers.is_empty() {
    numbers.fill(unknown)
    return
  }

  @guesses.grow_to(1 << 16, 0)
  @slots.grow_to(spans.size, 0)
  edit guesses = @guesses[..1 << 16]
  edit slots = @slots[..spans.size]
  for index, span in spans {
    slots[index] = u16(sample(text[span.start..span.end]) >> 48)
    guesses.prefetch(slots[index])
  }

  for index, slot in slots {
    numbers[index] = guesses[slot]
    guess = @numbers.key_at(numbers[index])
    for line in 0..8 { guess.prefetch(64 * line) }
  }

  for index, span in spans {
    name = text[span.start..span.end]
    if is_same(@numbers.key_at(numbers[index]), name) { continue }

    numbers[index] = u32(@numbers.position(name) else unknown)
    if numbers[index] != unknown { guesses[slots[index]] = numbers[index] }
  }
}

inline fn sample(name: [u8]) -> u64 {
  if name.size < 8 { return name.load_le64_padded() *% multiplier }

  // The ends of call paths differ more than their beginnings do.
  last = name.size - 8
  middle = name.load_le64(last / 4)
    ^ name.load_le64(last / 2).rotate_left(21)
    ^ name.load_le64(last - last / 4).rotate_left(43)
  end = name.load_le64(last) ^ name.load_le64(last - last / 16).rotate_left(27)
  (((middle +% u64(last)) *% multiplier).rotate_left(32) ^ end) *% multiplier
}

inline fn is_same(a: [u8], b: [u8]) -> Bool {
  if a.size != b.size { return false }
  if a.size < 64 { return a == b }

  // Going four blocks at a time, even past the last, leaves fewer branches to mispredict.
  last = a.size - 64
  var differences = [u8(0); 64], at: Size = 0
  loop {
    for block in 0..4 {
      start = min(at + 64 * block, last)
      for k in 0..64 { differences[k] |= a[start + k] ^ b[start + k] }
    }

    at += 256
    if at >= a.size { return masks.bitmask_x64(k => differences[k] != 0) == 0 }
  }
}
