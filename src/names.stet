// Numbers the distinct strings of bytes that a parser meets.
//
// A call path is hundreds of bytes long, and hashing all of it would take as long as the rest of
// its line. So a few of its bytes make a guess, and it's only hashed if the guess is wrong.
import hint
import masks

const guess_bits = 16
const multiplier: u64 = 0x9e37_79b9_7f4a_7c15

pub type Names {
  numbers: Map<List<u8>, ()> = Map(),  // A name's number is its position.
  guesses: List<u32> = List.filled(1 << guess_bits, 0),
}

pub fn Names.new() -> Names { Names {} }

pub inline fn Names.find(edit self, name: [u8]) -> u32? {
  slot = Int(sample(name) >> (64 - guess_bits))
  guess = @guesses[slot]
  if guess < @numbers.size and is_same(@numbers.key_at(guess), name) { return guess }

  @guesses[slot] = try @look_up(name)
  @guesses[slot]
}

fn Names.look_up(self, name: [u8]) -> u32? {
  hint.no_inline()
  u32(try @numbers.position(name))
}

pub fn Names.add(edit self, name: [u8]) -> u32 { u32(@numbers.position_or_insert(name, ())) }

inline fn sample(name: [u8]) -> u64 {
  if name.size < 8 { return name.load_le64_padded() *% multiplier }

  // The ends of call paths differ more than their beginnings do.
  last = name.size - 8
  var hash = u64(name.size)
  for at in [last / 4, last / 2, last - last / 4, max(last - 16, 0), max(last - 8, 0), last] {
    hash = (hash.rotate_left(23) ^ name.load_le64(at)) *% multiplier
  }

  hash
}

inline fn is_same(a: [u8], b: [u8]) -> Bool {
  if a.size != b.size { return false }
  if a.size < 8 { return a.load_le64_padded() == b.load_le64_padded() }
  if a.size <= 16 {
    return (a.load_le64(0) == b.load_le64(0)) & (a.load_le64(a.size - 8) == b.load_le64(a.size - 8))
  }

  if a.size < 64 { return a == b }

  var differences = differences_at(a, b, a.size - 64), at: Size = 0
  while at + 64 < a.size {
    differences |= differences_at(a, b, at)
    at += 64
  }

  differences == 0
}

inline fn differences_at(a: [u8], b: [u8], at: Size) -> u64 {
  require at + 64 <= a.size, a.size == b.size

  masks.bitmask_x64(k => a[at + k] != b[at + k])
}

test "names that differ in any one byte get different numbers" {
  size = each(1, 7, 8, 9, 16, 17, 63, 64, 65, 128, 200)
  var names = Names()
  for is_known in [false, true, true] {
    for at in 0..size {
      var name = List.filled(size, u8(0))
      name[at] = 1
      expect names.find(name) == if is_known { u32(at) } else { none }
      expect names.add(name) == u32(at)
    }
  }

  expect names.find(List.filled(size, u8(0))) is none
}
