// Numbers at a few of a list's indexes. They're stored in order, and found by counting bits.

type Number = Int where it >= 0

// A bit for each of 64 indexes that says if it has a number, and where those start in `numbers`.
data Group { bits: u64, start: Size }

pub type Sparse {
  numbers: List<Number> = [],
  groups: List<Group> = [],  // As far as the last number.
}
  claim every group in @groups { group.start + group.bits.count_ones() <= @numbers.size }
  claim if @groups.last() is some(last) {
    last.bits != 0 and last.start + last.bits.count_ones() == @numbers.size
  }

pub fn Sparse.new() -> Sparse {
  claim result.is_below(0)

  Sparse {}
}

spec fn has_bit(bits: u64, bit: Int) -> Bool { 0 <= bit < 64 and (bits >> bit) & 1 == 1 }

spec fn ones_below(bits: u64, bit: Int) -> Int {
  opaque

  require 0 <= bit < 64

  (bits & ((u64(1) << bit) - 1)).count_ones()
}

pub spec fn Sparse.has(self, index: Int) -> Bool {
  opaque

  0 <= index < 64 * @groups.size and has_bit(@groups[index / 64].bits, index % 64)
}

// Whether no index from `end` on has a number.
pub spec fn Sparse.is_below(self, end: Int) -> Bool {
  every index: Int {
    if @has(index) { index < end }
  }
}

// The number at an index, or 0 if there's none.
pub spec fn Sparse.at(self, index: Int) -> Int {
  opaque

  claim result >= 0

  if @has(index) { @numbers[@position(index)] } else { 0 }
}

spec fn Sparse.position(self, index: Int) -> Int {
  require @has(index)
  claim 0 <= result < @numbers.size by { a_bit_is_counted(@groups[index / 64].bits, index % 64) }

  @groups[index / 64].start + ones_below(@groups[index / 64].bits, index % 64)
}

pub fn Sparse.push(edit self, index: Size, number: Number) {
  proved require @is_below(index)
  claim @has(index) and @at(index) == number
  claim every other: Int {
    other == index or (@has(other) == (old self).has(other) and @at(other) == (old self).at(other))
  }

  @groups.grow_to(index / 64 + 1, Group { bits: 0, start: @numbers.size })
  spec bits = @groups[index / 64].bits
  prove @groups.size == index / 64 + 1 by {
    if (old @groups).last() is some(last) {
      top = 64 * ((old @groups).size - 1) + last.bits.trailing_zeros()
      prove (old self).has(top)
    }
  }

  prove every bit in index % 64..64 { not has_bit(bits, bit) } by {
    prove not (old self).has(64 * (index / 64) + bit)
  }

  proof setting_the_top_bit(bits, index % 64)
  @groups[index / 64].bits |= u64(1) << (index % 64)
  @numbers.push(number)
  prove every other: Int { @has(other) == (other == index or (old self).has(other)) } by {
    unfold @has(other)
    unfold (old self).has(other)
    cases other / 64 == index / 64
  }

  prove every other: Int {
    if (old self).has(other) { @position(other) == (old self).position(other) }
  } by {
    if (old self).has(other) {
      (was, now) = ((old @groups)[other / 64], @groups[other / 64])
      prove other < index and now.start == was.start
      if other / 64 == index / 64 {
        prove was.bits == bits and other % 64 < index % 64
        prove ones_below(now.bits, other % 64) == ones_below(bits, other % 64)
      } else {
        prove now.bits == was.bits
      }
    }
  }

  prove @position(index) == (old @numbers).size
}

pub simd fn Sparse.get(self, index: Size) -> Int {
  claim if @has(index) { result == @at(index) }

  group = @groups[index / 64]
  @numbers[group.start + (group.bits & ((u64(1) << (index % 64)) - 1)).count_ones()]
}

proof fn setting_the_top_bit(bits: u64, top: Int) {
  require 0 <= top < 64, every bit in top..64 { not has_bit(bits, bit) }

  spec more = bits | (u64(1) << top)
  claim more != 0 and more.count_ones() == bits.count_ones() + 1
  claim ones_below(more, top) == bits.count_ones()
  claim every bit in 0..64 { has_bit(more, bit) == (bit == top or has_bit(bits, bit)) }
  claim every bit in 0..top { ones_below(more, bit) == ones_below(bits, bit) } by {
    prove more & ((u64(1) << bit) - 1) == bits & ((u64(1) << bit) - 1)
  }

  prove bits >> top == 0
}

proof fn a_bit_is_counted(bits: u64, bit: Int) {
  require has_bit(bits, bit)
  claim 0 <= ones_below(bits, bit) < bits.count_ones()
}
