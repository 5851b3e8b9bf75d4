// A list of numbers that nearly all fit in a narrow type, T. The rest are kept on the side, and
// take a little longer to get.
import ./sparse { Sparse }

pub trait Narrow {
  largest() -> Int
  from_int(number: Int) -> Self
  as_int(self) -> Int
}

pub u8 is Narrow {
  fn largest() -> Int { 0xff }
  fn from_int(number: Int) -> u8 { u8(number) }
  fn as_int(self) -> Int { self }
}

pub u16 is Narrow {
  fn largest() -> Int { 0xffff }
  fn from_int(number: Int) -> u16 { u16(number) }
  fn as_int(self) -> Int { self }
}

pub type Packed<T: Narrow + Plain + Equal> {
  pub readonly narrow: List<T> = [],  // T's largest value stands for a number that's in `wide`.
  wide: Sparse = Sparse(),
}
  claim every index in 0..@narrow.size {
    @wide.has(index) == (@narrow[index].as_int() == T.largest())
  }
  claim @wide.is_below(@narrow.size)

pub fn Packed.new() -> Packed<T> { Packed {} }

pub fn Packed.size(self) -> Size { @narrow.size }

// What `get` returns, or 0 if the index is out of range.
pub spec fn Packed.at(self, index: Int) -> Int {
  opaque

  claim result >= 0

  item = @narrow.get(index) else return 0
  if item.as_int() == T.largest() { @wide.at(index) } else { item.as_int() }
}

// Adds `value(0)` to `value(count - 1)`, none of which may be negative.
pub inline fn Packed.extend_by(edit self, count: Size, value: fn(Int) -> Int) {
  claim @size() == (old self).size() + count
  claim every index in 0..(old self).size() { @at(index) == (old self).at(index) }
  claim every index in (old self).size()..@size() { @at(index) == value(index - (old self).size()) }

  start = @narrow.size
  @narrow.grow_by(count, T.from_int(0))
  for index, edit item in @narrow[start..] { item = T.from_int(min(value(index), T.largest())) }
  if not @narrow[start..].has(T.from_int(T.largest())) { return }

  for index in 0..count {
    invariant @wide.is_below(start + index)
    invariant every i in 0..start + index { @wide.has(i) == (@narrow[i].as_int() == T.largest()) }
    invariant every i in 0..start { @wide.at(i) == (old @wide).at(i) }
    invariant every i in start..start + index {
      if @wide.has(i) { @wide.at(i) == value(i - start) }
    }

    if @narrow[start + index].as_int() == T.largest() { @wide.push(start + index, value(index)) }
  }
}

// The same, for a `value` that can only be called once for each index, in order.
pub inline fn Packed.extend_in_turn(edit self, count: Size, value: fn(Int) -> Int) {
  start = @narrow.size
  @narrow.grow_by(count, T.from_int(0))
  for index in 0..count {
    number = value(index)
    @narrow[start + index] = T.from_int(min(number, T.largest()))
    if number >= T.largest() { @wide.push(start + index, number) }
  }
}

pub inline fn Packed.get(self, index: Int) -> Int {
  claim 0 <= index < @size() and result == @at(index)

  item = @narrow[index].as_int()
  if item != T.largest() { item } else { @wide.get(index) }
}

test "gives back what was put in" (runs: List<(u8, u16)>, shift: u8) {
  var packed = Packed<u8>.new(), model = List<Int>()
  for (count, number) in runs.first_items(10) {
    values = List.filled_by(count, at => if at % 3 == 0 {
      Int(number) << (shift % 47)
    } else {
      254 + at % 2
    })

    if number % 2 == 0 {
      packed.extend_by(count, at => values[at])
    } else {
      packed.extend_in_turn(count, at => values[at])
    }

    model.extend(values)
  }

  expect List.filled_by(packed.size(), index => packed.get(index)) == model
}
