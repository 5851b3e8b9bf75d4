// A list of numbers that nearly all fit in a narrow type, T. The rest are kept on the side, and
// take a little longer to get.
import hint

const group_size = 64

pub trait Narrow {
  largest() -> Int
  from_int(number: Int) -> Self
  as_int(self) -> Int
}

pub u8 is Narrow {
  fn largest() -> Int { 0xff }
  fn from_int(number: Int) -> u8 { u8(number) }
  fn as_int(self) -> Int { self }
}

pub u16 is Narrow {
  fn largest() -> Int { 0xffff }
  fn from_int(number: Int) -> u16 { u16(number) }
  fn as_int(self) -> Int { self }
}

pub type Packed<T: Narrow + Plain + Equal> {
  pub readonly narrow: List<T> = [],  // T's largest value stands for the next one in `wide`.
  wide: List<Int> = [],
  // For each group of items that has any, where they start in `wide`.
  wide_starts: List<Size> = [],
}

pub fn Packed.new() -> Packed<T> { Packed {} }

pub fn Packed.size(self) -> Size { @narrow.size }

// Adds `value(0)` to `value(count - 1)`, none of which may be negative.
pub inline fn Packed.extend_by(edit self, count: Size, value: fn(Int) -> Int) {
  start = @narrow.size
  @narrow.grow_by(count, T.from_int(0))
  for index, edit item in @narrow[start..] { item = T.from_int(min(value(index), T.largest())) }
  if not @narrow[start..].has(T.from_int(T.largest())) { return }

  for index in 0..count {
    if @narrow[start + index].as_int() == T.largest() { @push_wide(start + index, value(index)) }
  }
}

// The same, for a `value` that can only be called once for each index, in order.
pub inline fn Packed.extend_in_turn(edit self, count: Size, value: fn(Int) -> Int) {
  start = @narrow.size
  @narrow.grow_by(count, T.from_int(0))
  for index in 0..count {
    number = value(index)
    @narrow[start + index] = T.from_int(min(number, T.largest()))
    if number >= T.largest() { @push_wide(start + index, number) }
  }
}

fn Packed.push_wide(edit self, index: Size, number: Int) {
  hint.no_inline()
  @wide_starts.grow_to(index / group_size + 1, @wide.size)
  @wide.push(number)
}

pub inline fn Packed.get(self, index: Int) -> Int {
  item = @narrow[index].as_int()
  if item != T.largest() { item } else { @get_wide(index) }
}

simd fn Packed.get_wide(self, index: Size) -> Int {
  hint.no_inline()
  group = index / group_size
  var earlier: u8 = 0
  for item in @narrow[group * group_size..index] { earlier +%= u8(item.as_int() == T.largest()) }
  @wide[@wide_starts[group] + earlier]
}

test "gives back what was put in" (runs: List<(u8, u16)>, shift: u8) {
  var packed = Packed<u8>.new(), model = List<Int>()
  for (count, number) in runs.first_items(10) {
    values = List.filled_by(count, at => if at % 3 == 0 {
      Int(number) << (shift % 47)
    } else {
      254 + at % 2
    })

    if number % 2 == 0 {
      packed.extend_by(count, at => values[at])
    } else {
      packed.extend_in_turn(count, at => values[at])
    }

    model.extend(values)
  }

  expect List.filled_by(packed.size(), index => packed.get(index)) == model
}
