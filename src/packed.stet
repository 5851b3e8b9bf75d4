// A list of numbers that nearly all fit in a narrow type, T. The rest are kept on the side, and
// take a little longer to get.

pub trait Narrow {
  largest() -> Int
  from_int(number: Int) -> Self
  as_int(self) -> Int
}

pub u8 is Narrow {
  fn largest() -> Int { 0xff }
  fn from_int(number: Int) -> u8 { u8(number) }
  fn as_int(self) -> Int { self }
}

pub u16 is Narrow {
  fn largest() -> Int { 0xffff }
  fn from_int(number: Int) -> u16 { u16(number) }
  fn as_int(self) -> Int { self }
}

pub type Packed<T: Narrow + Plain + Equal> {
  pub readonly narrow: List<T> = [],  // T's largest value stands for the next one in `wide`.
  wide: List<Int> = [],
  groups: List<Group> = [],  // As far as the last wide item.
}

// A bit for each of 64 items that says if it's wide, and where those start in `wide`.
data Group { bits: u64, start: Size }

pub fn Packed.new() -> Packed<T> { Packed {} }

pub fn Packed.size(self) -> Size { @narrow.size }

// Adds `value(0)` to `value(count - 1)`, none of which may be negative.
pub inline fn Packed.extend_by(edit self, count: Size, value: fn(Int) -> Int) {
  start = @narrow.size
  @narrow.grow_by(count, T.from_int(0))
  for index, edit item in @narrow[start..] { item = T.from_int(min(value(index), T.largest())) }
  if not @narrow[start..].has(T.from_int(T.largest())) { return }

  for index in 0..count {
    if @narrow[start + index].as_int() == T.largest() { @push_wide(start + index, value(index)) }
  }
}

// The same, for a `value` that can only be called once for each index, in order.
pub inline fn Packed.extend_in_turn(edit self, count: Size, value: fn(Int) -> Int) {
  start = @narrow.size
  @narrow.grow_by(count, T.from_int(0))
  for index in 0..count {
    number = value(index)
    @narrow[start + index] = T.from_int(min(number, T.largest()))
    if number >= T.largest() { @push_wide(start + index, number) }
  }
}

fn Packed.push_wide(edit self, index: Size, number: Int) {
  @groups.grow_to(index / 64 + 1, Group { bits: 0, start: @wide.size })
  @groups[index / 64].bits |= u64(1) << (index % 64)
  @wide.push(number)
}

pub inline fn Packed.get(self, index: Int) -> Int {
  item = @narrow[index].as_int()
  if item != T.largest() { item } else { @get_wide(index) }
}

simd fn Packed.get_wide(self, index: Size) -> Int {
  group = @groups[index / 64]
  @wide[group.start + (group.bits & ((u64(1) << (index % 64)) - 1)).count_ones()]
}

test "gives back what was put in" (runs: List<(u8, u16)>, shift: u8) {
  var packed = Packed<u8>.new(), model = List<Int>()
  for (count, number) in runs.first_items(10) {
    values = List.filled_by(count, at => if at % 3 == 0 {
      Int(number) << (shift % 47)
    } else {
      254 + at % 2
    })

    if number % 2 == 0 {
      packed.extend_by(count, at => values[at])
    } else {
      packed.extend_in_turn(count, at => values[at])
    }

    model.extend(values)
  }

  expect List.filled_by(packed.size(), index => packed.get(index)) == model
}
