// Decides whether equal sizes mean anything for a call path that has both lost and gained sizes.

// Returns the old and new sizes of the blocks that were resized, or none if equal sizes may be
// chance.
pub fn resized_sizes(before: [Int], after: [Int]) -> Set<Int>? {
  var added = Map<Int, Int>()
  for size in before { added.get_or_insert(size, 0) -= 1 }
  for size in after { added.get_or_insert(size, 0) += 1 }
  unchanged = (before + after).count(size => added[size] == 0)
  if 10 * unchanged < 9 * (before.size + after.size) { return none }

  // How many blocks of each trace lie beyond the sizes that it has more of, at each end.
  (was, now) = (before.sorted(), after.sorted())
  old_ends = [was, was.reversed()].map(sizes => sizes.find_where(size => added[size] < 0))
  new_ends = [now.reversed(), now].map(sizes => sizes.find_where(size => added[size] > 0))
  for way in 0..2 {
    if (try old_ends[way]) + (try new_ends[way]) <= (before.size - after.size).abs() { return none }
  }

  (short, long) = if was.size <= now.size { (was, now) } else { (now, was) }
  for amount in [long[0] - short[0], long[long.size - 1] - short[short.size - 1]] {
    var spare = Map<i128, Int>()
    for size in long { spare.increment(size) }
    for size in short { spare.get_or_insert(i128(size) + amount, 0) -= 1 }
    if spare.all((_, count) => count >= 0) { return none }
  }

  var fewer = changed_blocks(before, added), more = changed_blocks(after, added)
  if fewer.size > more.size { swap(edit fewer, edit more) }
  var sizes = Set<Int>()
  for at, (place, size) in fewer {
    while more.size > fewer.size and is_extra(more[at], more[at + 1], place, size) {
      more.remove(at)
    }

    if more[at].1 != size { sizes.extend([size, more[at].1]) }
  }

  sizes
}

// Returns the size of each, after the number of unchanged blocks that come before it.
fn changed_blocks(sizes: [Int], added: Map<Int, Int>) -> List<(Int, Int)> {
  var blocks = List<(Int, Int)>(), place = 0
  for size in sizes {
    if added[size] == 0 { place += 1 } else { blocks.push((place, size)) }
  }

  blocks
}

// Whether the next block is a better counterpart for one with this place and size.
fn is_extra(block: (Int, Int), next: (Int, Int), place: Int, size: Int) -> Bool {
  if block.0 < place { return (next.0 - place).abs() <= (block.0 - place).abs() }
  next.0 == block.0 and (next.1 - size).abs() < (block.1 - size).abs()
}
