// Decides whether equal sizes mean anything for a call path that has both lost and gained sizes.
//
// They do if just a few of its blocks were resized. But if they all grow, most of their new sizes
// can be other blocks' old ones. That still shows at the ends of the range, where the smallest
// sizes are lost and the largest are gained. If an extra block hides it there, it shows in that all
// the sizes have moved by one amount.
import ./trace { ByteCount }

// Whether so many blocks are few enough for the rest to be recognized by their sizes.
pub fn are_few(changed: Int, all: Int) -> Bool { 10 * changed <= all }

// A block whose size is more common in one trace. Its place is how many others come before it.
data Odd { place: Int, size: ByteCount }

// Returns the old and new sizes of the blocks that were resized, or none if equal sizes may be
// chance. `lost` are the sizes that are more common before, and `gained` after. Neither is empty.
pub fn resized_sizes(
  before: [ByteCount],
  after: [ByteCount],
  lost: [ByteCount],
  gained: [ByteCount],
) -> List<ByteCount>? {
  if has_range_risen(before, after, lost, gained) { return none }
  if has_range_risen(after, before, gained, lost) { return none }

  changed = Set.of(lost + gained)
  (was, now) = (odd_blocks(before, changed), odd_blocks(after, changed))
  if not are_few(was.size + now.size, before.size + after.size) { return none }
  if was.size <= now.size {
    if have_all_moved(before, after) { none } else { unequal_neighbors(was, now) }
  } else {
    if have_all_moved(after, before) { none } else { unequal_neighbors(now, was) }
  }
}

// Each extra block could make up for one that's missing at either end.
fn has_range_risen(
  before: [ByteCount],
  after: [ByteCount],
  lost: [ByteCount],
  gained: [ByteCount],
) -> Bool {
  (some(least), some(most)) = (lost.min(), gained.max()) else panic("sizes were lost and gained")
  before.count(size => size < least) + after.count(size => size > most)
    <= (after.size - before.size).abs()
}

// Whether `more` has all of `fewer`, once those are moved so that the smallest or the largest
// agree. One extra block can't be at both ends.
fn have_all_moved(fewer: [ByteCount], more: [ByteCount]) -> Bool {
  var was = copy fewer, now = copy more
  was.sort_by_int(size => size)
  now.sort_by_int(size => size)
  [now[0] - was[0], now[now.size - 1] - was[was.size - 1]].any(amount => {
    var found = 0
    for size in now {
      found += Int(found < was.size and size - was[found] == amount)
    }

    found == was.size
  })
}

fn odd_blocks(sizes: [ByteCount], changed: Set<ByteCount>) -> List<Odd> {
  var blocks = List<Odd>()
  for at, size in sizes {
    if changed.has(size) { blocks.push(Odd { place: at - blocks.size, size }) }
  }

  blocks
}

// Pairs each of `fewer` in turn with the nearest of `more`, and lists the sizes of the pairs that
// differ. The blocks that it passes over are the extra ones.
fn unequal_neighbors(fewer: [Odd], more: [Odd]) -> List<ByteCount> {
  var sizes = List<ByteCount>(), passed = 0
  for at, block in fewer {
    while passed < more.size - fewer.size
        and block.prefers(more[at + passed + 1], more[at + passed]) {
      passed += 1
    }

    neighbor = more[at + passed]
    if neighbor.size != block.size { sizes.extend([block.size, neighbor.size]) }
  }

  sizes
}

fn Odd.prefers(self, next: Odd, first: Odd) -> Bool {
  if first.place < @place { return next.place - @place <= @place - first.place }
  next.place == first.place and (next.size - @size).abs() < (first.size - @size).abs()
}
