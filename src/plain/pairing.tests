// Pairs the items of two lists by a key, without comparing every item with every other.
import ./loops { Allocation }

// Pairs items of the same call path in order: first those whose signatures agree, and then the
// rest. Both lists have to be in the order of their allocations.
pub fn pair_up<T: Copy>(
  take before: List<T>,
  take after: List<T>,
  allocation_of: fn(T) -> Allocation,
  on_pair: fn(T, T),
) {
  pair_by_key(edit before, edit after, item => path_and_signature(allocation_of(item)), on_pair)
  if before.is_empty() or after.is_empty() { return }

  before.sort_by_int(item => allocation_of(item).block)
  after.sort_by_int(item => allocation_of(item).block)
  pair_by_key(edit before, edit after, item => allocation_of(item).path, on_pair)
}

fn path_and_signature(allocation: Allocation) -> Int {
  Int.wrap((u64(allocation.path) << 32) | u64(allocation.signature))
}

// Pairs the first item that has a given key in `before` with the first in `after`, the second with
// the second, and so on. The items that are left over stay in their lists, sorted by key.
fn pair_by_key<T: Copy>(
  edit before: List<T>,
  edit after: List<T>,
  key: fn(T) -> Int,
  on_pair: fn(T, T),
) {
  if before.is_empty() or after.is_empty() { return }

  before.sort_by_int(key)
  after.sort_by_int(key)
  var i = 0, j = 0, kept_before = 0, kept_after = 0
  while i < before.size and j < after.size {
    if key(before[i]) < key(after[j]) {
      before[kept_before] = before[i]
      kept_before += 1
      i += 1
    } else if key(after[j]) < key(before[i]) {
      after[kept_after] = after[j]
      kept_after += 1
      j += 1
    } else {
      on_pair(before[i], after[j])
      i += 1
      j += 1
    }
  }

  before.remove_range(kept_before, i)
  after.remove_range(kept_after, j)
}
