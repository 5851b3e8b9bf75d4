// Finds the sizes that a call path asks for more often in one trace than in the other.
//
// Each trace's sizes are first put in order of call path. One path's can then be counted in a small
// table that's indexed by size, with no hashing.
import parallel
import ./resizing { resized_sizes }
import ./trace { ByteCount, PathId, Trace }

pub type SizeChange =
  | unshared                      // Only one trace has the call path.
  | same                          // Both have the same sizes in the same order.
  | reordered                     // Each size is equally common in both traces.
  | some_sizes(List<ByteCount>)   // All but these are, and one trace has more of each.
  | few_resized(List<ByteCount>)  // Just a few blocks were resized, from and to these.
  | resized                       // So many were that equal sizes may be chance.

// The sizes that can't be landmarks, of a call path whose other sizes can.
pub fn SizeChange.exceptions(self) -> [ByteCount] {
  if self is :some_sizes(sizes) | :few_resized(sizes) { sizes } else { [] }
}

// A size that's too large for the table.
const large = 0xffff

data LargeSize { path: PathId, size: ByteCount }

type Grouped {
  sizes: List<u16>,
  ends: List<u32>,               // Where each path's sizes end.
  large_sizes: List<LargeSize>,  // In order of path too.
}

simd fn Grouped.new(trace: Trace) -> Grouped {
  var cursors = List<u32>(), total: u32 = 0
  for count in trace.block_counts() {
    cursors.push(total)
    total += u32(count)
  }

  var sizes = List.filled(total, u16(0)), large_sizes = List<LargeSize>()
  site_paths = trace.sites.map(site => site.path)
  for id, size in trace.usage.sizes.narrow {
    path = site_paths[trace.site_ids.get(id)]
    sizes[cursors[path]] = size
    cursors[path] += 1
    if size == large { large_sizes.push(LargeSize { path, size: trace.size(id) }) }
  }

  large_sizes.sort_by_int(item => item.path)
  Grouped { sizes, ends: cursors, large_sizes }
}

fn Grouped.sizes_of(self, path: Int) -> [u16] {
  @sizes[(if path == 0 { 0 } else { @ends[path - 1] })..@ends[path]]
}

fn Grouped.large_sizes_of(self, path: Int) -> [LargeSize] {
  rest = @large_sizes[@large_sizes.partition_point(item => item.path < path)..]
  rest[..rest.partition_point(item => item.path == path)]
}

// Returns a call path's sizes in order, with the large ones in their places.
fn Grouped.all_sizes_of(self, path: Int) -> List<ByteCount> {
  large_sizes = @large_sizes_of(path)
  var sizes = List<ByteCount>(), large_count = 0
  for size in @sizes_of(path) {
    sizes.push(if size == large { large_sizes[large_count].size } else { Int(size) })
    large_count += Int(size == large)
  }

  sizes
}

// Returns the change for each PathId. The traces have to share their paths.
pub fn compare_sizes(before: Trace, after: Trace) -> List<SizeChange> {
  (old_sizes, new_sizes) = parallel.both_complete(() => Grouped(before), () => Grouped(after))
  part_count = (before.block_count() / 100_000).clamp(1, 32)
  parts = parallel.filled_by(part_count, part => {
    var changes = List<SizeChange>(), table = List<Int>()
    for path in part..before.paths.size by part_count {
      changes.push(compare(old_sizes, new_sizes, PathId(path), edit table))
    }

    changes
  })

  List.filled_by(before.paths.size, path => parts[path % part_count][path / part_count])
}

// `table` is scratch space, and is all zeros before and after.
simd fn compare(
  before: Grouped,
  after: Grouped,
  path: PathId,
  edit table: List<Int>,
) -> SizeChange {
  (old_sizes, new_sizes) = (before.sizes_of(path), after.sizes_of(path))
  if old_sizes.is_empty() or new_sizes.is_empty() { return :unshared }
  if old_sizes == new_sizes and before.large_sizes_of(path) == after.large_sizes_of(path) {
    return :same
  }

  var largest: u16 = 0
  for size in old_sizes { largest = max(largest, size) }
  for size in new_sizes { largest = max(largest, size) }
  table.grow_to(Int(largest) + 1, 0)
  for size in old_sizes { table[size] -= 1 }
  for size in new_sizes { table[size] += 1 }

  var found = Found {}
  if largest == large {
    table[large] = 0
    var added = Map<Int, Int>()
    for item in before.large_sizes_of(path) { added.get_or_insert(item.size, 0) -= 1 }
    for item in after.large_sizes_of(path) { added.get_or_insert(item.size, 0) += 1 }
    for size, count in added { found.note(size, count) }
  }

  if largest < old_sizes.size + new_sizes.size {
    for size in 0..=Int(largest) { found.note(size, replace(edit table[size], 0)) }
  } else {
    for size in old_sizes { found.note(size, replace(edit table[size], 0)) }
    for size in new_sizes { found.note(size, replace(edit table[size], 0)) }
  }

  if found.gained.is_empty() and found.lost.is_empty() { return :reordered }
  if found.gained.is_empty() or found.lost.is_empty() {
    return :some_sizes(found.gained + found.lost)
  }

  // This is often enough to tell, without another look at the blocks.
  if not resizing.are_few(found.blocks, old_sizes.size + new_sizes.size) { return :resized }

  sizes =
    resized_sizes(before.all_sizes_of(path), after.all_sizes_of(path), found.lost, found.gained)
  if sizes is some(few) { :few_resized(few) } else { :resized }
}

// The sizes that are more common in the new trace or in the old, and by how many blocks in all.
type Found { gained: List<ByteCount> = [], lost: List<ByteCount> = [], blocks: Int = 0 }

inline fn Found.note(edit self, size: ByteCount, added: Int) {
  if added == 0 { return }
  if added > 0 { @gained.push(size) } else { @lost.push(size) }
  @blocks += added.abs()
}
