// One run's blocks, with their addresses left behind. A block usually takes 8 bytes.
import bitset { BitSet }
import parallel
import ./packed { Packed }
import ./usage { Usage }

pub type BlockId = u32  // A block's position in the order of allocation.
pub type PathId = u32
pub type ThreadId = u32
pub type ByteCount = Int where it >= 0

pub const no_block: BlockId = 0xffff_ffff  // A trace long enough to use this id is refused.

// A point in a trace, given as the number of blocks that have been allocated so far.
pub type Point = u32

// This is later than any real point.
pub const never_freed: Point = 0xffff_ffff

// The blocks that one thread allocates from one call path. Much of what the alignment needs to know
// about a trace can be read from these, without a pass over the blocks.
pub data Site {
  path: PathId,
  thread: ThreadId,
  count: u32,
  first: BlockId,
  last: BlockId,
  later_steps: u32 = 0,  // How many of its blocks carry on a buffer, and don't start one.
}

pub data Trace {
  usage: Usage = Usage(),
  site_ids: Packed<u16> = Packed.new(),  // Indexed by BlockId.
  sites: List<Site> = [],                // In the order of their first blocks.
  paths: List<Text> = [],                // Indexed by PathId.
  thread_count: Size = 0,
  unknown_frees: Size = 0,
  failed_allocations: Size = 0,

  // A buffer is a block and the reallocs that follow from it at the same call path. Those blocks
  // are its steps. Most buffers have just one, which is in neither set.
  earlier_steps: BitSet = BitSet(),  // All but each buffer's last.
  later_steps: BitSet = BitSet(),    // All but its first.
}

pub fn Trace.block_count(self) -> Size { @usage.freed.size }

pub inline fn Trace.size(self, id: Int) -> Int { @usage.sizes.get(id) }

pub inline fn Trace.path(self, id: Int) -> PathId { @sites[@site_ids.get(id)].path }

pub inline fn Trace.thread(self, id: Int) -> ThreadId { @sites[@site_ids.get(id)].thread }

pub inline fn Trace.is_at_peak(self, id: Int) -> Bool {
  (id < @usage.peak) & (@usage.peak <= @usage.freed[id])
}

pub inline fn Trace.has_other_steps(self, id: Int) -> Bool {
  @earlier_steps.has(id) or @later_steps.has(id)
}

// Whether the next allocation after a block is freed is from its call path, as in a realloc.
pub inline fn Trace.is_replaced(self, id: Int) -> Bool {
  next = @usage.freed[id]
  next < @block_count() and @path(next) == @path(id)
}

// Visits a buffer's steps in order, given its first.
pub inline fn Trace.each_step(self, first: BlockId, visit: fn(BlockId)) {
  var id = first
  loop {
    visit(id)
    if not @earlier_steps.has(id) { return }
    id = @usage.freed[id]  // A realloc frees one block just as it allocates the next.
  }
}

pub inline fn Trace.prefetch(self, id: BlockId) {
  @usage.sizes.narrow.prefetch(id)
  @site_ids.narrow.prefetch(id)
  @usage.freed.prefetch(id)
}

// The bytes that a block holds at the peak.
pub spec fn Trace.held(self, id: Int) -> Int {
  usage.block_held_at(@usage.sizes, @usage.freed, id, @usage.peak)
}

// What `path` returns, in a form that can't panic.
pub spec fn Trace.path_of(self, id: Int) -> PathId? {
  if 0 <= id < @site_ids.narrow.size { @sites.get(@site_ids.at(id))?.path } else { none }
}

// Cuts the blocks into parts of `part_size`, and has `work` do each one's `from..to` on any core.
// Returns the results in order.
pub inline fn Trace.map_parts<T>(self, part_size: Size, work: pure fn(Size, Size) -> T) -> List<T> {
  count = @block_count()
  parallel.filled_by(count.ceil_div(part_size), part => {
    work(part * part_size, min((part + 1) * part_size, count))
  })
}

// Returns the number of blocks for each PathId.
pub fn Trace.block_counts(self) -> List<Int> {
  var counts = List.filled(@paths.size, 0)
  for site in @sites { counts[site.path] += site.count }
  counts
}

// Returns the number of buffers for each PathId.
pub fn Trace.buffer_counts(self) -> List<Int> {
  var counts = @block_counts()
  for site in @sites { counts[site.path] -= site.later_steps }
  counts
}

// Returns the PathIds that pass a test.
pub inline fn Trace.paths_where(self, is_wanted: fn(PathId) -> Bool) -> BitSet {
  var paths = BitSet()
  for path in 0..@paths.size {
    if is_wanted(PathId(path)) { paths.add(path) }
  }

  paths
}

pub fn Trace.blocks_of(self, paths: BitSet) -> BitSet {
  if paths.is_empty() { return BitSet() }

  // A branch for each block would often be mispredicted.
  site_bits = @sites.map(site => u64(paths.has(site.path)))
  BitSet.of_words(parallel.filled_by(@block_count().ceil_div(64), word => {
    var bits: u64 = 0
    for bit in 0..min(64, @block_count() - 64 * word) {
      bits |= site_bits[@site_ids.get(64 * word + bit)] << bit
    }

    bits
  }))
}

// Returns the first steps of some call paths' buffers.
pub fn Trace.buffers_of(self, paths: BitSet) -> BitSet {
  var blocks = @blocks_of(paths)
  blocks.remove_all(@later_steps)
  blocks
}

// Lists some blocks in order, for each PathId.
pub simd fn Trace.list_by_path(self, blocks: BitSet) -> List<List<BlockId>> {
  var lists = List.filled(@paths.size, List<BlockId>())
  blocks.each_in(0, @block_count(), id => lists[@path(id)].push(BlockId(id)))
  lists
}

// Makes each block of some call paths a buffer of its own.
pub fn Trace.split_buffers(edit self, paths: BitSet) {
  claim every id: Int { @path_of(id) == (old self).path_of(id) }

  for edit site in @sites {
    if paths.has(site.path) { site.later_steps = 0 }
  }

  blocks = @blocks_of(paths)
  @earlier_steps.remove_all(blocks)
  @later_steps.remove_all(blocks)
}

// Returns the PathIds where some buffer has more than one step.
pub fn Trace.paths_with_steps(self) -> BitSet {
  BitSet.of(@sites.filter(site => site.later_steps > 0).map(site => Size(site.path)))
}

// Returns the PathIds that are on several threads, and so have several sites.
pub fn Trace.racing_paths(self) -> BitSet {
  var seen = BitSet(), racing = BitSet()
  for site in @sites {
    if not seen.add(site.path) { racing.add(site.path) }
  }

  racing
}

// Whether each site has the call path that it had, in words.
pub spec fn has_same_paths(was: Trace, now: Trace) -> Bool {
  now.sites.size == was.sites.size and every at, site in was.sites {
    if was.paths.get(site.path) is some(path) { now.paths.get(now.sites[at].path) == path }
  }
}

// Gives both traces the same sorted list of call paths, so that their PathIds can be compared.
pub fn share_paths(edit before: Trace, edit after: Trace) {
  // No block gets another call path, so two with the same PathId had the same text.
  claim before.paths == after.paths
  claim has_same_paths(old before, before) and has_same_paths(old after, after)
  claim identical(before.site_ids, old before.site_ids)
    and identical(after.site_ids, old after.site_ids)

  (paths, new_ids) = merged(before.paths.take(), after.paths.take())
  for edit site in before.sites { site.path = new_ids.0[site.path] }
  for edit site in after.sites { site.path = new_ids.1[site.path] }
  before.paths = paths
  after.paths = paths
}

// Returns the distinct paths in order, and where each list's paths are among them.
fn merged(
  take first: List<Text>,
  take second: List<Text>,
) -> (List<Text>, (List<PathId>, List<PathId>)) {
  claim result.1.0.size == first.size and result.1.1.size == second.size
  claim every at, path in first { result.0.get(result.1.0[at]) == path }
  claim every at, path in second { result.0.get(result.1.1[at]) == path }

  spec given = first + second
  first_count = first.size
  var all = List<(Text, Size)>()
  for at, path in take first {
    invariant all.size == at and every i, item in all { item.0 == given[i] and item.1 == i }

    all.push((path, all.size))
  }

  for at, path in take second {
    invariant all.size == first_count + at
      and every i, item in all { item.0 == given[i] and item.1 == i }

    all.push((path, all.size))
  }

  all.sort_by(item => item.0[..])
  spec sorted = all

  var paths = List<Text>(), ids = List.filled(all.size, PathId(0))
  for at, (path, origin) in take all {
    invariant every i in 0..at { paths.get(ids[sorted[i].1]) == given[sorted[i].1] }

    if paths.is_empty() or paths[paths.size - 1] != path { paths.push(path) }
    ids[origin] = PathId(paths.size - 1)
  }

  prove every i in 0..given.size { paths.get(ids[i]) == given[i] }
  second_ids = ids.split_off(first_count)
  (paths, (ids, second_ids))
}
