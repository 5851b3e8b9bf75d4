// One run's blocks, with their addresses left behind.

pub type BlockId = u32  // A block's position in the order of allocation.
pub type PathId = u32
pub type ThreadId = u32
pub type ByteCount = Int where it >= 0

pub const no_block: BlockId = 0xffff_ffff  // A trace long enough to use this id is refused.

// A point in a trace, given as the number of blocks that have been allocated so far.
pub type Point = u32

// This is later than any real point.
pub const never_freed: Point = 0xffff_ffff

pub data Block { size: ByteCount, path: PathId, thread: ThreadId, freed: Point = never_freed }

pub data Trace {
  blocks: List<Block> = [],
  paths: List<Text> = [],  // Indexed by PathId.
  thread_count: Size = 0,
  peak: Point = 0,  // Just after the allocation that first reached the highest use.
  unknown_frees: Size = 0,
}

pub fn Trace.is_at_peak(self, id: Int) -> Bool { id < @peak <= @blocks[id].freed }

// The bytes that the first `count` blocks hold at the peak.
pub spec fn Trace.peak_bytes_of_first(self, count: Int) -> Int {
  if count <= 0 or count > @blocks.size { return 0 }
  last = @blocks[count - 1]
  @peak_bytes_of_first(count - 1) + if count <= @peak <= last.freed { last.size } else { 0 }
}

pub fn Trace.peak_bytes(self) -> Int {
  claim result == @peak_bytes_of_first(@blocks.size)

  var total = 0
  for id, block in @blocks {
    if @is_at_peak(id) { total += block.size }
  }

  total
}

// Returns the number of blocks for each PathId.
pub fn Trace.block_counts(self) -> List<Int> {
  var counts = List.filled(@paths.size, 0)
  for block in @blocks { counts[block.path] += 1 }
  counts
}

// Gives both traces the same sorted list of call paths, so that their PathIds can be compared.
pub fn share_paths(edit before: Trace, edit after: Trace) {
  var paths = (before.paths + after.paths).sorted()
  paths.dedup()
  before.renumber_paths(paths)
  after.renumber_paths(paths)
}

fn Trace.renumber_paths(edit self, sorted_paths: [Text]) {
  new_ids = @paths.map(path => PathId(sorted_paths.partition_point(other => other < path)))
  for edit block in @blocks { block.path = new_ids[block.path] }
  @paths = sorted_paths
}
