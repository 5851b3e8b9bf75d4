// One run's blocks, with their addresses left behind.

pub type BlockId = u32  // A block's position in the order of allocation.
pub type PathId = u32
pub type ThreadId = u32
pub type ByteCount = Int where it >= 0

// A point in a trace, given as the number of blocks that have been allocated so far.
pub type Point = u32

// This is later than any real point.
pub const never_freed: Point = 0xffff_ffff

pub data Block {
  size: ByteCount,
  path: PathId,
  thread: ThreadId,
  buffer: BlockId,  // The first step of its buffer, which is often the block itself.
  freed: Point = never_freed,
}

pub data Trace {
  blocks: List<Block> = [],

  // A buffer is a block and the reallocs that follow from it at the same call path. This has the
  // steps of each, by its first.
  buffers: Map<BlockId, List<BlockId>> = Map(),

  paths: List<Text> = [],  // Indexed by PathId.
  thread_count: Size = 0,
  peak: Point = 0,  // Just after the allocation that first reached the highest use.
  unknown_frees: Size = 0,
  failed_allocations: Size = 0,
}

pub fn Trace.is_at_peak(self, id: Int) -> Bool { id < @peak <= @blocks[id].freed }

// Returns all the steps of the buffer that a block is in.
pub fn Trace.steps(self, id: Int) -> [BlockId] { @buffers[@blocks[id].buffer] }

pub fn Trace.step_sizes(self, id: Int) -> List<Int> { @steps(id).map(step => @blocks[step].size) }

pub fn Trace.peak_bytes(self) -> Int {
  var total = 0
  for id, block in @blocks {
    if @is_at_peak(id) { total += block.size }
  }

  total
}

// Returns the number of blocks for each PathId.
pub fn Trace.block_counts(self) -> List<Int> {
  var counts = List.filled(@paths.size, 0)
  for block in @blocks { counts[block.path] += 1 }
  counts
}

pub fn Trace.sizes_by_path(self) -> List<List<Int>> {
  var sizes = List.filled(@paths.size, List<Int>())
  for block in @blocks { sizes[block.path].push(block.size) }
  sizes
}

// Gives both traces the same sorted list of call paths, so that their PathIds can be compared.
pub fn share_paths(edit before: Trace, edit after: Trace) {
  var paths = (before.paths + after.paths).sorted()
  paths.dedup()
  before.renumber_paths(paths)
  after.renumber_paths(paths)
}

fn Trace.renumber_paths(edit self, sorted_paths: [Text]) {
  new_ids = @paths.map(path => PathId(sorted_paths.partition_point(other => other < path)))
  for edit block in @blocks { block.path = new_ids[block.path] }
  @paths = sorted_paths
}
