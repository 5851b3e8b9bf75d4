// Finds the blocks that can be recognized by their size.
//
// Order alone pairs the wrong blocks when threads race, or when one is inserted among others. So
// there, a size that a call path asks for equally often in both traces is a landmark. But if a call
// path has both gained and lost sizes, some blocks were resized, and equal sizes may be chance. It
// then only has landmarks if those blocks are few.
import splitmix
import ./resizing { resized_sizes }
import ./trace { Block, PathId, Trace }

pub type Landmarks {
  added: Map<(PathId, Int), Int>,  // How many more blocks the new trace has, by call path and size.
  paths: List<PathFacts>,
}

data PathFacts {
  has_gained: Bool = false,
  has_lost: Bool = false,
  has_threads: Bool = false,
  added_buffers: Int = 0,
  resized_sizes: Set<Int>? = none,  // If it has landmarks though some blocks were resized.
}

// The traces have to share their paths.
pub fn Landmarks.new(before: Trace, after: Trace) -> Landmarks {
  var landmarks = Landmarks { added: Map(), paths: List.filled(before.paths.size, PathFacts {}) }
  landmarks.count(before, -1)
  landmarks.count(after, 1)
  var paths = take landmarks.paths
  for (path, _), count in landmarks.added {
    if count > 0 { paths[path].has_gained = true }
    if count < 0 { paths[path].has_lost = true }
  }

  (old_sizes, new_sizes) = (before.sizes_by_path(), after.sizes_by_path())
  for path, edit facts in paths {
    if facts.has_gained and facts.has_lost and (facts.has_threads or facts.added_buffers != 0) {
      facts.resized_sizes = resized_sizes(old_sizes[path], new_sizes[path])
    }
  }

  Landmarks { added: take landmarks.added, paths }
}

fn Landmarks.count(edit self, trace: Trace, sign: Int) {
  var last_thread = List<u32?>.filled(@paths.size, none)
  for id, block in trace.blocks {
    if block.buffer == id { @paths[block.path].added_buffers += sign }
    @added.get_or_insert((block.path, block.size), 0) += sign
    if last_thread[block.path] is some(thread) and thread != block.thread {
      @paths[block.path].has_threads = true
    }

    last_thread[block.path] = block.thread
  }
}

// Returns a hash of a landmark's call path and size, or 0 for any other block. Two hashes that
// collide only leave their blocks to be paired by order.
pub fn Landmarks.signature(self, block: Block) -> u32 {
  facts = @paths[block.path]
  is_order_in_doubt = facts.has_threads or facts.has_gained or facts.has_lost
  is_resized = facts.has_gained and facts.has_lost
  is_landmark = if facts.resized_sizes is some(sizes) {
    not sizes.has(block.size)
  } else {
    is_order_in_doubt and not is_resized and @added[(block.path, block.size)] == 0
  }

  if not is_landmark { return 0 }

  u32.wrap(splitmix.mix(splitmix.mix(u64(block.path) + 1) +% u64(block.size)))
}

pub fn Landmarks.has_few_resized(self, path: PathId) -> Bool {
  @paths[path].resized_sizes is not none
}

// A buffer's is the sum of its steps', if the order of its call path's buffers is in doubt.
pub fn Landmarks.buffer_signature(self, trace: Trace, id: Int) -> u32 {
  facts = @paths[trace.blocks[id].path]
  if not facts.has_threads and facts.added_buffers == 0 { return 0 }

  u32.wrap(trace.steps(id).sum(step => Int(@signature(trace.blocks[step]))))
}
