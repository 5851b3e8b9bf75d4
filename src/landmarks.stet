// Finds the blocks that can be recognized by their size.
//
// Order alone pairs the wrong blocks when threads race, or when one is inserted among others. So
// there, a size that a call path asks for equally often in both traces is a landmark. But if a call
// path has both gained and lost sizes, its blocks were resized, and equal sizes may be chance.
import splitmix
import ./trace { PathId, Trace }

pub type Landmarks {
  added: Map<(PathId, Int), Int>,  // How many more blocks the new trace has, by call path and size.
  paths: List<PathFacts>,
}

data PathFacts { has_gained: Bool = false, has_lost: Bool = false, has_threads: Bool = false }

// The traces have to share their paths.
pub fn Landmarks.new(before: Trace, after: Trace) -> Landmarks {
  var landmarks = Landmarks { added: Map(), paths: List.filled(before.paths.size, PathFacts {}) }
  landmarks.count(before, -1)
  landmarks.count(after, 1)
  var paths = take landmarks.paths
  for (path, _), count in landmarks.added {
    if count > 0 { paths[path].has_gained = true }
    if count < 0 { paths[path].has_lost = true }
  }

  Landmarks { added: take landmarks.added, paths }
}

fn Landmarks.count(edit self, trace: Trace, sign: Int) {
  var last_thread = List<u32?>.filled(@paths.size, none)
  for id in 0..trace.block_count() {
    (path, size, own_thread) = (trace.path(id), trace.size(id), trace.thread(id))
    @added.get_or_insert((path, size), 0) += sign
    if last_thread[path] is some(thread) and thread != own_thread {
      @paths[path].has_threads = true
    }

    last_thread[path] = own_thread
  }
}

// Returns a hash of a landmark's call path and size, or 0 for any other block. Two hashes that
// collide only leave their blocks to be paired by order.
pub fn Landmarks.signature(self, path: PathId, size: Int) -> u32 {
  facts = @paths[path]
  is_order_in_doubt = facts.has_threads or facts.has_gained or facts.has_lost
  is_resized = facts.has_gained and facts.has_lost
  if is_resized or not is_order_in_doubt or @added[(path, size)] != 0 { return 0 }

  u32.wrap(splitmix.mix(splitmix.mix(u64(path) + 1) +% u64(size)))
}
