// Gives a signature to each block that can be recognized by its size. path_changes.stet says which
// call paths have such landmarks, and this module makes them quick to look up.
import splitmix
import ./matching { Matching }
import ./path_changes { PathChange }
import ./trace { BlockId, ByteCount, PathId, Trace }

pub type Landmarks {
  paths: List<Lookup> = [],

  // The sizes that aren't landmarks, of a call path that has some. The smaller ones have a bit.
  changed_bits: List<u64> = [],
  changed_others: Set<(PathId, Int)> = Set(),
}

// What it takes to work out one call path's signatures.
data Lookup {
  seed: u64,
  mask: u32,  // All ones if the path has landmarks, which saves a branch for each block.
  marks_buffers: Bool,
  has_steps: Bool,   // Whether any of its buffers has more than one.
  first_word: Size,  // In changed_bits.
  word_count: u16,   // This is 0 just if all its sizes are landmarks, or none is.
}

pub fn Landmarks.new(matching: Matching, changes: [PathChange]) -> Landmarks {
  paths_with_steps = matching.paths_with_steps()
  var landmarks = Landmarks {}
  for path, change in changes {
    matched_by = change.matched_by()
    first_word = landmarks.changed_bits.size
    if matched_by.marks_steps {
      landmarks.add_changed(PathId(path), change.sizes.exceptions())
    }

    landmarks.paths.push(Lookup {
      seed: splitmix.mix(u64(path) + 1),
      mask: if matched_by.marks_steps { u32.max_value() } else { 0 },
      marks_buffers: matched_by.marks_buffers,
      has_steps: paths_with_steps.has(path),
      first_word,
      word_count: u16(landmarks.changed_bits.size - first_word),
    })
  }

  landmarks
}

fn Landmarks.add_changed(edit self, path: PathId, sizes: [ByteCount]) {
  largest = sizes.max() else return

  // The bits never take much more room than a list of the sizes would.
  words = min(min(largest / 64 + 1, 16 * sizes.size), 1024)
  first_word = @changed_bits.size
  @changed_bits.grow_by(words, 0)
  for size in sizes {
    if size / 64 < words {
      @changed_bits[first_word + size / 64] |= u64(1) << (size % 64)
    } else {
      @changed_others.add((path, size))
    }
  }
}

// Returns a hash of a landmark's call path and size, or 0 for any other block. Two hashes that
// collide only leave their blocks to be paired by order.
pub inline fn Landmarks.signature(self, path: PathId, size: Int) -> u32 {
  lookup = @paths[path]
  if lookup.word_count > 0 and @is_changed(path, size) { return 0 }
  u32.wrap(splitmix.mix(lookup.seed +% u64(size))) & lookup.mask
}

// Returns the sum of a buffer's steps' signatures, given its first. It's 0 if landmarks don't
// tell its call path's buffers apart.
pub inline fn Landmarks.of_buffer(self, trace: Trace, first: BlockId, path: PathId) -> u32 {
  if @paths[path].has_steps {
    @of_steps(trace, first, path)
  } else {
    @signature(path, trace.size(first))
  }
}

fn Landmarks.of_steps(self, trace: Trace, first: BlockId, path: PathId) -> u32 {
  if not @paths[path].marks_buffers { return 0 }

  var sum: u32 = 0
  trace.each_step(first, id => { sum +%= @signature(path, trace.size(id)) })
  sum
}

fn Landmarks.is_changed(self, path: PathId, size: Int) -> Bool {
  lookup = @paths[path]
  if size / 64 >= lookup.word_count { return @changed_others.has((path, size)) }
  (@changed_bits[lookup.first_word + size / 64] >> (size % 64)) & 1 == 1
}
