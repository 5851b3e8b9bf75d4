// Finds the blocks that can be recognized by their size.
//
// Order alone pairs the wrong blocks when threads race, or when one is inserted among others. So
// there, a size that a call path asks for equally often in both traces is a landmark. But if a call
// path has both gained and lost sizes, some blocks were resized, and equal sizes may be chance. It
// then only has landmarks if resizing.stet finds that those blocks are few.
import splitmix
import ./size_changes { SizeChange }
import ./trace { BlockId, ByteCount, PathId, Trace }

pub type Landmarks {
  paths: List<PathFacts>,

  // The sizes that aren't landmarks, of a call path that has some. The smaller ones have a bit.
  changed_bits: List<u64> = [],
  changed_others: Set<(PathId, Int)> = Set(),
}

// Whether a call path has the same sizes in both traces, and starts the same number of buffers.
pub type Likeness =
  | same  // It does, in the same order, and on one thread in each.
  | same_on_threads  // It does, in the same order, but either trace has it on several threads.
  | reordered_on_threads  // Likewise, but in another order.
  | nearly_same  // It doesn't, but just a few of its blocks were resized, and it has landmarks.
  | changed

data PathFacts {
  seed: u64,
  likeness: Likeness,
  mask: u32 = 0,  // All ones if the path has landmarks.
  has_exceptions: Bool = false,
  has_steps: Bool = false,  // Whether any of its buffers has more than one.
  is_racing: Bool = false,  // Whether either trace has it on several threads.
  has_same_count: Bool,     // Of buffers.
  first_word: Size = 0,     // In changed_bits.
  word_count: u16 = 0,
}

// Whether no buffer can have raced or been inserted.
inline fn PathFacts.is_in_order(self) -> Bool { @has_same_count and not @is_racing }

// The traces have to share their paths.
pub fn Landmarks.new(before: Trace, after: Trace) -> Landmarks {
  (old_counts, new_counts) = (before.buffer_counts(), after.buffer_counts())
  (old_paths, new_paths) = (before.paths_with_steps(), after.paths_with_steps())
  var landmarks = Landmarks {
    paths: List.filled_by(before.paths.size, path => PathFacts {
      seed: splitmix.mix(u64(path) + 1),
      likeness: if old_counts[path] == new_counts[path] { :same } else { :changed },
      has_steps: old_paths.has(path) or new_paths.has(path),
      has_same_count: old_counts[path] == new_counts[path],
    }),
  }

  landmarks.note_races(before)
  landmarks.note_races(after)
  for (path, change) in size_changes.by_path(before, after) { landmarks.note_change(path, change) }

  landmarks
}

// A call path with two sites in a trace is on two threads.
fn Landmarks.note_races(edit self, trace: Trace) {
  var is_seen = List.filled(@paths.size, false)
  for site in trace.sites {
    if replace(edit is_seen[site.path], true) {
      edit facts = @paths[site.path]
      facts.mask = u32.max_value()
      facts.is_racing = true
      if facts.likeness is :same { facts.likeness = :same_on_threads }
    }
  }
}

fn Landmarks.note_change(edit self, path: PathId, change: SizeChange) {
  edit facts = @paths[path]
  is_race = change is :reordered and facts.likeness is :same_on_threads
  facts.likeness = if is_race { :reordered_on_threads } else { :changed }
  match change {
    :reordered => {}
    :some_sizes(sizes) => @note_exceptions(path, sizes)
    :few_resized(sizes) if not facts.is_in_order() => {
      facts.likeness = :nearly_same
      @note_exceptions(path, sizes)
    }
    :few_resized(_) | :resized => facts.mask = 0
  }
}

fn Landmarks.note_exceptions(edit self, path: PathId, sizes: [ByteCount]) {
  edit facts = @paths[path]

  // The bits never take much more room than a list of the sizes would.
  words = min(min((sizes.max() else 0) / 64 + 1, 16 * sizes.size), 1024)
  facts.mask = u32.max_value()
  facts.has_exceptions = true
  facts.first_word = @changed_bits.size
  facts.word_count = u16(words)
  @changed_bits.grow_by(words, 0)
  for size in sizes {
    if size / 64 < words {
      @changed_bits[facts.first_word + size / 64] |= u64(1) << (size % 64)
    } else {
      @changed_others.add((path, size))
    }
  }
}

pub inline fn Landmarks.likeness(self, path: PathId) -> Likeness { @paths[path].likeness }

pub fn Landmarks.has_other_count_on_one_thread(self, path: PathId) -> Bool {
  not (@paths[path].has_same_count or @paths[path].is_racing)
}

// Whether a buffer's counterpart has to have the same sizes, and may be anywhere in the order.
pub inline fn Landmarks.is_matched_by_size(self, path: PathId) -> Bool {
  @likeness(path) is :same_on_threads | :reordered_on_threads
}

// Returns a hash of a landmark's call path and size, or 0 for any other block. Two hashes that
// collide only leave their blocks to be paired by order.
pub inline fn Landmarks.signature(self, path: PathId, size: Int) -> u32 {
  facts = @paths[path]
  if facts.has_exceptions and @is_changed(path, size) { return 0 }
  u32.wrap(splitmix.mix(facts.seed +% u64(size))) & facts.mask
}

// Returns the sum of a buffer's steps' signatures, given its first. Where no buffer can have raced
// or been inserted, it's 0, since a change of steps could make one look like another.
pub inline fn Landmarks.of_buffer(self, trace: Trace, first: BlockId, path: PathId) -> u32 {
  if @paths[path].has_steps {
    @of_steps(trace, first, path)
  } else {
    @signature(path, trace.size(first))
  }
}

fn Landmarks.of_steps(self, trace: Trace, first: BlockId, path: PathId) -> u32 {
  if @paths[path].is_in_order() { return 0 }

  var sum: u32 = 0
  trace.each_step(first, id => { sum +%= @signature(path, trace.size(id)) })
  sum
}

fn Landmarks.is_changed(self, path: PathId, size: Int) -> Bool {
  facts = @paths[path]
  if size / 64 >= facts.word_count { return @changed_others.has((path, size)) }
  (@changed_bits[facts.first_word + size / 64] >> (size % 64)) & 1 == 1
}
