// Folds the repeated stretches of a thread's allocations into loops.
//
// A loop's head is a call path that comes up again, and each of its blocks starts a round. Rounds
// needn't be alike, so a loop with branches or inner loops still folds. Each call folds only the
// outermost loops, and the inner ones are found by folding the body of a round. A round lasts until
// the next head of any loop, so a loop's last round includes what follows it.
import ./trace { BlockId, PathId }

// The first block of a buffer, which stands for all of it. A slice of these is always from one
// lane, and in order. Its signature is 0 unless it's a landmark.
pub data Allocation { block: BlockId, path: PathId, signature: u32 = 0, is_linked: Bool = false }

// Scratch space for each call path. A mark is the number of the fold that set it, so that no fold
// has to clear the table, and its cost depends only on its own allocations.
data Marks {
  seen: [Int; 2] = [0, 0],  // On each side.
  in_loop: Int = 0,
  head: Int = 0,
  last_position: [u32; 2] = [0, 0],
}

pub type Folder { marks: List<Marks>, fold_number: Int = 0 }

pub fn Folder.new(path_count: Size) -> Folder {
  Folder { marks: List.filled(path_count, Marks {}) }
}

pub inline fn Folder.is_head(self, path: PathId) -> Bool { @marks[path].head == @fold_number }

// Chooses heads for both traces' threads together, so that all are cut into rounds at the same call
// paths, even where a loop ran just once on one side or on one thread. Each call path has to be in
// both traces. The longest threads should go first, since one that holds a single round would take
// an inner loop for the outer one.
pub fn Folder.find_outer_loops(edit self, threads: [[Allocation]]) {
  @fold_number += 1
  for allocations in threads {
    @note(allocations, 0)
    @note(allocations, 1)
    _ = @mark_heads(allocations, 0)
  }
}

// Does the same for the bodies of two rounds, and returns whether there's any loop.
pub inline fn Folder.find_inner_loops(
  edit self,
  before: [Allocation],
  after: [Allocation],
) -> Bool {
  @fold_number += 1
  @note(before, 0)
  @note(after, 1)
  if goes_first(after, before) {
    @mark_heads(after, 1) | @mark_heads(before, 0)
  } else {
    @mark_heads(before, 0) | @mark_heads(after, 1)
  }
}

// A tie goes by call path, so that the loops don't depend on which trace is the old one.
pub fn goes_first(a: [Allocation], b: [Allocation]) -> Bool {
  if a.size != b.size { return a.size > b.size }
  for position, allocation in a {
    if allocation.path != b[position].path { return allocation.path < b[position].path }
  }

  false
}

inline fn Folder.note(edit self, allocations: [Allocation], side: Int) {
  fold = @fold_number
  for position, allocation in allocations {
    edit marks = @marks[allocation.path]
    marks.seen[side] = fold
    marks.last_position[side] = u32(position)
  }
}

// Returns whether it found a head.
inline fn Folder.mark_heads(edit self, allocations: [Allocation], side: Int) -> Bool {
  fold = @fold_number

  // A loop goes on for as long as any of the call paths in it will come up again.
  var loop_end = 0, has_head = false
  for position, allocation in allocations {
    edit marks = @marks[allocation.path]
    if marks.seen[1 - side] != fold { continue }

    last = Int(marks.last_position[side])
    if position < loop_end {
      marks.in_loop = fold
    } else if last > position and marks.in_loop != fold {
      marks.head = fold
      has_head = true
    }

    loop_end = max(loop_end, last + 1)
  }

  has_head
}
