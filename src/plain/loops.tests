// Folds the repeated stretches of a thread's allocations into loops.
//
// A loop's head is a call path that comes up again, and each of its blocks starts a round. Rounds
// needn't be alike, so a loop with branches or inner loops still folds. Each call folds only the
// outermost loops, and the inner ones are found by folding the body of a round.
import ./trace { BlockId, PathId }

// One allocation. A slice of allocations is always from one thread, and in order.
// Its signature is 0 unless it's a landmark.
pub data Allocation { block: BlockId, path: PathId, signature: u32 = 0 }

// A round lasts until the next head of any loop, so a loop's last round includes what follows it.
// The head's signature is the sum of the whole round's.
pub data Round { head: Allocation, body: [Allocation] }

// A job that starts a thread for each round has no loop on any one of them. So this appends each
// thread to an earlier one that began at the same call path and has already finished, if there is
// one.
pub fn join_successive_threads(take threads: List<List<Allocation>>) -> List<List<Allocation>> {
  threads.retain(allocations => not allocations.is_empty())
  threads.sort_by_int(allocations => allocations[0].block)
  var joined = List<List<Allocation>>(), endings = Map<PathId, Heap<Ending>>()
  for allocations in take threads {
    edit candidates = endings.get_or_insert(allocations[0].path, Heap<Ending>())
    last_block = allocations[allocations.size - 1].block
    if candidates.peek() is some(earliest) and earliest.block < allocations[0].block {
      joined[earliest.thread].append(allocations)
      candidates.replace_first(Ending { block: last_block, thread: earliest.thread }, is_earlier)
    } else {
      candidates.push(Ending { block: last_block, thread: joined.size }, is_earlier)
      joined.push(allocations)
    }
  }

  joined
}

data Ending { block: BlockId, thread: Size }

fn is_earlier(a: Ending, b: Ending) -> Bool { a.block < b.block }

// Scratch space for each call path. A mark is the number of the fold that set it, so that no fold
// has to clear the table, and its cost depends only on its own allocations.
data Marks {
  in_before: Int = 0,
  in_after: Int = 0,
  in_loop: Int = 0,
  head: Int = 0,
  last_position: Size = 0,
}

pub type Folder { marks: List<Marks>, fold_number: Int = 0 }

pub fn Folder.new(path_count: Size) -> Folder {
  Folder { marks: List.filled(path_count, Marks {}) }
}

// Chooses heads for the two sides together, so that both are cut into rounds at the same call
// paths, even where a loop ran just once on one side or on one thread.
pub fn Folder.find_loops(edit self, before: [[Allocation]], after: [[Allocation]]) {
  @fold_number += 1
  for allocations in before {
    for allocation in allocations { @marks[allocation.path].in_before = @fold_number }
  }

  for allocations in after {
    for allocation in allocations { @marks[allocation.path].in_after = @fold_number }
  }

  // The longest go first. One that holds a single round would take an inner loop for the outer one.
  var threads = before + after
  threads.sort_with(goes_first)
  for allocations in threads { @mark_heads(allocations) }
}

// A tie goes by call path, so that the loops don't depend on which trace is the old one.
fn goes_first(a: [Allocation], b: [Allocation]) -> Bool {
  if a.size != b.size { return a.size > b.size }
  for position, allocation in a {
    if allocation.path != b[position].path { return allocation.path < b[position].path }
  }

  false
}

fn Folder.mark_heads(edit self, allocations: [Allocation]) {
  for position, allocation in allocations { @marks[allocation.path].last_position = position }

  // A loop goes on for as long as any of the call paths in it will come up again.
  var loop_end = 0
  for position, allocation in allocations {
    edit marks = @marks[allocation.path]
    if marks.in_before != @fold_number or marks.in_after != @fold_number { continue }

    if position < loop_end {
      marks.in_loop = @fold_number
    } else if marks.last_position > position and marks.in_loop != @fold_number {
      marks.head = @fold_number
    }

    loop_end = max(loop_end, marks.last_position + 1)
  }
}

// Cuts the allocations at the heads that were last found, and returns the rounds in the order that
// they began. Allocations before a thread's first head are in no round.
pub fn Folder.rounds(self, threads: [[Allocation]]) -> List<Round> {
  from threads

  var rounds = List<Round>()
  for allocations in threads {
    var start = @next_head(allocations, 0)
    while start < allocations.size {
      end = @next_head(allocations, start + 1)
      var round = Round { head: allocations[start], body: allocations[start + 1..end] }
      for allocation in round.body {
        round.head.signature = round.head.signature +% allocation.signature
      }

      rounds.push(round)
      start = end
    }
  }

  if threads.size > 1 { rounds.sort_by_int(round => round.head.block) }
  rounds
}

fn Folder.next_head(self, allocations: [Allocation], from: Size) -> Size {
  var position = from
  while position < allocations.size and @marks[allocations[position].path].head != @fold_number {
    position += 1
  }

  position
}
