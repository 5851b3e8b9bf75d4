// Decides which blocks to match.
//
// Both traces are folded into loops, and their rounds are paired, whichever threads ran them. The
// bodies of each pair are aligned in the same way. What's left over at each level is matched by
// call path and order, so a block's partner comes from the innermost pair of rounds that has one to
// spare. A level takes a few passes and sorts of its allocations, and none is compared with all the
// others.
//
// A buffer's first step stands for it until the end, when its steps get its counterpart's.
import ./landmarks { Landmarks }
import ./loops { Folder, Round, Allocation }
import ./matching { Matching, Side }
import ./pairing { pair_up }
import ./regrowth { follow_regrown_blocks }
import ./trace { BlockId, Trace }
import ./unchanged { drifting_paths, rematch_unchanged, unlink_misfits }

// Each level is another pass over the allocations. Loops that nest deeper are matched by order
// alone.
const max_loop_depth = 16

pub fn align(take before: Trace, take after: Trace) -> Matching {
  unchanged = before.paths.filter(path => {
    (some(was), some(now)) = (growth(before, path), growth(after, path)) else return false
    has_other_count = before.buffers.size != after.buffers.size
      or was.count(step => step.is_reallocated) != now.count(step => step.is_reallocated)
    has_other_count and are_same_steps(was, now)
  })

  split_buffers(edit before, unchanged)
  split_buffers(edit after, unchanged)
  var matching = Matching(before, after)
  landmarks = Landmarks(matching.before.trace, matching.after.trace)
  old_threads = allocations_by_thread(matching.before.trace, matching.after.trace, landmarks)
  new_threads = allocations_by_thread(matching.after.trace, matching.before.trace, landmarks)
  var aligner = Aligner { folder: Folder(matching.paths().size), matching }
  aligner.align_threads(
    old_threads.map(thread => thread[..]),
    new_threads.map(thread => thread[..]),
    landmarks,
  )
  match_steps(edit aligner.matching, landmarks)
  follow_regrown_blocks(edit aligner.matching)
  aligner.matching
}

// `freed` is how many blocks its call path has allocated by then.
data Growth { size: Int, freed: Int, is_reallocated: Bool }

// If a call path has just one thread, this lists its blocks.
fn growth(trace: Trace, path: Str) -> List<Growth>? {
  path_id = try trace.paths.find_where(other => other == path)
  ids = List.filled_by(trace.blocks.size, id => id).filter(id => trace.blocks[id].path == path_id)
  if Set.of(ids.map(id => trace.blocks[id].thread)).size != 1 { return none }

  ids.map(id => Growth {
    size: trace.blocks[id].size,
    freed: ids.partition_point(other => other < trace.blocks[id].freed),
    is_reallocated: trace.steps(id).last() != BlockId(id),
  })
}

fn are_same_steps(before: [Growth], after: [Growth]) -> Bool {
  if before.size != after.size { return false }
  for at, was in before {
    now = after[at]
    if was.size != now.size { return false }
    if (was.is_reallocated or now.is_reallocated) and was.freed != now.freed { return false }
  }

  true
}

// Makes each block of these call paths a buffer of its own.
fn split_buffers(edit trace: Trace, paths: [Text]) {
  is_split = trace.paths.map(path => paths.has(path))
  for id, edit block in trace.blocks {
    if is_split[block.path] {
      block.buffer = BlockId(id)
      trace.buffers[BlockId(id)] = [BlockId(id)]
    }
  }
}

fn match_steps(edit matching: Matching, landmarks: Landmarks) {
  for first in matching.before.trace.buffers.keys() {
    counterpart = matching.before.partner(first) else continue
    if matching.before.trace.step_sizes(first) != matching.after.trace.step_sizes(counterpart) {
      matching.reshaped_paths.add(matching.before.trace.blocks[first].path)
    }

    var old_steps = List<BlockId>(), new_steps = List<BlockId>()
    pair_up(
      buffer_steps(matching.before.trace, first, landmarks),
      buffer_steps(matching.after.trace, counterpart, landmarks),
      step => step,
      (a, b) => {
        old_steps.push(a.block)
        new_steps.push(b.block)
      },
    )

    // The steps that got a partner are matched in order.
    matching.unlink(first)
    new_steps.sort()
    for at, step in old_steps.sorted() { matching.link(step, new_steps[at]) }
  }
}

fn buffer_steps(trace: Trace, id: BlockId, landmarks: Landmarks) -> List<Allocation> {
  trace.steps(id).map(block => Allocation {
    block,
    path: trace.blocks[block].path,
    signature: landmarks.signature(trace.blocks[block]),
  })
}

// Leaves out the call paths that the other trace lacks, since their blocks can't be matched.
fn allocations_by_thread(
  trace: Trace,
  other: Trace,
  landmarks: Landmarks,
) -> List<List<Allocation>> {
  other_counts = other.block_counts()
  var threads = List.filled(trace.thread_count, List<Allocation>())
  for id, block in trace.blocks {
    if other_counts[block.path] > 0 and block.buffer == id {
      signature = landmarks.buffer_signature(trace, id)
      threads[block.thread].push(Allocation { block: BlockId(id), path: block.path, signature })
    }
  }

  loops.join_successive_threads(threads)
}

type Aligner { matching: Matching, folder: Folder }

fn Aligner.align_threads(
  edit self,
  before: [[Allocation]],
  after: [[Allocation]],
  landmarks: Landmarks,
) {
  @folder.find_loops(before, after)
  @pair_rounds(before, after, 1)
  mended = rematch_unchanged(edit @matching)
  unlink_misfits(edit @matching, landmarks)
  @pair_leftovers(before, after)
  @matching.untimed_paths = drifting_paths(@matching, mended)
}

// Pairs the rounds of the loops that were just found.
fn Aligner.pair_rounds(edit self, before: [[Allocation]], after: [[Allocation]], depth: Int) {
  old_rounds = @folder.rounds(before)
  new_rounds = @folder.rounds(after)
  pair_up(old_rounds, new_rounds, round => round.head, (a, b) => @align_rounds(a, b, depth))
}

fn Aligner.align_rounds(edit self, old_round: Round, new_round: Round, depth: Int) {
  @matching.link(old_round.head.block, new_round.head.block)
  before = old_round.body
  after = new_round.body
  if before.is_empty() or after.is_empty() { return }

  // Most rounds are the same in both builds.
  if have_same_paths(before, after) {
    for position, allocation in before { @matching.link(allocation.block, after[position].block) }
    return
  }

  if depth < max_loop_depth {
    @folder.find_loops([before], [after])
    @pair_rounds([before], [after], depth + 1)
  }

  @pair_leftovers([before], [after])
}

fn have_same_paths(before: [Allocation], after: [Allocation]) -> Bool {
  if before.size != after.size { return false }
  for position, allocation in before {
    if allocation.path != after[position].path { return false }
  }

  true
}

fn Aligner.pair_leftovers(edit self, before: [[Allocation]], after: [[Allocation]]) {
  old_allocations = unmatched_allocations(@matching.before, before)
  new_allocations = unmatched_allocations(@matching.after, after)
  pair_up(
    old_allocations,
    new_allocations,
    allocation => allocation,
    (a, b) => @matching.link(a.block, b.block),
  )
}

// Returns them in the order that they were allocated.
fn unmatched_allocations(side: Side, threads: [[Allocation]]) -> List<Allocation> {
  var unmatched = List<Allocation>()
  for allocations in threads {
    for allocation in allocations {
      if not side.is_matched(allocation.block) { unmatched.push(allocation) }
    }
  }

  if threads.size > 1 { unmatched.sort_by_int(allocation => allocation.block) }
  unmatched
}
