// Decides which blocks to match.
//
// Both traces are folded into loops, and their rounds are paired, whichever threads ran them. The
// bodies of each pair are aligned in the same way. What's left over at each level is matched by
// call path and order, so a block's partner comes from the innermost pair of rounds that has one to
// spare. A level takes a few passes and sorts of its steps, and no step is compared with all the
// others.
import ./landmarks { Landmarks }
import ./loops { Folder, Round, Step }
import ./matching { Matching }
import ./pairing { pair_up }
import ./regrowth { follow_regrown_blocks }
import ./trace { BlockId, Trace }

// Each level is another pass over the steps. Loops that nest deeper are matched by order alone.
const max_loop_depth = 16

pub fn align(take before: Trace, take after: Trace) -> Matching {
  var matching = Matching(before, after)
  landmarks = Landmarks(matching.before, matching.after)
  old_steps = steps_by_thread(matching.before, matching.after, landmarks)
  new_steps = steps_by_thread(matching.after, matching.before, landmarks)
  var aligner = Aligner { folder: Folder(matching.paths().size), matching }
  aligner.align_threads(old_steps.map(steps => steps[..]), new_steps.map(steps => steps[..]))
  follow_regrown_blocks(edit aligner.matching)
  aligner.matching
}

// Leaves out the call paths that the other trace lacks, since their blocks can't be matched.
fn steps_by_thread(trace: Trace, other: Trace, landmarks: Landmarks) -> List<List<Step>> {
  other_counts = other.block_counts()
  var threads = List.filled(trace.thread_count, List<Step>())
  for id in 0..trace.block_count() {
    if other_counts[trace.path(id)] > 0 {
      signature = landmarks.signature(trace.path(id), trace.size(id))
      threads[trace.thread(id)].push(Step { block: BlockId(id), path: trace.path(id), signature })
    }
  }

  loops.join_successive_threads(threads)
}

type Aligner { matching: Matching, folder: Folder }

fn Aligner.align_threads(edit self, before: [[Step]], after: [[Step]]) {
  @folder.find_loops(before, after)
  @pair_rounds(before, after, 1)
  @pair_leftovers(before, after)
}

// Pairs the rounds of the loops that were just found.
fn Aligner.pair_rounds(edit self, before: [[Step]], after: [[Step]], depth: Int) {
  old_rounds = @folder.rounds(before)
  new_rounds = @folder.rounds(after)
  pair_up(old_rounds, new_rounds, round => round.head, (a, b) => @align_rounds(a, b, depth))
}

fn Aligner.align_rounds(edit self, old_round: Round, new_round: Round, depth: Int) {
  @matching.link(old_round.head.block, new_round.head.block)
  before = old_round.body
  after = new_round.body
  if before.is_empty() or after.is_empty() { return }

  // Most rounds are the same in both builds.
  if have_same_paths(before, after) {
    for position, step in before { @matching.link(step.block, after[position].block) }
    return
  }

  if depth < max_loop_depth {
    @folder.find_loops([before], [after])
    @pair_rounds([before], [after], depth + 1)
  }

  @pair_leftovers([before], [after])
}

fn have_same_paths(before: [Step], after: [Step]) -> Bool {
  if before.size != after.size { return false }
  for position, step in before {
    if step.path != after[position].path { return false }
  }

  true
}

fn Aligner.pair_leftovers(edit self, before: [[Step]], after: [[Step]]) {
  old_steps = unmatched_steps(before, id => @matching.partner(id) is not none)
  new_steps = unmatched_steps(after, id => @matching.taken.has(id))
  pair_up(old_steps, new_steps, step => step, (a, b) => @matching.link(a.block, b.block))
}

// Returns them in the order that they were allocated.
fn unmatched_steps(threads: [[Step]], is_matched: fn(BlockId) -> Bool) -> List<Step> {
  var unmatched = List<Step>()
  for steps in threads {
    for step in steps {
      if not is_matched(step.block) { unmatched.push(step) }
    }
  }

  if threads.size > 1 { unmatched.sort_by_int(step => step.block) }
  unmatched
}
