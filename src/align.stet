// Decides which blocks to match.
//
// Both traces are folded into loops, and their rounds are paired, whichever threads ran them. The
// bodies of each pair are aligned in the same way. What's left over at each level is matched by
// call path and order, so a block's partner comes from the innermost pair of rounds that has one to
// spare. A level takes a few passes and sorts of its steps, and no step is compared with all the
// others.
import ./loops { Folder, Round, Step }
import ./matching { Matching, Side }
import ./pairing { pair_by_key }
import ./trace { BlockId, Trace }

// Each level is another pass over the steps. Loops that nest deeper are matched by order alone.
const max_loop_depth = 16

pub fn align(take before: Trace, take after: Trace) -> Matching {
  var matching = Matching(before, after)
  old_steps = steps_by_thread(matching.before.trace, matching.after.trace)
  new_steps = steps_by_thread(matching.after.trace, matching.before.trace)
  var aligner = Aligner { folder: Folder(matching.paths().size), matching }
  aligner.align_threads(old_steps.map(steps => steps[..]), new_steps.map(steps => steps[..]))
  aligner.matching
}

// Leaves out the call paths that the other trace lacks, since their blocks can't be matched.
fn steps_by_thread(trace: Trace, other: Trace) -> List<List<Step>> {
  other_counts = other.block_counts()
  var threads = List.filled(trace.thread_count, List<Step>())
  for id, block in trace.blocks {
    if other_counts[block.path] > 0 {
      threads[block.thread].push(Step { block: BlockId(id), path: block.path })
    }
  }

  loops.join_successive_threads(threads)
}

type Aligner { matching: Matching, folder: Folder }

fn Aligner.align_threads(edit self, before: [[Step]], after: [[Step]]) {
  @folder.find_loops(before, after)
  @pair_rounds(before, after, 1)
  @pair_leftovers(before, after)
}

// Pairs the rounds of the loops that were just found.
fn Aligner.pair_rounds(edit self, before: [[Step]], after: [[Step]], depth: Int) {
  var old_rounds = @folder.rounds(before), new_rounds = @folder.rounds(after)
  pair_by_key(
    edit old_rounds,
    edit new_rounds,
    round => round.head.path,
    (a, b) => {
      @matching.link(a.head.block, b.head.block)
      @align_bodies(a.body, b.body, depth)
    },
  )
}

fn Aligner.align_bodies(edit self, before: [Step], after: [Step], depth: Int) {
  if before.is_empty() or after.is_empty() { return }

  // Most rounds are the same in both builds.
  if have_same_paths(before, after) {
    for position, step in before { @matching.link(step.block, after[position].block) }
    return
  }

  if depth < max_loop_depth {
    @folder.find_loops([before], [after])
    @pair_rounds([before], [after], depth + 1)
  }

  @pair_leftovers([before], [after])
}

fn have_same_paths(before: [Step], after: [Step]) -> Bool {
  if before.size != after.size { return false }
  for position, step in before {
    if step.path != after[position].path { return false }
  }

  true
}

fn Aligner.pair_leftovers(edit self, before: [[Step]], after: [[Step]]) {
  var old_steps = unmatched_steps(@matching.before, before)
  var new_steps = unmatched_steps(@matching.after, after)
  pair_by_key(
    edit old_steps,
    edit new_steps,
    step => step.path,
    (a, b) => @matching.link(a.block, b.block),
  )
}

// Returns them in the order that they were allocated.
fn unmatched_steps(side: Side, threads: [[Step]]) -> List<Step> {
  var unmatched = List<Step>()
  for steps in threads {
    for step in steps {
      if not side.is_matched(step.block) { unmatched.push(step) }
    }
  }

  if threads.size > 1 { unmatched.sort_by_int(step => step.block) }
  unmatched
}
