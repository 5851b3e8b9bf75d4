// Matches the buffers of a call path that didn't change, where the loops got them wrong.
import ./landmarks { Landmarks }
import ./matching { Matching, Side }
import ./trace { BlockId, PathId, Trace }

// What one trace allocates from one call path.
data PathBlocks { sizes: List<Int> = [], buffers: List<BlockId> = [], threads: Set<u32> = Set() }

fn path_blocks(trace: Trace) -> List<PathBlocks> {
  var all = List.filled(trace.paths.size, PathBlocks {})
  for id, block in trace.blocks {
    edit path = all[block.path]
    path.sizes.push(block.size)
    path.threads.add(block.thread)
    if block.buffer == id { path.buffers.push(BlockId(id)) }
  }

  all
}

// Returns the call paths of one thread that had any wrong partner.
pub fn rematch_unchanged(edit matching: Matching) -> Set<PathId> {
  var mended = Set<PathId>()
  new_paths = path_blocks(matching.after.trace)
  for path, was in path_blocks(matching.before.trace) {
    now = new_paths[path]
    if was.buffers.size != now.buffers.size { continue }

    if was.threads.size > 1 or now.threads.size > 1 {
      if was.sizes.sorted() == now.sizes.sorted() { rematch_by_size(edit matching, was, now) }
    } else if was.sizes == now.sizes {
      for at, first in was.buffers {
        if matching.before.partner(first) is some(partner) and partner != now.buffers[at] {
          mended.add(PathId(path))
        }
      }

      for at, first in was.buffers { matching.relink(first, now.buffers[at]) }
    }
  }

  mended
}

// Returns the call paths of one thread that are more or less frequent, and are matched out of line
// with the mended ones, if those are frequent enough to measure time without them.
pub fn drifting_paths(matching: Matching, mended: Set<PathId>) -> Set<PathId> {
  var drifting = Set<PathId>()
  old_places = places(matching.before.trace, mended)
  new_places = places(matching.after.trace, mended)
  new_paths = path_blocks(matching.after.trace)
  for path, was in path_blocks(matching.before.trace) {
    now = new_paths[path]
    if was.threads.size != 1 or now.threads.size != 1 or was.buffers.size == now.buffers.size {
      continue
    }

    fewer = if was.buffers.size < now.buffers.size {
      was.buffers.map(first => old_places[first])
    } else {
      now.buffers.map(first => new_places[first])
    }

    if fewer.is_empty() or fewer[fewer.size - 1] - fewer[0] < fewer.size - 1 { continue }

    for first in was.buffers {
      partner = matching.before.partner(first) else continue
      if old_places[first] != new_places[partner] { drifting.add(PathId(path)) }
    }
  }

  drifting
}

// For each block, how many from the mended call paths its thread has allocated so far.
fn places(trace: Trace, mended: Set<PathId>) -> List<Int> {
  var counts = Map<u32, Int>(), result = List<Int>()
  for block in trace.blocks {
    edit count = counts.get_or_insert(block.thread, 0)
    if mended.has(block.path) { count += 1 }
    result.push(count)
  }

  result
}

// Where just a few blocks were resized, each pair's landmarks have to agree. If they don't, none of
// the call path's pairs of unequal size is trusted.
pub fn unlink_misfits(edit matching: Matching, landmarks: Landmarks) {
  (before, after) = (matching.before.trace, matching.after.trace)
  for path, was in path_blocks(before) {
    if not landmarks.has_few_resized(PathId(path)) { continue }

    var unequal = List<BlockId>(), do_all_agree = true
    for first in was.buffers {
      partner = matching.before.partner(first) else continue
      if before.step_sizes(first) != after.step_sizes(partner) { unequal.push(first) }
      if landmarks.buffer_signature(before, first) != landmarks.buffer_signature(after, partner) {
        do_all_agree = false
      }
    }

    if do_all_agree { continue }
    for first in unequal { matching.unlink(first) }
  }
}

fn rematch_by_size(edit matching: Matching, was: PathBlocks, now: PathBlocks) {
  misfits = was.buffers.filter(first => {
    matching.before.partner(first) is some(partner)
      and matching.before.trace.step_sizes(first) != matching.after.trace.step_sizes(partner)
  })

  is_all_in_doubt = was.sizes == now.sizes and not misfits.is_empty()
  for first in if is_all_in_doubt { was.buffers } else { misfits } { matching.unlink(first) }

  var spare = Map<List<Int>, Deque<BlockId>>()
  for first in unmatched(matching.after, now) {
    spare.get_or_insert(matching.after.trace.step_sizes(first), Deque()).push_back(first)
  }

  for first in unmatched(matching.before, was) {
    edit alike = spare.get(matching.before.trace.step_sizes(first)) else continue
    if alike.pop_front() is some(partner) { matching.link(first, partner) }
  }

  // Any that are left were reallocated in other ways.
  rest = unmatched(matching.after, now)
  for at, first in unmatched(matching.before, was) { matching.link(first, rest[at]) }
}

fn unmatched(side: Side, path: PathBlocks) -> List<BlockId> {
  path.buffers.filter(first => not side.is_matched(first))
}
