// Splits the buffers of some call paths into single blocks, before anything is matched.
//
// Where buffers were added or removed, a realloc may be all that tells one round of a loop from the
// next, or may have become a free and an alloc. So if one thread takes just the same steps from a
// call path in both traces, by realloc or not, each step becomes a buffer of its own.
// path_changes.stet then finds that call path unchanged, and it's matched in order.
import bitset { BitSet }
import parallel
import ./matching { Matching }
import ./trace { BlockId, Trace }

pub fn split_buffers_with_same_steps(edit matching: Matching) {
  paths = candidates(matching)
  if paths.is_empty() { return }

  (before, after) = (matching.before, matching.after)
  (old_blocks, new_blocks) = parallel.both_complete(
    () => before.list_by_path(before.blocks_of(paths)),
    () => after.list_by_path(after.blocks_of(paths)),
  )

  alike = parallel.filter(paths.list(), path => {
    (was, now) = (old_blocks[path], new_blocks[path])
    follows(before, was, after, now) and follows(after, now, before, was)
  })

  if not alike.is_empty() { matching.split_buffers(BitSet.of(alike)) }
}

// Returns the call paths that may need splitting, going by their counts alone.
fn candidates(matching: Matching) -> BitSet {
  if not matching.has_steps() { return BitSet() }

  (with_steps, racing) = (matching.paths_with_steps(), matching.racing_paths())
  (old_blocks, new_blocks) = (matching.before.block_counts(), matching.after.block_counts())
  (old_buffers, new_buffers) = (matching.before.buffer_counts(), matching.after.buffer_counts())

  // Changes at two call paths can cancel in the total.
  has_other_total = old_buffers.sum() != new_buffers.sum()
  matching.before.paths_where(path => {
    with_steps.has(path)
      and not racing.has(path)
      and old_blocks[path] == new_blocks[path]
      and (has_other_total or old_buffers[path] != new_buffers[path])
  })
}

// Whether a call path's blocks in the other trace have the sizes of these, and are freed at the
// same place among them wherever these are reallocated.
fn follows(trace: Trace, blocks: [BlockId], other: Trace, others: [BlockId]) -> Bool {
  for at, id in blocks {
    if trace.size(id) != other.size(others[at]) { return false }
    if not trace.earlier_steps.has(id) { continue }

    step = trace.usage.freed[id]
    next = if blocks[at + 1] == step {
      at + 1
    } else {
      blocks.partition_point(block => block < step)
    }

    if not (others[next - 1] < other.usage.freed[others[at]] <= others[next]) { return false }
  }

  true
}
