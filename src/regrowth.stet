// A buffer that's reallocated once more than in the other build ends in a block with no partner. To
// its owner it's the same buffer, only larger, so that block takes over its forerunner's partner.
import ./matching { Matching, Side }
import ./trace { BlockId }

pub fn follow_regrown_blocks(edit matching: Matching) {
  for (own, other) in regrown(matching.after, matching.before) { matching.relink(other, own) }
  for (own, other) in regrown(matching.before, matching.after) { matching.relink(own, other) }
}

// Returns pairs of an unmatched block at this side's peak, and a block at the other's.
fn regrown(side: Side, other: Side) -> List<(BlockId, BlockId)> {
  var pairs = List<(BlockId, BlockId)>()
  var is_followed = List.filled(side.trace.block_count(), false)  // Keeps the work linear.
  for first in 0..side.trace.block_count() {
    partner = side.partner(first) else continue
    if not other.trace.is_at_peak(partner) { continue }

    var id = BlockId(first)
    while not side.trace.is_at_peak(id) {
      id = replacement(side, id) else break
      if replace(edit is_followed[id], true) { break }
      if side.trace.is_at_peak(id) { pairs.push((id, partner)) }
    }
  }

  pairs
}

// Returns the block that's allocated straight after this one is freed, if it's unmatched and from
// the same call path.
fn replacement(side: Side, id: BlockId) -> BlockId? {
  next = side.trace.freed[id]
  if next >= side.trace.block_count() or side.is_matched(next) { return none }
  if side.trace.path(next) == side.trace.path(id) { next } else { none }
}
