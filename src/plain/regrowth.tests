// A buffer that's reallocated once more than in the other build ends in a block with no partner. To
// its owner it's the same buffer, only larger, so that block takes over its forerunner's partner.
import ./matching { Matching, Side }
import ./trace { BlockId }

pub fn follow_regrown_blocks(edit matching: Matching) {
  for (own, other) in regrown(matching.after, matching.before) { matching.relink(other, own) }
  for (own, other) in regrown(matching.before, matching.after) { matching.relink(own, other) }
}

// Returns pairs of an unmatched block at this side's peak, and a block at the other's.
fn regrown(side: Side, other: Side) -> List<(BlockId, BlockId)> {
  var pairs = List<(BlockId, BlockId)>()
  var is_followed = List.filled(side.trace.blocks.size, false)  // Keeps the work linear.
  for first in 0..side.trace.blocks.size {
    partner = side.partner(first) else continue
    if not other.trace.is_at_peak(partner) { continue }

    var id = BlockId(first)
    while not side.trace.is_at_peak(id) {
      id = replacement(side, id) else break
      if replace(edit is_followed[id], true) { break }
      if side.trace.is_at_peak(id) { pairs.push((id, partner)) }
    }
  }

  pairs
}

// Returns the block that's allocated straight after this one is freed, if it's unmatched and from
// the same call path. It has to be from the same buffer too, unless neither was reallocated.
fn replacement(side: Side, id: BlockId) -> BlockId? {
  block = side.trace.blocks[id]
  next = try side.trace.blocks.get(block.freed)
  are_alone = side.trace.steps(id).size == 1 and side.trace.steps(block.freed).size == 1
  if next.buffer != block.buffer and not are_alone { return none }
  if next.path == block.path and not side.is_matched(block.freed) { block.freed } else { none }
}
