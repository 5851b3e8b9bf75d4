// What the account has to say, in terms of the blocks alone. Only claims use this, and it shares no
// code with the tallies.
part proofs/shares

import ./matching { Matching }
import ./trace { BlockId, PathId, Trace, no_block }
import ./usage

// A part of the difference between the two peaks.
pub type Share =
  | whole
  | unmatched(PathId)  // The call path's blocks that have no partner.
  | resized(PathId)    // The bytes that its matched blocks have beyond their partners' sizes.
  | common(PathId)     // The rest of its matched blocks.

// What an old block and its partner, if it has one, add to a share.
pub spec fn Share.of_old_block(
  self,
  before: Trace,
  after: Trace,
  id: Int,
  partner: BlockId,
) -> Int {
  opaque

  was = before.held(id)
  own = before.path_of(id)
  if partner == no_block {
    return if self is :whole or (self is :unmatched(path) and own == path) { -was } else { 0 }
  }

  now = after.held(partner)
  common = min(before.usage.sizes.at(id), after.usage.sizes.at(partner))
  match self {
    :whole => now - was
    :resized(path) if own == path => max(now - common, 0) - max(was - common, 0)
    :common(path) if own == path => min(now, common) - min(was, common)
    else => 0
  }
}

// What a new block adds to a share, unless it's counted with its partner.
pub spec fn Share.of_new_block(self, matching: Matching, id: Int) -> Int {
  opaque

  if not (0 <= id < matching.after.block_count()) { return 0 }

  is_own = self is :whole or (self is :unmatched(path) and matching.after.path_of(id) == path)
  if is_own and not matching.taken.has(id) { matching.after.held(id) } else { 0 }
}

pub spec fn Share.of_old_blocks(
  self,
  before: Trace,
  after: Trace,
  partners: [BlockId],
  count: Int,
) -> Int {
  range_list(0, count).sum(id => @of_old_block(before, after, id, partners.get(id) else no_block))
}

pub spec fn Share.of_new_blocks(self, matching: Matching, count: Int) -> Int {
  range_list(0, count).sum(id => @of_new_block(matching, id))
}

// The share's bytes among the first so many blocks of each trace.
pub spec fn Share.of_first(self, matching: Matching, old_count: Int, new_count: Int) -> Int {
  opaque

  @of_old_blocks(matching.before, matching.after, matching.partners, old_count)
    + @of_new_blocks(matching, new_count)
}

pub spec fn Share.bytes(self, matching: Matching) -> Int {
  @of_first(matching, matching.before.block_count(), matching.after.block_count())
}

// Each byte at either peak is counted just once.
pub proof fn the_whole_is_the_difference(matching: Matching) {
  claim Share.whole.bytes(matching)
    == matching.after.usage.peak_bytes - matching.before.usage.peak_bytes

  (before, after, partners) = (matching.before, matching.after, matching.partners)
  old_blocks_and_partners(before, after, partners, partners.size)
  partners_are_counted_once(after, partners)
  new_blocks_without_partners(matching, after.block_count())
  unfold Share.whole.of_first(matching, before.block_count(), after.block_count())
  unfold usage.held_at(before.usage.sizes, before.usage.freed, before.usage.peak)
  unfold usage.held_at(after.usage.sizes, after.usage.freed, after.usage.peak)
}
