// Keeps the loops from giving wrong partners to a call path that changed little or not at all.
//
// Rounds stop lining up when a loop changes shape, or when other threads run it. So this overrules
// the pairs that can't be right. It runs while only the first step of each buffer is linked.
import bitset { BitSet }
import parallel
import ./landmarks { Landmarks }
import ./matching { Link, Matching }
import ./path_changes { PathChange }
import ./trace { BlockId, Trace }

// Matches in order each call path that's the same on one thread. Returns those that had any wrong
// partner.
pub fn link_in_order(edit matching: Matching, changes: [PathChange]) -> BitSet {
  paths = matching.before.paths_where(path => changes[path].matched_by() is :order)
  (old_buffers, new_buffers) = parallel.both_complete(
    () => matching.before.list_by_path(matching.before.buffers_of(paths)),
    () => matching.after.list_by_path(matching.after.buffers_of(paths)),
  )

  var links = List<Link>(), mended = BitSet()
  for path, firsts in old_buffers {
    for at, first in firsts {
      if matching.partners[first] == new_buffers[path][at] { continue }

      if matching.partner(first) is not none { mended.add(path) }
      matching.unlink(first)
      links.push(Link { before: first, after: new_buffers[path][at] })
    }
  }

  matching.link_all(links)
  mended
}

// Where order is in doubt, this unlinks the buffers that leftovers.stet has to match again by size.
pub fn unlink_misfits(
  edit matching: Matching,
  changes: [PathChange],
  landmarks: Landmarks,
  part_size: Size,
) {
  unequal = unequal_pairs(matching, changes, part_size)
  var spoiled = BitSet()  // The call paths where the rounds can't be trusted.
  for id in unequal {
    path = matching.before.path(id)
    may_be_resized = changes[path].matched_by() is :checked_landmarks
      and landmarks.of_buffer(matching.before, id, path)
        == landmarks.of_buffer(matching.after, matching.partners[id], path)
    if not may_be_resized { spoiled.add(path) }
  }

  for id in unequal {
    if spoiled.has(matching.before.path(id)) { matching.unlink(id) }
  }

  // Their pairs of equal size are in doubt too, and an order that both traces share is more use.
  in_order = spoiled.list().filter(path => changes[path].sizes is :same)
  for id in matching.before.blocks_of(BitSet.of(in_order)).iter() { matching.unlink(BlockId(id)) }
}

// Returns the old buffers whose counterparts have other sizes, though sizes should decide.
fn unequal_pairs(matching: Matching, changes: [PathChange], part_size: Size) -> List<BlockId> {
  is_wanted = matching.before.sites.map(site => {
    changes[site.path].matched_by() is :exact_sizes | :checked_landmarks
  })

  parts = matching.before.map_parts(part_size, (from, to) => {
    var found = List<BlockId>()
    for id in from..to {
      if not is_wanted[matching.before.site_ids.get(id)] { continue }

      partner = matching.partner(id) else continue
      if not have_same_sizes(matching.before, BlockId(id), matching.after, partner) {
        found.push(BlockId(id))
      }
    }

    found
  })

  parts.flatten()
}

inline fn have_same_sizes(before: Trace, first: BlockId, after: Trace, partner: BlockId) -> Bool {
  var was = first, now = partner
  while before.size(was) == after.size(now) {
    (goes_on, other_goes_on) = (before.earlier_steps.has(was), after.earlier_steps.has(now))
    if not (goes_on and other_goes_on) { return goes_on == other_goes_on }
    (was, now) = (before.usage.freed[was], after.usage.freed[now])
  }

  false
}
