// A buffer that's reallocated once more than in the other build ends in a block with no partner. To
// its owner it's the same buffer, only larger, so that block takes over its forerunner's partner.
import bitset { BitSet }
import ./matching { Matching }
import ./trace { BlockId, Trace, no_block }

// A matched block that isn't at its peak, though its partner is at the other's.
data Forerunner { id: BlockId, partner: BlockId }

pub fn follow_regrown_blocks(edit matching: Matching, part_size: Size) {
  // A pair has a forerunner on at most one side, so the two traces can't interfere.
  (old_starts, new_starts) = forerunners(matching, part_size)
  old_ends = regrown(matching.before, old_starts, id => matching.partners[id] != no_block)
  new_ends = regrown(matching.after, new_starts, id => matching.taken.has(id))
  for (start, end) in old_ends {
    matching.unlink(start.id)
    matching.link(end, start.partner)
  }

  for (start, end) in new_ends {
    matching.unlink(start.partner)
    matching.link(start.partner, end)
  }
}

// Returns those of the old trace and of the new one, each in order.
fn forerunners(matching: Matching, part_size: Size) -> (List<Forerunner>, List<Forerunner>) {
  (old_counts, new_counts) = (matching.before.block_counts(), matching.after.block_counts())
  has_leftovers = matching.before.sites.map(site => {
    old_counts[site.path] != new_counts[site.path] or matching.reshaped_paths.has(site.path)
  })

  parts = matching.before.map_parts(part_size, (from, to) => {
    forerunners_in(matching.before, matching.after, matching.partners, has_leftovers, from, to)
  })

  new_starts = parts.flat_map(part => part.1)
  (parts.flat_map(part => part.0), new_starts.sorted_by(start => start.id))
}

fn forerunners_in(
  before: Trace,
  after: Trace,
  partners: [BlockId],
  has_leftovers: [Bool],  // For each of the old trace's sites, whether its call path may have any.
  from: Size,
  to: Size,
) -> (List<Forerunner>, List<Forerunner>) {
  var old_starts = List<Forerunner>(), new_starts = List<Forerunner>()
  for id in from..to {
    if not has_leftovers[before.site_ids.get(id)] { continue }

    partner = partners[id]
    if partner == no_block or before.is_at_peak(id) == after.is_at_peak(partner) { continue }

    if after.is_at_peak(partner) {
      if replacement(before, id) is not none {
        old_starts.push(Forerunner { id: BlockId(id), partner })
      }
    } else if replacement(after, partner) is not none {
      new_starts.push(Forerunner { id: partner, partner: BlockId(id) })
    }
  }

  (old_starts, new_starts)
}

// Returns the forerunners that lead through unmatched blocks to one at the peak, each with that
// one.
fn regrown(
  trace: Trace,
  starts: [Forerunner],
  is_matched: fn(BlockId) -> Bool,
) -> List<(Forerunner, BlockId)> {
  var ends = List<(Forerunner, BlockId)>()
  var followed = BitSet()  // Keeps the work linear.
  for start in starts {
    var id = start.id
    while not trace.is_at_peak(id) {
      id = replacement(trace, id) else break
      if is_matched(id) or not followed.add(id) { break }
      if trace.is_at_peak(id) { ends.push((start, id)) }
    }
  }

  ends
}

// Returns a buffer's next step. For code that doesn't use realloc, it returns the block that's
// allocated straight after this one is freed, if it's from the same call path.
fn replacement(trace: Trace, id: Int) -> BlockId? {
  next = trace.usage.freed[id]
  if trace.earlier_steps.has(id) { return next }
  if not trace.is_replaced(id) { return none }
  if trace.has_other_steps(id) or trace.has_other_steps(next) { none } else { next }
}
