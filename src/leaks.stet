// Finds what lifetimes.stet has to know about the whole job before it can blame a block as a leak.
import ./matching { Matching }
import ./timeline { TimedTrace }
import ./trace { BlockId, PathId, Trace, never_freed }

pub type Leaks {
  // Whether both builds peak at their last blocks, or at a matched pair.
  pub readonly do_peaks_agree: Bool,

  // The call path and size of each leak and its partner. Any block that looks like one may have
  // been given the other's partner.
  looks: Set<(PathId, Int)> = Set(),
}

pub fn Leaks.new(matching: Matching, old_side: TimedTrace, new_side: TimedTrace) -> Leaks {
  (before, after) = (matching.before, matching.after)
  (was, now) = (before.usage.peak, after.usage.peak)
  are_last = was == before.block_count() and now == after.block_count()
  are_matched = was > 0 and now > 0 and matching.partners[was - 1] == now - 1
  var leaks = Leaks { do_peaks_agree: are_last or are_matched }
  if not leaks.do_peaks_agree { return leaks }

  for id in 0..before.block_count() {
    partner = matching.partner(id) else continue
    if (before.usage.freed[id] == never_freed) == (after.usage.freed[partner] == never_freed) {
      continue
    }

    // One of the two may just have been reallocated.
    if min(old_side.last_free(BlockId(id)), new_side.last_free(partner)) != never_freed {
      leaks.looks.add((before.path(id), before.size(id)))
      leaks.looks.add((before.path(id), after.size(partner)))
    }
  }

  leaks
}

pub fn Leaks.has_look_alike(self, path: PathId, size: Int) -> Bool { @looks.has((path, size)) }

// Whether one build never frees a block, and the other frees its partner before its peak.
pub spec fn is_leak(trace: Trace, id: BlockId, other: Trace, partner: BlockId) -> Bool {
  trace.usage.freed.get(id) == never_freed
    and other.usage.freed.get(partner) is some(point)
    and point < other.usage.peak
}
