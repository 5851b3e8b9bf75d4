// Finds the blocks that are at their peak because of a leak.
//
// Ticks can make a leak look young, if its thread ran later. But where both builds peak at the same
// point of the job, it's enough that the other had freed the block by then.
import ./lifetimes { Timeline }
import ./matching { Matching }
import ./trace { BlockId, PathId, Trace, never_freed }

pub type Leaks {
  // Whether both builds peak at their last blocks, or at a matched pair.
  pub readonly do_peaks_agree: Bool,

  // The call path and size of each leak and its partner. Any block that looks like one may have
  // been given the other's partner.
  looks: Set<(PathId, Int)> = Set(),
}

pub fn Leaks.new(matching: Matching, old_times: Timeline, new_times: Timeline) -> Leaks {
  (before, after) = (matching.before, matching.after)
  (was, now) = (before.usage.peak, after.usage.peak)
  are_last = was == before.block_count() and now == after.block_count()
  are_matched = was > 0 and now > 0 and matching.partners[was - 1] == now - 1
  var leaks = Leaks { do_peaks_agree: are_last or are_matched }
  if not leaks.do_peaks_agree { return leaks }

  for id in 0..before.block_count() {
    partner = matching.partner(id) else continue
    if (before.usage.freed[id] == never_freed) == (after.usage.freed[partner] == never_freed) {
      continue
    }

    // One of the two may just have been reallocated.
    if min(old_times.last_free(before, BlockId(id)), new_times.last_free(after, partner))
        != never_freed {
      leaks.looks.add((before.path(id), before.size(id)))
      leaks.looks.add((before.path(id), after.size(partner)))
    }
  }

  leaks
}

// Whether one build never frees a block, and the other frees its partner before its peak.
pub spec fn is_leak(trace: Trace, id: BlockId, other: Trace, partner: BlockId) -> Bool {
  trace.usage.freed.get(id) == never_freed
    and other.usage.freed.get(partner) is some(point)
    and point < other.usage.peak
}

// Whether a block that's at its peak is there because it leaked, or one that looks like it did. The
// peak may find a leaked buffer at any of its steps.
pub fn Leaks.explain(
  self,
  trace: Trace,
  times: Timeline,
  id: BlockId,
  other_trace: Trace,
  other: Timeline,
  partner: BlockId,
) -> Bool {
  claim if @do_peaks_agree and is_leak(trace, id, other_trace, partner) { result }

  if not @do_peaks_agree { return false }

  // The block itself is tested first, so that the claim doesn't depend on how buffers are found.
  other_peak = other_trace.usage.peak
  if trace.usage.freed[id] == never_freed and other_trace.usage.freed[partner] < other_peak {
    return true
  }

  other.last_free(other_trace, partner) < other_peak
    and (times.last_free(trace, id) == never_freed or @looks.has((trace.path(id), trace.size(id))))
}
