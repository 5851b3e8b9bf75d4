// Compares the lifetimes of matched blocks.
//
// A trace has no clock, and its own count of events would be thrown off by every block that the
// other trace lacks. So time is counted in ticks, one for each allocation of a matched block, which
// both traces have the same number of.
import ./matching { Side }
import ./trace { BlockId, PathId, Trace, never_freed }

pub type Timeline {
  pub readonly side: read Side,
  ticks: List<u32>,                   // By Point.
  thread_ticks: List<List<BlockId>>,  // Each thread's matched blocks, in order.
}

pub fn Timeline.new(side: Side, untimed: Set<PathId>) -> Timeline {
  var ticks: List<u32> = [0], tick: u32 = 0
  var thread_ticks = List.filled(side.trace.thread_count, List<BlockId>())
  for id, block in side.trace.blocks {
    if side.is_matched(id) and not untimed.has(block.path) {
      tick += 1
      thread_ticks[block.thread].push(BlockId(id))
    }

    ticks.push(tick)
  }

  Timeline { side, ticks, thread_ticks }
}

// Whether a block that's at its peak is there because it lives longer than its partner: by that
// tick the partner had been freed, and had never grown as old. The second test leaves out a block
// that's just allocated and freed later as a whole, as when its thread runs later.
pub fn Timeline.outlives_at_peak(self, id: BlockId, other: Timeline, partner: BlockId) -> Bool {
  peak = Int(@ticks[@side.trace.peak])
  partner_freed = other.freed_tick(partner) else return false

  // If the call path at the peak was renamed, no tick may come between the free and the peaks.
  is_tied = partner_freed == peak and other.ticks[other.side.trace.peak] == peak
  if is_tied and @ticks[@side.trace.peak - 1] == peak {
    return not other.side.trace.is_at_peak(partner) and @outlives(id, other, partner)
  }

  partner_freed < peak and partner_freed - other.ticks[partner] < peak - @ticks[id]
}

// Whether a block is freed at a later tick than its partner, and also lives through more of its own
// thread's work. Either test alone is met by chance whenever threads interleave differently.
pub fn Timeline.outlives(self, id: BlockId, other: Timeline, partner: BlockId) -> Bool {
  partner_freed = other.freed_tick(partner) else return false
  freed = @freed_tick(id) else return true
  freed > partner_freed and @lifetime_on_thread(id) > other.lifetime_on_thread(partner)
}

fn Timeline.freed_tick(self, id: BlockId) -> Int? {
  freed = @side.trace.blocks[id].freed
  if freed == never_freed { none } else { Int(@ticks[freed]) }
}

fn Timeline.lifetime_on_thread(self, id: BlockId) -> Int {
  block = @side.trace.blocks[id]
  allocations = @thread_ticks[block.thread]
  allocations.partition_point(at => at < block.freed) - allocations.partition_point(at => at < id)
}

// Returns the call paths and sizes of the pairs in which one block is never freed, though the
// other's buffer is.
pub fn leak_looks(before: Side, after: Side) -> Set<(PathId, Int)> {
  var looks = Set<(PathId, Int)>()
  for id, was in before.trace.blocks {
    partner = before.partner(id) else continue
    now = after.trace.blocks[partner]
    if (was.freed == never_freed and not is_kept(after.trace, partner))
        or (now.freed == never_freed and not is_kept(before.trace, id)) {
      looks.extend([(was.path, was.size), (now.path, now.size)])
    }
  }

  looks
}

fn is_kept(trace: Trace, id: Int) -> Bool {
  trace.steps(id).any(step => trace.blocks[step].freed == never_freed)
}

// Whether a block's buffer is never freed, or it looks like a leak, though its partner's is freed
// before the other peak, and both builds peak at their last block or at a matched pair.
fn Views.is_leak(self, id: BlockId, other: Side, partner: BlockId) -> Bool {
  (own, theirs) = (@blocks.side.trace, other.trace)
  are_both_last = own.peak == own.blocks.size and theirs.peak == theirs.blocks.size
  are_matched = @blocks.side.partner(own.peak - 1) is some(block) and block + 1 == theirs.peak
  (are_both_last or are_matched)
    and (is_kept(own, id) or @leak_looks.has((own.blocks[id].path, own.blocks[id].size)))
    and theirs.steps(partner).all(step => theirs.blocks[step].freed < theirs.peak)
}

// A side's timeline, and that of the same side with whole buffers.
pub data Views { blocks: Timeline, buffers: Timeline, leak_looks: Set<(PathId, Int)> }

// Returns whether a block lives longer than its partner, and whether that's why it's at its peak.
pub fn Views.compare(self, id: BlockId, other: Views, partner: BlockId) -> (Bool, Bool) {
  is_at_peak = @blocks.side.trace.is_at_peak(id)
  if is_at_peak and @is_leak(id, other.blocks.side, partner) { return (true, true) }

  is_blamed = is_at_peak and @blocks.outlives_at_peak(id, other.blocks, partner)
  is_longer = is_blamed or @blocks.outlives(id, other.blocks, partner)
  own = @blocks.side.trace.blocks[id].buffer
  theirs = other.blocks.side.trace.blocks[partner].buffer
  is_buffer_blamed = is_at_peak and @buffers.outlives_at_peak(own, other.buffers, theirs)
  both_agree = is_longer and (is_buffer_blamed or @buffers.outlives(own, other.buffers, theirs))
  (both_agree, both_agree and (is_blamed or is_buffer_blamed))
}
