// Decides whether a block lives longer than its partner, and whether that's why it's at its peak.
//
// The whole decision is here. timeline.stet measures the lives, leaks.stet finds what it has to
// know about leaks, and tally.stet adds up the answers.
import ./leaks { Leaks, is_leak }
import ./matching { Matching }
import ./timeline { Life, TimedTrace, timed_traces }
import ./trace { BlockId, ByteCount, never_freed }

pub type Lifetimes {
  pub readonly before: TimedTrace,
  pub readonly after: TimedTrace,
  pub readonly leaks: Leaks,
}

pub fn Lifetimes.new(matching: Matching) -> Lifetimes {
  claim identical(result.before.trace, matching.before)
    and identical(result.after.trace, matching.after)

  (before, after) = timed_traces(matching)
  Lifetimes { leaks: Leaks(matching, before, after), before, after }
}

// One block of a matched pair.
pub type Block {
  pub readonly side: read TimedTrace,
  pub readonly id: BlockId,
  pub readonly size: ByteCount,
  pub readonly life: Life,
}
  claim @size == @side.trace.usage.sizes.at(@id)
  claim @side.trace.usage.freed.get(@id) is some(freed)
    and @life.is_at_peak == (@id < @side.trace.usage.peak <= freed)

pub inline fn Block.new(side: TimedTrace, id: BlockId) -> Block {
  claim side.trace.held(id) == if result.life.is_at_peak { result.size } else { 0 }

  Block { side, id, size: side.trace.size(id), life: side.life(id) }
}

// Only a block that's `longer_at_peak` is blamed for its bytes.
pub type Lifetime = no_longer | longer | longer_at_peak

pub inline fn Lifetimes.compare(self, block: Block, partner: Block) -> Lifetime {
  // A new way to be longer needs a term in `may_be_longer`, or its pairs would never get here.
  claim result is :no_longer or @may_be_longer(block, partner)

  // If the builds peak at the same point of the job, a leak that's at its peak is blamed.
  claim if @leaks.do_peaks_agree
      and block.life.is_at_peak
      and is_leak(block.side.trace, block.id, partner.side.trace, partner.id) {
    result is :longer_at_peak
  }

  if @has_leaked(block, partner) { return :longer_at_peak }

  is_blamed = block.life.is_at_peak and is_kept_for_peak(block.life, partner.life)
  if not (is_blamed | outlives(block.life, partner.life)) { return :no_longer }

  // A step can seem longer just because a realloc came at another time, so its whole buffer has to
  // be longer too. Either of the two may then explain the peak.
  (buffer, counterpart) =
    (block.side.whole_buffer(block.life), partner.side.whole_buffer(partner.life))
  if block.life.is_at_peak and is_kept_for_peak(buffer, counterpart) { return :longer_at_peak }
  if not outlives(buffer, counterpart) { return :no_longer }
  if is_blamed { :longer_at_peak } else { :longer }
}

// Whether a block is at its peak because it leaked, or because one that looks like it did. Ticks
// can make a leak look young, if its thread ran later. But where both builds peak at the same point
// of the job, it's enough that the other had freed the partner by then.
inline fn Lifetimes.has_leaked(self, block: Block, partner: Block) -> Bool {
  is_only_at_this_peak = block.life.is_at_peak and not partner.life.is_at_peak
  if not (@leaks.do_peaks_agree and is_only_at_this_peak) { return false }

  // The block itself is tested first, so that the proof doesn't depend on how buffers are found.
  (own, other) = (block.side.trace, partner.side.trace)
  if own.usage.freed[block.id] == never_freed and other.usage.freed[partner.id] < other.usage.peak {
    return true
  }

  // The peak may find a leaked buffer at any of its steps.
  partner.side.last_free(partner.id) < other.usage.peak
    and (block.side.last_free(block.id) == never_freed
      or @leaks.has_look_alike(own.path(block.id), block.size))
}

// Whether a block or a buffer that's at its peak is there because it lives longer than the other.
inline fn is_kept_for_peak(life: Life, other: Life) -> Bool {
  peak = life.times.peak_tick

  // If the other is freed at the tick of both peaks, and an unmatched block reaches this one, ticks
  // can't tell whether the free came first. That happens when the call path at the peak is renamed.
  if not life.times.is_peak_matched and other.end == peak and other.end == other.times.peak_tick {
    return not other.is_at_peak and outlives(life, other)
  }

  // By this peak the other had been freed, and had never grown as old. The second test leaves out
  // one that's just allocated and freed later as a whole, as when its thread runs later.
  other.end < peak and other.end - other.start() < peak - life.start()
}

// Whether one is freed at a later tick than the other, and also lives through more of its own
// thread's work. Either test alone is met by chance whenever threads interleave differently.
inline fn outlives(life: Life, other: Life) -> Bool {
  (life.end > other.end) & (life.thread_span > other.thread_span)
}

// A quick test with no branch, which lets most pairs skip `compare`. It has a term for each way
// that `compare` can find a block longer, and the claim there proves that none is missing.
pub inline fn Lifetimes.may_be_longer(self, block: Block, partner: Block) -> Bool {
  (life, other) = (block.life, partner.life)
  may_have_leaked = @leaks.do_peaks_agree & life.is_at_peak & (not other.is_at_peak)
  may_be_kept_for_peak = life.is_at_peak & (other.end < life.times.peak_tick)
  may_have_leaked | may_be_kept_for_peak | outlives(life, other)
}
