// Measures when matched blocks live, for lifetimes.stet to compare.
//
// A trace has no clock, and its own count of events would be thrown off by every block that the
// other trace lacks. So time is counted in ticks, one for each allocation of a matched block, which
// both traces have the same number of. The call paths that drift.stet finds are left out.
//
// A buffer's reallocs can fall at other times, though nothing is freed any later. So there's a
// second timeline, where each buffer lives from its first step to its last free.
import bitset { BitSet }
import masks
import parallel
import ./matching { Matching }
import ./trace { BlockId, Point, Trace, never_freed, no_block }

// A trace, with the timelines of its blocks and of its whole buffers.
pub type TimedTrace {
  pub readonly trace: Frozen<Trace>,
  times: Timeline,
  buffers: BufferTimeline?,  // None if no buffer in either trace has two steps.
}

// Returns the old trace and the new one.
pub fn timed_traces(matching: Matching) -> (TimedTrace, TimedTrace) {
  claim identical(result.0.trace, matching.before) and identical(result.1.trace, matching.after)

  taken = matching.taken.key()
  (was, now) = parallel.both_complete(
    () => timelines(matching, matching.before, group => matched_bits(matching.partners, group)),
    () => timelines(matching, matching.after, group => taken.get(group) else 0),
  )

  (
    TimedTrace { trace: matching.before, times: take was.0, buffers: take was.1 },
    TimedTrace { trace: matching.after, times: take now.0, buffers: take now.1 },
  )
}

inline fn timelines(
  matching: Matching,
  trace: Trace,
  matched_in: pure fn(Size) -> u64,
) -> (Timeline, BufferTimeline?) {
  untimed = trace.blocks_of(matching.untimed_paths)
  times = Timeline(trace, group => matched_in(group) & ~(untimed.key().get(group) else 0))
  if not matching.has_steps() { return (times, none) }

  matched = BitSet.of_words(times.ticks.map(group => group.bits))
  (times, BufferTimeline(trace, matching.reshaped_paths, matched))
}

pub inline fn TimedTrace.prefetch(self, id: BlockId) {
  @trace.prefetch(id)
  @times.prefetch(id)
}

// The life of a block, or of a whole buffer. One that's never freed has an end and a span that are
// later than any other's.
pub data Life {
  times: read Timeline,  // The one that it's measured on.
  first: BlockId,        // The block that it starts with.
  end: Int,              // The tick when it's freed.
  thread_span: Int,      // How many of its own thread's ticks it lives through.
  is_at_peak: Bool,
}

// The tick when it's allocated.
pub inline fn Life.start(self) -> Int { @times.tick(@first) }

pub inline fn TimedTrace.life(self, id: BlockId) -> Life {
  claim result.is_at_peak == (id < @trace.usage.peak <= @trace.usage.freed[id])

  @times.life(@trace, Extent { first: id, freed: @trace.usage.freed[id] })
}

// Returns the life of the whole buffer that a block is in, given the block's own.
pub inline fn TimedTrace.whole_buffer(self, block: Life) -> Life {
  some(buffers) = @buffers else return block
  buffers.times.life(@trace, buffers.extent(@trace, block.first))
}

// Returns the point where the last step of a block's buffer is freed.
pub inline fn TimedTrace.last_free(self, id: BlockId) -> Point {
  if @buffers is some(buffers) { buffers.extent(@trace, id).freed } else { @trace.usage.freed[id] }
}

// A buffer's first step, and the point where its last is freed or else never_freed.
data Extent { first: BlockId, freed: Point }

// A bit for each of 64 blocks, and how many are set for all the blocks before them.
data Group { bits: u64 = 0, earlier: u32 = 0 }

inline fn Group.count_before(self, point: Point) -> Int {
  Int(@earlier) + (@bits & ((u64(1) << (point % 64)) - 1)).count_ones()
}

// Past this, a Group for each thread would take more memory than lists of the blocks.
const max_grouped_threads = 24

pub type Timeline {
  ticks: List<Group>,
  pub readonly peak_tick: Int,
  pub readonly is_peak_matched: Bool,  // Whether the block that reaches the peak has a tick.
  thread_count: u32,
  end: Point,

  // Each thread's own ticks are in one of these, and the other is empty.
  thread_groups: List<Group> = [],         // For each 64 blocks, one for each thread.
  thread_lists: List<List<BlockId>> = [],  // Each thread's matched blocks, in order.
}

simd fn matched_bits(partners: [BlockId], group: Size) -> u64 {
  rest = partners[64 * group..]
  if rest.size >= 64 { return masks.bitmask_x64(k => rest[k] != no_block) }
  masks.bitmask_x64(k => k < rest.size and rest[k] != no_block)
}

// There's a group for each point, including the one after the last block.
inline fn groups_of(trace: Trace, bits_in: pure fn(Size) -> u64) -> List<Group> {
  var groups = List.filled_by(trace.block_count() / 64 + 1, group => Group { bits: bits_in(group) })
  count_earlier(edit groups, 1)
  groups
}

inline fn Timeline.new(trace: Trace, matched_in: pure fn(Size) -> u64) -> Timeline {
  ticks = groups_of(trace, matched_in)
  peak = trace.usage.peak
  peak_tick = ticks[peak / 64].count_before(peak)
  is_peak_matched = peak > 0 and ticks[(peak - 1) / 64].count_before(peak - 1) < peak_tick
  (thread_count, end) = (u32(trace.thread_count), Point(trace.block_count()))
  if trace.thread_count <= max_grouped_threads {
    Timeline {
      thread_groups: group_by_thread(trace, ticks),
      ticks,
      peak_tick,
      is_peak_matched,
      thread_count,
      end,
    }
  } else {
    Timeline {
      thread_lists: list_by_thread(trace, ticks),
      ticks,
      peak_tick,
      is_peak_matched,
      thread_count,
      end,
    }
  }
}

// Each group follows on from the one that's `stride` before it.
simd fn count_earlier(edit groups: [Group], stride: Size) {
  for at in stride..groups.size {
    previous = groups[at - stride]
    groups[at].earlier = previous.earlier + u32(previous.bits.count_ones())
  }
}

fn group_by_thread(trace: Trace, ticks: [Group]) -> List<Group> {
  threads = trace.thread_count
  if threads == 0 { return [] }

  var groups = List.filled(ticks.size * threads, Group {})
  groups.parallel_chunks(1024 * threads, (start, edit chunk) => {
    for row in 0..chunk.size / threads {
      group = start / threads + row
      split_by_thread(trace, 64 * group, ticks[group].bits, edit chunk.chunk(row, threads))
    }
  })

  count_earlier(edit groups, threads)
  groups
}

simd fn split_by_thread(trace: Trace, first: Size, matched: u64, edit row: [Group]) {
  var threads = [u8(0); 64]
  for k in 0..min(64, trace.block_count() - first) { threads[k] = u8(trace.thread(first + k)) }
  for thread, edit group in row {
    wanted = u8(thread)
    group.bits = masks.bitmask_x64(k => threads[k] == wanted) & matched
  }
}

fn list_by_thread(trace: Trace, ticks: [Group]) -> List<List<BlockId>> {
  var lists = List.filled(trace.thread_count, List<BlockId>())
  for id in 0..trace.block_count() {
    if (ticks[id / 64].bits >> (id % 64)) & 1 == 1 { lists[trace.thread(id)].push(BlockId(id)) }
  }

  lists
}

inline fn Timeline.tick(self, point: Point) -> Int { @ticks[point / 64].count_before(point) }

inline fn Timeline.prefetch(self, id: BlockId) {
  row = Int(id / 64) * @thread_count
  @ticks.prefetch(id / 64)
  @thread_groups.prefetch(row)
  @thread_groups.prefetch(row + @thread_count - 1)
}

inline fn Timeline.life(self, trace: Trace, extent: Extent) -> Life {
  (first, freed, thread) = (extent.first, extent.freed, trace.thread(extent.first))
  point = min(freed, @end)
  span = if @thread_lists.is_empty() {
    @thread_groups[Int(point / 64) * @thread_count + thread].count_before(point)
      - @thread_groups[Int(first / 64) * @thread_count + thread].count_before(first)
  } else {
    count_between(@thread_lists[thread], first, point)
  }

  // A branch on this would often be mispredicted.
  endless = -Int(freed == never_freed) & never_freed
  Life {
    times: self,
    first,
    end: @tick(point) | endless,
    thread_span: span | endless,
    is_at_peak: (first < trace.usage.peak) & (trace.usage.peak <= freed),
  }
}

fn count_between(ids: [BlockId], from: Point, to: Point) -> Int {
  ids.partition_point(id => id < to) - ids.partition_point(id => id < from)
}

// On the call paths whose steps changed, a matched buffer has just one tick, at its first step.
type BufferTimeline {
  times: Timeline,
  steps: List<Group>,     // The blocks whose buffers have other steps.
  extents: List<Extent>,  // For each of them.
}

fn BufferTimeline.new(
  trace: Trace,
  reshaped_paths: BitSet,
  take matched: BitSet,
) -> BufferTimeline {
  (earlier, later) = (trace.earlier_steps.key(), trace.later_steps.key())
  steps = groups_of(trace, group => (earlier.get(group) else 0) | (later.get(group) else 0))
  step_count = steps[steps.size - 1].count_before(Point(trace.block_count()))
  var extents = List.filled(step_count, Extent { first: 0, freed: 0 })
  for start in trace.earlier_steps.iter() {
    if trace.later_steps.has(start) { continue }

    first = BlockId(start)
    var extent = Extent { first, freed: 0 }
    trace.each_step(first, id => { extent.freed = trace.usage.freed[id] })
    trace.each_step(first, id => { extents[steps[id / 64].count_before(id)] = extent })
    if reshaped_paths.has(trace.path(first)) {
      trace.each_step(first, id => if matched.remove(id) { matched.add(first) })
    }
  }

  BufferTimeline {
    times: Timeline(trace, group => matched.key().get(group) else 0),
    steps,
    extents,
  }
}

inline fn BufferTimeline.extent(self, trace: Trace, id: BlockId) -> Extent {
  group = @steps[id / 64]
  if (group.bits >> (id % 64)) & 1 == 1 { return @extents[group.count_before(id)] }
  Extent { first: id, freed: trace.usage.freed[id] }
}
