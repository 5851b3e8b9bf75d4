// Measures the lifetimes of matched blocks.
//
// A trace has no clock, and its own count of events would be thrown off by every block that the
// other trace lacks. So time is counted in ticks, one for each allocation of a matched block, which
// both traces have the same number of. The call paths that drift.stet finds are left out.
//
// A buffer's reallocs can fall at other times, though nothing is freed any later. So a longer life
// is checked on a second timeline, where each buffer lives from its first step to its last free.
import bitset { BitSet }
import masks
import parallel
import ./matching { Matching }
import ./trace { BlockId, Point, Trace, never_freed, no_block }

// A bit for each of 64 blocks, and how many are set for all the blocks before them.
data Group { bits: u64 = 0, earlier: u32 = 0 }

inline fn Group.count_before(self, point: Point) -> Int {
  Int(@earlier) + (@bits & ((u64(1) << (point % 64)) - 1)).count_ones()
}

// Past this, a Group for each thread would take more memory than lists of the blocks.
const max_grouped_threads = 24

pub type Timeline {
  ticks: List<Group>,
  pub readonly peak_tick: Int,
  is_peak_matched: Bool,  // Whether the block that reaches the peak has a tick.
  thread_count: u32,
  end: Point,

  // Each thread's own ticks are in one of these, and the other is empty.
  thread_groups: List<Group> = [],         // For each 64 blocks, one for each thread.
  thread_lists: List<List<BlockId>> = [],  // Each thread's matched blocks, in order.

  buffers: Box<BufferTimeline>? = none,  // None if no buffer in either trace has two steps.
}

// Returns the old trace's and the new one's.
pub fn timelines(matching: Matching) -> (Timeline, Timeline) {
  taken = matching.taken.key()
  parallel.both_complete(
    () => timeline(matching, matching.before, group => matched_bits(matching.partners, group)),
    () => timeline(matching, matching.after, group => taken.get(group) else 0),
  )
}

inline fn timeline(matching: Matching, trace: Trace, matched_in: pure fn(Size) -> u64) -> Timeline {
  untimed = trace.blocks_of(matching.untimed_paths)
  var times = Timeline(trace, group => matched_in(group) & ~(untimed.key().get(group) else 0))
  if matching.has_steps() {
    matched = BitSet.of_words(times.ticks.map(group => group.bits))
    times.buffers = Box.of(BufferTimeline(trace, matching.reshaped_paths, matched))
  }

  times
}

simd fn matched_bits(partners: [BlockId], group: Size) -> u64 {
  rest = partners[64 * group..]
  if rest.size >= 64 { return masks.bitmask_x64(k => rest[k] != no_block) }
  masks.bitmask_x64(k => k < rest.size and rest[k] != no_block)
}

// There's a group for each point, including the one after the last block.
inline fn groups_of(trace: Trace, bits_in: pure fn(Size) -> u64) -> List<Group> {
  var groups = List.filled_by(trace.block_count() / 64 + 1, group => Group { bits: bits_in(group) })
  count_earlier(edit groups, 1)
  groups
}

inline fn Timeline.new(trace: Trace, matched_in: pure fn(Size) -> u64) -> Timeline {
  ticks = groups_of(trace, matched_in)
  peak = trace.usage.peak
  peak_tick = ticks[peak / 64].count_before(peak)
  is_peak_matched = peak > 0 and ticks[(peak - 1) / 64].count_before(peak - 1) < peak_tick
  (thread_count, end) = (u32(trace.thread_count), Point(trace.block_count()))
  if trace.thread_count <= max_grouped_threads {
    Timeline {
      thread_groups: group_by_thread(trace, ticks),
      ticks,
      peak_tick,
      is_peak_matched,
      thread_count,
      end,
    }
  } else {
    Timeline {
      thread_lists: list_by_thread(trace, ticks),
      ticks,
      peak_tick,
      is_peak_matched,
      thread_count,
      end,
    }
  }
}

// Each group follows on from the one that's `stride` before it.
simd fn count_earlier(edit groups: [Group], stride: Size) {
  for at in stride..groups.size {
    previous = groups[at - stride]
    groups[at].earlier = previous.earlier + u32(previous.bits.count_ones())
  }
}

fn group_by_thread(trace: Trace, ticks: [Group]) -> List<Group> {
  threads = trace.thread_count
  if threads == 0 { return [] }

  var groups = List.filled(ticks.size * threads, Group {})
  groups.parallel_chunks(1024 * threads, (start, edit chunk) => {
    for row in 0..chunk.size / threads {
      group = start / threads + row
      split_by_thread(trace, 64 * group, ticks[group].bits, edit chunk.chunk(row, threads))
    }
  })

  count_earlier(edit groups, threads)
  groups
}

simd fn split_by_thread(trace: Trace, first: Size, matched: u64, edit row: [Group]) {
  var threads = [u8(0); 64]
  for k in 0..min(64, trace.block_count() - first) { threads[k] = u8(trace.thread(first + k)) }
  for thread, edit group in row {
    wanted = u8(thread)
    group.bits = masks.bitmask_x64(k => threads[k] == wanted) & matched
  }
}

fn list_by_thread(trace: Trace, ticks: [Group]) -> List<List<BlockId>> {
  var lists = List.filled(trace.thread_count, List<BlockId>())
  for id in 0..trace.block_count() {
    if (ticks[id / 64].bits >> (id % 64)) & 1 == 1 { lists[trace.thread(id)].push(BlockId(id)) }
  }

  lists
}

// A block's life. One that's never freed has an end and a span that are later than any other's.
pub data Life {
  end: Int,          // The tick when it's freed.
  thread_span: Int,  // How many of its own thread's ticks it lives through.
}

pub inline fn Timeline.tick(self, point: Point) -> Int { @ticks[point / 64].count_before(point) }

pub inline fn Timeline.prefetch(self, id: BlockId) {
  row = Int(id / 64) * @thread_count
  @ticks.prefetch(id / 64)
  @thread_groups.prefetch(row)
  @thread_groups.prefetch(row + @thread_count - 1)
}

// The life that starts with a block's allocation, and ends at a point or is never_freed.
pub inline fn Timeline.life(self, id: BlockId, freed: Point, thread: u32) -> Life {
  point = min(freed, @end)
  span = if @thread_lists.is_empty() {
    @thread_groups[Int(point / 64) * @thread_count + thread].count_before(point)
      - @thread_groups[Int(id / 64) * @thread_count + thread].count_before(id)
  } else {
    count_between(@thread_lists[thread], id, point)
  }

  // A branch on this would often be mispredicted.
  endless = -Int(freed == never_freed) & never_freed
  Life { end: @tick(point) | endless, thread_span: span | endless }
}

fn count_between(ids: [BlockId], from: Point, to: Point) -> Int {
  ids.partition_point(id => id < to) - ids.partition_point(id => id < from)
}

// Whether a block is freed at a later tick than its partner, and also lives through more of its own
// thread's work. Either test alone is met by chance whenever threads interleave differently.
pub inline fn Life.outlives(self, partner: Life) -> Bool {
  (@end > partner.end) & (@thread_span > partner.thread_span)
}

// Whether a block that's at its peak is there because it lives longer than its partner: by that
// tick the partner had been freed, and had never grown as old. The second test leaves out a block
// that's just allocated and freed later as a whole, as when its thread runs later.
pub inline fn Timeline.outlives_at_peak(
  self,
  id: BlockId,
  other: Timeline,
  partner: BlockId,
  partner_end: Int,
) -> Bool {
  partner_end < @peak_tick and partner_end - other.tick(partner) < @peak_tick - @tick(id)
}

// Whether a partner is freed at the tick of both peaks, and an unmatched block reaches this one, as
// when the call path at the peak was renamed. Ticks can't then tell if the free came first.
pub inline fn Timeline.is_tied_with_peaks(self, other: Timeline, partner_end: Int) -> Bool {
  not @is_peak_matched and partner_end == @peak_tick and partner_end == other.peak_tick
}

// Returns the point where the last step of a block's buffer is freed.
pub inline fn Timeline.last_free(self, trace: Trace, id: BlockId) -> Point {
  if @buffers is some(buffers) { buffers.extent(trace, id).freed } else { trace.usage.freed[id] }
}

// Whether a block lives longer than its partner, and if so, whether that's why it's at its peak.
pub type Lifetime = no_longer | longer | longer_at_peak

// Compares the whole buffers that a block and its partner are in, or returns none if all are
// single blocks. The traces have to be those that the timelines were made from.
pub inline fn Timeline.buffer_lifetime(
  self,
  trace: Trace,
  id: BlockId,
  other: Timeline,
  other_trace: Trace,
  partner: BlockId,
) -> Lifetime? {
  compare_buffers(try @buffers, trace, id, try other.buffers, other_trace, partner)
}

simd fn compare_buffers(
  own: BufferTimeline,
  trace: Trace,
  id: BlockId,
  others: BufferTimeline,
  other_trace: Trace,
  partner: BlockId,
) -> Lifetime {
  (buffer, counterpart) = (own.extent(trace, id), others.extent(other_trace, partner))
  life = own.times.life(buffer.first, buffer.freed, trace.thread(buffer.first))
  other_life =
    others.times.life(counterpart.first, counterpart.freed, other_trace.thread(counterpart.first))
  is_longer = life.outlives(other_life)
  is_kept_longer = if own.times.is_tied_with_peaks(others.times, other_life.end) {
    is_longer and not (counterpart.first < other_trace.usage.peak <= counterpart.freed)
  } else {
    own.times.outlives_at_peak(buffer.first, others.times, counterpart.first, other_life.end)
  }

  if is_kept_longer and trace.is_at_peak(id) { return :longer_at_peak }
  if is_longer { :longer } else { :no_longer }
}

// A buffer's first step, and the point where its last is freed.
data Extent { first: BlockId, freed: Point }

// On the call paths whose steps changed, a matched buffer has just one tick, at its first step.
type BufferTimeline {
  times: Timeline,
  steps: List<Group>,     // The blocks whose buffers have other steps.
  extents: List<Extent>,  // For each of them.
}

fn BufferTimeline.new(
  trace: Trace,
  reshaped_paths: BitSet,
  take matched: BitSet,
) -> BufferTimeline {
  (earlier, later) = (trace.earlier_steps.key(), trace.later_steps.key())
  steps = groups_of(trace, group => (earlier.get(group) else 0) | (later.get(group) else 0))
  step_count = steps[steps.size - 1].count_before(Point(trace.block_count()))
  var extents = List.filled(step_count, Extent { first: 0, freed: 0 })
  for start in trace.earlier_steps.iter() {
    if trace.later_steps.has(start) { continue }

    first = BlockId(start)
    var extent = Extent { first, freed: 0 }
    trace.each_step(first, id => { extent.freed = trace.usage.freed[id] })
    trace.each_step(first, id => { extents[steps[id / 64].count_before(id)] = extent })
    if reshaped_paths.has(trace.path(first)) {
      trace.each_step(first, id => if matched.remove(id) { matched.add(first) })
    }
  }

  BufferTimeline {
    times: Timeline(trace, group => matched.key().get(group) else 0),
    steps,
    extents,
  }
}

inline fn BufferTimeline.extent(self, trace: Trace, id: BlockId) -> Extent {
  group = @steps[id / 64]
  if (group.bits >> (id % 64)) & 1 == 1 { return @extents[group.count_before(id)] }
  Extent { first: id, freed: trace.usage.freed[id] }
}
