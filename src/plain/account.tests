// Splits the change in peak use into its causes.
//
// Each byte at one build's peak is either something that the other build wouldn't have held, or is
// common to both. The first kind is a gain at the new peak, and a loss at the old one. If the peaks
// fall at different points of the job, their common bytes differ too, and that's put down to
// timing.
import ./lifetimes { Timeline, Views }
import ./matching { Matching }
import ./trace { BlockId, PathId }

pub table Cause | gain: Str       | loss: Str {
  presence      | "new"           | "gone"
  frequency     | "more frequent" | "less frequent"
  size          | "larger"        | "smaller"
  lifetime      | "freed later"   | "freed earlier"
  timing        | "timing"        | "timing"
}

// The blocks of one call path that exceed the other build's in one way.
pub data Excess {
  blocks: Size = 0,
  peak_blocks: Size = 0,
  peak_bytes: Int = 0,
  example: BlockId? = none,  // The first of them at the peak, or else the first of all.
}

pub data Entry {
  cause: Cause,
  path: PathId,              // For timing, this is just the path that contributes most.
  bytes: Int,                // The effect on the peak.
  gain: Excess = Excess {},  // In the new build.
  loss: Excess = Excess {},  // In the old one.
}

pub fn Entry.is_gain(self) -> Bool {
  if @bytes == 0 { @gain.blocks >= @loss.blocks } else { @bytes > 0 }
}

pub fn Entry.label(self) -> Str {
  if @is_gain() { @cause.gain } else { @cause.loss }
}

// Returns the changes, with those that affect the peak most coming first.
pub fn explain(matching: Matching) -> List<Entry> {
  before = Timeline(matching.before, matching.untimed_paths)
  after = Timeline(matching.after, matching.untimed_paths)
  old_side = matching.before.with_whole_buffers(matching.reshaped_paths)
  new_side = matching.after.with_whole_buffers(matching.reshaped_paths)
  leak_looks = lifetimes.leak_looks(matching.before, matching.after)
  old_views = Views {
    blocks: before,
    buffers: Timeline(old_side, matching.untimed_paths),
    leak_looks,
  }

  new_views = Views {
    blocks: after,
    buffers: Timeline(new_side, matching.untimed_paths),
    leak_looks,
  }

  gains = tally_paths(new_views, old_views)
  losses = tally_paths(old_views, new_views)
  var entries = List<Entry>()
  for path, gain in gains {
    loss = losses[path]
    count_cause: Cause = if gain.matched == 0 { :presence } else { :frequency }
    add_entry(edit entries, count_cause, PathId(path), gain.unmatched, loss.unmatched)
    add_entry(edit entries, :size, PathId(path), gain.larger, loss.larger)
    add_entry(edit entries, :lifetime, PathId(path), gain.longer_lived, loss.longer_lived)
  }

  if timing_entry(gains, losses) is some(entry) { entries.push(entry) }

  entries.sort_by(
    entry => (
      -entry.bytes.abs(),
      -entry.bytes,
      -(entry.gain.blocks + entry.loss.blocks),
      entry.path,
    )
  )

  entries
}

fn add_entry(edit entries: List<Entry>, cause: Cause, path: PathId, gain: Excess, loss: Excess) {
  bytes = gain.peak_bytes - loss.peak_bytes
  if bytes != 0 or gain.blocks > 0 or loss.blocks > 0 {
    entries.push(Entry { cause, path, bytes, gain, loss })
  }
}

fn timing_entry(gains: [Tally], losses: [Tally]) -> Entry? {
  bytes = gains.sum(tally => tally.common_bytes) - losses.sum(tally => tally.common_bytes)
  if bytes == 0 { return none }

  shifts = List.filled_by(gains.size, path => gains[path].common_bytes - losses[path].common_bytes)
  path = shifts.find_max_by(shift => shift * bytes.sign()) else panic("some path holds the bytes")
  Entry { cause: :timing, path: PathId(path), bytes }
}

// How one call path's blocks in one build compare with their partners.
data Tally {
  matched: Size = 0,
  unmatched: Excess = Excess {},
  larger: Excess = Excess {},
  longer_lived: Excess = Excess {},
  common_bytes: Int = 0,  // At the peak.
}

// Returns a Tally for each PathId.
fn tally_paths(own: Views, other: Views) -> List<Tally> {
  var tallies = List.filled(own.blocks.side.trace.paths.size, Tally {})
  for id, block in own.blocks.side.trace.blocks { tallies[block.path].add(BlockId(id), own, other) }

  tallies
}

fn Tally.add(edit self, id: BlockId, own: Views, other: Views) {
  size = own.blocks.side.trace.blocks[id].size
  is_at_peak = own.blocks.side.trace.is_at_peak(id)
  partner = own.blocks.side.partner(id) else {
    @unmatched.add(id, size, is_at_peak)
    return
  }

  @matched += 1
  common_size = min(size, other.blocks.side.trace.blocks[partner].size)
  if size > common_size { @larger.add(id, size - common_size, is_at_peak) }
  (is_longer, is_blamed) = own.compare(id, other, partner)
  if is_blamed {
    @longer_lived.add(id, common_size, true)
    return
  }

  if is_longer { @longer_lived.add(id, common_size, false) }
  if is_at_peak { @common_bytes += common_size }
}

fn Excess.add(edit self, id: BlockId, bytes: Int, is_at_peak: Bool) {
  if @blocks == 0 or (is_at_peak and @peak_blocks == 0) { @example = id }
  @blocks += 1
  if is_at_peak {
    @peak_blocks += 1
    @peak_bytes += bytes
  }
}
