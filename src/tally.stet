// Compares each block with its partner, and adds up the differences by call path.
import parallel
import ./lifetimes { Life, Timeline }
import ./matching { Matching }
import ./trace { BlockId, ByteCount, Trace, no_block }

// The blocks of one call path that exceed the other build's in one way.
pub data Excess { blocks: u32 = 0, peak_blocks: u32 = 0, peak_bytes: Int = 0 }

fn Excess.add(edit self, bytes: Int, is_at_peak: Bool) {
  @blocks += 1
  @peak_blocks += u32(is_at_peak)
  @peak_bytes += bytes * Int(is_at_peak)
}

fn Excess.join(edit self, other: Excess) {
  @blocks += other.blocks
  @peak_blocks += other.peak_blocks
  @peak_bytes += other.peak_bytes
}

pub data Example { id: BlockId = no_block, partner: BlockId = no_block, is_at_peak: Bool = false }

// How one call path's blocks in one build compare with their partners.
pub data Tally {
  unmatched: Excess = Excess {},
  larger: Excess = Excess {},
  longer_lived: Excess = Excess {},
  example: Example = Example {},  // The first larger block at the peak, or else the first of all.
}

pub fn Tally.explained_bytes(self) -> Int {
  @unmatched.peak_bytes + @larger.peak_bytes + @longer_lived.peak_bytes
}

fn Tally.offer(edit self, example: Example) {
  is_better = if example.is_at_peak == @example.is_at_peak {
    example.id < @example.id
  } else {
    example.is_at_peak
  }

  if is_better { @example = example }
}

fn Tally.join(edit self, other: Tally) {
  @unmatched.join(other.unmatched)
  @larger.join(other.larger)
  @longer_lived.join(other.longer_lived)
  @offer(other.example)
}

inline fn Tally.add_unmatched(edit self, size: ByteCount, is_at_peak: Bool) {
  // A block with no partner is blamed for just what it holds at the peak.
  claim @explained_bytes() - (old self).explained_bytes() == if is_at_peak { size } else { 0 }

  @unmatched.add(size, is_at_peak)
}

// One block of a matched pair.
data Block { id: BlockId, size: ByteCount, is_at_peak: Bool, life: Life }

inline fn Tally.add(edit self, block: Block, partner: Block, outlives_at_peak: Bool) {
  // No block is blamed for more than it holds at the peak, or for less than nothing.
  spec held = if block.is_at_peak { block.size } else { 0 }
  claim 0 <= @explained_bytes() - (old self).explained_bytes() <= held

  common_size = min(block.size, partner.size)
  if block.size > common_size {
    @larger.add(block.size - common_size, block.is_at_peak)
    @offer(Example { id: block.id, partner: partner.id, is_at_peak: block.is_at_peak })
  }

  is_blamed = block.is_at_peak & outlives_at_peak
  if is_blamed | block.life.outlives(partner.life) { @longer_lived.add(common_size, is_blamed) }
}

// Each list is indexed by PathId.
pub data Tallies {
  gains: List<Tally>,   // In the new build.
  losses: List<Tally>,  // In the old one.
  growth: List<Int>,    // How many more bytes the path holds at the new peak than at the old.
}

pub fn tally_paths(matching: Matching) -> Tallies {
  // Each byte at a peak is counted once.
  tested claim result.growth.sum() == matching.after.held_at_peak() - matching.before.held_at_peak()

  // Each part has tallies of its own, so there are few parts if there are many call paths.
  path_count = matching.paths().size
  tally_in_parts(matching, (matching.partners.size / (64 * path_count + 10_000)).clamp(1, 16))
}

fn tally_in_parts(matching: Matching, part_count: Size) -> Tallies {
  (old_times, new_times) = lifetimes.timelines(matching)
  path_count = matching.paths().size
  var parts = parallel.filled_by(part_count, part => {
    var tallies = Tallies {
      gains: List.filled(path_count, Tally {}),
      losses: List.filled(path_count, Tally {}),
      growth: List.filled(path_count, 0),
    }

    (from, to) = share(matching.before, part, part_count)
    tallies.add_old_blocks(
      matching.before, matching.after, matching.partners, old_times, new_times, from, to,
    )
    tallies.add_unmatched_new_blocks(matching, share(matching.after, part, part_count))
    tallies
  })

  var total = parts.remove(0)
  for part in parts {
    for path in 0..path_count {
      total.gains[path].join(part.gains[path])
      total.losses[path].join(part.losses[path])
      total.growth[path] += part.growth[path]
    }
  }

  total
}

fn share(trace: Trace, part: Size, part_count: Size) -> (BlockId, BlockId) {
  count = trace.block_count()
  (BlockId(count * part / part_count), BlockId(count * (part + 1) / part_count))
}

const lookahead = 12  // How many blocks ahead a partner is fetched, as it may be anywhere.

// Also adds their partners.
simd fn Tallies.add_old_blocks(
  edit self,
  before: Trace,
  after: Trace,
  partners: [BlockId],
  old_times: Timeline,
  new_times: Timeline,
  from: BlockId,
  to: BlockId,
) {
  for id in from..to {
    ahead = partners[min(id + lookahead, partners.size - 1)]
    after.prefetch(ahead)
    new_times.prefetch(ahead)
    site = before.sites[before.site_ids.get(id)]
    partner = partners[id]
    if partner == no_block {
      @losses[site.path].add_unmatched(before.size(id), before.is_at_peak(id))
      @growth[site.path] -= before.size(id) * Int(before.is_at_peak(id))
      continue
    }

    was = block(before, old_times, id, site.thread)
    now = block(after, new_times, partner, after.thread(partner))
    @growth[site.path] += now.size * Int(now.is_at_peak) - was.size * Int(was.is_at_peak)

    // Most pairs are alike, and take just this one branch.
    may_differ = (now.size != was.size)
      | now.life.outlives(was.life)
      | was.life.outlives(now.life)
      | (now.is_at_peak & (was.life.end < new_times.peak_tick))
      | (was.is_at_peak & (now.life.end < old_times.peak_tick))
    if may_differ {
      @gains[site.path].add(
        now,
        was,
        new_times.outlives_at_peak(partner, old_times, id, was.life.end),
      )
      @losses[site.path].add(
        was,
        now,
        old_times.outlives_at_peak(id, new_times, partner, now.life.end),
      )
    }
  }
}

inline fn block(trace: Trace, times: Timeline, id: BlockId, thread: u32) -> Block {
  life = times.life(trace, id, thread)
  Block { id, size: trace.size(id), is_at_peak: trace.is_at_peak(id), life }
}

fn Tallies.add_unmatched_new_blocks(edit self, matching: Matching, range: (BlockId, BlockId)) {
  after = matching.after
  matching.each_untaken(range.0, range.1, id => {
    @gains[after.path(id)].add_unmatched(after.size(id), after.is_at_peak(id))
    @growth[after.path(id)] += after.size(id) * Int(after.is_at_peak(id))
  })
}
