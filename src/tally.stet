// Adds up, by call path, how each block differs from its partner.
import parallel
import ./leaks { is_leak }
import ./lifetimes { Block, Lifetime, Lifetimes }
import ./matching { Matching }
import ./shares { Share }
import ./trace { BlockId, PathId, Trace, no_block }

// The blocks of one call path that exceed the other build's in one way.
pub data Excess { blocks: u32 = 0, peak_blocks: u32 = 0, peak_bytes: Int = 0 }

fn Excess.add(edit self, bytes: Int, is_at_peak: Bool) {
  @blocks += 1
  @peak_blocks += u32(is_at_peak)
  @peak_bytes += bytes * Int(is_at_peak)
}

pub fn Excess.join(edit self, other: Excess) {
  @blocks += other.blocks
  @peak_blocks += other.peak_blocks
  @peak_bytes += other.peak_bytes
}

pub data Example { id: BlockId = no_block, partner: BlockId = no_block, is_at_peak: Bool = false }

// How one call path's blocks in one build compare with their partners.
pub data Tally {
  unmatched: Excess = Excess {},
  larger: Excess = Excess {},
  longer_lived: Excess = Excess {},
  example: Example = Example {},  // The first larger block at the peak, or else the first of all.
}

pub spec fn Tally.explained_bytes(self) -> Int {
  @unmatched.peak_bytes + @larger.peak_bytes + @longer_lived.peak_bytes
}

fn Tally.offer(edit self, example: Example) {
  is_better = if example.is_at_peak == @example.is_at_peak {
    example.id < @example.id
  } else {
    example.is_at_peak
  }

  if is_better { @example = example }
}

fn Tally.join(edit self, other: Tally) {
  @unmatched.join(other.unmatched)
  @larger.join(other.larger)
  @longer_lived.join(other.longer_lived)
  @offer(other.example)
}

// Returns the bytes that the block holds at the peak and isn't blamed for.
inline fn Tally.add(edit self, block: Block, partner: Block, lifetime: Lifetime) -> Int {
  (common_size, is_at_peak) = (min(block.size, partner.size), block.life.is_at_peak)
  if block.size > common_size {
    @larger.add(block.size - common_size, is_at_peak)
    @offer(Example { id: block.id, partner: partner.id, is_at_peak })
  }

  is_blamed = is_at_peak & (lifetime is :longer_at_peak)
  if lifetime is not :no_longer { @longer_lived.add(common_size, is_blamed) }
  common_size * Int(is_at_peak & (not is_blamed))
}

// Each list is indexed by PathId.
pub type Tallies {
  pub readonly gains: List<Tally>,   // In the new build.
  pub readonly losses: List<Tally>,  // In the old one.

  // Of the bytes that no block is blamed for, how many more are at the new peak than at the old.
  pub readonly timing: List<Int>,
}
  claim @gains.size == @losses.size == @timing.size

pub spec fn explained(tallies: [Tally]) -> Int { tallies.sum(tally => tally.explained_bytes()) }

// How many bytes the tallies have for a share.
pub spec fn Tallies.bytes(self, share: Share) -> Int {
  opaque

  match share {
    :whole => explained(@gains) - explained(@losses) + @timing.sum()
    :unmatched(path) if path < @gains.size =>
      @gains[path].unmatched.peak_bytes - @losses[path].unmatched.peak_bytes
    :resized(path) if path < @gains.size =>
      @gains[path].larger.peak_bytes - @losses[path].larger.peak_bytes
    :common(path) if path < @gains.size =>
      @gains[path].longer_lived.peak_bytes - @losses[path].longer_lived.peak_bytes + @timing[path]
    else => 0
  }
}

fn Tallies.new(path_count: Size) -> Tallies {
  claim result.gains.size == path_count
  claim every share: Share { result.bytes(share) == 0 }

  Tallies {
    gains: List.filled(path_count, Tally {}),
    losses: List.filled(path_count, Tally {}),
    timing: List.filled(path_count, 0),
  }
}

fn Tallies.join(edit self, other: Tallies) {
  proved require other.gains.size == @gains.size
  claim @gains.size == other.gains.size
  claim every share: Share {
    @bytes(share) == (old self).bytes(share) + other.bytes(share)
  }

  for path in 0..@gains.size {
    invariant @gains.size == other.gains.size
      and @losses.size == other.gains.size
      and @timing.size == other.gains.size
    invariant explained(@gains) == explained(old @gains) + explained(other.gains[..path])
    invariant explained(@losses) == explained(old @losses) + explained(other.losses[..path])
    invariant @timing.sum() == (old @timing).sum() + other.timing[..path].sum()
    invariant every done in 0..path {
      is_sum(@gains[done], (old @gains)[done], other.gains[done])
        and is_sum(@losses[done], (old @losses)[done], other.losses[done])
        and @timing[done] == (old @timing)[done] + other.timing[done]
    }

    invariant every left in path..@gains.size {
      @gains[left] == (old @gains)[left]
        and @losses[left] == (old @losses)[left]
        and @timing[left] == (old @timing)[left]
    }

    @gains[path].join(other.gains[path])
    @losses[path].join(other.losses[path])
    @timing[path] += other.timing[path]
  }
}

spec fn is_sum(total: Tally, a: Tally, b: Tally) -> Bool {
  total.unmatched.peak_bytes == a.unmatched.peak_bytes + b.unmatched.peak_bytes
    and total.larger.peak_bytes == a.larger.peak_bytes + b.larger.peak_bytes
    and total.longer_lived.peak_bytes == a.longer_lived.peak_bytes + b.longer_lived.peak_bytes
}

pub fn tally_paths(matching: Matching) -> Tallies {
  // Each byte at a peak is counted once, under its own call path and cause.
  claim every share: Share { result.bytes(share) == share.bytes(matching) }
  claim result.gains.size == matching.before.paths.size

  // Each part has tallies of its own, so there are few parts if there are many call paths.
  path_count = matching.paths().size
  tally_in_parts(matching, (matching.partners.size / (64 * path_count + 10_000)).clamp(1, 16))
}

fn tally_in_parts(matching: Matching, part_count: Size) -> Tallies {
  require part_count > 0
  claim every share: Share { result.bytes(share) == share.bytes(matching) }
  claim result.gains.size == matching.before.paths.size

  lifetimes = Lifetimes(matching)
  var parts =
    parallel.filled_by(part_count, part => tally_part(matching, lifetimes, part, part_count))

  var total = parts.remove(0)
  prove every share: Share { share.of_first(matching, 0, 0) == 0 }
  for done, part in parts {
    invariant every share: Share {
      total.bytes(share) == before_part(share, matching, done + 1, part_count)
    }

    total.join(part)
  }

  total
}

// A share's bytes in all the parts before this one.
spec fn before_part(share: Share, matching: Matching, part: Int, part_count: Int) -> Int {
  require part_count > 0

  share.of_first(
    matching,
    matching.before.block_count() * part / part_count,
    matching.after.block_count() * part / part_count,
  )
}

spec fn is_part(tallies: Tallies, matching: Matching, part: Int, part_count: Int) -> Bool {
  require part_count > 0

  tallies.gains.size == matching.before.paths.size and every share: Share {
    tallies.bytes(share)
      == before_part(share, matching, part + 1, part_count)
        - before_part(share, matching, part, part_count)
  }
}

fn tally_part(matching: Matching, lifetimes: Lifetimes, part: Size, part_count: Size) -> Tallies {
  require part < part_count
  proved require identical(lifetimes.before.trace, matching.before)
    and identical(lifetimes.after.trace, matching.after)
  claim is_part(result, matching, part, part_count)

  var tallies = Tallies(matching.paths().size)
  (from, to) = part_of(matching.before, part, part_count)
  tallies.add_old_blocks(lifetimes, matching.partners, from, to)
  (first, end) = part_of(matching.after, part, part_count)
  tallies.add_unmatched_new_blocks(matching, first, end)
  tallies
}

fn part_of(trace: Trace, part: Size, part_count: Size) -> (BlockId, BlockId) {
  count = trace.block_count()
  (BlockId(count * part / part_count), BlockId(count * (part + 1) / part_count))
}

const lookahead = 12  // How many blocks ahead a partner is fetched, as it may be anywhere.

// Also adds their partners.
simd fn Tallies.add_old_blocks(
  edit self,
  lifetimes: Lifetimes,
  partners: [BlockId],
  from: BlockId,
  to: BlockId,
) {
  spec before = lifetimes.before.trace
  spec after = lifetimes.after.trace
  require from <= to
  claim @gains.size == (old @gains).size
  claim every share: Share {
    @bytes(share) - (old self).bytes(share)
      == share.of_old_blocks(before, after, partners, to)
        - share.of_old_blocks(before, after, partners, from)
  }

  for id in from..to {
    invariant every share: Share {
      @bytes(share) - (old self).bytes(share)
        == share.of_old_blocks(before, after, partners, id)
          - share.of_old_blocks(before, after, partners, from)
    }

    lifetimes.after.prefetch(partners[min(Int(id) + lookahead, partners.size - 1)])
    @add_old_block(lifetimes, id, partners[id])
  }
}

// Whether a call path's blame has risen by at most `bytes`, and no other's has changed.
spec fn is_blamed_within(was: [Tally], now: [Tally], path: PathId?, bytes: Int) -> Bool {
  was.size == now.size and every at in 0..now.size {
    0
      <= now[at].explained_bytes() - was[at].explained_bytes()
      <= if path is some(own) and own == at { bytes } else { 0 }
  }
}

inline fn Tallies.add_old_block(edit self, lifetimes: Lifetimes, id: BlockId, partner: BlockId) {
  spec before = lifetimes.before.trace
  spec after = lifetimes.after.trace

  // Neither block is blamed for more than it holds at its peak, or for less than nothing.
  claim is_blamed_within(old @losses, @losses, before.path_of(id), before.held(id))
  claim is_blamed_within(old @gains, @gains, before.path_of(id), after.held(partner))

  // If the builds peak at the same point of the job, a leak adds nothing to timing.
  claim if lifetimes.leaks.do_peaks_agree
      and (is_leak(after, partner, before, id) or is_leak(before, id, after, partner)) {
    @timing == old @timing
  }

  claim every share: Share {
    @bytes(share) == (old self).bytes(share) + share.of_old_block(before, after, id, partner)
  }

  trace = lifetimes.before.trace
  path = trace.path(id)
  if partner == no_block {
    @losses[path].unmatched.add(trace.size(id), trace.is_at_peak(id))
    return
  }

  (was, now) = (Block(lifetimes.before, id), Block(lifetimes.after, partner))

  // Most pairs are alike, and take just this one branch.
  may_differ =
    (now.size != was.size) | lifetimes.may_be_longer(now, was) | lifetimes.may_be_longer(was, now)
  if not may_differ {
    @timing[path] += now.size * (Int(now.life.is_at_peak) - Int(was.life.is_at_peak))
    return
  }

  new_bytes = @gains[path].add(now, was, lifetimes.compare(now, was))
  old_bytes = @losses[path].add(was, now, lifetimes.compare(was, now))
  @timing[path] += new_bytes - old_bytes
}

fn Tallies.add_unmatched_new_blocks(edit self, matching: Matching, from: BlockId, to: BlockId) {
  require from <= to
  claim @gains.size == (old @gains).size
  claim every share: Share {
    @bytes(share) - (old self).bytes(share)
      == share.of_new_blocks(matching, to) - share.of_new_blocks(matching, from)
  }

  for id in from..to { @add_new_block(matching, id) }
}

inline fn Tallies.add_new_block(edit self, matching: Matching, id: BlockId) {
  spec after = matching.after
  claim is_blamed_within(old @gains, @gains, after.path_of(id), after.held(id))
  claim every share: Share {
    @bytes(share) == (old self).bytes(share) + share.of_new_block(matching, id)
  }

  if matching.taken.has(id) { return }
  trace = matching.after
  @gains[trace.path(id)].unmatched.add(trace.size(id), trace.is_at_peak(id))
}
