// How much memory a trace holds at each point, and where that peaks. Only this module can change a
// block's size or its life, so its claims hold for every trace.
part proofs/usage

import ./batch { Kind }
import ./packed { Packed }
import ./trace { BlockId, ByteCount, Point, never_freed, no_block }

const lookahead = 24  // How many events ahead a block is fetched.

pub type Usage {
  // These two are indexed by BlockId.
  pub readonly sizes: Packed<u16> = Packed.new(),
  pub readonly freed: List<Point> = [],

  pub readonly peak: Point = 0,  // Just after the allocation that first reached the highest use.
  pub readonly peak_bytes: Int = 0,
  bytes_in_use: Int = 0,
}
  claim @sizes.size() == @freed.size, @peak <= @freed.size < no_block
  // The peak's bytes are those of the blocks that are live at the peak.
  claim @peak_bytes == held_at(@sizes, @freed, @peak)
  // No point has more, and no earlier one has as many.
  claim every point in 0..@freed.size + 1 { held_at(@sizes, @freed, point) <= @peak_bytes }
  claim every point in 0..@peak { held_at(@sizes, @freed, point) < @peak_bytes }
  // These two let the next events carry on from here.
  claim @bytes_in_use == held_at(@sizes, @freed, never_freed) <= @peak_bytes
  claim every point in @freed { point <= @freed.size or point == never_freed }

// A block's size if it's live at the point, and otherwise 0.
pub spec fn block_held_at(sizes: Packed<u16>, freed: [Point], id: Int, point: Int) -> Int {
  if 0 <= id < freed.size and id < point <= freed[id] { sizes.at(id) } else { 0 }
}

pub spec fn held_at(sizes: Packed<u16>, freed: [Point], point: Int) -> Int {
  opaque

  range_list(0, freed.size).sum(id => block_held_at(sizes, freed, id, point))
}

spec fn is_alloc(kind: Kind) -> Bool { kind & 1 == 1 }

// The point that a trace has reached after some more events.
spec fn point_after(start: Int, kinds: [Kind]) -> Int {
  start + kinds.count(kind => is_alloc(kind))
}

// Whether each of the first `count` events that frees a block has ended its life at that point.
spec fn has_each_free(
  was: [Point],
  freed: [Point],
  kinds: [Kind],
  ids: [BlockId],
  count: Int,
) -> Bool {
  require 0 <= count <= kinds.size == ids.size

  every at in 0..count {
    if not is_alloc(kinds[at]) and ids[at] != no_block {
      ids[at] < freed.size and freed[ids[at]] == point_after(was.size, kinds[..at])
    }
  }
}

// Whether no other life has ended, and none that had ended has changed.
spec fn has_no_other_free(
  was: [Point],
  freed: [Point],
  kinds: [Kind],
  ids: [BlockId],
  count: Int,
) -> Bool {
  require 0 <= count <= kinds.size == ids.size

  every id in 0..point_after(was.size, kinds[..count]) {
    if id < was.size and was[id] != never_freed {
      freed.get(id) == was[id]
    } else {
      freed.get(id) == never_freed
        or any at in 0..count { ids[at] == id and not is_alloc(kinds[at]) }
    }
  }
}

pub fn Usage.new() -> Usage { Usage {} }

// Follows some events, given the block that each allocates or frees, or no_block for a free where
// there's none. `sizes` has one for each allocation. Returns how many events it followed.
pub simd fn Usage.follow(edit self, kinds: [Kind], ids: [BlockId], sizes: [ByteCount]) -> Size {
  require kinds.size == ids.size, @freed.size + sizes.size < no_block

  // It only stops short if there come to be too many bytes.
  claim result <= ids.size
  claim result == ids.size or @bytes_in_use + @sizes.at(ids[result]) > Int.max_value()

  // Each block has the size that it was given, and lives until it's freed.
  spec start = old @freed.size
  claim @freed.size == start + sizes.size
  claim every id in 0..start { @sizes.at(id) == (old @sizes).at(id) }
  claim every id in start..@freed.size { @sizes.at(id) == sizes[id - start] }
  claim has_each_free(old @freed, @freed, kinds, ids, result)
  claim has_no_other_free(old @freed, @freed, kinds, ids, result)

  var now = Point(@freed.size), in_use = @bytes_in_use, done = ids.size
  @sizes.extend_by(sizes.size, index => sizes[index])
  @freed.grow_by(sizes.size, 0)  // A block is live nowhere until its allocation is followed.
  proof added_blocks_hold_nothing(old @sizes, old @freed, @sizes, @freed)

  for at, id in ids {
    invariant done == ids.size and @freed.size == start + sizes.size
    invariant @peak <= now and now == point_after(start, kinds[..at]) and has_reached(@freed, now)
    invariant in_use == held_at(@sizes, @freed, never_freed) <= @peak_bytes
    invariant @peak_bytes == held_at(@sizes, @freed, @peak)
    invariant every point in 0..now + 1 { held_at(@sizes, @freed, point) <= @peak_bytes }
    invariant every point in 0..@peak { held_at(@sizes, @freed, point) < @peak_bytes }
    invariant every i in 0..at { ids[i] == no_block or ids[i] < now }
    invariant has_each_free(old @freed, @freed, kinds, ids, at)
    invariant has_no_other_free(old @freed, @freed, kinds, ids, at)

    if at + lookahead < ids.size {
      @freed.prefetch(ids[at + lookahead])
      @sizes.narrow.prefetch(ids[at + lookahead])
    }

    allocations = u32(kinds[at] & 1)
    if id == no_block and allocations == 0 { continue }

    // The table of addresses isn't proved, so this checks what it says. A branch on the kind would
    // often be mispredicted.
    is_next = (allocations == 1) & (id == now)
    is_live = (allocations == 0) & (@freed[id] == never_freed)
    if not (is_next | is_live) { panic("a block is allocated in its turn, and freed once") }

    in_use = in_use.checked_add(@sizes.get(id) * (2 * Int(allocations) - 1)) else {
      done = at
      break
    }

    spec was = @freed
    now += allocations
    @freed[id] = now | (never_freed * allocations)
    proof if is_next {
      allocating(@sizes, was, @freed, id)
    } else {
      freeing(@sizes, was, @freed, id, now)
    }

    if in_use > @peak_bytes {
      @peak_bytes = in_use
      @peak = now
    }
  }

  @bytes_in_use = in_use
  done
}
