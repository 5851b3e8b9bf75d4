// Decides which blocks to match.
//
// Both traces are folded into loops, and their rounds are paired, whichever threads ran them. The
// bodies of each pair are aligned in the same way. What's left over at each level is matched by
// call path and order, so a block's partner comes from the innermost pair of rounds that has one to
// spare. A level takes a few passes over its allocations, and none is compared with all the others.
// A buffer takes part in all that as one block, its first, however often it's reallocated.
//
// `align` has the stages, and says why they come in their order. Each has a module:
// - splitting.stet splits buffers into single blocks, where both builds take the same steps.
// - path_changes.stet says how far sizes decide each call path's partners, and landmarks.stet marks
//   the blocks that can be recognized by theirs.
// - lanes.stet follows the threads, and loops.stet finds their loops. This module pairs the
//   outermost rounds, and rounds.stet what's inside them.
// - unchanged.stet overrules the rounds for call paths that changed little or not at all.
// - leftovers.stet matches the buffers that still have no partner.
// - drift.stet finds the call paths whose partners are too far out of line to measure time by.
// - steps.stet follows each pair of buffers through their reallocs.
// - regrowth.stet moves a partner on to the extra step that's at the peak.
import cores
import parallel
import ./drift { drifting_paths }
import ./landmarks { Landmarks }
import ./lanes { Lane, Lanes }
import ./leftovers { link_leftovers }
import ./loops { Folder, Allocation }
import ./matching { Link, Matching }
import ./pairing { Key }
import ./path_changes { PathChange, compare_paths }
import ./regrowth { follow_regrown_blocks }
import ./rounds { RoundAligner }
import ./splitting { split_buffers_with_same_steps }
import ./steps { link_steps }
import ./trace { BlockId, PathId, Trace, no_block }
import ./unchanged { link_in_order, unlink_misfits }

// About how many blocks a core takes at a time.
const usual_part_size = 1 << 15

pub fn align(take before: Trace, take after: Trace, part_size: Size = usual_part_size) -> Matching {
  salt = u64(Random.below(Int.max_value()))
  var matching = Matching(before, after)

  // Every later stage counts or follows buffers, so these have to be settled first.
  split_buffers_with_same_steps(edit matching)

  // The rounds need both the landmarks and the lanes, which don't need each other.
  is_shared = shared_paths(matching)
  ((changes, landmarks), (old_lanes, new_lanes)) = parallel.both_complete(
    () => changes_and_landmarks(matching),
    () => parallel.both_complete(
      () => Lanes(matching.before, is_shared),
      () => Lanes(matching.after, is_shared),
    ),
  )

  matching = link_rounds(matching, old_lanes, new_lanes, landmarks, salt, part_size)

  // These two judge the pairs that the rounds made. They come before the leftovers, so that the
  // buffers that they unlink are matched again.
  mended = link_in_order(edit matching, changes)
  unlink_misfits(edit matching, changes, landmarks, part_size)
  matching = link_leftovers(matching, is_shared, changes, landmarks, salt, part_size)

  // Each buffer now has its counterpart. Drift looks for that at the buffer's first step, which may
  // lose its partner once the steps are linked.
  matching.untimed_paths = drifting_paths(matching, changes, mended)
  link_steps(edit matching, landmarks, salt, part_size)

  // Only now is it known which steps are the extra ones.
  follow_regrown_blocks(edit matching, part_size)
  matching
}

fn changes_and_landmarks(matching: Matching) -> (List<PathChange>, Landmarks) {
  changes = compare_paths(matching)
  landmarks = Landmarks(matching, changes)
  (changes, landmarks)
}

fn shared_paths(matching: Matching) -> List<Bool> {
  (old_counts, new_counts) = (matching.before.block_counts(), matching.after.block_counts())
  List.filled_by(old_counts.size, path => old_counts[path] > 0 and new_counts[path] > 0)
}

// A site's call path, and whether its blocks start rounds of an outermost loop.
data Role { path: PathId, is_head: Bool }

// A trace that's been folded into its outermost loops.
type Folded { trace: Frozen<Trace>, lanes: Lanes, roles: List<Role> }

fn fold(matching: Matching, take old_lanes: Lanes, take new_lanes: Lanes) -> (Folded, Folded) {
  var all = List<Route>()
  for lane in old_lanes.list {
    all.push(Route { trace: matching.before, lanes: old_lanes, lane })
  }

  for lane in new_lanes.list {
    all.push(Route { trace: matching.after, lanes: new_lanes, lane })
  }

  all.sort_with(goes_first)
  var folder = Folder(matching.paths().size)
  folder.find_outer_loops(all.map(route => route.lane.outline[..]))
  old_roles = roles(matching.before, folder)
  new_roles = roles(matching.after, folder)
  (
    Folded { trace: matching.before, lanes: old_lanes, roles: old_roles },
    Folded { trace: matching.after, lanes: new_lanes, roles: new_roles },
  )
}

fn roles(trace: Trace, folder: Folder) -> List<Role> {
  trace.sites.map(site => Role { path: site.path, is_head: folder.is_head(site.path) })
}

// A lane, with what it takes to follow it.
data Route { trace: read Trace, lanes: read Lanes, lane: read Lane }

// Orders lanes as loops.goes_first does lists of allocations.
fn goes_first(a: Route, b: Route) -> Bool {
  if a.lane.size != b.lane.size { return a.lane.size > b.lane.size }
  if a.lane.outline.size == a.lane.size and b.lane.outline.size == b.lane.size {
    return loops.goes_first(a.lane.outline, b.lane.outline)
  }

  var in_a = a.lane.outline[0].block, in_b = b.lane.outline[0].block
  while in_a != no_block {
    if a.trace.path(in_a) != b.trace.path(in_b) { return a.trace.path(in_a) < b.trace.path(in_b) }
    (in_a, in_b) = (a.lanes.next(in_a), b.lanes.next(in_b))
  }

  false
}

inline fn Folded.role(self, id: BlockId) -> Role { @roles[@trace.site_ids.get(id)] }

// Visits the allocations of the round that begins at `head`.
inline fn Folded.each_in_round(self, head: BlockId, visit: fn(BlockId, PathId)) {
  var id = head, role = @role(head)
  loop {
    visit(id, role.path)
    id = @lanes.next(id)
    if id == no_block { return }
    role = @role(id)
    if role.is_head { return }
  }
}

// Rounds in the order that they began, with the key of each.
data Rounds { heads: List<BlockId> = [], keys: List<Key> = [] }

fn Folded.rounds(self, landmarks: Landmarks, part_size: Size) -> Rounds {
  parts =
    @trace.map_parts(part_size, (from, to) => @rounds_in(BlockId(from), BlockId(to), landmarks))
  var all = Rounds {}
  for part in parts {
    all.heads.extend(part.heads)
    all.keys.extend(part.keys)
  }

  all
}

// Lists the heads in `from..to`. A round's signature is the sum of its allocations'.
simd fn Folded.rounds_in(self, from: BlockId, to: BlockId, landmarks: Landmarks) -> Rounds {
  var rounds = Rounds {}
  for head in from..to {
    role = @role(head)
    if not role.is_head or @trace.later_steps.has(head) { continue }

    var signature: u32 = 0
    @each_in_round(head, (id, path) => { signature +%= landmarks.of_buffer(@trace, id, path) })
    rounds.heads.push(head)
    rounds.keys.push(Key { path: role.path, signature })
  }

  rounds
}

fn pair_heads(take before: Rounds, take after: Rounds, salt: u64) -> List<Link> {
  pairing.links(before.heads, before.keys, after.heads, after.keys, salt)
}

fn link_rounds(
  take matching: Matching,
  take old_lanes: Lanes,
  take new_lanes: Lanes,
  landmarks: Landmarks,
  salt: u64,
  part_size: Size,
) -> Matching {
  (before, after) = fold(matching, old_lanes, new_lanes)
  heads = pair_heads(before.rounds(landmarks, part_size), after.rounds(landmarks, part_size), salt)

  // Each part needs scratch space for every call path, so it has more blocks than there are paths.
  blocks_per_part = max(part_size, 2 * matching.paths().size)
  parts = heads.chunks(heads.size / (matching.partners.size / blocks_per_part + 1) + 1).list()
  cores.fold(
    parts,
    :any_order,
    matching,
    part => align_rounds(before, after, part, landmarks, salt),
    (edit linked, take links) => linked.link_all(links),
  )
}

simd fn align_rounds(
  before: Folded,
  after: Folded,
  heads: [Link],
  landmarks: Landmarks,
  salt: u64,
) -> List<Link> {
  var aligner = RoundAligner(before.trace.paths.size, salt)
  for pair in heads {
    // Most rounds are the same in both builds.
    if link_if_alike(before, after, pair, edit aligner.links) { continue }

    before.copy_round(pair.before, landmarks, edit aligner.before.allocations)
    after.copy_round(pair.after, landmarks, edit aligner.after.allocations)
    aligner.align()
  }

  take aligner.links
}

// If the two rounds have the same call paths, this links them in order and returns true.
inline fn link_if_alike(
  before: Folded,
  after: Folded,
  heads: Link,
  edit links: List<Link>,
) -> Bool {
  first = links.size
  var pair = heads
  loop {
    links.push(pair)
    pair = Link { before: before.lanes.next(pair.before), after: after.lanes.next(pair.after) }
    old_role = before.role_or_end(pair.before)
    new_role = after.role_or_end(pair.after)
    if old_role.is_head & new_role.is_head { return true }
    if old_role.path != new_role.path { break }
  }

  links.truncate(first)
  false
}

// The end of a lane ends a round, as a head does.
inline fn Folded.role_or_end(self, id: BlockId) -> Role {
  if id == no_block { Role { path: PathId.max_value(), is_head: true } } else { @role(id) }
}

inline fn Folded.copy_round(
  self,
  head: BlockId,
  landmarks: Landmarks,
  edit allocations: List<Allocation>,
) {
  allocations.clear()
  @each_in_round(head, (block, path) => {
    allocations.push(Allocation {
      block,
      path,
      signature: landmarks.of_buffer(@trace, block, path),
    })
  })
}
