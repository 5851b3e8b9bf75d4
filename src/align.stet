// Decides which blocks to match.
//
// Both traces are folded into loops, and their rounds are paired, whichever threads ran them. The
// bodies of each pair are aligned in the same way. What's left over at each level is matched by
// call path and order, so a block's partner comes from the innermost pair of rounds that has one to
// spare. A level takes a few passes over its steps, and no step is compared with all the others.
//
// This module does the outermost level, and rounds.stet the rest.
import cores
import parallel
import ./landmarks { Landmarks }
import ./lanes { Lane, Lanes }
import ./loops { Folder, Step }
import ./matching { Matching }
import ./pairing { Key, Pairer }
import ./regrowth { follow_regrown_blocks }
import ./rounds { Link, RoundAligner }
import ./trace { BlockId, PathId, Trace, no_block }

// About how many blocks a core takes at a time.
const usual_part_size = 1 << 15

pub fn align(take before: Trace, take after: Trace, part_size: Size = usual_part_size) -> Matching {
  var matching = Matching(before, after)
  salt = u64(Random.below(Int.max_value()))
  is_shared = shared_paths(matching)
  (landmarks, (old_lanes, new_lanes)) = parallel.both_complete(
    () => Landmarks(matching.before, matching.after),
    () => parallel.both_complete(
      () => Lanes(matching.before, is_shared),
      () => Lanes(matching.after, is_shared),
    ),
  )

  matching = link_rounds(matching, old_lanes, new_lanes, landmarks, salt, part_size)
  link_leftovers(edit matching, landmarks, salt, part_size)
  follow_regrown_blocks(edit matching)
  matching
}

fn shared_paths(matching: Matching) -> List<Bool> {
  (old_counts, new_counts) = (matching.before.block_counts(), matching.after.block_counts())
  List.filled_by(old_counts.size, path => old_counts[path] > 0 and new_counts[path] > 0)
}

// A site's call path, and whether its blocks start rounds of an outermost loop.
data Role { path: PathId, is_head: Bool }

// A trace that's been folded into its outermost loops.
type Folded { trace: Frozen<Trace>, lanes: Lanes, roles: List<Role> }

fn fold(matching: Matching, take old_lanes: Lanes, take new_lanes: Lanes) -> (Folded, Folded) {
  var all = List<Route>()
  for lane in old_lanes.list {
    all.push(Route { trace: matching.before, lanes: old_lanes, lane })
  }

  for lane in new_lanes.list {
    all.push(Route { trace: matching.after, lanes: new_lanes, lane })
  }

  all.sort_with(goes_first)
  var folder = Folder(matching.paths().size)
  folder.find_outer_loops(all.map(route => route.lane.outline[..]))
  old_roles = roles(matching.before, folder)
  new_roles = roles(matching.after, folder)
  (
    Folded { trace: matching.before, lanes: old_lanes, roles: old_roles },
    Folded { trace: matching.after, lanes: new_lanes, roles: new_roles },
  )
}

fn roles(trace: Trace, folder: Folder) -> List<Role> {
  trace.sites.map(site => Role { path: site.path, is_head: folder.is_head(site.path) })
}

// A lane, with what it takes to follow it.
data Route { trace: read Trace, lanes: read Lanes, lane: read Lane }

// Orders lanes as loops.goes_first does lists of steps.
fn goes_first(a: Route, b: Route) -> Bool {
  if a.lane.size != b.lane.size { return a.lane.size > b.lane.size }

  var in_a = a.lane.outline[0].block, in_b = b.lane.outline[0].block
  while in_a != no_block {
    if a.trace.path(in_a) != b.trace.path(in_b) { return a.trace.path(in_a) < b.trace.path(in_b) }
    (in_a, in_b) = (a.lanes.next(in_a), b.lanes.next(in_b))
  }

  false
}

inline fn Folded.role(self, id: BlockId) -> Role { @roles[@trace.site_ids.get(id)] }

// Visits the steps of the round that begins at `head`.
inline fn Folded.each_step(self, head: BlockId, visit: fn(BlockId, PathId)) {
  var id = head, role = @role(head)
  loop {
    visit(id, role.path)
    id = @lanes.next(id)
    if id == no_block { return }
    role = @role(id)
    if role.is_head { return }
  }
}

// Rounds or single blocks, in order, with the key of each.
data Listing { blocks: List<BlockId> = [], keys: List<Key> = [] }

fn Listing.add(edit self, block: BlockId, key: Key) {
  @blocks.push(block)
  @keys.push(key)
}

// Lists each part of a trace's blocks on any core, and joins the listings.
inline fn list_parts(
  count: Size,
  part_size: Size,
  list: pure fn(BlockId, BlockId) -> Listing,
) -> Listing {
  parts = parallel.filled_by(count.ceil_div(part_size), part => {
    list(BlockId(part * part_size), BlockId(min((part + 1) * part_size, count)))
  })

  var all = Listing {}
  for part in parts {
    all.blocks.extend(part.blocks)
    all.keys.extend(part.keys)
  }

  all
}

// Lists the heads in `from..to`. A round's signature is the sum of its steps'.
simd fn Folded.rounds_in(self, from: BlockId, to: BlockId, landmarks: Landmarks) -> Listing {
  var rounds = Listing {}
  for head in from..to {
    role = @role(head)
    if not role.is_head { continue }

    var signature: u32 = 0
    @each_step(head, (id, path) => { signature +%= landmarks.signature(path, @trace.size(id)) })
    rounds.add(head, Key { path: role.path, signature })
  }

  rounds
}

// Returns the heads of each pair of rounds.
fn pair_rounds(
  before: Folded,
  after: Folded,
  landmarks: Landmarks,
  salt: u64,
  part_size: Size,
) -> List<Link> {
  old_rounds = list_parts(
    before.trace.block_count(),
    part_size,
    (from, to) => before.rounds_in(from, to, landmarks),
  )
  new_rounds = list_parts(
    after.trace.block_count(),
    part_size,
    (from, to) => after.rounds_in(from, to, landmarks),
  )
  pair(old_rounds, new_rounds, salt)
}

simd fn pair(before: Listing, after: Listing, salt: u64) -> List<Link> {
  var pairer = Pairer(salt), links = List<Link>()
  pairer.pair_up(before.keys, after.keys, (i, j) => {
    links.push(Link { before: before.blocks[i], after: after.blocks[j] })
  })

  links
}

fn link_rounds(
  take matching: Matching,
  take old_lanes: Lanes,
  take new_lanes: Lanes,
  landmarks: Landmarks,
  salt: u64,
  part_size: Size,
) -> Matching {
  (before, after) = fold(matching, old_lanes, new_lanes)
  heads = pair_rounds(before, after, landmarks, salt, part_size)

  // Each part needs scratch space for every call path, so it has more blocks than there are paths.
  blocks_per_part = max(part_size, 2 * matching.paths().size)
  parts = heads.chunks(heads.size / (matching.partners.size / blocks_per_part + 1) + 1).list()
  cores.fold(
    parts,
    :any_order,
    matching,
    part => align_rounds(before, after, part, landmarks, salt),
    (edit linked, take links) => link_all(edit linked, links),
  )
}

simd fn link_all(edit matching: Matching, links: [Link]) {
  for link in links { matching.link(link.before, link.after) }
}

simd fn align_rounds(
  before: Folded,
  after: Folded,
  heads: [Link],
  landmarks: Landmarks,
  salt: u64,
) -> List<Link> {
  var aligner = RoundAligner(before.trace.paths.size, salt)
  for pair in heads {
    // Most rounds are the same in both builds.
    if link_if_alike(before, after, pair, edit aligner.links) { continue }

    before.copy_round(pair.before, landmarks, edit aligner.before.steps)
    after.copy_round(pair.after, landmarks, edit aligner.after.steps)
    aligner.align()
  }

  take aligner.links
}

// If the two rounds have the same call paths, this links them step by step and returns true.
inline fn link_if_alike(
  before: Folded,
  after: Folded,
  heads: Link,
  edit links: List<Link>,
) -> Bool {
  first = links.size
  var pair = heads
  loop {
    links.push(pair)
    pair = Link { before: before.lanes.next(pair.before), after: after.lanes.next(pair.after) }
    old_role = before.role_or_end(pair.before)
    new_role = after.role_or_end(pair.after)
    if old_role.is_head & new_role.is_head { return true }
    if old_role.path != new_role.path { break }
  }

  links.truncate(first)
  false
}

// The end of a lane ends a round, as a head does.
inline fn Folded.role_or_end(self, id: BlockId) -> Role {
  if id == no_block { Role { path: PathId.max_value(), is_head: true } } else { @role(id) }
}

inline fn Folded.copy_round(self, head: BlockId, landmarks: Landmarks, edit steps: List<Step>) {
  steps.clear()
  @each_step(head, (block, path) => {
    steps.push(Step { block, path, signature: landmarks.signature(path, @trace.size(block)) })
  })
}

// Blocks of different call paths never compete, so the paths are dealt out to this many jobs.
const leftover_jobs = 4

fn link_leftovers(edit matching: Matching, landmarks: Landmarks, salt: u64, part_size: Size) {
  is_shared = shared_paths(matching)
  before = list_parts(matching.before.block_count(), part_size, (from, to) => {
    var leftovers = Listing {}
    matching.each_unpartnered(
      from,
      to,
      id => leftovers.add_block(matching.before, id, is_shared, landmarks),
    )
    leftovers
  })

  var is_wanted = List.filled(is_shared.size, false)
  for key in before.keys { is_wanted[key.path] = true }
  after = list_parts(matching.after.block_count(), part_size, (from, to) => {
    var leftovers = Listing {}
    matching.each_untaken(
      from,
      to,
      id => leftovers.add_block(matching.after, id, is_wanted, landmarks),
    )
    leftovers
  })

  jobs = parallel.filled_by(leftover_jobs, job => pair(before.share(job), after.share(job), salt))
  for links in jobs { link_all(edit matching, links) }
}

inline fn Listing.add_block(
  edit self,
  trace: Trace,
  id: BlockId,
  is_wanted: [Bool],
  landmarks: Landmarks,
) {
  path = trace.path(id)
  if is_wanted[path] {
    @add(id, Key { path, signature: landmarks.signature(path, trace.size(id)) })
  }
}

fn Listing.share(self, job: Int) -> Listing {
  var result = Listing {}
  for index, key in @keys {
    if key.path % leftover_jobs == job { result.add(@blocks[index], key) }
  }

  result
}
