// Matches the steps of each buffer with those of its counterpart.
//
// While loops are aligned, a buffer's first step stands for all of it. The steps that one of the
// two has beyond the other's stay unmatched, so that no step gets a partner in some other buffer.
import bitset { BitSet }
import ./landmarks { Landmarks }
import ./matching { Link, Matching }
import ./pairing { Key, Pairer }
import ./trace { BlockId, PathId, Trace, no_block }

pub fn link_steps(edit matching: Matching, landmarks: Landmarks, salt: u64, part_size: Size) {
  if not matching.has_steps() { return }

  paths = matching.paths_with_steps()
  has_steps = matching.before.sites.map(site => paths.has(site.path))
  parts = matching.before.map_parts(part_size, (from, to) => {
    pair_steps(
      matching.before, matching.after, matching.partners, has_steps, landmarks, salt, from, to,
    )
  })

  for part in parts {
    for first in part.firsts { matching.unlink(first) }
    matching.link_all(part.links)
    matching.reshaped_paths.add_all(part.reshaped_paths)
  }
}

// The links that replace those of some old buffers' first steps.
data Part { firsts: List<BlockId> = [], links: List<Link> = [], reshaped_paths: BitSet = BitSet() }

// Does the old buffers that start in `from..to`.
simd fn pair_steps(
  before: Trace,
  after: Trace,
  partners: [BlockId],
  has_steps: [Bool],  // For each of the old trace's sites, whether its call path has any reallocs.
  landmarks: Landmarks,
  salt: u64,
  from: Size,
  to: Size,
) -> Part {
  var part = Part {}, pairer = Pairer(salt), was = Buffer {}, now = Buffer {}
  for id in from..to {
    (first, partner) = (BlockId(id), partners[id])
    if not has_steps[before.site_ids.get(id)] or partner == no_block { continue }

    was.load(before, first)
    now.load(after, partner)
    if was.sizes != now.sizes { part.reshaped_paths.add(before.path(first)) }
    if was.steps.size != now.steps.size {
      drop_extra_steps(edit was, edit now, before.path(first), landmarks, edit pairer)
    }

    part.firsts.push(first)
    for at, step in was.steps { part.links.push(Link { before: step, after: now.steps[at] }) }
  }

  part
}

// One of these holds many buffers in turn, so that its lists are only allocated once.
data Buffer {
  steps: List<BlockId> = [],
  sizes: List<Int> = [],
  keys: List<Key> = [],
  paired: List<BlockId> = [],
}

inline fn Buffer.load(edit self, trace: Trace, first: BlockId) {
  @steps.clear()
  @sizes.clear()
  trace.each_step(first, id => {
    @steps.push(id)
    @sizes.push(trace.size(id))
  })
}

// Landmarks only decide which steps are the extra ones. The rest are left in order.
fn drop_extra_steps(
  edit was: Buffer,
  edit now: Buffer,
  path: PathId,
  landmarks: Landmarks,
  edit pairer: Pairer,
) {
  was.list_keys(path, landmarks)
  now.list_keys(path, landmarks)
  pairer.pair_up(was.keys, now.keys, (i, j) => {
    was.paired.push(was.steps[i])
    now.paired.push(now.steps[j])
  })

  was.keep_paired()
  now.keep_paired()
}

inline fn Buffer.list_keys(edit self, path: PathId, landmarks: Landmarks) {
  @keys.clear()
  for size in @sizes {
    @keys.push(Key { path, signature: landmarks.signature(path, size) })
  }
}

inline fn Buffer.keep_paired(edit self) {
  swap(edit @steps, edit @paired)
  @steps.sort()
  @paired.clear()
}
