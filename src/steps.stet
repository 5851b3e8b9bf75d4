// Matches the steps of each buffer with those of its counterpart.
//
// While loops are aligned, a buffer's first step stands for all of it. The steps that one of the
// two has beyond the other's stay unmatched, so that no step gets a partner in some other buffer.
import bitset { BitSet }
import parallel
import ./landmarks { Landmarks }
import ./matching { Link, Matching }
import ./pairing { Key, Pairer }
import ./trace { BlockId, PathId, Trace, no_block }

// Where buffers were added or removed, a realloc may be all that tells one round of a loop from the
// next, or may have become a free and an alloc. So if one thread takes just the same steps from a
// call path in both traces, by realloc or not, this makes each of them a buffer of its own.
pub fn split_unchanged_buffers(edit before: Trace, edit after: Trace) {
  paths = Set.of(reallocating_paths(before) + reallocating_paths(after))
  (old_ids, new_ids) = (on_one_thread(before, paths), on_one_thread(after, paths))
  (old_counts, new_counts) = (before.buffer_counts(), after.buffer_counts())

  // Changes at two call paths can cancel in the total.
  has_other_total = old_counts.sum() != new_counts.sum()
  wanted = Set.of(old_ids.keys().filter(path => {
    new_ids.get(path) is some(id)
      and (has_other_total or new_counts[id] != old_counts[old_ids[path]])
  }))

  if wanted.is_empty() { return }

  (old_blocks, new_blocks) = parallel.both_complete(
    () => before.by_path(blocks_of(before, wanted)),
    () => after.by_path(blocks_of(after, wanted)),
  )

  unchanged = Set.of(parallel.filter(wanted.keys(), path => {
    (was, now) = (old_blocks[old_ids[path]], new_blocks[new_ids[path]])
    was.size == now.size and follows(before, was, after, now) and follows(after, now, before, was)
  }))

  if unchanged.is_empty() { return }

  split_buffers(edit before, unchanged)
  split_buffers(edit after, unchanged)
}

fn reallocating_paths(trace: Trace) -> List<Text> {
  trace.paths_with_steps().list().map(path => trace.paths[path])
}

fn blocks_of(trace: Trace, paths: Set<Text>) -> BitSet {
  trace.blocks_of(trace.paths_where(path => paths.has(trace.paths[path])))
}

// Returns the ids of those call paths that have just one thread.
fn on_one_thread(trace: Trace, paths: Set<Text>) -> Map<Text, PathId> {
  var ids = Map<Text, PathId>()
  if paths.is_empty() { return ids }

  counts = trace.block_counts()
  for site in trace.sites {
    path = trace.paths[site.path]
    if site.count == counts[site.path] and paths.has(path) { ids[path] = site.path }
  }

  ids
}

// Whether a call path's blocks in the other trace have the sizes of these, and are freed at the
// same place among them wherever these are reallocated.
fn follows(trace: Trace, blocks: [BlockId], other: Trace, others: [BlockId]) -> Bool {
  for at, id in blocks {
    if trace.size(id) != other.size(others[at]) { return false }
    if not trace.earlier_steps.has(id) { continue }

    step = trace.usage.freed[id]
    next = if blocks[at + 1] == step {
      at + 1
    } else {
      blocks.partition_point(block => block < step)
    }

    if not (others[next - 1] < other.usage.freed[others[at]] <= others[next]) { return false }
  }

  true
}

fn split_buffers(edit trace: Trace, paths: Set<Text>) {
  is_split = trace.paths.map(path => paths.has(path))
  for edit site in trace.sites {
    if is_split[site.path] { site.later_steps = 0 }
  }

  blocks = blocks_of(trace, paths)
  trace.earlier_steps.remove_all(blocks)
  trace.later_steps.remove_all(blocks)
}

pub fn link_steps(edit matching: Matching, landmarks: Landmarks, salt: u64, part_size: Size) {
  if not matching.has_steps() { return }

  paths = matching.paths_with_steps()
  has_steps = matching.before.sites.map(site => paths.has(site.path))
  parts = matching.before.map_parts(part_size, (from, to) => {
    pair_steps(
      matching.before, matching.after, matching.partners, has_steps, landmarks, salt, from, to,
    )
  })

  for part in parts {
    for first in part.firsts { matching.unlink(first) }
    matching.link_all(part.links)
    matching.reshaped_paths.add_all(part.reshaped_paths)
  }
}

// The links that replace those of some old buffers' first steps.
data Part { firsts: List<BlockId> = [], links: List<Link> = [], reshaped_paths: BitSet = BitSet() }

// Does the old buffers that start in `from..to`.
simd fn pair_steps(
  before: Trace,
  after: Trace,
  partners: [BlockId],
  has_steps: [Bool],  // For each of the old trace's sites, whether its call path has any reallocs.
  landmarks: Landmarks,
  salt: u64,
  from: Size,
  to: Size,
) -> Part {
  var part = Part {}, pairer = Pairer(salt), was = Buffer {}, now = Buffer {}
  for id in from..to {
    (first, partner) = (BlockId(id), partners[id])
    if not has_steps[before.site_ids.get(id)] or partner == no_block { continue }

    was.load(before, first)
    now.load(after, partner)
    if was.sizes != now.sizes { part.reshaped_paths.add(before.path(first)) }
    if was.steps.size != now.steps.size {
      drop_extra_steps(edit was, edit now, before.path(first), landmarks, edit pairer)
    }

    part.firsts.push(first)
    for at, step in was.steps { part.links.push(Link { before: step, after: now.steps[at] }) }
  }

  part
}

// One of these holds many buffers in turn, so that its lists are only allocated once.
data Buffer {
  steps: List<BlockId> = [],
  sizes: List<Int> = [],
  keys: List<Key> = [],
  paired: List<BlockId> = [],
}

inline fn Buffer.load(edit self, trace: Trace, first: BlockId) {
  @steps.clear()
  @sizes.clear()
  trace.each_step(first, id => {
    @steps.push(id)
    @sizes.push(trace.size(id))
  })
}

// Landmarks only decide which steps are the extra ones. The rest are left in order.
fn drop_extra_steps(
  edit was: Buffer,
  edit now: Buffer,
  path: PathId,
  landmarks: Landmarks,
  edit pairer: Pairer,
) {
  was.list_keys(path, landmarks)
  now.list_keys(path, landmarks)
  pairer.pair_up(was.keys, now.keys, (i, j) => {
    was.paired.push(was.steps[i])
    now.paired.push(now.steps[j])
  })

  was.keep_paired()
  now.keep_paired()
}

inline fn Buffer.list_keys(edit self, path: PathId, landmarks: Landmarks) {
  @keys.clear()
  for size in @sizes {
    @keys.push(Key { path, signature: landmarks.signature(path, size) })
  }
}

inline fn Buffer.keep_paired(edit self) {
  swap(edit @steps, edit @paired)
  @steps.sort()
  @paired.clear()
}
