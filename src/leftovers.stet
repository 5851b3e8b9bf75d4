// Matches the blocks that no pair of rounds had a partner for, by call path and order.
import cores
import ./landmarks { Landmarks }
import ./matching { Link, Matching }
import ./pairing { Key }
import ./path_changes { PathChange }
import ./trace { BlockId, Trace }

// Blocks of different call paths never compete, so the paths are dealt into groups. Each group is
// paired on its own, on any core, and in much less memory than all would take.
const group_count = 64

// Some blocks of each group, in order.
type Groups { blocks: List<List<BlockId>> = List.filled(group_count, List<BlockId>()) }

inline fn Groups.add_if_wanted(edit self, trace: Trace, id: BlockId, is_wanted: [Bool]) {
  path = trace.path(id)
  if is_wanted[path] and not trace.later_steps.has(id) { @blocks[path % group_count].push(id) }
}

pub fn link_leftovers(
  take matching: Matching,
  is_shared: [Bool],
  changes: [PathChange],
  landmarks: Landmarks,
  salt: u64,
  part_size: Size,
) -> Matching {
  before = copy matching.before
  after = copy matching.after
  old_parts = before.map_parts(part_size, (from, to) => {
    var groups = Groups {}
    matching.each_unpartnered(from, to, id => groups.add_if_wanted(before, id, is_shared))
    groups
  })

  busy = List
    .filled_by(group_count, group => group)
    .filter(group => old_parts.any(part => not part.blocks[group].is_empty()))
  if busy.is_empty() { return matching }

  new_parts = after.map_parts(part_size, (from, to) => {
    var groups = Groups {}
    matching.each_untaken(from, to, id => groups.add_if_wanted(after, id, is_shared))
    groups
  })

  is_exact = changes.map(change => change.matched_by() is :exact_sizes)
  cores.fold(
    busy,
    :any_order,
    matching,
    group => {
      var shapes = Shapes {}
      (old_blocks, old_keys) = gather(before, old_parts, group, is_exact, landmarks, edit shapes)
      (new_blocks, new_keys) = gather(after, new_parts, group, is_exact, landmarks, edit shapes)
      pairing.links(old_blocks, old_keys, new_blocks, new_keys, salt)
    },
    (edit linked, take links) => linked.link_all(links),
  )
}

// Returns a group's blocks, and their keys.
simd fn gather(
  trace: Trace,
  parts: [Groups],
  group: Int,
  is_exact: [Bool],  // For each call path, whether counterparts have to have the same sizes.
  landmarks: Landmarks,
  edit shapes: Shapes,
) -> (List<BlockId>, List<Key>) {
  var blocks = List<BlockId>()
  for part in parts { blocks.extend(part.blocks[group]) }

  keys = List.filled_by(blocks.size, index => {
    ahead = blocks[min(index + 16, blocks.size - 1)]
    trace.site_ids.narrow.prefetch(ahead)
    trace.usage.sizes.narrow.prefetch(ahead)
    path = trace.path(blocks[index])
    signature = if is_exact[path] {
      shapes.number(trace, blocks[index])
    } else {
      landmarks.of_buffer(trace, blocks[index], path)
    }

    Key { path, signature }
  })

  (blocks, keys)
}

// Gives two buffers the same number just if their steps have the same sizes, as a hash can't.
type Shapes { numbers: Map<(u32?, Int), u32> = Map() }  // By the earlier steps' and a size.

const small = 1 << 31  // A first step that's smaller than this has its size for a number.

inline fn Shapes.number(edit self, trace: Trace, first: BlockId) -> u32 {
  var number: u32? = none
  trace.each_step(first, id => {
    size = trace.size(id)
    number = if number is none and size < small {
      u32(size)
    } else {
      @numbers.get_or_insert((number, size), u32(small + @numbers.size))
    }
  })

  number else panic("a buffer has a step")
}
