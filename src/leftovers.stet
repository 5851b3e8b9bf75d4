// Matches the blocks that no pair of rounds had a partner for, by call path and order.
import cores
import ./landmarks { Landmarks }
import ./matching { Link, Matching }
import ./pairing { Key }
import ./trace { BlockId, Trace }
import ./unchanged { Shapes }

// Blocks of different call paths never compete, so the paths are dealt into groups. Each group is
// paired on its own, on any core, and in much less memory than all would take.
const group_count = 64

// Some blocks of each group, in order.
type Groups { blocks: List<List<BlockId>> = List.filled(group_count, List<BlockId>()) }

inline fn Groups.add_if_wanted(edit self, trace: Trace, id: BlockId, is_wanted: [Bool]) {
  path = trace.path(id)
  if is_wanted[path] and not trace.later_steps.has(id) { @blocks[path % group_count].push(id) }
}

pub fn link_leftovers(
  take matching: Matching,
  is_shared: [Bool],
  landmarks: Landmarks,
  salt: u64,
  part_size: Size,
) -> Matching {
  before = copy matching.before
  after = copy matching.after
  old_parts = before.map_parts(part_size, (from, to) => {
    var groups = Groups {}
    matching.each_unpartnered(from, to, id => groups.add_if_wanted(before, id, is_shared))
    groups
  })

  busy = List
    .filled_by(group_count, group => group)
    .filter(group => old_parts.any(part => not part.blocks[group].is_empty()))
  if busy.is_empty() { return matching }

  new_parts = after.map_parts(part_size, (from, to) => {
    var groups = Groups {}
    matching.each_untaken(from, to, id => groups.add_if_wanted(after, id, is_shared))
    groups
  })

  cores.fold(
    busy,
    :any_order,
    matching,
    group => {
      var shapes = Shapes()
      (old_blocks, old_keys) = gather(before, old_parts, group, landmarks, edit shapes)
      (new_blocks, new_keys) = gather(after, new_parts, group, landmarks, edit shapes)
      pairing.links(old_blocks, old_keys, new_blocks, new_keys, salt)
    },
    (edit linked, take links) => linked.link_all(links),
  )
}

// Returns a group's blocks, and their keys.
simd fn gather(
  trace: Trace,
  parts: [Groups],
  group: Int,
  landmarks: Landmarks,
  edit shapes: Shapes,
) -> (List<BlockId>, List<Key>) {
  var blocks = List<BlockId>()
  for part in parts { blocks.extend(part.blocks[group]) }

  keys = List.filled_by(blocks.size, index => {
    ahead = blocks[min(index + 16, blocks.size - 1)]
    trace.site_ids.narrow.prefetch(ahead)
    trace.usage.sizes.narrow.prefetch(ahead)
    path = trace.path(blocks[index])
    signature = if landmarks.is_matched_by_size(path) {
      shapes.number(trace, blocks[index])
    } else {
      landmarks.of_buffer(trace, blocks[index], path)
    }

    Key { path, signature }
  })

  (blocks, keys)
}
