// Aligns the allocations of one pair of rounds, by folding and pairing the loops inside them.
import ./loops { Folder, Allocation }
import ./matching { Link }
import ./pairing { Key, Pairer }

// Each level is another pass over the allocations. Loops that nest deeper are matched by order
// alone.
const max_loop_depth = 16

// The allocations from `start` up to `end`. For a round, the first is its head.
data Span { start: u32, end: u32 }

// One trace's round, and the inner rounds or single allocations that are about to be paired.
pub type Side {
  pub allocations: List<Allocation> = [],
  keys: List<Key> = [],
  spans: List<Span> = [],
}

// One of these aligns many pairs in turn, so that its lists are only allocated once.
pub type RoundAligner {
  pub before: Side = Side {},
  pub after: Side = Side {},
  pub links: List<Link> = [],
  folder: Folder,
  pairer: Pairer,
  waiting: List<(Span, Span)> = [],  // A stack of the paired rounds at each level.
}

pub fn RoundAligner.new(path_count: Size, salt: u64) -> RoundAligner {
  RoundAligner { folder: Folder(path_count), pairer: Pairer(salt) }
}

// Adds links for the allocations that have been put in each side, which begin with the same head.
pub fn RoundAligner.align(edit self) {
  @align_rounds(
    Span { start: 0, end: u32(@before.allocations.size) },
    Span { start: 0, end: u32(@after.allocations.size) },
    1,
  )
}

inline fn RoundAligner.align_rounds(edit self, old_round: Span, new_round: Span, depth: Int) {
  @link(old_round.start, new_round.start)
  before = Span { ..old_round, start: old_round.start + 1 }
  after = Span { ..new_round, start: new_round.start + 1 }
  if before.start == before.end or after.start == after.end { return }

  if have_same_paths(@before.part(before), @after.part(after)) {
    for offset in 0..before.end - before.start {
      @link(before.start + offset, after.start + offset)
    }
  } else {
    @align_bodies(before, after, depth)
  }
}

simd fn RoundAligner.align_bodies(edit self, before: Span, after: Span, depth: Int) {
  enough = @links.size + min(before.end - before.start, after.end - after.start)
  if depth < max_loop_depth and @folder.find_inner_loops(@before.part(before), @after.part(after)) {
    @before.list_rounds(before, @folder)
    @after.list_rounds(after, @folder)
    first = @waiting.size
    @pairer.pair_up(@before.keys, @after.keys, (i, j) => {
      @waiting.push((@before.spans[i], @after.spans[j]))
    })

    for index in first..@waiting.size {
      (old_round, new_round) = @waiting[index]
      @align_rounds(old_round, new_round, depth + 1)
    }

    @waiting.truncate(first)
    if @links.size == enough { return }
  }

  @before.list_leftovers(before)
  @after.list_leftovers(after)
  @pairer.pair_up(@before.keys, @after.keys, (i, j) => {
    link(
      edit @before.allocations[@before.spans[i].start],
      edit @after.allocations[@after.spans[j].start],
      edit @links,
    )
  })
}

inline fn RoundAligner.link(edit self, before: u32, after: u32) {
  link(edit @before.allocations[before], edit @after.allocations[after], edit @links)
}

inline fn link(edit before: Allocation, edit after: Allocation, edit links: List<Link>) {
  before.is_linked = true
  after.is_linked = true
  links.push(Link { before: before.block, after: after.block })
}

inline fn have_same_paths(before: [Allocation], after: [Allocation]) -> Bool {
  if before.size != after.size { return false }
  for position, allocation in before {
    if allocation.path != after[position].path { return false }
  }

  true
}

inline fn Side.part(self, span: Span) -> [Allocation] { @allocations[span.start..span.end] }

// Cuts the allocations at the heads that were last found. Allocations before the first head are in
// no round. A round's signature is the sum of its allocations'.
inline fn Side.list_rounds(edit self, span: Span, folder: Folder) {
  @make_room(span)

  // It goes backward, and writes a round at every allocation, so that it doesn't have to branch.
  var count = 0, end = span.end, signature: u32 = 0
  for position in reverse span.start..span.end {
    allocation = @allocations[position]
    signature +%= allocation.signature
    @keys[count] = Key { path: allocation.path, signature }
    @spans[count] = Span { start: position, end }
    is_head = folder.is_head(allocation.path)
    count += Int(is_head)
    signature *= u32(not is_head)
    end -= (end - position) * u32(is_head)
  }

  @keep(count)
  @keys.reverse()
  @spans.reverse()
}

inline fn Side.list_leftovers(edit self, span: Span) {
  @make_room(span)
  var count = 0
  for position in span.start..span.end {
    allocation = @allocations[position]
    @keys[count] = Key { path: allocation.path, signature: allocation.signature }
    @spans[count] = Span { start: position, end: position + 1 }
    count += Int(not allocation.is_linked)
  }

  @keep(count)
}

inline fn Side.make_room(edit self, span: Span) {
  @keys.grow_to(span.end - span.start, Key { path: 0, signature: 0 })
  @spans.grow_to(span.end - span.start, Span { start: 0, end: 0 })
}

inline fn Side.keep(edit self, count: Size) {
  @keys.truncate(count)
  @spans.truncate(count)
}
