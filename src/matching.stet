// Which block of one trace stands for which block of the other. The search in align.stet can only
// change that through this module, so however it goes wrong, it can't break the rules here.
import bitset { BitSet }
import ./trace { BlockId, Trace, no_block, share_paths }

// The traces are Frozen so that other cores can read them while one links their blocks.
pub type Matching {
  pub readonly before: Frozen<Trace>,
  pub readonly after: Frozen<Trace>,
  pub readonly partners: List<BlockId>,  // For each old block, a new one or no_block.
  pub readonly taken: BitSet,            // The new blocks that have partners.

  // The call paths of the buffers whose steps differ from their counterparts', in number or size.
  pub reshaped_paths: BitSet = BitSet(),

  // The call paths whose partners are at other points of the job, and so can't measure time.
  pub untimed_paths: BitSet = BitSet(),
}
  claim @partners.size == @before.usage.freed.size
  claim every id: Int {
    @taken.has(id) == (id != no_block and any partner in @partners { partner == id })
  }
  // Partners have the same call path, and no new block is the partner of two old ones.
  claim every id, partner in @partners {
    partner == no_block or (@before.path_of(id) is some(path) and @after.path_of(partner) == path)
  }
  claim every id, partner in @partners {
    every other in 0..id { partner == no_block or @partners[other] != partner }
  }
  claim @before.paths == @after.paths

// Starts with no block matched.
pub fn Matching.new(take before: Trace, take after: Trace) -> Matching {
  claim identical(result.before.usage, before.usage) and trace.has_same_paths(before, result.before)
  claim identical(result.after.usage, after.usage) and trace.has_same_paths(after, result.after)

  share_paths(edit before, edit after)
  Matching {
    partners: List.filled(before.block_count(), no_block),
    taken: BitSet(),
    before: Frozen.of(before),
    after: Frozen.of(after),
  }
}

pub fn Matching.paths(self) -> [Text] { @before.paths }

// Whether a buffer in either trace has more than one step.
pub fn Matching.has_steps(self) -> Bool {
  not (@before.later_steps.is_empty() and @after.later_steps.is_empty())
}

// Returns the call paths where a buffer in either trace does.
pub fn Matching.paths_with_steps(self) -> BitSet {
  var paths = @before.paths_with_steps()
  paths.add_all(@after.paths_with_steps())
  paths
}

// Returns the call paths that either trace has on several threads.
pub fn Matching.racing_paths(self) -> BitSet {
  var paths = @before.racing_paths()
  paths.add_all(@after.racing_paths())
  paths
}

// Makes each block of some call paths a buffer of its own, in both traces. They're changed in
// place, so long as nothing else holds them yet.
pub fn Matching.split_buffers(edit self, paths: BitSet) {
  claim identical(@before.usage, old @before.usage) and trace.has_same_paths(old @before, @before)
  claim identical(@after.usage, old @after.usage) and trace.has_same_paths(old @after, @after)

  @before.edit_value(before => before.split_buffers(paths))
  @after.edit_value(after => after.split_buffers(paths))
}

pub fn Matching.partner(self, before: Int) -> BlockId? {
  if @partners[before] == no_block { none } else { @partners[before] }
}

pub inline fn Matching.link(edit self, before: BlockId, after: BlockId) {
  require after != no_block, @partners[before] == no_block, not @taken.has(after)
  require @before.path(before) == @after.path(after)

  @partners[before] = after
  @taken.add(after)
}

pub data Link { before: BlockId, after: BlockId }

const lookahead = 16  // How many links ahead their blocks are fetched.

pub simd fn Matching.link_all(edit self, links: [Link]) {
  for index, link in links {
    ahead = links[min(index + lookahead, links.size - 1)]
    @partners.prefetch(ahead.before)
    @before.site_ids.narrow.prefetch(ahead.before)
    @after.site_ids.narrow.prefetch(ahead.after)
    @link(link.before, link.after)
  }
}

pub fn Matching.unlink(edit self, before: BlockId) {
  after = @partner(before) else return
  @partners[before] = no_block
  @taken.remove(after)
}

// Visits the new blocks in `from..to` that have no partner, in order.
pub inline fn Matching.each_untaken(self, from: Size, to: Size, visit: fn(BlockId)) {
  words = @taken.key()
  for word in from / 64..to.ceil_div(64) {
    var untaken = ~(words.get(word) else 0)
    while untaken != 0 {
      id = 64 * word + untaken.trailing_zeros()
      if from <= id < to { visit(BlockId(id)) }
      untaken &= untaken - 1
    }
  }
}

// Does the same for the old blocks.
pub inline fn Matching.each_unpartnered(self, from: Size, to: Size, visit: fn(BlockId)) {
  for index, partner in @partners[from..to] {
    if partner == no_block { visit(BlockId(from + index)) }
  }
}
