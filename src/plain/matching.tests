// Which block of one trace stands for which block of the other. The search in align.tests can only
// change that through this module, so however it goes wrong, it can't break the rules here.
import ./trace { BlockId, PathId, Trace, share_paths }

const unmatched: BlockId = 0xffff_ffff  // The parser refuses a trace long enough to use this id.

// A trace, and the partner in the other trace of each of its blocks.
pub type Side { pub readonly trace: Trace, partners: List<BlockId> }

pub fn Side.partner(self, id: Int) -> BlockId? {
  if @partners[id] == unmatched { none } else { @partners[id] }
}

pub fn Side.is_matched(self, id: Int) -> Bool { @partner(id) is not none }

pub type Matching {
  pub readonly before: Side,
  pub readonly after: Side,
  pub reshaped_paths: Set<PathId> = Set(),
  pub untimed_paths: Set<PathId> = Set(),
}

// Starts with no block matched.
pub fn Matching.new(take before: Trace, take after: Trace) -> Matching {
  share_paths(edit before, edit after)
  Matching {
    before: Side { partners: List.filled(before.blocks.size, unmatched), trace: before },
    after: Side { partners: List.filled(after.blocks.size, unmatched), trace: after },
  }
}

pub fn Matching.paths(self) -> [Text] { @before.trace.paths }

pub fn Matching.link(edit self, before: BlockId, after: BlockId) {
  require before != unmatched, after != unmatched
  require not @before.is_matched(before), not @after.is_matched(after)
  require @before.trace.blocks[before].path == @after.trace.blocks[after].path

  @before.partners[before] = after
  @after.partners[after] = before
}

// Links two blocks, and leaves any partners that they had unmatched.
pub fn Matching.relink(edit self, before: BlockId, after: BlockId) {
  if @after.partner(after) is some(rival) { @unlink(rival) }
  @unlink(before)
  @link(before, after)
}

pub fn Matching.unlink(edit self, before: BlockId) {
  after = @before.partner(before) else return
  @before.partners[before] = unmatched
  @after.partners[after] = unmatched
}

// Returns a side in which each buffer's first step lives until its last is freed. On the `reshaped`
// call paths, only the first is matched, if any of them is.
pub fn Side.with_whole_buffers(self, reshaped: Set<PathId>) -> Side {
  var trace = @trace, partners = @partners
  for first, steps in @trace.buffers {
    trace.blocks[first].freed = @trace.blocks[steps[steps.size - 1]].freed
    if not reshaped.has(trace.blocks[first].path) { continue }

    for step in steps { partners[step] = unmatched }
    partners[first] = steps.filter_map(step => @partner(step)).first() else unmatched
  }

  Side { trace, partners }
}
