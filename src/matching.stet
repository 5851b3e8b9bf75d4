// Which block of one trace stands for which block of the other. The search in align.stet can only
// change that through this module, so however it goes wrong, it can't break the rules here.
import ./trace { BlockId, Trace, share_paths }

const unmatched: BlockId = 0xffff_ffff  // The parser refuses a trace long enough to use this id.

// A trace, and the partner in the other trace of each of its blocks.
pub type Side { pub readonly trace: Trace, partners: List<BlockId> }

pub fn Side.partner(self, id: Int) -> BlockId? {
  if @partners[id] == unmatched { none } else { @partners[id] }
}

pub fn Side.is_matched(self, id: Int) -> Bool { @partner(id) is not none }

pub type Matching { pub readonly before: Side, pub readonly after: Side }
  // Partners name each other, so that no block has two, and they have the same call path.
  claim is_mirrored(@before, @after) and is_mirrored(@after, @before)
  claim @before.trace.paths == @after.trace.paths

spec fn is_mirrored(side: Side, other: Side) -> Bool {
  side.partners.size == side.trace.block_count() and every id, partner in side.partners {
    if partner != unmatched {
      id < unmatched
        and partner < other.partners.size
        and partner < other.trace.block_count()
        and other.partners[partner] == id
        and other.trace.path(partner) == side.trace.path(id)
    }
  }
}

// Starts with no block matched.
pub fn Matching.new(take before: Trace, take after: Trace) -> Matching {
  share_paths(edit before, edit after)
  Matching {
    before: Side { partners: List.filled(before.block_count(), unmatched), trace: before },
    after: Side { partners: List.filled(after.block_count(), unmatched), trace: after },
  }
}

pub fn Matching.paths(self) -> [Text] { @before.trace.paths }

pub fn Matching.link(edit self, before: BlockId, after: BlockId) {
  require before != unmatched, after != unmatched
  require not @before.is_matched(before), not @after.is_matched(after)
  require @before.trace.path(before) == @after.trace.path(after)

  @before.partners[before] = after
  @after.partners[after] = before
}

// Links two blocks, and leaves any partners that they had unmatched.
pub fn Matching.relink(edit self, before: BlockId, after: BlockId) {
  if @after.partner(after) is some(rival) { @unlink(rival) }
  @unlink(before)
  @link(before, after)
}

fn Matching.unlink(edit self, before: BlockId) {
  after = @before.partner(before) else return
  @before.partners[before] = unmatched
  @after.partners[after] = unmatched
}
