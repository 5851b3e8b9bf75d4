// Decides which blocks to match.
import ./matching { Matching }
import ./pairing { pair_by_key }
import ./trace { BlockId, PathId, Trace }

// Matches the blocks of each call path in the order that they were allocated.
pub fn align(take before: Trace, take after: Trace) -> Matching {
  var matching = Matching(before, after)
  var left = steps(matching.before.trace), right = steps(matching.after.trace)
  pair_by_key(edit left, edit right, step => step.path, (a, b) => matching.link(a.block, b.block))
  matching
}

data Step { block: BlockId, path: PathId }

fn steps(trace: Trace) -> List<Step> {
  List.filled_by(trace.blocks.size, id => Step { block: BlockId(id), path: trace.blocks[id].path })
}
