// For --frames, this finds the frames that only one trace has. A frame is a part of a call path
// between semicolons.
import ./trace { Trace }

pub data Frame { text: Str, blocks: Int }

// Returns the frames that only the first trace's blocks have, and those that only the second's do.
pub fn unshared(before: Trace, after: Trace) -> (List<Frame>, List<Frame>) {
  (old_counts, new_counts) = (count_frames(before), count_frames(after))
  (missing_from(new_counts, old_counts), missing_from(old_counts, new_counts))
}

// A frame that recurs in a call path only counts that path's blocks once.
data Count { blocks: Int = 0, latest_path: Size? = none }

fn count_frames(trace: Trace) -> Map<Str, Count> {
  var counts = Map<Str, Count>()
  for path, blocks in trace.block_counts() {
    for frame in trace.paths[path].split(';') {
      edit count = counts.get_or_insert(frame, Count {})
      if count.latest_path != path {
        count = Count { blocks: count.blocks + blocks, latest_path: path }
      }
    }
  }

  counts
}

// Those with the most blocks come first.
fn missing_from(others: Map<Str, Count>, counts: Map<Str, Count>) -> List<Frame> {
  var frames = List<Frame>()
  for text, count in counts {
    if not others.has(text) { frames.push(Frame { text, blocks: count.blocks }) }
  }

  frames.sort_by(frame => (-frame.blocks, frame.text))
  frames
}
