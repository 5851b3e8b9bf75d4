// Finds the matched blocks that would throw off the measuring of lifetimes.
//
// When a loop takes fewer rounds over the same rows, the blocks that start its rounds are still
// matched in order, so each is further from its partner than the last. Counting time in those would
// make the rows seem to be freed earlier and earlier. The rows are a truer clock.
import bitset { BitSet }
import parallel
import ./matching { Matching }
import ./path_changes { PathChange }
import ./trace { BlockId, Trace }

// Returns the call paths that are out of line with the `clock`'s, which are unchanged ones that the
// rounds got wrong. Only the first step of each buffer may have been linked.
pub fn drifting_paths(matching: Matching, changes: [PathChange], clock: BitSet) -> BitSet {
  var drifting = BitSet()
  if clock.is_empty() { return drifting }

  paths = matching.before.paths_where(
    path => not (changes[path].has_same_count or changes[path].is_racing)
  )
  (was, now) = parallel.both_complete(
    () => Progress(matching.before, paths, clock),
    () => Progress(matching.after, paths, clock),
  )

  for path, firsts in was.buffers {
    is_out_of_line = firsts.any(first => {
      matching.partner(first) is some(partner) and was.places[first] != now.places[partner]
    })

    if not is_out_of_line { continue }

    with_fewer = if firsts.size < now.buffers[path].size { was } else { now }
    if with_fewer.keeps_up_with(path) { drifting.add(path) }
  }

  drifting
}

type Progress {
  buffers: List<List<BlockId>>,  // For each wanted call path.
  places: List<u32>,  // For each block, how many of the clock's its thread has allocated so far.
}

fn Progress.new(trace: Trace, paths: BitSet, clock: BitSet) -> Progress {
  var counts = List.filled(trace.thread_count, u32(0))
  var places = List.filled(trace.block_count(), u32(0))
  ticks = trace.sites.map(site => (site.thread, u32(clock.has(site.path))))
  for id, edit place in places {
    (thread, tick) = ticks[trace.site_ids.get(id)]
    counts[thread] += tick
    place = counts[thread]
  }

  Progress { buffers: trace.list_by_path(trace.buffers_of(paths)), places }
}

// Whether the clock ticks as often as a call path allocates. A slower one can't stand in for it.
fn Progress.keeps_up_with(self, path: Int) -> Bool {
  firsts = @buffers[path]
  @places[firsts[firsts.size - 1]] - @places[firsts[0]] >= firsts.size - 1
}
