// Follows each thread through a trace, passing over the call paths that the other trace lacks,
// since their blocks can't be matched. It also passes over all but the first step of each buffer.
//
// A job that starts a thread for each round has no loop on any one of them. So each thread is
// appended to an earlier one that began at the same call path and has already finished, if there is
// one. The result is a lane.
import ./loops { Allocation }
import ./packed { Packed }
import ./trace { BlockId, PathId, Site, Trace, no_block }

pub data Lane {
  size: Size,

  // The first and last allocation of each site, in order. These decide where the lane's loops are.
  outline: List<Allocation>,
}

pub type Lanes {
  pub readonly list: List<Lane>,
  gaps: Packed<u8>,  // How far each block is from the next in its lane, or 0. The last comes first.
}

pub fn Lanes.new(trace: Trace, is_shared: [Bool]) -> Lanes {
  sites = without_later_steps(trace).filter(site => is_shared[site.path])
  lane_of_thread = join_successive_threads(sites, trace.thread_count)
  lane_count = (lane_of_thread.max() else -1) + 1
  var list = List.filled(lane_count, Lane { size: 0, outline: [] })
  for site in sites {
    edit lane = list[lane_of_thread[site.thread]]
    lane.size += site.count
    lane.outline.push(Allocation { block: site.first, path: site.path })
    if site.count > 1 {
      lane.outline.push(Allocation { block: site.last, path: site.path })
    }
  }

  for edit lane in list { lane.outline.sort_by_int(allocation => allocation.block) }

  // The blocks that are passed over get a lane of their own, which nothing follows.
  lane_of_site = trace.sites.map(site => {
    lane = lane_of_thread[site.thread]
    u32(if is_shared[site.path] and lane >= 0 { lane } else { lane_count })
  })

  Lanes { gaps: gaps(trace, lane_of_site, lane_count), list }
}

// Returns the sites that the trace would have if each buffer were just its first step.
fn without_later_steps(trace: Trace) -> List<Site> {
  if trace.later_steps.is_empty() { return trace.sites }

  count = trace.block_count()
  firsts = nearest_starts(trace, site => site.first, turn => turn)
  lasts = nearest_starts(trace, site => site.last, turn => count - 1 - turn)
  var sites = List<Site>()
  for at, site in trace.sites {
    if site.count == site.later_steps { continue }

    sites.push(Site {
      path: site.path,
      thread: site.thread,
      count: site.count - site.later_steps,
      first: firsts[at],
      last: lasts[at],
    })
  }

  sites.sort_by_int(site => site.first)
  sites
}

// Returns each site's block that starts a buffer and is nearest to one end of the trace. That's
// usually the site's own `end`. For the rest, it tries each `block` in turn until it has them all.
inline fn nearest_starts(
  trace: Trace,
  end: fn(Site) -> BlockId,
  block: fn(Int) -> Int,
) -> List<BlockId> {
  var starts = trace.sites.map(site => {
    if site.count > site.later_steps and trace.later_steps.has(end(site)) {
      no_block
    } else {
      end(site)
    }
  })

  var missing = starts.count(start => start == no_block), turn = 0
  while missing > 0 {
    id = block(turn)
    edit start = starts[trace.site_ids.get(id)]
    if start == no_block and not trace.later_steps.has(id) {
      start = BlockId(id)
      missing -= 1
    }

    turn += 1
  }

  starts
}

simd fn gaps(trace: Trace, lane_of_site: [u32], spare_lane: Size) -> Packed<u8> {
  var result = Packed<u8>.new(), upcoming = List.filled(spare_lane + 1, BlockId(0))
  (count, later) = (trace.block_count(), trace.later_steps.key())
  result.extend_in_turn(count, index => {
    id = count - 1 - index
    var lane = Int(lane_of_site[trace.site_ids.get(id)])

    // A branch on the block's own bit would often be mispredicted.
    if later.get(id / 64) is some(bits) {
      lane = max(lane, spare_lane * Int((bits >> (id % 64)) & 1))
    }

    max(replace(edit upcoming[lane], BlockId(id)) - id, 0)
  })

  result
}

// Returns the next block in the same lane, or no_block.
pub inline fn Lanes.next(self, id: BlockId) -> BlockId {
  gap = @gaps.get(@gaps.size() - 1 - id)
  if gap == 0 { no_block } else { BlockId(id + gap) }
}

data Ending { block: BlockId, lane: Size }

fn is_earlier(a: Ending, b: Ending) -> Bool { a.block < b.block }

// Returns each thread's lane, or -1 if it has none of the sites.
fn join_successive_threads(sites: [Site], thread_count: Size) -> List<Int> {
  var last_blocks = List.filled(thread_count, BlockId(0))
  for site in sites {
    last_blocks[site.thread] = max(last_blocks[site.thread], site.last)
  }

  var lanes = List.filled(thread_count, -1), lane_count = 0
  var endings = Map<PathId, Heap<Ending>>()
  for site in sites {
    if lanes[site.thread] >= 0 { continue }

    edit candidates = endings.get_or_insert(site.path, Heap<Ending>())
    block = last_blocks[site.thread]
    if candidates.peek() is some(earliest) and earliest.block < site.first {
      lanes[site.thread] = earliest.lane
      candidates.replace_first(Ending { block, lane: earliest.lane }, is_earlier)
    } else {
      lanes[site.thread] = lane_count
      candidates.push(Ending { block, lane: lane_count }, is_earlier)
      lane_count += 1
    }
  }

  lanes
}
