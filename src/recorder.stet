// Builds a trace from its batches of events, in order. No address gets past this module.
import ./batch { Batch, Kind, Problem }
import ./live_blocks { LiveBlocks }
import ./sites { Sites }
import ./trace { BlockId, PathId, ThreadId, Trace, no_block }

pub data BadLine { number: Int, problem: Problem }

// The trace's ids for one parser's numbers.
data Glossary { paths: List<PathId> = [], threads: List<ThreadId> = [] }

pub type Recorder {
  trace: Trace = Trace {},
  max_blocks: Size = Int(no_block) - 1,  // A test can lower this.
  live: LiveBlocks,
  sites: Sites = Sites(),
  line_count: Int = 0,
  thread_ids: Map<List<u8>, ThreadId> = Map(),
  path_ids: Map<Text, PathId> = Map(),
  glossaries: List<Glossary> = [],

  // Scratch space, for one batch's blocks.
  paths: List<PathId> = [],
  threads: List<ThreadId> = [],
  site_ids: List<u32> = [],
}

pub fn Recorder.new() -> Recorder { Recorder { live: LiveBlocks() } }

pub fn Recorder.finish(take self) -> Trace {
  var trace = take @trace
  trace.sites = @sites.list
  trace.paths = @path_ids.keys()
  trace.thread_count = @thread_ids.size
  trace
}

// Adds the trace's next batch, given the number of the parser that made it. Fails with the first
// line that's wrong in any way. `progress` is about how much of the trace this batch completes.
pub fn Recorder.add(edit self, events: Batch, parser: Size, progress: F64 = 0.5) {
  first_id = BlockId(@trace.block_count())
  room = @max_blocks - first_id
  count = events_within(events, room)
  sizes = events.sizes.first_items(room)
  @add_sites(events, sizes.size, parser)
  @live.make_room(events.sizes.size, progress)
  ids = @live.apply(events.kinds[..count], events.addresses[..count], first_id)
  done = @trace.usage.follow(events.kinds[..ids.size], ids, sizes)
  @trace.unknown_frees += unknown_frees(ids, events.addresses[..ids.size])
  @trace.failed_allocations += events.failed_allocations
  add_steps(edit @trace, edit @sites, events.kinds[..done], ids[..done])
  problem: Problem? = if done < ids.size {
    :too_many_bytes
  } else if done < count {
    :address_in_use
  } else if done < events.kinds.size {
    :too_many_blocks
  } else {
    events.problem
  }

  @line_count += events.lines_before(done)
  if problem is some(found) {
    fail BadLine { number: @line_count + Int(found is not :cut_short), problem: found }
  }
}

// Returns how many events there's room for the blocks of.
fn events_within(events: Batch, room: Int) -> Size {
  if events.sizes.size <= room { return events.kinds.size }

  var blocks = 0
  for at, kind in events.kinds {
    blocks += Int(kind == batch.alloc)
    if blocks > room { return at }
  }

  events.kinds.size
}

simd fn Recorder.add_sites(edit self, events: Batch, count: Size, parser: Size) {
  @glossaries.grow_to(parser + 1, Glossary {})
  edit glossary = @glossaries[parser]
  for path in events.new_paths {
    glossary.paths.push(@path_ids.get_or_insert(path, PathId(@path_ids.size)))
  }

  for name in events.new_threads {
    glossary.threads.push(@thread_ids.get_or_insert(name, ThreadId(@thread_ids.size)))
  }

  @paths.clear()
  for number in events.paths[..count] { @paths.push(glossary.paths[number]) }
  @threads.clear()
  for number in events.threads[..count] { @threads.push(glossary.threads[number]) }
  @site_ids.grow_to(count, 0)
  edit site_ids = @site_ids[..count]
  @sites.make_room(@path_ids.size, @thread_ids.size)
  @sites.add(BlockId(@trace.block_count()), @paths, @threads, edit site_ids)
  @trace.site_ids.extend_by(count, index => site_ids[index])
}

// Notes each realloc that's from the same call path as the block that it frees.
simd fn add_steps(edit trace: Trace, edit sites: Sites, kinds: [Kind], ids: [BlockId]) {
  var at = 0
  loop {
    at += kinds[at..].find_or_end(batch.release) + 2
    if at > kinds.size { return }

    (freed, id) = (ids[at - 2], ids[at - 1])
    if freed == no_block { continue }

    site = trace.site_ids.get(id)
    if sites.list[trace.site_ids.get(freed)].path == sites.list[site].path {
      sites.count_later_step(site)
      trace.earlier_steps.add(freed)
      trace.later_steps.add(id)
    }
  }
}

// A recording that starts late sees the frees of older blocks. Freeing null does nothing.
simd fn unknown_frees(ids: [BlockId], addresses: [u64]) -> Size {
  require ids.size == addresses.size

  if not ids.has(no_block) { return 0 }
  var count: Size = 0
  for at, id in ids {
    count += Int((id == no_block) & (addresses[at] != batch.null))
  }

  count
}

test "the events stop at the first block that there's no room for" {
  events = Batch {
    kinds: [batch.alloc, batch.free, batch.release, batch.alloc, batch.free],
    sizes: [1, 1],
  }

  expect [0, 1, 2].map(room => events_within(events, room)) == [0, 3, 5]
}
