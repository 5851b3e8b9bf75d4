// Builds a trace from its batches of events, in order. No address gets past this module.
import ./live_blocks { LiveBlocks }
import ./parse { Batch, Event, Problem }
import ./sites { Sites }
import ./trace { BlockId, PathId, Point, ThreadId, Trace, never_freed, no_block }

const lookahead = 24  // How many events ahead a block is fetched.

pub data BadLine { number: Int, problem: Problem }

// The trace's ids for one parser's numbers.
data Glossary { paths: List<PathId> = [], threads: List<ThreadId> = [] }

pub type Recorder {
  trace: Trace = Trace {},
  live: LiveBlocks,
  sites: Sites = Sites(),
  line_count: Int = 0,
  bytes_in_use: Int = 0,
  thread_ids: Map<List<u8>, ThreadId> = Map(),
  path_ids: Map<Text, PathId> = Map(),
  glossaries: List<Glossary> = [],
}

pub fn Recorder.new() -> Recorder { Recorder { live: LiveBlocks() } }

pub fn Recorder.finish(take self) -> Trace {
  var trace = take @trace
  trace.sites = @sites.list
  trace.paths = @path_ids.keys()
  trace.thread_count = @thread_ids.size
  trace
}

// Adds the trace's next batch, given the number of the parser that made it. Fails with the first
// line that's wrong in any way.
pub fn Recorder.add(edit self, batch: Batch, parser: Size) {
  first_id = BlockId(@trace.block_count())
  room = Int(no_block) - 1 - first_id
  events = events_within(batch, room)
  ids = @live.apply(events, first_id)
  @add_blocks(batch, min(batch.allocations.size, room), parser)
  @follow_use(events[..ids.size], ids, first_id)
  if ids.size < events.size { fail @bad_line(events[ids.size].line, :address_in_use) }
  if events.size < batch.events.size {
    fail @bad_line(batch.events[events.size].line, :too_many_blocks)
  }

  if batch.problem is some(problem) { fail @bad_line(batch.line_count, problem) }
  @line_count += batch.line_count
}

fn Recorder.bad_line(self, line_in_batch: u32, problem: Problem) -> BadLine {
  BadLine { number: @line_count + line_in_batch + 1, problem }
}

// Returns as many events as there's room for the blocks of.
fn events_within(batch: Batch, room: Int) -> [Event] {
  if batch.allocations.size <= room { return batch.events }

  var blocks = 0
  for at, event in batch.events {
    blocks += Int(event.is_alloc)
    if blocks > room { return batch.events[..at] }
  }

  batch.events
}

fn Recorder.add_blocks(edit self, batch: Batch, count: Size, parser: Size) {
  @glossaries.grow_to(parser + 1, Glossary {})
  edit glossary = @glossaries[parser]
  for path in batch.new_paths {
    glossary.paths.push(@path_ids.get_or_insert(path, PathId(@path_ids.size)))
  }

  for name in batch.new_threads {
    glossary.threads.push(@thread_ids.get_or_insert(name, ThreadId(@thread_ids.size)))
  }

  allocations = batch.allocations[..count]
  first_id = @trace.block_count()
  @trace.freed.grow_by(count, 0)  // follow_use sets these.
  @trace.sizes.extend_by(count, index => allocations[index].size)
  @trace.site_ids.extend_by(count, index => {
    path = glossary.paths[allocations[index].path]
    @sites.add(BlockId(first_id + index), path, glossary.threads[allocations[index].thread])
  })
}

// Notes when each block is freed, and when the most bytes are in use.
fn Recorder.follow_use(edit self, events: [Event], ids: [BlockId], first_id: BlockId) {
  require events.size == ids.size

  var now: Point = first_id, in_use = @bytes_in_use
  for at, id in ids {
    if at + lookahead < ids.size {
      @trace.freed.prefetch(ids[at + lookahead])
      @trace.sizes.narrow.prefetch(ids[at + lookahead])
    }

    event = events[at]
    if id == no_block {
      // A recording that starts late sees the frees of older blocks. Freeing null does nothing.
      if event.address != 0 { @trace.unknown_frees += 1 }
      continue
    }

    // A branch on the kind of event would often be mispredicted.
    now += u32(event.is_alloc)
    @trace.freed[id] = now | (never_freed * u32(event.is_alloc))
    change = @trace.size(id) * (2 * Int(event.is_alloc) - 1)
    in_use = in_use.checked_add(change) else fail @bad_line(event.line, :too_many_bytes)
    if in_use > @trace.peak_bytes {
      @trace.peak_bytes = in_use
      @trace.peak = now
    }
  }

  @bytes_in_use = in_use
}
