// The events in a stretch of a trace, on their way from a parser to the recorder.
import ./trace { ByteCount }

pub table Problem | message: Str {
  unknown_event   | "expected alloc, realloc or free"
  bad_address     | "expected a thread, and then an address of up to 64 bits in hexadecimal"
  bad_size        | "expected a size in decimal, below 2^63, or below 2^64 if the call returned null"
  no_path         | "expected a call path after the size"
  path_not_utf8   | "the call path isn't UTF-8"
  bad_ending      | "expected the line to end in LF or CR LF, but found a NUL or a lone CR"
  extra_text      | "expected nothing after the freed address"
  address_in_use  | "the block that was last allocated at this address hasn't been freed"
  too_many_bytes  | "2^63 bytes or more are in use"
  too_many_blocks | "the trace has 2^32 - 1 blocks or more"
  cut_short       | "the trace was cut short, since its last line doesn't end in LF"
}

// A realloc is two events, a release and then an alloc. Only an alloc is odd, so that the recorder
// can calculate with a kind and doesn't have to branch on it.
pub type Kind = u8
pub const free: Kind = 0
pub const alloc: Kind = 1
pub const release: Kind = 2

pub const null: u64 = 0

pub data Batch {
  // One for each event. No alloc's address is null.
  kinds: List<Kind> = [],
  addresses: List<u64> = [],

  // One for each alloc. A parser numbers the call paths and threads in the order that it meets
  // them.
  sizes: List<ByteCount> = [],
  paths: List<u32> = [],
  threads: List<u32> = [],

  // Those that the parser's earlier batches didn't have.
  new_paths: List<Text> = [],
  new_threads: List<List<u8>> = [],

  // For each blank line, comment or failed allocation, the number of events before it.
  skipped: List<u32> = [],
  failed_allocations: Size = 0,

  // What's wrong with the line after the last event, where parsing stopped. A line that's only
  // cut short has been added, in case the recorder finds another fault in it.
  problem: Problem? = none,
}

// Counts the lines before an event's own. Given the number of events, it counts all the good lines.
pub fn Batch.lines_before(self, event: Size) -> Int {
  @kinds[..event].count(kind => kind != release)
    + @skipped.partition_point(events => events <= event)
}

pub fn Batch.add_event(edit self, kind: Kind, address: u64) {
  @kinds.push(kind)
  @addresses.push(address)
}

pub fn Batch.skip_line(edit self) { @skipped.push(u32(@kinds.size)) }

// Keeps the first `events`, of which `allocations` are allocs.
pub fn Batch.truncate(edit self, events: Size, allocations: Size) {
  @kinds.truncate(events)
  @addresses.truncate(events)
  @sizes.truncate(allocations)
  @paths.truncate(allocations)
  @threads.truncate(allocations)
}

// Keeps the memory, for another stretch.
pub fn Batch.clear(edit self) {
  @truncate(0, 0)
  @new_paths.clear()
  @new_threads.clear()
  @skipped.clear()
  @failed_allocations = 0
  @problem = none
}
