// Reads a trace's text, a line at a time. This is the only module that sees a block's address.
//
//     alloc THREAD ADDRESS SIZE CALL-PATH
//     realloc THREAD OLD-ADDRESS NEW-ADDRESS SIZE CALL-PATH
//     free THREAD ADDRESS
import ./call_paths
import ./options { Options }
import ./trace { Block, BlockId, ByteCount, PathId, Point, ThreadId, Trace, never_freed }

pub table Problem | message: Str {
  unknown_event   | "expected alloc, realloc or free"
  bad_address     | "expected a thread, and then an address of up to 64 bits in hexadecimal"
  bad_size        | "expected a size in decimal, below 2^63, or below 2^64 if the call returned null"
  no_path         | "expected a call path after the size"
  path_not_utf8   | "the call path isn't UTF-8"
  bad_ending      | "expected the line to end in LF or CR LF, but found a NUL or a lone CR"
  extra_text      | "expected nothing after the freed address"
  address_in_use  | "the block that was last allocated at this address hasn't been freed"
  too_many_bytes  | "2^63 bytes or more are in use"
  too_many_blocks | "the trace has 2^32 - 1 blocks or more"
  cut_short       | "the trace was cut short, since its last line doesn't end in LF"
}

pub type Parser {
  options: Options,
  trace: Trace = Trace {},
  live: Map<u64, BlockId> = Map(),  // By address.
  bytes_in_use: Int = 0,
  most_bytes: Int = 0,
  thread_ids: Map<List<u8>, ThreadId> = Map(),
  path_ids: Map<Text, PathId> = Map(),
  path_ids_by_spelling: Map<List<u8>, PathId> = Map(),  // Saves removing the addresses each time.
}

pub fn Parser.new(options: Options) -> Parser { Parser { options } }

pub fn Parser.finish(take self) -> Trace {
  var trace = take @trace
  trace.paths = @path_ids.keys()
  trace.thread_count = @thread_ids.size
  trace
}

pub fn Parser.add_line(edit self, line: [u8]) {
  var fields = Fields { line }
  event = fields.word()
  if event.is_empty() or event[0] == '#' {
    if has_bad_ending(line.trim()) { fail Problem.bad_ending }
    return
  }

  thread = fields.word()
  if event == "free" {
    address = fields.address()
    if not fields.rest().is_empty() { fail Problem.extra_text }
    @free(address)
  } else if event == "alloc" {
    @allocate(thread, none, edit fields)
  } else if event == "realloc" {
    old_address = fields.address()
    @allocate(thread, old_address, edit fields)
  } else {
    fail Problem.unknown_event
  }
}

fn Parser.allocate(edit self, thread_name: [u8], old_address: u64?, edit fields: Fields) {
  address = fields.address()
  wanted = fields.size()
  if address == 0 {
    _ = checked_path(fields.rest())
    if old_address is some(freed) and wanted == 0 {
      @free(freed)
    } else {
      @trace.failed_allocations += 1
    }

    return
  }

  if wanted >= u64(1) << 63 { fail Problem.bad_size }
  size = Int(wanted)
  var forerunner: BlockId? = none
  if old_address is some(freed) {
    forerunner = @live.get(freed)
    @free(freed)
  }

  if @trace.blocks.size + 1 >= never_freed { fail Problem.too_many_blocks }
  path = @path_id(fields.rest())
  thread = @thread_ids.get_or_insert(thread_name, ThreadId(@thread_ids.size))
  if @live.put(address, BlockId(@trace.blocks.size)) is not none { fail Problem.address_in_use }

  @bytes_in_use = @bytes_in_use.checked_add(size) else fail Problem.too_many_bytes
  id = BlockId(@trace.blocks.size)
  buffer = if forerunner is some(freed) and @trace.blocks[freed].path == path {
    @trace.blocks[freed].buffer
  } else {
    id
  }

  @trace.blocks.push(Block { size, path, thread, buffer })
  @trace.buffers.get_or_insert(buffer, []).push(id)
  if @bytes_in_use > @most_bytes {
    @most_bytes = @bytes_in_use
    @trace.peak = Point(@trace.blocks.size)
  }
}

fn Parser.free(edit self, address: u64) {
  id = @live.swap_remove(address) else {
    // A recording that starts late sees the frees of older blocks. Freeing null does nothing.
    if address != 0 { @trace.unknown_frees += 1 }
    return
  }

  @trace.blocks[id].freed = Point(@trace.blocks.size)
  @bytes_in_use -= @trace.blocks[id].size
}

fn Parser.path_id(edit self, spelling: [u8]) -> PathId {
  if @path_ids_by_spelling.get(spelling) is some(known) { return known }

  text = checked_path(spelling)
  path = @options.rewritten(call_paths.without_addresses(text))
  id = @path_ids.get_or_insert(path, PathId(@path_ids.size))
  @path_ids_by_spelling[spelling] = id
  id
}

fn checked_path(spelling: [u8]) -> Str {
  if spelling.is_empty() { fail Problem.no_path }

  text = spelling.utf8() else fail Problem.path_not_utf8
  if has_bad_ending(text) { fail Problem.bad_ending }
  text
}

// Either byte means that a line's ending was damaged, and that more events may be hiding after it.
fn has_bad_ending(text: [u8]) -> Bool { text.has('\0') or text.has('\r') }

const blank = ascii_set(" \t")

// A cursor over the words of one line.
type Fields { line: [u8], at: Size = 0 }

// Returns an empty word at the end of the line.
fn Fields.word(edit self) -> [u8] {
  start = @line.skip(@at, blank)
  @at = start + @line[start..].find_in_or_end(blank)
  @line[start..@at]
}

fn Fields.address(edit self) -> u64 {
  word = @word()
  if word == "(nil)" { return 0 }
  digits = word.strip_prefix("0x") else word.strip_prefix("0X") else word
  digits.parse_digits_u64(16) else fail Problem.bad_address
}

fn Fields.size(edit self) -> u64 { @word().parse_digits_u64(10) else fail Problem.bad_size }

fn Fields.rest(self) -> [u8] { @line[@at..].trim() }
