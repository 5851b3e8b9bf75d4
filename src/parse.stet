// Turns stretches of a trace's text into batches of events. A stretch needs nothing from the ones
// before it, so several can be parsed at once.
//
//     alloc THREAD ADDRESS SIZE CALL-PATH
//     realloc THREAD OLD-ADDRESS NEW-ADDRESS SIZE CALL-PATH
//     free THREAD ADDRESS
import ./batch { Batch, Kind, Problem }
import ./call_paths
import ./names { Names }
import ./rewrites { Rewrites, no_rewrites }
import ./scanning { Scanner, margin_after, margin_before, window_size }
import ./trace { ByteCount }

pub type Parser {
  rewrites: Rewrites,
  scanner: Scanner = Scanner(),
  threads: Names = Names(),
  spellings: Names = Names(),  // Call paths with their addresses still in them.
}

pub fn Parser.new(take rewrites: Rewrites = no_rewrites) -> Parser { Parser { rewrites } }

// Adds lines to the batch. If the last has no ending, that's where the trace was cut short.
pub fn Parser.add_lines(edit self, text: [u8], edit into: Batch) {
  whole = whole_lines(text)
  var start: Size = 0
  while start < whole.size and into.problem is none {
    start = @add_some(whole, start, edit into) catch problem {
      into.problem = problem
      return
    }
  }

  if whole.size < text.size and into.problem is none {
    @add_cut_line(text[whole.size..], edit into)
  }
}

pub fn whole_lines(text: [u8]) -> [u8] { text[..(text.find_last('\n') else -1) + 1] }

pub fn Parser.add_cut_line(edit self, line: [u8], edit into: Batch) {
  into.problem = :cut_short

  // The cut may have fallen between a CR and its LF.
  @add_line(line.strip_suffix("\r") else line, edit into) catch problem { into.problem = problem }
}

// Adds at least one line, and returns where the next starts.
fn Parser.add_some(edit self, text: [u8], start: Size, edit into: Batch) -> Size {
  var end = start
  if margin_before <= start <= text.size - margin_after {
    window = text[start - margin_before..min(start + window_size + margin_after, text.size)]
    end += @scanner.find_lines(window) - margin_before
    if end > start and @add_usual_lines(window, edit into) { return end }
  }

  if end == start { end += text[start..].find_or_end('\n') + 1 }

  for line in text[start..end].lines() { @add_line(line, edit into) }
  end
}

// Does what add_line would for each line that the scanner found, or else returns false.
fn Parser.add_usual_lines(edit self, window: [u8], edit into: Batch) -> Bool {
  (first_event, first) = (into.kinds.size, into.sizes.size)
  if not @scanner.scan(window, edit into) { return false }

  into.paths.grow_to(into.sizes.size, 0)
  into.threads.grow_to(into.sizes.size, 0)
  @spellings.find_long(window, @scanner.paths, edit into.paths[first..])
  @threads.find_short(window, @scanner.threads, edit into.threads[first..])
  if not (into.paths[first..].has(names.unknown) or into.threads[first..].has(names.unknown)) {
    return true
  }

  var index = 0
  for event in first_event..into.kinds.size {
    if into.kinds[event] != batch.alloc { continue }

    (path, thread) = (@scanner.paths[index], @scanner.threads[index])
    if into.paths[first + index] == names.unknown {
      into.paths[first + index] = @path_number(
        window[path.start..path.end],
        edit into,
      ) catch problem {
        into.truncate(event - Int(into.kinds.get(event - 1) == batch.release), first + index)
        fail problem
      }
    }

    if into.threads[first + index] == names.unknown {
      into.threads[first + index] = @thread_number(window[thread.start..thread.end], edit into)
    }

    index += 1
  }

  true
}

fn Parser.add_line(edit self, line: [u8], edit into: Batch) {
  var fields = Fields { line }
  event = fields.word()
  if event.is_empty() or event[0] == '#' {
    if has_bad_ending(line.trim()) { fail Problem.bad_ending }
    into.skip_line()
    return
  }

  thread = fields.word()
  if event == "free" {
    address = fields.address()
    if not fields.rest().is_empty() { fail Problem.extra_text }
    into.add_event(batch.free, address)
    return
  }

  if event != "alloc" and event != "realloc" { fail Problem.unknown_event }
  released: u64? = if event == "realloc" { fields.address() } else { none }
  address = fields.address()
  size = fields.size()
  if address == batch.null {
    _ = path_text(fields.rest())
    add_null_result(released, size, edit into)
    return
  }

  bytes = ByteCount.of(size) else fail Problem.bad_size
  path = @path_number(fields.rest(), edit into)
  if released is some(old_address) { into.add_event(batch.release, old_address) }
  into.threads.push(@thread_number(thread, edit into))
  into.paths.push(path)
  into.sizes.push(bytes)
  into.add_event(batch.alloc, address)
}

// A realloc to no bytes has freed its block. Any other call that returns null has failed.
fn add_null_result(released: u64?, size: u64, edit into: Batch) {
  if released is some(address) and size == 0 {
    into.add_event(batch.free, address)
  } else {
    into.skip_line()
    into.failed_allocations += 1
  }
}

fn Parser.path_number(edit self, spelling: [u8], edit into: Batch) -> u32 {
  number = @spellings.find(spelling)
  if number != names.unknown { return number }

  into.new_paths.push(@rewrites.apply(call_paths.without_addresses(path_text(spelling))))
  @spellings.add(spelling)
}

fn path_text(spelling: [u8]) -> Str {
  text = spelling.trim().utf8() else fail Problem.path_not_utf8
  if text.is_empty() { fail Problem.no_path }
  if has_bad_ending(text) { fail Problem.bad_ending }
  text
}

fn Parser.thread_number(edit self, name: [u8], edit into: Batch) -> u32 {
  number = @threads.find(name)
  if number != names.unknown { return number }

  into.new_threads.push(name)
  @threads.add(name)
}

// Either byte means that a line's ending was damaged, and that more events may be hiding after it.
fn has_bad_ending(text: [u8]) -> Bool { text.has('\0') or text.has('\r') }

const blank = ascii_set(" \t")

// A cursor over the words of one line.
type Fields { line: [u8], at: Size = 0 }

// Returns an empty word at the end of the line.
fn Fields.word(edit self) -> [u8] {
  start = @line.skip(@at, blank)
  @at = start + @line[start..].find_in_or_end(blank)
  @line[start..@at]
}

fn Fields.address(edit self) -> u64 {
  word = @word()
  if word == "(nil)" { return batch.null }
  digits = word.strip_prefix("0x") else word.strip_prefix("0X") else word
  digits.parse_digits_u64(16) else fail Problem.bad_address
}

fn Fields.size(edit self) -> u64 { @word().parse_digits_u64(10) else fail Problem.bad_size }

fn Fields.rest(self) -> [u8] { @line[@at..].trim() }
