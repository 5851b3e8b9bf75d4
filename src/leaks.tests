// Where both builds peak at the same point of the job, a leak is never a matter of timing.
import random { Rng }
import server/scenarios
import ./account { Cause, Entry, explain }
import ./commands { expect_output }
import ./helpers {
  Event, expect_plain_report, explain_texts, parse_text, summary_of, table_of, trace_of, trace_text,
}
import ./jobs { pick }

// Another thread logs after the sessions are opened, or before if they leak.
fn sessions(do_leak: Bool) -> Text {
  logs = "alloc b ffff 8 log\nfree b ffff\n".repeat(1000)
  opens = List.filled_by(1000, at => "alloc a {at + 1} {101 + at} session\n").join("")
  frees = List.filled_by(1000, at => "free a {at + 1}\n").join("")
  (if do_leak { logs + opens } else { opens + logs + frees }) + "alloc b ffff 5000000 summary\n"
}

test "a leak is freed later, even if its thread runs later" {
  ending = each("", "free b ffff\nalloc b ffff 8 bye\n")
  (before, after) = (sessions(false) + ending, sessions(true) + ending)
  expect table_of(before, after) == """
       Bytes  Cause        At peak  In the whole run   Call path
    +600,500  freed later    1,000  1,000 freed later  session
    +600,500  in all
    """
  expect table_of(after, before) == """
       Bytes  Cause          At peak  In the whole run     Call path
    -600,500  freed earlier    1,000  1,000 freed earlier  session
    -600,500  in all
    """
}

// A buffer, which the old build frees unless it's kept. Its steps in the new build may be more, or
// larger, but only if it leaks. No two buffers have the same size.
data Buffer { path: Int, was: List<Int>, now: List<Int>, fate: Fate }
type Fate = freed | kept | leaked

fn any_buffer(number: Int, edit rng: Rng) -> Buffer {
  was = List.filled_by(1 + rng.below(3), step => 1000 * (number + 1) + 100 * step)
  var buffer = Buffer { path: rng.below(3), was, now: was, fate: pick(edit rng, Fate.all) }
  if buffer.fate is :leaked and rng.chance(0.3) {
    buffer.path = 3 + number
    if rng.chance(0.5) {
      buffer.now = was.map(size => size + 7)
    } else {
      buffer.now.push(was[0] + 900)
    }
  }

  buffer
}

// Runs the buffers on three threads, which take any turns.
fn interleaved(buffers: [Buffer], is_new: Bool, edit rng: Rng) -> Text {
  var threads = List.filled(3, List<Text>()), frees = List.filled(3, List<Text>())
  for number, buffer in buffers {
    (thread, address) = (number % 3, number + 1)
    path = if buffer.path == 0 { "shared" } else { "t{thread};f{buffer.path}" }
    for step, size in if is_new { buffer.now } else { buffer.was } {
      event = if step == 0 { "alloc t{thread}" } else { "realloc t{thread} {address}" }
      threads[thread].push("{event} {address} {size} {path}\n")
    }

    if buffer.fate is :freed or (buffer.fate is :leaked and not is_new) {
      edit lines = if number % 2 == 0 { threads[thread] } else { frees[thread] }
      lines.push("free t{thread} {address}\n")
    }
  }

  var text = "", turn = 0, chance_of_switch = pick(edit rng, [1.0, 0.2, 0.0])
  for thread, edit lines in threads { lines.extend(frees[thread]) }
  loop {
    threads.retain(lines => not lines.is_empty())
    if threads.is_empty() { return text }
    if text.is_empty() or turn >= threads.size or rng.chance(chance_of_switch) {
      turn = rng.below(threads.size)
    }

    text.add(threads[turn].remove(0))
  }
}

// What the leaks add to the peak, for each cause.
fn leaked_bytes(buffers: [Buffer], cause: Cause) -> Int {
  buffers.filter(buffer => buffer.fate is :leaked).sum(buffer => {
    (was, now) = (buffer.was[buffer.was.size - 1], buffer.now[buffer.now.size - 1])
    has_extra_step = buffer.now.size > buffer.was.size
    match cause {
      :frequency if has_extra_step => now
      :size if not has_extra_step => now - was
      :lifetime if not has_extra_step => was
      else => 0
    }
  })
}

test "no leak goes to timing, however the threads interleave" (seed: u32) {
  var rng = random.new(seed)
  buffers = List.filled_by(1 + rng.below(12), number => any_buffer(number, edit rng))

  // Both peak at their last block, whatever its call path, or else at a matched pair.
  summary = "alloc t0 ffff 1000000 summary\n"
  more = summary + "free t0 ffff\nalloc t1 ffff 8 bye\n"
  endings = each(
    (summary, summary),
    (summary, summary.replace("summary", "report")),
    (more, more),
    (summary, more),
  )
  before = interleaved(buffers, false, edit rng) + endings.0
  after = interleaved(buffers, true, edit rng) + endings.1
  for (sign, first, second) in [(1, before, after), (-1, after, before)] {
    matching = expect_plain_report(first, second)
    entries = explain(matching)
    for cause in Cause.all {
      expect entries.sum(entry => if entry.cause == cause { entry.bytes } else { 0 })
        == sign * leaked_bytes(buffers, cause)
    }
  }
}

test "a leaked buffer is freed later, even if it takes its last step after the peak" {
  (log, summary) = ("alloc b 9 8 log\nfree b 9\n", "alloc b 5 5000 summary\nfree b 5\n")
  (start, grow) = ("alloc a 1 100 session\n", "realloc a 1 1 200 session\n")
  expect table_of(start + grow + log + "free a 1\n" + summary, log + start + summary + grow) == """
    Bytes  Cause        At peak  In the whole run  Call path
     +100  freed later        1  2 freed later     session
     +100  in all
    """
}

// Each thread opens a session at some point among the logs. Some are closed before the summary, and
// some after it.
fn racing_sessions(fates: [Fate], is_new: Bool, edit rng: Rng) -> Text {
  var opens = List<Text>.filled(20, "alloc t ffff 8 log\nfree t ffff\n")
  var early = "", late = ""
  for thread, fate in fates {
    opens.push("alloc t{thread} {thread + 1} 200 session\n")
    close = "free t{thread} {thread + 1}\n"
    if fate is :kept { late.add(close) } else if fate is :freed or not is_new { early.add(close) }
  }

  rng.shuffle(edit opens)
  opens.join("") + early + "alloc t ffff 1000000 summary\n" + late
}

test "no leak goes to timing, even if it could be taken for another thread's block" (seed: u32) {
  var rng = random.new(seed)
  fates = List.filled_by(1 + rng.below(5), _ => pick(edit rng, Fate.all)) + [Fate.leaked]
  before = racing_sessions(fates, false, edit rng)
  after = racing_sessions(fates, true, edit rng)
  for (sign, first, second) in [(1, before, after), (-1, after, before)] {
    matching = expect_plain_report(first, second)
    expect explain(matching).sum(entry => if entry.cause is :lifetime { entry.bytes } else { 0 })
      == sign * 200 * fates.count(fate => fate is :leaked)
  }
}

test "a leak is freed later, though its thread runs later and blocks follow the peak"
    with scenarios {
  before = trace_of("""
    alloc a 1 100 session, alloc a 2 200 session, alloc b 9 8 log, free b 9, free a 1,
    free a 2, alloc b 5 5000 summary, free b 5, alloc b 6 8 bye
    """)
  after = trace_of("""
    alloc b 9 8 log, free b 9, alloc a 1 100 session, alloc a 2 200 session,
    alloc b 5 5000 summary, free b 5, alloc b 6 8 bye
    """)
  stdout = """
    Before: 5 blocks on 2 threads, with a peak of 5,000 bytes in summary
    After: 5 blocks on 2 threads, with a peak of 5,300 bytes in summary

    Bytes  Cause        At peak  In the whole run  Call path
     +300  freed later        2  2 freed later     session
     +300  in all

    """
  expect_output(before, after, "", stdout)
}

test "a leak is freed later, even if the call path at the peak was renamed" {
  expect summary_of("a10 -a b90", "a10 c90") == "new c 90, gone b -90, freed later a 10"
  expect summary_of("a10 c90", "a10 -a b90") == "new b 90, gone c -90, freed earlier a -10"
}

test "a leak is freed later if both builds peak at their last block, even if it's that block" {
  expect summary_of("a10 -a b90", "a10") == "gone b -90, freed later a 10"
}

test "a leak isn't blamed for a peak that would have held the block anyway" {
  expect summary_of("a10 -a b90 c0", "a10 c0") == "gone b -90, timing a 10, freed later a 0"
  expect summary_of("a10 b90 -a", "a10 c90") == "new c 90, gone b -90, freed later a 0"
}

// Each of the first frees is left out if its bit is set.
fn without_frees(text: Str, leaks: u64) -> Text {
  var result = "", bits = leaks
  for line in text.lines() {
    if line.starts_with("free") and replace(edit bits, bits >> 1) & 1 == 1 { continue }
    result.add("{line}\n")
  }

  result
}

fn expect_only_lifetime(entries: [Entry], bytes: Int) {
  expect entries.sum(entry => if entry.cause is :lifetime { entry.bytes } else { 0 }) == bytes
  expect not entries.any(entry => entry.cause is :timing)
}

test "what leaks before the peak is all freed later, whatever call path reaches the peak" (
  events: List<Event>,
  leaks: u64,
) {
  text = trace_text(events, reuses_addresses: false)
  before = text + "alloc t0 1 1000000 summary\n"
  after = without_frees(text, leaks) + "alloc t0 1 1000000 {each("summary", "report;summary")}\n"
  leaked = parse_text(after).usage.peak_bytes - parse_text(before).usage.peak_bytes
  expect_only_lifetime(explain_texts(before, after), leaked)
  expect_only_lifetime(explain_texts(after, before), -leaked)
}

test "a leak that grew is larger too, though the call path at the peak was renamed" with scenarios {
  before = trace_of("""
    alloc a 1 100 cart, alloc b 9 8 log, free b 9, free a 1, alloc b 5 5000 summary
    """)
  after = trace_of("alloc b 9 8 log, free b 9, alloc a 1 116 cart, alloc b 5 5000 report")
  stdout = """
    Before: 3 blocks on 2 threads, with a peak of 5,000 bytes in summary
    After: 3 blocks on 2 threads, with a peak of 5,116 bytes in report

     Bytes  Cause        At peak  In the whole run                    Call path
    +5,000  new                1  0 -> 1 block                        report
    -5,000  gone               1  1 -> 0 blocks                       summary
      +100  freed later        1  1 freed later                       cart
       +16  larger             1  1 larger, such as 100 -> 116 bytes  cart
      +116  in all

    """
  expect_output(before, after, "", stdout)
}
