// A call path that didn't change isn't listed as resized, whatever happens around it.
import random { Rng }
import server/scenarios
import ./account { explain }
import ./commands { expect_output }
import ./helpers { expect_plain_report, matching_of, table_of, trace_of }
import ./jobs { pick }
import ./trace { Trace }

// All of these differ, for numbers below 9,000.
fn size_of(number: Int) -> Int { 100 + number * 7919 % 9000 }

// Reads 1,000 rows, and frees them after each batch.
fn batches(batch_size: Int) -> Text {
  var text = ""
  for first in 0..1000 by batch_size {
    text.add("alloc t 1 64 batch\nfree t 1\n")
    for row in first..first + batch_size { text.add("alloc t {row + 2} {size_of(row)} row\n") }
    for row in first..first + batch_size { text.add("free t {row + 2}\n") }
  }

  text
}

test "a larger batch keeps its rows for longer, and resizes none" {
  expect table_of(batches(10), batches(100)) == """
       Bytes  Cause          At peak  In the whole run  Call path
    +431,595  freed later         90  900 freed later   row
     -18,900  timing                                    row
           0  less frequent        0  100 -> 10 blocks  batch
    +412,695  in all
    """
}

test "a batch that's ten times as large is no matter of timing, however small it was" {
  expect table_of(batches(1), batches(10)) == """
      Bytes  Cause          At peak  In the whole run     Call path
    +48,384  freed later          9  900 freed later      row
     -1,108  timing                                       row
          0  less frequent        0  1,000 -> 100 blocks  batch
    +47,276  in all
    """
}

// Writes 1,000 requests, each with a body. Every other body is freed at once.
fn requests(lines_before: fn(Int) -> Text, thread: fn(Int) -> Int) -> Text {
  var text = ""
  for number in 1..=1000 {
    text.add(lines_before(number))
    text.add("alloc t{thread(number)} {number} {size_of(number)} body\n")
    if number % 2 == 1 { text.add("free t0 {number}\n") }
  }

  text
}

test "two statements that swap are no change" {
  names = List.filled_by(1000, number => "alloc t a{number} {size_of(number)} name\n")
  ids = List.filled_by(1000, number => "alloc t b{number} 16 id\n")
  before = List.filled_by(1000, number => ids[number] + names[number]).join("")
  after = List.filled_by(1000, number => names[number] + ids[number]).join("")
  expect table_of(before, after) == "No change."
}

test "requests that log twice change only the log" {
  log = "alloc t0 ffff 8 log\nfree t0 ffff\n"
  extra = each(1, 1000)
  before = requests(_ => log, _ => 0)
  after = requests(number => log.repeat(1 + Int(number <= extra)), _ => 0)
  expect table_of(before, after) == """
    Bytes  Cause          At peak  In the whole run       Call path
        0  more frequent        0  1,000 -> {(1000 + extra).with_commas()} blocks  log
        0  in all
    """
}

test "one more request and one more byte leave the other bodies alone" {
  before = requests(_ => "", _ => 0)
  after = "alloc t0 ffff 50 body\n" + before.replace(" 8100 ", " 8101 ")
  expect table_of(before, after) == """
    Bytes  Cause          At peak  In the whole run                        Call path
      +50  more frequent        1  1,000 -> 1,001 blocks                   body
       +1  larger               1  1 larger, such as 8,100 -> 8,101 bytes  body
      +51  in all
    """
}

// Every third request starts with a miss. The seed only chooses which worker takes each.
fn on_workers(seed: Int) -> Text {
  var rng = random.new(u32(seed))
  workers = List.filled_by(1001, _ => rng.below(4))
  requests(
    number => if number % 3 == 0 { "alloc t{workers[number]} a{number} 64 miss\n" } else { "" },
    number => workers[number],
  )
}

test "other workers taking the requests is no change" {
  expect table_of(on_workers(0), on_workers(each(1..10))) == "No change."
}

// Each row lives until so many more have been read, whatever the batches are. A batch starts with a
// block that has room for its rows. The job may be run several times, by an outer loop.
fn rows_in_batches(lives: [Int], batch_size: Int, runs: Int) -> Text {
  var text = "alloc t ffff 8 job\nfree t ffff\n"
  for row in 0..lives.size {
    if row % batch_size == 0 { text.add("alloc t ffff {batch_size} batch\nfree t ffff\n") }
    text.add("alloc t {row + 1} {size_of(row % 7)} row\n")
    for earlier in 0..=row {
      if min(earlier + lives[earlier], lives.size - 1) == row { text.add("free t {earlier + 1}\n") }
    }
  }

  text.repeat(runs)
}

test "just the rows that live longer are freed later, whatever the two batch sizes" (seed: u32) {
  var rng = random.new(seed)
  lives = List.filled_by(60, _ => rng.below(10))
  longer = List.filled_by(60, row => lives[row] + rng.below(2) * Int(row < 40 and seed % 2 == 0))
  runs = 1 + rng.below(2)
  before = rows_in_batches(lives, 1 + rng.below(8), runs)
  after = rows_in_batches(longer, 1 + rng.below(8), runs)
  matching = expect_plain_report(before, after)
  lines = explain(matching).filter(entry => matching.paths()[entry.path] == "row")
  expect lines.sum(entry => Int(entry.gain.blocks)) == runs * (longer.sum() - lives.sum())
  expect lines.all(entry => entry.loss.blocks == 0)
}

// The sizes of each buffer's steps. They may be all alike, or all different.
fn buffers_of_any_sizes(edit rng: Rng) -> List<List<Int>> {
  (least, spread) = (pick(edit rng, [0, 65_533, 1 << 40]), pick(edit rng, [1, 2, 5, 1000]))
  most_steps = pick(edit rng, [1, 1, 3])
  List.filled_by(1 + rng.below(30), _ => {
    List.filled_by(1 + rng.below(most_steps), _ => least + rng.below(spread))
  })
}

// A buffer, and which of its steps is taken.
data Turn { buffer: Int, step: Int }

// The buffers start in order, and several may be growing at once.
fn any_turns(buffers: [List<Int>], edit rng: Rng) -> List<Turn> {
  var turns = List<Turn>(), growing = List<Turn>()
  for buffer in 0..buffers.size {
    growing.push(Turn { buffer, step: 0 })
    var at = growing.size - 1
    loop {
      turn = growing.remove(at)
      turns.push(turn)
      if turn.step + 1 < buffers[turn.buffer].size {
        growing.push(Turn { ..turn, step: turn.step + 1 })
      }

      if growing.is_empty() or (buffer + 1 < buffers.size and rng.chance(0.3)) { break }
      at = rng.below(growing.size)
    }
  }

  turns
}

// Takes the turns from the call path `same`, among any other allocations and frees.
fn among_others(buffers: [List<Int>], turns: [Turn], threads: Int, edit rng: Rng) -> Text {
  var text = "", live = List<Text>()
  (chance, other_threads) = (pick(edit rng, [0.1, 0.4, 0.7]), 1 + rng.below(3))
  for number, turn in turns {
    while rng.chance(chance) {
      live.push("a{text.size}")
      text.add(
        "alloc t{rng.below(other_threads)} a{text.size} {8 << rng.below(3)} f{rng.below(3)}\n"
      )
    }

    (thread, sizes) =
      (if number < threads { number } else { rng.below(threads) }, buffers[turn.buffer])
    event = if turn.step == 0 { "alloc t{thread}" } else { "realloc t{thread} {turn.buffer + 1}" }
    text.add("{event} {turn.buffer + 1} {sizes[turn.step]} same\n")
    if turn.step + 1 == sizes.size { live.push("{turn.buffer + 1}") }
    while not live.is_empty() and rng.chance(chance) {
      text.add("free t0 {live.remove(rng.below(live.size))}\n")
    }
  }

  text
}

fn in_the_same_order(threads: (Int, Int), edit rng: Rng) -> (Text, Text) {
  buffers = buffers_of_any_sizes(edit rng)
  turns = any_turns(buffers, edit rng)
  before = among_others(buffers, turns, threads.0, edit rng)
  (before, among_others(buffers, turns, threads.1, edit rng))
}

fn in_any_order(edit rng: Rng) -> (Text, Text) {
  var buffers = buffers_of_any_sizes(edit rng)
  before = among_others(buffers, any_turns(buffers, edit rng), 1 + rng.below(3), edit rng)
  rng.shuffle(edit buffers)
  after = among_others(buffers, any_turns(buffers, edit rng), 2 + rng.below(3), edit rng)
  if rng.chance(0.5) { (before, after) } else { (after, before) }
}

fn expect_only_lifetimes(before: Str, after: Str) {
  matching = expect_plain_report(before, after)
  for entry in explain(matching) {
    expect matching.paths()[entry.path] != "same" or entry.cause is :lifetime | :timing
  }
}

test "the same steps in the same order are never resized, or more or less frequent" (seed: u32) {
  var rng = random.new(seed)
  (before, after) = in_the_same_order((each(1, 3), each(1, 3)), edit rng)
  expect_only_lifetimes(before, after)
}

test "the same buffers in any order are never resized, if either trace has several threads" (
  seed: u32,
) {
  var rng = random.new(seed)
  (before, after) = in_any_order(edit rng)
  expect_only_lifetimes(before, after)
}

fn blocks_of_same(trace: Trace) -> List<Int> {
  List.filled_by(trace.block_count(), id => id).filter(id => trace.paths[trace.path(id)] == "same")
}

test "one thread's unchanged blocks are matched in order, even if they're all alike" (seed: u32) {
  var rng = random.new(seed)
  (before, after) = in_the_same_order((1, 1), edit rng)
  matching = matching_of(before, after)
  expect blocks_of_same(matching.before).map(id => Int(matching.partners[id]))
    == blocks_of_same(matching.after)
}

test "a larger batch frees its rows later, and resizes none" with scenarios {
  before = trace_of("""
    alloc t 1 64 batch, free t 1, alloc t 10 110 row, alloc t 11 120 row, free t 10,
    free t 11, alloc t 1 64 batch, free t 1, alloc t 12 930 row, alloc t 13 940 row,
    free t 12, free t 13, alloc t 1 64 batch, free t 1, alloc t 14 150 row,
    alloc t 15 160 row, free t 14, free t 15, alloc t 1 64 batch, free t 1,
    alloc t 16 170 row, alloc t 17 180 row, free t 16, free t 17
    """)
  after = trace_of("""
    alloc t 1 64 batch, free t 1, alloc t 10 110 row, alloc t 11 120 row, alloc t 12 930 row,
    alloc t 13 940 row, free t 10, free t 11, free t 12, free t 13, alloc t 1 64 batch,
    free t 1, alloc t 14 150 row, alloc t 15 160 row, alloc t 16 170 row, alloc t 17 180 row,
    free t 14, free t 15, free t 16, free t 17
    """)
  stdout = """
    Before: 12 blocks on 1 thread, with a peak of 1,870 bytes in row
    After: 10 blocks on 1 thread, with a peak of 2,100 bytes in row

    Bytes  Cause          At peak  In the whole run  Call path
     +230  freed later          2  4 freed later     row
        0  less frequent        0  4 -> 2 blocks     batch
     +230  in all

    """
  expect_output(before, after, "", stdout)
}

test "swapped statements are no change" with scenarios {
  before = trace_of("""
    alloc t 1 16 id, alloc t 2 300 name, alloc t 3 16 id, alloc t 4 100 name,
    alloc t 5 16 id, alloc t 6 400 name, alloc t 7 16 id, alloc t 8 200 name
    """)
  after = trace_of("""
    alloc t 2 300 name, alloc t 1 16 id, alloc t 4 100 name, alloc t 3 16 id,
    alloc t 6 400 name, alloc t 5 16 id, alloc t 8 200 name, alloc t 7 16 id
    """)
  stdout = """
    Before: 8 blocks on 1 thread, with a peak of 1,064 bytes in name
    After: 8 blocks on 1 thread, with a peak of 1,064 bytes in id

    No change.

    """
  expect_output(before, after, "", stdout)
}

test "the same requests on other workers are no change" with scenarios {
  before = trace_of("""
    alloc a 10 8 miss, alloc a 1 100 body, alloc a 2 200 body, alloc a 30 8 miss,
    alloc a 3 300 body, alloc a 4 400 body
    """)
  after = trace_of("""
    alloc a 10 8 miss, alloc a 1 100 body, alloc b 2 200 body, alloc b 30 8 miss,
    alloc b 3 300 body, alloc a 4 400 body
    """)
  stdout = """
    Before: 6 blocks on 1 thread, with a peak of 1,016 bytes in body
    After: 6 blocks on 2 threads, with a peak of 1,016 bytes in body

    No change.

    """
  expect_output(before, after, "", stdout)
}

test "a batch's own blocks don't count as time when its rows pile up" with scenarios {
  before = trace_of("""
    alloc t 1 4 batch, free t 1, alloc t 10 10 row, free t 10, alloc t 1 4 batch, free t 1,
    alloc t 11 20 row, free t 11, alloc t 1 4 batch, free t 1, alloc t 12 30 row, free t 12,
    alloc t 1 4 batch, free t 1, alloc t 13 40 row, free t 13, alloc t 1 4 batch, free t 1,
    alloc t 14 50 row, free t 14, alloc t 1 4 batch, free t 1, alloc t 15 60 row, free t 15,
    alloc t 1 4 batch, free t 1, alloc t 16 70 row, free t 16, alloc t 1 4 batch, free t 1,
    alloc t 17 80 row, free t 17, alloc t 1 4 batch, free t 1, alloc t 18 90 row, free t 18,
    alloc t 1 4 batch, free t 1, alloc t 19 100 row, free t 19, alloc t 1 4 batch, free t 1,
    alloc t 1a 110 row, free t 1a, alloc t 1 4 batch, free t 1, alloc t 1b 120 row, free t 1b
    """)
  after = trace_of("""
    alloc t 1 4 batch, free t 1, alloc t 10 10 row, alloc t 11 20 row, alloc t 12 30 row, free t 10,
    free t 11, free t 12, alloc t 1 4 batch, free t 1, alloc t 13 40 row, alloc t 14 50 row,
    alloc t 15 60 row, free t 13, free t 14, free t 15, alloc t 1 4 batch, free t 1,
    alloc t 16 70 row, alloc t 17 80 row, alloc t 18 90 row, free t 16, free t 17, free t 18,
    alloc t 1 4 batch, free t 1, alloc t 19 100 row, alloc t 1a 110 row, alloc t 1b 120 row,
    free t 19, free t 1a, free t 1b
    """)
  stdout = """
    Before: 24 blocks on 1 thread, with a peak of 120 bytes in row
    After: 16 blocks on 1 thread, with a peak of 330 bytes in row

    Bytes  Cause          At peak  In the whole run  Call path
     +210  freed later          2  8 freed later     row
        0  less frequent        0  12 -> 4 blocks    batch
     +210  in all

    """
  expect_output(before, after, "", stdout)
}

test "sizes that trade places are a change on one thread, but not on two" with scenarios {
  before = trace_of("alloc a 1 10 row, alloc a 2 20 row, alloc a 3 100 job, alloc b 4 200 job")
  after = trace_of("alloc a 1 20 row, alloc a 2 10 row, alloc a 3 200 job, alloc b 4 100 job")
  stdout = """
    Before: 4 blocks on 2 threads, with a peak of 330 bytes in job
    After: 4 blocks on 2 threads, with a peak of 330 bytes in job

    Bytes  Cause   At peak  In the whole run                             Call path
        0  larger        2  1 larger, 1 smaller, such as 10 -> 20 bytes  row
        0  in all

    """
  expect_output(before, after, "", stdout)
}
