// A call path that didn't change isn't listed as resized, whatever happens around it.
import random
import ./helpers { table_of }

// All of these differ, for numbers below 9,000.
fn size_of(number: Int) -> Int { 100 + number * 7919 % 9000 }

// Reads 1,000 rows, and frees them after each batch.
fn batches(batch_size: Int) -> Text {
  var text = ""
  for first in 0..1000 by batch_size {
    text.add("alloc t 1 64 batch\nfree t 1\n")
    for row in first..first + batch_size { text.add("alloc t {row + 2} {size_of(row)} row\n") }
    for row in first..first + batch_size { text.add("free t {row + 2}\n") }
  }

  text
}

test "a larger batch keeps its rows for longer, and resizes none" {
  expect table_of(batches(10), batches(100)) == """
       Bytes  Cause          At peak  In the whole run  Call path
    +431,595  freed later         90  900 freed later   row
     -18,900  timing                                    row
           0  less frequent        0  100 -> 10 blocks  batch
    +412,695  in all
    """
}

// Writes 1,000 requests, each with a body. Every other body is freed at once.
fn requests(lines_before: fn(Int) -> Text, thread: fn(Int) -> Int) -> Text {
  var text = ""
  for number in 1..=1000 {
    text.add(lines_before(number))
    text.add("alloc t{thread(number)} {number} {size_of(number)} body\n")
    if number % 2 == 1 { text.add("free t0 {number}\n") }
  }

  text
}

test "two statements that swap are no change" {
  names = List.filled_by(1000, number => "alloc t a{number} {size_of(number)} name\n")
  ids = List.filled_by(1000, number => "alloc t b{number} 16 id\n")
  before = List.filled_by(1000, number => ids[number] + names[number]).join("")
  after = List.filled_by(1000, number => names[number] + ids[number]).join("")
  expect table_of(before, after) == "No change."
}

test "requests that log twice change only the log" {
  log = "alloc t0 ffff 8 log\nfree t0 ffff\n"
  extra = each(1, 1000)
  before = requests(_ => log, _ => 0)
  after = requests(number => log.repeat(1 + Int(number <= extra)), _ => 0)
  expect table_of(before, after) == """
    Bytes  Cause          At peak  In the whole run       Call path
        0  more frequent        0  1,000 -> {(1000 + extra).with_commas()} blocks  log
        0  in all
    """
}

// Every third request starts with a miss. The seed only chooses which worker takes each.
fn on_workers(seed: Int) -> Text {
  var rng = random.new(u32(seed))
  workers = List.filled_by(1001, _ => rng.below(4))
  requests(
    number => if number % 3 == 0 { "alloc t{workers[number]} a{number} 64 miss\n" } else { "" },
    number => workers[number],
  )
}

test "other workers taking the requests is no change" {
  expect table_of(on_workers(0), on_workers(each(1..10))) == "No change."
}
