// When equal sizes decide which blocks are matched.
import random { Rng }
import server/scenarios
import ./account { Cause, explain }
import ./commands { expect_output }
import ./helpers { expect_plain_report, trace_of }
import ./jobs { pick }

// A request's body, which is freed at once or never.
data Body { size: Int, is_freed: Bool }

// Some requests start with a miss, if `has_misses`.
fn served(bodies: [Body], threads: Int, has_misses: Bool, edit rng: Rng) -> Text {
  var text = ""
  for number, body in bodies {
    thread = if number < threads { number } else { rng.below(threads) }
    if has_misses and body.is_freed { text.add("alloc t{thread} a{number} 8 miss\n") }
    text.add("alloc t{thread} {number + 1} {body.size} body\n")
    if body.is_freed { text.add("free t{thread} {number + 1}\n") }
  }

  text + "alloc t0 ffff 100000000 summary\n"
}

// Swaps some neighbors, as racing threads do.
fn raced(take bodies: List<Body>, edit rng: Rng) -> List<Body> {
  for at in 1..bodies.size by 2 {
    if rng.chance(0.3) { bodies.swap(at - 1, at) }
  }

  bodies
}

test "if a few bodies grow and one is added, just those are listed" (seed: u32) {
  var rng = random.new(seed)
  least = pick(edit rng, [1000, 60_000])
  var bodies = List.filled_by(100, at => Body { size: least + 100 * at, is_freed: rng.chance(0.5) })
  rng.shuffle(edit bodies)

  // Growth at either end of the range could be that of every block, so README.md leaves it out.
  inner = List.filled_by(100, at => at).filter(at => 500 <= bodies[at].size - least <= 9000)
  grown = rng.sample(inner.filter(at => at % 4 == 0), 1 + rng.below(3))
  threads = pick(edit rng, [1, 3])
  growth = 1 + rng.below(40)
  var changed = copy bodies
  for at in grown {
    bodies[at].is_freed = false
    changed[at] = Body { size: bodies[at].size + growth, is_freed: false }
  }

  // Where threads race, a new request that's next to a grown one can pass for it.
  places = List
    .filled_by(101, at => at)
    .filter(at => { threads == 1 or grown.all(other => (at - other).abs() > 2) })

  if threads > 1 { changed = raced(changed, edit rng) }
  changed.insert(pick(edit rng, places), Body { size: 50, is_freed: false })
  has_misses = rng.chance(0.5)
  before = served(bodies, threads, has_misses, edit rng)
  after = served(changed, threads, has_misses, edit rng)
  for (sign, matching) in [
    (1, expect_plain_report(before, after)),
    (-1, expect_plain_report(after, before)),
  ] {
    entries = explain(matching).sorted_by(entry => entry.cause.name)
    expect entries.map(
      entry => (entry.cause, sign * entry.bytes, Int(entry.gain.blocks + entry.loss.blocks))
    ) == [(Cause.frequency, 50, 1), (Cause.size, growth * grown.size, grown.size)]

    // If the rounds don't line up, the grown bodies may be matched with each other.
    if threads == 1 or not has_misses {
      expect entries.all(entry => Int(entry.gain.blocks) * entry.loss.blocks == 0)
    }
  }
}

// Many of these coincide with each other once they've grown by 16 bytes.
fn crowded_sizes(edit rng: Rng) -> List<Int> {
  (step, kinds) = (pick(edit rng, [1, 8, 16]), pick(edit rng, [5, 50, 400]))
  var sizes = List.filled_by(400, at => 32 + step * (at % kinds))
  if rng.chance(0.5) { sizes.remove(rng.below(400)) }
  match rng.below(3) {
    0 => rng.shuffle(edit sizes)
    1 => sizes.reverse()
    else => {}
  }

  sizes
}

test "if every body grows, they're matched as if no sizes coincided" (seed: u32) {
  var rng = random.new(seed)
  bodies = crowded_sizes(edit rng).map(size => Body { size, is_freed: rng.chance(0.5) })
  threads = pick(edit rng, [1, 3])
  var later = if threads > 1 { raced(bodies, edit rng) } else { copy bodies }, earlier = copy bodies
  edit longer = if rng.chance(0.5) { later } else { earlier }
  for _ in 0..rng.below(3) {
    size = pick(edit rng, [0, 16, 32, 48, 100, 432, 448, 9000])
    longer.insert(rng.below(longer.size + 1), Body { size, is_freed: false })
  }

  // If the extra requests make up for every size that was lost, no trace could show the growth.
  sizes = [earlier.map(body => body.size), later.map(body => body.size + 16)]
  if is_within(sizes[0], sizes[1]) or is_within(sizes[1], sizes[0]) { return }

  before = served(earlier, threads, false, edit rng)
  partners = [16, 100_000].map(growth => {
    var same_threads = copy rng
    grown = later.map(body => Body { ..body, size: body.size + growth })
    expect_plain_report(before, served(grown, threads, false, edit same_threads)).partners
  })

  expect partners[0] == partners[1]
}

fn is_within(some_sizes: [Int], all: [Int]) -> Bool {
  var spare = Map<Int, Int>()
  for size in all { spare.increment(size) }
  for size in some_sizes { spare.get_or_insert(size, 0) -= 1 }
  spare.all((_, count) => count >= 0)
}

test "growth is seen even if an extra body takes the size that the smallest had" {
  sizes = List.filled_by(100, at => 16 * (1 + at * 37 % 101))
  var rng = random.new(0)
  before = served(sizes.map(size => Body { size, is_freed: false }), 1, false, edit rng)
  grown = sizes.map(size => size + 16) + [16]
  after = served(grown.map(size => Body { size, is_freed: false }), 1, false, edit rng)
  for matching in [expect_plain_report(before, after), expect_plain_report(after, before)] {
    expect List.filled_by(100, id => id).all(id => matching.partners[id] == id)
  }
}

test "an extra request and an extra byte get a line each" with scenarios {
  var before = ""
  for body in 1..=100 {
    before.add("alloc t {body} {100 + body * 7919 % 9000} body\n")
    if body % 2 == 1 { before.add("free t {body}\n") }
  }

  after = "alloc t ffff 50 body\n" + before.replace(" 9000 ", " 9001 ")
  stdout = """
    Before: 100 blocks on 1 thread, with a peak of 236,450 bytes in body
    After: 101 blocks on 1 thread, with a peak of 236,501 bytes in body

    Bytes  Cause          At peak  In the whole run                        Call path
      +50  more frequent        1  100 -> 101 blocks                       body
       +1  larger               1  1 larger, such as 9,000 -> 9,001 bytes  body
      +51  in all

    """
  expect_output(before, after, "", stdout)
}

test "blocks that all grow by 16 bytes are all larger, though their sizes coincide" with scenarios {
  before = trace_of("""
    alloc t 1 32 name, free t 1, alloc t 2 16 name, alloc t 3 48 name, free t 3,
    alloc t 4 32 name, alloc t 5 64 name, free t 5, alloc t 6 16 name, alloc t 7 48 name,
    free t 7, alloc t 8 32 name, alloc t 99 1000 summary
    """)
  after = trace_of("""
    alloc t 1 48 name, free t 1, alloc t 2 32 name, alloc t 3 64 name, free t 3,
    alloc t 4 48 name, alloc t 5 80 name, free t 5, alloc t 6 32 name, alloc t 7 64 name,
    free t 7, alloc t 8 48 name, alloc t 99 1000 summary
    """)
  stdout = """
    Before: 9 blocks on 1 thread, with a peak of 1,096 bytes in summary
    After: 9 blocks on 1 thread, with a peak of 1,160 bytes in summary

    Bytes  Cause   At peak  In the whole run                  Call path
      +64  larger        4  8 larger, such as 16 -> 32 bytes  name
      +64  in all

    """
  expect_output(before, after, "", stdout)
}

test "an inserted block is found among sizes on both sides of 2^16 and 2^32" with scenarios {
  before = trace_of("""
    alloc t 1 70000 body, alloc t 2 65535 body, alloc t 3 4294967296 body, alloc t 4 100 body
    """)
  after = trace_of("""
    alloc t 9 65536 body, alloc t 1 70000 body, alloc t 2 65535 body, alloc t 3 4294967296 body,
    alloc t 4 100 body
    """)
  stdout = """
    Before: 4 blocks on 1 thread, with a peak of 4,295,102,931 bytes in body
    After: 5 blocks on 1 thread, with a peak of 4,295,168,467 bytes in body

      Bytes  Cause          At peak  In the whole run  Call path
    +65,536  more frequent        1  4 -> 5 blocks     body
    +65,536  in all

    """
  expect_output(before, after, "", stdout)
}
