// When a block is freed later. leaks.tests has the leaks, and growth.tests the buffers.
import ./helpers { Event, Few, explain_texts, summary_of, trace_text }

test "blocks that pile up are freed later" {
  before = "a10 -a a10 -a a10 -a"
  after = "a10 a10 a10 -a -a -a"
  expect summary_of(before, after) == "freed later a 20"
  expect summary_of(after, before) == "freed earlier a -20"
}

test "a block that's kept into the next phase is freed later, even from another thread" {
  expect summary_of("a10 -a b90 -b", "a10 b90 -a -b") == "freed later a 10"
  expect summary_of("a10 -a @2 b90 -b", "a10 @2 b90 -b @1 -a") == "freed later a 10"
  expect summary_of("a90 -a b10 -b", "a90 b10 -a -b") == "freed later a 90, timing a -80"
}

test "a block isn't blamed where a new call path may just have moved the peak" {
  expect summary_of("a10 b5 -b -a b50", "a10 c90 -c -a c50") == "new c 90, gone b -50, timing a 10"
  expect summary_of("a10 -a b50", "a10 c90 -c b50") == "new c 90, timing b -40, freed later a 0"
}

test "a block that's larger and freed later is split between the two" {
  expect summary_of("a10 -a b90", "a15 b90 -a") == "freed later a 10, larger a 5"
}

test "a longer life away from the peak is listed with no bytes" {
  expect summary_of("z90 -z a1 -a b1 -b", "z90 -z a1 b1 -a -b") == "freed later a 0"
  expect summary_of("a10 -a", "a10") == "freed later a 0"
}

test "new blocks don't make the others seem to live longer" {
  expect summary_of("a10 b10 -b -a", "a10 n1 -n n1 -n b10 -b -a") == "new n 0"
}

test "a thread that just runs later changes nothing" {
  expect summary_of("a90 b1 -b -a @2 c1 -c c1 -c", "@2 c1 -c c1 -c @1 a90 b1 -b -a") == ""
  expect summary_of("a1 @2 c90 @1 b1 -a -b -c", "@2 c90 @1 a1 b1 -a -b -c") == ""
}

test "renaming and resizing a call path changes no other's lifetime" (
  events: List<Event>,
  size: Few,
) {
  before = trace_text(events)
  after = before.replace("main;f0", "main;g").replace(" {size * 10} main;g", " 99 main;g")
  expect not explain_texts(before, after).any(entry => entry.cause is :lifetime)
}
