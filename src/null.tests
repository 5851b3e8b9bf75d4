// Address 0 is null, and never holds a block.
import random { Rng }
import ./helpers { expect_plain_report, parse_text, report_on }
import ./jobs { job_traces, pick, untidy_trace }
import ./plain/program as plain

test "allocations that failed are only counted" {
  before = "alloc t 10 40 main;load\nalloc t 20 8 main;save\n"
  after = """
    alloc t 10 40 main;load
    alloc u 0 1000000000 main;cache
    realloc t 10 (nil) 5000 main;load
    free t 99
    alloc t 20 8 main;save

    """
  expect report_on(before, after) == """
    Before: 2 blocks on 1 thread, with a peak of 48 bytes in main;save
    After: 2 blocks on 1 thread, with a peak of 48 bytes in main;save
      Ignored 1 free where there was no block.
      Ignored 2 allocations that failed.

    No change.

    """
}

test "an allocation that failed may have asked for a negative length" {
  before = "alloc t 10 40 load\nalloc t 20 8 save\n"
  after = """
    alloc t 10 40 load
    alloc u 0 18446744073709551615 cache
    realloc t 10 (nil) 9223372036854775808 load
    alloc t 20 8 save

    """
  expect report_on(before, after) == """
    Before: 2 blocks on 1 thread, with a peak of 48 bytes in save
    After: 2 blocks on 1 thread, with a peak of 48 bytes in save
      Ignored 2 allocations that failed.

    No change.

    """
}

test "a realloc to null and no bytes is a free" {
  before = "alloc t 10 5 a\nfree t 10\nalloc t 10 7 a\nfree t 10\n"
  after = """
    realloc t (nil) 10 5 a
    realloc t 10 0 0 a
    alloc t 10 7 a
    realloc t 10 (nil) 0 a
    free t (nil)

    """
  expect report_on(before, after) == """
    Before: 2 blocks on 1 thread, with a peak of 7 bytes in a
    After: 2 blocks on 1 thread, with a peak of 7 bytes in a

    No change.

    """
}

fn any_null(edit rng: Rng) -> Text {
  pick(edit rng, ["0", "0x0", "(nil)", "0x0000000000000000", "0X0"])
}

fn job_or_untidy_traces(edit rng: Rng) -> (Text, Text) {
  if rng.chance(0.5) { return job_traces(u32(rng.below(1 << 32)), 10) }

  before = untidy_trace(edit rng)
  (before, untidy_trace(edit rng))
}

// A failure's thread, call path and old block may be those of the line after it, or unknown.
fn any_failure(next_line: Str, edit rng: Rng) -> Text {
  words = next_line.words().list()
  thread = pick(edit rng, [words[1], "stranger"])
  path = pick(edit rng, [words[words.size - 1], "cache"])
  size = pick(edit rng, [1, 1_000_000, u64(Int.max_value()), u64.max_value(), max(rng.next(), 1)])
  null = any_null(edit rng)
  if rng.chance(0.5) {
    return "alloc {thread} {null} {size * u64(rng.below(2))} {path}\n"
  }

  "realloc {thread} {pick(edit rng, [words[2], "abc", null[..]])} {null} {size} {path}\n"
}

test "an allocation that failed changes nothing but the count of failures" (seed: u32) {
  var rng = random.new(seed), text = "", count = 0
  (before, after) = job_or_untidy_traces(edit rng)
  chance = pick(edit rng, [0.02, 0.5])
  for line in after.lines() {
    while rng.chance(chance) {
      text.add(any_failure(line, edit rng))
      count += 1
    }

    text.add("{line}\n")
  }

  note = if count == 0 { "" } else { "\n  Ignored {count.with_noun("allocation")} that failed." }
  (heading, some(rest)) =
    report_on(before, after, 1000).cut_text("\n\n") else panic("it has a heading")
  expect report_on(before, text, 1000) == "{heading}{note}\n\n{rest}"
  expect_plain_report(text, before, 1000)
}

test "any free can be written as a realloc to null, and null in any way" (seed: u32) {
  var rng = random.new(seed), text = ""
  original = job_or_untidy_traces(edit rng).1
  chance = pick(edit rng, [0.0, 0.5])
  for line in original.lines() {
    var words: List<Text> = line.words().map(word => "{word}")
    if words[2] == "0" { words[2] = any_null(edit rng) }
    if words[0] == "free" and rng.chance(chance) {
      words = ["realloc", "stranger", words[2], any_null(edit rng), "0", "release"]
    }

    text.add("{words.join(" ")}\n")
  }

  expect parse_text(text) == parse_text(original)
  expect plain.output(original, text, 1000) == plain.output(original, original, 1000)
}

test "a line that returns null still has to be well formed" {
  start = each("alloc t 0", "realloc t 1 (nil)")
  size = each(0, 8)
  expect parse_text("{start} -8 a\n") fails :bad_size
  expect parse_text("{start} {size}\n") fails :no_path
  expect parse_text("{start} {size} a\rfree t 1\n") fails :bad_ending
  expect parse_text(concat(["{start} {size} ", [0xff], "\n"])) fails :path_not_utf8
  expect parse_text("realloc t x 0 {size} a\n") fails :bad_address
}

test "a size may reach 2^63 only if the call failed, and 2^64 never" (offset: u32) {
  size = (i128(1) << each(63, 64, 70)) + each(-1, 0, Int(offset), -Int(offset))
  (start, address) = (each("alloc t", "realloc t 1"), each("0", "(nil)", "2"))
  padding = "free t 0\n".repeat(each(0, 20))
  text = "{padding}{start} {address} {size} a\n{padding}"
  if size < i128(1) << (if address == "2" { 63 } else { 64 }) {
    expect parse_text(text).failed_allocations == Int(address != "2")
    expect_plain_report(text, text, 1000)
  } else {
    expect parse_text(text) fails :bad_size
    expect plain.read_trace(text) fails plain.BadLine { .. }
  }
}

test "nothing else passes for (nil)" {
  padding = "free t 1\n".repeat(each(0, 20))
  word = each("nil", "(nil", "(NIL)", "0x(nil)", "0(nil)", "(nil)0", "(null)")
  expect parse_text("{padding}free t {word}\n{padding}") fails :bad_address
}
