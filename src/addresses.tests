// Traces that differ only in addresses show no change, whatever their events and their addresses.
import random { Rng }
import server/scenarios { CommandResult, run_command }
import ./align { align }
import ./commands { with_traces }
import ./helpers { Event, explain_texts, parse_text, trace_text }
import ./jobs { job_traces, pick, untidy_trace }
import ./report { report }

// Where one run puts its blocks: at `base` plus a multiple of `step`, which wraps around.
data Layout { base: u64, step: u64, spread: Int }

fn any_bits(edit rng: Rng) -> u64 { (u64(rng.below(1 << 32)) << 32) | u64(rng.below(1 << 32)) }

// Its addresses may differ in only their lowest bits, or only their highest.
fn any_layout(edit rng: Rng, block_count: Int) -> Layout {
  (base, step) = (any_bits(edit rng), any_bits(edit rng) | 1)
  Layout {
    base: pick(edit rng, [1, 0x7fff_ffff_ffff_fff0, u64.max_value() - 8, base]),
    step: pick(edit rng, [1, 16, 1 << 32, 1 << 48, u64.max_value(), step]),
    spread: block_count + 3,  // So addresses are often used again.
  }
}

fn Layout.spare_address(self, live: Set<u64>, edit rng: Rng) -> u64 {
  var number = u64(rng.below(min(@spread, 2 * live.size + 3)))
  loop {
    address = @base +% @step *% number
    if address != 0 and not live.has(address) { return address }
    number += 1
  }
}

// A few are so long that they send their neighbors through the slower parser.
fn spelled(address: u64, edit rng: Rng) -> Text {
  digits = address.hex(if rng.chance(0.002) { 20 } else { pick(edit rng, [1, 1, 16]) })
  pick(edit rng, ["0x{digits}", "0x{digits.upper_ascii()}", "0X{digits}", digits])
}

fn with_moved_code(path: Str, edit rng: Rng) -> Text {
  var pieces = List<Text>()
  for piece in path.split_text("0x") {
    rest = piece.trim_start_chars(ascii_set("0123456789abcdef"))
    number = "0x" + (any_bits(edit rng) >> rng.below(64)).hex(1)
    pieces.push(
      if pieces.is_empty() { piece } else { pick(edit rng, [number, number.upper_ascii()]) + rest }
    )
  }

  pieces.join("")
}

// Writes the same events with other addresses, for the blocks, the code and the threads. A realloc
// may move where it didn't, or stay where it moved.
fn relocated(text: Str, edit rng: Rng) -> Text {
  layout = any_layout(edit rng, text.lines().size)
  var moves = Map<u64, u64>(), live = Set<u64>(), threads = Map<Text, u64>(), result = ""
  for line in text.lines() {
    words = line.words().list()
    thread = threads.get_or_insert_by(words[1], () => any_bits(edit rng))
    result.add("{words[0]} 0x{thread.hex(1)}")
    var at = 2
    if words[0] != "alloc" {
      freed = address_in(words[at])
      stray = if freed == 0 { 0 } else { layout.spare_address(live, edit rng) }
      address = moves.swap_remove(freed) else stray
      _ = live.swap_remove(address)
      result.add(" {spelled(address, edit rng)}")
      at += 1
    }

    if words[0] != "free" {
      address = layout.spare_address(live, edit rng)
      moves[address_in(words[at])] = address
      live.add(address)
      path = with_moved_code(words[at + 2..].join(" "), edit rng)
      result.add(" {spelled(address, edit rng)} {words[at + 1]} {path}")
    }

    result.add("\n")
  }

  result
}

fn address_in(word: Str) -> u64 {
  word.trim_prefix("0x").parse_digits_u64(16) else panic("{word} is an address")
}

fn expect_no_change(text: Str, edit rng: Rng) {
  (before, after) = (parse_text(relocated(text, edit rng)), parse_text(relocated(text, edit rng)))
  expect before == parse_text(text) and after == before
  expect report(align(before, after), 20).ends_with("\n\nNo change.\n")
}

test "with reallocs, stray frees and bare frames, only addresses make no change" (seed: u32) {
  var rng = random.new(seed)
  expect_no_change(untidy_trace(edit rng), edit rng)
}

test "in a job with loops and racing threads, only addresses make no change" (seed: u32) {
  var rng = random.new(seed)
  expect_no_change(job_traces(seed, 30).1, edit rng)
}

test "0X is read as 0x, except in a name" {
  before = parse_text("alloc t 0X10 5 0X4005D0;load+0X1F;grid_0X10\nfree t 0x10\n")
  after = parse_text("alloc t 0x20 5 0x4006e0;load+0X2F;grid_0X10\nfree t 0X20\n")
  expect report(align(before, after), 20) == """
    Before: 1 block on 1 thread, with a peak of 5 bytes in ?;load;grid_0X10
    After: 1 block on 1 thread, with a peak of 5 bytes in ?;load;grid_0X10

    No change.

    """
}

test "addresses that differ in any one bit hold different blocks" {
  first = each(u64(3), u64.max_value())
  second = first ^ (u64(1) << each(0..64))

  // The lines around these let the scanner take them.
  padding = "alloc t 5 0 a\nfree t 5\n".repeat(each(0, 10))
  text = "alloc t {first.hex(1)} 1 a\nalloc t {second.hex(1)} 2 a\nfree t {first.hex(1)}\nalloc t 6 4 a\n"
  trace = parse_text(padding + text + padding)
  expect trace.usage.peak_bytes == 6 and trace.unknown_frees == 0
}

test "traces that differ only in addresses show no change" with scenarios {
  with_traces(
    "alloc t 0x10 8 a+0x1\nfree t 0x10\n",
    "alloc u 0x99 8 a+0x2\r\nfree u 0x99\r\n",
    () => {
      stdout = """
        Before: 1 block on 1 thread, with a peak of 8 bytes in a
        After: 1 block on 1 thread, with a peak of 8 bytes in a

        No change.

        """
      expect run_command("old new") == CommandResult { stdout }
    },
  )
}

test "in any events, only addresses make no change" (events: List<Event>, base: u32) {
  expect explain_texts(trace_text(events), trace_text(events, Int(base) + 1, false)).is_empty()
}
