import random { Rng }
import ./align { align }
import ./helpers { parse_text }
import ./jobs { job_traces, pick, with_frames }
import ./plain/options { Options }
import ./plain/program as plain
import ./report { report }

test "only a whole name is renamed, wherever it is in a frame" {
  var rewrites = Rewrites([("Form", "Page"), ("größe", "size"), ("7", "_")])
  expect rewrites.apply("Form;parse(Form&, Form);Form::new→Form")
    == "Page;parse(Page&, Page);Page::new→Page"
  expect rewrites.apply("größe<7>;;") == "size<_>;;"

  others = "FormData;aForm;Form_;Form2;form;éForm;Form池;Form\u{301};77"
  expect rewrites.apply(others) == others
}

test "renames that are malformed or depend on their order are refused" {
  bad = each("", "a b", "a::b", "a;b", "a=b", "a*", "→")
  expect Rewrites([(bad, "z")]) fails :not_a_name
  expect Rewrites([("z", bad)]) fails :not_a_name
  expect Rewrites([("a", "b"), ("a", each("b", "c"))]) fails :old_twice
  expect Rewrites([("a", "a")]) fails :old_and_new
  expect Rewrites([("a", "b"), ("b", "c")]) fails :old_and_new
  expect Rewrites([("b", "c"), ("a", "b")]) fails :old_and_new
}

test "two names can be given one new name" {
  expect Rewrites([("a", "c"), ("b", "c")]).apply("a;b;c") == "c;c;c"
}

test "a name is renamed once its offset has gone, and an address is no name" {
  text = "alloc t 1 8 load+0x1f;0x1f;Pool<0x1f>\n"
  rewrites = Rewrites([("load", "read"), ("0x1f", "n")])
  expect parse_text(text, rewrites).paths == ["read;?;Pool<n>"]
}

fn skipping(pattern: Str, path: Str) -> Text { Rewrites([], [pattern]).apply(path) }

test "a pattern has to match a whole frame, and * is any text" {
  expect skipping("retry", "retry;a;retry;retry2; retry;retry") == "a;retry2; retry"
  expect skipping("a*b*b", "abb;ab;a池b池b;abbc;a;b;b") == "ab;abbc;a;b;b"
}

test "nothing but * is special in a pattern" {
  expect skipping("?", "?;a") == "a"
  expect skipping("[ab]", "[ab];a") == "a"
  expect skipping(`a\*`, `a\b;a*;a\`) == "a*"
  expect skipping(`\?`, `\?;?;\a`) == `?;\a`
}

test "a call path is only (skipped) if it loses every frame, even an empty one" {
  expect skipping("*", "a;;b;") == "(skipped)"
  expect skipping("a", "a;a") == "(skipped)"
  expect skipping("a", "a;") == ""
}

test "a pattern can't be empty or hold a semicolon" {
  expect Rewrites([], ["a", each("", ";", "a;b")]) fails :bad_pattern
}

// Disguises a job's call paths, differently on each line, so even within a buffer.
fn disguised(text: Str, edit rng: Rng) -> Text {
  with_frames(text, frame => {
    name = frame.trim_suffix("+0x1f")
    alias = if name == "serve" { pick(edit rng, ["serve", "handle", "обслужи"]) } else { name }
    caller = pick(edit rng, ["", "", "retry;", "0x4005d0;retry+0x8;"])
    callee = pick(edit rng, ["", "", ";std::grow", ";stdx::grow<int>"])
    "{caller}{alias}+0x{rng.below(4).hex(1)}{callee}"
  })
}

test "traces that differ only in addresses, skipped frames and names show no change" (seed: u32) {
  var rng = random.new(seed)
  text = job_traces(seed, 20).1
  rewrites =
    Rewrites([("handle", "serve"), ("обслужи", "serve"), ("stdx", "std")], ["retry", "?", "std::*"])
  before = parse_text(disguised(text, edit rng), rewrites)
  after = parse_text(disguised(text, edit rng), rewrites)
  expect before == parse_text(text) and after == before
  expect report(align(before, after), 20).ends_with("\n\nNo change.\n")
}

const pieces = ["a", "b", "é", "_", "7", " ", "::", "→", ";", "+0x1f", "0x10", ";", "*", `\`]
const pattern_pieces = ["*", "*", "*", "a", "b", "é", "?", " ", `\`]

fn any_text(edit rng: Rng, from: [Str], max_count: Int) -> Text {
  List.filled_by(1 + rng.below(max_count), _ => pick(edit rng, from)).join("")
}

test "a call path is rewritten as the plain version does it" (seed: u32) {
  var rng = random.new(seed)
  renames: List<(Text, Text)> = [("a", "b"), ("é", "b7"), ("a_", "0x10"), ("7", "ab")]
  patterns = List.filled_by(rng.below(3), _ => any_text(edit rng, pattern_pieces, 4))
  options = Options { renames: renames.filter(_ => rng.chance(0.5)), patterns }
  var text = ""
  for _ in 0..20 {
    path = any_text(edit rng, pieces, 8)
    if not path.is_blank() { text.add("realloc t 1 1 8 {path}\n") }
  }

  trace = parse_text(text, Rewrites(options.renames, patterns))
  expected = plain.read_trace(text, options)
  expect List.filled_by(trace.block_count(), id => trace.paths[trace.path(id)])
    == expected.blocks.map(block => expected.paths[block.path])
}
