// --rename and --skip, on their own and then through the command.
import random { Rng }
import server/scenarios { CommandResult, run_command }
import ./align { align }
import ./commands { expect_output, expect_wrong_use, form_after, form_before, with_traces }
import ./helpers { parse_text }
import ./jobs { job_traces, pick, with_frames }
import ./plain/options { Options }
import ./plain/program as plain
import ./report { report }

test "only a whole name is renamed, wherever it is in a frame" {
  var rewrites = Rewrites([("Form", "Page"), ("größe", "size"), ("7", "_")])
  expect rewrites.apply("Form;parse(Form&, Form);Form::new→Form")
    == "Page;parse(Page&, Page);Page::new→Page"
  expect rewrites.apply("größe<7>;;") == "size<_>;;"

  others = "FormData;aForm;Form_;Form2;form;éForm;Form池;Form\u{301};77"
  expect rewrites.apply(others) == others
}

test "renames that are malformed or depend on their order are refused" {
  bad = each("", "a b", "a::b", "a;b", "a=b", "a*", "→")
  expect Rewrites([(bad, "z")]) fails :not_a_name
  expect Rewrites([("z", bad)]) fails :not_a_name
  expect Rewrites([("a", "b"), ("a", each("b", "c"))]) fails :old_twice
  expect Rewrites([("a", "a")]) fails :old_and_new
  expect Rewrites([("a", "b"), ("b", "c")]) fails :old_and_new
  expect Rewrites([("b", "c"), ("a", "b")]) fails :old_and_new
}

test "two names can be given one new name" {
  expect Rewrites([("a", "c"), ("b", "c")]).apply("a;b;c") == "c;c;c"
}

test "a name is renamed once its offset has gone, and an address is no name" {
  text = "alloc t 1 8 load+0x1f;0x1f;Pool<0x1f>\n"
  rewrites = Rewrites([("load", "read"), ("0x1f", "n")])
  expect parse_text(text, rewrites).paths == ["read;?;Pool<n>"]
}

fn skipping(pattern: Str, path: Str) -> Text { Rewrites([], [pattern]).apply(path) }

test "a pattern has to match a whole frame, and * is any text" {
  expect skipping("retry", "retry;a;retry;retry2; retry;retry") == "a;retry2; retry"
  expect skipping("a*b*b", "abb;ab;a池b池b;abbc;a;b;b") == "ab;abbc;a;b;b"
}

test "nothing but * is special in a pattern" {
  expect skipping("?", "?;a") == "a"
  expect skipping("[ab]", "[ab];a") == "a"
  expect skipping(`a\*`, `a\b;a*;a\`) == "a*"
  expect skipping(`\?`, `\?;?;\a`) == `?;\a`
}

test "a call path is only (skipped) if it loses every frame, even an empty one" {
  expect skipping("*", "a;;b;") == "(skipped)"
  expect skipping("a", "a;a") == "(skipped)"
  expect skipping("a", "a;") == ""
}

test "a pattern can't be empty or hold a semicolon" {
  expect Rewrites([], ["a", each("", ";", "a;b")]) fails :bad_pattern
}

// Disguises a job's call paths, differently on each line, so even within a buffer.
fn disguised(text: Str, edit rng: Rng) -> Text {
  with_frames(text, frame => {
    name = frame.trim_suffix("+0x1f")
    alias = if name == "serve" { pick(edit rng, ["serve", "handle", "обслужи"]) } else { name }
    caller = pick(edit rng, ["", "", "retry;", "0x4005d0;retry+0x8;"])
    callee = pick(edit rng, ["", "", ";std::grow", ";stdx::grow<int>"])
    "{caller}{alias}+0x{rng.below(4).hex(1)}{callee}"
  })
}

test "traces that differ only in addresses, skipped frames and names show no change" (seed: u32) {
  var rng = random.new(seed)
  text = job_traces(seed, 20).1
  rewrites =
    Rewrites([("handle", "serve"), ("обслужи", "serve"), ("stdx", "std")], ["retry", "?", "std::*"])
  before = parse_text(disguised(text, edit rng), rewrites)
  after = parse_text(disguised(text, edit rng), rewrites)
  expect before == parse_text(text) and after == before
  expect report(align(before, after), 20).ends_with("\n\nNo change.\n")
}

const pieces = ["a", "b", "é", "_", "7", " ", "::", "→", ";", "+0x1f", "0x10", ";", "*", `\`]
const pattern_pieces = ["*", "*", "*", "a", "b", "é", "?", " ", `\`]

fn any_text(edit rng: Rng, from: [Str], max_count: Int) -> Text {
  List.filled_by(1 + rng.below(max_count), _ => pick(edit rng, from)).join("")
}

test "a call path is rewritten as the plain version does it" (seed: u32) {
  var rng = random.new(seed)
  renames: List<(Text, Text)> = [("a", "b"), ("é", "b7"), ("a_", "0x10"), ("7", "ab")]
  patterns = List.filled_by(rng.below(3), _ => any_text(edit rng, pattern_pieces, 4))
  options = Options { renames: renames.filter(_ => rng.chance(0.5)), patterns }
  var text = ""
  for _ in 0..20 {
    path = any_text(edit rng, pieces, 8)
    if not path.is_blank() { text.add("realloc t 1 1 8 {path}\n") }
  }

  trace = parse_text(text, Rewrites(options.renames, patterns))
  expected = plain.read_trace(text, options)
  expect List.filled_by(trace.block_count(), id => trace.paths[trace.path(id)])
    == expected.blocks.map(block => expected.paths[block.path])
}

test "--rename applies to both traces, from a file or in order" with scenarios {
  // If a file is empty, both are read in order.
  with_traces(each("", "alloc t 1 8 parse(Form&)\n"), "alloc t 1 9 decode(Form&)\n", () => {
    stdout = run_command("--rename parse=decode old new --rename Form=Page --rename x=y").stdout
    expect stdout.contains("decode(Page&)") and not stdout.contains("Form")
    expect not stdout.contains("gone")
  })
}

test "renames and skips show what changed behind the frames" with scenarios {
  stdout = """
    Before: 3 blocks on 1 thread, with a peak of 600 bytes in main;summary
    After: 3 blocks on 1 thread, with a peak of 656 bytes in main;summary

    Bytes  Cause        At peak  In the whole run                    Call path
      +40  freed later        1  1 freed later                       main;donate;open_session
      +16  larger             1  1 larger, such as 100 -> 116 bytes  main;donate;decode_form(Page&)
      +56  in all

    """
  expect_output(
    form_before,
    form_after,
    "--rename parse_form=decode_form --rename Form=Page --skip with_retry",
    stdout,
  )
}

test "skips come after renames" with scenarios {
  before = """
    alloc t 10 8 main;load(Form&);FormData
    alloc t 20 16 main;Form::check;save

    """
  after = """
    alloc t 10 8 main;load(Page&);PageData
    alloc t 20 16 main;save

    """
  stdout = """
    Before: 2 blocks on 1 thread, with a peak of 24 bytes in main;save
    After: 2 blocks on 1 thread, with a peak of 24 bytes in main;save

    Bytes  Cause   At peak  In the whole run  Call path
       +8  new           1  0 -> 1 block      main;load(Page&);PageData
       -8  gone          1  1 -> 0 blocks     main;load(Page&);FormData
        0  in all

    """
  expect_output(before, after, "--rename Form=Page --skip 'Page::*'", stdout)
}

test "call paths that end up alike are one for buffers too" with scenarios {
  before = """
    alloc t 10 16 main;add;std::make;operator new
    realloc t 10 20 32 main;add;void std::grow<int>
    realloc t 20 30 64 main;add;void std::grow<int>
    alloc t 40 16 main;add;std::make;operator new
    realloc t 40 50 32 main;add;void std::grow<int>
    realloc t 50 60 64 main;add;void std::grow<int>
    alloc t 70 8 0x4005d0;std::init

    """
  after = """
    alloc t 10 100 main;add;std::reserve;operator new
    alloc t 20 100 main;add;std::reserve;operator new
    alloc t 30 12 0x7f0010;0x7f0200

    """
  stdout = """
    Before: 7 blocks on 1 thread, with a peak of 136 bytes in (skipped)
    After: 3 blocks on 1 thread, with a peak of 212 bytes in (skipped)

    Bytes  Cause          At peak  In the whole run                   Call path
      +72  larger               2  2 larger, such as 64 -> 100 bytes  main;add
       +4  larger               1  1 larger, such as 8 -> 12 bytes    (skipped)
        0  less frequent        0  6 -> 2 blocks                      main;add
      +76  in all

    """
  expect_output(before, after, "--skip '*std::*' --skip 'operator new*' --skip '?'", stdout)
}

test "a pattern can start with a dash" with scenarios {
  with_traces("alloc t 1 8 a\n", "alloc t 1 8 a;-[NSView draw]\n", () => {
    expect run_command("--skip '-[NSView *]' old new").stdout.ends_with("\nNo change.\n")
  })
}

test "a bad line is refused even if its frames are skipped" with scenarios {
  with_traces(
    "alloc t 1 8 a\n",
    each("alloc t 1 8\n", "alloc t 1 8 a\0b\n", "alloc t 1 8 a"),
    () => {
      expect run_command("old new").exit_code == 1
      expect run_command("old new --skip '*'") == run_command("old new")
    },
  )
}

test "a wrong --rename exits with 2" with scenarios {
  renames =
    each("", "a", "a=", "=b", "a=b=c", "a::b=c", "a=a", "a=b --rename a=c", "a=b --rename b=c")
  expect_wrong_use("--rename {renames}")
}

test "a wrong --skip exits with 2" with scenarios {
  expect_wrong_use("--skip {each("", "''", "'a;b'")}")
}
