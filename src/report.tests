import random
import ./align { align }
import ./helpers {
  Event, Few, expect_plain_report, plain_peak, printed_rows, report_on, sketch, trace_text,
}
import ./jobs { job_traces, sized_job_traces, untidy_trace }

test "the whole report" {
  before = sketch("a9000 -a b10 b10 c70 d1")
  after = sketch("a9000 -a @2 b8000 b5 c70 c70 e2000")
  expected = """
    Before: 5 blocks on 1 thread, with a peak of 9,000 bytes in a
    After: 6 blocks on 2 threads, with a peak of 10,145 bytes in e

     Bytes  Cause          At peak  In the whole run                                Call path
    -8,915  timing                                                                  a
    +7,990  larger               1  1 larger, 1 smaller, such as 10 -> 8,000 bytes  b
    +2,000  new                  1  0 -> 1 block                                    e
       +70  more frequent        1  1 -> 2 blocks                                   c
         0  gone                 0  1 -> 0 blocks                                   d
    +1,145  in all

    {timing_note}

    """
  expect report(align(before, after), 5) == expected
}

test "unknown frees are mentioned, and a path can't control the terminal" {
  text = report_on("free t 1\n", "alloc t 1 8 a\u{1b}[2J\n", 5)
  expect text.contains("0 bytes\n  Ignored 1 free where there was no block.\n")
  expect not text.contains("\u{1b}")
}

test "the printed lines add up to the change in the peak" (
  first: List<Event>,
  second: List<Event>,
  top: Few,
) {
  text = report_on(trace_text(first), trace_text(second), top * top)
  change = plain_peak(second) - plain_peak(first)
  var amounts = printed_rows(text).map(row => row.bytes)
  if amounts.pop() is some(total) {
    expect total == change and amounts.sum() == change
  } else {
    expect change == 0 and text.ends_with("\nNo change.\n")
  }
}

test "a job's report is the plain version's" (seed: u32) {
  (before, after) = job_traces(seed, 60)
  expect_plain_report(before, after, 1000)
  expect_plain_report(after, before, 1000)
}

test "any two traces' report is the plain version's" (first: List<Event>, second: List<Event>) {
  expect_plain_report(trace_text(first), trace_text(second), 1000)
}

test "with reallocs, stray frees and bare frames, the report is the plain version's" (seed: u32) {
  var rng = random.new(seed)
  before = untidy_trace(edit rng)
  expect_plain_report(before, untidy_trace(edit rng), 1000)
}

// Every stage splits a job of this size into parts. With a thread for each request, it also has too
// many sites for their ids to fit in 16 bits.
test "a large job's report is the plain version's" {
  set_time_limit(300s)
  starts_threads = each(false, true)
  (before, after) = sized_job_traces(1, 30_000, 200, starts_threads)
  matching = expect_plain_report(before, after, 1000)
  expect matching.before.block_count() > 200_000 and after.count("realloc") > 1000
  expect if starts_threads {
    matching.before.sites.size > 1 << 16
  } else {
    1 < matching.before.thread_count <= 8
  }
}
