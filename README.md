# allocdiff

allocdiff explains why a new build of a program needs more memory than the old one. You run the same
job on both builds, and give it a *trace* of each run, which is a list of its allocations and frees. It
tells you which allocations are new, larger, more frequent or freed later, and how many bytes each
change adds to the *peak*, the most memory that the run held at once.

**allocdiff records nothing itself,** and doesn't read any profiler's own format. You have to record
the two runs with another tool, such as a wrapper around `malloc`, and write its output in the text
format under [Writing a trace](#writing-a-trace).

## A first run
From the top of this project, build it and try it on two made-up traces of a donation site:

    stet build -o tmp/allocdiff
    awk -v build=old -v donations=1000 -v workers=4 -f test/donations.awk > tmp/old.trace
    awk -v build=new -v donations=1000 -v workers=8 -f test/donations.awk > tmp/new.trace
    tmp/allocdiff tmp/old.trace tmp/new.trace

```
Before: 6,501 blocks on 5 threads, with a peak of 2,556,036 bytes in main;write_summary
After: 9,501 blocks on 9 threads, with a peak of 2,908,036 bytes in main;write_summary

   Bytes  Cause          At peak  In the whole run                        Call path
+200,000  freed later      1,000  1,000 freed later                       main;serve;open_session
 +96,000  more frequent    2,000  3,000 -> 5,000 blocks                   main;serve;donate;audit
 +32,000  larger           1,000  1,000 larger, such as 193 -> 225 bytes  main;serve;donate;receipt
 +24,000  new              1,000  0 -> 1,000 blocks                       main;serve;donate;score_fraud
+352,000  in all
```

Here the new build's peak is 352,000 bytes higher, mostly because the memory from `open_session` is
freed later than it was.

The report lists 20 changes and adds up the rest in one line, as "others". `--top N` lists more or
fewer. The command exits with 0 whether or not anything changed, 1 for a bad line in a trace, 2 for a
wrong option or a file that can't be read, and 3 if the output couldn't be written.

## Reading the report
A *block* is the memory from one allocation, and its *call path* is the chain of functions that asked
for it. allocdiff *matches* each block with the one that does the same work in the other build, if
there is one, and calls that its *partner*. Partners always have the same call path. Their addresses
play no part, and their threads may differ.

The report's heading has a line on each trace. If a trace reaches its peak twice, the first time
counts. The table below it is the *account*, which has a line for each way that a call path changed:

| Gain | Loss | Meaning |
|-|-|-|
| new | gone | Only one build allocates from this call path. |
| more frequent | less frequent | Both do, and these are the blocks that were left with no partner. |
| larger | smaller | Blocks differ from their partners in size. |
| freed later | freed earlier | Blocks differ from their partners in how long they live. That includes a *leak*, a block that's never freed though its partner is. |
| timing | timing | These are the bytes at the new peak that no other line explains, less those at the old one. The peak moved to another part of the job, threads overlapped differently, or a block was allocated sooner. |

Gains are measured at the new peak, and losses at the old one. "At peak" counts the blocks behind a
line's bytes. A change that didn't move the peak is listed last, with 0 bytes.

## Writing a trace
A trace is a text file or a pipe, with one event on each line, in the order that they happened:

    # EVENT  THREAD  ADDRESS        SIZE  CALL PATH
    alloc    main    0x1000         64    main+0x1f;load_config+0x80
    realloc  main    0x1000 0x2000  128   main+0x1f;load_config+0x9c
    free     worker  0x2000

- A realloc has the old address and then the new one. It frees one block and allocates another.
- A thread is any word, an address is hexadecimal, and a size is decimal. Blank lines and lines that
  start with `#` are skipped.
- Address 0, or `(nil)`, is null, and never holds a block. So offsets into an arena can't start at 0.
  A realloc to null with a size of 0 is just a free. Any other alloc or realloc that returns null has
  failed: it's counted in the report, makes no block, and leaves the old block as it was. It still
  needs a call path. Its size may be anything below 2^64, where a block's has to be below 2^63.
- The call path is the rest of the line, and is compared as text. Its parts between semicolons are
  its *frames*, with the outermost function first. Offsets such as `+0x1f` are dropped, and other `0x`
  addresses become `?`. So give it function names, and leave out line numbers, which move between
  builds too. In any address or offset, `0X` is read as `0x`.
- Lines end in LF or CR LF. A NUL or a CR inside a call path or a comment is an error, since events
  may have been lost in it.
- The last line needs its ending too, or else the trace was cut short, and is refused. A cut that
  falls exactly between two lines can't be seen.
- A free of an address that holds no block is ignored, and counted in the report unless the address
  is null. An allocation at an address that's in use is an error, since a free must have been lost.
- A trace has to have fewer than 2^32 - 1 blocks, and hold less than 2^63 bytes at once.

## From a noisy report to a clear one
Blocks are matched by call path, so a new wrapper or a new name hides what really changed. This gives
the new build one of each. From here on, the examples leave out the report's heading.

    sed 's/serve;/serve;with_retry;/; s/receipt/make_receipt/' tmp/new.trace > tmp/noisy.trace
    tmp/allocdiff tmp/old.trace tmp/noisy.trace

```
   Bytes  Cause   At peak  In the whole run   Call path
+330,500  new       1,000  0 -> 1,000 blocks  main;serve;with_retry;donate;make_receipt
-298,500  gone      1,000  1,000 -> 0 blocks  main;serve;donate;receipt
+240,000  new       5,000  0 -> 5,000 blocks  main;serve;with_retry;donate;audit
+200,000  new       1,000  0 -> 1,000 blocks  main;serve;with_retry;open_session
-144,000  gone      3,000  3,000 -> 0 blocks  main;serve;donate;audit
...
```

First ask which frames are in only one trace:

    tmp/allocdiff tmp/old.trace tmp/noisy.trace --frames

```
Only before: receipt (1,000 blocks)
Only after: with_retry (9,000 blocks)
Only after: make_receipt (1,000 blocks)
Only after: score_fraud (1,000 blocks)
```

A frame with a great many blocks may be a wrapper, and two with the same number may be one function.
Skip the first kind and rename the second, until `--frames` lists only what's really new or gone. Then
ask for the account, by function if the call paths are long:

    tmp/allocdiff tmp/old.trace tmp/noisy.trace --skip with_retry --rename receipt=make_receipt --last 1

```
   Bytes  Cause          At peak  In the whole run                        Call path
+200,000  freed later      1,000  1,000 freed later                       open_session
 +96,000  more frequent    2,000  3,000 -> 5,000 blocks                   audit
 +32,000  larger           1,000  1,000 larger, such as 193 -> 225 bytes  make_receipt
 +24,000  new              1,000  0 -> 1,000 blocks                       score_fraud
+352,000  in all
```

These options see each frame with its blanks, once its offsets and addresses are dealt with. They go
in any order, and the first two may be repeated.

- **`--rename OLD=NEW`** reads the name OLD as NEW in both traces. A name is letters, digits and `_`,
  and only a whole one is replaced, so `Form=Page` changes `parse(Form&)` but not `FormData`. A name
  can't be OLD twice, or both an OLD and a NEW.
- **`--skip PATTERN`** drops each frame that the pattern matches in full, from both traces, after the
  renames. `*` stands for any text, as in `--skip 'std::*'`, and every other character for itself. A
  pattern can't be empty or hold a semicolon. A call path that loses every frame becomes `(skipped)`.
  Call paths that end up alike are one. A rename or a skip that matches nothing is no error.
- **`--last N`** cuts each printed call path to its last N frames, and adds up the lines that then have
  the same call path and the same word under Cause, as in `string_new (3 call paths)`. Their "such as"
  is from the one that ranked first. Blocks are still matched by their whole call paths. If those all
  end in the allocator, skip it or raise N.
- **`--frames`** lists all the frames that only one trace's blocks have, after renames and skips, with
  those that have the most blocks first. It can't be given with `--last` or `--only`.

## Showing one part of the program
To see just what changed under one function:

    tmp/allocdiff tmp/old.trace tmp/new.trace --only donate

```
   Bytes  Cause          At peak  In the whole run                        Call path
 +96,000  more frequent    2,000  3,000 -> 5,000 blocks                   main;serve;donate;audit
 +32,000  larger           1,000  1,000 larger, such as 193 -> 225 bytes  main;serve;donate;receipt
 +24,000  new              1,000  0 -> 1,000 blocks                       main;serve;donate;score_fraud
+200,000  1 not chosen
+352,000  in all
```

**`--only PATTERN`** chooses the lines whose call path has a frame that the pattern matches. A pattern
is written as for `--skip`, so `donate` doesn't match `donate_report`. The option may be repeated, and
a line is chosen if any pattern matches. The heading and the matching of blocks stay as they are.

- It looks at the whole call path, after renames and skips. So a skipped frame never matches, but
  `(skipped)` does. The timing line belongs to no one call path, so it's always chosen.
- Lines are chosen before `--last` adds them up, so `--only donate --last 1` gives what changed under
  `donate` by function. To see what's behind `string_new (6 call paths)`, give `--only string_new`
  without `--last`. `--top` and "others" count the chosen lines.
- "In all" is still the difference between the peaks. So unless the lines that aren't chosen come to 0
  bytes, one row adds them up, as `1 not chosen` does above.
- If there are changes but none is chosen, the report says `No change matches.` If the peaks differ, a
  table follows with just "not chosen" and "in all".

## How blocks are matched
A trace doesn't say which blocks are partners, so allocdiff has to guess. Among blocks that look alike
it can pair the wrong ones, which moves bytes between lines but doesn't change the total.

**Loops come first.** When a call path comes up again on a thread, that's taken for a loop, and each of
its blocks starts a *round*, which is one pass through the loop, such as one request. The two traces'
rounds are paired in order, whichever threads ran them, and then so are those of the loops inside each
pair, up to 16 deep. What's left is matched by call path and order.

**Sizes decide where order can't be trusted.** That's where a block was inserted among others, or where
threads *race*, which means that several allocate from one call path and may do so in any order. Blocks
are then recognized by the sizes that are the same in both traces.

But sizes can be equal by chance, as when every block grows by 16 bytes. So if a call path has both lost
some sizes and gained others, equal sizes only decide if nine in ten of its blocks have a size that's
equally common in both traces, and its sizes haven't shifted as a whole. They have if they all moved by
one amount, or if it lost its smallest size and gained its largest, or the other way round. As many
blocks as were added or removed are overlooked at those ends. Where sizes do decide, a block that was
resized is matched with the one that's nearest to its place among the rest.

**A call path that didn't change overrules the loops,** so it's never larger or smaller, whatever happens
around it. If one thread allocates the same sizes in the same order, with the same reallocs, its blocks
are matched in order. If either trace has it on several threads, they may come in any order, and each
is matched with one of its own size.

**Reallocs stay together.** A *buffer* is a block and the reallocs that follow from it at the same call
path, and each of those blocks is one of its *steps*. A buffer is matched as a whole, however many steps
it took, and then the two buffers' steps are matched with each other. Each step counts as a block, so
the extra ones are more or less frequent. A realloc from another call path starts a new buffer.

NOTES.md has the finer rules, such as how lifetimes are measured and how ties are broken.

## Limits
The total is always the difference between the peaks, but some changes get the wrong cause or none.

**Sizes and numbers of blocks**
- Equal sizes can't always be told from chance. If a block is inserted, and over a tenth of its call
  path's blocks have sizes that changed, or those at both ends of its range do, they're matched by
  order, so unchanged ones can be listed as resized. And blocks that grow into each other's sizes can
  pass as unchanged, if just some of them do, or if extra blocks take the sizes that they leave.
- A call path that changed at all can still get the wrong partners if its loop changed shape too.
- One more request can be "larger". If both builds allocate and free 100 bytes, and the new one then
  allocates 900 from the same call path, it looks like one block that grew.
- A vector that grows by allocating before it frees, as in C++, isn't "larger". One more doubling is
  listed as "more frequent" and "freed earlier".

**Threads**
- Two threads that trade sizes at one call path show no change. Racing buffers that all grew can be
  "smaller", if another of them now takes the realloc.
- Overlap alone can be "freed later", on more workers or on the same ones. At the peak, a block whose
  thread shares the time with others looks like one that's kept while another thread works.
- Away from the peak, a later free by another thread isn't seen if the block's own thread allocates
  nothing in the meantime.
- A leak is known by its partner. Among racing blocks that look alike, it can be matched with one that
  the other build allocates after its peak, and its bytes then go to timing.

**Call paths**
- Decimal offsets, as in `load + 31`, stay in a call path, so they show a change when the code moves.
  So do addresses with no `0x`, such as `7f3a12c4`, and Rust's hashes, as in `load::h0123456789abcdef`.
- Frames without symbols run together, with no warning: `0x4010;0x4020` and `0x5010;0x5020` are both
  `?;?`. And `Pool<int, 0x10>` loses its number, which is taken for an address.
- A semicolon in a name splits its frame, as in Rust's `Vec<[u8; 32]>::push`.
- A mistyped `--only` doesn't say `No change matches.` if there's a timing line, since that line is
  always chosen.

**Reading traces**
- A pipe whose writer fails before it writes is an empty trace, so everything is listed as gone or new.
  Only the heading's "0 blocks" gives it away.
- Some lost events go unnoticed. If the newline after a call path is lost, the next event becomes part
  of that path, and NULs in a thread's name are accepted.
- On one core, the old trace's pipe has to be written first, since it's read to its end before the new
  one's is opened.

## Speed
Two traces of a server job, with 20 million events between them (4 GB, already in the page cache),
took 0.9 seconds and 195 MB of memory on four cores. `slow/server_job.py` writes them.

They take as long with `--rename`, `--skip` and `--last`, whose work is for each call path and not for
each event. Where most blocks have a long call path of their own, the three together add about half.
So does `--skip '*'`, which leaves all the blocks to be matched in one call path, in twice the memory.

`--only` works on call paths too, and adds no time to the server job. With over 400,000 long call paths
in each trace it adds about 15%, for one pattern or for ten.

It's fastest on regular files, which all the cores read at once. If either trace is a pipe, each is
read on one core. Lines are parsed fastest if they have one space or tab between their words, a size
of at most 8 digits, and a call path that starts in the first 64 bytes. Any other line, even a
comment or an allocation that returns null, sends the 16 KB around it through slower code.

## What's proved
In short, the bookkeeping is proved and the guessing isn't. Stet's compiler proves that each peak is
right for the blocks that were read, and that no block is matched twice or to another call path. It
also proves that every byte at either peak is counted once, so that the account adds up exactly to the
difference between the peaks, with any options. It doesn't prove that a block got the right partner, so
it doesn't prove that a listed change is real.

The proofs hold for every run that finishes. They all leave out three jobs, which are only tested:

- **Reading.** That's the options, the traces' lines and their order, finding the block at an address,
  and each block's call path, with its renames and skips.
- **Choosing which blocks to match,** and making the same choice on every run. The rules below hold
  even if the wrong blocks are matched, or none are. [Limits](#limits) has cases where that happens.
- **Printing,** apart from the numbers in the Bytes column. That's the heading, the other columns,
  lining them up, and all of `--frames`.

These are the rules in full, each with the files that state it:

- **The peak is the most that a trace's blocks ever hold at once,** at the first point where they do.
  Each block keeps its size, and lives until its free. That it's allocated in its turn and freed at
  most once is checked as the program runs. (src/usage.stet)
- **No block is matched twice, or to a block from another call path.** Each pair is checked as the
  program runs, and it's proved that nothing gets around the check. (src/matching.stet)
- **The gains and losses add up exactly to the difference between the two peaks.** Every line is added
  up from blocks, the timing line included, and each byte at either peak is counted once.
  (src/account.stet, src/shares.stet)
- **A call path's lines have its own blocks' bytes,** at the new peak less at the old. Its unmatched
  blocks' bytes go to its new, gone, more frequent or less frequent line. Where a matched block is the
  larger of its pair, the difference goes to its larger or smaller line. The rest goes to its freed
  later or earlier line, or to timing. How that rest is divided is only tested, as are a line's word
  under Cause, its counts and its example, and the timing line's call path. (src/account.stet)
- **Outside the timing line, no block is blamed for more bytes than it holds at its peak,** or for
  fewer than none. That's proved of each block as it's counted, but not of the total on a freed later
  or earlier line. (src/tally.stet)
- **Where the builds peak at the same point of the job, a leak adds nothing to timing,** if the other
  build frees its partner before its own peak. That's proved of each pair as it's counted. Telling that
  both builds peak at their last block or at a matched pair is only tested. (src/lifetimes.stet,
  src/tally.stet)
- **`--only` changes no line.** Without `--last`, it keeps just the timing line and the lines with a
  matching frame, in the same order and with the same bytes, causes, counts and examples. With no
  pattern, every line is kept. Whether a pattern matches a frame, and when the report says
  `No change matches.`, are only tested. (src/choice.stet, src/patterns.stet, src/report.stet)
- **`--last` moves no byte to another cause.** Each cause's gains have the same total as without it,
  and so do its losses, counting the lines in "others". Cutting the call paths, which lines become
  one, and their counts and examples are only tested. (src/last_frames.stet, src/report.stet)
- **The lines are ranked by the size of their effect,** and none in "others" is larger than one that's
  listed. The "not chosen" row isn't ranked. The order of ties, and how many lines are listed, are
  only tested. (src/report.stet)
- **The Bytes column, with "others" and "not chosen", adds up to "in all",** which is the difference
  between the peaks. If the peaks differ, the account always has a table, even with `--last` or
  `--only`. (src/report.stet)

Indexes and arithmetic are checked at run time where the compiler can't prove them safe.

## What's only tested
Many tests compare the program with the *plain program* in src/plain, a slow and simple version that
shares no code with it. Each rule here names the files in src/ that have its tests.

- Traces that differ only in addresses show no change. The tests move the blocks, frames and threads
  of generated traces to any 64-bit addresses but null, with reallocs, stray frees and frames without
  symbols among them. (addresses.tests)
- There's no change if they also differ in skipped frames and renamed names, even from one step of a
  buffer to the next. (rewrites.tests)
- What `--rename` and `--skip` make of a call path, and what `--frames` lists, are compared with the
  plain program's, as is the report with `--last` and `--only`. (rewrites.tests, frames.tests,
  last_frames.tests, choice.tests)
- A call path with the same sizes and reallocs is never larger or smaller, among any other events. On
  several threads that holds in any order. (unchanged.tests)
- If a few of a call path's blocks grow and one is added, no other is listed. If they all grow by 16
  bytes, they're matched as if no sizes coincided. Both are within the limits above.
  (size_changes.tests)
- An allocation that failed changes nothing in the report but the count of failures. (null.tests)
- A block that's kept for longer is freed later, but not one whose thread just runs later, or that only
  has new blocks around it. (lifetimes.tests)
- If both builds peak at their last block or at a matched pair, what leaks before it is listed as freed
  later, however the threads interleave, and even if that last block's call path was renamed. A leak's
  growth is still larger. A buffer that also takes more steps is more frequent, since its last step is
  then an extra block. (leaks.tests)
- Where one thread grows buffers one after another from one call path, changing only their steps lists
  nothing as freed later or earlier, even with other events between the steps. If no step's size
  changes, a free that comes after a realloc and used to come before it does count as later.
  (growth.tests)
- A bad line is refused, as is a trace that stops in the middle of a line. The report is the same on
  any number of cores, from a file or a pipe. (parse.tests, reading.tests, main.tests)
- The partners, the report and the refusals are those of the plain program, on generated jobs. The
  reports are also compared on two jobs of over 200,000 blocks and 200 call paths. (align.tests,
  report.tests, reading.tests)

The script test/large.sh tries the built program on millions of events, and test/run.sh tries it on real
files and pipes.

No test has a trace long enough to reach the limit of 2^32 - 1 blocks. Refusing one is tested with a
lower limit, and comparing two that come close to it isn't tested.

To check all this, run `stet prove --thorough` and then `stet test --thorough --scripts`.
