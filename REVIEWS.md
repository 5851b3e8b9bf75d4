# Reviews

## 2027-01-09, at 44d42bd

Two bugs. In both the total is right, but a call path that didn't change is listed as changed, with
exit code 0 and no warning. README.md allows wrong pairs "among blocks that look alike", but here no
two of that call path's blocks have the same size.

### Bug 1: one extra block at the start of a loop's round blames an unchanged call path
One thread serves 1,000 requests. Each logs a line and then allocates a body. In the new build, the
first request logs twice.

    cat > log.awk <<'END'
    BEGIN { for (i = 1; i <= 1000; i++) {
      for (k = 0; k <= (i <= extra); k++) print "alloc t 1 8 log\nfree t 1"
      printf "alloc t %x %d body\n", i + 1, 100 + i * 7919 % 9000
      if (i % 2) printf "free t %x\n", i + 1 } }
    END
    awk -v extra=0 -f log.awk > old; awk -v extra=1 -f log.awk > new; tmp/main old new

**The right answer** is one line, `0  more frequent  0  1,000 -> 1,001 blocks  log`. The traces differ
by one 8-byte block and its free, and every `body` has the same size, order and free in both. SPEC.md
aligns by call path and order, and README.md says that where "a block is inserted, sizes that are the
same in both traces decide".

**The program** calls all 1,000 bodies resized and freed at another time, and ranks the real change last:

      Bytes  Cause          At peak  In the whole run                                       Call path
    -21,014  freed earlier      998  500 freed later, 500 freed earlier                     body
    +13,176  larger             496  880 larger, 120 smaller, such as 5,857 -> 6,938 bytes  body
     +7,838  timing                                                                         body
          0  more frequent        0  1,000 -> 1,001 blocks                                  log
          0  in all

With `extra=1000`, where every request logs twice, `body` gets `-103,178 freed earlier` and
`+102,997 larger`. Swapping the traces is wrong too. In a like job that logs after its body, the
answer is right.

### Bug 2: the same events on other threads show changes of size and lifetime
Some requests start with a cache miss. The two traces are the same but for the thread column.

    old                    new
    alloc a 10 8 miss      alloc a 10 8 miss
    alloc a 1 100 body     alloc a 1 100 body
    alloc a 2 200 body     alloc b 2 200 body
    alloc a 30 8 miss      alloc b 30 8 miss
    alloc a 3 300 body     alloc b 3 300 body
    alloc a 4 400 body     alloc a 4 400 body

**The right answer** is `No change.` Call paths, order, sizes and frees are all the same, and SPEC.md
compares blocks "even when threads or addresses differ". README.md says that where threads race,
sizes that are the same in both traces decide.

**The program** lists `0  larger  2  1 larger, 1 smaller, such as 200 -> 400 bytes  body`.

It moves bytes too. Here the seed only chooses which of four workers takes each request:

    cat > workers.awk <<'END'
    BEGIN { for (i = 1; i <= 1000; i++) { seed = seed * 75 % 65537; t = seed % 4
      if (i % 3 == 0) printf "alloc t%d %x 64 miss\n", t, 2 * i
      printf "alloc t%d %x %d body\n", t, 2 * i + 1, 100 + i * 7919 % 9000
      if (i % 2) printf "free t%d %x\n", t, 2 * i + 1 } }
    END
    awk -v seed=1 -f workers.awk > old; awk -v seed=6 -f workers.awk > new; tmp/main old new

      Bytes  Cause        At peak  In the whole run                                       Call path
    +13,299  freed later      198  99 freed later, 99 freed earlier                       body
    -13,299  smaller          171  173 larger, 171 smaller, such as 7,290 -> 4,047 bytes  body
          0  in all

Against seed 1, ten of the seeds from 2 to 41 show a change.

### For the owner to decide
I saw each of these. They follow from README.md, NOTES.md or the ticket, but could hurt a user.
- **A pipe whose writer fails before it writes is an empty trace.** `tmp/main old <(false)` exits with
  0 and lists everything as "gone". Only the heading's "0 blocks" gives it away.
- **Some lost events go unnoticed.** If a newline is lost, `alloc t 1 10 aalloc t 2 100 b` is one block
  with an odd call path. A run of NULs inside a thread's name is accepted too.
- **Overlap alone can be "freed later", even on the same workers.** Two threads each allocate and free
  408 bytes. If they overlap only in the new trace, that's `+408 freed later`, though README.md's table
  gives overlap to "timing".
- **A later free by another thread can be `No change.`** A producer allocates a job and nothing more.
  The consumer frees it before its own work in the old build, and after it in the new, away from the peak.
- **Racing buffers that all grew can be "smaller".** Two threads allocate 400 bytes each, and one
  reallocs to 800. With 408 and 816, and the realloc on the second to start and after the other's free,
  the report has `-384 smaller, such as 800 -> 408 bytes` and `more frequent, 3 -> 3 blocks`.
- **A semicolon in a Rust name splits its frame.** For `Vec<[u8; 32]>::push`, `--last 1` prints
  ` 32]>::push`, and `--only 'Vec*push'` says `No change matches.`
- **A mistyped `--only` doesn't say `No change matches.` if there's a timing line,** since that line is
  always chosen. And where it does say so, a table may follow: see the open question in NOTES.md.
- **One failed `malloc(SIZE_MAX)` stops the run,** as a bad line.
- **README.md's three limits are as it says.** `load + 31` and `load + 35` are gone and new, and
  `Pool<int, 0x10>` and `Pool<int, 0x20>` are one call path. On one core, writing the new trace's pipe
  first hangs.

### What else I tried
- 40,000 generated jobs with one known change or none, on one thread and on three. On one thread,
  every resize, leak and unchanged job had just the right causes and call paths.
- `--only`, `--skip`, `--rename`, `--last` and `--top` together, against a model of my own on 3,800
  pairs of traces with odd frames. All agreed. Wrong options exit with 2.
- 8,000 traces with one damaged line, in the usual spacing, indented and from a pipe. All three gave
  the same answer or refusal, and none panicked.
- Links, a folder, gzip, UTF-16, one pipe twice, its own output as input, a full disk, sizes of
  2^63 - 1, and a file that's cut, replaced or extended while it's read. None gave a wrong account.
- Twelve large jobs, with up to 1.5 million threads, call paths or steps of one buffer, or a 36 MB
  line. Each took at most about 5 seconds, with the same report on one core, on four and from pipes.

## 2027-01-09, a second review, at 91e7d2c

The program is the same as above. This review looked at two changes at once, reshaped loops, leaks
among racing threads and traces of real programs. It found four more bugs. In each the total is right,
but bytes go to the wrong cause, with exit code 0 and no warning.

### Bug 3: a leak is put down to timing if its thread runs later
The old build frees its sessions before the summary, and the new one never does. Another thread logs
after the sessions are opened in the old trace, and before in the new.

    cat > leak.awk <<'END'
    function logs() { for (k = 0; k < 1000; k++) print "alloc b ffff 8 log\nfree b ffff" }
    BEGIN { if (leak) logs()
      for (i = 1; i <= 1000; i++) printf "alloc a %x %d session\n", i, 100 + i
      if (!leak) { logs(); for (i = 1; i <= 1000; i++) printf "free a %x\n", i }
      print "alloc b ffff 5000000 summary" }
    END
    awk -v leak=0 -f leak.awk > old; awk -v leak=1 -f leak.awk > new; tmp/main old new

**The right answer** is `+600,500  freed later  1,000  1,000 freed later  session`. README.md says "If
both builds peak at their last block, what leaks before it is listed as freed later". They both do, and
its one exception is for buffers.

**The program** says that the leak didn't move the peak:

       Bytes  Cause        At peak  In the whole run   Call path
    +600,500  timing                                   session
           0  freed later        0  1,000 freed later  session
    +600,500  in all

One session and one log are enough. In a real C program on four threads, one of 2,000 leaked blocks
went to timing.

### Bug 4: a new batch size, or two swapped statements, shows unchanged blocks as resized
One thread reads the same 1,000 rows, and frees them after each batch. The batch grows from 10 to 100.

    cat > batch.awk <<'END'
    BEGIN { for (i = 0; i < 1000; i++) {
      if (i % n == 0) print "alloc t 1 64 batch"
      printf "alloc t %x %d row\n", i + 2, 100 + i * 7919 % 9000
      if (i % n == n - 1) { for (k = i - n + 1; k <= i; k++) printf "free t %x\n", k + 2
        print "free t 1" } } }
    END
    awk -v n=10 -f batch.awk > old; awk -v n=100 -f batch.awk > new; tmp/main old new

**The right answer** has 900 rows freed later, and none larger or smaller. `grep row` gives the same
lines for both traces, no two rows have the same size, and SPEC.md aligns by call path and order. If
`batch` is called `batch2` in the new trace, the program does say `+431,595  freed later  90  900 freed
later  row`.

**The program** calls 900 rows resized, and leaves most of the growth to timing:

       Bytes  Cause          At peak  In the whole run                                       Call path
    +240,435  timing                                                                         row
    +168,960  freed later         40  460 freed later                                        row
      +3,300  larger              98  490 larger, 410 smaller, such as 1,860 -> 8,700 bytes  row
         +64  freed later          1  10 freed later                                         batch
         -64  less frequent        1  100 -> 10 blocks                                       batch
    +412,695  in all

It also happens with no block added or removed, unlike bug 1. Here a loop's two allocations change
places and nothing is freed, so the right answer is `No change.`

    cat > swap.awk <<'END'
    BEGIN { for (i = 1; i <= 1000; i++) { a = sprintf("alloc t %x 16 id", 2 * i)
      b = sprintf("alloc t %x %d name", 2 * i + 1, 100 + i * 7919 % 9000)
      print (swap ? b "\n" a : a "\n" b) } }
    END
    awk -v swap=0 -f swap.awk > old; awk -v swap=1 -f swap.awk > new; tmp/main old new

The program lists `0  smaller  1,000  120 larger, 880 smaller, such as 8,019 -> 6,938 bytes  name`.
Of 2,121 generated programs with two statements swapped, 657 showed a resize.

### Bug 5: if one block grows by a byte, sizes no longer decide for the rest of its call path
The new build handles one more request first, and its last body is one byte larger.

    cat > two.awk <<'END'
    BEGIN { if (extra) print "alloc t ffff 50 body"
      for (i = 1; i <= 1000; i++) {
        printf "alloc t %x %d body\n", i, 100 + i * 7919 % 9000 + (i == 1000) * grow
        if (i % 2) printf "free t %x\n", i } }
    END
    awk -f two.awk > old; awk -v extra=1 -v grow=1 -f two.awk > new; tmp/main old new

**The right answer** is `+50 more frequent` and `+1 larger`, which is what each change gives alone.
README.md says "Where threads race or a block is inserted, sizes that are the same in both traces
decide", and 999 sizes are the same, all different from each other.

**The program** calls every body resized, and all but one freed at another time:

      Bytes  Cause          At peak  In the whole run                                       Call path
    +21,015  larger             495  880 larger, 120 smaller, such as 5,857 -> 6,938 bytes  body
    -20,964  freed earlier      999  500 freed later, 499 freed earlier                     body
          0  more frequent        0  1,000 -> 1,001 blocks                                  body
        +51  in all

A race does it too, with no block inserted. Two runs of the real C program gave `No change.` With one
of its 2,000 bodies a byte larger, it gave `+6,134 freed later` and `-6,133 smaller`.

### Bug 6: a free and an alloc in place of a realloc is a change, if another call path has gone
The new build replaces each request's realloc, and drops its scratch block.

    cat > grow.awk <<'END'
    BEGIN { for (i = 1; i <= 1000; i++) { size = 100 + i * 7919 % 9000
      for (k = 0; k < scratch; k++) print "alloc t ffff 8 scratch\nfree t ffff"
      printf "alloc t %x %d grow\n", i, size
      if (anew) printf "free t %x\nalloc t %x %d grow\n", i, i, 2 * size
      else printf "realloc t %x %x %d grow\n", i, i, 2 * size } }
    END
    awk -v scratch=1 -f grow.awk > old; awk -v anew=1 -f grow.awk > new; tmp/main old new

**The right answer** is just the line for `scratch`. NOTES.md says that where one thread takes just the
same steps, "a free and an alloc in place of one are no change". Its "If the number of buffers changed"
is met by `grow`, which goes from 1,000 to 2,000. With `scratch=0` or `scratch=2`, `grow` isn't listed.

**The program** lists it twice:

      Bytes  Cause          At peak  In the whole run                                         Call path
    +34,500  larger             500  503 larger, 496 smaller, such as 13,876 -> 16,038 bytes  grow
    -34,500  less frequent    1,000  2,000 -> 2,000 blocks                                    grow
          0  gone                 0  1,000 -> 0 blocks                                        scratch
          0  in all

### For the owner to decide
I saw each of these. They follow from README.md or NOTES.md, but could hurt a user.
- **One more request can be "larger".** The old build allocates and frees 100 bytes. The new one does
  the same, and then 900 from that call path. That's `+800 larger, such as 100 -> 900 bytes`.
- **A vector that copies itself to grow isn't "larger".** If it allocates before it frees, as in C++,
  one more doubling from 200 bytes is `+400 more frequent` and `-200 freed earlier`.
- **Frames without symbols run together.** `0x4010;0x4020` and `0x5010;0x5020` are both `?;?`, so their
  blocks can be matched with each other, and nothing warns of it.
- **Some addresses and hashes stay in a call path.** A frame like `7f3a12c4`, with no `0x`, or Rust's
  `load::h0123456789abcdef`, is gone and new when it changes. README.md's limits name neither.
- **Two threads that trade sizes are `No change.`** One's block goes from 100 to 900 bytes, and the
  other's from 900 to 100, at the same call path.

### What else I tried
- 18,000 generated one-thread programs with nested loops, branches and reallocs, each with one edit.
  No leak, resize, removed call or change of steps was listed under another cause or call path. Swaps
  were (bug 4), and so were 121 of 4,727 that ran a loop or a branch more or less often. Those that I
  looked at were the first gap above, or had a loop whose first allocation is optional, as in bug 2.
- Rule 9 of NOTES.md, on 30,000 generated pairs with other threads' events between the steps. It held.
- Python, traced through a preloaded malloc. Two runs gave `No change.`, and a leak ranked first.
- Three pairs of 600,000 events, with sizes around 2^16, 10^8 and 2^32. The report was the same on two,
  three and four cores, and with other addresses, tabs and CR LF, long comments or failed reallocs. Its
  lines stayed the same with over 24 threads. `--frames` agreed with a model of my own.
- Loops nested 21 deep, with 9 million events, took a second and gave the right line.
- A bad or missing trace beside a pipe that's slow or never opened is reported at once. Control
  characters in a call path don't reach the terminal.
