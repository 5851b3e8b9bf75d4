# Reviews

## 2027-01-09, at 44d42bd

Two bugs. In both the total is right, but a call path that didn't change is listed as changed, with
exit code 0 and no warning. README.md allows wrong pairs "among blocks that look alike", but here no
two of that call path's blocks have the same size.

### Bug 1: one extra block at the start of a loop's round blames an unchanged call path
One thread serves 1,000 requests. Each logs a line and then allocates a body. In the new build, the
first request logs twice.

    cat > log.awk <<'END'
    BEGIN { for (i = 1; i <= 1000; i++) {
      for (k = 0; k <= (i <= extra); k++) print "alloc t 1 8 log\nfree t 1"
      printf "alloc t %x %d body\n", i + 1, 100 + i * 7919 % 9000
      if (i % 2) printf "free t %x\n", i + 1 } }
    END
    awk -v extra=0 -f log.awk > old; awk -v extra=1 -f log.awk > new; tmp/main old new

**The right answer** is one line, `0  more frequent  0  1,000 -> 1,001 blocks  log`. The traces differ
by one 8-byte block and its free, and every `body` has the same size, order and free in both. SPEC.md
aligns by call path and order, and README.md says that where "a block is inserted, sizes that are the
same in both traces decide".

**The program** calls all 1,000 bodies resized and freed at another time, and ranks the real change last:

      Bytes  Cause          At peak  In the whole run                                       Call path
    -21,014  freed earlier      998  500 freed later, 500 freed earlier                     body
    +13,176  larger             496  880 larger, 120 smaller, such as 5,857 -> 6,938 bytes  body
     +7,838  timing                                                                         body
          0  more frequent        0  1,000 -> 1,001 blocks                                  log
          0  in all

With `extra=1000`, where every request logs twice, `body` gets `-103,178 freed earlier` and
`+102,997 larger`. Swapping the traces is wrong too. In a like job that logs after its body, the
answer is right.

### Bug 2: the same events on other threads show changes of size and lifetime
Some requests start with a cache miss. The two traces are the same but for the thread column.

    old                    new
    alloc a 10 8 miss      alloc a 10 8 miss
    alloc a 1 100 body     alloc a 1 100 body
    alloc a 2 200 body     alloc b 2 200 body
    alloc a 30 8 miss      alloc b 30 8 miss
    alloc a 3 300 body     alloc b 3 300 body
    alloc a 4 400 body     alloc a 4 400 body

**The right answer** is `No change.` Call paths, order, sizes and frees are all the same, and SPEC.md
compares blocks "even when threads or addresses differ". README.md says that where threads race,
sizes that are the same in both traces decide.

**The program** lists `0  larger  2  1 larger, 1 smaller, such as 200 -> 400 bytes  body`.

It moves bytes too. Here the seed only chooses which of four workers takes each request:

    cat > workers.awk <<'END'
    BEGIN { for (i = 1; i <= 1000; i++) { seed = seed * 75 % 65537; t = seed % 4
      if (i % 3 == 0) printf "alloc t%d %x 64 miss\n", t, 2 * i
      printf "alloc t%d %x %d body\n", t, 2 * i + 1, 100 + i * 7919 % 9000
      if (i % 2) printf "free t%d %x\n", t, 2 * i + 1 } }
    END
    awk -v seed=1 -f workers.awk > old; awk -v seed=6 -f workers.awk > new; tmp/main old new

      Bytes  Cause        At peak  In the whole run                                       Call path
    +13,299  freed later      198  99 freed later, 99 freed earlier                       body
    -13,299  smaller          171  173 larger, 171 smaller, such as 7,290 -> 4,047 bytes  body
          0  in all

Against seed 1, ten of the seeds from 2 to 41 show a change.

### For the owner to decide
I saw each of these. They follow from README.md, NOTES.md or the ticket, but could hurt a user.
- **A pipe whose writer fails before it writes is an empty trace.** `tmp/main old <(false)` exits with
  0 and lists everything as "gone". Only the heading's "0 blocks" gives it away.
- **Some lost events go unnoticed.** If a newline is lost, `alloc t 1 10 aalloc t 2 100 b` is one block
  with an odd call path. A run of NULs inside a thread's name is accepted too.
- **Overlap alone can be "freed later", even on the same workers.** Two threads each allocate and free
  408 bytes. If they overlap only in the new trace, that's `+408 freed later`, though README.md's table
  gives overlap to "timing".
- **A later free by another thread can be `No change.`** A producer allocates a job and nothing more.
  The consumer frees it before its own work in the old build, and after it in the new, away from the peak.
- **Racing buffers that all grew can be "smaller".** Two threads allocate 400 bytes each, and one
  reallocs to 800. With 408 and 816, and the realloc on the second to start and after the other's free,
  the report has `-384 smaller, such as 800 -> 408 bytes` and `more frequent, 3 -> 3 blocks`.
- **A semicolon in a Rust name splits its frame.** For `Vec<[u8; 32]>::push`, `--last 1` prints
  ` 32]>::push`, and `--only 'Vec*push'` says `No change matches.`
- **A mistyped `--only` doesn't say `No change matches.` if there's a timing line,** since that line is
  always chosen. And where it does say so, a table may follow: see the open question in NOTES.md.
- **One failed `malloc(SIZE_MAX)` stops the run,** as a bad line.
- **README.md's three limits are as it says.** `load + 31` and `load + 35` are gone and new, and
  `Pool<int, 0x10>` and `Pool<int, 0x20>` are one call path. On one core, writing the new trace's pipe
  first hangs.

### What else I tried
- 40,000 generated jobs with one known change or none, on one thread and on three. On one thread,
  every resize, leak and unchanged job had just the right causes and call paths.
- `--only`, `--skip`, `--rename`, `--last` and `--top` together, against a model of my own on 3,800
  pairs of traces with odd frames. All agreed. Wrong options exit with 2.
- 8,000 traces with one damaged line, in the usual spacing, indented and from a pipe. All three gave
  the same answer or refusal, and none panicked.
- Links, a folder, gzip, UTF-16, one pipe twice, its own output as input, a full disk, sizes of
  2^63 - 1, and a file that's cut, replaced or extended while it's read. None gave a wrong account.
- Twelve large jobs, with up to 1.5 million threads, call paths or steps of one buffer, or a 36 MB
  line. Each took at most about 5 seconds, with the same report on one core, on four and from pipes.
