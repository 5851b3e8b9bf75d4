# Notes

README.md explains the terms that are used here, such as partner, round, buffer, step and leak.

## Rules that must always hold
1. Traces that differ only in addresses, in skipped frames and in renamed names show no change.
2. No block is matched twice, or to a block from another call path. That's the whole path, after
   renames and skips. Call paths that those make alike are one in every way: for matching, for buffers
   and in the report.
3. With any options, the listed gains and losses add up exactly to the difference between the two
   peaks, counting `--only`'s "not chosen" row. Each line is added up from blocks, and none is worked
   out as what the others leave.
4. The peak that's reported is the most memory that the trace ever held at once.
5. A line that can't be understood, or a trace that stops in the middle of a line, stops the run. It
   never gives an account.
6. An allocation that failed changes nothing in the report but the count of failures.
7. Millions of events take seconds: the work never grows with the number of pairs of blocks.
8. The report is the same on any number of cores, and from a file or a pipe.
9. `--last` and `--only` change only what's shown. With `--last`, each cause's total is what it is
   without the option. Without `--last`, a line that `--only` chooses has the same bytes, cause, counts
   and example as it has without `--only`.
10. A call path that allocates the same sizes in the same order in both traces, with the same reallocs,
    is never listed as larger or smaller. If it has several threads in either trace, that holds in any
    order of its buffers.
11. Where one thread grows buffers one after another from one call path, changing only their steps
    never lists anything as freed later or earlier.
12. Where both builds peak at their last block, or at a matched pair, and one build leaks a block whose
    partner is freed before its own peak, none of that block's bytes goes to timing, however the
    threads interleave. A buffer that's never freed has leaked, whichever of its steps is at the peak.
    A block with a leak's call path and size is treated as one too, since it may have been given the
    leak's partner.

## Other rules

### Traces and options
- If both traces are regular files and both have a bad line, the old one's is reported. With a pipe,
  it's whichever is found first.
- A trace was cut short if it has just a byte order mark, or stops between a CR and its LF, or in a
  comment.
- One pipe can't be both traces. That's refused, with exit code 2.
- A name is made of `_` and the letters, marks and digits of any script, in a call path and for
  `--rename`. A `0x` number that's part of one, as in `grid_0X10` or `Pool<0x10>`, stays as it's written.
  One that stands alone in angle brackets, as in `<0x4005d0>` or `load+0x1f<0x4005d0>`, is an address.
- Two names may be given the same new one.
- A frame may be empty, as the last one in `main;` is. `--frames` lists `(skipped)` like any other.
- The argument after `--skip` or `--only` is its pattern even if it starts with a dash, as
  `-[NSView *]` does.

### Matching
- **Which blocks are the extra ones.** Of a call path's blocks or a loop's rounds that look alike,
  they're the last. Where a resized block and an inserted one are next to each other, the one that's
  nearer to the old size is taken for the resized one. If one thread allocates as many buffers from a
  call path in both traces, none can have raced or been inserted, so equal sizes don't decide.
- **Two buffers' steps are matched in order.** The extra ones are the last, unless sizes that are in
  both builds show otherwise. But if an extra step is at its peak, and the step that it grew from has
  its partner at the other peak, it takes that partner, so that the buffer shows as `larger`. Blocks
  that are never reallocated do the same, where one is allocated straight after another from its call
  path is freed.
- **A free and an alloc in place of a realloc** are no change if the call path's one thread takes just
  the same steps in both builds, whatever other blocks come or go. Such a call path is matched block by
  block if its own number of buffers changed, or the whole trace's, so its reallocs can still mark the
  rounds of a loop. Otherwise a free ends a buffer, so that build has more buffers, which can be
  matched with the wrong ones if sizes changed too.

### Lifetimes
- **Time is counted in allocations of matched blocks,** and a block that's never freed is freed later
  than one that is. Two kinds of allocation don't count. One is the blocks that come with each round,
  if a loop on one thread takes more or fewer rounds over the same blocks, as with a new batch size. The
  other is a call path's reallocs, if any of its buffers takes other steps, in number or size. A free
  that only moves past those isn't later or earlier.
- **A step is only freed later if its whole buffer is.** If a buffer both leaks and takes more steps,
  its last step is an extra one, so its bytes are `more frequent`.
- **Away from the peak,** a block only counts as freed later if it also lives through more of its own
  thread's allocations, so that a different interleaving of threads isn't reported as a change.
- **At the peak,** a block can count as `freed later` if the other build had freed it by that point,
  even though both peaks hold it. Its bytes at the other peak then come off `timing`. But if only
  unmatched blocks come between that free and the peak, as when the call path at the peak was renamed,
  it may or may not have been freed by then. It's blamed only if the build that frees it peaks among
  those blocks too, after the free, and the block would count as freed later away from the peak, or if
  rule 12 applies. Otherwise it's left to `timing`.

### The report
- A call path has one line for each cause, even if its blocks changed both ways. Its larger and smaller
  blocks share a line that's named for their net effect, and so do those that are freed later and
  earlier. If both builds have extra steps, they share one too, even if the counts are equal.
- If a block at the peak is both larger and freed later, its growth counts as `larger`, and the rest
  as `freed later`.
- Lines are ranked by the size of their effect, up or down. Ties go to the line that adds bytes, then
  to the one with more blocks, then by call path as `--last` leaves it, and then by the order of the
  causes in README.md's table, with a gain before its loss.
- "Not chosen" counts lines for whole call paths, since `--last` only adds up the chosen ones. Its row
  comes after "others", whatever its size, and isn't one of `--top`'s lines.
