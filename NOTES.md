# Notes

## Open questions
- **Among blocks that look alike, which one leaked?** Rule 16 goes by a leak's partner, since a trace
  doesn't say which of two racing blocks of one size is which. If its partner is one that the other
  build only allocates after its peak, the leak's bytes are left to timing.

## Rules that must always hold
1. Traces that differ only in addresses, in skipped frames and in renamed names show no change.
2. No block is matched twice.
3. A block is only matched to a block from the same call path. That's the whole path, after renames
   and skips.
4. With any options, the listed gains and losses add up exactly to the difference between the two
   peaks, counting `--only`'s "not chosen" row. Each line is added up from blocks, and none is worked
   out as what the others leave.
5. The peak that's reported is the most memory that the trace ever held at once.
6. A line that can't be understood stops the run. It never becomes a wrong account.
7. Millions of events take seconds: the work never grows with the number of pairs of blocks.
8. The report is the same on any number of cores, and from a file or a pipe.
9. Where one thread grows buffers one after another from one call path, changing only their steps
   never lists anything as freed later or earlier.
10. An allocation that failed changes nothing in the report but the count of failures.
11. A trace that stops in the middle of a line never gives an account.
12. `--last` never moves a byte to another cause: each cause's total is what it is without the option.
13. Call paths that renames and skips make alike are one call path in every way: for matching, for
    buffers and in the report.
14. Without `--last`, a line that `--only` chooses has the same bytes, cause, counts and example as it
    has without `--only`.
15. A call path that allocates the same sizes in the same order in both traces, with the same reallocs,
    is never listed as larger or smaller. If it has several threads in either trace, that holds in any
    order of its buffers.
16. Where both builds peak at their last block, or at a matched pair, and one build leaks a block whose
    partner is freed before its own peak, none of that block's bytes goes to timing, however the
    threads interleave.

## Other rules
- If both traces are regular files and both have a bad line, the old one's is reported. With a pipe,
  it's whichever is found first.
- An allocation that failed needs a call path, as any other does.
- A trace that has just a byte order mark isn't empty, so it was cut short. So was one that stops
  between a CR and its LF, or in a comment.
- One pipe can't be both traces. That's refused, with exit code 2.
- A `0x` number that's part of a name, as in `grid_0X10` or `Pool<0x10>`, stays as it's written. One
  that stands alone in angle brackets, as in `<0x4005d0>` or `load+0x1f<0x4005d0>`, is an address. A
  name is made of `_` and the letters, marks and digits of any script.
- `--rename` goes by the same meaning of a name. Two names may be given the same new one, but `a=a` is
  refused, and so is the same rename twice.
- A frame may be empty, as the last one in `main;` is. `(skipped)` is a frame too, for `--frames` and
  for `--only`.
- The argument after `--skip` or `--only` is its pattern even if it starts with a dash, as
  `-[NSView *]` does.
- "Not chosen" counts lines for whole call paths, since `--last` only adds up the chosen ones. Its row
  comes after "others", whatever its size, and isn't one of `--top`'s lines.
- Of two equal peaks in one trace, the first counts.
- Lines are ranked by the size of their effect, up or down. Ties go to the line that adds bytes, then
  to the one with more blocks, then by call path as `--last` leaves it, and then by the order of the
  causes in README.md's table, with a gain before its loss.
- A call path's larger and smaller blocks share one line, which is named for their net effect. So do
  its blocks that are freed later and earlier.
- Lifetimes are measured in allocations of matched blocks. A block that's never freed is freed later
  than one that is.
- If a loop on one thread takes more or fewer rounds over the same blocks, as with a new batch size, the
  blocks that come with each round aren't counted in those lifetimes.
- If only unmatched blocks come between a block's free in one build and the peak in the other, as when
  the call path at the peak was renamed, it may or may not have been freed by then. It's blamed only
  if the first build peaks among those blocks too, after the free, and the block would count as freed
  later away from the peak, or if rule 16 applies. Otherwise it's left to `timing`.
- For rule 16, a buffer that's never freed has leaked, whichever of its steps is at the peak. A
  block with a leak's call path and size is treated as one too, since it may have been given the leak's
  partner.
- If a block at the peak is both larger and freed later, its growth counts as `larger`, and the rest
  as `freed later`.
- If the peak moves to a point by which the other build had freed a block, the block can count as
  `freed later` even though both peaks hold it. Its bytes at the other peak then come off `timing`.
- Two buffers' steps are matched in order. The extra ones are the last, unless sizes that are in both
  builds show otherwise. But if an extra step is at its peak, and the step that it grew from has its
  partner at the other peak, it takes that partner, so that the buffer shows as `larger`.
- Blocks that are never reallocated do the same, where one is allocated straight after another from
  its call path is freed. Otherwise a free ends a buffer, so a build that frees and allocates in place
  of a realloc has more buffers, which can be matched with the wrong ones if sizes changed too.
- Both builds can have extra steps at one call path. They share one line, even if the counts are equal.
- A step is only freed later if its whole buffer is. If a buffer both leaks and takes more steps, its
  last step is an extra one, so its bytes are `more frequent`.
- If any of a call path's buffers takes other steps, in number or size, a free that only moves past
  its reallocs isn't later or earlier. If they all take the same steps, it is.
- If its own number of buffers changed, or the whole trace's, a call path whose one thread takes just
  the same steps in both builds is matched block by block. So its reallocs can still mark the rounds of
  a loop, and a free and an alloc in place of one are no change, whatever other blocks come or go.
- Away from the peak, a block only counts as freed later if it also lives through more of its own
  thread's allocations, so that a different interleaving of threads isn't reported as a change.
- If one thread allocates as many buffers from a call path in both traces, none can have raced or been
  inserted, so equal sizes don't decide which are matched.
- Where a resized block and an inserted one are next to each other, the one that's nearer to the old
  size is taken for the resized one.
- Of a call path's blocks or a loop's rounds that look alike, the last ones are the extra ones.
