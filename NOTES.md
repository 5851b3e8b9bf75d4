# Notes

## Open questions
- **Which trace format?** SPEC.md names none, so the program reads a plain text format of its own,
  which README.md describes. A profiler's output has to be converted to it.
- **What if the two peaks fall at different points of the job?** Blocks that didn't change can then
  be at one peak and not at the other. Their net bytes are listed as one line, `timing`, so that they
  aren't blamed on a change and the account still adds up.

## Rules that must always hold
1. Traces that differ only in addresses show no change.
2. No block is matched twice.
3. A block is only matched to a block from the same call path.
4. The listed gains and losses add up exactly to the difference between the two peaks. Each line is
   added up from blocks, and none is worked out as what the others leave.
5. The peak that's reported is the most memory that the trace ever held at once.
6. A line that can't be understood stops the run. It never becomes a wrong account.
7. Millions of events take seconds: the work never grows with the number of pairs of blocks.
8. The report is the same on any number of cores, and from a file or a pipe.

## Other rules
- If both traces are regular files and both have a bad line, the old one's is reported. With a pipe,
  it's whichever is found first.
- One pipe can't be both traces. That's refused, with exit code 2.
- A `0x` number that's part of a name, as in `grid_0x10` or `Pool<0x10>`, stays in its call path. One
  that stands alone in angle brackets, as in `<0x4005d0>` or `load+0x1f<0x4005d0>`, is an address. A
  name is made of `_` and the letters, marks and digits of any script.
- Of two equal peaks in one trace, the first counts.
- Lines are ranked by the size of their effect, up or down. Ties go to a gain, then to the line with
  more blocks, and then by call path.
- A call path's larger and smaller blocks share one line, which is named for their net effect. So do
  its blocks that are freed later and earlier.
- Lifetimes are measured in allocations of matched blocks. A block that's never freed is freed later
  than one that is.
- If no matched block is allocated between a block's free and either peak, as when the call path at
  the peak was renamed, the block is only blamed if it lives through more matched blocks, or is never
  freed. Otherwise its bytes go to `timing`, as they do if the peak also moved.
- If a block at the peak is both larger and freed later, its growth counts as `larger`, and the rest
  as `freed later`.
- If the peak moves to a point by which the other build had freed a block, the block can count as
  `freed later` even though both peaks hold it. Its bytes at the other peak then come off `timing`.
- A `realloc` is a free and then a new block. If a buffer is reallocated more often in one build, the
  blocks that it has at the two peaks are matched, so that it shows as `larger`.
- Away from the peak, a block only counts as freed later if it also lives through more of its own
  thread's allocations, so that a different interleaving of threads isn't reported as a change.
- Of a call path's blocks or a loop's rounds that look alike, the last ones are the extra ones.
