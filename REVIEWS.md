# Reviews

## 2027-01-09, at 87e6059

**No bug found.**

### What was tried
- **Results.** A separate solver, written for this review with real colors and no turning of the
  board, agreed with the result and plies of 12 million lines, and found each move legal and best.
  They covered both games, odd boards, up to eight pieces on 4 by 4, seven kings against one on 6 by
  6, and four kings against one on 8 by 8.
- **`--tables` under faults.** In 1,928 random jobs, with up to 9 computers and 99% repeats and
  handovers, the lines and summaries were the whole job's, and the limit on positions was exact. Their
  `-v` showed just the needed tables, none started early, no slice with two owners, and none handed
  over twice in a round. Two of the jobs ran past a 60-second cutoff, and so weren't compared. Without
  `-v`, they finished in 8 and 14 seconds.
- **Odd input.** Empty, repeated, misspelled and non-UTF-8 table names, tables with no positions,
  extreme numbers, a full disk, and closed output.
- **Large jobs.** README.md's four pieces and four kings against one, on 10 by 10, were within its
  times and memory. Each fault was also tried at 90 or 99 percent.

### For the owner to decide
README.md or NOTES.md names each of these gaps, but they could hurt a user.

1. **A tiny job can use up a borrowed machine's memory.** `--slices 1000 --max-delay 65535` has 5,202
   positions and is far inside both limits. It reached 4.9 GB in 7 seconds, and was stopped there.
   With `--max-delay 10000` it finished in 2.5 GB, and `--nodes 100 --max-delay 65535` took 4.4 GB.
   Should the delay count toward a limit?
2. **A tiny job can take minutes, and prints nothing meanwhile.** `--rules international --size 4
   --pieces 8` takes 1.3 seconds, but 235 with `--slices 1000`. `--nodes 62500`, just at the limit
   on slices, was stopped unfinished after 7 minutes, where README.md's example at that limit takes
   45 seconds. These ran four at a time on four cores. Is the limit low enough?
3. **A second `--tables` silently replaces the first.** `--tables 1v1 --tables 2v1` prints only 2v1,
   and `--tables bad --tables 1v1` exits with 0. A coach may expect both lists. Should they be joined,
   or refused?

### Also noticed
`--help > /dev/full` says that it couldn't write, but exits with 101. The listing and the summary exit
with 1, as README.md says.
