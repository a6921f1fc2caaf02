# Reviews

## 2027-01-09, at 87e6059

**No bug found.**

### What was tried
- **Results.** A separate solver, written for this review with real colors and no turning of the
  board, agreed with the result and plies of 12 million lines, and found each move legal and best.
  They covered both games, odd boards, up to eight pieces on 4 by 4, seven kings against one on 6 by
  6, and four kings against one on 8 by 8.
- **`--tables` under faults.** In 1,928 random jobs, with up to 9 computers and 99% repeats and
  handovers, the lines and summaries were the whole job's, and the limit on positions was exact. Their
  `-v` showed just the needed tables, none started early, no slice with two owners, and none handed
  over twice in a round. Two of the jobs ran past a 60-second cutoff, and so weren't compared. Without
  `-v`, they finished in 8 and 14 seconds.
- **Odd input.** Empty, repeated, misspelled and non-UTF-8 table names, tables with no positions,
  extreme numbers, a full disk, and closed output.
- **Large jobs.** README.md's four pieces and four kings against one, on 10 by 10, were within its
  times and memory. Each fault was also tried at 90 or 99 percent.

### For the owner to decide
README.md or NOTES.md names each of these gaps, but they could hurt a user.

1. **A tiny job can use up a borrowed machine's memory.** `--slices 1000 --max-delay 65535` has 5,202
   positions and is far inside both limits. It reached 4.9 GB in 7 seconds, and was stopped there.
   With `--max-delay 10000` it finished in 2.5 GB, and `--nodes 100 --max-delay 65535` took 4.4 GB.
   Should the delay count toward a limit?
2. **A tiny job can take minutes, and prints nothing meanwhile.** `--rules international --size 4
   --pieces 8` takes 1.3 seconds, but 235 with `--slices 1000`. `--nodes 62500`, just at the limit
   on slices, was stopped unfinished after 7 minutes, where README.md's example at that limit takes
   45 seconds. These ran four at a time on four cores. Is the limit low enough?
3. **A second `--tables` silently replaces the first.** `--tables 1v1 --tables 2v1` prints only 2v1,
   and `--tables bad --tables 1v1` exits with 0. A coach may expect both lists. Should they be joined,
   or refused?

### Also noticed
`--help > /dev/full` says that it couldn't write, but exits with 101. The listing and the summary exit
with 1, as README.md says.

## 2027-01-09, second review, at 1f5c68e

**One bug, in memory use. No wrong result was found.** Times are from up to four jobs at once on four
cores.

### Bug: with many slices, a job takes ten times the memory that README.md gives

    --rules international --size 10 --pieces 5 --tables KKKKvK --summary --slices 10000

- **The right answer** is about 1.4 GB. README.md gives about 55 bytes a position for such a job, or
  1.3 GB, and 0.5 GB for a million slices to keep track of, where this job has 160,000. It warns of
  more only from `--max-delay`, which is at its default here, and from several extremes together. The
  limits are there so that a job that can't fit isn't accepted in silence, and this one is under a
  quarter of each.
- **The program** took 13.5 GB and 20 minutes, and printed nothing until the end. Its summary was
  right, but it wouldn't have fitted on an 8 GB machine. The same job takes 1.2 GB and one minute
  without `--slices`, and 1.7 GB and two minutes with `--slices 1000`.
- **To see it in 15 seconds,** use `--tables KKKvK`. It takes 0.65 GB with `--slices 10000`, and 0.08
  without. With no faults and `--max-delay 1`, it takes 0.94 GB. The same tables and slices on 4 by 4
  take 0.05 GB.
- **The simple game does it too.** `--size 8 --pieces 5 --summary` takes 0.07 GB and 6 seconds, and
  with `--slices 10000` it takes 0.69 GB and two minutes.

### What was tried
- **Whole listings of large jobs.** A separate checker, with its own moves, read 213 million lines. It
  found no position twice, every result and count of plies following from the moves, and every move
  legal and best. It looked up Black's replies as README.md says to. The international jobs were 8
  pieces on 5 by 5, 6 on 6 by 6, 5 on 7 by 7 and 4 on 10 by 10, and the simple ones 8 on 6 by 6 and 5
  on 9 by 9. They had captures of up to five pieces, and 150,000 that end where they began.
- **Jobs near the limit on positions,** of up to 73 million, with the default computers and faults.
  All finished within two and a half minutes. Only five kings against one on 9 by 9 was well over
  README.md's memory, at 67 bytes a position, or 4.2 GB.
- **`-v` against the closing count.** In 600 random jobs with up to 22 computers, they agreed on the
  crashes and handovers, there was one start and one finish for each slice, and `-v` changed neither
  the run nor the summary. One job gave the same bytes four times over, once on a single core.
- **Output and signals.** A non-blocking pipe, a reader that waits 75 seconds, a limit on file size,
  a full or closed standard error, both outputs in one file, and a stop, an interrupt or a kill midway.
- **Options** that are misspelled, have no value, or have numbers in other forms.

### For the owner to decide
1. **International jobs with many tables take minutes on ordinary settings.** The first review's
   second question isn't only about the limit on slices. `--rules international --size 4 --pieces 8`
   has 210 tables, is under a hundredth of both limits, and takes 1.2 seconds. With `--max-delay 1000`
   it takes 82, and with `--crashes 0` as well, 237, or 172 without handovers. `--rules international
   --size 6 --pieces 5` takes 8 seconds, but 49 with `--nodes 20 --slices 100`, and 217 with `--nodes
   100 --slices 100`. README.md says that staying quick is tested only with the simple game. Should it
   hold of both?

The first review asks whether `--max-delay` should count toward a limit. The ticket for the
international game (c6bc1ce) has already said no.
