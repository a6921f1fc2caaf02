# Shared draughts endgame tables

Simulated club computers solve small draughts endgames backward from finished positions. They
exchange findings, hand half-solved slices to each other, and recover from crashes and from lost,
late and repeated messages. The command prints each position's result and a best move.

It knows two games. In both, the capture that takes most pieces is compulsory, with a king counting
the same as a man, and a player who can't move has lost. A draw means that neither side can force a
win. NOTES.md has the finer points.

- **`--rules simple`,** the default. Every piece steps one square along any diagonal, and captures by
  jumping.
- **`--rules international`,** on any size of board. Men step forward, capture both ways and are
  crowned on the far row, and kings fly. **Tournament drawing rules aren't applied:** there's no limit
  on a game's length, so a long win here may be a draw in a tournament.

## Running it

    stet build
    tmp/main > tables.tsv                        # a 6 by 6 board, up to 3 pieces, 4 computers
    tmp/main --size 8 --pieces 4 --summary       # a line for each table
    tmp/main --rules international --size 10     # the clubs' game, with up to 3 pieces
    tmp/main --size 8 --pieces 4 --tables 2v2    # just one table's lines
    tmp/main --nodes 3 --crashes 5 --seed 7 -v --summary   # tells of each crash and handover
    tmp/main --help

Faults are on by default. The same options always give the same run, and only `--rules`, `--size`
and `--pieces` affect what's in the tables. The output is separated by tabs, and these are three of
its lines:

    white  black  result  plies  move  takes          .  1  .  2  .  3
    1      5,6    win     1      1x3   5,6            4  .  5  .  6  .
    1      3,11   loss    28     1-5   -              .  7  .  8  .  9
    1      2      draw    -      1-4   -             10  . 11  . 12  .
                                                      . 13  . 14  . 15
                                                     16  . 17  . 18  .

White is to move. In the simple game both sides move alike, so for Black to move, swap the colors.
`plies` counts both players' moves to the end of the game, through any crowning: the winner takes the
shortest way and the loser the longest. A count of the run's messages and faults goes to standard
error. The exit code is 2 for a bad option or a job that's too large, 1 if the output or the help
couldn't be written, and 141 if its reader stopped early, as `head` does.

### The international tables

White's men go up the board, toward square 1. Pieces are in order of square, and a king has a K in
the first two columns. These lines are from 10 by 10:

    white   black  result  plies  move   takes
    32      1      win     17     32-28  -
    11      7,8    win     1      11x13  7,8
    6,K7    K45    win     7      7-1    -

**To look up a position with Black to move,** turn the board round. Swap the colors, and replace each
square n with 51 − n, or on another board, with the number of dark squares plus one, minus n. The
result on that line is Black's, and its move and captures convert back in the same way. For example,
White has K6, and Black, to move, has K44 and 45. That's the last line above, so Black wins by 44-50.

Each mix of kings and men is a table, with either side to move. `--summary` and `-v` name it with a K
for each king and an M for each man, as in `KKMvK`.

Four pieces on 10 by 10 are 42,786,345 positions in 23 tables. With the default options, that was
measured at 70 seconds and 0.49 GB for `--summary`, and 90 seconds and the same memory for the whole
listing. Five pieces are 1,613,387,095 positions, which is over the default limit.

### Choosing tables

`--tables NAMES` prints the heading, and then just the named tables' lines, in the listing or the
summary. They're the same lines as without it, in the same order, and a name that's given twice counts
once. The names have commas between them, and each is spelled as `--summary` prints it for the same
`--rules` and `--pieces`. Any other name is a bad option, and so is an empty one. The first is
reported, ahead of either limit. If `--tables` is given more than once, its lists are joined in the
order given, just as if they had commas between them. Any other option keeps its last value.

**The job is the named tables and all that their crownings or captures can reach,** since they can't
be solved without those. So `--tables KMvK` also solves KvK, KvM and KKvK, but doesn't print them. The
computers skip the rest, however large `--pieces` is, and both limits count just the job's tables.

    tmp/main --rules international --size 10 --pieces 5 --tables KvK,KKvK,KKKvK,KKKKvK

That job has 23,150,050 positions. It was measured at 70 seconds and 1.1 GB for `--summary`, and two
minutes and the same memory for the listing, which is 0.8 GB long.

### Limits

Everything is held in memory, so a job that's over either of two limits is refused at once, with one
line on standard error. A job exactly at a limit runs, and one that's over both is refused for its
positions.

- **Positions: `--max-positions`, which is 100,000,000 by default.** A job's positions are the total
  of the `positions` column of `--summary`, with those of any tables that are solved but not printed.
  Six pieces of the simple game on 10 by 10 need `--max-positions 1052130450`, and by the figures below,
  up to 21 GB.
- **Slices to keep track of: 1,000,000.** Every computer keeps track of every slice, so this is
  `--nodes` times `--slices` times the number of the job's tables.

### Will a job fit?

Add `--max-positions 1` to a job, and it tells you its positions without running. Then allow 0.02 GB,
and add:

| For each | Bytes |
|-|-|
| position | 20, or 50 in an international job with `--tables` |
| position, if the job has more slices or a longer delay than the defaults, or `-v` | 15 more |
| slice to keep track of | 500 |

The network holds a repeat for a long time, so allow up to three times the total as `--repeats` nears
99. These figures come from measuring, and the jobs below were all within them. Each has `--summary`,
and they ran up to four at once on four cores.

| Job | Positions | Time | GB |
|-|-:|-:|-:|
| `--size 8 --pieces 5` | 6.6 million | 8 s | 0.06 |
| with `--slices 10000` | | 80 s | 0.22 |
| with `--max-delay 65535` | | 17 s | 0.09 |
| `--size 10 --pieces 5` | 67 million | 90 s | 0.7 |
| `--rules international --size 10 --pieces 5 --tables KKKvK` | 2 million | 3 s | 0.07 |
| with `--slices 10000` | | 10 s | 0.13 |
| with `--nodes 100 --slices 3333` | | 60 s | 0.5 |
| `--rules international --size 10 --pieces 5 --tables KKKKvK` | 23 million | 70 s | 1.1 |
| with `--slices 1000` | | 2 min | 1.1 |
| with `--slices 10000` | | 9 min | 1.1 |
| with `--slices 62500` | | 11 min | 1.4 |
| with `--max-delay 65535` | | 70 s | 1.4 |
| `--rules international --size 9 --pieces 6 --tables KKKKKvK` | 62 million | 200 s | 2.9 |

### What makes a job slow

Nothing is printed until the end, unless there's `-v`.

- **Many slices to keep track of.** A job at that limit takes a minute or more, even if it's tiny. The
  default job takes 45 seconds with `--nodes 8 --slices 62500`, and **14 minutes with `--nodes
  62500`.** Many tables add to it. `--rules international --size 4 --pieces 8` takes a second, but
  nearly four minutes with `--slices 1000`. `--rules international --size 6 --pieces 5` takes 10
  seconds, 30 with `--nodes 20 --slices 100`, and 200 with `--nodes 100 --slices 100`.
- **A long delay with many computers.** A delay adds ticks in which little happens, so those eight
  pieces take only 3 seconds with `--max-delay 1000`. But each computer's faults are drawn in every
  tick. With `--max-delay 65535`, the default job takes 2 seconds with `--slices 1000`, 7 with `--nodes
  100`, and five minutes with `--nodes 1000`, all in 0.02 GB. Far more computers would take hours.
- **Many losses or crashes,** above all on a slow network, where a large job waits two journeys to ask
  again. `--size 8 --pieces 5 --max-delay 65535 --crashes 40` takes nearly four minutes. A run gets
  very slow if nearly everything fails.

## How the computers work

There's a table for each pair of piece counts, such as 2v1, or for each mix of kings and men, and each
is cut into slices. No computer is in charge. Each passes on a bulletin of the latest that it has
heard about every slice.

- **Starting.** Every computer collects a copy of every finished slice. It starts a slice of its own
  once it has all the tables that the crownings or captures can reach.
- **Findings.** In round n, a slice takes its positions that are decided in n plies, and tells the
  positions one step before them. Each of those keeps a bit for every unresolved move, so a repeated
  finding changes nothing. Findings are sent until they're acknowledged. A computer whose queues are
  long lets its other slices begin the round later, so that many slices don't fill the memory. They
  go on counting findings meanwhile.
- **Crownings.** A crowning leads to a finished table, so a slice looks its crownings up when it
  starts. One that leaves the opponent n plies from the end is held until round n, and then counted
  like any other finding. So it's weighed fairly against the steps that don't crown.
- **Draws.** A slice reports a round once all its findings are acknowledged, and the next round
  begins when every slice has reported. If all report that they had nothing to tell, then or later,
  what's undecided is drawn.
- **Handovers.** The old owner stops, and sends the slice with its counts and queued findings until
  the bulletin shows that it arrived. Handovers are numbered, so an old copy is refused. A slice
  changes hands at most once in each of its rounds, so the findings that are sent to it catch up.
- **Crashes.** A computer saves before it sends anything, and restarts from what it saved.
- **Pace.** A computer works, asks and gossips on a beat, and can answer, crash or hand a slice over
  in any tick. The beat is one tick by default. It grows with `--max-delay`, and the more so the larger
  the job, so that a slow network doesn't fill up.

| In src/ | What it has |
|-|-|
| board, step_set, outcome | The games, and what a position is worth |
| material, numbering, plan | The tables, and the numbering of their positions |
| cell, cells, slice, rounds, library, bulletin, timetable | The parts of a computer's saved state |
| solver, node | The rules that each computer follows, and its messages |
| network, cluster | The simulation |
| listing, events, main | The command |
| safety | The rules about all the computers together, as they're proved |
| ledger, history, history_lemmas | Why they hold. Every disk and message fits one ledger, which is never built |

## What's proved, checked and tested

Everything here goes for both games, unless it names one. In short, the rules for sharing the work are
proved, the results are checked on every run, and the rules of draughts are only tested.

**Proved, of all the computers together.** These hold after every tick, for any number of computers,
slices and rounds, and whichever losses, repeats, delays, crashes and handovers strike:
- **No move is counted twice.** A count that has been saved never goes back, whoever has the slice
  later, and a saved result never changes.
- **No draw is declared early.** Once a table has draws, all its slices have started, and none has
  anything queued or left to announce. Any finding for it that's still on the network is a repeat of
  one that was counted. Every undecided position has heard of each win or loss that it can step or
  crown into.
- **No table is started early.** A slice starts only when each of the job's tables that it can reach
  is finished, and its own computer has a copy. No tables wait for each other in a circle.
- **No slice is lost, or worked on by two computers.** Some disk always has it: unstarted, in work,
  finished, or packed for a computer that won't refuse it.
- **No slice changes hands twice in one round.**
- A finding is acknowledged only once it's counted, and a slice reports a round only once all that it
  announced is counted.
- A bulletin names as a slice's owner only a computer that has had it, and calls the slice finished
  only if that computer has finished it. All copies of a finished slice are the same.

**Proved, of one computer:**
- Given what each move leaves the opponent, a position is judged a win just if some move leaves the
  opponent lost, and a loss just if all leave the opponent winning. The chosen move is one of those
  moves. It keeps the result, and brings a decided game one ply nearer its end.
- Of the moves that are compared, the quickest win or the slowest loss is chosen. That every move is
  in that comparison is only tested.
- A new finding lowers an undecided position's count of unresolved moves by exactly one, and a repeat
  changes nothing. No move is counted without a finding about it.
- A slice starts with a finding for each of its positions' crownings, and keeps them wherever it goes.
  Looking up what each crowning leads to is only tested.
- In each round, a slice queues every finding that's due, and no other. It says that it has nothing to
  tell just if it has no result or crowning to announce, then or later.
- A computer acknowledges findings just if it's working on the slice that they're for.
- A slice is handed over with its counts unchanged, and a repeat of the handover is refused. A
  computer lets a slice go only when it has a finished copy, or has heard that the slice arrived.
- The slices that a computer may hand over are just those in work that haven't changed hands in their
  present round. Picking one of them is only tested.

**Proved, of the command:**
- **A job that's over a limit does no work.** Its computers are never made. The check of the limits
  refuses no other job. Counting the job's positions is only tested.
- A `--tables` list is refused just if it has a name that's no table's, and otherwise selects just the
  tables that it names. Joining and splitting the lists, spelling a table's name and printing the
  selection are only tested.
- With `--tables`, the job keeps the named tables and all that they can reach, and no other.

**Where the proofs stop.**
- They're about this simulation, in which a save is whole or doesn't happen, a disk survives a crash,
  and a message isn't forged or damaged.
- They say that nothing bad happens, so they'd also hold of a run that stalled or panicked. They say
  nothing of time or memory.
- They take a position's moves, its crownings, the positions one step before it, and its number from
  code that's only tested. The same goes for the list of tables that `--rules` and `--pieces` give.
- What a table "can reach" is proved to include every table whose pieces can result from crownings
  and captures. It's only tested that a move changes the pieces in no other way, and that no needless
  table is included. So it isn't proved that `--tables` skips all that it could.

**Checked on every run,** where a mismatch would stop the program:
- That each position's result and plies follow from those of its moves, crowning or not. It's proved
  that the check leaves out no entry of the job's tables, and that the listing and the summary are
  written only after it has passed. The check finds the moves with the same code as the computers, so
  it wouldn't notice a wrong rule of draughts.
- That a finding goes to a slice of its own table, and a handover to the computer that it names.

**Only tested:**
- The legal moves, the numbering of positions, each position's first count, and the printed results
  and moves. They're compared with a plain model that shares no code with the program and solves the
  game forward. The steps backward and the crownings are compared with the legal moves. The owner's
  summaries of the international game, and four lines of its listing, are tests too.
- That a run finishes, and with the model's tables. Simulations have up to 40 computers, up to 60
  slices a table, and spells in which each fault strikes up to 99 percent of the time. After each
  tick, a referee that's separate from the proofs checks the disks and messages against the rules.
- That those simulations include positions whose crownings win sooner or later, or lose sooner or
  later, than their other steps.
- That slices do leave in the middle of a round, with half-completed counts and queued findings.
- That `--tables` gives the same lines as the whole job, in the same order, under faults, and that the
  computers start and the limits count only the tables that are needed.
- A refusal's line and exit code, and those for output that can't be written.
- That larger jobs pass the check. The scripts in test/ solve four pieces of the simple game on 8 by
  8 and on 10 by 10, where games last up to 61 plies. slow/answers.sh solves four of the
  international game on 10 by 10, and slow/chosen_tables.sh four kings against one. Those two are run by
  hand.
- That each option and each kind of fault takes effect, and that a tiny job of the simple game stays
  quick with 65,535 slices, with 10,000 computers and no losses or crashes, or with the longest delay.
  Those are tried one at a time. Together, they can take minutes or hours.
- In both games, that the queued findings grow only with the positions and the slices to keep track
  of, that no delay fills the network, and that waiting copies nothing. Those tests count batches,
  messages and allocations in small jobs. test/slow_network.sh times 210 international tables on a slow
  network. slow/memory.sh measures the memory of larger jobs, and slow/many_slices.sh the time of
  20 computers. Those two are run by hand.
- That handovers don't hold a job up. With no losses or crashes, a small job's ticks stay within a
  fixed multiple of the delay, however often computers are asked to hand slices over. This is tested
  with the simple game.
