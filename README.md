# Shared draughts endgame tables

This program works out practice tables of draughts endgames. For every position with a few pieces, it
prints who wins, how long that takes, and a best move. The work is shared among simulated club
computers, which crash, lose messages and hand half-solved work to each other, and still get the same
tables. The rules for sharing the work are proved, the results are checked on every run, and the
rules of draughts are only tested.

## Making the tables

Build the program with `stet build`, which writes tmp/main. These commands then solve the
international game on 10 by 10 with up to three pieces, in a few seconds, and look up two positions.

```console
$ tmp/main --rules international --size 10 --pieces 3 > tables.tsv
3,067 ticks, 23,967 messages (2,435 lost, 2,128 repeated), 104 crashes, 163 handovers
$ grep -E '^(white|6,K7\sK45|11\s7,8)\s' tables.tsv
white	black	result	plies	move	takes
6,K7	K45	win	7	7-1	-
11	7,8	win	1	11x13	7,8
```

The line about ticks goes to standard error, and counts the simulated faults. The same options always
give the same run. Add `--summary` for one line about each table, or `-v` to follow the computers as
they work. `tmp/main --help` lists every option.

The exit code is 2 for a bad option or a job that's too large, 1 if the output or the help couldn't
be written, and 141 if its reader stopped early, as `head` does.

### Reading a line

The columns are separated by tabs, and White is always to move. White's men go up the board, toward
square 1. The dark squares are numbered in reading order, as on this 6 by 6 board.

     .  1  .  2  .  3
     4  .  5  .  6  .
     .  7  .  8  .  9
    10  . 11  . 12  .
     . 13  . 14  . 15
    16  . 17  . 18  .

The first two columns list each side's pieces in order of square, with a K before an international
king. The result is White's, and a draw means that neither side can force a win. `plies` counts both
players' moves to the end of the game, where the winner takes the shortest way and the loser the
longest. `takes` lists the squares of any captured pieces, and a dash means that a column doesn't
apply. So in the first position above, White has a man on 6 and a king on 7 against a king on 45,
and wins in seven plies by 7-1.

**To look up a position with Black to move,** swap the colors. In the international game, also turn
the board round, by replacing each square n with 51 − n, or on another board, with the number of dark
squares plus one, minus n. The result on that line is Black's, and its move and captures convert back
in the same way. For example, White has K6, and Black, to move, has K44 and 45. That's the first
position above, so Black wins by 44-50.

### The two games

- In `--rules simple`, which is the default, every piece steps one square along any diagonal, and
  captures by jumping.
- In `--rules international`, men step one square diagonally forward, capture both ways and are
  crowned on the far row, and kings fly.

In both, the capture that takes most pieces is compulsory, with a king counting the same as a man,
and a player who can't move has lost. **Tournament drawing rules aren't applied.** There's no limit on
a game's length, so a long win here may be a draw in a tournament. NOTES.md has the finer points.

### Choosing tables

Each mix of pieces is a table, with either side to move. It has a name such as `2v1` in the simple
game, and `KMvK` in the international one, with a K for each king and an M for each man.

`--tables KvK,KMvK` prints the heading and just those tables' lines, once each and in the usual order.
It also solves the tables that their crownings or captures can reach, here KvM and KKvK, and skips the
rest. Each name has to be spelled as `--summary` prints it for the same `--rules` and `--pieces`. The
first bad or empty name is reported, ahead of either limit. If `--tables` is given more than once, its
lists are joined in order. Any other option keeps its last value.

## Will a job fit?

Everything is held in memory, so a job that's over either of two limits is refused at once, with one
line on standard error. One that's over both is refused for its positions.

- **A job may have 100,000,000 positions,** unless `--max-positions` gives another limit. That counts
  every table that's solved, whether or not it's printed.
- **A job may have 1,000,000 slices to keep track of.** That's `--nodes` times `--slices` times the
  number of tables that are solved.

Add `--max-positions 1` to a job, and it tells you its positions without running. Then allow 0.02 GB,
and add these bytes, which come from measuring. Allow up to three times the total as `--repeats` nears
99.

| For each | Bytes |
|-|-|
| position | 20, or 50 in an international job with `--tables` |
| position, if the job has more slices or a longer delay than the defaults, or `-v` | 15 more |
| slice to keep track of | 500 |

These jobs were measured with `--summary`. The whole listing takes longer, and the same memory.

| Job | Positions | Time | GB |
|-|-:|-:|-:|
| `--size 10 --pieces 5` | 67 million | 90 s | 0.7 |
| `--rules international --size 10 --pieces 4` | 43 million | 70 s | 0.49 |
| `--rules international --size 10 --pieces 5 --tables KKKKvK` | 23 million | 70 s | 1.1 |
| the same with `--slices 10000` | 23 million | 9 min | 1.1 |
| `--rules international --size 9 --pieces 6 --tables KKKKKvK` | 62 million | 200 s | 2.9 |

Even a tiny job can be slow, and it prints nothing until the end unless there's `-v`.

- Many computers or slices are slow, above all with many tables. The default job takes 14 minutes
  with `--nodes 62500`, and `--rules international --size 4 --pieces 8 --slices 1000` takes four.
- A long delay is slow with many computers. `--max-delay 65535 --nodes 1000` takes five minutes, and
  far more computers would take hours.
- Many losses or crashes are slow, above all with a long delay. `--size 8 --pieces 5` takes 8 seconds,
  but nearly four minutes with `--max-delay 65535 --crashes 40`.

## How the computers work

Each table is cut into slices, and no computer is in charge. Each passes on a bulletin of the latest
that it has heard about every slice, and collects a copy of every finished one.

In round n, a slice takes its positions that are decided in n plies, and sends a finding to each
position one step before them. A crowning leads to a finished table, so its finding is known from the
start, and is held until its round. Findings are sent until they're acknowledged, and then the slice
reports the round. If every slice reports that it had nothing to tell, then or later, what's undecided
is drawn. A computer whose queues are long lets its other slices wait for room before they begin the
next round, and they go on counting findings meanwhile.

A computer saves before it sends anything, and a crash destroys its memory but spares its disk. It
works, asks and gossips on a beat, and can answer, crash or hand a slice over in any tick. The beat is
one tick by default. It grows with `--max-delay`, and the more so the larger the job, so that a slow
network doesn't fill up.

## What's proved, checked and tested

Everything here goes for both games, unless it names one.

**Proved, of all the computers together.** These hold after every tick, for any number of computers,
slices and rounds, and whichever losses, repeats, delays, crashes and handovers strike:
- **No move is counted twice.** A count that has been saved never goes back, whoever has the slice
  later, and a saved result never changes.
- **No draw is declared early.** Once a table has draws, all its slices have started, and none has
  anything queued or left to announce. Any finding for it that's still on the network is a repeat of
  one that was counted. Every undecided position has heard of each win or loss that it can step or
  crown into.
- **No table is started early.** A slice starts only when each of the job's tables that it can reach
  is finished, and its own computer has a copy. No tables wait for each other in a circle.
- **No slice is lost, or worked on by two computers.** Some disk always has it: unstarted, in work,
  finished, or packed for a computer that won't refuse it.
- **No slice changes hands twice in one round.**
- A finding is acknowledged only once it's counted, and a slice reports a round only once all that it
  announced is counted.
- A bulletin names as a slice's owner only a computer that has had it, and calls the slice finished
  only if that computer has finished it. All copies of a finished slice are the same.

**Proved, of one computer:**
- Given what each move leaves the opponent, a position is judged a win just if some move leaves the
  opponent lost, and a loss just if all leave the opponent winning. The chosen move is one of those
  moves. It keeps the result, and brings a decided game one ply nearer its end.
- Of the moves that are compared, the quickest win or the slowest loss is chosen. That every move is
  in that comparison is only tested.
- A new finding lowers an undecided position's count of unresolved moves by exactly one, and a repeat
  changes nothing. No move is counted without a finding about it.
- A slice starts with a finding for each of its positions' crownings, and keeps them wherever it goes.
  Looking up what each crowning leads to is only tested.
- In each round, a slice queues every finding that's due, and no other. It says that it has nothing to
  tell just if it has no result or crowning to announce, then or later.
- A computer acknowledges findings just if it's working on the slice that they're for. Sending that
  answer is only tested.
- A slice is handed over with its counts unchanged, and a repeat of the handover is refused. A
  computer lets a slice go only when it has a finished copy, or has heard that the slice arrived.
- The slices that a computer may hand over are just those in work that haven't changed hands in their
  present round. Picking one of them is only tested.

**Proved, of the command:**
- **A job that's over a limit does no work.** Its computers are never made. The check of the limits
  refuses no other job. Counting the job's positions is only tested.
- A `--tables` list is refused just if it has a name that's no table's, and otherwise selects just the
  tables that it names. Joining and splitting the lists, spelling a table's name and printing the
  selection are only tested.
- With `--tables`, the job keeps the named tables and all that they can reach, and no other.

**Where the proofs stop.**
- They're about this simulation, in which a save is whole or doesn't happen, a disk survives a crash,
  and a message isn't forged or damaged.
- They say that nothing bad happens, so they'd also hold of a run that stalled or panicked. They say
  nothing of time or memory.
- They take a position's moves, its crownings, the positions one step before it, and its number from
  code that's only tested. The same goes for the list of tables that `--rules` and `--pieces` give.
- What a table "can reach" is proved to include every table whose pieces can result from crownings
  and captures. It's only tested that a move changes the pieces in no other way, and that no needless
  table is included. So it isn't proved that `--tables` skips all that it could.

**Checked on every run,** where a mismatch would stop the program:
- Each position's result and plies follow from those of its moves, crowning or not. It's proved that
  the check leaves out no entry of the job's tables, and that the listing and the summary are written
  only after it has passed. The check finds the moves with the same code as the computers, so it
  wouldn't notice a wrong rule of draughts.
- A finding goes to a slice of its own table, and a handover to the computer that it names.

**Only tested:**
- The legal moves, the numbering of positions, each position's first count, and the printed results
  and moves agree with a plain model, which shares no code with the program and solves the game
  forward. The steps backward and the crownings agree with the legal moves. The owner's summaries and
  listings are tests too.
- A run finishes, and with the model's tables. Simulations have up to 40 computers, and spells in
  which each fault strikes up to 99 percent of the time. After each tick, a referee that's separate
  from the proofs checks the disks and messages against the rules. Those runs include handovers in
  the middle of a round, and crownings that win or lose sooner or later than a position's other steps.
- `--tables` gives the same lines as the whole job under faults, and only the tables that are needed
  are started and counted toward the limits.
- Each option and each kind of fault takes effect. A refusal, or output that can't be written, has
  the right line and exit code.
- Larger jobs pass the check, up to four pieces on 10 by 10 and four kings against one.
- A tiny job of the simple game stays quick with 65,535 slices, with 10,000 computers and no losses or
  crashes, or with the longest delay, though not with all of those together. Handovers don't hold it
  up. The 210 international tables on 4 by 4 stay quick on a slow network.
- In small jobs, the queued findings grow only with the positions and the slices to keep track of, no
  delay fills the network, and waiting copies nothing.

The largest international jobs, the memory of large jobs and the time of 20 computers are tested by
the scripts in slow/, which are run by hand.
AGENTS.md tells a programmer where things are, and where a new test goes.
