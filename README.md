# Shared draughts endgame tables

Simulated club computers solve small draughts endgames backward from finished positions. They
exchange findings, hand half-solved slices to each other, and recover from crashes and from lost,
late and repeated messages. The command prints each position's result and a best move.

Every piece steps one square along any diagonal and captures by jumping. The longest capture is
compulsory, and a player who can't move has lost. NOTES.md says why these rules were chosen.

## Running it

    stet build
    tmp/main > tables.tsv                        # a 6 by 6 board, up to 3 pieces, 4 computers
    tmp/main --size 8 --pieces 4 --summary       # a line for each table
    tmp/main --nodes 3 --crashes 5 --seed 7 -v --summary   # tells of each crash and handover
    tmp/main --help

Faults are on by default. The same options always give the same run, and only `--size` and
`--pieces` affect the tables. The output is separated by tabs, and these are three of its lines:

    white  black  result  plies  move  takes          .  1  .  2  .  3
    1      5,6    win     1      1x3   5,6            4  .  5  .  6  .
    1      3,11   loss    28     1-5   -              .  7  .  8  .  9
    1      2      draw    -      1-4   -             10  . 11  . 12  .
                                                      . 13  . 14  . 15
                                                     16  . 17  . 18  .

White is to move. Both sides move alike, so for Black to move, swap the colors. `plies` counts both
players' moves to the end of the game: the winner takes the shortest way and the loser the longest.
A count of the run's messages and faults goes to standard error. The exit code is 2 for a bad
option, and 1 if the output couldn't be written.

Everything is held in memory, at about 15 bytes a position. Five pieces take about 10 seconds on 8
by 8 (6.6 million positions), and a little over two minutes and 1 GB on 10 by 10 (67 million). A run
gets very slow if nearly everything fails, or if slices move on faster than messages can reach them.

## How the computers work

There's a table for each pair of piece counts, such as 2v1, and each is cut into slices. No computer
is in charge. Each passes on a bulletin of the latest that it has heard about every slice.

- **Starting.** Every computer collects a copy of every finished slice. It starts a slice of its own
  once it has all the tables that the captures reach.
- **Findings.** In round n, a slice takes its positions that are decided in n plies, and tells the
  positions one step before them. Each of those keeps a bit for every unresolved move, so a repeated
  finding changes nothing. Findings are sent until they're acknowledged.
- **Draws.** A slice reports a round once all its findings are acknowledged, and the next round
  begins when every slice has reported. If all report that they had nothing to tell, then or later,
  what's undecided is drawn.
- **Handovers.** The old owner stops, and sends the slice with its counts and queued findings until
  the bulletin shows that it arrived. Handovers are numbered, so an old copy is refused.
- **Crashes.** A computer saves before it sends anything, and restarts from what it saved.

| In src/ | What it has |
|-|-|
| board, outcome, plan | The game, what a position is worth, and the numbering of positions |
| cell, slice, rounds, library, bulletin | The parts of a computer's saved state |
| solver, node | The rules that each computer follows, and its messages |
| network, cluster | The simulation |
| listing, events, main | The command |

## What's proved, checked and tested

**Proved,** each about one computer, whatever it's sent:
- Given what each move leaves the opponent, a position is judged a win just if some move leaves the
  opponent lost, and a loss just if all leave the opponent winning. The chosen move keeps the
  result, and no other wins sooner or holds out longer.
- A new finding lowers an undecided position's unresolved count by exactly one, and a repeat changes
  nothing. Counting and working on a slice never bring a counted move back or change a result.
- A slice is packed and adopted with its counts unchanged. Its giver does no more work on the packed
  copy, and a computer that has adopted it refuses that copy from then on.
- When a computer gathers the messages to send, its disk holds its whole solving state.
- A slice declares draws only when it has nothing queued, and holds as many reports as its table has
  slices, all idle in its own round. That these are the right slices' reports is only tested.
- A slice starts only when its computer has every slice of each smaller table that it can reach.

**Checked on every run:** before anything is printed, each position's result is compared with the
results of its moves. A mismatch would stop the program.

**Only tested:**
- The legal moves, the numbering of positions, and the printed results and moves. They're compared
  with a plain model that shares no code with the program and solves the game forward.
- That the computers together keep the rules. In simulations with every kind of fault, a referee
  looks at all the disks and messages after each tick. It checks that each slice is in one place, no
  move is counted twice across owners, no finding is left when draws are declared, and no table
  starts early.
- That a run finishes.
