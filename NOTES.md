# Notes

## Open questions about the spec
None.

## Rules that must always hold
Each holds in both games, `--rules simple` and `--rules international`.

1. **The results are right.** A position wins if some move leaves the opponent lost, loses if every
   move leaves the opponent winning, and is otherwise a draw. Its plies are those of the quickest win
   or the slowest loss, through any crowning, also where some of its moves crown and others don't.
2. **The suggested move keeps the result,** and following the winning moves ends the game.
3. **No move is counted twice.** Each move reduces its position's unresolved count at most once,
   across all owners, crashes and repeated messages.
4. **No draw is declared early.** A table's draws are declared only when no finding for it remains
   queued or in flight.
5. **No table is started early.** A table is started only after every table that its crownings or
   captures can reach is complete.
6. **No slice is lost, or worked on by two computers.** It changes hands with its half-completed
   counts.
7. **No slice changes hands twice in one round,** whatever crashes and repeated messages there are.
8. **A job that's over a limit does no work.** Every other job is run, and the limits make no
   difference to its tables. README.md gives both limits, which count just the tables that the job
   works on.
9. **A named table's lines are the same, to the byte, as without `--tables`,** whatever the faults.
10. **A job is the named tables and all that they can reach,** by crownings or captures. Those all
    count toward both limits and show in `-v`, but only the named ones are printed.

## Other rules
- The simple game has one kind of piece, which steps one square along any diagonal and jumps an
  adjacent enemy.
- In the international game, White's far row is the top one and Black's is the bottom one. No man
  stands on its own far row.
- A man steps one square diagonally forward, and jumps an adjacent enemy forward or backward. It's
  crowned if its move ends on its far row, but not if it only passes through during a capture.
- A king moves any distance along a free diagonal. It jumps one enemy at any distance, and lands on
  any free square beyond, before the next piece.
- In both games, the capture that takes most pieces is compulsory, and a king counts the same as a man.
- A jumped piece stays on the board until the move ends, so it blocks, and can't be jumped again. The
  square where the move began is free.
- There's no limit on a game's length. A draw means that neither side can force a win.
- Each mix of kings and men is a table, with either side to move. In its name, the side with more
  pieces comes first, or else the one with more kings.
- Tables come in order of their total of pieces, then of the weaker side's, and then alphabetically.
  One with no positions has zeros in `--summary`, and counts toward the limit on slices.
- Only `--rules`, `--size` and `--pieces` affect what's in the tables, including the choice among equal
  moves. `--tables` chooses which are printed.
- What a table can reach goes by its pieces alone, even if no position on this board gets there.
- A space in `--tables` is part of a name, and so makes it a bad one.
- Any option but `--tables` that's given twice keeps its last value.
- `--max-delay` counts toward no limit.
- A crash destroys a computer's memory, and spares its disk.
- A crash doesn't make a computer ask again any sooner, as it saves when it last asked.
- On a slow network a computer works, asks and gossips only every so many ticks, and the more so the
  larger the job. It answers a message, crashes, or hands a slice over in any tick.
- A late copy of a finding that has been counted and saved isn't in flight. It changes nothing.
- Only a table's own findings hold up its draws.
- A computer that's asked to hand a slice over picks among those in work that haven't changed hands
  in their present round. If there's none, it hands nothing over in that tick.
- A computer that has many findings queued lets its other slices wait before they begin their next
  round. They go on counting findings meanwhile.
- A slice may leave in the middle of a round, with its queued findings.
