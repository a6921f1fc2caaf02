# Notes

## Rules that must always hold
Each holds in both games. src/safety.stet refers to them by number.

1. **The results are right.** A position wins if some move leaves the opponent lost, loses if every
   move leaves the opponent winning, and is otherwise a draw. Its plies are those of the quickest win
   or the slowest loss, through any crowning, also where some of its moves crown and others don't.
2. **The suggested move keeps the result,** and following the winning moves ends the game.
3. **No move is counted twice.** Each move reduces its position's unresolved count at most once,
   across all owners, crashes and repeated messages.
4. **No draw is declared early.** A table's draws are declared only when no finding for it remains
   queued or in flight. Other tables' findings don't hold them up, and nor does a late copy of one
   that has been counted and saved, which changes nothing.
5. **No table is started early.** A table is started only after every table that its crownings or
   captures can reach is complete.
6. **No slice is lost, or worked on by two computers.** It changes hands with its half-completed
   counts and its queued findings, even in the middle of a round.
7. **No slice changes hands twice in one round,** whatever crashes and repeated messages there are.
   So a computer that's asked to hand one over picks among those in work that haven't changed hands
   in their present round. If there's none, it hands nothing over in that tick.
8. **A job that's over a limit does no work.** Every other job is run, and the limits make no
   difference to its tables. README.md gives both limits.
9. **Only `--rules`, `--size` and `--pieces` affect what's in the tables,** down to the choice among
   equal moves. So a named table's lines are the same, to the byte, as without `--tables`, whatever
   the faults.
10. **A job is the named tables and all that they can reach,** by crownings or captures. That goes by
    a table's pieces alone, even if no position on this board gets there. They all count toward both
    limits and show in `-v`, and no other table does. Only the named ones are printed.

## Other rules
- In the international game, no man stands on its own far row. A man jumps only an adjacent enemy,
  and isn't crowned if it only passes through its far row during a capture.
- A king moves any distance along a free diagonal. It jumps one enemy at any distance, and lands on
  any free square beyond, before the next piece.
- A piece of the simple game jumps only an adjacent enemy.
- A jumped piece stays on the board until the move ends, so it blocks, and can't be jumped again. The
  square where the move began is free.
- In a table's name, the side with more pieces comes first, or else the one with more kings.
- Tables come in order of their total of pieces, then of the weaker side's, and then alphabetically.
  One with no positions has zeros in `--summary`, and counts toward the limit on slices.
- A space in `--tables` is part of a name, and so makes it a bad one.
- A crash doesn't make a computer ask again any sooner, as it saves when it last asked.
