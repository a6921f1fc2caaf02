# Notes

## Open questions about the spec
- **Should a job that's too large be refused?** The spec sets no limit, so any options in range are
  accepted. On 10 by 10, six pieces would need about 16 GB and eight about 2 TB, and a run that
  exhausts memory ends with no tables. The alternative is a limit on positions, checked at the start.

## Rules that must always hold
1. **The results are right.** A position wins if some move leaves the opponent lost, loses if every
   move leaves the opponent winning, and is otherwise a draw.
2. **The suggested move keeps the result,** and following the winning moves ends the game.
3. **No move is counted twice.** Each move reduces its position's unresolved count at most once,
   across all owners, crashes and repeated messages.
4. **No draw is declared early.** A table's draws are declared only when no finding for it remains
   queued or in flight.
5. **No table is started early.** A table is started only after those reached by its captures are
   complete.
6. **No slice is lost, or worked on by two computers.** It changes hands with its half-completed
   counts.
7. **No slice changes hands twice in one round,** whatever crashes and repeated messages there are.

## Other rules
- There's one kind of piece, which steps one square along any diagonal, so there are no men or
  flying kings. The longest capture is compulsory.
- A jumped piece stays on the board until the move ends, and can't be jumped again.
- There's no limit on a game's length. A draw means that neither side can force a win.
- A crash destroys a computer's memory, and spares its disk.
- A late copy of a finding that has been counted and saved isn't in flight. It changes nothing.
- Only a table's own findings hold up its draws.
- A computer that's asked to hand a slice over picks among those in work that haven't changed hands
  in their present round. If there's none, it hands nothing over in that tick.
- A slice may leave in the middle of a round, with its queued findings.
