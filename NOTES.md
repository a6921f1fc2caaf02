# Notes

## Open questions about the spec
- **Should `--max-delay` count toward a limit?** Neither limit counts the messages on the network, and
  each computer sends a whole bulletin in every tick. So a job within both can still fill memory:
  `--size 4 --pieces 2 --nodes 1000 --slices 1000` takes 0.4 GB, but 1.9 GB with `--max-delay 50`, and
  more as the delay grows. Such a job is accepted. The alternatives are a third limit, or to send
  bulletins less often on a slow network.

## Rules that must always hold
1. **The results are right.** A position wins if some move leaves the opponent lost, loses if every
   move leaves the opponent winning, and is otherwise a draw.
2. **The suggested move keeps the result,** and following the winning moves ends the game.
3. **No move is counted twice.** Each move reduces its position's unresolved count at most once,
   across all owners, crashes and repeated messages.
4. **No draw is declared early.** A table's draws are declared only when no finding for it remains
   queued or in flight.
5. **No table is started early.** A table is started only after those reached by its captures are
   complete.
6. **No slice is lost, or worked on by two computers.** It changes hands with its half-completed
   counts.
7. **No slice changes hands twice in one round,** whatever crashes and repeated messages there are.
8. **A job that's over a limit does no work.** Every other job is run, and the limits make no
   difference to its tables. README.md gives both limits.

## Other rules
- There's one kind of piece, which steps one square along any diagonal, so there are no men or
  flying kings. The longest capture is compulsory.
- A jumped piece stays on the board until the move ends, and can't be jumped again.
- There's no limit on a game's length. A draw means that neither side can force a win.
- A crash destroys a computer's memory, and spares its disk.
- A late copy of a finding that has been counted and saved isn't in flight. It changes nothing.
- Only a table's own findings hold up its draws.
- A computer that's asked to hand a slice over picks among those in work that haven't changed hands
  in their present round. If there's none, it hands nothing over in that tick.
- A slice may leave in the middle of a round, with its queued findings.
