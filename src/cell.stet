// One position's entry in a table that's still being solved.
import ./outcome { Outcome }
import ./step_set { StepId, Steps }

// A cell keeps which steps are unresolved, and not just how many. So wherever the cell goes, it can
// tell a repeated finding from a new one.
pub type Cell { pub readonly unresolved: Steps, pub readonly outcome: Outcome? }
  // Draws are left open until the whole table is quiet.
  claim @outcome is not some(:draw)

pub fn Cell.new(unresolved: Steps, outcome: Outcome?) -> Cell {
  proved require outcome is not some(:draw)

  Cell { unresolved, outcome }
}

pub fn Cell.waiting_for(steps: Steps) -> Cell { Cell { unresolved: steps, outcome: none } }

// A position whose outcome needs no findings, as it has no moves or has to capture.
pub fn Cell.foregone(outcome: Outcome) -> Cell {
  Cell { unresolved: Steps {}, outcome: if outcome is :draw { none } else { outcome } }
}

pub fn Cell.is_unresolved(self, step: StepId) -> Bool { @unresolved.has(step) }

pub fn Cell.unresolved_count(self) -> Int { @unresolved.count() }

// Counts a finding, that a step leaves the opponent with this outcome. Findings have to come
// shortest first, for a win to be the quickest and a loss the slowest.
pub fn Cell.count(edit self, step: StepId, reply: Outcome) {
  require reply is not :draw
  spec is_news = not (old self).has_counted(step)

  // A step is counted once, and nothing else is counted with it.
  claim if not is_news { self == old self }
  claim if is_news { @unresolved_count() == (old self).unresolved_count() - 1 }
  claim if is_news { not @is_unresolved(step) }
  claim every other: StepId {
    other == step or @is_unresolved(other) == (old self).is_unresolved(other)
  }

  claim @follows(old self)

  claim if is_news { (@outcome is some(:win(_))) == (reply is :loss(_)) }
  claim if is_news {
    (@outcome is some(:loss(_))) == (reply is :win(_) and @unresolved_count() == 0)
  }

  if @outcome is not none or not @is_unresolved(step) { return }
  @unresolved.remove(step)
  if reply is :loss(_) or @unresolved.is_empty() { @outcome = reply.one_ply_earlier() }
}

// A finding about this step would change nothing.
pub spec fn Cell.has_counted(self, step: StepId) -> Bool {
  @outcome is not none or not @is_unresolved(step)
}

// It's decided in at least this many plies, so it's announced in this round or a later one.
pub spec fn Cell.is_due_from(self, round: Int) -> Bool {
  @outcome is some(:win(plies) | :loss(plies)) and plies >= round
}

// No step that was counted is unresolved again, and an outcome hasn't changed.
pub spec fn Cell.follows(self, earlier: Cell) -> Bool {
  @unresolved.is_within(earlier.unresolved) and (earlier.outcome is none or self == earlier)
}

pub proof fn following_adds_up(first: Cell, second: Cell, third: Cell) {
  require second.follows(first), third.follows(second)
  claim third.follows(first)
}

test "a position is lost only when its last step is refuted, however often the others are" {
  var cell = Cell.waiting_for(Steps { low: 0b101 })
  for _ in 0..3 { cell.count(0, :win(1)) }
  expect cell.unresolved_count() == 1 and cell.outcome is none
  cell.count(2, :win(5))
  expect cell.outcome == :loss(6)
}

test "one step that leaves the opponent lost wins, and a slower one doesn't replace it" {
  var cell = Cell.waiting_for(Steps { low: 0b111 })
  cell.count(1, :loss(2))
  cell.count(2, :loss(4))
  expect cell.outcome == :win(3)
}
