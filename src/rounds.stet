// How the slices of a table keep in step, with nobody in charge.
//
// In round n, each slice announces its positions that are decided in n plies, and its crownings
// that lead to such a position. It reports the round once all of those findings are acknowledged,
// and goes on once every slice has reported. A report stays true forever, so it's safe to act on
// one that's late or repeated.
import ./outcome { Plies }

// A slice is idle if it had nothing to announce, in that round or in a later one.
pub data Report { round: Plies, is_idle: Bool }

pub type NextStep = wait | next_round | declare_draws

// Every slice was idle in the same round. So none sent a finding in it, and none is holding one.
pub spec fn is_quiet(reports: [Report?], round: Plies) -> Bool {
  every report in reports { report == Report { round, is_idle: true } }
}

// Decides for a slice that has reported this round, from the latest that it has heard of each slice
// of the table.
pub fn next_step(reports: [Report?], round: Plies) -> NextStep {
  claim (result is :declare_draws) == is_quiet(reports, round)
  claim (result is :wait)
    == any heard in reports { not (heard is some(last) and last.round >= round) }

  var step = NextStep.declare_draws
  for heard in reports {
    report = heard else return :wait
    if report.round < round { return :wait }

    // A slice that's ahead must have seen that this round wasn't quiet.
    if report.round > round or not report.is_idle { step = :next_round }
  }

  step
}

fn idle(round: Plies) -> Report? { Report { round, is_idle: true } }

test next_step {
  [idle(3), none], 3                                => :wait
  [idle(3), idle(2)], 3                             => :wait
  [idle(3), Report { round: 3, is_idle: false }], 3 => :next_round
  [idle(3), idle(4)], 3                             => :next_round
  [idle(3), idle(3)], 3                             => :declare_draws
}
