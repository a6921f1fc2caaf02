// Compares the program's tables with the model's.
import ./board { Position, Rules }
import ./library { Library }
import ./model { Grid, Setup, bits }
import ./outcome { Outcome }
import ./plan { Plan }

pub fn position_of(setup: Setup) -> Position {
  Position { mover: bits(setup.mover), waiter: bits(setup.waiter), men: bits(setup.men) }
}

pub fn grid_for(size: Int, rules: Rules) -> Grid { Grid(size, rules is :international) }

pub fn model_outcomes(size: Int, pieces: Int, rules: Rules = :simple) -> Map<Position, Outcome> {
  grid = grid_for(size, rules)
  lengths = grid.solve(pieces)
  Map.of(grid.setups(pieces), setup => (position_of(setup), outcome_of(lengths.get(setup))))
}

fn outcome_of(length: Int?) -> Outcome {
  plies = length else return :draw
  if plies % 2 == 1 { :win(u16(plies)) } else { :loss(u16(plies)) }
}

pub fn expect_outcomes(plan: Plan, library: Library, outcomes: Map<Position, Outcome>) {
  for position, outcome in outcomes { expect library.outcome(plan, position) == outcome }
}
