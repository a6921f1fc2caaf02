// Checks the finished tables, and writes them as tab-separated text. White is always to move.
import ./board { Board, Move, Position, Squares, each_square, has }
import ./library { Library }
import ./material { Table }
import ./outcome { Outcome }
import ./plan { Plan }

// Every entry of every table is what its moves make it.
pub spec fn is_consistent(plan: Plan, library: Library) -> Bool {
  every table in plan.tables {
    every index in 0..plan.table_size(table) {
      position = plan.nth_position(table, index)
      library.outcome(plan, position) == library.look_ahead(plan, position).outcome
    }
  }
}

// Returns a position whose outcome doesn't follow from its moves. If there's none, the tables are
// right, since the plies of a win or a loss count down to a finished game.
pub fn find_mistake(plan: Plan, library: Library) -> Position? {
  claim if result is none { is_consistent(plan, library) }

  for table in plan.tables {
    for index in 0..plan.table_size(table) {
      position = plan.nth_position(table, index)
      if library.outcome(plan, position) != library.look_ahead(plan, position).outcome {
        return position
      }
    }
  }

  none
}

pub fn write_positions<E>(plan: Plan, library: Library, tables: [Table], write: fn([u8]) fails E) {
  proved require is_consistent(plan, library) and every table in tables { plan.tables.has(table) }

  write("white\tblack\tresult\tplies\tmove\ttakes\n")
  for table in tables {
    for index in 0..plan.table_size(table) {
      position = plan.nth_position(table, index)
      answer = library.look_ahead(plan, position)
      pieces = position_text(plan.board, position)
      write("{pieces}\t{outcome_text(answer.outcome)}\t{move_text(answer.move)}\n")
    }
  }
}

pub fn write_summary<E>(plan: Plan, library: Library, tables: [Table], write: fn([u8]) fails E) {
  proved require is_consistent(plan, library) and every table in tables { plan.tables.has(table) }

  write("table\tpositions\twins\tlosses\tdraws\tlongest\n")
  for table in tables { write(summary_line(plan, library, table)) }
}

fn summary_line(plan: Plan, library: Library, table: Table) -> Text {
  var wins = 0, losses = 0, draws = 0, longest = 0
  for index in 0..plan.table_size(table) {
    outcome = library.outcome(plan, plan.nth_position(table, index))
    match outcome {
      :win(_) => wins += 1
      :loss(_) => losses += 1
      :draw => draws += 1
    }

    if outcome.plies() is some(plies) { longest = max(longest, Int(plies)) }
  }

  "{table.name(plan.board.rules)}\t{plan.table_size(table)}\t{wins}\t{losses}\t{draws}\t{longest}\n"
}

// The simple game has one kind of piece, which needs no mark.
pub fn position_text(board: Board, position: Position) -> Text {
  kings = board.flying_kings(position)
  "{squares_text(position.mover, kings)}\t{squares_text(position.waiter, kings)}"
}

fn outcome_text(outcome: Outcome) -> Text {
  match outcome {
    :win(plies) => "win\t{plies}"
    :loss(plies) => "loss\t{plies}"
    :draw => "draw\t-"
  }
}

fn move_text(best: Move?) -> Text {
  move = best else return "-\t-"
  if move.taken == 0 { return "{move.from + 1}-{move.to + 1}\t-" }
  "{move.from + 1}x{move.to + 1}\t{squares_text(move.taken)}"
}

fn squares_text(squares: Squares, kings: Squares = 0) -> Text {
  var text = ""
  each_square(squares, square => {
    if not text.is_empty() { text.push(',') }
    if has(kings, square) { text.push('K') }
    text.add_int(square + 1)
  })

  text
}
