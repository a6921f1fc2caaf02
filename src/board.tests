import ./common { read_setup }
import ./expected { grid_for, position_of }
import ./model { Grid, Setup }

// The squares here are numbered from 1, as players number them.
fn moves_on(size: BoardSize, mover: [Int], waiter: [Int]) -> List<(Int, Int, Int)> {
  position = position_of(Setup { mover: mover.map(n => n - 1), waiter: waiter.map(n => n - 1) })
  Board.new(size).moves(position).map(move => (move.from + 1, move.to + 1, move.taken.count_ones()))
}

test "a piece steps along any diagonal of the international board" {
  expect moves_on(10, [28], [1]) == [(28, 22, 0), (28, 23, 0), (28, 32, 0), (28, 33, 0)]
  expect moves_on(10, [46], [1]) == [(46, 41, 0)]
}

test "a piece that's shut in has no move" { expect moves_on(10, [46], [41, 37]).is_empty() }

test "the capture that takes the most is compulsory" {
  expect moves_on(10, [28, 50], [22]) == [(28, 17, 1)]
  expect moves_on(10, [28], [22, 23, 14]) == [(28, 10, 2)]
}

test "a capture can go round a ring and end where it began" {
  expect moves_on(10, [38], [32, 33, 22, 23]) == [(38, 38, 4)]
}

fn international(white: Str, black: Str) -> Position {
  position_of(read_setup(:international, white, black))
}

// Each move on 10 by 10, with the number of pieces that it takes and a K if it crowns.
fn international_moves(white: Str, black: Str) -> Text {
  (board, position) = (Board.new(10, :international), international(white, black))
  board.moves(position)
    .map(move => {
      crown = if board.crowns(position, move) { "K" } else { "" }
      between = if move.taken == 0 { "-" } else { "x".repeat(move.taken.count_ones()) }
      "{move.from + 1}{between}{move.to + 1}{crown}"
    })
    .join(" ")
}

test international_moves {
  // A man steps forward, and jumps either way.
  "28", "1"            => "28-22 28-23"
  "28", "33"           => "28x39"

  // It's crowned only if its move ends on the far row.
  "7", "45"            => "7-1K 7-2K"
  "11", "7"            => "11x2K"
  "11", "7,8"          => "11xx13"

  // A king flies, and lands anywhere before the next piece.
  "K46", "28,23"       => "46-41 46-37 46-32"
  "K46", "32,10,5"     => "46x28 46x23 46x19 46x14"

  // It has to land where it can take most, and a king is worth no more than a man.
  "K46", "32,13"       => "46xx8 46xx2"
  "28,50", "K44,23,14" => "28xx10"

  // A piece that has been jumped still blocks, so the king can't turn back for the other.
  "K28", "19,37"       => "28x14 28x10 28x5 28x41 28x46"
}

test "the opponent sees the board from the other side, with the crowned man as a king" {
  board = Board.new(10, :international)
  expect board.after(international("7,30", "K45,12"), Move { from: 6, to: 0 })
    == international("K6,39", "21,K50")
}

fn expect_same_moves(board: Board, grid: Grid, setup: Setup) {
  position = position_of(setup)
  expect Set.of(board.moves(position).map(move => board.after(position, move)))
    == Set.of(grid.successors(setup).map(position_of))
}

const small_games = [
  (Rules.simple, 4, 8),
  (Rules.simple, 5, 4),
  (Rules.international, 4, 5),
  (Rules.international, 5, 3),
]

test "the moves are the model's, in every position of the small boards" {
  (rules, size, pieces) = each(small_games)
  board = Board.new(size, rules)
  grid = grid_for(size, rules)
  for setup in grid.setups(pieces) { expect_same_moves(board, grid, setup) }
}

type Occupant = nobody | mover | waiter

test "the moves are the model's, on crowded boards of any size" (
  size: BoardSize,
  occupants: [Occupant; 50],
  are_men: [Bool; 50],
) {
  rules = each(Rules.all)
  (board, grid) = (Board.new(size, rules), grid_for(size, rules))
  var setup = Setup { mover: [], waiter: [] }
  for square in 0..board.square_count() {
    if occupants[square] is :mover { setup.mover.push(square) }
    if occupants[square] is :waiter { setup.waiter.push(square) }
  }

  expect_same_moves(board, grid, with_men(grid, setup, are_men))
}

// Makes men of the chosen pieces, where the game allows it.
fn with_men(grid: Grid, setup: Setup, are_men: [Bool]) -> Setup {
  men = (setup.mover + setup.waiter).filter(square => {
    are_men[square] and grid.allows_man(square, setup.mover.has(square))
  })

  Setup { ..setup, men: men.sorted() }
}

test "going backward or crowning finds each legal step exactly once, under its own id" {
  (rules, size, pieces) = each(small_games)
  board = Board.new(size, rules)
  positions = grid_for(size, rules).setups(pieces).map(position_of)
  var found = Map<Position, Steps>()
  for position in positions {
    for (earlier, step) in board.predecessors(position) {
      expect board.moves(earlier).any(move => board.after(earlier, move) == position)
      edit steps = found.get_or_insert(earlier, Steps {})
      expect not steps.has(step)
      steps.add(step)
    }
  }

  for position in positions {
    var steps = copy found.get(position) else Steps {}
    for (_, step) in board.crownings(position) {
      expect not steps.has(step)
      steps.add(step)
    }

    expect steps == board.legal_steps(position)
    expect steps.count() == board.moves(position).count(move => move.taken == 0)
  }
}

type Place = Int where 0 <= it < 50
type Side = List<Place> where 1 <= it.size <= 7

fn scattered(grid: Grid, movers: Side, waiters: Side, are_men: [Bool]) -> Setup {
  mover = Set.of(movers.map(place => place % grid.square_count()))
  waiter = Set.of(waiters.map(place => place % grid.square_count())).difference(mover)
  with_men(grid, Setup { mover: mover.keys().sorted(), waiter: waiter.keys().sorted() }, are_men)
}

test "the moves are the model's, on open boards where kings have room to fly" (
  size: BoardSize,
  movers: Side,
  waiters: Side,
  are_men: [Bool; 50],
) {
  grid = grid_for(size, :international)
  setup = scattered(grid, movers, waiters, are_men)
  expect_same_moves(Board.new(size, :international), grid, setup)
}

test "each step is found again from where it leads, on boards of any size" (
  size: BoardSize,
  movers: Side,
  waiters: Side,
  are_men: [Bool; 50],
) {
  rules = each(Rules.all)
  position = position_of(scattered(grid_for(size, rules), movers, waiters, are_men))
  expect_steps_found(Board.new(size, rules), position)
}

test "seven flying kings have an id for each of their steps" {
  (board, position) =
    (Board.new(10, :international), international("K7,K9,K19,K21,K39,K42,K45", "5"))
  expect board.legal_steps(position).count() > 64
  expect_steps_found(board, position)
}

fn expect_steps_found(board: Board, position: Position) {
  var found = Steps {}
  for move in board.moves(position).filter(move => move.taken == 0) {
    next = board.after(position, move)
    ways_back = board.predecessors(next).filter(((earlier, _)) => earlier == position)
    crownings = board.crownings(position).filter(((crowned, _)) => crowned == next)
    [(_, step)] = (ways_back + crownings) else panic("a step wasn't found exactly once")
    expect not found.has(step) and crownings.is_empty() != board.crowns(position, move)
    found.add(step)
  }

  expect found == board.legal_steps(position)
  for (earlier, _) in board.predecessors(position) {
    expect board.moves(earlier).any(move => board.after(earlier, move) == position)
  }
}
