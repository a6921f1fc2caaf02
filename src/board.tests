import ./expected { position_of }
import ./model { Grid, Setup }

// The squares here are numbered from 1, as players number them.
fn moves_on(size: BoardSize, mover: [Int], waiter: [Int]) -> List<(Int, Int, Int)> {
  position = position_of(Setup { mover: mover.map(n => n - 1), waiter: waiter.map(n => n - 1) })
  Board.new(size).moves(position).map(move => (move.from + 1, move.to + 1, move.taken.count_ones()))
}

test "a piece steps along any diagonal of the international board" {
  expect moves_on(10, [28], [1]) == [(28, 22, 0), (28, 23, 0), (28, 32, 0), (28, 33, 0)]
  expect moves_on(10, [46], [1]) == [(46, 41, 0)]
}

test "a piece that's shut in has no move" { expect moves_on(10, [46], [41, 37]).is_empty() }

test "the capture that takes the most is compulsory" {
  expect moves_on(10, [28, 50], [22]) == [(28, 17, 1)]
  expect moves_on(10, [28], [22, 23, 14]) == [(28, 10, 2)]
}

test "a capture can go round a ring and end where it began" {
  expect moves_on(10, [38], [32, 33, 22, 23]) == [(38, 38, 4)]
}

fn expect_same_moves(board: Board, grid: Grid, setup: Setup) {
  position = position_of(setup)
  expect Set.of(board.moves(position).map(move => position.after(move)))
    == Set.of(grid.successors(setup).map(position_of))
}

test "the moves are the model's, in every position of the small boards" {
  (size, pieces) = each((4, 8), (5, 4))
  board = Board.new(size)
  grid = Grid.new(size)
  for setup in grid.setups(pieces) { expect_same_moves(board, grid, setup) }
}

type Occupant = nobody | mover | waiter

test "the moves are the model's, on crowded boards of any size" (
  size: BoardSize,
  occupants: [Occupant; 50],
) {
  board = Board.new(size)
  var setup = Setup { mover: [], waiter: [] }
  for square in 0..board.square_count() {
    if occupants[square] is :mover { setup.mover.push(square) }
    if occupants[square] is :waiter { setup.waiter.push(square) }
  }

  expect_same_moves(board, Grid.new(size), setup)
}

test "going backward finds each legal step exactly once, under its own id" {
  (size, pieces) = each((4, 8), (5, 4))
  board = Board.new(size)
  positions = Grid.new(size).setups(pieces).map(position_of)
  var found = Map<Position, Steps>()
  for position in positions {
    for (earlier, step) in board.predecessors(position) {
      expect board.moves(earlier).any(move => earlier.after(move) == position)
      edit steps = found.get_or_insert(earlier, 0)
      expect (steps >> step) & 1 == 0
      steps |= u32(1) << step
    }
  }

  for position in positions {
    steps = board.legal_steps(position)
    expect steps == (found.get(position) else 0)
    expect steps.count_ones() == board.moves(position).count(move => move.taken == 0)
  }
}

type Place = Int where 0 <= it < 50
type Side = List<Place> where 1 <= it.size <= 7

test "each step is found again from where it leads, on boards of any size" (
  size: BoardSize,
  movers: Side,
  waiters: Side,
) {
  board = Board.new(size)
  mover = Set.of(movers.map(place => place % board.square_count()))
  waiter = Set.of(waiters.map(place => place % board.square_count())).difference(mover)
  position = position_of(Setup { mover: mover.keys(), waiter: waiter.keys() })

  var found: Steps = 0
  for move in board.moves(position).filter(move => move.taken == 0) {
    ways_back =
      board.predecessors(position.after(move)).filter(((earlier, _)) => earlier == position)
    expect ways_back.size == 1 and (found >> ways_back[0].1) & 1 == 0
    found |= u32(1) << ways_back[0].1
  }

  expect found == board.legal_steps(position)
  for (earlier, _) in board.predecessors(position) {
    expect board.moves(earlier).any(move => earlier.after(move) == position)
  }
}
