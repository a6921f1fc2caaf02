// The board and the rules of movement. Every piece steps one square along any diagonal, and
// captures by jumping an enemy piece. Capturing is compulsory, and has to take as many as it can.

// The largest is the international board, whose 50 dark squares fit in a u64.
pub type BoardSize = Int where 4 <= it <= 10

// A dark square, counted in reading order from 0. Players count from 1.
pub type Square = Int where 0 <= it < 64

// A set of squares, with one bit for each.
pub type Squares = u64

// Both sides move alike, so a position needs no colors, only whose turn it is.
pub data Position { mover: Squares, waiter: Squares }

pub data Move { from: Square, to: Square, taken: Squares = 0 }

// A step is a move that captures nothing. Its id is four times its piece's place among the mover's
// pieces, plus its direction.
pub type StepId = u8 where it < 32

// A set of one position's steps, with one bit for each.
pub type Steps = u32

table Direction | down: Int | right: Int {
  up_left       | -1        | -1
  up_right      | -1        | 1
  down_left     | 1         | -1
  down_right    | 1         | 1
}

fn Direction.opposite(self) -> Direction { Direction.all[3 - Int(self)] }

pub type Board { neighbors: List<[Square?; 4]> }

pub fn Board.new(size: BoardSize) -> Board {
  // The corner at the bottom left is dark.
  var dark = List<(Int, Int)>()
  for row in 0..size {
    for column in 0..size {
      if (size - 1 - row + column) % 2 == 0 { dark.push((row, column)) }
    }
  }

  var neighbors = List<[Square?; 4]>()
  for (row, column) in dark {
    var around: [Square?; 4] = [none; 4]
    for direction in Direction.all {
      if dark.find((row + direction.down, column + direction.right)) is some(square) {
        around[Int(direction)] = square
      }
    }

    neighbors.push(around)
  }

  Board { neighbors }
}

pub fn Board.square_count(self) -> Size { @neighbors.size }

pub fn only(square: Square) -> Squares { u64(1) << square }

pub fn has(squares: Squares, square: Square) -> Bool { squares & only(square) != 0 }

// Visits the squares in rising order.
pub inline fn each_square(squares: Squares, visit: fn(Square)) {
  var remaining = squares
  while remaining != 0 {
    visit(remaining.trailing_zeros())
    remaining &= remaining - 1
  }
}

// The position that the opponent faces after a move.
pub fn Position.after(self, move: Move) -> Position {
  Position { mover: @waiter & ~move.taken, waiter: (@mover & ~only(move.from)) | only(move.to) }
}

// Every legal move. If there's none, the game is over and the mover has lost.
pub fn Board.moves(self, position: Position) -> List<Move> {
  var moves = @captures(position)
  if moves.is_empty() {
    @each_step(position, position.mover, (from, _, to) => moves.push(Move { from, to }))
  }

  moves
}

// The steps that are legal, of which there are none if the mover has to capture.
pub fn Board.legal_steps(self, position: Position) -> Steps {
  if @must_capture(position) { return 0 }
  var steps: Steps = 0
  @each_step(position, position.mover, (from, direction, _) => {
    steps |= u32(1) << step_id(position.mover, from, direction)
  })

  steps
}

// Each position that leads to this one by a legal step, with that step.
pub fn Board.predecessors(self, position: Position) -> List<(Position, StepId)> {
  var found = List<(Position, StepId)>()
  @each_step(position, position.waiter, (now_on, back, came_from) => {
    mover = (position.waiter & ~only(now_on)) | only(came_from)
    earlier = Position { mover, waiter: position.mover }
    if not @must_capture(earlier) {
      found.push((earlier, step_id(mover, came_from, back.opposite())))
    }
  })

  found
}

fn step_id(mover: Squares, from: Square, direction: Direction) -> StepId {
  u8(4 * (mover & (only(from) - 1)).count_ones() + Int(direction))
}

// Visits each way for one of these pieces to go to a free square beside it.
inline fn Board.each_step(
  self,
  position: Position,
  pieces: Squares,
  visit: fn(Square, Direction, Square),
) {
  each_square(pieces, from => {
    for direction in Direction.all {
      if @free_neighbor(position, from, direction) is some(to) { visit(from, direction, to) }
    }
  })
}

fn Board.must_capture(self, position: Position) -> Bool {
  var can_jump = false
  each_square(position.mover, from => {
    if Direction.all.any(direction => @jump(position, from, direction) is not none) {
      can_jump = true
    }
  })

  can_jump
}

fn Board.free_neighbor(self, position: Position, from: Square, direction: Direction) -> Square? {
  to = try @neighbors[from][Int(direction)]
  if has(position.mover | position.waiter, to) { none } else { to }
}

// Returns the square that a jump passes over and the one where it lands, if it's possible.
fn Board.jump(self, position: Position, from: Square, direction: Direction) -> (Square, Square)? {
  over = try @neighbors[from][Int(direction)]
  if not has(position.waiter, over) { return none }
  (over, try @free_neighbor(position, over, direction))
}

// The captures that take the most pieces.
fn Board.captures(self, position: Position) -> List<Move> {
  var longest = List<Move>()
  each_square(position.mover, from => {
    // The piece is lifted, so that it can come back to the square that it left.
    lifted = Position { ..position, mover: position.mover & ~only(from) }
    @extend_capture(lifted, Move { from, to: from }, edit longest)
  })

  longest
}

fn Board.extend_capture(self, lifted: Position, so_far: Move, edit longest: List<Move>) {
  for direction in Direction.all {
    some((over, to)) = @jump(lifted, so_far.to, direction) else continue
    if has(so_far.taken, over) { continue }
    capture = Move { from: so_far.from, to, taken: so_far.taken | only(over) }
    keep_if_longest(capture, edit longest)
    @extend_capture(lifted, capture, edit longest)
  }
}

fn keep_if_longest(capture: Move, edit longest: List<Move>) {
  most = longest.first()?.taken.count_ones() else 0
  if capture.taken.count_ones() > most { longest.clear() }

  // Going either way round a ring of pieces is the same move.
  if capture.taken.count_ones() >= most { longest.push_unique(capture) }
}
