// The board and the rules of movement. Capturing is compulsory, and has to take as many as it can.
import ./step_set { StepId, Steps }

// The international game has men, which step forward, and kings, which fly along any diagonal. The
// simple game has only kings, and they go one square at a time.
pub type Rules = simple | international

// The largest is the international board, whose 50 dark squares fit in a u64.
pub type BoardSize = Int where 4 <= it <= 10

// A dark square, counted in reading order from 0. Players count from 1.
pub type Square = Int where 0 <= it < 64

// A set of squares, with one bit for each.
pub type Squares = u64

// A position is seen from the mover's side, whose men go up the board, so it needs no colors. `men`
// has those of both sides, and every other piece is a king.
pub data Position { mover: Squares, waiter: Squares, men: Squares = 0 }

pub data Move { from: Square, to: Square, taken: Squares = 0 }

table Direction | down: Int | right: Int | diagonal: Int {
  up_left       | -1        | -1         | 0
  up_right      | -1        | 1          | 1
  down_left     | 1         | -1         | 1
  down_right    | 1         | 1          | 0
}

fn Direction.opposite(self) -> Direction { Direction.all[3 - Int(self)] }

// A move that captures nothing.
data Step { from: Square, to: Square, direction: Direction, distance: Int }

fn Step.move(self) -> Move { Move { from: @from, to: @to } }

fn Step.reversed(self) -> Step {
  Step { ..self, from: @to, to: @from, direction: @direction.opposite() }
}

pub type Board {
  pub readonly rules: Rules,
  neighbors: List<[Square?; 4]>,

  // For each square, those on which a king there could jump an enemy, if the rest were free.
  targets: List<Squares>,

  // How many dark squares the top row has, and so the bottom one too.
  pub readonly far_row_size: Size,
}

pub fn Board.new(size: BoardSize, rules: Rules = :simple) -> Board {
  // The corner at the bottom left is dark.
  var dark = List<(Int, Int)>()
  for row in 0..size {
    for column in 0..size {
      if (size - 1 - row + column) % 2 == 0 { dark.push((row, column)) }
    }
  }

  var neighbors = List<[Square?; 4]>()
  for (row, column) in dark {
    var around: [Square?; 4] = [none; 4]
    for direction in Direction.all {
      if dark.find((row + direction.down, column + direction.right)) is some(square) {
        around[Int(direction)] = square
      }
    }

    neighbors.push(around)
  }

  inner = dark.filter(((row, column)) => 0 < row < size - 1 and 0 < column < size - 1)
  targets = dark.map(((row, column)) => {
    var squares: Squares = 0
    for over in inner {
      distance = (over.0 - row).abs()
      in_range = distance == 1 or (distance > 1 and rules is :international)
      if in_range and distance == (over.1 - column).abs() {
        squares |= only(dark.find(over) else panic("it's dark"))
      }
    }

    squares
  })

  Board { rules, neighbors, targets, far_row_size: size.ceil_div(2) }
}

pub fn Board.square_count(self) -> Size { @neighbors.size }

pub fn Board.all_squares(self) -> Squares { only(@square_count()) - 1 }

// The mover's far row.
pub fn Board.top_row(self) -> Squares { only(@far_row_size) - 1 }

// The waiter's far row.
pub fn Board.bottom_row(self) -> Squares { @turned(@top_row()) }

pub fn only(square: Square) -> Squares { u64(1) << square }

pub fn has(squares: Squares, square: Square) -> Bool { squares & only(square) != 0 }

// Visits the squares in rising order.
pub inline fn each_square(squares: Squares, visit: fn(Square)) {
  var remaining = squares
  while remaining != 0 {
    visit(remaining.trailing_zeros())
    remaining &= remaining - 1
  }
}

// One of the mover's pieces has gone to another square, and nothing else has changed.
fn Position.shifted(self, from: Square, to: Square) -> Position {
  men = if has(@men, from) { (@men & ~only(from)) | only(to) } else { @men }
  Position { ..self, mover: (@mover & ~only(from)) | only(to), men }
}

// The position that the opponent faces after a move.
pub fn Board.after(self, position: Position, move: Move) -> Position {
  var next = position.shifted(move.from, move.to)
  next.waiter &= ~move.taken
  next.men &= ~move.taken
  if @crowns(position, move) { next.men &= ~only(move.to) }
  @from_across(next)
}

// Only where a move ends counts, so a man can pass through the far row and stay a man.
pub fn Board.crowns(self, position: Position, move: Move) -> Bool {
  has(position.men, move.from) and move.to < @far_row_size
}

// The same pieces with the other side to move. The simple game has no forward, so its board needn't
// be turned.
fn Board.from_across(self, position: Position) -> Position {
  Position { mover, waiter, men } = position
  match @rules {
    :simple => Position { mover: waiter, waiter: mover, men }
    :international => Position { mover: @turned(waiter), waiter: @turned(mover), men: @turned(men) }
  }
}

// Half a turn puts the squares in the opposite order.
fn Board.turned(self, squares: Squares) -> Squares {
  squares.reverse_bits() >> (64 - @square_count())
}

// The pieces that can go any distance.
pub fn Board.flying_kings(self, position: Position) -> Squares {
  match @rules {
    :simple => 0
    :international => (position.mover | position.waiter) & ~position.men
  }
}

// Every legal move. If there's none, the game is over and the mover has lost.
pub fn Board.moves(self, position: Position) -> List<Move> {
  var moves = @captures(position)
  if moves.is_empty() {
    @each_step(position, :forward, step => moves.push(step.move()))
  }

  moves
}

// The steps that are legal, of which there are none if the mover has to capture.
pub fn Board.legal_steps(self, position: Position) -> Steps {
  var steps = Steps {}
  if @must_capture(position) { return steps }
  @each_step(position, :forward, step => steps.add(@step_id(position, step)))
  steps
}

// Each legal step that crowns a man, with the position that it leads to.
pub fn Board.crownings(self, position: Position) -> List<(Position, StepId)> {
  var found = List<(Position, StepId)>()
  if position.mover & position.men == 0 { return found }
  @each_step(position, :forward, step => {
    if @crowns(position, step.move()) and not @must_capture(position) {
      found.push((@after(position, step.move()), @step_id(position, step)))
    }
  })

  found
}

// Each position that leads to this one by a legal step that doesn't crown, with that step.
pub fn Board.predecessors(self, position: Position) -> List<(Position, StepId)> {
  var found = List<(Position, StepId)>()
  later = @from_across(position)
  @each_step(later, :backward, back => {
    earlier = later.shifted(back.from, back.to)
    if not @must_capture(earlier) { found.push((earlier, @step_id(earlier, back.reversed()))) }
  })

  found
}

// A piece has at most two steps along one diagonal, and a flying king at most nine.
const short_span = 2
const long_span = 9

// Each of the mover's pieces in turn has a span of ids for each of its two diagonals. Steps up the
// board count from the start of a span, and steps down it from the end.
fn Board.step_id(self, position: Position, step: Step) -> StepId {
  flying = @flying_kings(position)
  before = position.mover & (only(step.from) - 1)
  first =
    2 * (short_span * (before & ~flying).count_ones() + long_span * (before & flying).count_ones())
  span = if has(flying, step.from) { long_span } else { short_span }
  place = if step.direction.down < 0 { step.distance - 1 } else { span - step.distance }
  u8(first + step.direction.diagonal * span + place)
}

// Which way the mover's men go. They go backward when a step is being undone.
table Heading | down: Int {
  forward     | -1
  backward    | 1
}

// Visits each way for one of the mover's pieces to go to a free square without capturing.
inline fn Board.each_step(self, position: Position, heading: Heading, visit: fn(Step)) {
  each_square(position.mover, from => {
    flies = has(@flying_kings(position), from)
    for direction in Direction.all {
      if has(position.men, from) and direction.down != heading.down { continue }
      var distance = 0
      @each_landing(position, from, direction, flies, to => {
        distance += 1
        visit(Step { from, to, direction, distance })
      })
    }
  })
}

// Visits the next square if it's free, and for a piece that flies, the free ones beyond it.
inline fn Board.each_landing(
  self,
  position: Position,
  from: Square,
  direction: Direction,
  flies: Bool,
  visit: fn(Square),
) {
  var at = from
  loop {
    at = @free_neighbor(position, at, direction) else break
    visit(at)
    if not flies { break }
  }
}

fn Board.must_capture(self, position: Position) -> Bool {
  var can_jump = false
  each_square(position.mover, from => can_jump = can_jump or @can_jump(position, from))
  can_jump
}

fn Board.can_jump(self, position: Position, from: Square) -> Bool {
  // This quick test settles most cases.
  if @targets[from] & position.waiter == 0 { return false }
  flies = has(@flying_kings(position), from)
  Direction.all.any(direction => @prey(position, from, direction, flies) is not none)
}

fn Board.free_neighbor(self, position: Position, from: Square, direction: Direction) -> Square? {
  to = try @neighbors[from][Int(direction)]
  if has(position.mover | position.waiter, to) { none } else { to }
}

// The enemy that can be jumped in this direction, if there's one with a free square behind it.
fn Board.prey(
  self,
  position: Position,
  from: Square,
  direction: Direction,
  flies: Bool,
) -> Square? {
  var near = from
  if flies {
    @each_landing(position, from, direction, flies, to => near = to)
  }

  over = try @neighbors[near][Int(direction)]
  if not has(position.waiter, over) { return none }
  _ = try @free_neighbor(position, over, direction)
  over
}

// The captures that take the most pieces.
fn Board.captures(self, position: Position) -> List<Move> {
  var longest = List<Move>()
  if not @must_capture(position) { return longest }
  each_square(position.mover, from => {
    // The piece is lifted, so that it can come back to the square that it left.
    lifted = Position { ..position, mover: position.mover & ~only(from) }
    flies = has(@flying_kings(position), from)
    @extend_capture(lifted, flies, Move { from, to: from }, edit longest)
  })

  longest
}

// The pieces that have been jumped are still in the position, so they block the way.
fn Board.extend_capture(
  self,
  lifted: Position,
  flies: Bool,
  so_far: Move,
  edit longest: List<Move>,
) {
  for direction in Direction.all {
    over = @prey(lifted, so_far.to, direction, flies) else continue
    if has(so_far.taken, over) { continue }
    @each_landing(lifted, over, direction, flies, to => {
      capture = Move { from: so_far.from, to, taken: so_far.taken | only(over) }
      keep_if_longest(capture, edit longest)
      @extend_capture(lifted, flies, capture, edit longest)
    })
  }
}

fn keep_if_longest(capture: Move, edit longest: List<Move>) {
  most = longest.first()?.taken.count_ones() else 0
  if capture.taken.count_ones() > most { longest.clear() }

  // Two routes that take the same pieces and end on the same square are one move.
  if capture.taken.count_ones() >= most { longest.push_unique(capture) }
}
