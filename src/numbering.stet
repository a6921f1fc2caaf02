// Numbers the ways to set out two sides' pieces, from 0 and with no gaps.
//
// The men go first, as none may stand on its own far row. Then come the mover's kings and the
// waiter's, on any squares that are left.
//
// With no men, there's one way to place them, and its number is 0. The code for men would find that
// too, but `count`, `number_of` and `position` each skip it for speed. They run for every position,
// and the simple game, which never has men, takes about a fifth longer without those shortcuts.
import ./board { Board, Position, Squares, each_square, has, only }
import ./material { Side }

pub fn count(board: Board, mover: Side, waiter: Side) -> Size {
  (for_mover, for_waiter) = king_choices(board, mover, waiter)
  men = if mover.men + waiter.men == 0 {
    1
  } else {
    men_choices(board, mover, waiter, mover.men + 1)
  }

  men * for_mover * for_waiter
}

pub fn number_of(board: Board, position: Position, mover: Side, waiter: Side) -> Size {
  (for_mover, for_waiter) = king_choices(board, mover, waiter)
  men = if position.men == 0 { 0 } else { rank_men(board, position, mover, waiter) }
  movers_kings = rank(position.mover & ~position.men, position.men)
  waiters_kings = rank(position.waiter & ~position.men, position.men | position.mover)
  (men * for_mover + movers_kings) * for_waiter + waiters_kings
}

pub fn position(board: Board, mover: Side, waiter: Side, number: Size) -> Position {
  (for_mover, for_waiter) = king_choices(board, mover, waiter)
  squares = board.square_count()
  var rest = number / for_waiter, placed = Position { mover: 0, waiter: 0 }
  if mover.men + waiter.men > 0 {
    placed = unrank_men(board, mover, waiter, rest / for_mover)
    rest %= for_mover
  }

  placed.mover |= unrank(rest, mover.kings, squares, placed.men)
  placed.waiter |= unrank(number % for_waiter, waiter.kings, squares, placed.men | placed.mover)
  placed
}

fn king_choices(board: Board, mover: Side, waiter: Side) -> (Int, Int) {
  free = board.square_count() - mover.men - waiter.men
  (choose(free, mover.kings), choose(free - mover.kings, waiter.kings))
}

// The mover's men that are still at home, on the bottom row, take no square that the waiter's men
// could have. So the ways to place the men are grouped by how many are at home.
data Group { at_home: Int, in_middle: Int, for_waiter: Int }

fn Group.new(board: Board, mover: Side, waiter: Side, men_at_home: Int) -> Group {
  (row, advanced) = (board.far_row_size, mover.men - men_at_home)
  middle = board.square_count() - 2 * row
  Group {
    at_home: choose(row, men_at_home),
    in_middle: choose(middle, advanced),
    for_waiter: if advanced > middle { 0 } else { choose(row + middle - advanced, waiter.men) },
  }
}

fn Group.size(self) -> Int { @at_home * @in_middle * @for_waiter }

// The ways to place the men that have fewer than this many of the mover's at home.
fn men_choices(board: Board, mover: Side, waiter: Side, limit: Int) -> Int {
  var total = 0
  for men_at_home in 0..limit { total += Group(board, mover, waiter, men_at_home).size() }
  total
}

fn rank_men(board: Board, position: Position, mover: Side, waiter: Side) -> Int {
  (men, home) = (position.mover & position.men, board.bottom_row())
  men_at_home = (men & home).count_ones()
  group = Group(board, mover, waiter, men_at_home)
  movers = rank(men & home, ~home) * group.in_middle + rank(men & ~home, board.top_row())
  waiters = rank(position.waiter & position.men, men)
  men_choices(board, mover, waiter, men_at_home) + movers * group.for_waiter + waiters
}

// Returns a position that has only the men.
fn unrank_men(board: Board, mover: Side, waiter: Side, number: Int) -> Position {
  var rest = number, men_at_home = 0, group = Group(board, mover, waiter, 0)
  while rest >= group.size() {
    rest -= group.size()
    men_at_home += 1
    group = Group(board, mover, waiter, men_at_home)
  }

  (squares, home) = (board.square_count(), board.bottom_row())
  movers = rest / group.for_waiter
  men = unrank(movers / group.in_middle, men_at_home, squares, board.all_squares() & ~home)
    | unrank(movers % group.in_middle, mover.men - men_at_home, squares, board.top_row() | home)
  enemies = unrank(rest % group.for_waiter, waiter.men, squares, men | home)
  Position { mover: men, waiter: enemies, men: men | enemies }
}

// Numbers a set of squares among the sets of its size that avoid the occupied squares, by the
// combinatorial number system.
fn rank(squares: Squares, occupied: Squares) -> Int {
  var total = 0, seen = 0
  each_square(squares, square => {
    seen += 1
    total += choose(square - (occupied & (only(square) - 1)).count_ones(), seen)
  })

  total
}

fn unrank(number: Int, pieces: Int, square_count: Int, occupied: Squares) -> Squares {
  if pieces == 0 { return 0 }

  // These places count only the free squares. The last piece needs no search.
  var places: Squares = 0, rest = number, place = square_count - occupied.count_ones()
  for unplaced in reverse 2..=pieces {
    while choose(place, unplaced) > rest { place -= 1 }
    rest -= choose(place, unplaced)
    places |= only(place)
  }

  places |= only(rest)

  // Each occupied square pushes the places from there on along by one.
  each_square(occupied, square => {
    below = only(square) - 1
    places = (places & below) | ((places & ~below) << 1)
  })

  places
}

const binomials = pascals_triangle()

fn choose(n: Int, k: Int) -> Int { binomials[n][k] }

// It has a row for up to 50 squares, and a column for up to 7 pieces.
fn pascals_triangle() -> [[Int; 8]; 51] {
  var rows = [[1, 0, 0, 0, 0, 0, 0, 0]; 51]
  for n in 1..rows.size {
    for k in 1..8 { rows[n][k] = rows[n - 1][k - 1] + rows[n - 1][k] }
  }

  rows
}
