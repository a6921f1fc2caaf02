// A slow and plain version of both games, on rows and columns, for the tests to compare with. It
// calls nothing of the program's.

// The squares are counted from 0, and each list is in rising order. `men` has both sides' men, and
// the mover's go toward row 0.
pub data Setup { mover: List<Int>, waiter: List<Int>, men: List<Int> = [] }

data Point { row: Int, column: Int }

const diagonals = [(-1, -1), (-1, 1), (1, -1), (1, 1)]

pub type Grid { size: Int, is_international: Bool, dark: List<Point> }

pub fn Grid.new(size: Int, is_international: Bool = false) -> Grid {
  var dark = List<Point>()
  for row in 0..size {
    is_like_bottom_row = row % 2 == (size - 1) % 2
    first = if is_like_bottom_row { 0 } else { 1 }
    for column in first..size by 2 { dark.push(Point { row, column }) }
  }

  Grid { size, is_international, dark }
}

fn Grid.along(self, square: Int, diagonal: (Int, Int), distance: Int) -> Int? {
  Point { row, column } = @dark[square]
  @dark.find(Point { row: row + distance * diagonal.0, column: column + distance * diagonal.1 })
}

fn Grid.flies(self, setup: Setup, piece: Int) -> Bool {
  @is_international and not setup.men.has(piece)
}

// The free squares that a piece can reach in one direction, when it has come as far as `at`.
fn Grid.run(self, setup: Setup, piece: Int, at: Int, diagonal: (Int, Int)) -> List<Int> {
  var free = List<Int>()
  for distance in 1..=if @flies(setup, piece) { @size } else { 1 } {
    square = @along(at, diagonal, distance) else break
    if square != piece and (setup.mover.has(square) or setup.waiter.has(square)) { break }
    free.push(square)
  }

  free
}

// Every way to stop after any number of jumps, as the opponent would see it.
fn Grid.jumps(self, setup: Setup, piece: Int, at: Int, taken: [Int]) -> List<Setup> {
  var found = List<Setup>()
  for diagonal in diagonals {
    gap = if @flies(setup, piece) { @run(setup, piece, at, diagonal).size } else { 0 }
    over = @along(at, diagonal, gap + 1) else continue
    if not setup.waiter.has(over) or taken.has(over) { continue }
    for to in @run(setup, piece, over, diagonal) {
      found.push(@play(setup, piece, to, taken + [over]))
      found.append(@jumps(setup, piece, to, taken + [over]))
    }
  }

  found
}

// What the opponent faces after a move. In the international game, they sit across the board.
pub fn Grid.play(self, setup: Setup, from: Int, to: Int, taken: [Int]) -> Setup {
  var men = setup.men.filter(man => man != from and not taken.has(man))
  if setup.men.has(from) and @dark[to].row != 0 { men.push(to) }
  Setup {
    mover: @from_across(setup.waiter.filter(enemy => not taken.has(enemy))),
    waiter: @from_across(setup.mover.filter(friend => friend != from) + [to]),
    men: @from_across(men),
  }
}

fn Grid.from_across(self, squares: [Int]) -> List<Int> {
  if not @is_international { return squares.sorted() }
  squares
    .map(square => {
      Point { row, column } = @dark[square]
      @dark.find(Point { row: @size - 1 - row, column: @size - 1 - column }) else panic("it's dark")
    })
    .sorted()
}

// What the opponent faces after each legal move.
pub fn Grid.successors(self, setup: Setup) -> List<Setup> {
  var captures = List<Setup>(), steps = List<Setup>()
  for piece in setup.mover {
    captures.append(@jumps(setup, piece, piece, []))
    for diagonal in diagonals {
      if setup.men.has(piece) and diagonal.0 > 0 { continue }
      for to in @run(setup, piece, piece, diagonal) { steps.push(@play(setup, piece, to, [])) }
    }
  }

  fewest = captures.map(next => next.mover.size).min() else return steps
  captures.filter(next => next.mover.size == fewest)
}

pub fn Grid.square_count(self) -> Int { @dark.size }

pub fn Grid.allows_man(self, square: Int, is_movers: Bool) -> Bool {
  @is_international and @dark[square].row != if is_movers { 0 } else { @size - 1 }
}

// Every way to place up to this many pieces, with at least one on each side.
pub fn Grid.setups(self, pieces: Int) -> List<Setup> {
  var setups: List<Setup> = [Setup { mover: [], waiter: [] }]
  for square in 0..@dark.size {
    for setup in setups.filter(each => each.mover.size + each.waiter.size < pieces) {
      for is_movers in [true, false] {
        var placed = copy setup
        if is_movers { placed.mover.push(square) } else { placed.waiter.push(square) }
        setups.push(placed)
        if @allows_man(square, is_movers) {
          setups.push(Setup { ..placed, men: setup.men + [square] })
        }
      }
    }
  }

  setups.filter(setup => setup.mover.size > 0 and setup.waiter.size > 0)
}

// The name of the international table that has this position.
pub fn Setup.table_name(self) -> Text {
  sides = [@mover, @waiter].map(side => {
    men = side.count(square => @men.has(square))
    "K".repeat(side.size - men) + "M".repeat(men)
  })

  sides.sorted().sorted_by(side => -side.size).join("v")
}

pub fn bits(squares: [Int]) -> u64 { u64(squares.sum(square => 1 << square)) }

// Returns the length of the game for each position that isn't a draw. The mover wins if it's odd.
// It only looks forward: each pass finds the positions that take one ply longer than the last.
pub fn Grid.solve(self, pieces: Int) -> Map<Setup, Int> {
  var lengths = Map<Setup, Int>()
  var undecided = @setups(pieces).map(setup => (setup, @successors(setup)))
  for (_, successors) in undecided {
    for next in successors {
      if next.mover.is_empty() { lengths[next] = 0 }
    }
  }

  var length = 0
  loop {
    var decided = List<Setup>()
    for (setup, successors) in undecided {
      is_decided = if length % 2 == 1 {
        successors.any(next => lengths.get(next) is some(rest) and rest % 2 == 0)
      } else {
        successors.all(next => lengths.get(next) is some(rest) and rest % 2 == 1)
      }

      if is_decided { decided.push(setup) }
    }

    if decided.is_empty() and length > 0 { return lengths }
    for setup in decided { lengths[setup] = length }
    undecided.retain(((setup, _)) => not lengths.has(setup))
    length += 1
  }
}

// The owner's figures, which show that the model reads the international rules as the owner does.
test "the model has the positions, wins, losses and longest game that the owner counted" {
  (size, pieces, name, figures) = each(
    (4, 2, "KvK", [56, 14, 2, 3]),
    (4, 2, "KvM", [84, 39, 15, 5]),
    (4, 2, "MvM", [32, 16, 8, 5]),
    (4, 4, "KMvMM", [700, 354, 141, 27]),
    (5, 3, "KMvM", [2046, 1062, 689, 10]),
  )
  grid = Grid(size, is_international: true)
  lengths = grid.solve(pieces)
  setups = grid.setups(pieces).filter(setup => setup.table_name() == name)
  decided = setups.filter_map(setup => lengths.get(setup))
  wins = decided.count(length => length % 2 == 1)
  expect [setups.size, wins, decided.size - wins, decided.max() else 0] == figures
}
