// A slow and plain version of the game, on rows and columns, for the tests to compare with. It
// calls nothing of the program's.

// The squares are counted from 0, and each list is in rising order.
pub data Setup { mover: List<Int>, waiter: List<Int> }

data Point { row: Int, column: Int }

const diagonals = [(-1, -1), (-1, 1), (1, -1), (1, 1)]

pub type Grid { dark: List<Point> }

pub fn Grid.new(size: Int) -> Grid {
  var dark = List<Point>()
  for row in 0..size {
    is_like_bottom_row = row % 2 == (size - 1) % 2
    first = if is_like_bottom_row { 0 } else { 1 }
    for column in first..size by 2 { dark.push(Point { row, column }) }
  }

  Grid { dark }
}

fn Grid.along(self, square: Int, diagonal: (Int, Int), distance: Int) -> Int? {
  Point { row, column } = @dark[square]
  @dark.find(Point { row: row + distance * diagonal.0, column: column + distance * diagonal.1 })
}

// Every way to stop after any number of jumps, as the opponent would see it.
fn Grid.jumps(self, at: Int, friends: [Int], enemies: [Int], taken: [Int]) -> List<Setup> {
  var found = List<Setup>()
  for diagonal in diagonals {
    over = @along(at, diagonal, 1) else continue
    to = @along(at, diagonal, 2) else continue
    if not enemies.has(over) or taken.has(over) or enemies.has(to) or friends.has(to) { continue }
    now_taken = taken + [over]
    survivors = enemies.filter(enemy => not now_taken.has(enemy))
    found.push(Setup { mover: survivors, waiter: (friends + [to]).sorted() })
    found.append(@jumps(to, friends, enemies, now_taken))
  }

  found
}

// What the opponent faces after each legal move.
pub fn Grid.successors(self, setup: Setup) -> List<Setup> {
  var captures = List<Setup>(), steps = List<Setup>()
  for piece in setup.mover {
    friends = setup.mover.filter(other => other != piece)
    captures.append(@jumps(piece, friends, setup.waiter, []))
    for diagonal in diagonals {
      to = @along(piece, diagonal, 1) else continue
      if friends.has(to) or setup.waiter.has(to) { continue }
      steps.push(Setup { mover: setup.waiter, waiter: (friends + [to]).sorted() })
    }
  }

  fewest = captures.map(next => next.mover.size).min() else return steps
  captures.filter(next => next.mover.size == fewest)
}

// Every way to place up to this many pieces, with at least one on each side.
pub fn Grid.setups(self, pieces: Int) -> List<Setup> {
  var setups: List<Setup> = [Setup { mover: [], waiter: [] }]
  for square in 0..@dark.size {
    for setup in setups.filter(each => each.mover.size + each.waiter.size < pieces) {
      setups.push(Setup { ..setup, mover: setup.mover + [square] })
      setups.push(Setup { ..setup, waiter: setup.waiter + [square] })
    }
  }

  setups.filter(setup => setup.mover.size > 0 and setup.waiter.size > 0)
}

pub fn bits(squares: [Int]) -> u64 { u64(squares.sum(square => 1 << square)) }

// Returns the length of the game for each position that isn't a draw. The mover wins if it's odd.
// It only looks forward: each pass finds the positions that take one ply longer than the last.
pub fn Grid.solve(self, pieces: Int) -> Map<Setup, Int> {
  var lengths = Map<Setup, Int>()
  var undecided = @setups(pieces).map(setup => (setup, @successors(setup)))
  for (_, successors) in undecided {
    for next in successors {
      if next.mover.is_empty() { lengths[next] = 0 }
    }
  }

  var length = 0
  loop {
    var decided = List<Setup>()
    for (setup, successors) in undecided {
      is_decided = if length % 2 == 1 {
        successors.any(next => lengths.get(next) is some(rest) and rest % 2 == 0)
      } else {
        successors.all(next => lengths.get(next) is some(rest) and rest % 2 == 1)
      }

      if is_decided { decided.push(setup) }
    }

    if decided.is_empty() and length > 0 { return lengths }
    for setup in decided { lengths[setup] = length }
    undecided.retain(((setup, _)) => not lengths.has(setup))
    length += 1
  }
}
