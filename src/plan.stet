// The layout of the job, which every computer knows beforehand: what tables there are, how their
// positions are numbered, and how each is cut into slices.
import ./board { Board, BoardSize, Position, Squares, each_square, has, only }

// Each side needs a piece, and eight fill the smallest board.
pub type PieceCount = Int where 2 <= it <= 8
pub type SliceCount = Int where 1 <= it <= 65_535

// A table has every position with these two numbers of pieces, with either side to move.
pub data Table { stronger: Int, weaker: Int } where 1 <= weaker <= stronger <= 7

fn Table.of_sides(movers: Int, waiters: Int) -> Table {
  Table { stronger: max(movers, waiters), weaker: min(movers, waiters) }
}

pub fn Table.name(self) -> Text { "{@stronger}v{@weaker}" }

// Says whether captures can lead from this table to another, in one move or in several.
pub fn Table.reaches(self, other: Table) -> Bool {
  other != self and other.stronger <= @stronger and other.weaker <= @weaker
}

// Whichever side captures, and however many it takes, the table that it lands in is waited for.
pub proof fn captures_are_reached(movers: Int, waiters: Int, survivors: Int) {
  require 1 <= movers <= 7, 1 <= survivors < waiters <= 7
  claim Table.of_sides(movers, waiters).reaches(Table.of_sides(movers, survivors))
}

// Slices are numbered through all of the tables, in order.
pub type SliceId = Size

// Where a position's entry is kept.
pub data Address { slice: SliceId, offset: Size }

pub type Plan {
  pub readonly board: Board,
  pub readonly tables: List<Table>,
  pub readonly slices_per_table: SliceCount,
}
  claim every at, table in @tables {
    every before in 0..at { @tables[before] != table }
  }

// Plans every table with up to this many pieces, smallest first.
pub fn Plan.new(size: BoardSize, pieces: PieceCount, slices_per_table: SliceCount) -> Plan {
  var tables = List<Table>()
  for total in 2..=pieces {
    for weaker in 1..=total / 2 { tables.push(Table { stronger: total - weaker, weaker }) }
  }

  Plan { board: Board.new(size), tables, slices_per_table }
}

pub fn Plan.slice_count(self) -> Size { @tables.size * @slices_per_table }

pub fn Plan.table_of(self, slice: SliceId) -> Table { @tables[slice / @slices_per_table] }

// The place of a slice's table in the plan.
pub spec fn Plan.table_number(self, slice: Int) -> Int {
  opaque

  slice / @slices_per_table
}

// The first slice's table has captures that lead to the second's.
pub spec fn Plan.waits_for(self, slice: Int, other: Int) -> Bool {
  opaque

  @tables.get(slice / @slices_per_table) is some(table)
    and @tables.get(other / @slices_per_table) is some(smaller)
    and table.reaches(smaller)
}

pub fn Plan.first_slice(self, table: Table) -> SliceId {
  (@tables.find(table) else panic("the table isn't in the plan")) * @slices_per_table
}

pub fn Plan.table_size(self, table: Table) -> Size {
  @placements(table) * if table.stronger == table.weaker { 1 } else { 2 }
}

pub fn Plan.position_count(self) -> Size { @tables.sum(table => @table_size(table)) }

// Positions are dealt to a table's slices in turn, like cards, which evens out the work.
pub fn Plan.slice_size(self, slice: SliceId) -> Size {
  (@table_size(@table_of(slice)) - slice % @slices_per_table).ceil_div(@slices_per_table)
}

pub fn Plan.address_of(self, position: Position) -> Address {
  movers = position.mover.count_ones()
  waiters = position.waiter.count_ones()
  table = Table.of_sides(movers, waiters)
  waiter_choices = choose(@board.square_count() - movers, waiters)
  first = if movers < waiters { @placements(table) } else { 0 }
  index = first + rank(position.mover, 0) * waiter_choices + rank(position.waiter, position.mover)
  Address {
    slice: @first_slice(table) + index % @slices_per_table,
    offset: index / @slices_per_table,
  }
}

pub fn Plan.position_at(self, address: Address) -> Position {
  index = address.offset * @slices_per_table + address.slice % @slices_per_table
  @nth_position(@table_of(address.slice), index)
}

// The positions with the stronger side to move come first.
pub fn Plan.nth_position(self, table: Table, index: Size) -> Position {
  require index < @table_size(table)

  placements = @placements(table)
  (movers, waiters) = if index < placements {
    (table.stronger, table.weaker)
  } else {
    (table.weaker, table.stronger)
  }

  squares = @board.square_count()
  waiter_choices = choose(squares - movers, waiters)
  mover = unrank(index % placements / waiter_choices, movers, squares, 0)
  Position { mover, waiter: unrank(index % waiter_choices, waiters, squares, mover) }
}

// The number of ways to set out a table's pieces, for one side to move.
fn Plan.placements(self, table: Table) -> Size {
  squares = @board.square_count()
  choose(squares, table.stronger) * choose(squares - table.stronger, table.weaker)
}

// Numbers a set of squares among the sets of its size that avoid the occupied squares, by the
// combinatorial number system.
fn rank(squares: Squares, occupied: Squares) -> Int {
  var total = 0, seen = 0
  each_square(squares, square => {
    seen += 1
    total += choose(square - (occupied & (only(square) - 1)).count_ones(), seen)
  })

  total
}

fn unrank(number: Int, pieces: Int, square_count: Int, occupied: Squares) -> Squares {
  var squares: Squares = 0, rest = number, unplaced = pieces
  var free_below = square_count - occupied.count_ones()
  for square in reverse 0..square_count {
    if unplaced == 0 { break }
    if has(occupied, square) { continue }
    free_below -= 1
    if choose(free_below, unplaced) <= rest {
      rest -= choose(free_below, unplaced)
      unplaced -= 1
      squares |= only(square)
    }
  }

  squares
}

const binomials = pascals_triangle()

fn choose(n: Int, k: Int) -> Int { binomials[n][k] }

// It has a row for up to 50 squares, and a column for up to 7 pieces.
fn pascals_triangle() -> [[Int; 8]; 51] {
  var rows = [[1, 0, 0, 0, 0, 0, 0, 0]; 51]
  for n in 1..rows.size {
    for k in 1..8 { rows[n][k] = rows[n - 1][k - 1] + rows[n - 1][k] }
  }

  rows
}
