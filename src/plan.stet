// The layout of the job, which every computer knows beforehand: what tables there are, how their
// positions are numbered, and how each is cut into slices.
import ./board { Board, BoardSize, Position, Rules }
import ./material { Side, Table }
import ./numbering

// Each side needs a piece, and eight fill the smallest board.
pub type PieceCount = Int where 2 <= it <= 8
pub type SliceCount = Int where 1 <= it <= 65_535

// Slices are numbered through all of the tables, in order.
pub type SliceId = Size

// Where a position's entry is kept.
pub data Address { slice: SliceId, offset: Size }

pub type Plan {
  pub readonly board: Board,
  pub readonly tables: List<Table>,
  pub readonly slices_per_table: SliceCount,
}
  claim every at, table in @tables {
    every before in 0..at { @tables[before] != table }
  }

// Plans every table with up to this many pieces, smallest first, and then with most kings first.
pub fn Plan.new(
  size: BoardSize,
  pieces: PieceCount,
  slices_per_table: SliceCount,
  rules: Rules = :simple,
) -> Plan {
  var tables = List<Table>()
  for total in 2..=pieces {
    for fewer in 1..=total / 2 {
      for one in sides_with(total - fewer, rules) {
        // Two sides with as many pieces come up both ways round.
        for other in sides_with(fewer, rules) { tables.push_unique(Table.of_sides(one, other)) }
      }
    }
  }

  Plan { board: Board.new(size, rules), tables, slices_per_table }
}

fn sides_with(pieces: Int, rules: Rules) -> List<Side> {
  match rules {
    :simple => [Side { kings: pieces }]
    :international => List.filled_by(pieces + 1, men => Side { kings: pieces - men, men })
  }
}

pub data UnknownTable { name: Text }

// Returns each of the named tables once, in the plan's order.
pub fn Plan.tables_named(self, names: [Str]) -> List<Table> {
  claim succeeds == every name in names {
    any table in @tables { table.name(@board.rules) == name }
  }

  claim if succeeds {
    every table: Table {
      result.has(table)
        == (@tables.has(table) and any name in names { table.name(@board.rules) == name })
    }
  }

  for name in names {
    if not @tables.any(table => table.name(@board.rules) == name) { fail UnknownTable { name } }
  }

  @tables.filter(table => names.any(name => table.name(@board.rules) == name))
}

// Keeps the wanted tables, and those that they can't be solved without.
pub fn Plan.narrowed_to(self, wanted: [Table]) -> Plan {
  claim identical(result.board, @board) and result.slices_per_table == @slices_per_table
  claim every table: Table {
    result.tables.has(table)
      == (@tables.has(table) and (wanted.has(table) or any goal in wanted { goal.reaches(table) }))
  }

  // No table that's kept is left without one that it has to wait for.
  claim every kept in result.tables {
    every other in @tables {
      if kept.reaches(other) { result.tables.has(other) }
    }
  }

  tables = @tables.filter(table => wanted.any(goal => goal == table or goal.reaches(table)))
  Plan { ..self, tables }
}

pub fn Plan.slice_count(self) -> Size { @tables.size * @slices_per_table }

pub fn Plan.table_of(self, slice: SliceId) -> Table { @tables[slice / @slices_per_table] }

// The place of a slice's table in the plan.
pub spec fn Plan.table_number(self, slice: Int) -> Int {
  opaque

  slice / @slices_per_table
}

// The first slice's table has crownings or captures that lead to the second's.
pub spec fn Plan.waits_for(self, slice: Int, other: Int) -> Bool {
  opaque

  @tables.get(slice / @slices_per_table) is some(table)
    and @tables.get(other / @slices_per_table) is some(reached)
    and table.reaches(reached)
}

// The slices of the nth table, as the first and the one after the last.
pub fn Plan.slice_range(self, number: Size) -> (SliceId, SliceId) {
  first = number * @slices_per_table
  (first, first + @slices_per_table)
}

pub fn Plan.first_slice(self, table: Table) -> SliceId {
  (@tables.find(table) else panic("the table isn't in the plan")) * @slices_per_table
}

pub fn Plan.table_size(self, table: Table) -> Size {
  @placements(table) * if table.stronger == table.weaker { 1 } else { 2 }
}

pub fn Plan.position_count(self) -> Size { @tables.sum(table => @table_size(table)) }

// Positions are dealt to a table's slices in turn, like cards, which evens out the work.
pub fn Plan.slice_size(self, slice: SliceId) -> Size {
  (@table_size(@table_of(slice)) - slice % @slices_per_table).ceil_div(@slices_per_table)
}

pub fn Plan.address_of(self, position: Position) -> Address {
  (mover, waiter) = (Side.of(position, position.mover), Side.of(position, position.waiter))
  table = Table.of_sides(mover, waiter)
  first = if waiter.is_stronger_than(mover) { @placements(table) } else { 0 }
  index = first + numbering.number_of(@board, position, mover, waiter)
  Address {
    slice: @first_slice(table) + index % @slices_per_table,
    offset: index / @slices_per_table,
  }
}

pub fn Plan.position_at(self, address: Address) -> Position {
  index = address.offset * @slices_per_table + address.slice % @slices_per_table
  @nth_position(@table_of(address.slice), index)
}

// The positions with the stronger side to move come first.
pub fn Plan.nth_position(self, table: Table, index: Size) -> Position {
  require index < @table_size(table)

  placements = @placements(table)
  if index < placements {
    numbering.position(@board, table.stronger, table.weaker, index)
  } else {
    numbering.position(@board, table.weaker, table.stronger, index - placements)
  }
}

// The number of ways to set out a table's pieces, which is the same whichever side is to move.
fn Plan.placements(self, table: Table) -> Size {
  numbering.count(@board, table.stronger, table.weaker)
}
