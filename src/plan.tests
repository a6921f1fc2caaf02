import ./expected { position_of }
import ./model { Grid }

expect Plan(6, 4, 1).tables.map(table => table.name()) == ["1v1", "2v1", "3v1", "2v2"]

fn positions_in(plan: Plan, slice: SliceId) -> List<Position> {
  List.filled_by(plan.slice_size(slice), offset => plan.position_at(Address { slice, offset }))
}

test "the slices hold every position exactly once" {
  // With 60 slices, the smallest table leaves some of them empty.
  (size, pieces, slices) = each((4, 8, 1), (4, 3, 60), (5, 4, 7))
  plan = Plan(size, pieces, slices)
  var listed = List<Position>()
  for slice in 0..plan.slice_count() {
    for offset, position in positions_in(plan, slice) {
      expect plan.address_of(position) == Address { slice, offset }
      listed.push(position)
    }
  }

  setups = Grid(size).setups(pieces)
  expect listed.size == setups.size and plan.position_count() == setups.size
  expect Set.of(listed) == Set.of(setups.map(position_of))
}

test "an address leads to a position and back, in tables of any size" (
  size: BoardSize,
  slices: SliceCount,
  slice_choice: Size,
  offset_choice: Size,
) {
  plan = Plan(size, 8, slices)
  slice = slice_choice % plan.slice_count()
  if plan.slice_size(slice) == 0 { return }
  for offset in [offset_choice % plan.slice_size(slice), plan.slice_size(slice) - 1] {
    address = Address { slice, offset }
    expect plan.address_of(plan.position_at(address)) == address
  }
}

test "a step stays in its table, and a capture leads to one that the table reaches" {
  plan = Plan(5, 5, 1)
  for slice, table in plan.tables {
    for position in positions_in(plan, slice) {
      for move in plan.board.moves(position) {
        next = plan.board.after(position, move)
        if next.mover == 0 { continue }
        next_table = plan.table_of(plan.address_of(next).slice)
        expect if move.taken == 0 { next_table == table } else { table.reaches(next_table) }
      }
    }
  }
}
