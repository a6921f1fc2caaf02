import ./common { positions_in }
import ./expected { grid_for, position_of }

fn names(pieces: PieceCount, rules: Rules) -> Text {
  Plan(6, pieces, 1, rules).tables.map(table => table.name(rules)).join(" ")
}

expect names(4, :simple) == "1v1 2v1 3v1 2v2"
expect names(3, :international) == "KvK KvM MvM KKvK KKvM KMvK KMvM MMvK MMvM"
expect names(4, :international).ends_with("MMMvM KKvKK KKvKM KKvMM KMvKM KMvMM MMvMM")

test "jobs have as many positions as the owner counted" {
  expect Plan(10, 4, 1, :international).position_count() == 42_786_345
  expect Plan(10, 5, 1, :international).position_count() == 1_613_387_095
}

test "each position is in the table that the model names" {
  plan = Plan(4, 5, 1, :international)
  for setup in grid_for(4, :international).setups(5) {
    table = plan.table_of(plan.address_of(position_of(setup)).slice)
    expect table.name(:international) == setup.table_name()
  }
}

test "the slices hold every position exactly once" {
  // With 60 slices, the smallest table leaves some of them empty.
  (rules, size, pieces, slices) = each(
    (Rules.simple, 4, 8, 1),
    (Rules.simple, 4, 3, 60),
    (Rules.simple, 5, 4, 7),
    (Rules.international, 4, 8, 3),
    (Rules.international, 5, 3, 100),
  )
  plan = Plan(size, pieces, slices, rules)
  var listed = List<Position>()
  for slice in 0..plan.slice_count() {
    for offset, position in positions_in(plan, slice) {
      expect plan.address_of(position) == Address { slice, offset }
      listed.push(position)
    }
  }

  setups = grid_for(size, rules).setups(pieces)
  expect listed.size == setups.size and plan.position_count() == setups.size
  expect Set.of(listed) == Set.of(setups.map(position_of))
}

test "an address leads to a position and back, in tables of any size" (
  size: BoardSize,
  slices: SliceCount,
  slice_choice: Size,
  offset_choice: Size,
) {
  plan = Plan(size, 8, slices, each(Rules.all))
  slice = slice_choice % plan.slice_count()
  if plan.slice_size(slice) == 0 { return }
  for offset in [offset_choice % plan.slice_size(slice), plan.slice_size(slice) - 1] {
    address = Address { slice, offset }
    expect plan.address_of(plan.position_at(address)) == address
  }
}

test "a step stays in its table, and a crowning or a capture leads to one that it reaches" {
  plan = each(Plan(5, 5, 1), Plan(4, 6, 1, :international))
  for slice, table in plan.tables {
    for position in positions_in(plan, slice) {
      for move in plan.board.moves(position) {
        next = plan.board.after(position, move)
        if next.mover == 0 { continue }
        next_table = plan.table_of(plan.address_of(next).slice)
        stays = move.taken == 0 and not plan.board.crowns(position, move)
        expect if stays { next_table == table } else { table.reaches(next_table) }
      }
    }
  }
}

fn names_needed_by(name: Str, plan: Plan) -> Text {
  rules = plan.board.rules
  narrowed = plan.narrowed_to(plan.tables.filter(table => table.name(rules) == name))
  narrowed.tables.map(table => table.name(rules)).join(" ")
}

test "a narrowed plan has the wanted table and what that reaches, in the usual order" {
  (simple, international) = (Plan(6, 8, 1), Plan(6, 8, 1, :international))
  expect names_needed_by("1v1", simple) == "1v1"
  expect names_needed_by("2v2", simple) == "1v1 2v1 2v2"
  expect names_needed_by("3v2", simple) == "1v1 2v1 3v1 2v2 3v2"
  expect names_needed_by("KKKKvK", international) == "KvK KKvK KKKvK KKKKvK"
  expect names_needed_by("MvM", international) == "KvK KvM MvM"

  // Taking the king leaves the other side the stronger.
  expect names_needed_by("KMvK", international) == "KvK KvM KKvK KMvK"
}

test "no move leads out of a narrowed plan" {
  whole = each(Plan(4, 6, 1), Plan(4, 4, 1, :international))
  plan = whole.narrowed_to([whole.tables[each(0..whole.tables.size)]])
  for slice in 0..plan.slice_count() {
    for position in positions_in(plan, slice) {
      for move in plan.board.moves(position) {
        next = plan.board.after(position, move)
        expect next.mover == 0 or plan.tables.has(whole.table_of(whole.address_of(next).slice))
      }
    }
  }
}
