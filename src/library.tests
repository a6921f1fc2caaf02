test "a table isn't ready until the tables that its crownings reach are here" {
  plan = Plan(4, 2, 1, :international)
  var library = Library(plan)
  for id in 0..3 {
    // The tables are KvK, KvM and MvM.
    expect plan.tables.count(table => library.is_ready_for(plan, table)) == id + 1
    library.add(id, Frozen.of([]))
  }
}

test "a table isn't ready while one slice of a table that it reaches is missing" {
  plan = Plan(4, 3, 2)
  var library = Library(plan)
  library.add(0, Frozen.of([]))
  expect not library.is_ready_for(plan, plan.tables[1])
  library.add(1, Frozen.of([]))
  expect library.is_ready_for(plan, plan.tables[1])
}
