import ./solver { Solver }

test "any one wrong entry is found" {
  plan = Plan(4, 2, 1)
  var solver = Solver(plan, 0, 1)
  while not solver.library.is_complete() { solver.work(plan) }
  expect find_mistake(plan, solver.library) is none

  page = solver.library.page(0) else panic("the library is complete")
  for offset, right in page.value {
    for wrong in [Outcome.draw, :win(1), :win(3), :loss(0), :loss(2)] {
      if wrong == right { continue }
      var outcomes = copy page.value, damaged = Library(plan)
      outcomes[offset] = wrong
      damaged.add(0, Frozen.of(outcomes))
      expect find_mistake(plan, damaged) is not none
    }
  }
}
