import ./expected { expect_outcomes, model_outcomes }

test "a computer that holds every slice solves the tables alone" {
  plan = Plan(4, 5, each(1, 3))
  var solver = Solver(plan, 0, 1)
  while not solver.library.is_complete() { solver.work(plan) }
  expect_outcomes(plan, solver.library, model_outcomes(4, 5))
}

test "a computer that hears from nobody declares no draw and starts no larger table" {
  plan = Plan(4, 3, 2)
  var solver = Solver(plan, 0, 2)
  for _ in 0..50 { solver.work(plan) }
  expect solver.holdings[0] is :working(slice) and slice.round == 0
  expect solver.holdings[2] is :unstarted
}
