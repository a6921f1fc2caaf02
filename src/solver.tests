import ./expected { expect_outcomes, model_outcomes }
import ./plan { Address }

test "a computer that holds every slice solves the tables alone" {
  plan = Plan(4, 5, each(1, 3))
  var solver = Solver(plan, 0, 1)
  while not solver.library.is_complete() { solver.work(plan) }
  expect_outcomes(plan, solver.library, model_outcomes(4, 5))
}

test "a computer that hears from nobody declares no draw and starts no larger table" {
  plan = Plan(4, 3, 2)
  var solver = Solver(plan, 0, 2)
  for _ in 0..50 { solver.work(plan) }
  expect solver.holdings[0] is :working(slice) and slice.round == 0
  expect solver.holdings[2] is :unstarted
}

fn parcel_from(edit solver: Solver, to: NodeId) -> Parcel {
  solver.hand_over(0, to)
  :leaving(parcel) = solver.holdings[0] else panic("the slice isn't leaving")
  parcel
}

fn is_half_counted(plan: Plan, slice: Slice) -> Bool {
  slice.cells.value.size().any_below(offset => {
    cell = slice.cells.value.cell_at(offset)
    steps = plan.board.legal_steps(plan.position_at(Address { slice: slice.id, offset }))
    cell.outcome is none and 0 < cell.unresolved_count() < steps.count()
  })
}

test "a slice moves with its half-completed counts, and its new owner finishes it" {
  plan = Plan(4, 2, 1)
  var giver = Solver(plan, 0, 2), taker = Solver(plan, 1, 2)
  while not (giver.holdings[0] is :working(slice) and is_half_counted(plan, slice)) {
    expect not giver.library.is_complete()
    giver.work(plan)
  }

  :working(before) = copy giver.holdings[0] else panic("the slice isn't in work")
  taker.adopt(parcel_from(edit giver, 1))
  expect taker.holdings[0] == :working(before.packed())
  expect taker.holdings[0] is :working(after) and after.cells == before.cells

  // The giver does no more, and keeps its copy until it hears that the slice has arrived.
  for _ in 0..20 { giver.work(plan) }
  expect giver.holdings[0] is :leaving(_) and not giver.library.is_complete()
  giver.hear(taker.bulletin)
  expect giver.holdings[0] is :nothing

  while not taker.library.is_complete() { taker.work(plan) }
  expect_outcomes(plan, taker.library, model_outcomes(4, 2))
}

test "a repeated parcel is refused, wherever the slice has gone since" {
  plan = Plan(4, 2, 1)
  var first = Solver(plan, 0, 2), second = Solver(plan, 1, 2)
  first.work(plan)
  outward = parcel_from(edit first, 1)
  second.adopt(outward)
  second.work(plan)
  worked_on = second.holdings[0]
  second.adopt(outward)
  expect second.holdings[0] == worked_on

  // It comes back before the first computer has heard that it arrived.
  first.adopt(parcel_from(edit second, 0))
  expect worked_on is :working(slice) and first.holdings[0] == :working(slice.packed())
  second.hear(first.bulletin)
  second.adopt(outward)
  expect second.holdings[0] is :nothing
}

test "a slice that has changed hands is free to go again only in its next round" {
  plan = Plan(4, 2, 1)
  var giver = Solver(plan, 0, 2), taker = Solver(plan, 1, 2)
  giver.work(plan)
  expect giver.slices_free_to_go() == [0]
  parcel = parcel_from(edit giver, 1)
  taker.adopt(parcel)
  expect giver.slices_free_to_go().is_empty() and taker.slices_free_to_go().is_empty()

  taker.work(plan)
  expect taker.holdings[0] is :working(slice) and slice.round == parcel.slice.round + 1

  // A repeat of the last round's parcel doesn't use up this round's handover.
  taker.adopt(parcel)
  expect taker.slices_free_to_go() == [0]
}
