import ./board { Rules }
import ./expected { expect_outcomes, model_outcomes }
import ./material { Table }
import ./rounds { next_step }

// Solves a table with no network between its slices, and delivers every batch twice.
fn solve_in_lockstep(plan: Plan, table: Table, edit library: Library) {
  first = plan.first_slice(table)
  expect library.is_ready_for(plan, table)
  var slices = List.filled_by(plan.slices_per_table, at => Slice.start(plan, first + at, library))
  loop {
    batches = slices.flat_map(slice => slice.outbox)
    for batch in batches + batches {
      slices[batch.id.to - first].count(batch.findings.value)
      slices[batch.id.from - first].acknowledge(batch.id)
    }

    reports = slices.map(slice => slice.report())
    if next_step(reports, slices[0].round) is :declare_draws {
      for slice in slices { library.add(slice.id, slice.declare_draws(plan, reports)) }
      return
    }

    for edit slice in slices { slice.begin_next_round(plan) }
  }
}

test "slices that work backward agree with the model, which works forward" {
  (rules, size, pieces, slices) = each(
    (Rules.simple, 4, 8, 3),
    (Rules.simple, 5, 4, 1),
    (Rules.simple, 6, 3, 5),
    (Rules.international, 4, 5, 3),
    (Rules.international, 5, 4, 1),
    (Rules.international, 6, 3, 5),
  )
  plan = Plan(size, pieces, slices, rules)
  var library = Library(plan)
  for table in plan.tables { solve_in_lockstep(plan, table, edit library) }
  expect_outcomes(plan, library, model_outcomes(size, pieces, rules))
}

test "an old acknowledgment doesn't clear a new round's batch" {
  plan = Plan(4, 2, 1)
  var slice = Slice.start(plan, 0, Library(plan))
  while slice.outbox.is_empty() { slice.begin_next_round(plan) }
  id = slice.outbox[0].id
  slice.acknowledge(BatchId { ..id, round: id.round - 1 })
  expect slice.report() is none
  slice.acknowledge(id)
  expect slice.report() is not none
}
