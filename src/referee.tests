// Watches a simulation from outside, where it sees every disk and every message at once, as no
// computer can. After each tick it checks the rules in NOTES.md that are about the run.
import ./board { Position, Rules }
import ./cluster { Cluster }
import ./common { positions_in }
import ./expected { grid_for, model_outcomes, position_of }
import ./material { Side, Table }
import ./outcome { Outcome, Plies }
import ./plan { Plan, SliceId }
import ./slice { Batch, Finding, Slice }
import ./solver { Parcel }

// What the model says about a game.
pub data Truth { outcomes: Map<Position, Outcome>, successors: Map<Position, List<Position>> }

pub fn Truth.new(size: Int, pieces: Int, rules: Rules = :simple) -> Truth {
  grid = grid_for(size, rules)
  successors = Map.of(grid.setups(pieces), setup => {
    (position_of(setup), grid.successors(setup).map(position_of))
  })

  Truth { outcomes: model_outcomes(size, pieces, rules), successors }
}

pub type Referee {
  // The latest saved state of each slice that has started, whoever had it.
  latest: Map<SliceId, Slice> = Map(),

  // The handover, if any, that a slice has had in each of its rounds.
  handovers: Map<(SliceId, Plies), Parcel> = Map(),
}

pub fn Referee.new() -> Referee { Referee {} }

pub fn Referee.watch(edit self, cluster: Cluster, truth: Truth) {
  plan = cluster.job.plan
  for id in 0..plan.slice_count() {
    slice = only_live_copy(cluster, id) else continue
    expect slice.cells.value.size() == plan.slice_size(id)
    match @latest.get(id) {
      none => expect_reached_tables_complete(cluster, truth, slice)
      some(earlier) => if earlier != slice { expect_counted_once(plan, truth, earlier, slice) }
    }

    @latest[id] = slice
  }

  for table in plan.tables {
    if slices_of(plan, table).any(id => is_finished(cluster, id)) {
      @expect_no_finding_left(cluster, table)
    }
  }

  @expect_one_handover_a_round(cluster)
}

// A parcel is saved before it's sent, so each handover is on a disk for at least a tick.
fn Referee.expect_one_handover_a_round(edit self, cluster: Cluster) {
  for machine in cluster.machines {
    for holding in machine.disk.holdings {
      :leaving(parcel) = holding else continue
      first = @handovers.get_or_insert((parcel.slice.id, parcel.slice.round), parcel)
      expect parcel.notice == first.notice
    }
  }
}

// How many times a slice has left with both half-completed counts and queued findings.
pub fn Referee.mid_round_handovers(self, plan: Plan, truth: Truth) -> Int {
  @handovers.count((_, parcel) => {
    not parcel.slice.outbox.is_empty() and is_half_counted(plan, truth, parcel.slice)
  })
}

fn is_half_counted(plan: Plan, truth: Truth, slice: Slice) -> Bool {
  positions = positions_in(plan, slice.id)
  positions.size.any_below(offset => {
    cell = slice.cells.value.cell_at(offset)
    cell.outcome is none and 0 < cell.unresolved_count() < truth.successors[positions[offset]].size
  })
}

fn slices_of(plan: Plan, table: Table) -> List<SliceId> {
  List.filled_by(plan.slices_per_table, at => plan.first_slice(table) + at)
}

fn is_finished(cluster: Cluster, id: SliceId) -> Bool {
  cluster.machines.any(machine => machine.disk.library.has(id))
}

// Expects the slice to be in exactly one place. Returns none if it's unstarted or finished.
fn only_live_copy(cluster: Cluster, id: SliceId) -> Slice? {
  holdings = cluster.machines.map(machine => machine.disk.holdings[id])
  holders = holdings.filter(holding => holding is :unstarted | :working(_))
  if is_finished(cluster, id) {
    expect holders.is_empty()
    return none
  }

  expect holders.size <= 1
  if holders.first() is some(held) {
    return if held is :working(slice) { slice } else { none }
  }

  parcels = holdings.filter_map(holding => if holding is :leaving(parcel) { parcel } else { none })
  newest = parcels.max_by(parcel => parcel.notice.handovers) else panic("slice {id} is lost")
  newest.slice
}

fn expect_reached_tables_complete(cluster: Cluster, truth: Truth, started: Slice) {
  plan = cluster.job.plan
  for position in positions_in(plan, started.id) {
    for next in truth.successors[position] {
      if next.mover == 0 { continue }
      reached = Table.of_sides(Side.of(next, next.mover), Side.of(next, next.waiter))
      if reached == plan.table_of(started.id) { continue }
      expect slices_of(plan, reached).all(id => is_finished(cluster, id))
    }
  }
}

fn expect_counted_once(plan: Plan, truth: Truth, earlier: Slice, slice: Slice) {
  for offset, position in positions_in(plan, slice.id) {
    (before, cell) = (earlier.cells.value.cell_at(offset), slice.cells.value.cell_at(offset))
    if cell == before { continue }

    // A step that came back could be counted again.
    expect before.outcome is none and cell.unresolved.is_within(before.unresolved)
    if cell.outcome is some(outcome) {
      expect outcome == truth.outcomes[position]
    } else {
      // One step that was counted twice would leave too few for those that are never refuted.
      unrefuted = truth.successors[position].count(next => truth.outcomes[next] is not :win(_))
      expect cell.unresolved_count() >= unrefuted
    }
  }
}

// Nothing is queued, and whatever is still on the network only repeats what has been counted.
fn Referee.expect_no_finding_left(self, cluster: Cluster, table: Table) {
  ids = slices_of(cluster.job.plan, table)
  for id in ids {
    expect @latest.has(id)
    if only_live_copy(cluster, id) is some(slice) { expect slice.outbox.is_empty() }
    expect_counted(
      @latest[id],
      @latest[id].crownings.filter(crowning => crowning.reply is not :draw),
    )
  }

  for batch in batches_in_flight(cluster) {
    if ids.has(batch.id.to) { expect_counted(@latest[batch.id.to], batch.findings.value) }
  }
}

fn expect_counted(slice: Slice, findings: [Finding]) {
  for finding in findings {
    cell = slice.cells.value.cell_at(finding.offset)
    expect cell.outcome is not none or not cell.is_unresolved(finding.step)
  }
}

fn batches_in_flight(cluster: Cluster) -> List<Batch> {
  var batches = List<Batch>()
  for _, envelopes in cluster.network.in_flight {
    for envelope in envelopes {
      if envelope.message is :findings(batch) { batches.push(batch) }
      if envelope.message is :parcel(parcel) { batches.extend(parcel.slice.outbox) }
    }
  }

  batches
}
