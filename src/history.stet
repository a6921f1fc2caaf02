// The part of the ledger that says how far each slice has come, whoever had it at the time. Like
// the rest of the ledger, it exists only for the proofs.
part history_lemmas

import ./library { Page }
import ./outcome { Outcome, Plies }
import ./plan { Address, Plan, SliceId }
import ./rounds { Report, is_quiet }
import ./slice { Batch, BatchId, Finding, Slice, findings_about, has_counted }
import ./solver { Parcel }

pub spec data Trail {
  // The slice as it stands, or as it stood when its draws were declared.
  latest: Slice? = none,

  // The slice as it began each round, with all that it had to announce still queued.
  rounds: List<Slice> = [],

  // Every parcel that it has been packed in.
  parcels: List<Parcel> = [],
  is_finished: Bool = false,
}

// Nothing has been taken back.
pub spec fn Trail.follows(self, earlier: Trail) -> Bool {
  if earlier.is_finished { return identical(self, earlier) }
  earlier.rounds.is_prefix_of(@rounds)
    and earlier.parcels.is_prefix_of(@parcels)
    and if earlier.latest is some(before) { @latest is some(after) and after.follows(before) }
}

pub spec fn Trail.is_sound(self, plan: Plan, id: Int) -> Bool {
  slice = @latest else return @rounds.is_empty() and @parcels.is_empty()
  slice.id == id
    and @rounds.size == slice.round + 1
    and (every round, begun in @rounds {
      begun.id == id
        and begun.round == round
        and begun.has_just_announced(plan)
        and identical(begun.crownings, slice.crownings)
    })
    and slice.is_idle == @rounds[slice.round].is_idle
    and (every batch in slice.outbox { @rounds[slice.round].outbox.has(batch) })
    and @missed_no_round(slice)
    and @has_one_parcel_a_round(slice)
}

// No two parcels are from the same round, and a slice that's free to go has none from this one.
pub spec fn Trail.has_one_parcel_a_round(self, slice: Slice) -> Bool {
  every one in @parcels {
    one.slice.round <= slice.round
      and (one.slice.round < slice.round or not slice.is_free_to_go)
      and every other in @parcels { one.slice.round != other.slice.round or one == other }
  }
}

// Each result was there by the round for announcing it, if that round has begun.
pub spec fn Trail.missed_no_round(self, slice: Slice) -> Bool {
  every offset, cell in slice.cell_list() {
    if cell.outcome is some(:win(plies) | :loss(plies)) and @rounds.get(plies) is some(begun) {
      offset < begun.cell_list().size and begun.cell_list()[offset].outcome == cell.outcome
    }
  }
}

pub spec fn Trail.is_written_on(self, page: Page) -> Bool {
  @is_finished and @latest is some(slice) and slice.is_written_on(page)
}

pub spec data History { plan: Plan, trails: List<Trail> }

pub spec fn History.first(plan: Plan) -> History {
  History {
    plan,
    trails: range_list(0, plan.tables.size * plan.slices_per_table).map(_ => Trail {}),
  }
}

pub spec fn History.follows(self, earlier: History) -> Bool {
  opaque

  identical(@plan, earlier.plan)
    and @trails.size == earlier.trails.size
    and every id in 0..@trails.size { @trails[id].follows(earlier.trails[id]) }
}

pub proof fn follows_itself(history: History) {
  about history.follows(history)
  claim history.follows(history)
}

pub proof fn changes_add_up(first: History, second: History, third: History) {
  require second.follows(first), third.follows(second)

  about second.follows(first), third.follows(second)
  claim third.follows(first)
}

// Every slice of every table that this slice's crownings or captures reach is finished.
pub spec fn History.may_start(self, id: Int) -> Bool {
  opaque

  every other, trail in @trails { trail.is_finished or not @plan.waits_for(id, other) }
}

// The slice that the batch is for has counted every finding in it.
pub spec fn History.has_counted(self, batch: Batch) -> Bool {
  opaque

  @trails.get(batch.id.to) is some(trail)
    and trail.latest is some(slice)
    and has_counted(slice.cell_list(), batch.findings.value)
}

pub spec fn History.round_of(self, id: Int, round: Int) -> Slice? {
  trail = @trails.get(id) else return none
  trail.rounds.get(round)
}

pub spec fn History.has_sent(self, batch: Batch) -> Bool {
  opaque

  @round_of(batch.id.from, batch.id.round) is some(begun) and begun.outbox.has(batch)
}

pub spec fn History.has_counted_one(self, to: SliceId, finding: Finding) -> Bool {
  @trails.get(to) is some(trail)
    and trail.latest is some(slice)
    and finding.offset < slice.cell_list().size
    and slice.cell_list()[finding.offset].has_counted(finding.step)
}

// An acknowledgment is true if the batch that it names has been counted.
pub spec fn History.may_acknowledge(self, id: BatchId) -> Bool {
  opaque

  @round_of(id.from, id.round) is some(begun)
    and every batch in begun.outbox { batch.id != id or @has_counted(batch) }
}

// All that the slice announced in this round has been counted.
pub spec fn History.has_settled(self, id: Int, round: Int) -> Bool {
  opaque

  @round_of(id, round) is some(begun) and every batch in begun.outbox { @has_counted(batch) }
}

pub spec fn History.bears_out(self, id: Int, latest: Report?) -> Bool {
  opaque

  report = latest else return true
  @has_settled(id, report.round)
    and @round_of(id, report.round) is some(begun)
    and begun.is_idle == report.is_idle
}

pub spec fn History.has_page(self, id: SliceId, page: Page) -> Bool {
  @trails.get(id) is some(trail) and trail.is_written_on(page)
}

// In this round, all that the table's slices announced has been counted.
pub spec fn History.is_over(self, table: Int, round: Int) -> Bool {
  opaque

  every id in 0..@trails.size {
    if @plan.table_number(id) == table { @has_settled(id, round) }
  }
}

// Some slice of the table began this round with something to tell.
pub spec fn History.was_busy(self, table: Int, round: Int) -> Bool {
  opaque

  any id in 0..@trails.size {
    @plan.table_number(id) == table and @round_of(id, round) is some(begun) and not begun.is_idle
  }
}

// Every slice of the table began this round with nothing to tell.
pub spec fn History.was_quiet(self, table: Int, round: Int) -> Bool {
  opaque

  every id in 0..@trails.size {
    if @plan.table_number(id) == table { @round_of(id, round) is some(begun) and begun.is_idle }
  }
}

// The slice has nothing left to do, and all that it ever announced has been counted.
pub spec fn History.has_ended(self, id: Int) -> Bool {
  @trails.get(id) is some(trail)
    and trail.latest is some(slice)
    and slice.outbox.is_empty()
    and slice.has_nothing_to_tell()
    and every begun in trail.rounds {
      every batch in begun.outbox { @has_counted(batch) }
    }
}

// The slice had good reason for each change that it has gone through.
pub spec fn History.justifies(self, id: Int, trail: Trail) -> Bool {
  slice = trail.latest else return true
  begun = trail.rounds.last() else return false
  table = @plan.table_number(id)
  @may_start(id)
    and (every batch in begun.outbox { slice.outbox.has(batch) or @has_counted(batch) })
    and (every round in 0..Int(slice.round) { @is_over(table, round) and @was_busy(table, round) })
    and (slice.cell_list() == begun.cell_list() or @was_busy(table, slice.round))
    and (not trail.is_finished or @was_quiet(table, slice.round))
}

pub spec fn History.is_sound(self) -> Bool {
  opaque

  @trails.size == @plan.tables.size * @plan.slices_per_table
    and every id, trail in @trails { trail.is_sound(@plan, id) and @justifies(id, trail) }
}

pub spec fn History.has_latest(self, slice: Slice) -> Bool {
  @trails.get(slice.id) is some(trail)
    and not trail.is_finished
    and trail.latest is some(latest)
    and identical(latest, slice)
}

// Records a slice's new state, and its round if that's new.
pub spec fn History.with_slice(self, slice: Slice) -> History {
  trail = @trails.get(slice.id) else return self
  rounds = if slice.round < trail.rounds.size { trail.rounds } else { trail.rounds + [slice] }
  History {
    ..self,
    trails: @trails.with_item_at(slice.id, Trail { ..trail, latest: slice, rounds }),
  }
}

pub spec fn History.with_parcel(self, parcel: Parcel) -> History {
  trail = @trails.get(parcel.slice.id) else return self
  packed = Trail { ..trail, latest: parcel.slice, parcels: trail.parcels + [parcel] }
  History { ..self, trails: @trails.with_item_at(parcel.slice.id, packed) }
}

pub spec fn History.with_draws(self, id: SliceId) -> History {
  trail = @trails.get(id) else return self
  History { ..self, trails: @trails.with_item_at(id, Trail { ..trail, is_finished: true }) }
}
