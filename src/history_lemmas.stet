// Why each change that a slice can go through keeps the history sound.
part of history

// What was true stays true, so it's safe to act on a message that's late or repeated.

pub proof fn stays_counted(earlier: History, later: History, batch: Batch) {
  require later.follows(earlier), earlier.has_counted(batch)

  about later.follows(earlier), earlier.has_counted(batch)
  claim later.has_counted(batch)
}

pub proof fn stays_sent(earlier: History, later: History, batch: Batch) {
  require later.follows(earlier), earlier.has_sent(batch)

  about later.follows(earlier), earlier.has_sent(batch)
  claim later.has_sent(batch)
}

pub proof fn acknowledgment_stays_true(earlier: History, later: History, batch: BatchId) {
  require later.follows(earlier), earlier.may_acknowledge(batch)

  about later.follows(earlier), earlier.may_acknowledge(batch)
  claim later.may_acknowledge(batch)
}

pub proof fn stays_settled(earlier: History, later: History, id: Int, round: Int) {
  require later.follows(earlier), earlier.has_settled(id, round)

  about later.follows(earlier), earlier.has_settled(id, round)
  claim later.has_settled(id, round)
}

pub proof fn report_stays_true(earlier: History, later: History, id: Int, report: Report?) {
  require later.follows(earlier), earlier.bears_out(id, report)

  about later.follows(earlier), earlier.bears_out(id, report)
  claim later.bears_out(id, report)
}

pub proof fn stays_ready(earlier: History, later: History, id: Int) {
  require later.follows(earlier), earlier.may_start(id)

  about later.follows(earlier), earlier.may_start(id)
  claim later.may_start(id)
}

pub proof fn stays_over(earlier: History, later: History, table: Int, round: Int) {
  require later.follows(earlier), earlier.is_over(table, round)

  about later.follows(earlier), earlier.is_over(table, round)
  claim later.is_over(table, round)
}

pub proof fn stays_busy(earlier: History, later: History, table: Int, round: Int) {
  require later.follows(earlier), earlier.was_busy(table, round)

  about later.follows(earlier), earlier.was_busy(table, round)
  claim later.was_busy(table, round)
}

pub proof fn stays_quiet(earlier: History, later: History, table: Int, round: Int) {
  require later.follows(earlier), earlier.was_quiet(table, round)

  about later.follows(earlier), earlier.was_quiet(table, round)
  claim later.was_quiet(table, round)
}

// So a change only has to be justified for the slice that goes through it.
proof fn change_one(earlier: History, later: History, id: Int) {
  require earlier.is_sound(),
    0 <= id < earlier.trails.size,
    later.trails.size == earlier.trails.size
  require identical(later, History {
    ..earlier,
    trails: earlier.trails.with_item_at(id, later.trails[id]),
  })

  require later.trails[id].follows(earlier.trails[id])
  claim later.follows(earlier)
  claim if later.trails[id].is_sound(later.plan, id) and later.justifies(id, later.trails[id]) {
    later.is_sound()
  }

  prove later.follows(earlier)
  prove every other, trail in earlier.trails { later.justifies(other, trail) }
}

pub proof fn trail_is_sound(history: History, id: Int) {
  require history.is_sound(), 0 <= id < history.trails.size
  claim history.trails[id].is_sound(history.plan, id) and history.justifies(id, history.trails[id])
}

pub spec fn History.leads_to(self, later: History) -> Bool {
  later.is_sound() and later.follows(self)
}

// Each change to a slice has a lemma, which requires what makes that change safe.

pub proof fn starting(history: History, slice: Slice) {
  require history.is_sound(), history.may_start(slice.id)
  require history.trails.get(slice.id) is some(trail)
    and trail.latest is none
    and not trail.is_finished
  require slice.round == 0, slice.has_just_announced(history.plan)
  claim history.leads_to(history.with_slice(slice))

  change_one(history, history.with_slice(slice), slice.id)
}

// A batch that has news is never from a round that its receiver has left.
proof fn news_is_timely(history: History, slice: Slice, batch: Batch) {
  require history.is_sound(),
    history.has_latest(slice),
    history.has_sent(batch),
    batch.id.to == slice.id
  require not has_counted(slice.cell_list(), batch.findings.value)
  claim every finding in batch.findings.value {
    finding.reply.plies() is some(plies) and plies >= slice.round
  }

  claim history.was_busy(history.plan.table_number(slice.id), slice.round)

  // The receiver leaves a round only once it's over.
  prove not history.is_over(history.plan.table_number(slice.id), batch.id.round)
}

pub proof fn counting(history: History, before: Slice, after: Slice, batch: Batch) {
  require history.is_sound(),
    history.has_latest(before),
    history.has_sent(batch),
    batch.id.to == before.id
  require after.has_only_counted(batch.findings.value, before)
  claim history.leads_to(history.with_slice(after))
  claim history.with_slice(after).may_acknowledge(batch.id)

  trail_is_sound(history, before.id)
  change_one(history, history.with_slice(after), before.id)
  prove history.with_slice(after).has_counted(batch)
  if not has_counted(before.cell_list(), batch.findings.value) {
    news_is_timely(history, before, batch)
  }
}

pub proof fn acknowledging(history: History, before: Slice, after: Slice, batch: BatchId) {
  require history.is_sound(), history.has_latest(before), history.may_acknowledge(batch)
  require after.has_only_dropped(batch, before)
  claim history.leads_to(history.with_slice(after))

  trail_is_sound(history, before.id)
  change_one(history, history.with_slice(after), before.id)
}

pub proof fn packing(history: History, slice: Slice, parcel: Parcel) {
  require history.is_sound(), history.has_latest(slice), parcel.slice.is_packed_from(slice)
  claim history.leads_to(history.with_parcel(parcel))

  trail_is_sound(history, slice.id)
  change_one(history, history.with_parcel(parcel), slice.id)
}

pub proof fn reporting(history: History, slice: Slice) {
  require history.is_sound(), history.has_latest(slice), slice.outbox.is_empty()
  claim history.bears_out(slice.id, Report { round: slice.round, is_idle: slice.is_idle })
}

// These are a true report from each of the table's slices, and from no other.
pub spec fn History.are_reports_of(self, table: Int, reports: [Report?]) -> Bool {
  (every id in 0..@trails.size {
    if @plan.table_number(id) == table {
      any report in reports { @bears_out(id, report) }
    }
  })
    and every report in reports {
      any id in 0..@trails.size { @plan.table_number(id) == table and @bears_out(id, report) }
    }
}

// A slice that has gone further has seen that this round was over, and busy.
pub proof fn reading_reports(history: History, table: Int, reports: [Report?], round: Plies) {
  require history.is_sound(), history.are_reports_of(table, reports)
  require every heard in reports { heard is some(last) and last.round >= round }
  claim history.is_over(table, round)
  claim if is_quiet(reports, round) {
    history.was_quiet(table, round)
  } else {
    history.was_busy(table, round)
  }
}

pub proof fn going_on(history: History, before: Slice, after: Slice) {
  require history.is_sound(), history.has_latest(before)
  require after.id == before.id,
    after.round == before.round + 1,
    identical(after.cells, before.cells),
    identical(after.crownings, before.crownings)
  require after.has_just_announced(history.plan)
  require history.is_over(history.plan.table_number(before.id), before.round)
  require history.was_busy(history.plan.table_number(before.id), before.round)
  claim history.leads_to(history.with_slice(after))

  trail_is_sound(history, before.id)
  change_one(history, history.with_slice(after), before.id)
}

pub proof fn finishing(history: History, slice: Slice) {
  require history.is_sound(), history.has_latest(slice)
  require history.was_quiet(history.plan.table_number(slice.id), slice.round)
  claim history.leads_to(history.with_draws(slice.id))

  trail_is_sound(history, slice.id)
  change_one(history, history.with_draws(slice.id), slice.id)
}

// Once a slice has declared its draws, no slice of its table has anything left to do.
pub proof fn draws_end_the_table(history: History, finished: Int, id: Int) {
  require history.is_sound(), 0 <= finished < history.trails.size, 0 <= id < history.trails.size
  require history.trails[finished].is_finished, history.trails[finished].latest is not none
  require history.plan.table_number(id) == history.plan.table_number(finished)
  claim history.has_ended(id)

  table = history.plan.table_number(id)
  last = history.trails[finished].rounds.size - 1

  // Draws are declared only in a round in which every slice was idle.
  prove not history.was_busy(table, last)

  // A slice leaves a round only if it was busy, so every slice is still in this one.
  prove history.trails[id].rounds.size == last + 1
  prove every round in 0..last { history.has_settled(id, round) }
}

// A result was queued in the round for its length, and every round's queue has been counted.
pub proof fn every_result_was_told(history: History, decided: Address, reply: Outcome) {
  require history.is_sound(), history.has_ended(decided.slice)
  require history.trails[decided.slice].latest is some(slice)
    and decided.offset < slice.cell_list().size
    and slice.cell_list()[decided.offset].outcome == reply
  claim if findings_about(history.plan, decided, reply) returns news {
    every (to, finding) in news { history.has_counted_one(to, finding) }
  }

  trail_is_sound(history, decided.slice)
  if reply is :win(plies) | :loss(plies) {
    begun = history.trails[decided.slice].rounds[plies]
    prove begun.has_queued(history.plan, decided, reply)
  }
}

// So was each crowning that leads to a win or a loss.
pub proof fn every_crowning_was_told(history: History, slice: Slice, crowning: Finding) {
  require history.is_sound(), history.has_ended(slice.id)
  require history.trails[slice.id].latest is some(latest) and identical(latest, slice)
  require slice.crownings.value.has(crowning), crowning.reply is not :draw
  claim history.has_counted_one(slice.id, crowning)

  if crowning.reply is :win(plies) | :loss(plies) {
    begun = history.trails[slice.id].rounds[plies]
    prove any batch in begun.outbox {
      batch.id.to == slice.id and batch.findings.value.has(crowning)
    }
  }
}
