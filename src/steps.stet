// Why each step that a slice can take keeps the history sound.
part of history

// What was true stays true, so it's safe to act on a message that's late or repeated.

pub proof fn stays_counted(earlier: History, later: History, batch: Batch) {
  require later.follows(earlier), earlier.has_counted(batch)

  about later.follows(earlier), earlier.has_counted(batch)
  claim later.has_counted(batch)
}

pub proof fn stays_sent(earlier: History, later: History, batch: Batch) {
  require later.follows(earlier), earlier.has_sent(batch)

  about later.follows(earlier), earlier.has_sent(batch)
  claim later.has_sent(batch)
}

pub proof fn acknowledgment_stays_true(earlier: History, later: History, batch: BatchId) {
  require later.follows(earlier), earlier.may_acknowledge(batch)

  about later.follows(earlier), earlier.may_acknowledge(batch)
  claim later.may_acknowledge(batch)
}

pub proof fn stays_settled(earlier: History, later: History, id: Int, round: Int) {
  require later.follows(earlier), earlier.has_settled(id, round)

  about later.follows(earlier), earlier.has_settled(id, round)
  claim later.has_settled(id, round)
}

pub proof fn report_stays_true(earlier: History, later: History, id: Int, report: Report?) {
  require later.follows(earlier), earlier.bears_out(id, report)

  about later.follows(earlier), earlier.bears_out(id, report)
  claim later.bears_out(id, report)
}

pub proof fn stays_ready(earlier: History, later: History, id: Int) {
  require later.follows(earlier), earlier.may_start(id)

  about later.follows(earlier), earlier.may_start(id)
  claim later.may_start(id)
}

// So a step only has to be justified for the slice that takes it.
proof fn change_one(earlier: History, later: History, id: Int) {
  require earlier.is_sound(),
    0 <= id < earlier.trails.size,
    later.trails.size == earlier.trails.size
  require identical(later, History {
    ..earlier,
    trails: earlier.trails.with_item_at(id, later.trails[id]),
  })

  require later.trails[id].follows(earlier.trails[id])
  claim later.follows(earlier)
  claim if later.trails[id].is_sound(id) and later.justifies(id, later.trails[id]) {
    later.is_sound()
  }

  prove later.follows(earlier)
  prove every other, trail in earlier.trails { later.justifies(other, trail) }
}

pub proof fn trail_is_sound(history: History, id: Int) {
  require history.is_sound(), 0 <= id < history.trails.size
  claim history.trails[id].is_sound(id) and history.justifies(id, history.trails[id])
}

pub spec fn History.leads_to(self, later: History) -> Bool {
  later.is_sound() and later.follows(self)
}

pub proof fn starting(history: History, slice: Slice) {
  require history.is_sound(), history.may_start(slice.id)
  require history.trails.get(slice.id) is some(trail)
    and trail.latest is none
    and not trail.is_finished
  require slice.round == 0, slice.has_just_announced()
  claim history.leads_to(history.with_slice(slice))

  trail_is_sound(history, slice.id)
  change_one(history, history.with_slice(slice), slice.id)
}

pub proof fn counting(history: History, before: Slice, after: Slice, batch: Batch) {
  require history.is_sound(),
    history.has_latest(before),
    history.has_sent(batch),
    batch.id.to == before.id
  require after.has_only_counted(batch.findings.value, before)
  claim history.leads_to(history.with_slice(after))
  claim history.with_slice(after).may_acknowledge(batch.id)

  trail_is_sound(history, before.id)
  change_one(history, history.with_slice(after), before.id)
  prove history.with_slice(after).has_counted(batch)
}

pub proof fn acknowledging(history: History, before: Slice, after: Slice, batch: BatchId) {
  require history.is_sound(), history.has_latest(before), history.may_acknowledge(batch)
  require after.has_only_dropped(batch, before)
  claim history.leads_to(history.with_slice(after))

  trail_is_sound(history, before.id)
  change_one(history, history.with_slice(after), before.id)
}

pub proof fn queue_was_sent(history: History, slice: Slice) {
  require history.is_sound(), history.has_latest(slice)
  claim every batch in slice.outbox { history.has_sent(batch) }

  trail_is_sound(history, slice.id)
}

pub proof fn reporting(history: History, slice: Slice) {
  require history.is_sound(), history.has_latest(slice), slice.outbox.is_empty()
  claim history.bears_out(slice.id, Report { round: slice.round, is_idle: slice.is_idle })

  trail_is_sound(history, slice.id)
}

pub proof fn going_on(history: History, before: Slice, after: Slice) {
  require history.is_sound(), history.has_latest(before)
  require after.id == before.id,
    after.round == before.round + 1,
    identical(after.cells, before.cells)
  require after.has_just_announced()
  claim history.leads_to(history.with_slice(after))

  trail_is_sound(history, before.id)
  change_one(history, history.with_slice(after), before.id)
}

pub proof fn finishing(history: History, slice: Slice) {
  require history.is_sound(), history.has_latest(slice)
  claim history.leads_to(history.with_draws(slice.id))

  trail_is_sound(history, slice.id)
  change_one(history, history.with_draws(slice.id), slice.id)
}
