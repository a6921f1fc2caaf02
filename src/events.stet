// Describes what happened to a computer in one tick, from its power and its disk. Work that a crash
// undid was never saved, so it doesn't appear.
import ./cluster { Machine }
import ./plan { Plan, SliceId }
import ./slice { Slice }
import ./solver { Solver }

// Returns a phrase for each thing that the computer has done since it was `seen`, such as "boots",
// and brings `seen` up to date.
pub fn since(plan: Plan, edit seen: Machine, machine: Machine) -> List<Text> {
  var events = List<Text>()

  // On a slow network most ticks save nothing, and so cost nothing here.
  if machine.last_saved != seen.last_saved {
    for id in 0..plan.slice_count() {
      events.append(slice_events(plan, id, seen.disk, machine.disk))
    }

    (seen.disk, seen.last_saved) = (machine.disk, machine.last_saved)
  }

  match (replace(edit seen.power, machine.power) is :on, machine.power is :on) {
    (false, true) => events.push("boots")
    (true, false) => events.push("crashes")
    else => {}
  }

  events
}

fn slice_events(plan: Plan, id: SliceId, before: Solver, after: Solver) -> List<Text> {
  (earlier, notice) = (before.bulletin.notices[id], after.bulletin.notices[id])
  if notice.owner != after.me or earlier.is_finished or after.holdings[id] is :unstarted {
    return []
  }

  var events = List<Text>()
  name = "{plan.table_of(id).name(plan.board.rules)}/{id % plan.slices_per_table}"
  if before.holdings[id] is :unstarted { events.push("starts {name}") }

  has_adopted = notice.handovers > earlier.handovers
  if has_adopted { events.push("takes over {name}") }
  if after.holdings[id] is :leaving(parcel) {
    if has_adopted or before.holdings[id] is not :leaving(_) {
      events.push("hands {name} to node {parcel.notice.owner} {progress(parcel.slice)}")
    }
  }

  if notice.is_finished { events.push("declares the draws of {name}") }
  events
}

fn progress(slice: Slice) -> Text {
  var unresolved = 0
  for at, outcome in slice.cells.outcomes {
    if outcome is none {
      unresolved += slice.cells.value.cell_at(at).unresolved_count()
    }
  }

  queued = slice.outbox.sum(batch => batch.findings.size)
  "in round {slice.round} (unresolved moves: {unresolved}, queued findings: {queued})"
}
