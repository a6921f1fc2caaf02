// The rules in NOTES.md that are about all the computers together. Each is proved of every Cluster,
// so it holds after every tick of every run, whatever the faults.
import ./bulletin { NodeId }
import ./cluster { Cluster }
import ./history
import ./library { Page }
import ./node { Envelope }
import ./outcome { Outcome }
import ./plan { Address, SliceId }
import ./slice { Batch, Finding, Slice, findings_about }
import ./solver { Holding, Parcel, Solver }

// Each tick is claimed to be later than the one before, so it's later than all of them.
pub proof fn time_goes_forward(first: Cluster, second: Cluster, third: Cluster) {
  require second.is_later_than(first), third.is_later_than(second)
  claim third.is_later_than(first)
}

// What a disk has of a slice, if it's in work there, or packed and not yet adopted.
spec fn live_copy(cluster: Cluster, id: SliceId, node: NodeId) -> Slice? {
  machine = cluster.machines.get(node) else return none
  match machine.disk.holdings.get(id) {
    some(:working(slice)) => slice
    some(:leaving(parcel)) if is_awaited(cluster, parcel) => parcel.slice
    else => none
  }
}

// The computer that it's packed for exists, and won't refuse it.
spec fn is_awaited(cluster: Cluster, parcel: Parcel) -> Bool {
  cluster.machines.get(parcel.notice.owner) is some(taker)
    and taker.disk.has_arrived(parcel) returns _
    and not taker.disk.has_arrived(parcel)
}

spec fn has_results_of(page: Page, slice: Slice) -> Bool {
  every at, cell in slice.cell_list() { cell.outcome is none or page.value.get(at) == cell.outcome }
}

// Rule 3. A move that one computer has counted and saved stays counted, whichever has the slice
// later. So by Cell.count's claims, no finding can count it again. A result that has been saved
// is also the one on every copy of the finished page.
pub proof fn no_move_is_counted_twice(
  earlier: Cluster,
  later: Cluster,
  id: SliceId,
  one: NodeId,
  other: NodeId,
) {
  require later.is_later_than(earlier), id < earlier.job.plan.slice_count()
  require one < earlier.machines.size, other < later.machines.size
  claim if live_copy(earlier, id, one) is some(before) {
    disk = later.machines[other].disk
    disk.holdings[id] is not :unstarted
      and (if live_copy(later, id, other) is some(after) { after.follows(before) })
      and if disk.library.pages[id] is some(page) { has_results_of(page, before) }
  }
}

// Some computer has a finished slice of this one's table, so draws have been declared in it.
spec fn has_draws_beside(cluster: Cluster, id: SliceId) -> Bool {
  any machine in cluster.machines {
    any other, page in machine.disk.library.pages {
      page is not none and cluster.job.plan.table_number(other) == cluster.job.plan.table_number(id)
    }
  }
}

// Rule 4. Once draws are declared in a table, each of its slices has started, has nothing queued,
// and holds no result or crowning that it has yet to announce. That goes for one that's changing
// hands too.
pub proof fn no_finding_is_queued_at_a_draw(cluster: Cluster, id: SliceId, node: NodeId) {
  require id < cluster.job.plan.slice_count(), node < cluster.machines.size
  require has_draws_beside(cluster, id)
  claim match cluster.machines[node].disk.holdings[id] {
    :nothing => true
    :unstarted => false
    :working(slice) => slice.outbox.is_empty() and slice.has_nothing_to_tell()
    :leaving(parcel) => cluster.machines.get(parcel.notice.owner) is some(taker)
        and taker.disk.has_arrived(parcel)
      or (parcel.slice.outbox.is_empty() and parcel.slice.has_nothing_to_tell())
  }

  table_has_ended(cluster, id)
}

// Rule 4. Once draws are declared in a table, any batch for it that's still on the network is a
// repeat, whose findings were all counted and saved before.
pub proof fn no_finding_is_in_flight_at_a_draw(cluster: Cluster, envelope: Envelope, batch: Batch) {
  require cluster.network.carries(envelope),
    envelope.message is :findings(carried) and identical(carried, batch)
  require has_draws_beside(cluster, batch.id.to)
  claim cluster.ledger.history.has_counted(batch)
  claim every machine in cluster.machines {
    if machine.disk.holdings[batch.id.to] is :working(_) { machine.disk.has_counted(batch) }
  }

  prove cluster.ledger.history.has_sent(batch)

  history.trail_is_sound(cluster.ledger.history, batch.id.from)
  prove cluster.job.plan.table_number(batch.id.from) == cluster.job.plan.table_number(batch.id.to)
  table_has_ended(cluster, batch.id.from)
}

// The harm that rule 4 guards against. For each win or loss on a finished page, every position one
// step before it has been told, unless that was already decided.
pub proof fn no_draw_misses_a_finding(
  cluster: Cluster,
  node: NodeId,
  decided: Address,
  reply: Outcome,
) {
  require node < cluster.machines.size, reply is not :draw
  require cluster.machines[node].disk.library.pages.get(decided.slice) is some(some(page))
    and page.value.get(decided.offset) == reply
  claim if findings_about(cluster.job.plan, decided, reply) returns news {
    every (to, finding) in news { cluster.ledger.history.has_counted_one(to, finding) }
  }

  table_has_ended(cluster, decided.slice)
  history.every_result_was_told(cluster.ledger.history, decided, reply)
}

// The same harm, for the steps that leave the table. Each crowning that a slice has ever held is
// counted before its table's draws, unless it leads to a draw or its position was decided already.
pub proof fn no_draw_misses_a_crowning(
  earlier: Cluster,
  later: Cluster,
  id: SliceId,
  node: NodeId,
  crowning: Finding,
) {
  require later.is_later_than(earlier),
    id < earlier.job.plan.slice_count(),
    has_draws_beside(later, id)
  require live_copy(earlier, id, node) is some(slice) and slice.crownings.value.has(crowning)
  require crowning.reply is not :draw
  claim later.ledger.history.has_counted_one(id, crowning)

  table_has_ended(later, id)
  history.trail_is_sound(later.ledger.history, id)
  if later.ledger.history.trails[id].latest is some(latest) {
    history.every_crowning_was_told(later.ledger.history, latest, crowning)
  }
}

proof fn table_has_ended(cluster: Cluster, id: SliceId) {
  require id < cluster.ledger.entries.size, has_draws_beside(cluster, id)
  claim cluster.ledger.history.has_ended(id)

  prove every other, trail in cluster.ledger.history.trails {
    if trail.is_finished
        and trail.latest is not none
        and cluster.job.plan.table_number(other) == cluster.job.plan.table_number(id) {
      cluster.ledger.history.has_ended(id)
    }
  } by {
    history.draws_end_the_table(cluster.ledger.history, other, id)
  }
}

// Rule 5. Once any computer has started a slice, each slice that its crownings or captures reach
// is finished.
pub proof fn no_table_starts_early(cluster: Cluster, id: SliceId, reached: SliceId, node: NodeId) {
  require id < cluster.job.plan.slice_count(), reached < cluster.job.plan.slice_count()
  require cluster.job.plan.table_of(id).reaches(cluster.job.plan.table_of(reached))
  require node < cluster.machines.size
  require cluster.machines[node].disk.holdings[id] is :working(_)
    or cluster.machines[node].disk.library.has(id)
  claim any machine in cluster.machines { machine.disk.library.has(reached) }

  prove cluster.job.plan.waits_for(id, reached)

  owners = cluster.ledger.entries[reached].owners
  prove cluster.machines[owners[owners.size - 1]].disk.library.has(reached)
}

// So it makes no difference whose tables are printed.
pub proof fn all_copies_agree(cluster: Cluster, id: SliceId, one: NodeId, other: NodeId) {
  require id < cluster.job.plan.slice_count()
  require one < cluster.machines.size, other < cluster.machines.size
  claim if cluster.machines[one].disk.library.pages[id] is some(page)
      and cluster.machines[other].disk.library.pages[id] is some(another) {
    page.value == another.value
  }
}

// Rule 6. At most one computer works on a slice or waits to start it, and none does once it's
// finished anywhere.
pub proof fn no_slice_has_two_owners(cluster: Cluster, id: SliceId, one: NodeId, other: NodeId) {
  require id < cluster.job.plan.slice_count()
  require one < cluster.machines.size, other < cluster.machines.size
  require cluster.machines[one].disk.holdings[id] is :unstarted | :working(_)
  claim one == other or cluster.machines[other].disk.holdings[id] is :nothing | :leaving(_)
  claim not cluster.machines[other].disk.library.has(id)
}

// Rule 6. Some disk has each slice: unstarted, in work, finished, or packed for a computer that
// exists and won't refuse it.
pub proof fn no_slice_is_lost(cluster: Cluster, id: SliceId) {
  require id < cluster.job.plan.slice_count()
  claim any machine in cluster.machines {
    match machine.disk.holdings[id] {
      :unstarted | :working(_) => true
      :nothing => machine.disk.library.has(id)
      :leaving(parcel) => parcel.slice.id == id and is_awaited(cluster, parcel)
    }
  }

  owners = cluster.ledger.entries[id].owners
  prove cluster.ledger.entries[id].is_kept_by(cluster.machines[owners[owners.size - 1]].disk.me)
}

// A slice changes hands only by a parcel that's saved on this disk, and that its taker awaits.
spec fn is_handing_over(cluster: Cluster, node: NodeId, parcel: Parcel) -> Bool {
  cluster.machines.get(node) is some(machine)
    and machine.disk.holdings.get(parcel.slice.id) is some(:leaving(saved))
    and identical(saved, parcel)
    and is_awaited(cluster, parcel)
}

// Rule 7. Whenever a slice is seen changing hands in some round, it's the same handover: the same
// parcel, with the same number, for the same computer.
pub proof fn no_slice_changes_hands_twice_in_a_round(
  earlier: Cluster,
  later: Cluster,
  one: NodeId,
  other: NodeId,
  first: Parcel,
  second: Parcel,
) {
  require later.is_later_than(earlier)
  require is_handing_over(earlier, one, first), is_handing_over(later, other, second)
  require first.slice.id == second.slice.id, first.slice.round == second.slice.round
  claim first == second

  prove earlier.ledger.history.trails[first.slice.id].parcels.has(first)
  prove later.ledger.history.trails[first.slice.id].parcels.has(first)
  prove later.ledger.history.trails[first.slice.id].parcels.has(second)

  history.trail_is_sound(later.ledger.history, first.slice.id)
}
