// The rules in NOTES.md that are about all the computers together. Each is proved of every Cluster,
// so it holds after every tick of every run, whatever the faults.
import ./bulletin { NodeId }
import ./cluster { Cluster }
import ./plan { SliceId }
import ./solver { Holding, Solver }

// Each tick is claimed to be later than the one before, so it's later than all of them.
pub proof fn time_goes_forward(first: Cluster, second: Cluster, third: Cluster) {
  require second.is_later_than(first), third.is_later_than(second)
  claim third.is_later_than(first)
}

// Rule 3. A move that one computer has counted and saved stays counted, whichever has the slice
// later. So by Cell.count's claims, no finding can count it again.
pub proof fn no_move_is_counted_twice(
  earlier: Cluster,
  later: Cluster,
  id: SliceId,
  one: NodeId,
  other: NodeId,
) {
  require later.is_later_than(earlier), id < earlier.job.plan.slice_count()
  require one < earlier.machines.size, other < later.machines.size
  claim if earlier.machines[one].disk.holdings[id] is :working(before) {
    match later.machines[other].disk.holdings[id] {
      :working(after) => after.follows(before)
      :unstarted => false
      :nothing | :leaving(_) => true
    }
  }
}

// Rule 5. Once any computer has started a slice, each slice that its captures reach is finished.
pub proof fn no_table_starts_early(cluster: Cluster, id: SliceId, smaller: SliceId, node: NodeId) {
  require id < cluster.job.plan.slice_count(), smaller < cluster.job.plan.slice_count()
  require cluster.job.plan.table_of(id).reaches(cluster.job.plan.table_of(smaller))
  require node < cluster.machines.size
  require cluster.machines[node].disk.holdings[id] is :working(_)
    or cluster.machines[node].disk.library.has(id)
  claim any machine in cluster.machines { machine.disk.library.has(smaller) }

  prove cluster.job.plan.waits_for(id, smaller)

  owners = cluster.ledger.entries[smaller].owners
  prove cluster.machines[owners[owners.size - 1]].disk.library.has(smaller)
}

// So it makes no difference whose tables are printed.
pub proof fn all_copies_agree(cluster: Cluster, id: SliceId, one: NodeId, other: NodeId) {
  require id < cluster.job.plan.slice_count()
  require one < cluster.machines.size, other < cluster.machines.size
  claim if cluster.machines[one].disk.library.pages[id] is some(page)
      and cluster.machines[other].disk.library.pages[id] is some(another) {
    page.value == another.value
  }
}

// Rule 6. At most one computer works on a slice or waits to start it, and none does once it's
// finished anywhere.
pub proof fn no_slice_has_two_owners(cluster: Cluster, id: SliceId, one: NodeId, other: NodeId) {
  require id < cluster.job.plan.slice_count()
  require one < cluster.machines.size, other < cluster.machines.size
  require cluster.machines[one].disk.holdings[id] is :unstarted | :working(_)
  claim one == other or cluster.machines[other].disk.holdings[id] is :nothing | :leaving(_)
  claim not cluster.machines[other].disk.library.has(id)
}

// Rule 6. Some disk has each slice: unstarted, in work, finished, or packed for a computer that
// exists and won't refuse it.
pub proof fn no_slice_is_lost(cluster: Cluster, id: SliceId) {
  require id < cluster.job.plan.slice_count()
  claim any machine in cluster.machines {
    match machine.disk.holdings[id] {
      :unstarted | :working(_) => true
      :nothing => machine.disk.library.has(id)
      :leaving(parcel) => parcel.slice.id == id
        and cluster.machines.get(parcel.notice.owner) is some(taker)
        and not taker.disk.has_arrived(parcel)
    }
  }

  owners = cluster.ledger.entries[id].owners
  prove cluster.ledger.entries[id].is_kept_by(cluster.machines[owners[owners.size - 1]].disk.me)
}
