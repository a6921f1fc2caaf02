// The rules in NOTES.md that are about all the computers together. Each is proved of every Cluster,
// so it holds after every tick of every run, whatever the faults.
import ./bulletin { NodeId }
import ./cluster { Cluster }
import ./plan { SliceId }
import ./solver { Holding, Solver }

// Rule 6. At most one computer works on a slice or waits to start it, and none does once it's
// finished anywhere.
pub proof fn no_slice_has_two_owners(cluster: Cluster, id: SliceId, one: NodeId, other: NodeId) {
  require id < cluster.job.plan.slice_count()
  require one < cluster.machines.size, other < cluster.machines.size
  require cluster.machines[one].disk.holdings[id] is :unstarted | :working(_)
  claim one == other or cluster.machines[other].disk.holdings[id] is :nothing | :leaving(_)
  claim not cluster.machines[other].disk.library.has(id)
}

// Rule 6. Some disk has each slice: unstarted, in work, finished, or packed for a computer that
// exists and won't refuse it.
pub proof fn no_slice_is_lost(cluster: Cluster, id: SliceId) {
  require id < cluster.job.plan.slice_count()
  claim any machine in cluster.machines {
    match machine.disk.holdings[id] {
      :unstarted | :working(_) => true
      :nothing => machine.disk.library.has(id)
      :leaving(parcel) => parcel.slice.id == id
        and cluster.machines.get(parcel.notice.owner) is some(taker)
        and not taker.disk.has_arrived(parcel)
    }
  }

  owners = cluster.ledger.entries[id].owners
  prove cluster.ledger.entries[id].is_kept_by(cluster.machines[owners[owners.size - 1]].disk.me)
}
