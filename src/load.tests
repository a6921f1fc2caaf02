// What a run holds at once, beyond its tables. These tests count things, so they give the same
// answer on any machine. slow/memory.sh measures the bytes.
import ./cluster { Cluster, Conditions }
import ./network { Links }
import ./plan { Plan }

const usual = Conditions {
  nodes: 4,
  links: Links { loss: 10, repeats: 10, max_delay: 4 },
  crashes: 1,
  handovers: 2,
}

// Flying kings have many steps, so each round has many findings for each position.
fn three_kings(size: Int, slices: Int) -> Plan {
  whole = Plan(size, 4, slices, :international)
  whole.narrowed_to(whole.tables_named(["KKKvK"]))
}

fn batches_queued(cluster: Cluster) -> Int {
  cluster.machines.sum(machine => {
    machine.disk.holdings.sum(holding => match holding {
      :working(slice) => slice.outbox.size
      :leaving(parcel) => parcel.slice.outbox.size
      :nothing | :unstarted => 0
    })
  })
}

test "three kings against one in 300 slices queue far fewer batches than they have positions" {
  plan = three_kings(6, 300)
  var cluster = Cluster(plan, usual)
  while not cluster.is_done() {
    cluster.tick()
    expect batches_queued(cluster) < plan.position_count() / 5
  }
}
