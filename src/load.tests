// What a run holds at once, beyond its tables. These tests count things, so they give the same
// answer on any machine. slow/memory.sh measures the bytes.
import sim
import ./board { Rules }
import ./cluster { Cluster, Conditions }
import ./common { Common, Rare }
import ./network { Delay, Links }
import ./plan { Plan }

const usual = Conditions {
  nodes: 4,
  links: Links { loss: 10, repeats: 10, max_delay: 4 },
  crashes: 1,
  handovers: 2,
}

// Flying kings have many steps, so each round has many findings for each position.
fn three_kings(slices: Int) -> Plan {
  whole = Plan(6, 4, slices, :international)
  whole.narrowed_to(whole.tables_named(["KKKvK"]))
}

fn batches_queued(cluster: Cluster) -> Int {
  cluster.machines.sum(machine => {
    machine.disk.holdings.sum(holding => match holding {
      :working(slice) => slice.outbox.size
      :leaving(parcel) => parcel.slice.outbox.size
      :nothing | :unstarted => 0
    })
  })
}

test "three kings against one in 300 slices queue far fewer batches than they have positions" {
  plan = three_kings(300)
  var cluster = Cluster(plan, usual)
  while not cluster.is_done() {
    cluster.tick()
    expect batches_queued(cluster) < plan.position_count() / 5
  }
}

type UpToFour = Int where 1 <= it <= 4
type Slices = Int where 1 <= it <= 400

// A club plans by the two numbers that the limits count. A batch takes as much memory as ten or
// twenty positions, so there mustn't be one for each position, or for each pair of slices.
test "the queues grow only with the positions and with the slices to keep track of" (
  seed: Int,
  nodes: UpToFour,
  slices: Slices,
  max_delay: UpToFour,
  loss: Common,
  repeats: Common,
  crashes: Rare,
  handovers: Common,
) {
  set_time_limit(120s)
  plan = each(three_kings(slices), Plan(6, 4, slices))
  room = plan.position_count() / 16 + nodes * (plan.slice_count() + 300)
  links = Links { loss, repeats, max_delay }
  var cluster = Cluster(plan, Conditions { nodes, seed, links, crashes, handovers })
  while not cluster.is_done() {
    cluster.tick()
    expect batches_queued(cluster) <= room
  }
}

// Counts a bulletin by its notices, since each takes about as much memory as another message.
fn load_in_flight(cluster: Cluster) -> Int {
  var load = 0
  for _, envelopes in cluster.network.in_flight {
    for envelope in envelopes {
      load += if envelope.message is :gossip(bulletin) { bulletin.notices.size } else { 1 }
    }
  }

  load
}

// Counting is slow, so it's done only a few times in each journey.
fn expect_load_within(limit: Int, plan: Plan, conditions: Conditions) {
  var cluster = Cluster(plan, conditions)
  while not cluster.is_done() {
    cluster.tick()
    if cluster.now % conditions.links.max_delay.ceil_div(64) == 0 {
      expect load_in_flight(cluster) <= limit
    }
  }
}

test "the slowest network stays nearly empty, with many slices or many computers" {
  set_time_limit(120s)
  (slices, nodes) = each((1000, 4), (8, 100))
  links = Links { ..usual.links, max_delay: 65_535 }
  expect_load_within(1_000_000, Plan(4, 2, slices), Conditions { ..usual, nodes, links })
}

// The limit has no delay in it, as --max-delay counts toward neither of the command's limits.
test "the network holds only so much, however slow it is and whatever goes wrong" (
  seed: Int,
  nodes: UpToFour,
  slices: Slices,
  max_delay: Delay,
  loss: Common,
  repeats: Common,
  crashes: Rare,
  handovers: Rare,
) {
  set_time_limit(120s)
  plan = Plan(4, 2, slices, each(Rules.all))
  links = Links { loss, repeats, max_delay }
  expect_load_within(1_500_000, plan, Conditions { nodes, seed, links, crashes, handovers })
}

type LongDelay = Int where 1 <= it <= 5000

// Copying or listing slices is where a computer's time goes, and both allocate. A slow network has
// far more ticks than the last test lets it have messages, so this allows nothing for a tick.
test "a run's work goes by its messages and handovers, however many ticks it waits" (
  seed: Int,
  nodes: UpToFour,
  slices: Slices,
  max_delay: LongDelay,
  loss: Common,
  crashes: Rare,
  handovers: Common,
) {
  set_time_limit(120s)
  plan = Plan(4, 2, slices, each(Rules.all))
  links = Links { loss, max_delay }
  var cluster = Cluster(plan, Conditions { nodes: nodes + 1, seed, links, crashes, handovers })
  var bytes = 0
  while not cluster.is_done() {
    bytes += sim.bytes_allocated(() => for _ in 0..max_delay { cluster.tick() })
    events = cluster.network.traffic.sent + cluster.handover_count()
    expect bytes <= 1_000_000 + events * (2000 + 100 * plan.slice_count())
  }
}
