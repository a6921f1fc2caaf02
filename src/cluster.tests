import ./expected { expect_outcomes }
import ./referee { Referee, Truth }

const tiny_game = Truth(4, 4)

// Far more than any of these runs needs, so that one that's stuck fails.
const max_ticks = 100_000

// Checks the rules after every tick, and every computer's tables at the end.
fn run_refereed(plan: Plan, truth: Truth, conditions: Conditions) -> Cluster {
  var cluster = Cluster(plan, conditions), referee = Referee()
  while not cluster.is_done() {
    expect cluster.now < max_ticks
    cluster.tick()
    referee.watch(cluster, truth)
  }

  for machine in cluster.machines { expect_outcomes(plan, machine.disk.library, truth.outcomes) }
  cluster
}

type Few = Int where 1 <= it <= 5
type Rare = Int where 0 <= it <= 10
type Chance = Int where 0 <= it <= 60

test "the rules hold, and every computer ends with the model's tables, whatever goes wrong" (
  seed: Int,
  nodes: Few,
  slices: Few,
  max_delay: Few,
  loss: Chance,
  repeats: Chance,
  crashes: Rare,
  handovers: Rare,
) {
  set_time_limit(120s)
  links = Links { loss, repeats, max_delay }
  conditions = Conditions { nodes, seed, links, crashes, handovers }
  _ = run_refereed(Plan(4, 4, slices), tiny_game, conditions)
}

test "the rules hold through longer games, with many faults of every kind" {
  set_time_limit(120s)
  links = Links { loss: 20, repeats: 50, max_delay: 4 }
  conditions = Conditions { nodes: 3, seed: each(1..=3), links, crashes: 4, handovers: 10 }
  cluster = run_refereed(Plan(6, 3, 5), Truth(6, 3), conditions)
  traffic = cluster.network.traffic
  expect min(traffic.lost, traffic.repeated) > 500
  expect min(cluster.crash_count, cluster.handover_count()) > 50
}
