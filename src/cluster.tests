import ./expected { expect_outcomes, model_outcomes }

const small_outcomes = model_outcomes(4, 4)

// Far more than any of these runs needs, so that one that's stuck fails.
const max_ticks = 100_000

fn run(plan: Plan, conditions: Conditions) -> Cluster {
  var cluster = Cluster(plan, conditions)
  while not cluster.is_done() {
    expect cluster.now < max_ticks
    cluster.tick()
  }

  cluster
}

type Few = Int where 1 <= it <= 5
type Rare = Int where 0 <= it <= 10
type Chance = Int where 0 <= it <= 60

test "every computer ends with the model's tables, whatever goes wrong" (
  seed: Int,
  nodes: Few,
  slices: Few,
  max_delay: Few,
  loss: Chance,
  repeats: Chance,
  crashes: Rare,
  handovers: Rare,
) {
  plan = Plan(4, 4, slices)
  links = Links { loss, repeats, max_delay }
  cluster = run(plan, Conditions { nodes, seed, links, crashes, handovers })
  for machine in cluster.machines { expect_outcomes(plan, machine.disk.library, small_outcomes) }
}
