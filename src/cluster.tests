import ./board { Position, Rules }
import ./common { Frequent, Rare }
import ./expected { expect_outcomes }
import ./material { Table }
import ./outcome { Outcome, judge }
import ./referee { Referee, Truth }

// What the model says about each game on 4 by 4, with up to so many pieces.
const simple_3_pieces = Truth(4, 3)
const simple_4_pieces = Truth(4, 4)
const international_2_pieces = Truth(4, 2, :international)
const international_3_pieces = Truth(4, 3, :international)

type Few = Int where 1 <= it <= 5
type Crowd = Int where 1 <= it <= 16

// Far more than a run needs, so that one that's stuck fails.
const max_ticks = 100_000

// Checks the rules after every tick, and every computer's tables at the end.
fn run_refereed(
  plan: Plan,
  truth: Truth,
  conditions: Conditions,
  limit: Int = max_ticks,
) -> Cluster {
  var cluster = Cluster(plan, conditions), referee = Referee()
  finish(edit cluster, edit referee, truth, limit)
  cluster
}

fn finish(edit cluster: Cluster, edit referee: Referee, truth: Truth, limit: Int = max_ticks) {
  while not cluster.is_done() {
    expect cluster.now < limit
    cluster.tick()
    referee.watch(cluster, truth)
  }

  for machine in cluster.machines {
    expect_outcomes(cluster.job.plan, machine.disk.library, truth.outcomes)
  }
}

// Keeps one table and those that it needs, and what the model says about them.
fn narrowed(whole: Plan, truth: Truth, table: Table) -> (Plan, Truth) {
  plan = whole.narrowed_to([table])
  var needed = truth
  needed.outcomes.retain((position, _) => {
    plan.tables.has(whole.table_of(whole.address_of(position).slice))
  })

  (plan, needed)
}

test "the rules hold, and every computer ends with the model's tables, whatever goes wrong" (
  seed: Int,
  nodes: Few,
  slices: Few,
  max_delay: Few,
  loss: Frequent,
  repeats: Frequent,
  crashes: Rare,
  handovers: Frequent,
  choice: Size,
) {
  set_time_limit(120s)
  var (plan, truth) = each(
    (Plan(4, 4, slices), simple_4_pieces),
    (Plan(4, 3, slices, :international), international_3_pieces),
  )
  is_narrowed = each(false, true)
  if is_narrowed {
    (plan, truth) = narrowed(plan, truth, plan.tables[choice % plan.tables.size])
  }

  links = Links { loss, repeats, max_delay }
  _ = run_refereed(plan, truth, Conditions { nodes, seed, links, crashes, handovers })
}

const bad_links = Links { loss: 20, repeats: 50, max_delay: 4 }
const many_faults = Conditions { nodes: 3, links: bad_links, crashes: 4, handovers: 10 }

// The simple game's runs are shorter, so it takes more handovers for any seed to reach these
// counts.
test "the rules hold through longer games, with many faults of every kind" {
  set_time_limit(120s)
  (rules, size, pieces, handovers) = each((Rules.simple, 6, 3, 30), (Rules.international, 4, 4, 10))
  (plan, truth) = (Plan(size, pieces, 5, rules), Truth(size, pieces, rules))
  conditions = Conditions { ..many_faults, seed: each(1..=3), handovers }
  var cluster = Cluster(plan, conditions), referee = Referee()
  finish(edit cluster, edit referee, truth)
  traffic = cluster.network.traffic
  expect min(traffic.lost, traffic.repeated) > 500
  expect min(cluster.crash_count, cluster.handover_count()) > 50
  expect referee.mid_round_handovers(plan, truth) > 50
}

// Over 1,000 seeds, a run had 82 on average and as few as 2. No twenty averaged under 74.
test "with fewer handovers, the simple game's slices still leave in mid-round in every run" {
  set_time_limit(120s)
  (plan, truth) = (Plan(6, 3, 5), Truth(6, 3))
  counts = List.filled_by(20, at => {
    var cluster = Cluster(plan, Conditions { ..many_faults, seed: at + 1 }), referee = Referee()
    finish(edit cluster, edit referee, truth)
    referee.mid_round_handovers(plan, truth)
  })

  expect counts.all(count => count > 0) and counts.sum() / counts.size > 60
}

test "the rules hold while slices wait for room to begin their rounds" {
  set_time_limit(120s)
  (plan, truth) = (Plan(6, 3, 150), Truth(6, 3))
  links = Links { loss: 20, repeats: 50, max_delay: 2 }
  conditions = Conditions { nodes: 2, seed: each(1..=2), links, crashes: 4, handovers: 10 }
  var cluster = Cluster(plan, conditions), referee = Referee(), has_waited = false
  while not has_waited {
    expect not cluster.is_done()
    cluster.tick()
    referee.watch(cluster, truth)

    // Handovers alone wouldn't leave this many of one computer's slices in each of two rounds.
    rounds = cluster.machines[0].disk.holdings.filter_map(holding => {
      if holding is :working(slice) { slice.round } else { none }
    })

    has_waited = 10 < rounds.count(round => round == rounds.min()) < rounds.size - 10
  }

  finish(edit cluster, edit referee, truth)
}

// Counting a crowning in the wrong round, or not at all, would get one of these kinds wrong.
test "those games have each way for a position's crownings to differ from its other steps" {
  truth = Truth(4, 4, :international)
  var pairs = List<(Outcome, Outcome)>()
  for position, successors in truth.successors {
    men = (position.mover & position.men).count_ones()
    crowned = successors.filter(next => (next.waiter & next.men).count_ones() < men)
    others = successors.filter(next => not crowned.has(next))
    if crowned.size > 0 and others.size > 0 {
      pairs.push((best_of(truth, crowned), best_of(truth, others)))
    }
  }

  expect pairs.any(pair => pair is (:win(crowning), :win(other)) and crowning < other)
  expect pairs.any(pair => pair is (:win(crowning), :win(other)) and crowning > other)
  expect pairs.any(pair => pair is (:loss(crowning), :loss(other)) and crowning < other)
  expect pairs.any(pair => pair is (:loss(crowning), :loss(other)) and crowning > other)
  expect pairs.any(pair => pair is (:draw, :loss(_)))
    and pairs.any(pair => pair is (:loss(_), :draw))
  expect pairs.any(pair => pair is (:win(_), :draw)) and pairs.any(pair => pair is (:draw, :win(_)))
}

fn best_of(truth: Truth, successors: [Position]) -> Outcome {
  judge(successors.map(next => truth.outcomes.get(next) else :loss(0))).outcome
}

test "a crash can strike before the save, before the sending, or after both" {
  var seen = Set<(Bool, Bool)>()
  for seed in 0..100 {
    var cluster = Cluster(Plan(4, 2, 1), Conditions { nodes: 2, seed, crashes: 99 })

    // The computer boots in the first tick. In the second it starts its slice and sends its news.
    for _ in 0..2 { cluster.tick() }
    if cluster.machines[0].power is :on { continue }
    has_saved = cluster.machines[0].disk.holdings[0] is :working(_)
    has_sent = cluster.network.in_flight.any((_, mail) => mail.any(envelope => envelope.from == 0))
    seen.add((has_saved, has_sent))
  }

  expect seen == Set.of([(false, false), (true, false), (true, true)])
}

type Ticks = Int where 0 <= it <= 400

// What's already on its way is carried over, and arrives no sooner than it was going to.
fn Cluster.change_weather(edit self, conditions: Conditions) {
  @conditions = conditions
  var network = Network(conditions.links, random.stream(conditions.seed, 0))
  for arrival, envelopes in @network.in_flight {
    for envelope in envelopes { network.send(envelope, arrival - 1) }
  }

  @network = network
}

// The worst faults let next to nothing get done, so they strike in the middle of a run.
test "the rules hold through a storm of any strength, and the job finishes once it's over" (
  seed: Int,
  nodes: Crowd,
  slices: Crowd,
  max_delay: Crowd,
  loss: Percent,
  repeats: Percent,
  crashes: Percent,
  handovers: Percent,
  onset: Ticks,
) {
  set_time_limit(120s)
  (plan, truth) = each(
    (Plan(4, 3, slices), simple_3_pieces),
    (Plan(4, 2, slices, :international), international_2_pieces),
  )
  calm = Conditions { nodes, seed }
  var cluster = Cluster(plan, calm), referee = Referee()
  for tick in 0..onset + 200 {
    if tick == onset {
      cluster.change_weather(Conditions {
        ..calm,
        links: Links { loss, repeats, max_delay },
        crashes,
        handovers,
      })
    }

    cluster.tick()
    referee.watch(cluster, truth)
  }

  cluster.change_weather(calm)
  finish(edit cluster, edit referee, truth)
}

const usual = Conditions {
  nodes: 3,
  links: Links { loss: 10, repeats: 10, max_delay: 2 },
  crashes: 2,
  handovers: 5,
}

test "the rules hold, and the job finishes, with one fault or one size at an extreme" {
  set_time_limit(120s)
  (slices, conditions) = each(
    (3, Conditions { ..usual, handovers: 99 }),
    (3, Conditions { ..usual, links: Links { loss: 90 } }),
    (3, Conditions { ..usual, links: Links { repeats: 99, max_delay: 40 } }),
    (3, Conditions { ..usual, nodes: 40 }),
    // This leaves some slices of the smallest table with no positions.
    (60, usual),
  )

  _ = run_refereed(Plan(4, 3, slices), simple_3_pieces, conditions)
  _ = run_refereed(Plan(4, 2, slices, :international), international_2_pieces, conditions)
}

// Here a run's length is down to luck, so max_ticks is for the average of twenty. Over 6,000 seeds,
// the games averaged 54,000 and 72,000 ticks, the slowest twenty 88,000, and the slowest run
// 193,000.
test "the rules hold, and the job finishes in good time, with 70 percent crashes" {
  set_time_limit(120s)
  (plan, truth) =
    each((Plan(4, 3, 3), simple_3_pieces), (Plan(4, 2, 3, :international), international_2_pieces))
  ticks = List.filled_by(20, at => {
    run_refereed(plan, truth, Conditions { ..usual, seed: at + 1, crashes: 70 }, limit: 250_000).now
  })

  expect ticks.sum() / ticks.size < max_ticks
}

type ShortDelay = Int where 1 <= it <= 300

// A round is a few journeys: a batch, its acknowledgment and a report. A handover at either end
// adds a few more: the parcel, the news that it has arrived, and a wait to send the batch again.
const max_journeys_a_round = 20

test "a round takes only so many journeys, however slow they are and however often slices move" (
  seed: Int,
  nodes: Few,
  slices: Crowd,
  max_delay: ShortDelay,
  repeats: Percent,
  handovers: Percent,
) {
  set_time_limit(120s)
  links = Links { repeats, max_delay }
  var cluster = Cluster(Plan(4, 2, slices), Conditions { nodes, seed, links, handovers })

  // The longest game has three plies, so round 4 is the quiet one. News may also have to wait for
  // its recipient's turn.
  (rounds, journey) = (5, max_delay + nodes)
  while not cluster.is_done() {
    expect cluster.now < rounds * max_journeys_a_round * journey
    cluster.tick()
  }
}
