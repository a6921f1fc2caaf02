// The simulation: the computers and the network between them, a tick at a time. The computers learn
// of each other only through messages.
import random
import ./bulletin { Bulletin, NodeCount, NodeId }
import ./network { Links, Network, Percent, strikes }
import ./node { Envelope, Job, Node, Tick }
import ./plan { Plan }
import ./solver { Solver }

// The same conditions always give the same run.
pub data Conditions {
  nodes: NodeCount,
  seed: Int = 1,
  links: Links = Links {},
  crashes: Percent = 0,    // for each computer, in each tick
  handovers: Percent = 0,  // likewise
}

const max_downtime = 20

pub type Power = on(Node) | off_until(Tick)
pub data Machine { disk: Solver, power: Power = :off_until(0) }

pub type Cluster {
  pub readonly job: Job,
  conditions: Conditions,
  rng: random.Rng,
  pub readonly machines: List<Machine>,
  pub readonly network: Network,
  pub readonly now: Tick = 0,
  pub readonly crash_count: Int = 0,
}

pub fn Cluster.new(take plan: Plan, conditions: Conditions) -> Cluster {
  Conditions { nodes, seed, links, .. } = conditions
  Cluster {
    conditions,
    rng: random.stream(seed, 1),
    machines: List.filled_by(nodes, me => Machine { disk: Solver(plan, me, nodes) }),
    job: Job { plan, nodes, patience: 2 * links.max_delay },
    network: Network(links, random.stream(seed, 0)),
  }
}

// The job is done when every computer has saved every table.
pub fn Cluster.is_done(self) -> Bool {
  @machines.all(machine => machine.disk.library.is_complete())
}

pub fn Cluster.tick(edit self) {
  @now += 1
  var arrivals = by_recipient(@network.take_arrivals(@now))
  for id in 0..@machines.size {
    match @machines[id].power {
      :on(_) => @run(id, arrivals.swap_remove(id) else [])
      :off_until(restart) => if @now >= restart {
        @machines[id].power = :on(Node.boot(@machines[id].disk))
      }
    }
  }
}

fn by_recipient(take envelopes: List<Envelope>) -> Map<NodeId, List<Envelope>> {
  var piles = Map<NodeId, List<Envelope>>()
  for envelope in take envelopes { piles.get_or_insert(envelope.to, []).push(envelope) }
  piles
}

// Half of the crashes strike before the save, and undo all that the computer has heard and done in
// this tick. The others strike after it, partway through sending.
fn Cluster.run(edit self, id: NodeId, inbox: [Envelope]) {
  edit machine = @machines[id]
  :on(node) = edit machine.power else panic("the computer is off")
  for envelope in inbox { node.receive(envelope) }
  node.work(@job)
  if strikes(@conditions.handovers, edit @rng) { hand_over_any(edit node, @job.nodes, edit @rng) }

  is_crashing = strikes(@conditions.crashes, edit @rng)
  if not is_crashing or strikes(50, edit @rng) {
    var mail = node.save_and_send(@job, edit machine.disk, @now)
    if is_crashing { mail.truncate(@rng.between(0, mail.size)) }
    for envelope in take mail { @network.send(envelope, @now) }
  }

  if is_crashing {
    machine.power = :off_until(@now + @rng.between(1, max_downtime))
    @crash_count += 1
  }
}

// The club wants some of its computer back, and picks a slice and another club to take it.
fn hand_over_any(edit node: Node, nodes: NodeCount, edit rng: random.Rng) {
  if nodes == 1 { return }
  slice = rng.choice(node.solver.slices_in_work()) else return
  node.hand_over(slice, (node.solver.me + rng.between(1, nodes - 1)) % nodes)
}

// How many times a slice has changed hands, as far as any computer has saved.
pub fn Cluster.handover_count(self) -> Int {
  var bulletin = Bulletin(@job.plan, @job.nodes)
  for machine in @machines { bulletin.merge(machine.disk.bulletin) }
  bulletin.notices.sum(notice => notice.handovers)
}
