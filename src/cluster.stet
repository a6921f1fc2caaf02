// The simulation: the computers and the network between them, a tick at a time. The computers learn
// of each other only through messages.
import random
import ./bulletin { Bulletin, NodeCount, NodeId }
import ./ledger { Ledger }
import ./network { Links, Network, Percent, strikes }
import ./node { Envelope, Job, all_fit, mail_still_fits }
import ./plan { Plan }
import ./solver { Solver, others_still_fit }
import ./timetable { Pace, Tick }

// The same conditions always give the same run.
pub data Conditions {
  nodes: NodeCount,
  seed: Int = 1,
  links: Links = Links {},
  crashes: Percent = 0,    // for each computer, in each tick
  handovers: Percent = 0,  // likewise
}

const max_downtime = 20

pub type Power = on | off_until(Tick)

// Between its turns, a computer has nothing in memory that isn't on its disk.
pub data Machine {
  disk: Solver,
  power: Power = :off_until(0),

  // Only -v needs this, so that it can skip a disk that hasn't changed.
  last_saved: Tick = 0,
}

spec fn Machine.fits(self, ledger: Ledger, id: NodeId) -> Bool {
  @disk.me == id and @disk.fits(ledger)
}

proof fn machine_still_fits(
  machine: Machine,
  id: NodeId,
  earlier: Ledger,
  later: Ledger,
  actor: NodeId,
) {
  require earlier.is_sound(), later.is_sound(), later.comes_from(earlier, actor)
  require machine.fits(earlier, id), id != actor

  about machine.fits(earlier, id), later.comes_from(earlier, actor)
  claim machine.fits(later, id)

  // Its disk is all that a machine has to fit.
  others_still_fit(machine.disk, earlier, later, actor)
}

pub type Cluster {
  pub readonly job: Job,
  conditions: Conditions,
  rng: random.Rng,
  pub readonly machines: List<Machine>,
  pub readonly network: Network,
  pub readonly now: Tick = 0,
  pub readonly crash_count: Int = 0,
  pub readonly ledger: ProofOnly<Ledger>,
}
  claim identical(@ledger.history.plan, @job.plan)
    and @ledger.nodes == @job.nodes
    and @job.nodes == @machines.size
  claim @ledger.is_sound() and @network.fits(@ledger)
  claim every id, machine in @machines { machine.fits(@ledger, id) }
  claim every method { @is_later_than(old self) }

// Whatever had been counted or finished by then still is.
pub spec fn Cluster.is_later_than(self, earlier: Cluster) -> Bool {
  @ledger.history.follows(earlier.ledger.history)
}

pub fn Cluster.new(take plan: Plan, conditions: Conditions) -> Cluster {
  Conditions { nodes, seed, links, .. } = conditions
  Cluster {
    conditions,
    rng: random.stream(seed, 1),
    machines: List.filled_by(nodes, me => Machine { disk: Solver(plan, me, nodes) }),
    ledger: proof_only(Ledger.first(plan, nodes)),
    job: Job { pace: Pace(plan, nodes, links.max_delay), plan, nodes },
    network: Network(links, random.stream(seed, 0)),
  }
}

// The job is done when every computer has saved every table.
pub fn Cluster.is_done(self) -> Bool {
  @machines.all(machine => machine.disk.library.is_complete())
}

pub fn Cluster.tick(edit self) {
  @now += 1
  var arrivals = by_recipient(@network.take_arrivals(@now), @ledger)
  for id in 0..@machines.size {
    invariant every _, inbox in arrivals { all_fit(inbox, @ledger) }

    spec before = @ledger
    match @machines[id].power {
      :on => @tick_machine(id, arrivals.swap_remove(id) else [])
      :off_until(restart) => if @now >= restart { @machines[id].power = :on }
    }

    prove every _, inbox in arrivals { all_fit(inbox, @ledger) } by {
      mail_still_fits(inbox, before, @ledger, id)
    }
  }
}

fn by_recipient(
  take envelopes: List<Envelope>,
  ledger: ProofOnly<Ledger>,
) -> Map<NodeId, List<Envelope>> {
  proved require all_fit(envelopes, ledger)
  claim every _, pile in result { all_fit(pile, ledger) }

  var piles = Map<NodeId, List<Envelope>>()
  for envelope in take envelopes { piles.get_or_insert(envelope.to, []).push(envelope) }
  piles
}

// One tick of a computer that's on. Either fault can strike, whether or not it takes a turn.
fn Cluster.tick_machine(edit self, id: NodeId, inbox: [Envelope]) {
  proved require all_fit(inbox, @ledger)
  claim @ledger.comes_from(old @ledger, id) and @machines.size == old @machines.size

  is_asked_to_hand_over = strikes(@conditions.handovers, edit @rng)
  is_crashing = strikes(@conditions.crashes, edit @rng)
  if node.needs_turn(@machines[id].disk, @now, inbox, is_asked_to_hand_over) {
    // Half of the crashes strike before the save. That would undo the whole turn, so it isn't
    // played. The others strike after the save, partway through sending.
    is_undone = is_crashing and strikes(50, edit @rng)
    if not is_undone {
      var mail = @play_turn(id, inbox, is_asked_to_hand_over)
      if is_crashing { mail.truncate(@rng.between(0, mail.size)) }
      for envelope in take mail { @network.send(envelope, @now) }
    }
  }

  if is_crashing {
    @machines[id].power = :off_until(@now + @rng.between(1, max_downtime))
    @crash_count += 1
  }
}

// Has the computer take its turn, and records that in the ledger. Returns what it has to send.
fn Cluster.play_turn(
  edit self,
  id: NodeId,
  inbox: [Envelope],
  is_asked_to_hand_over: Bool,
) -> List<Envelope> {
  proved require all_fit(inbox, @ledger)
  claim @ledger.comes_from(old @ledger, id) and @machines.size == old @machines.size
  claim all_fit(result, @ledger)

  edit machine = @machines[id]
  machine.disk.catch_up(@ledger)
  mail = node.take_turn(edit machine.disk, @job, @now, inbox, is_asked_to_hand_over, edit @rng)
  machine.last_saved = @now
  @ledger = machine.disk.ledger
  prove every _, envelopes in @network.in_flight { all_fit(envelopes, @ledger) } by {
    mail_still_fits(envelopes, old @ledger, @ledger, id)
  }

  mail
}

// How many times a slice has changed hands, as far as any computer has saved.
pub fn Cluster.handover_count(self) -> Int {
  var bulletin = Bulletin(@job.plan, @job.nodes)
  for machine in @machines { bulletin.merge(machine.disk.bulletin) }
  bulletin.notices.sum(notice => notice.handovers)
}
