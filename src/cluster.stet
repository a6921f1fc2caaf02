// The simulation: the computers and the network between them, a tick at a time. The computers learn
// of each other only through messages.
import random
import ./bulletin { NodeCount }
import ./network { Links, Network }
import ./node { Job, Node, Tick }
import ./plan { Plan }
import ./solver { Solver }

// The same conditions always give the same run.
pub data Conditions { nodes: NodeCount, seed: Int = 1, links: Links = Links {} }

pub type Cluster {
  pub readonly job: Job,
  pub readonly nodes: List<Node>,
  pub readonly network: Network,
  pub readonly now: Tick = 0,
}

pub fn Cluster.new(take plan: Plan, conditions: Conditions) -> Cluster {
  Conditions { nodes, seed, links } = conditions
  Cluster {
    nodes: List.filled_by(nodes, me => Node(Solver(plan, me, nodes))),
    job: Job { plan, nodes, patience: 2 * links.max_delay },
    network: Network(links, random.stream(seed, 0)),
  }
}

// The job is done when every computer has every table.
pub fn Cluster.is_done(self) -> Bool { @nodes.all(node => node.solver.library.is_complete()) }

pub fn Cluster.tick(edit self) {
  @now += 1
  for envelope in @network.take_arrivals(@now) { @nodes[envelope.to].receive(envelope) }
  for edit node in @nodes {
    node.work(@job)
    for envelope in take node.send(@job, @now) { @network.send(envelope, @now) }
  }
}
