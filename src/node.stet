// One computer on the network: what it does with each message, and what it sends.
//
// Any message may be lost, repeated or overtaken. So each is harmless to receive again, and whoever
// needs an answer keeps asking. The computer may also crash at any moment, so it says nothing that
// it hasn't saved.
import ./bulletin { Bulletin, NodeCount, NodeId }
import ./ledger { Ledger }
import ./library { Page }
import ./plan { Plan, SliceId }
import ./slice { Batch, BatchId }
import ./solver { Parcel, Solver }
import ./timetable { Pace, Request, Tick }

pub type Message =
  | findings(Batch)
  | counted(BatchId)
  | gossip(Frozen<Bulletin>)
  | parcel(Frozen<Parcel>)
  | page_wanted(SliceId)
  | page(SliceId, Page)

pub data Envelope { from: NodeId, to: NodeId, message: Message }

// What the message says is true. It stays true, so it can do no harm however late it arrives.
pub spec fn Envelope.fits(self, ledger: Ledger) -> Bool {
  match @message {
    :findings(batch) => ledger.history.has_sent(batch)
    :counted(batch) => ledger.history.may_acknowledge(batch)
    :page_wanted(_) => true
    :gossip(bulletin) => ledger.bears_out(bulletin)
    :parcel(parcel) => ledger.has_packed(parcel)
    :page(slice, page) => ledger.history.has_page(slice, page)
  }
}

pub spec fn all_fit(mail: [Envelope], ledger: Ledger) -> Bool {
  every envelope in mail { envelope.fits(ledger) }
}

pub proof fn mail_still_fits(mail: [Envelope], earlier: Ledger, later: Ledger, actor: NodeId) {
  require earlier.is_sound(), later.comes_from(earlier, actor), all_fit(mail, earlier)
  claim all_fit(mail, later)
}

// What every computer is told before it begins.
pub data Job { plan: Plan, nodes: NodeCount, pace: Pace }

// A computer in the middle of a turn. This is all in memory, and a crash loses it.
pub type Node { pub readonly solver: Solver, pub readonly mail: List<Envelope> = [] }
  claim all_fit(@mail, @solver.ledger)
  claim every method except [catch_up] { @solver.ledger.comes_from(old @solver.ledger, @solver.me) }
  claim every method { @solver.me == old @solver.me }

// Each turn starts from what was last saved, whether or not there has been a crash since.
pub fn Node.load(take disk: Solver) -> Node { Node { solver: disk } }

// Like Solver.catch_up, this does nothing at run time.
pub fn Node.catch_up(edit self, ledger: ProofOnly<Ledger>) {
  proved require ledger.is_sound() and @solver.fits(ledger) and @mail.is_empty()
  claim identical(@solver.ledger, ledger)

  @solver.catch_up(ledger)
}

pub fn Node.receive(edit self, envelope: Envelope) {
  proved require envelope.fits(@solver.ledger)

  // A batch is acknowledged just if its slice is worked on here, and then it has been counted.
  claim if envelope.message is :findings(batch)
      and old @solver.holdings[batch.id.to] is :working(_) {
    @solver.has_counted(batch)
      and @mail
        == old @mail
          + [Envelope { from: @solver.me, to: envelope.from, message: :counted(batch.id) }]
  } else {
    every reply in @mail { reply.message is not :counted(_) or (old @mail).has(reply) }
  }

  match envelope.message {
    :findings(batch) => if @solver.count(batch) { @send(envelope.from, :counted(batch.id)) }
    :counted(batch) => @solver.acknowledge(batch)
    :gossip(bulletin) => @solver.hear(bulletin)
    :parcel(parcel) => @solver.adopt(parcel)
    :page_wanted(slice) => if @solver.library.page(slice) is some(page) {
      @send(envelope.from, :page(slice, page))
    }
    :page(slice, page) => @solver.shelve(slice, page)
  }
}

fn Node.send(edit self, to: NodeId, take message: Message) {
  proved require Envelope { from: @solver.me, to, message }.fits(@solver.ledger)

  @mail.push(Envelope { from: @solver.me, to, message })
}

pub fn Node.work(edit self, job: Job) {
  proved require identical(job.plan, @solver.ledger.history.plan)

  @solver.work(job.plan)
}

pub fn Node.hand_over(edit self, slice: SliceId, to: NodeId) {
  proved require to < @solver.ledger.nodes and @solver.may_hand_over(slice)

  @solver.hand_over(slice, to)
}

// Asks for whatever is due on this beat, and passes on the news.
pub fn Node.speak_up(edit self, job: Job, now: Tick) {
  for request in @solver.take_beat(job.pace, @unanswered(), now) {
    @mail.append(@envelopes_for(request))
  }

  // Each of the other computers gets the news in its turn.
  if job.nodes > 1 {
    turn = now / job.pace.beat % (job.nodes - 1)
    @send((@solver.me + 1 + turn) % job.nodes, :gossip(@solver.bulletin))
  }
}

// This is the only way for a message to leave, so no crash can take back an acknowledgment.
pub fn Node.save_and_send(take self, edit disk: Solver) -> List<Envelope> {
  claim identical(disk, old @solver) and all_fit(result, disk.ledger)

  Node { solver, mail } = take self
  disk = solver
  mail
}

// Everything that this computer is waiting for. Every computer collects every finished slice.
fn Node.unanswered(self) -> List<Request> {
  var requests = List<Request>()
  for id, holding in @solver.holdings {
    match holding {
      :working(slice) if not slice.outbox.is_empty() => requests.push(:findings(id, slice.round))
      :leaving(_) => requests.push(:parcel(id))
      else => {}
    }
  }

  notices = @solver.bulletin.notices
  for id in @solver.library.first_gap..notices.size {
    if notices[id].is_finished and not @solver.library.has(id) { requests.push(:page(id)) }
  }

  requests
}

fn Node.envelopes_for(self, request: Request) -> List<Envelope> {
  claim all_fit(result, @solver.ledger)

  match request {
    :findings(id, _) => {
      :working(slice) = @solver.holdings[id] else panic("the slice isn't being worked on here")
      slice.outbox.map(batch => @to_owner(batch.id.to, :findings(batch)))
    }
    :parcel(id) => {
      :leaving(parcel) = @solver.holdings[id] else panic("the slice isn't leaving")
      [Envelope { from: @solver.me, to: parcel.notice.owner, message: :parcel(parcel) }]
    }
    :page(id) => [@to_owner(id, :page_wanted(id))]
  }
}

fn Node.to_owner(self, slice: SliceId, take message: Message) -> Envelope {
  Envelope { from: @solver.me, to: @solver.bulletin.notices[slice].owner, message }
}
