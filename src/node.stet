// One computer on the network: what it does in a turn, and what it sends.
//
// Any message may be lost, repeated or overtaken. So each is harmless to receive again, and whoever
// needs an answer keeps asking. The computer may also crash at any moment, so it says nothing that
// it hasn't saved.
import random
import ./bulletin { Bulletin, NodeCount, NodeId }
import ./ledger { Ledger }
import ./library { Page }
import ./plan { Plan, SliceId }
import ./slice { Batch, BatchId }
import ./solver { Parcel, Solver }
import ./timetable { Pace, Request, Tick }

pub type Message =
  | findings(Batch)
  | counted(BatchId)
  | gossip(Frozen<Bulletin>)
  | parcel(Frozen<Parcel>)
  | page_wanted(SliceId)
  | page(SliceId, Page)

pub data Envelope { from: NodeId, to: NodeId, message: Message }

// What the message says is true. It stays true, so it can do no harm however late it arrives.
pub spec fn Envelope.fits(self, ledger: Ledger) -> Bool {
  match @message {
    :findings(batch) => ledger.history.has_sent(batch)
    :counted(batch) => ledger.history.may_acknowledge(batch)
    :page_wanted(_) => true
    :gossip(bulletin) => ledger.bears_out(bulletin)
    :parcel(parcel) => ledger.has_packed(parcel)
    :page(slice, page) => ledger.history.has_page(slice, page)
  }
}

pub spec fn all_fit(mail: [Envelope], ledger: Ledger) -> Bool {
  every envelope in mail { envelope.fits(ledger) }
}

pub proof fn mail_still_fits(mail: [Envelope], earlier: Ledger, later: Ledger, actor: NodeId) {
  require earlier.is_sound(), later.comes_from(earlier, actor), all_fit(mail, earlier)
  claim all_fit(mail, later)
}

// What every computer is told before it begins.
pub data Job { plan: Plan, nodes: NodeCount, pace: Pace }

pub fn needs_turn(disk: Solver, now: Tick, inbox: [Envelope], is_asked_to_hand_over: Bool) -> Bool {
  disk.timetable.is_beat(now)
    or not inbox.is_empty()
    or (is_asked_to_hand_over and not disk.slices_free_to_go().is_empty())
}

// Does a computer's duties in order, and returns what it has to send. A turn is saved whole or not
// at all, so it's played on the disk itself. Its mail leaves only once it's over, and so no crash
// can take back an acknowledgment.
pub fn take_turn(
  edit disk: Solver,
  job: Job,
  now: Tick,
  inbox: [Envelope],
  is_asked_to_hand_over: Bool,
  edit rng: random.Rng,
) -> List<Envelope> {
  proved require identical(job.plan, disk.ledger.history.plan) and job.nodes == disk.ledger.nodes
  proved require all_fit(inbox, disk.ledger)
  claim disk.comes_from(old disk) and all_fit(result, disk.ledger)

  is_beat = disk.timetable.is_beat(now)
  var mail = receive_all(edit disk, inbox)
  spec answered = disk.ledger
  if is_beat { disk.work(job.plan) }
  if is_asked_to_hand_over { hand_over_any(edit disk, job.nodes, edit rng) }
  proof mail_still_fits(mail, answered, disk.ledger, disk.me)
  if is_beat { speak_up(edit disk, job, now, edit mail) }
  mail
}

// Returns the answers.
fn receive_all(edit disk: Solver, inbox: [Envelope]) -> List<Envelope> {
  proved require all_fit(inbox, disk.ledger)
  claim disk.comes_from(old disk) and all_fit(result, disk.ledger)

  var answers = List<Envelope>()
  for envelope in inbox {
    proof mail_still_fits(inbox, old disk.ledger, disk.ledger, disk.me)
    answer = receive(edit disk, envelope)
    if take answer is some(reply) { answers.push(reply) }
  }

  answers
}

// Returns the answer, if the message gets one.
fn receive(edit disk: Solver, envelope: Envelope) -> Envelope? {
  proved require envelope.fits(disk.ledger)
  claim disk.comes_from(old disk) and if result is some(answer) { answer.fits(disk.ledger) }

  // A batch is acknowledged just if its slice is worked on here, and then it has been counted.
  claim if envelope.message is :findings(batch) and old disk.holdings[batch.id.to] is :working(_) {
    disk.has_counted(batch)
      and result == Envelope { from: disk.me, to: envelope.from, message: :counted(batch.id) }
  } else {
    result?.message is not some(:counted(_))
  }

  match envelope.message {
    :findings(batch) => if disk.count(batch) {
      return Envelope { from: disk.me, to: envelope.from, message: :counted(batch.id) }
    }
    :counted(batch) => disk.acknowledge(batch)
    :gossip(bulletin) => disk.hear(bulletin)
    :parcel(parcel) => disk.adopt(parcel)
    :page_wanted(slice) => if disk.library.page(slice) is some(page) {
      return Envelope { from: disk.me, to: envelope.from, message: :page(slice, page) }
    }
    :page(slice, page) => disk.shelve(slice, page)
  }

  none
}

// The club wants some of its computer back, and picks a slice that's free to go and another club to
// take it.
fn hand_over_any(edit disk: Solver, nodes: NodeCount, edit rng: random.Rng) {
  proved require nodes == disk.ledger.nodes
  claim disk.comes_from(old disk)

  if nodes == 1 { return }
  slice = rng.choice(disk.slices_free_to_go()) else return
  disk.hand_over(slice, (disk.me + rng.between(1, nodes - 1)) % nodes)
}

// Asks for whatever is due on this beat, and passes on the news.
fn speak_up(edit disk: Solver, job: Job, now: Tick, edit mail: List<Envelope>) {
  proved require all_fit(mail, disk.ledger)
  claim disk.comes_from(old disk) and all_fit(mail, disk.ledger)

  for request in disk.take_beat(job.pace, unanswered(disk), now) {
    mail.append(envelopes_for(disk, request))
  }

  // Each of the other computers gets the news in rotation.
  if job.nodes > 1 {
    to = (disk.me + 1 + now / job.pace.beat % (job.nodes - 1)) % job.nodes
    mail.push(Envelope { from: disk.me, to, message: :gossip(disk.bulletin) })
  }
}

// Everything that this computer is waiting for. Every computer collects every finished slice.
fn unanswered(disk: Solver) -> List<Request> {
  var requests = List<Request>()
  for id, holding in disk.holdings {
    match holding {
      :working(slice) if not slice.outbox.is_empty() => requests.push(:findings(id, slice.round))
      :leaving(_) => requests.push(:parcel(id))
      else => {}
    }
  }

  notices = disk.bulletin.notices
  for id in disk.library.first_gap..notices.size {
    if notices[id].is_finished and not disk.library.has(id) { requests.push(:page(id)) }
  }

  requests
}

fn envelopes_for(disk: Solver, request: Request) -> List<Envelope> {
  claim all_fit(result, disk.ledger)

  match request {
    :findings(id, _) => {
      :working(slice) = disk.holdings[id] else panic("the slice isn't being worked on here")
      slice.outbox.map(batch => to_owner(disk, batch.id.to, :findings(batch)))
    }
    :parcel(id) => {
      :leaving(parcel) = disk.holdings[id] else panic("the slice isn't leaving")
      [Envelope { from: disk.me, to: parcel.notice.owner, message: :parcel(parcel) }]
    }
    :page(id) => [to_owner(disk, id, :page_wanted(id))]
  }
}

fn to_owner(disk: Solver, slice: SliceId, take message: Message) -> Envelope {
  Envelope { from: disk.me, to: disk.bulletin.notices[slice].owner, message }
}
