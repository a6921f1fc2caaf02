// Two computers share the smallest table, and the tests carry their messages by hand.
const small_job = Job { plan: Plan(4, 2, 2), nodes: 2, pace: Pace { beat: 1, patience: 5 } }

// A turn with no handover. Returns what's sent.
fn plain_turn(edit disk: Solver, now: Tick, inbox: [Envelope]) -> List<Envelope> {
  var rng = random.new(1)
  take_turn(edit disk, small_job, now, inbox, false, edit rng)
}

fn batches_in(mail: [Envelope]) -> List<Envelope> {
  mail.filter(envelope => envelope.message is :findings(_))
}

fn unresolved_steps(disk: Solver) -> Int {
  disk.holdings.sum(holding => match holding {
    :working(slice) => List
      .filled_by(slice.cells.value.size(), at => slice.cells.value.cell_at(at).unresolved_count())
      .sum()
    else => 0
  })
}

// The disks just after one computer has sent the other a batch that will be news to it.
data Scene { now: Tick, sender: Solver, receiver: Solver, batch: Envelope }

fn first_batch() -> Scene {
  var disks = [Solver(small_job.plan, 0, 2), Solver(small_job.plan, 1, 2)]
  for now in 0..100 {
    (me, other) = (now % 2, 1 - now % 2)
    disks[me].hear(copy disks[other].bulletin)
    if batches_in(plain_turn(edit disks[me], now, [])).first() is some(batch) {
      return Scene { now, sender: disks[me], receiver: disks[other], batch }
    }
  }

  panic("no findings were sent")
}

test "a batch is counted once, whether the crash comes before the save or after it" {
  // The receiver has just had its beat, so it only answers, and only the batch changes its counts.
  Scene { now, receiver, batch, .. } = first_batch()
  between_beats = now - 1
  expect not receiver.timetable.is_beat(between_beats)

  // The first crash comes before the save, so this turn is on a copy that's lost, with its mail.
  var unsaved = copy receiver
  _ = plain_turn(edit unsaved, between_beats, [batch])
  counted_once = unresolved_steps(unsaved)
  expect counted_once < unresolved_steps(receiver)

  // The second comes after the save, and loses only the acknowledgment.
  var disk = copy receiver
  _ = plain_turn(edit disk, between_beats, [batch])
  expect unresolved_steps(disk) == counted_once

  // So the batch comes again, and has to get another.
  mail = plain_turn(edit disk, between_beats, [batch])
  expect mail.any(envelope => envelope.message is :counted(_))
  expect unresolved_steps(disk) == counted_once
}

// Each turn starts from the disk, so there may have been a crash between any two.
test "a batch is sent again after each wait, and no sooner, until it's acknowledged" {
  scene = first_batch()
  var disk = copy scene.sender
  sent = List.filled_by(10, tick => batches_in(plain_turn(edit disk, scene.now + 1 + tick, [])))
  expect sent == [[], [], [], [], [scene.batch], [], [], [], [], [scene.batch]]

  :findings(batch) = scene.batch.message else panic("it's a batch")
  answer = Envelope { from: scene.batch.to, to: scene.batch.from, message: :counted(batch.id) }
  expect batches_in(plain_turn(edit disk, scene.now + 100, [answer])).is_empty()
}

test "a computer hands over one of the slices that are free to go, and nothing if none is" {
  plan = Plan(4, 2, 6)
  var mine = Solver(plan, 0, 2), theirs = Solver(plan, 1, 2)
  mine.work(plan)
  theirs.work(plan)

  // Slices 0, 2 and 4 began here, and the others have just arrived.
  for id in [1, 3, 5] {
    theirs.hand_over(id, 0)
    :leaving(parcel) = theirs.holdings[id] else panic("the slice isn't leaving")
    mine.adopt(parcel)
  }

  var rng = random.new(each(0..10))
  for asked in 1..=5 {
    hand_over_any(edit mine, 2, edit rng)
    expect mine.holdings.count(holding => holding is :leaving(_)) == min(asked, 3)
  }

  expect [1, 3, 5].all(id => mine.holdings[id] is :working(_))
}
