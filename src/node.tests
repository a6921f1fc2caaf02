// Two computers share the smallest table, and the tests carry their messages by hand.
fn small_job() -> Job {
  Job { plan: Plan(4, 2, 2), nodes: 2, pace: Pace { beat: 1, patience: 5 } }
}

fn batches_in(mail: [Envelope]) -> List<Envelope> {
  mail.filter(envelope => envelope.message is :findings(_))
}

fn unresolved_steps(disk: Solver) -> Int {
  disk.holdings.sum(holding => match holding {
    :working(slice) => List
      .filled_by(slice.cells.value.size(), at => slice.cells.value.cell_at(at).unresolved_count())
      .sum()
    else => 0
  })
}

// The disks at the moment when one computer has sent the other a batch that will be news to it.
data Scene { sender: Solver, receiver: Solver, batch: Envelope }

// Takes a turn on a beat, and returns what's sent.
fn take_turn(job: Job, edit disk: Solver, inbox: [Envelope], now: Tick) -> List<Envelope> {
  var node = Node.load(disk)
  for envelope in inbox { node.receive(envelope) }
  node.speak_up(job, now)
  node.save_and_send(edit disk)
}

// The scene is from before the sender's turn, so its disk doesn't yet say that it has sent the
// batch.
fn first_batch(job: Job) -> Scene {
  var disks = [Solver(job.plan, 0, 2), Solver(job.plan, 1, 2)]
  for now in 0..100 {
    (me, other) = (now % 2, 1 - now % 2)
    disks[me].hear(copy disks[other].bulletin)
    disks[me].work(job.plan)
    sender = copy disks[me]
    if batches_in(take_turn(job, edit disks[me], [], now)).first() is some(batch) {
      return Scene { sender, receiver: disks[other], batch }
    }
  }

  panic("no findings were sent")
}

test "a batch is counted once, whether the crash comes before the save or after it" {
  job = small_job()
  scene = first_batch(job)
  var disk = copy scene.receiver, node = Node.load(disk)
  node.receive(scene.batch)

  _ = take_turn(job, edit disk, [scene.batch], 100)
  counted_once = unresolved_steps(disk)
  expect counted_once < unresolved_steps(scene.receiver)

  // The acknowledgment was lost in the second crash, so the repeat has to get another.
  mail = take_turn(job, edit disk, [scene.batch], 101)
  expect mail.any(envelope => envelope.message is :counted(_))
  expect unresolved_steps(disk) == counted_once
}

// Each turn starts from the disk, so there may have been a crash between any two.
test "a batch is sent again after each wait, and no sooner, until it's acknowledged" {
  job = small_job()
  scene = first_batch(job)
  var disk = copy scene.sender
  sent = List.filled_by(11, tick => batches_in(take_turn(job, edit disk, [], 100 + tick)).size)
  expect sent == [1, 0, 0, 0, 0, 1, 0, 0, 0, 0, 1]

  :findings(batch) = scene.batch.message else panic("it's a batch")
  answer = Envelope { from: scene.batch.to, to: scene.batch.from, message: :counted(batch.id) }
  expect batches_in(take_turn(job, edit disk, [answer], 200)).is_empty()
}
