// Two computers share the smallest table, and the tests carry their messages by hand.
fn small_job() -> Job { Job { plan: Plan(4, 2, 2), nodes: 2, patience: 5 } }

fn batches_in(mail: [Envelope]) -> List<Envelope> {
  mail.filter(envelope => envelope.message is :findings(_))
}

fn unresolved_steps(disk: Solver) -> Int {
  disk.holdings.sum(holding => match holding {
    :working(slice) => List
      .filled_by(slice.cells.value.size(), at => slice.cells.value.cell_at(at).unresolved_count())
      .sum()
    else => 0
  })
}

// The disks at the moment when one computer has sent the other a batch that will be news to it.
data Scene { sender: Solver, receiver: Solver, batch: Envelope }

fn first_batch(job: Job) -> Scene {
  var disks = [Solver(job.plan, 0, 2), Solver(job.plan, 1, 2)]
  for now in 0..100 {
    var node = Node.boot(disks[now % 2])
    node.receive(Envelope {
      from: 1 - now % 2,
      to: now % 2,
      message: :gossip(disks[1 - now % 2].bulletin),
    })

    node.work(job)
    if batches_in(node.save_and_send(job, edit disks[now % 2], now)).first() is some(batch) {
      return Scene { sender: disks[batch.from], receiver: disks[batch.to], batch }
    }
  }

  panic("no findings were sent")
}

test "a batch is counted once, whether the crash comes before the save or after it" {
  job = small_job()
  scene = first_batch(job)
  var disk = copy scene.receiver, node = Node.boot(disk)
  node.receive(scene.batch)

  node = Node.boot(disk)
  node.receive(scene.batch)
  _ = node.save_and_send(job, edit disk, 0)
  counted_once = unresolved_steps(disk)
  expect counted_once < unresolved_steps(scene.receiver)

  // The acknowledgment was lost in the second crash, so the repeat has to get another.
  node = Node.boot(disk)
  node.receive(scene.batch)
  expect node.save_and_send(job, edit disk, 1).any(envelope => envelope.message is :counted(_))
  expect unresolved_steps(disk) == counted_once
}

test "a batch is sent again after a crash and after each wait, until it's acknowledged" {
  job = small_job()
  scene = first_batch(job)
  var disk = copy scene.sender, node = Node.boot(disk)
  sent = List.filled_by(11, now => batches_in(node.save_and_send(job, edit disk, now)).size)
  expect sent == [1, 0, 0, 0, 0, 1, 0, 0, 0, 0, 1]

  :findings(batch) = scene.batch.message else panic("it's a batch")
  node.receive(Envelope { from: scene.batch.to, to: scene.batch.from, message: :counted(batch.id) })
  expect batches_in(node.save_and_send(job, edit disk, 100)).is_empty()
}
