// How many batches one table's slices may queue on one computer.
//
// Each slice can have a batch for every other, so if they all began a round at once, the batches
// would take far more memory than the table. So a slice begins its round only while there's room.
// Those that wait still count the findings that they're sent, so the queues always empty.
import ./solver { Holding }

// A batch and its messages take a few hundred bytes, so this adds about ten to each position.
const positions_per_batch = 32

// A table with few slices has room for all of their batches, however small it is.
const spare_batches = 256

pub type Ration { room: Int }

// Takes what the computer has of each of the table's slices.
pub fn Ration.new(holdings: [Holding]) -> Ration {
  var ration = Ration { room: spare_batches + holdings.size }
  for holding in holdings {
    if holding is :working(slice) {
      ration.room += slice.cells.value.size() / positions_per_batch
    }

    ration.charge(holding)
  }

  ration
}

pub fn Ration.has_room(self) -> Bool { @room > 0 }

// Takes off what a slice has queued. The last one to be let in may overdraw the ration.
pub fn Ration.charge(edit self, holding: Holding) {
  match holding {
    :working(slice) => @room -= slice.outbox.size
    :leaving(parcel) => @room -= parcel.slice.outbox.size
    :nothing | :unstarted => {}
  }
}
