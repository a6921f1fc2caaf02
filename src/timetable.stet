// When a computer speaks without being spoken to. A journey is the longest that a message takes.
// The network holds all that was sent in the last one, so the longer it is, the less often the
// computers can afford to speak.
import ./bulletin { NodeCount }
import ./outcome { Plies }
import ./plan { Plan, SliceId }

pub type Tick = Size

// A computer works, asks and gossips once in each `beat`, and in between it only answers.
// `patience` is how long it waits before asking again.
pub data Pace { beat: Tick, patience: Tick } where beat >= 1

pub fn Pace.new(plan: Plan, nodes: NodeCount, max_delay: Tick) -> Pace {
  beat = max_delay.ceil_div(beats_per_journey(plan, nodes))

  // A message and its answer take up to two journeys. A job with beats to spare asks again sooner.
  Pace { beat, patience: 2 * min(max_delay, min_beats_per_journey * beat) }
}

// Even the largest job has the four that the default delay gives.
const min_beats_per_journey = 4
const max_beats_per_journey = 1000

// How much to let the network hold, counted in a bulletin's notices.
const network_capacity = 250_000

// More beats get past losses and crashes sooner, so a job has as many as the network has room for.
fn beats_per_journey(plan: Plan, nodes: NodeCount) -> Int {
  affordable = network_capacity / load_per_beat(plan, nodes)
  affordable.clamp(min_beats_per_journey, max_beats_per_journey)
}

// Roughly how much all the computers send in one beat, counted in notices.
fn load_per_beat(plan: Plan, nodes: NodeCount) -> Int {
  gossip = nodes * plan.slice_count()

  // The findings and parcels for 64 positions take about as much room as one notice.
  findings_and_parcels = plan.position_count() / 64
  gossip + findings_and_parcels
}

// Identifies something that needs an answer. A slice's batches of one round are sent together.
pub type Request = findings(SliceId, Plies) | parcel(SliceId) | page(SliceId)

// This is saved, or every crash would put another copy of each request on the network.
pub type Timetable { next_beat: Tick, last_asked: Map<Request, Tick> }

pub fn Timetable.new() -> Timetable { Timetable { next_beat: 0, last_asked: Map() } }

// A computer that was off for a beat takes it late.
pub fn Timetable.is_beat(self, now: Tick) -> Bool { now >= @next_beat }

// Returns the requests that are due on this beat, and forgets those that have been answered.
pub fn Timetable.take_beat(
  edit self,
  pace: Pace,
  unanswered: [Request],
  now: Tick,
) -> List<Request> {
  var due = List<Request>(), last_asked = Map<Request, Tick>()
  for request in unanswered {
    if @last_asked.get(request) is some(then) and now - then < pace.patience {
      last_asked[request] = then
    } else {
      last_asked[request] = now
      due.push(request)
    }
  }

  @last_asked = last_asked
  @next_beat = (now / pace.beat + 1) * pace.beat
  due
}

test "a beat is one tick unless the network is slow, and it's longer in a larger job" {
  (small, large) = (Plan(6, 3, 8), Plan(10, 5, 8))
  for plan in [small, large] {
    expect Pace(plan, 4, 1) == Pace { beat: 1, patience: 2 }
    expect Pace(plan, 4, 4) == Pace { beat: 1, patience: 8 }
  }

  expect Pace(small, 4, 60_000) == Pace { beat: 60, patience: 480 }
  expect Pace(large, 4, 60_000) == Pace { beat: 15_000, patience: 120_000 }
}
