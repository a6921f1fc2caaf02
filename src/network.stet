// A simulated network, which loses, repeats, delays and reorders messages.
import random
import ./ledger { Ledger }
import ./node { Envelope, all_fit }
import ./timetable { Tick }

// A fault that always struck would let nothing finish.
pub type Percent = Int where 0 <= it <= 99
pub type Delay = Int where 1 <= it <= 65_535

pub data Links { loss: Percent = 0, repeats: Percent = 0, max_delay: Delay = 1 }

// A repeat can be this many times as late, so that it turns up after the work has moved on.
const repeat_lateness = 20

pub data Traffic { sent: Int = 0, lost: Int = 0, repeated: Int = 0 }

pub type Network {
  links: Links,
  rng: random.Rng,

  // The messages on their way, by the tick when they arrive.
  pub readonly in_flight: Map<Tick, List<Envelope>> = Map(),
  pub readonly traffic: Traffic = Traffic {},
}

pub spec fn Network.carries(self, envelope: Envelope) -> Bool {
  any _, envelopes in @in_flight { envelopes.has(envelope) }
}

pub spec fn Network.fits(self, ledger: Ledger) -> Bool {
  every _, envelopes in @in_flight { all_fit(envelopes, ledger) }
}

pub fn Network.new(links: Links, take rng: random.Rng) -> Network { Network { links, rng } }

pub fn strikes(chance: Percent, edit rng: random.Rng) -> Bool { rng.below(100) < chance }

pub fn Network.send(edit self, take envelope: Envelope, now: Tick) {
  claim every ledger: Ledger {
    if (old self).fits(ledger) and envelope.fits(ledger) { @fits(ledger) }
  }

  @traffic.sent += 1
  if strikes(@links.loss, edit @rng) {
    @traffic.lost += 1
    return
  }

  if strikes(@links.repeats, edit @rng) {
    @traffic.repeated += 1
    @schedule(envelope, now, repeat_lateness * @links.max_delay)
  }

  @schedule(envelope, now, @links.max_delay)
}

fn Network.schedule(edit self, take envelope: Envelope, now: Tick, max_delay: Int) {
  arrival = now + 1 + @rng.below(max_delay)
  @in_flight.get_or_insert(arrival, []).push(envelope)
}

pub fn Network.take_arrivals(edit self, now: Tick) -> List<Envelope> {
  claim every ledger: Ledger {
    if (old self).fits(ledger) { @fits(ledger) and all_fit(result, ledger) }
  }

  var arrivals = @in_flight.swap_remove(now) else []
  @rng.shuffle(edit arrivals)
  arrivals
}

test "what arrives is what was sent, less the losses and plus the repeats" {
  var network = Network(Links { loss: 20, repeats: 30, max_delay: 3 }, random.new(1))
  for slice in 0..1000 {
    network.send(Envelope { from: 0, to: 1, message: :page_wanted(slice) }, 0)
  }

  var arrived = 0
  for now in 1..=3 * repeat_lateness { arrived += network.take_arrivals(now).size }
  Traffic { sent, lost, repeated } = network.traffic
  expect arrived == sent - lost + repeated and network.in_flight.is_empty()
  expect sent == 1000 and 150 < lost < 250 and 190 < repeated < 290
}

test "messages overtake each other, and take every delay that's allowed and no other" {
  (repeats, longest) = each((0, 3), (99, 60))
  var network = Network(Links { repeats, max_delay: 3 }, random.new(1))
  for from in 0..1000 {
    network.send(Envelope { from, to: 0, message: :page_wanted(0) }, 0)
  }

  expect network.in_flight.keys().sorted() == List.filled_by(longest, tick => tick + 1)
  expect not network.take_arrivals(1).map(envelope => envelope.from).is_sorted()
}
