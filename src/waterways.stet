// The water in a whole network, and how it moves in one step of time.

import ./circle { End }
import ./network { Network }
import ./parcel { Parcel, Salinity, max_litres }
import ./ring { Capacity, Ring }

// A total of water and salt, which can be far more than a parcel holds.
pub data Amount { litres: i128 = 0, milligrams: i128 = 0 }

fn Amount.add(edit self, water: Parcel) {
  @litres += water.volume
  @milligrams += water.salt
}

// What the canals began with, and all that has since crossed the network's edge.
pub data Ledger {
  at_start: Amount,
  let_in: Amount = Amount {},
  let_out: Amount = Amount {},
  drawn: Amount = Amount {},
}

// A flow would empty a canal, or overfill a junction, within a second.
pub type TooFast = canal(Size) | junction(Size)

// A canal whose water is moving, at a rate in litres a second.
type Stream { canal: Size, rate: Int, source: Size, inlet: End, target: Size, outlet: End }

type Place =
  | open_water(Salinity)
  | junction(Parcel)  // What has arrived in this step, and not yet left.

pub type Waterways {
  rings: List<Ring>,
  places: List<Place>,
  streams: List<Stream> = [],
  taps: List<Tap>,
  pub readonly ledger: Ledger,

  // In seconds. Within a step this long, no water can pass through a whole canal.
  pub readonly longest_step: Int = Int.max_value(),
}

// An intake. Its sample is the last water that flowed through its junction.
type Tap { junction: Size, rate: Int = 0, sample: Parcel }

// Every canal starts full and still.
pub fn Waterways.new(network: Network, capacity: Capacity) -> Waterways {
  var rings = List<Ring>(), samples = List.filled(network.nodes.size, Parcel.empty())
  for canal in network.canals {
    var ring = Ring(capacity)
    ring.pour(:front, Parcel(canal.volume, canal.salinity, 0.0))
    rings.push(ring)

    // Until water flows through a junction, it has an equal mix of the canals that meet there.
    for node in [canal.from, canal.to] { samples[node].merge(Parcel(1, canal.salinity, 0.0)) }
  }

  Waterways {
    ledger: Ledger { at_start: total_in(rings) },
    rings,
    places: network.nodes.map(node => match node.kind {
      :open_water(salinity) => Place.open_water(salinity)
      :junction => Place.junction(Parcel.empty())
    }),
    taps: network.intakes.map(intake => Tap {
      junction: intake.junction,
      sample: samples[intake.junction],
    }),
  }
}

pub fn Waterways.sample(self, intake: Size) -> Parcel { @taps[intake].sample }

pub fn Waterways.stored(self) -> Amount { total_in(@rings) }

// Whether a count of the canals' parcels finds just what the ledger says that they hold.
pub fn Waterways.is_conserved(self) -> Bool {
  Ledger { at_start, let_in, let_out, drawn } = @ledger
  stored = @stored()
  at_start.litres + let_in.litres == let_out.litres + drawn.litres + stored.litres
    and at_start.milligrams + let_in.milligrams
      == let_out.milligrams + drawn.milligrams + stored.milligrams
}

fn total_in(rings: [Ring]) -> Amount {
  var total = Amount {}
  for ring in rings {
    for water in ring.parcels() { total.add(water) }
  }

  total
}

pub fn Waterways.set_salinity(edit self, open_water: Size, salinity: Salinity) {
  require @places[open_water] is :open_water(_)

  @places[open_water] = :open_water(salinity)
}

// The flows and the draws have to balance at every junction.
pub fn Waterways.set_flows(edit self, network: Network, flows: [Int], draws: [Int]) {
  var streams = List<Stream>(), inflows = List.filled(@places.size, 0), longest = Int.max_value()
  for id, canal in network.canals {
    if flows[id] == 0 { continue }
    rate = flows[id].abs()
    stream = if flows[id] > 0 {
      Stream { canal: id, rate, source: canal.from, inlet: :front, target: canal.to, outlet: :back }
    } else {
      Stream { canal: id, rate, source: canal.to, inlet: :back, target: canal.from, outlet: :front }
    }

    if rate > canal.volume { fail TooFast.canal(id) }
    longest = min(longest, canal.volume / rate)
    if not network.is_open(stream.target) {
      inflows[stream.target] += rate
      if inflows[stream.target] > max_litres { fail TooFast.junction(stream.target) }
      longest = min(longest, max_litres / inflows[stream.target])
    }

    streams.push(stream)
  }

  @streams = streams
  @longest_step = longest
  for id, draw in draws { @taps[id].rate = draw }
}

// Moves the water on by some seconds, to the time `now`. Every canal is drained before any is
// filled, so the order doesn't matter even if pumps drive water in a circle.
pub fn Waterways.step(edit self, seconds: Int, now: Int) {
  require 1 <= seconds <= @longest_step
  claim never allocates

  for stream in @streams {
    water = @rings[stream.canal].drain(stream.outlet, stream.rate * seconds)
    if edit @places[stream.target] is :junction(pool) {
      pool.merge(water)
    } else {
      @ledger.let_out.add(water)
    }
  }

  // Sampling comes first, so that intakes at the same junction see the same water.
  for edit tap in @taps {
    if @places[tap.junction] is :junction(pool) and pool.volume > 0 { tap.sample = pool }
  }

  for tap in @taps {
    if edit @places[tap.junction] is :junction(pool) {
      @ledger.drawn.add(pool.split_off(tap.rate * seconds))
    }
  }

  for stream in @streams {
    water = match edit @places[stream.source] {
      :junction(pool) => pool.split_off(stream.rate * seconds)
      :open_water(salinity) => {
        fresh = Parcel(stream.rate * seconds, salinity, F64(now))
        @ledger.let_in.add(fresh)
        fresh
      }
    }

    @rings[stream.canal].pour(stream.inlet, water)
  }

  if @places.any(place => place is :junction(pool) and pool.volume > 0) {
    panic("the flows balance, so no water stays at a junction")
  }
}
