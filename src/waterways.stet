// The water in a whole network, and how it moves in one step of time.

part waterways_terms

import ./balance { carried_to, drawn_at, is_balanced }
import ./end { End }
import ./network { Canal, Network }
import ./parcel { Parcel, Salinity, max_litres }
import ./ring { Capacity, Ring }

// A total of water and salt, which can be far more than a parcel holds.
pub data Amount { litres: i128 = 0, milligrams: i128 = 0 }

fn Amount.add(edit self, water: Parcel) {
  @litres += water.volume
  @milligrams += water.salt
}

// What the canals began with, and all that has since crossed the network's edge.
pub data Ledger {
  at_start: Amount,
  let_in: Amount = Amount {},
  let_out: Amount = Amount {},
  drawn: Amount = Amount {},
}

// A flow would empty a canal, or overfill a junction, within a second.
pub type TooFast = canal(Size) | junction(Size)

// A canal whose water is moving, at a rate in litres a second.
type Stream { canal: Size, rate: Int, source: Size, inlet: End, target: Size, outlet: End }

type Place =
  | open_water(Salinity)
  | junction(Parcel)  // What has arrived in this step, and not yet left.

pub type Waterways {
  rings: List<Ring>,
  places: List<Place>,
  streams: List<Stream> = [],
  taps: List<Tap>,
  samples: List<Sample>,  // By node. That of open water is never read.
  pub readonly ledger: Ledger,

  // In seconds. Within a step this long, no water can pass through a whole canal.
  pub readonly longest_step: Int = Int.max_value(),
}
  // Nothing is ever made or lost. The canals hold just what the ledger says, and the junctions
  // none.
  claim water_in(@rings) == @ledger.litres_left() and salt_in(@rings) == @ledger.milligrams_left()
  claim every place in @places { place.litres() == 0 }
  claim every tap in @taps { @places.get(tap.junction) is some(:junction(_)) }
  claim @samples.size == @places.size
  claim are_in_canal_order(@streams)
  // What flows into a junction flows out of it.
  claim every id, place in @places {
    if place is :junction(_) {
      rate_into(@streams, id) == rate_out_of(@streams, id) + rate_drawn(@taps, id)
    }
  }
  // The accounts can't be made to add up by changing what they began with.
  claim every method { @ledger.at_start == old @ledger.at_start }
  // No ring ever has more or less room than it was given.
  claim every method {
    @rings.size == (old @rings).size
      and every id, ring in @rings { ring.capacity() == (old @rings)[id].capacity() }
  }
  // Only a step changes what an intake or a rule sees at a junction.
  claim every method except [step] {
    identical(@samples, old @samples)
      and @taps.size == (old @taps).size
      and every id, tap in @taps { tap.junction == (old @taps)[id].junction }
  }
  // Only new water from outside can widen the range of salinities.
  claim every method except [set_salinity] {
    every low: Salinity, high: Salinity {
      if (old self).is_between(low, high) { @is_between(low, high) }
    }
  }

// The last water that flowed through a junction, or until any has, the mix that it starts as.
pub data Sample { water: Parcel, has_flowed: Bool }

// An intake, and what it draws in litres a second.
type Tap { junction: Size, rate: Int = 0 }

// Every canal starts full and still.
pub fn Waterways.new(network: Network, capacity: Capacity) -> Waterways {
  claim result.fits(network)
  claim every id, ring in result.rings { starts_as(ring, network.canals[id], capacity) }
  claim result.ledger == Ledger { at_start: result.ledger.at_start }  // Nothing has crossed yet.
  claim result.streams.is_empty() and every tap in result.taps { tap.rate == 0 }
  claim every sample in result.samples { not sample.has_flowed }
  claim every low: Salinity, high: Salinity {
    if starts_between(network, low, high) { result.is_between(low, high) }
  }

  var rings = List<Ring>()
  for canal in network.canals {
    invariant every low: Salinity, high: Salinity {
      if starts_between(network, low, high) { rings_between(rings, low, high) }
    }

    var ring = Ring(capacity)
    ring.pour(:front, Parcel(canal.volume, canal.salinity, 0.0))
    rings.push(ring)
  }

  Waterways {
    ledger: Ledger { at_start: total_in(rings) },
    rings,
    places: network.nodes.map(node => match node.kind {
      :open_water(salinity) => Place.open_water(salinity)
      :junction => Place.junction(Parcel.empty())
    }),
    taps: network.intakes.map(intake => Tap { junction: intake.junction }),
    samples: starting_mixes(network).map(water => Sample { water, has_flowed: false }),
  }
}

// For each node, an equal mix of the free canals that meet there, or of its pumps if it has none.
fn starting_mixes(network: Network) -> List<Parcel> {
  claim every low: Salinity, high: Salinity {
    if starts_between(network, low, high) {
      every mix in result { mix.is_between(low, high) }
    }
  }

  var has_free_canal = List.filled(network.nodes.size, false)
  for canal in network.canals {
    if canal.drive is :pumped { continue }
    for node in [canal.from, canal.to] { has_free_canal[node] = true }
  }

  var mixes = List.filled(network.nodes.size, Parcel.empty())
  for canal in network.canals {
    for node in [canal.from, canal.to] {
      if canal.drive is :pumped and has_free_canal[node] { continue }
      mixes[node].mix(Parcel(1, canal.salinity, 0.0))
    }
  }

  mixes
}

pub fn Waterways.sample(self, intake: Size) -> Sample { @samples[@taps[intake].junction] }

// What a rule reads: a litre of open water, or the last water that flowed at a junction, if any
// has.
pub fn Waterways.reading(self, node: Size) -> Parcel? {
  if @places[node] is :open_water(salinity) { return Parcel(1, salinity, 0.0) }
  if @samples[node].has_flowed { @samples[node].water } else { none }
}

// Returns the canals that water passes through in less than so many seconds, in declared order,
// each with the whole seconds that it takes.
pub fn Waterways.crossed_in_under(self, limit: Int) -> List<(Size, Int)> {
  if @longest_step >= limit { return [] }
  @streams.filter_map(stream => {
    seconds = @rings[stream.canal].volume / stream.rate
    if seconds < limit { some((stream.canal, seconds)) } else { none }
  })
}

pub fn Waterways.stored(self) -> Amount {
  claim result.litres == @ledger.litres_left() and result.milligrams == @ledger.milligrams_left()

  total_in(@rings)
}

// Whether a count of the canals' parcels finds just what the ledger says that they hold.
pub fn Waterways.is_conserved(self) -> Bool {
  claim result

  Ledger { at_start, let_in, let_out, drawn } = @ledger
  stored = @stored()
  at_start.litres + let_in.litres == let_out.litres + drawn.litres + stored.litres
    and at_start.milligrams + let_in.milligrams
      == let_out.milligrams + drawn.milligrams + stored.milligrams
}

fn total_in(rings: [Ring]) -> Amount {
  claim result.litres == water_in(rings) and result.milligrams == salt_in(rings)

  var total = Amount {}
  for id, ring in rings {
    invariant total.litres == water_in(rings[..id]) and total.milligrams == salt_in(rings[..id])

    parcels = ring.parcels()
    for at, water in parcels {
      invariant total.litres == water_in(rings[..id]) + parcels[..at].sum(held => held.volume)
      invariant total.milligrams == salt_in(rings[..id]) + parcels[..at].sum(held => held.salt)

      total.add(water)
    }
  }

  total
}

pub fn Waterways.set_salinity(edit self, open_water: Size, salinity: Salinity) {
  require @places[open_water] is :open_water(_)
  claim identical(self, Waterways {
    ..old self,
    places: (old @places).with_item_at(open_water, :open_water(salinity)),
  })

  claim every low: Salinity, high: Salinity {
    if (old self).is_between(low, high) and low <= salinity <= high { @is_between(low, high) }
  }

  @places[open_water] = :open_water(salinity)
}

pub fn Waterways.set_flows(edit self, network: Network, flows: [Int], draws: [Int]) {
  require flows.size == network.canals.size, draws.size == network.intakes.size
  proved require @fits(network), is_balanced(network, flows, draws)
  claim @fits(network)
  claim if succeeds {
    @supplies(draws) and every id, canal in network.canals { @carries(id, canal, flows[id]) }
  }

  var streams = List<Stream>(), inflows = List.filled(@places.size, 0), longest = Int.max_value()
  for id, canal in network.canals {
    invariant every node in 0..@places.size {
      rate_into(streams, node) - rate_out_of(streams, node)
        == carried_to(network, flows[..id], node)
    }

    invariant every at, flow in flows {
      rate_through(streams, at) == if at < id { flow.abs() } else { 0 }
    }

    invariant are_in_canal_order(streams)
    invariant every stream in streams {
      stream.canal < id and stream.follows(network.canals[stream.canal], flows[stream.canal])
    }

    if flows[id] == 0 { continue }
    rate = flows[id].abs()
    stream = if flows[id] > 0 {
      Stream { canal: id, rate, source: canal.from, inlet: :front, target: canal.to, outlet: :back }
    } else {
      Stream { canal: id, rate, source: canal.to, inlet: :back, target: canal.from, outlet: :front }
    }

    if rate > canal.volume { fail TooFast.canal(id) }
    longest = min(longest, canal.volume / rate)
    if not network.is_open(stream.target) {
      inflows[stream.target] += rate
      if inflows[stream.target] > max_litres { fail TooFast.junction(stream.target) }
      longest = min(longest, max_litres / inflows[stream.target])
    }

    streams.push(stream)
  }

  @streams = streams
  @longest_step = longest
  for id, draw in draws { @taps[id].rate = draw }
  prove every node in 0..@places.size { rate_drawn(@taps, node) == drawn_at(network, draws, node) }
}

// Moves the water on by some seconds, to the time `now`. Every canal is drained before any is
// filled, so the order doesn't matter even if pumps drive water in a circle.
pub fn Waterways.step(edit self, seconds: Int, now: Int) {
  require 1 <= seconds <= @longest_step
  claim never allocates

  // A flowing canal is drained and filled at its rate, and nothing stirs a still one.
  claim every stream in old @streams { stream.has_flowed(old @rings, @rings, seconds) }
  claim are_still_untouched(old @streams, old @rings, @rings)

  // Every canal stays full, every place stays as it was, and the intakes get just what they ask
  // for.
  claim every id, ring in @rings { ring.volume == (old @rings)[id].volume }
  claim every id, place in @places { place.has_gained((old @places)[id], 0) }
  claim @ledger.drawn.litres == old @ledger.drawn.litres + @taps.sum(tap => tap.rate) * seconds

  // A junction's water counts as having flowed from the first step that brings any to it.
  claim every id, sample in @samples {
    if @places[id] is :junction(_) {
      sample.has_flowed == ((old @samples)[id].has_flowed or rate_into(@streams, id) > 0)
    }
  }

  prove water_at(@places) == 0 and salt_at(@places) == 0

  drain_canals(@streams, seconds, edit @rings, edit @places, edit @ledger.let_out)
  spec drained = @rings

  // Sampling comes first, so that intakes at the same junction see the same water.
  take_samples(@streams, @places, edit @samples)
  draw_at_intakes(@taps, seconds, edit @places, edit @ledger.drawn)
  fill_canals(@streams, seconds, now, edit @rings, edit @places, edit @ledger.let_in)
  proof empty_junctions_hold_nothing(@places)
  prove every at, stream in @streams {
    stream.has_flowed_through(old @rings, drained[stream.canal], @rings, seconds)
  } by {
    one_stream_to_a_canal(@streams, at)
  }
}

fn drain_canals(
  streams: [Stream],
  seconds: Int,
  edit rings: [Ring],
  edit places: [Place],
  edit let_out: Amount,
) {
  proved require are_in_canal_order(streams)
  claim every stream in streams { stream.has_drained(old rings, rings) }
  claim are_still_untouched(streams, old rings, rings)
  claim every id, ring in rings {
    ring.volume == (old rings)[id].volume - rate_through(streams, id) * seconds
  }

  claim every id, place in places {
    place.has_gained((old places)[id], rate_into(streams, id) * seconds)
  }

  claim water_in(rings) + water_at(places) + let_out.litres
    == old (water_in(rings) + water_at(places) + let_out.litres)
  claim salt_in(rings) + salt_at(places) + let_out.milligrams
    == old (salt_in(rings) + salt_at(places) + let_out.milligrams)
  claim every low: Salinity, high: Salinity {
    if old (rings_between(rings, low, high) and places_between(places, low, high)) {
      rings_between(rings, low, high) and places_between(places, low, high)
    }
  }

  for at, stream in streams {
    invariant every i, other in streams {
      if i < at { other.has_drained(old rings, rings) } else { other.has_waited(old rings, rings) }
    }

    invariant every id, ring in rings {
      ring.volume == (old rings)[id].volume - rate_through(streams[..at], id) * seconds
    }

    invariant water_in(rings) + water_at(places) + let_out.litres
      == old (water_in(rings) + water_at(places) + let_out.litres)
    invariant salt_in(rings) + salt_at(places) + let_out.milligrams
      == old (salt_in(rings) + salt_at(places) + let_out.milligrams)

    water = rings[stream.canal].drain(stream.outlet, stream.rate * seconds)
    if edit places[stream.target] is :junction(pool) { pool.mix(water) } else { let_out.add(water) }
  }
}

fn take_samples(streams: [Stream], places: [Place], edit samples: [Sample]) {
  proved require samples.size == places.size
  claim every id, sample in samples {
    if places[id] is :junction(pool)
        and pool.volume > 0
        and any stream in streams { stream.target == id } {
      sample.has_flowed and identical(sample.water, pool)
    } else {
      identical(sample, (old samples)[id])
    }
  }

  claim every low: Salinity, high: Salinity {
    if samples_between(old samples, low, high) and places_between(places, low, high) {
      samples_between(samples, low, high)
    }
  }

  for stream in streams {
    if places[stream.target] is :junction(pool) and pool.volume > 0 {
      samples[stream.target] = Sample { water: pool, has_flowed: true }
    }
  }
}

fn draw_at_intakes(taps: [Tap], seconds: Int, edit places: [Place], edit drawn: Amount) {
  proved require every tap in taps { places.get(tap.junction) is some(:junction(_)) }
  claim drawn.litres == old drawn.litres + taps.sum(tap => tap.rate) * seconds
  claim every id, place in places {
    place.has_gained((old places)[id], -rate_drawn(taps, id) * seconds)
  }

  claim water_at(places) + drawn.litres == old (water_at(places) + drawn.litres)
  claim salt_at(places) + drawn.milligrams == old (salt_at(places) + drawn.milligrams)
  claim every low: Salinity, high: Salinity {
    if places_between(old places, low, high) { places_between(places, low, high) }
  }

  for at, tap in taps {
    invariant every id, place in places {
      place.has_gained((old places)[id], -rate_drawn(taps[..at], id) * seconds)
    }

    if edit places[tap.junction] is :junction(pool) {
      drawn.add(pool.split_off(tap.rate * seconds))
    }
  }
}

fn fill_canals(
  streams: [Stream],
  seconds: Int,
  now: Int,
  edit rings: [Ring],
  edit places: [Place],
  edit let_in: Amount,
) {
  proved require are_in_canal_order(streams)
  claim every stream in streams { stream.has_filled(old rings, rings) }
  claim are_still_untouched(streams, old rings, rings)
  claim every id, ring in rings {
    ring.volume == (old rings)[id].volume + rate_through(streams, id) * seconds
  }

  claim every id, place in places {
    place.has_gained((old places)[id], -rate_out_of(streams, id) * seconds)
  }

  claim water_in(rings) + water_at(places) - let_in.litres
    == old (water_in(rings) + water_at(places) - let_in.litres)
  claim salt_in(rings) + salt_at(places) - let_in.milligrams
    == old (salt_in(rings) + salt_at(places) - let_in.milligrams)
  claim every low: Salinity, high: Salinity {
    if old (rings_between(rings, low, high) and places_between(places, low, high)) {
      rings_between(rings, low, high) and places_between(places, low, high)
    }
  }

  for at, stream in streams {
    invariant every i, other in streams {
      if i < at { other.has_filled(old rings, rings) } else { other.has_waited(old rings, rings) }
    }

    invariant every id, ring in rings {
      ring.volume == (old rings)[id].volume + rate_through(streams[..at], id) * seconds
    }

    invariant every id, place in places {
      place.has_gained((old places)[id], -rate_out_of(streams[..at], id) * seconds)
    }

    invariant every low: Salinity, high: Salinity {
      if old (rings_between(rings, low, high) and places_between(places, low, high)) {
        rings_between(rings, low, high) and places_between(places, low, high)
      }
    }

    water = match edit places[stream.source] {
      :junction(pool) => pool.split_off(stream.rate * seconds)
      :open_water(salinity) => {
        fresh = Parcel(stream.rate * seconds, salinity, F64(now))
        let_in.add(fresh)
        fresh
      }
    }

    rings[stream.canal].pour(stream.inlet, water)
  }
}
