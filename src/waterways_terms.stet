// The terms that the claims about the whole network's water are stated in.

part of waterways

spec fn water_in(rings: [Ring]) -> Int { rings.sum(ring => ring.volume) }

spec fn salt_in(rings: [Ring]) -> Int { rings.sum(ring => ring.salt()) }

spec fn water_at(places: [Place]) -> Int { places.sum(place => place.litres()) }

spec fn salt_at(places: [Place]) -> Int { places.sum(place => place.milligrams()) }

spec fn Place.litres(self) -> Int {
  if self is :junction(pool) { pool.volume } else { 0 }
}

spec fn Place.milligrams(self) -> Int {
  if self is :junction(pool) { pool.salt } else { 0 }
}

spec fn Ledger.litres_left(self) -> Int {
  @at_start.litres + @let_in.litres - @let_out.litres - @drawn.litres
}

spec fn Ledger.milligrams_left(self) -> Int {
  @at_start.milligrams + @let_in.milligrams - @let_out.milligrams - @drawn.milligrams
}

// These are the waterways of this network, and every canal is full.
pub spec fn Waterways.fits(self, network: Network) -> Bool {
  @rings.size == network.canals.size
    and @places.size == network.nodes.size
    and @taps.size == network.intakes.size
    and (every id, ring in @rings { ring.volume == network.canals[id].volume })
    and (every id, place in @places {
      (place is :junction(_)) == (network.nodes[id].kind is :junction)
    })
    and every id, tap in @taps { tap.junction == network.intakes[id].junction }
}

// It has the salt that was declared, and room for just so many parcels.
spec fn starts_as(ring: Ring, canal: Canal, capacity: Int) -> Bool {
  ring.salt() == canal.volume * canal.salinity and ring.capacity() == capacity
}

// One canal's water is set to move at the rate of this flow, and in its direction.
pub spec fn Waterways.carries(self, id: Int, canal: Canal, flow: Int) -> Bool {
  rate_through(@streams, id) == flow.abs() and every stream in @streams {
    if stream.canal == id { stream.follows(canal, flow) }
  }
}

pub spec fn Waterways.supplies(self, draws: [Int]) -> Bool {
  @taps.size == draws.size and every id, tap in @taps { tap.rate == draws[id] }
}

// Water goes in at one end and out at the other, and a ring's front is at its canal's `from` end.
spec fn Stream.follows(self, canal: Canal, flow: Int) -> Bool {
  @inlet != @outlet
    and (@inlet is :front) == (flow > 0)
    and @source == (if @inlet is :front { canal.from } else { canal.to })
    and @target == (if @outlet is :front { canal.from } else { canal.to })
}

// So no canal has two streams.
spec fn are_in_canal_order(streams: [Stream]) -> Bool {
  every at, stream in streams {
    every earlier in 0..at { streams[earlier].canal < stream.canal }
  }
}

spec fn Stream.has_drained(self, before: [Ring], after: [Ring]) -> Bool {
  @canal < before.size
    and @canal < after.size
    and after[@canal].has_drained(before[@canal], @outlet)
}

spec fn Stream.has_filled(self, before: [Ring], after: [Ring]) -> Bool {
  @canal < before.size
    and @canal < after.size
    and any water: Parcel { after[@canal].has_received(before[@canal], @inlet, water) }
}

// Some seconds of its flow have left at its outlet, and then water has come in at its inlet.
spec fn Stream.has_flowed(self, before: [Ring], after: [Ring], seconds: Int) -> Bool {
  any drained: Ring { @has_flowed_through(before, drained, after, seconds) }
}

spec fn Stream.has_flowed_through(
  self,
  before: [Ring],
  drained: Ring,
  after: [Ring],
  seconds: Int,
) -> Bool {
  @canal < before.size
    and @canal < after.size
    and drained.has_drained(before[@canal], @outlet)
    and drained.volume == before[@canal].volume - @rate * seconds
    and any water: Parcel { after[@canal].has_received(drained, @inlet, water) }
}

// Every canal without a stream is just as it was.
spec fn are_still_untouched(streams: [Stream], before: [Ring], after: [Ring]) -> Bool {
  after.size == before.size and every id, ring in after {
    identical(ring, before[id]) or any stream in streams { stream.canal == id }
  }
}

spec fn Stream.has_waited(self, before: [Ring], after: [Ring]) -> Bool {
  identical(after.get(@canal), before.get(@canal))
}

spec fn rate_through(streams: [Stream], canal: Int) -> Int {
  streams.sum(stream => if stream.canal == canal { stream.rate } else { 0 })
}

spec fn rate_into(streams: [Stream], node: Int) -> Int {
  streams.sum(stream => if stream.target == node { stream.rate } else { 0 })
}

spec fn rate_out_of(streams: [Stream], node: Int) -> Int {
  streams.sum(stream => if stream.source == node { stream.rate } else { 0 })
}

spec fn rate_drawn(taps: [Tap], node: Int) -> Int {
  taps.sum(tap => if tap.junction == node { tap.rate } else { 0 })
}

// A junction has this much more water than before. Open water stays as it was.
spec fn Place.has_gained(self, before: Place, litres: Int) -> Bool {
  match before {
    :junction(had) => self is :junction(pool) and pool.volume == had.volume + litres
    :open_water(_) => identical(self, before)
  }
}

// Every canal and every open water is declared with a salinity in this range.
spec fn starts_between(network: Network, low: Int, high: Int) -> Bool {
  (every canal in network.canals { low <= canal.salinity <= high })
    and every node in network.nodes {
      if node.kind is :open_water(salinity) { low <= salinity <= high }
    }
}

// All the water in the canals, in open water and at the junctions has a salinity in this range.
spec fn Waterways.is_between(self, low: Int, high: Int) -> Bool {
  rings_between(@rings, low, high)
    and places_between(@places, low, high)
    and samples_between(@samples, low, high)
}

spec fn rings_between(rings: [Ring], low: Int, high: Int) -> Bool {
  every ring in rings { ring.is_between(low, high) }
}

spec fn places_between(places: [Place], low: Int, high: Int) -> Bool {
  every place in places {
    match place {
      :open_water(salinity) => low <= salinity <= high
      :junction(pool) => pool.is_between(low, high)
    }
  }
}

spec fn samples_between(samples: [Sample], low: Int, high: Int) -> Bool {
  every sample in samples { sample.water.is_between(low, high) }
}

proof fn one_stream_to_a_canal(streams: [Stream], at: Int) {
  require are_in_canal_order(streams), 0 <= at < streams.size
  claim rate_through(streams, streams[at].canal) == streams[at].rate
}

proof fn empty_junctions_hold_nothing(places: [Place]) {
  require every place in places { place.litres() == 0 }
  claim water_at(places) == 0 and salt_at(places) == 0
}
