// The terms that the claims about the whole network's water are stated in.

part of waterways

spec fn water_in(rings: [Ring]) -> Int { rings.sum(ring => ring.volume) }

spec fn salt_in(rings: [Ring]) -> Int { rings.sum(ring => ring.salt()) }

spec fn water_at(places: [Place]) -> Int { places.sum(place => place.litres()) }

spec fn salt_at(places: [Place]) -> Int { places.sum(place => place.milligrams()) }

spec fn Place.litres(self) -> Int {
  if self is :junction(pool) { pool.volume } else { 0 }
}

spec fn Place.milligrams(self) -> Int {
  if self is :junction(pool) { pool.salt } else { 0 }
}

spec fn Ledger.litres_left(self) -> Int {
  @at_start.litres + @let_in.litres - @let_out.litres - @drawn.litres
}

spec fn Ledger.milligrams_left(self) -> Int {
  @at_start.milligrams + @let_in.milligrams - @let_out.milligrams - @drawn.milligrams
}

// Every canal and every open water is declared with a salinity in this range.
spec fn starts_between(network: Network, low: Int, high: Int) -> Bool {
  (every canal in network.canals { low <= canal.salinity <= high })
    and every node in network.nodes {
      if node.kind is :open_water(salinity) { low <= salinity <= high }
    }
}

// All the water in the canals, in open water and at the intakes has a salinity in this range.
spec fn Waterways.is_between(self, low: Int, high: Int) -> Bool {
  rings_between(@rings, low, high)
    and places_between(@places, low, high)
    and samples_between(@taps, low, high)
}

spec fn rings_between(rings: [Ring], low: Int, high: Int) -> Bool {
  every ring in rings { ring.is_between(low, high) }
}

spec fn places_between(places: [Place], low: Int, high: Int) -> Bool {
  every place in places {
    match place {
      :open_water(salinity) => low <= salinity <= high
      :junction(pool) => pool.is_between(low, high)
    }
  }
}

spec fn samples_between(taps: [Tap], low: Int, high: Int) -> Bool {
  every tap in taps { tap.sample.is_between(low, high) }
}
