// The terms that the claims about the whole network's water are stated in.

part of waterways

spec fn water_in(rings: [Ring]) -> Int { rings.sum(ring => ring.volume) }

spec fn salt_in(rings: [Ring]) -> Int { rings.sum(ring => ring.salt()) }

spec fn water_at(places: [Place]) -> Int { places.sum(place => place.litres()) }

spec fn salt_at(places: [Place]) -> Int { places.sum(place => place.milligrams()) }

spec fn Place.litres(self) -> Int {
  if self is :junction(pool) { pool.volume } else { 0 }
}

spec fn Place.milligrams(self) -> Int {
  if self is :junction(pool) { pool.salt } else { 0 }
}

spec fn Ledger.litres_left(self) -> Int {
  @at_start.litres + @let_in.litres - @let_out.litres - @drawn.litres
}

spec fn Ledger.milligrams_left(self) -> Int {
  @at_start.milligrams + @let_in.milligrams - @let_out.milligrams - @drawn.milligrams
}
