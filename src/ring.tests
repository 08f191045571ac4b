import random
import ./plain_canal { PlainCanal, Water }

// So that a small ring can try the kind of store that large ones have.
fn empty_ring(capacity: Capacity, is_linked: Bool) -> Ring {
  if is_linked {
    Ring { store: :linked(Box.of(LinkedStore(capacity + 1))), volume: 0 }
  } else {
    Ring(capacity)
  }
}

// Builds a ring from (litres, salinity) pairs, poured in at the back.
fn ring_of(capacity: Capacity, waters: [(Int, Int)]) -> Ring {
  var ring = empty_ring(capacity, each(false, true))
  for (volume, salinity) in waters { ring.pour(:back, Parcel(volume, salinity, 0.0)) }
  ring
}

// The litres and milligrams of each parcel.
fn Ring.amounts(self) -> List<(Int, Int)> {
  @parcels().map(water => (Int(water.volume), Int(water.salt)))
}

test "water that turns back leaves in the opposite order" {
  var ring = ring_of(4, [(10, 1), (10, 2), (10, 3)])
  expect ring.drain(:front, 15).salt == 20
  ring.pour(:back, Parcel(15, 9, 0.0))
  expect ring.drain(:back, 20).salt == 150
  ring.pour(:front, Parcel(20, 7, 0.0))
  expect ring.amounts() == [(20, 140), (5, 10), (5, 15)]
}

test "a full ring merges its closest pair, wherever that is" {
  expect ring_of(3, [(1, 10), (1, 11), (1, 50), (1, 90)]).amounts() == [(2, 21), (1, 50), (1, 90)]
  expect ring_of(3, [(1, 10), (1, 51), (1, 50), (1, 90)]).amounts() == [(1, 10), (2, 101), (1, 90)]
  expect ring_of(3, [(1, 10), (1, 50), (1, 91), (1, 90)]).amounts() == [(1, 10), (1, 50), (2, 181)]
}

test "parcels of the same salinity don't merge unless they're neighbors" {
  expect ring_of(2, [(1, 10), (3, 50), (1, 10)]).amounts() == [(4, 160), (1, 10)]
}

test "a ring of one parcel is a stirred tank" {
  expect ring_of(1, [(1, 10), (1, 20), (2, 50)]).amounts() == [(4, 130)]
}

test "a near tie that the ranks can't settle goes to the closer pair" {
  var ring = empty_ring(2, each(false, true))
  for volume in [1_000_000_000, 0, 1_000_000_001] {
    var water = Parcel(max(volume, 1), 0, 0.0)
    if volume > 0 { water.mix(Parcel(1, 1, 0.0)) }
    ring.pour(:back, water)
  }

  expect ring.amounts() == [(1_000_000_001, 1), (1_000_000_003, 1)]
}

// At time 0, an age is the opposite of a time of entry.
fn expect_same_water(real: Parcel, plain: Water) {
  expect real.volume == plain.volume and real.salt == plain.salt
  expect real.worst_salt == plain.worst and real.best_salt == plain.best
  expect (real.entered + plain.age).abs() < 1e-6
}

// Few volumes and salinities give ties, and many give products beyond 128 bits.
table Scale | litres: Int   | salinities: Int {
  tied      | 2             | 2
  small     | 9             | 5
  usual     | 500_000       | 30_000
  near_tied | 2_000_000_000 | 1
  huge      | 2_000_000_000 | 1_000_000
}

// Pours into both or drains both, at random.
fn expect_same_change(edit rng: random.Rng, edit ring: Ring, edit plain: PlainCanal, scale: Scale) {
  end = End.all[rng.below(2)]
  if rng.below(4) == 0 {
    volume = min(rng.below(2 * scale.litres), ring.volume)
    expect_same_water(ring.drain(end, volume), plain.drain(end, volume))
  } else {
    age = F64(rng.below(1_000_000))
    var water = Parcel(rng.below(scale.litres), rng.below(scale.salinities), -age)
    water.mix(Parcel(1, rng.below(3), -age))
    ring.pour(end, water)
    salt = water.salt
    plain.pour(end, Water { volume: water.volume, salt, worst: salt, best: salt, age })
  }

  parcels = ring.parcels()
  expect parcels.size == plain.waters.size
  for i, water in parcels { expect_same_water(water, plain.waters[i]) }
}

test "a ring agrees with a plain list" (seed: u32, extra_slots: u8, scale: Scale) {
  capacity = 1 + Int(extra_slots) % 40
  var rng = random.new(seed), plain = PlainCanal { capacity }
  var ring = empty_ring(capacity, each(false, true))
  for _ in 0..120 { expect_same_change(edit rng, edit ring, edit plain, scale) }
}

test "a large ring agrees with a plain list too" {
  capacity = max_array_capacity + each(0, 1)
  scale = each(Scale.tied, :small, :usual, :near_tied)
  var rng = random.new(1), ring = Ring(capacity), plain = PlainCanal { capacity }
  while plain.waters.size < capacity { expect_same_change(edit rng, edit ring, edit plain, scale) }
  for _ in 0..400 { expect_same_change(edit rng, edit ring, edit plain, scale) }
}
