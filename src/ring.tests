import big
import random

// Builds a ring from (litres, salinity) pairs, poured in at the back.
fn ring_of(capacity: Capacity, waters: [(Int, Int)]) -> Ring {
  var ring = Ring(capacity)
  for (volume, salinity) in waters { ring.pour(:back, Parcel(volume, salinity, 0.0)) }
  ring
}

// The litres and milligrams of each parcel.
fn Ring.amounts(self) -> List<(Int, Int)> {
  @parcels().map(water => (Int(water.volume), Int(water.salt)))
}

test "water that turns back leaves in the opposite order" {
  var ring = ring_of(4, [(10, 1), (10, 2), (10, 3)])
  expect ring.drain(:front, 15).salt == 20
  ring.pour(:back, Parcel(15, 9, 0.0))
  expect ring.drain(:back, 20).salt == 150
  ring.pour(:front, Parcel(20, 7, 0.0))
  expect ring.amounts() == [(20, 140), (5, 10), (5, 15)]
}

test "a full ring merges its closest pair, wherever that is" {
  expect ring_of(3, [(1, 10), (1, 11), (1, 50), (1, 90)]).amounts() == [(2, 21), (1, 50), (1, 90)]
  expect ring_of(3, [(1, 10), (1, 51), (1, 50), (1, 90)]).amounts() == [(1, 10), (2, 101), (1, 90)]
  expect ring_of(3, [(1, 10), (1, 50), (1, 91), (1, 90)]).amounts() == [(1, 10), (1, 50), (2, 181)]
}

test "parcels of the same salinity don't merge unless they're neighbors" {
  expect ring_of(2, [(1, 10), (3, 50), (1, 10)]).amounts() == [(4, 160), (1, 10)]
}

test "a ring of one parcel is a stirred tank" {
  expect ring_of(1, [(1, 10), (1, 20), (2, 50)]).amounts() == [(4, 130)]
}

test "a near tie that the ranks can't settle goes to the closer pair" {
  var ring = Ring(2)
  for volume in [1_000_000_000, 0, 1_000_000_001] {
    var water = Parcel(max(volume, 1), 0, 0.0)
    if volume > 0 { water.merge(Parcel(1, 1, 0.0)) }
    ring.pour(:back, water)
  }

  expect ring.amounts() == [(1_000_000_001, 1), (1_000_000_003, 1)]
}

// The plain version: a list of litres and milligrams that works everything out afresh.
type PlainCanal { capacity: Int, waters: List<(Int, Int)> = [] }

// The gap between a parcel and the next, multiplied by both their volumes and by those of another
// pair, so that the two pairs have a common denominator.
fn PlainCanal.scaled_gap(self, at: Int, other: Int) -> big.Integer {
  ((volume, salt), (next_volume, next_salt)) = (@waters[at], @waters[at + 1])
  difference = product(salt, next_volume).sub(product(next_salt, volume))
  difference.abs().mul(product(@waters[other].0, @waters[other + 1].0))
}

fn product(a: Int, b: Int) -> big.Integer { big.Integer.from_int(a).mul(big.Integer.from_int(b)) }

fn PlainCanal.is_closer(self, i: Int, j: Int) -> Bool {
  order = @scaled_gap(i, j).compare(@scaled_gap(j, i))
  if order != 0 { return order < 0 }
  @waters[i].0 + @waters[i + 1].0 < @waters[j].0 + @waters[j + 1].0
}

fn PlainCanal.pour(edit self, end: End, water: (Int, Int)) {
  @waters.insert(if end is :front { 0 } else { @waters.size }, water)
  if @waters.size <= @capacity { return }
  var best = 0
  for i in 1..@waters.size - 1 {
    if @is_closer(i, best) { best = i }
  }

  (volume, salt) = @waters.remove(best + 1)
  @waters[best] = (@waters[best].0 + volume, @waters[best].1 + salt)
}

// Returns the salt that was drained.
fn PlainCanal.drain(edit self, end: End, litres: Int) -> Int {
  if end is :back { @waters.reverse() }
  var left = litres, drained = 0
  while left > 0 {
    (volume, salt) = @waters.remove(0)
    taken = min(left, volume)
    share = Int(i128(salt) * taken / volume)
    if taken < volume { @waters.insert(0, (volume - taken, salt - share)) }
    left -= taken
    drained += share
  }

  if end is :back { @waters.reverse() }
  drained
}

// Few volumes and salinities give ties, and many give products beyond 128 bits.
table Scale | litres: Int   | salinities: Int {
  tied      | 2             | 2
  small     | 9             | 5
  usual     | 500_000       | 30_000
  near_tied | 2_000_000_000 | 1
  huge      | 2_000_000_000 | 1_000_000
}

test "a ring agrees with a plain list" (seed: u32, extra_slots: u8, scale: Scale) {
  capacity = 1 + Int(extra_slots) % 40
  var rng = random.new(seed), ring = Ring(capacity), plain = PlainCanal { capacity }
  for _ in 0..120 {
    end = End.all[rng.below(2)]
    if rng.below(4) == 0 {
      volume = min(rng.below(2 * scale.litres), ring.volume)
      drained = ring.drain(end, volume)
      expect drained.volume == volume and drained.salt == plain.drain(end, volume)
    } else {
      var water = Parcel(rng.below(scale.litres), rng.below(scale.salinities), 0.0)
      water.merge(Parcel(1, rng.below(3), 0.0))
      ring.pour(end, water)
      plain.pour(end, (water.volume, water.salt))
    }

    expect ring.amounts() == plain.waters
  }
}
