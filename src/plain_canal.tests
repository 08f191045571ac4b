// The plain version of a ring: a list that works everything out afresh. It shares no code with the
// real one, and it keeps the age of its water where that keeps a time of entry.

import big
import ./end { End }

// The worst and the best are the salt that it would have at those salinities. The age is in
// seconds.
pub data Water { volume: Int = 0, salt: Int = 0, worst: Int = 0, best: Int = 0, age: F64 = 0.0 }

pub fn Water.salinity(self) -> F64 { F64(@salt) / F64(@volume) }

pub fn Water.scoop(edit self, volume: Int) -> Water {
  if volume == 0 { return Water {} }
  salt = Int(i128(@salt) * volume / @volume)
  worst = Int(i128(@worst) * volume / @volume)
  best = Int(i128(@best) * volume / @volume)
  @volume -= volume
  @salt -= salt
  @worst -= worst
  @best -= best
  Water { volume, salt, worst, best, age: @age }
}

pub fn mix(waters: [Water]) -> Water {
  volume = waters.sum(water => water.volume)
  var age = 0.0
  for water in waters { age += water.age * F64(water.volume) / F64(max(volume, 1)) }
  Water {
    volume,
    salt: waters.sum(water => water.salt),
    worst: waters.sum(water => water.worst),
    best: waters.sum(water => water.best),
    age,
  }
}

pub data PlainCanal { capacity: Int, waters: List<Water> = [] }

// The gap between a parcel and the next, multiplied by both their volumes and by those of another
// pair, so that the two pairs have a common denominator.
fn PlainCanal.scaled_gap(self, at: Int, other: Int) -> big.Integer {
  (water, next) = (@waters[at], @waters[at + 1])
  difference = product(water.salt, next.volume).sub(product(next.salt, water.volume))
  difference.abs().mul(product(@waters[other].volume, @waters[other + 1].volume))
}

fn product(a: Int, b: Int) -> big.Integer { big.Integer.from_int(a).mul(big.Integer.from_int(b)) }

fn PlainCanal.is_closer(self, i: Int, j: Int) -> Bool {
  order = @scaled_gap(i, j).compare(@scaled_gap(j, i))
  if order != 0 { return order < 0 }
  @waters[i].volume + @waters[i + 1].volume < @waters[j].volume + @waters[j + 1].volume
}

pub fn PlainCanal.pour(edit self, end: End, water: Water) {
  @waters.insert(if end is :front { 0 } else { @waters.size }, water)
  if @waters.size <= @capacity { return }
  var best = 0
  for i in 1..@waters.size - 1 {
    if @is_closer(i, best) { best = i }
  }

  next = @waters.remove(best + 1)
  pair = [@waters[best], next]
  var merged = mix(pair)
  for one in pair {
    at_its_worst = (i128(one.worst) * merged.volume + one.volume - 1) / one.volume
    merged.worst = max(merged.worst, Int(at_its_worst))
    merged.best = min(merged.best, Int(i128(one.best) * merged.volume / one.volume))
  }

  @waters[best] = merged
}

pub fn PlainCanal.drain(edit self, end: End, litres: Int) -> Water {
  var left = litres, drained = List<Water>()
  while left > 0 {
    at = if end is :front { 0 } else { @waters.size - 1 }
    taken = min(left, @waters[at].volume)
    drained.push(@waters[at].scoop(taken))
    if @waters[at].volume == 0 { _ = @waters.remove(at) }
    left -= taken
  }

  mix(drained)
}
