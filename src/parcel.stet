// A parcel is a well-mixed body of water. Every move of water or salt in the program is one of the
// operations here, a split, a mix or a merge.

must not panic

// A billion cubic metres, at a kilogram of salt to the litre, is as much salt as an Int can count.
pub const max_litres = 1_000_000_000_000
pub const max_salinity = 1_000_000

pub type Litres = Int where 0 <= it <= max_litres
pub type Milligrams = Int where 0 <= it <= max_litres * max_salinity

// In milligrams to the litre.
pub type Salinity = Int where 0 <= it <= max_salinity

pub type Parcel {
  pub readonly volume: Litres,
  pub readonly salt: Milligrams,

  // The salt that it would have at its worst and its best salinity, which allow for what full rings
  // have averaged away. They're rounded just as the salt is, so they equal it until a ring merges.
  pub readonly worst_salt: Milligrams,
  pub readonly best_salt: Milligrams,

  // When its water entered the network, on average, in seconds since the season began.
  pub readonly entered: F64,
}
  claim @best_salt <= @salt <= @worst_salt <= @volume * max_salinity

pub fn Parcel.new(volume: Litres, salinity: Salinity, entered: F64) -> Parcel {
  claim result.volume == volume and result.salt == volume * salinity
  claim result.worst_salt == result.salt and result.best_salt == result.salt

  salt = volume * salinity
  Parcel { volume, salt, worst_salt: salt, best_salt: salt, entered }
}

pub fn Parcel.empty() -> Parcel {
  Parcel { volume: 0, salt: 0, worst_salt: 0, best_salt: 0, entered: 0.0 }
}

// In milligrams to the litre. It's rounded, so it's only for display.
pub fn Parcel.salinity(self) -> F64 { F64(@salt) / F64(@volume) }

// Takes some of the water away, with its share of the salt. The share is rounded down, and the
// fraction of a milligram stays behind.
pub inline fn Parcel.split_off(edit self, volume: Litres) -> Parcel {
  require volume <= @volume

  claim result.volume == volume and @volume + volume == old @volume
  claim @salt + result.salt == old @salt
  claim if volume > 0 { result.salt == old @salt * volume / old @volume }
  claim @worst_salt + result.worst_salt == old @worst_salt
  claim if volume > 0 { result.worst_salt == old @worst_salt * volume / old @volume }
  claim @best_salt + result.best_salt == old @best_salt
  claim if volume > 0 { result.best_salt == old @best_salt * volume / old @volume }

  // Rounding never takes either part outside a range of salinities that the whole was in.
  claim every low: Salinity, high: Salinity {
    if (old self).is_between(low, high) { @is_between(low, high) and result.is_between(low, high) }
  }

  salt = share(@salt, volume, @volume)
  worst_salt = share(@worst_salt, volume, @volume)
  best_salt = share(@best_salt, volume, @volume)
  @volume -= volume
  @salt -= salt
  @worst_salt -= worst_salt
  @best_salt -= best_salt
  Parcel { volume, salt, worst_salt, best_salt, entered: @entered }
}

// The salt that goes with a part of some water.
fn share(salt: Milligrams, part: Litres, whole: Litres) -> Milligrams {
  require part <= whole

  claim result <= salt

  // Neither the part nor the rest is fresher than the whole, and neither is saltier.
  claim every level: Salinity {
    if salt >= level * whole {
      result >= level * part and salt - result >= level * (whole - part)
    }
  }

  claim every level: Salinity {
    if salt <= level * whole {
      result <= level * part and salt - result <= level * (whole - part)
    }
  }

  if part == whole { salt } else { Int(i128(salt) * part / whole) }
}

// Stirs two waters together, as at a junction. Their worst and best salinities are averaged too.
pub fn Parcel.mix(edit self, other: Parcel) {
  require @volume + other.volume <= max_litres

  claim @volume == old @volume + other.volume
  claim @salt == old @salt + other.salt
  claim @worst_salt == old @worst_salt + other.worst_salt
  claim @best_salt == old @best_salt + other.best_salt
  claim every low: Salinity, high: Salinity {
    if (old self).is_between(low, high) and other.is_between(low, high) { @is_between(low, high) }
  }

  if @volume == 0 {
    self = other
    return
  }

  @volume += other.volume
  @salt += other.salt
  @worst_salt += other.worst_salt
  @best_salt += other.best_salt
  @entered += (other.entered - @entered) * F64(other.volume) / F64(@volume)
}

// A full ring's merge. These waters haven't really mixed, so any part of the result may be as salty
// as the worse of them, or as fresh as the better.
pub fn Parcel.merge(edit self, other: Parcel) {
  require @volume > 0, other.volume > 0, @volume + other.volume <= max_litres

  claim @volume == old @volume + other.volume
  claim @salt == old @salt + other.salt
  claim @has_worst_of(old self, other) and @has_best_of(old self, other)

  is_other_worse = i128(other.worst_salt) * @volume > i128(@worst_salt) * other.volume
  worse = if is_other_worse { other } else { self }
  is_other_better = i128(other.best_salt) * @volume < i128(@best_salt) * other.volume
  better = if is_other_better { other } else { self }
  @mix(other)
  @worst_salt = Int((i128(worse.worst_salt) * @volume + worse.volume - 1) / worse.volume)
  @best_salt = Int(i128(better.best_salt) * @volume / better.volume)
}

// Its worst salinity is the higher of theirs, rounded up by less than a milligram in all.
pub spec fn Parcel.has_worst_of(self, a: Parcel, b: Parcel) -> Bool {
  opaque
  covers(@worst_salt, @volume, a)
    and covers(@worst_salt, @volume, b)
    and not (covers(@worst_salt - 1, @volume, a) and covers(@worst_salt - 1, @volume, b))
}

// So much salt in so many litres is no fresher than this water at its worst.
spec fn covers(salt: Int, litres: Int, water: Parcel) -> Bool {
  salt * water.volume >= water.worst_salt * litres
}

// Its best salinity is the lower of theirs, rounded down by less than a milligram in all.
pub spec fn Parcel.has_best_of(self, a: Parcel, b: Parcel) -> Bool {
  opaque
  stays_under(@best_salt, @volume, a)
    and stays_under(@best_salt, @volume, b)
    and not (stays_under(@best_salt + 1, @volume, a) and stays_under(@best_salt + 1, @volume, b))
}

// So much salt in so many litres is no saltier than this water at its best.
spec fn stays_under(salt: Int, litres: Int, water: Parcel) -> Bool {
  salt * water.volume <= water.best_salt * litres
}

pub spec fn Parcel.is_between(self, low: Int, high: Int) -> Bool {
  low * @volume <= @salt <= high * @volume
}
