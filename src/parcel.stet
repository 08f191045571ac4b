// A parcel is a well-mixed body of water. Every move of water or salt in the program is one of the
// two operations here, a split or a merge.

must not panic

// A billion cubic metres, at a kilogram of salt to the litre, is as much salt as an Int can count.
pub const max_litres = 1_000_000_000_000
pub const max_salinity = 1_000_000

pub type Litres = Int where 0 <= it <= max_litres
pub type Milligrams = Int where 0 <= it <= max_litres * max_salinity

// In milligrams to the litre.
pub type Salinity = Int where 0 <= it <= max_salinity

pub type Parcel {
  pub readonly volume: Litres,
  pub readonly salt: Milligrams,

  // When its water entered the network, on average, in seconds since the season began.
  pub readonly entered: F64,
}
  claim @salt <= @volume * max_salinity

pub fn Parcel.new(volume: Litres, salinity: Salinity, entered: F64) -> Parcel {
  claim result.volume == volume and result.salt == volume * salinity

  Parcel { volume, salt: volume * salinity, entered }
}

pub fn Parcel.empty() -> Parcel { Parcel { volume: 0, salt: 0, entered: 0.0 } }

// In milligrams to the litre. It's rounded, so it's only for display.
pub fn Parcel.salinity(self) -> F64 { F64(@salt) / F64(@volume) }

// Takes some of the water away, with its share of the salt. The share is rounded down, and the
// fraction of a milligram stays behind.
pub fn Parcel.split_off(edit self, volume: Litres) -> Parcel {
  require volume <= @volume

  claim result.volume == volume and @volume + volume == old @volume
  claim @salt + result.salt == old @salt
  claim if volume > 0 { result.salt == old @salt * volume / old @volume }

  // Rounding never takes either part outside a range of salinities that the whole was in.
  claim every low: Salinity, high: Salinity {
    if (old self).is_between(low, high) { @is_between(low, high) and result.is_between(low, high) }
  }

  salt = if volume == @volume { @salt } else { Int(i128(@salt) * volume / @volume) }

  // The last claim has two halves. Neither part is fresher.
  prove every level: Salinity {
    if @salt >= level * @volume {
      salt >= level * volume and @salt - salt >= level * (@volume - volume)
    }
  }

  // And neither is saltier.
  prove every level: Salinity {
    if @salt <= level * @volume {
      salt <= level * volume and @salt - salt <= level * (@volume - volume)
    }
  }

  @volume -= volume
  @salt -= salt
  Parcel { volume, salt, entered: @entered }
}

pub fn Parcel.merge(edit self, other: Parcel) {
  require @volume + other.volume <= max_litres

  claim @volume == old @volume + other.volume
  claim @salt == old @salt + other.salt
  claim every low: Salinity, high: Salinity {
    if (old self).is_between(low, high) and other.is_between(low, high) { @is_between(low, high) }
  }

  if @volume == 0 {
    self = other
    return
  }

  @volume += other.volume
  @salt += other.salt
  @entered += (other.entered - @entered) * F64(other.volume) / F64(@volume)
}

pub spec fn Parcel.is_between(self, low: Int, high: Int) -> Bool {
  low * @volume <= @salt <= high * @volume
}
