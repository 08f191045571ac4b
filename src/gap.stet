// Compares how far apart two pairs of parcels are in salinity. A salinity is a fraction, and so is
// the gap between two of them. Floats would get near ties wrong, so this is exact.

must not panic

part gap_terms

import ./parcel { Parcel, max_litres, max_salinity }

const max_pair_volume = 2 * max_litres

// Wide numbers are multiplied as two digits in this base.
const base: i128 = 1 << 52
type Digit = Int where 0 <= it < 1 << 52
type Wide = i128 where 0 <= it < base * base

// How many ranks there are to a milligram per litre.
const ranks_per_unit = 1 << 26

pub type Rank = Int where 0 <= it <= max_pair_volume + 1 + max_salinity * ranks_per_unit

// Stands for the rank where a parcel has no next one. No gap has it.
pub const no_rank = 0

// The difference in salinity is numerator / denominator, and volume is what the two parcels hold.
pub type Gap {
  pub readonly numerator: Wide,
  pub readonly denominator: Wide,
  pub readonly volume: Int,
}
  claim 0 < @denominator <= max_litres * max_litres
  claim @numerator <= max_salinity * @denominator
  claim 0 < @volume <= max_pair_volume

pub fn Gap.new(a: Parcel, b: Parcel) -> Gap {
  require a.volume > 0, b.volume > 0

  claim result.numerator == (a.salt * b.volume - b.salt * a.volume).abs()
  claim result.denominator == a.volume * b.volume
  claim result.volume == a.volume + b.volume
  claim gap_between(a, b) == result

  Gap {
    numerator: (i128(a.salt) * b.volume - i128(b.salt) * a.volume).abs(),
    denominator: i128(a.volume) * b.volume,
    volume: a.volume + b.volume,
  }
}

// The narrower gap merges first. If they tie, the pair with less water does, so that a canal of
// uniform salinity keeps parcels of even size, and so keeps track of their ages.
pub fn Gap.merges_before(self, other: Gap) -> Bool {
  claim result == precedes(self, other)
  claim if result { is_as_close(self, other) } else { is_as_close(other, self) }

  (our_high, our_low) = wide_product(@numerator, other.denominator)
  (their_high, their_low) = wide_product(other.numerator, @denominator)
  (our_high, our_low, @volume) < (their_high, their_low, other.volume)
}

// A summary that's quick to compare. A gap of lower rank always merges first, so only gaps of the
// same rank need `merges_before`.
pub fn Gap.rank(self) -> Rank {
  claim result == rank_of(self)

  if @numerator == 0 { return @volume }
  max_pair_volume + 1 + Int(@numerator * ranks_per_unit / @denominator)
}

// Whether all gaps of this rank tie. Those between parcels of equal salinity do, and they're
// common.
pub fn is_exact(rank: Int) -> Bool { rank <= max_pair_volume }

// Returns the high and low halves of a product that's too large for an i128.
fn wide_product(a: Wide, b: Wide) -> (i128, Wide) {
  claim result.0 * base * base + result.1 == a * b

  (a_high, a_low) = (Digit(a / base), Digit(a % base))
  (b_high, b_low) = (Digit(b / base), Digit(b % base))
  middle = times(a_high, b_low) + times(a_low, b_high)
  low = times(a_low, b_low) + middle % base * base
  (times(a_high, b_high) + middle / base + low / (base * base), low % (base * base))
}

fn times(a: Digit, b: Digit) -> Wide { i128(a) * b }
