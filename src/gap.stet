// Compares how far apart two pairs of parcels are in salinity. A salinity is a fraction, and so is
// the gap between two of them. Floats would get near ties wrong, so this is exact.

must not panic

import ./parcel { Parcel, max_litres, max_salinity }

const max_pair_volume = 2 * max_litres

// Wide numbers are multiplied as two digits in this base.
const base: i128 = 1 << 52
type Digit = Int where 0 <= it < 1 << 52
type Wide = i128 where 0 <= it < base * base

// How many ranks there are to a milligram per litre.
const ranks_per_unit = 1 << 26

pub type Rank = Int where 0 <= it <= max_pair_volume + 1 + max_salinity * ranks_per_unit

// The difference in salinity is numerator / denominator, and volume is what the two parcels hold.
pub type Gap {
  pub readonly numerator: Wide,
  pub readonly denominator: Wide,
  pub readonly volume: Int,
}
  claim 0 < @denominator <= max_litres * max_litres
  claim @numerator <= max_salinity * @denominator
  claim 0 < @volume <= max_pair_volume

pub fn Gap.new(a: Parcel, b: Parcel) -> Gap {
  require a.volume > 0, b.volume > 0

  claim result.numerator == (a.salt * b.volume - b.salt * a.volume).abs()
  claim result.denominator == a.volume * b.volume
  claim result.volume == a.volume + b.volume

  Gap {
    numerator: (i128(a.salt) * b.volume - i128(b.salt) * a.volume).abs(),
    denominator: i128(a.volume) * b.volume,
    volume: a.volume + b.volume,
  }
}

// The narrower gap merges first. If they tie, the pair with less water does, so that a canal of
// uniform salinity keeps parcels of even size, and so keeps track of their ages.
pub fn Gap.merges_before(self, other: Gap) -> Bool {
  claim result == precedes(self, other)

  (our_high, our_low) = wide_product(@numerator, other.denominator)
  (their_high, their_low) = wide_product(other.numerator, @denominator)
  (our_high, our_low, @volume) < (their_high, their_low, other.volume)
}

pub spec fn precedes(a: Gap, b: Gap) -> Bool {
  ours = a.numerator * b.denominator
  theirs = b.numerator * a.denominator
  ours < theirs or (ours == theirs and a.volume < b.volume)
}

// A summary that's quick to compare. A gap of lower rank always merges first, so only gaps of the
// same rank need `merges_before`.
pub fn Gap.rank(self) -> Rank {
  if @numerator == 0 { return @volume }
  max_pair_volume + 1 + Int(@numerator * ranks_per_unit / @denominator)
}

// Whether all gaps of this rank tie. Those between parcels of equal salinity do, and they're
// common.
pub fn is_exact(rank: Int) -> Bool { rank <= max_pair_volume }

// The terms in which the ring states its rule, and what it needs to know of them.

// The difference between the salinities of two parcels, times both their volumes.
spec fn spread(a: Parcel, b: Parcel) -> Int { (a.salt * b.volume - b.salt * a.volume).abs() }

// The salinities of a and b differ by no more than those of c and d.
pub spec fn is_as_close(a: Parcel, b: Parcel, c: Parcel, d: Parcel) -> Bool {
  opaque
  spread(a, b) * (c.volume * d.volume) <= spread(c, d) * (a.volume * b.volume)
}

pub spec fn Gap.separates(self, a: Parcel, b: Parcel) -> Bool {
  opaque
  @numerator == spread(a, b) and @denominator == a.volume * b.volume
}

// It's no wider than the other.
pub spec fn Gap.is_within(self, other: Gap) -> Bool {
  opaque
  @numerator * other.denominator <= other.numerator * @denominator
}

pub spec fn rank_of(a: Parcel, b: Parcel) -> Int {
  opaque
  if spread(a, b) == 0 or a.volume * b.volume == 0 { return a.volume + b.volume }
  max_pair_volume + 1 + spread(a, b) * ranks_per_unit / (a.volume * b.volume)
}

pub proof fn ranks_follow_closeness(a: Parcel, b: Parcel, c: Parcel, d: Parcel) {
  require a.volume > 0, b.volume > 0, c.volume > 0, d.volume > 0
  claim if rank_of(a, b) < rank_of(c, d) or rank_of(a, b) <= max_pair_volume {
    is_as_close(a, b, c, d)
  }

  lower_quotient(
    spread(a, b) * ranks_per_unit,
    a.volume * b.volume,
    spread(c, d) * ranks_per_unit,
    c.volume * d.volume,
  )
}

pub proof fn closeness_is_transitive(
  a: Parcel,
  b: Parcel,
  c: Parcel,
  d: Parcel,
  e: Parcel,
  f: Parcel,
) {
  require c.volume > 0, d.volume > 0
  claim if is_as_close(a, b, c, d) and is_as_close(c, d, e, f) { is_as_close(a, b, e, f) }

  fractions_are_ordered(
    spread(a, b),
    a.volume * b.volume,
    spread(c, d),
    c.volume * d.volume,
    spread(e, f),
    e.volume * f.volume,
  )
}

pub proof fn narrower_is_closer(ours: Gap, theirs: Gap) {
  claim every a: Parcel, b: Parcel, c: Parcel, d: Parcel {
    if ours.separates(a, b) and theirs.separates(c, d) and ours.is_within(theirs) {
      is_as_close(a, b, c, d)
    }
  }
}

pub proof fn width_is_transitive(a: Gap, b: Gap, c: Gap) {
  claim if a.is_within(b) and b.is_within(c) { a.is_within(c) }
}

proof fn fractions_are_ordered(a: Int, b: Int, c: Int, d: Int, e: Int, f: Int) {
  require b >= 0, d > 0, f >= 0
  claim if a * d <= c * b and c * f <= e * d { a * f <= e * b }
}

pub proof fn lower_rank_merges_first(a: Gap, b: Gap) {
  claim if a.rank() < b.rank() { precedes(a, b) }

  lower_quotient(
    a.numerator * ranks_per_unit,
    a.denominator,
    b.numerator * ranks_per_unit,
    b.denominator,
  )
}

proof fn lower_quotient(a: Int, b: Int, c: Int, d: Int) {
  require a >= 0, b > 0, c >= 0, d > 0
  claim if a / b < c / d { a * d < c * b }

  if a / b < c / d { prove a * d < c / d * b * d }
}

// Returns the high and low halves of a product that's too large for an i128.
fn wide_product(a: Wide, b: Wide) -> (i128, Wide) {
  claim result.0 * base * base + result.1 == a * b

  (a_high, a_low) = (Digit(a / base), Digit(a % base))
  (b_high, b_low) = (Digit(b / base), Digit(b % base))
  middle = times(a_high, b_low) + times(a_low, b_high)
  low = times(a_low, b_low) + middle % base * base
  (times(a_high, b_high) + middle / base + low / (base * base), low % (base * base))
}

fn times(a: Digit, b: Digit) -> Wide { i128(a) * b }
