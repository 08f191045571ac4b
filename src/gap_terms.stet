// The terms in which every claim says which parcels are closer, and the lemmas about them.

part of gap

// The gap between the parcel at this position and the next, if there are both.
pub spec fn gap_at(parcels: [Parcel], at: Int) -> Gap? {
  if 0 <= at < parcels.size - 1 { gap_between(parcels[at], parcels[at + 1]) } else { none }
}

// An empty parcel has no salinity, and so no gap.
pub spec fn gap_between(a: Parcel, b: Parcel) -> Gap? {
  opaque

  claim (result is none) == (a.volume == 0 or b.volume == 0)

  if a.volume == 0 or b.volume == 0 { return none }
  Gap {
    numerator: (a.salt * b.volume - b.salt * a.volume).abs(),
    denominator: a.volume * b.volume,
    volume: a.volume + b.volume,
  }
}

// The salinities across one gap differ by no more than those across the other. Where there's no
// gap, that counts as the farthest of all.
pub spec fn is_as_close(one: Gap?, other: Gap?) -> Bool {
  opaque
  theirs = other else return true
  one is some(ours) and ours.numerator * theirs.denominator <= theirs.numerator * ours.denominator
}

// It's closer, or just as close with less water.
pub spec fn precedes(one: Gap, other: Gap) -> Bool {
  is_as_close(one, other) and (not is_as_close(other, one) or one.volume < other.volume)
}

pub spec fn rank_of(ranked: Gap?) -> Int {
  opaque

  claim (result == no_rank) == (ranked is none)

  Gap { numerator, denominator, volume } = ranked else return no_rank
  if numerator == 0 {
    volume
  } else {
    max_pair_volume + 1 + numerator * ranks_per_unit / denominator
  }
}

pub proof fn ranks_follow_closeness(one: Gap?, other: Gap?) {
  claim if one is some(ours) and other is some(theirs) and rank_of(one) < rank_of(other) {
    precedes(ours, theirs)
  }

  claim if one is not none and is_exact(rank_of(one)) { is_as_close(one, other) }

  if one is some(ours) and other is some(theirs) {
    lower_quotient(
      ours.numerator * ranks_per_unit,
      ours.denominator,
      theirs.numerator * ranks_per_unit,
      theirs.denominator,
    )
  }
}

pub proof fn closeness_is_transitive(one: Gap?, other: Gap?) {
  require is_as_close(one, other)
  claim every third: Gap? {
    if is_as_close(other, third) { is_as_close(one, third) }
  }
}

proof fn lower_quotient(a: Int, b: Int, c: Int, d: Int) {
  require a >= 0, b > 0, c >= 0, d > 0
  claim if a / b < c / d { a * d < c * b }

  if a / b < c / d { prove a * d < c / d * b * d }
}
