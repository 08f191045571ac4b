// The terms that the ring's claims are stated in, and the lemmas that their proofs use.

part of ring

pub spec fn Ring.salt(self) -> Int { salt_in(@row.items()) }

// The most parcels that it keeps.
pub spec fn Ring.capacity(self) -> Int { @row.capacity() - 1 }

pub spec fn Ring.is_between(self, low: Int, high: Int) -> Bool {
  all_between(@row.items(), low, high)
}

// The new parcel has gone in at its end. Nothing else has changed, unless the ring was full, and
// then only that the closest neighbors have merged.
pub spec fn Ring.has_received(self, before: Ring, end: End, water: Parcel) -> Bool {
  opaque
  arrived = with_parcel(before.row.items(), end, water)
  if arrived.size <= @capacity() {
    identical(@row.items(), arrived)
  } else {
    any at in 0..arrived.size - 1 {
      is_closest(arrived, at) and is_merged(arrived, at, @row.items())
    }
  }
}

pub spec fn Ring.has_drained(self, before: Ring, end: End) -> Bool {
  opaque
  is_drained(before.row.items(), end, @row.items())
}

spec fn water_in(row: [Parcel]) -> Int { row.sum(water => water.volume) }

spec fn salt_in(row: [Parcel]) -> Int { row.sum(water => water.salt) }

spec fn worst_salt_in(row: [Parcel]) -> Int { row.sum(water => water.worst_salt) }

spec fn best_salt_in(row: [Parcel]) -> Int { row.sum(water => water.best_salt) }

spec fn all_between(row: [Parcel], low: Int, high: Int) -> Bool {
  every water in row { water.is_between(low, high) }
}

spec fn with_parcel(row: [Parcel], end: End, water: Parcel) -> [Parcel] {
  if end is :front { [water] + row } else { row + [water] }
}

spec fn is_pair_as_close(row: [Parcel], at: Int, other: Int) -> Bool {
  0 <= at < row.size - 1
    and 0 <= other < row.size - 1
    and is_as_close(row[at], row[at + 1], row[other], row[other + 1])
}

// No two neighbors are closer in salinity than the parcel at this position and the next.
spec fn is_closest(row: [Parcel], at: Int) -> Bool {
  0 <= at < row.size - 1 and every i in 0..row.size - 1 { is_pair_as_close(row, at, i) }
}

// One parcel has all the water and salt of two neighbors, the higher of their worst salinities and
// the lower of their best. The others are as they were, in order.
spec fn is_merged(before: [Parcel], at: Int, after: [Parcel]) -> Bool {
  0 <= at < after.size
    and after.size == before.size - 1
    and after[at].volume == before[at].volume + before[at + 1].volume
    and after[at].salt == before[at].salt + before[at + 1].salt
    and after[at].has_worst_of(before[at], before[at + 1])
    and after[at].has_best_of(before[at], before[at + 1])
    and every i in 0..after.size {
      i == at or identical(after[i], before[if i < at { i } else { i + 1 }])
    }
}

// Only water at one end has gone. The parcel that's now there may have lost a part, and those
// behind it are as they were, in order.
spec fn is_drained(before: [Parcel], end: End, after: [Parcel]) -> Bool {
  gone = if end is :front { before.size - after.size } else { 0 }
  outermost = if end is :front { 0 } else { after.size - 1 }
  after.size <= before.size and every i in 0..after.size {
    if i == outermost {
      identical(after[i], before[gone + i]) or is_rest_of(after[i], before[gone + i])
    } else {
      identical(after[i], before[gone + i])
    }
  }
}

// Some of a parcel's water has gone, with just its share of the salt, the worst salt and the best,
// rounded down.
spec fn is_rest_of(rest: Parcel, whole: Parcel) -> Bool {
  rest.volume < whole.volume
    and whole.salt - rest.salt == whole.salt * (whole.volume - rest.volume) / whole.volume
    and whole.worst_salt - rest.worst_salt
      == whole.worst_salt * (whole.volume - rest.volume) / whole.volume
    and whole.best_salt - rest.best_salt
      == whole.best_salt * (whole.volume - rest.volume) / whole.volume
}

// Only whole parcels have gone, from one end.
spec fn is_shortened(before: [Parcel], end: End, after: [Parcel]) -> Bool {
  gone = if end is :front { before.size - after.size } else { 0 }
  after.size <= before.size and every i in 0..after.size { identical(after[i], before[gone + i]) }
}

// No parcel is empty, and no rank is out of date.
spec fn is_ranked(row: [Parcel], ranks: [Int]) -> Bool {
  ranks.size == max(row.size - 1, 0)
    and (every water in row { water.volume > 0 })
    and every i in 0..ranks.size { ranks[i] == rank_of(row[i], row[i + 1]) }
}

proof fn ranks_pick_closer_pairs(row: [Parcel], ranks: [Int], at: Int) {
  require is_ranked(row, ranks), 0 <= at < ranks.size
  claim is_pair_as_close(row, at, at)
  claim every i in 0..ranks.size {
    if ranks[at] < ranks[i] or gap.is_exact(ranks[at]) { is_pair_as_close(row, at, i) }
  }

  prove every i in 0..ranks.size {
    if ranks[at] < ranks[i] or gap.is_exact(ranks[at]) { is_pair_as_close(row, at, i) }
  } by {
    gap.ranks_follow_closeness(row[at], row[at + 1], row[i], row[i + 1])
  }
}

proof fn closer_pairs_chain(row: [Parcel], at: Int, other: Int) {
  require every water in row { water.volume > 0 }
  require is_pair_as_close(row, at, other)
  claim is_pair_as_close(row, at, at)
  claim every i in 0..row.size - 1 {
    if is_pair_as_close(row, other, i) { is_pair_as_close(row, at, i) }
  }

  prove every i in 0..row.size - 1 {
    if is_pair_as_close(row, other, i) { is_pair_as_close(row, at, i) }
  } by {
    gap.closeness_is_transitive(
      row[at],
      row[at + 1],
      row[other],
      row[other + 1],
      row[i],
      row[i + 1],
    )
  }
}
