// The terms that the ring's claims are stated in, and the lemmas that their proofs use.

part of ring

import ./end { End }

spec fn AnyStore.items(self) -> [Parcel] {
  match self {
    :array(store) => store.items()
    :linked(store) => store.items()
  }
}

spec fn AnyStore.slot_count(self) -> Int {
  match self {
    :array(store) => store.slot_count()
    :linked(store) => store.slot_count()
  }
}

pub spec fn Ring.salt(self) -> Int { salt_in(@store.items()) }

// The most parcels that it keeps.
pub spec fn Ring.capacity(self) -> Int { @store.slot_count() - 1 }

pub spec fn Ring.is_between(self, low: Int, high: Int) -> Bool {
  all_between(@store.items(), low, high)
}

// The new parcel has gone in at its end. Nothing else has changed, unless the ring was full, and
// then only that the closest neighbors have merged.
pub spec fn Ring.has_received(self, before: Ring, end: End, water: Parcel) -> Bool {
  opaque
  is_settled(with_parcel(before.store.items(), end, water), @capacity(), @store.items())
}

spec fn is_settled(arrived: [Parcel], capacity: Int, after: [Parcel]) -> Bool {
  if arrived.size <= capacity {
    identical(after, arrived)
  } else {
    any at in 0..arrived.size - 1 { is_closest(arrived, at) and is_merged(arrived, at, after) }
  }
}

pub spec fn Ring.has_drained(self, before: Ring, end: End) -> Bool {
  opaque
  is_drained(before.store.items(), end, @store.items())
}

spec fn water_in(parcels: [Parcel]) -> Int { parcels.sum(water => water.volume) }

spec fn salt_in(parcels: [Parcel]) -> Int { parcels.sum(water => water.salt) }

spec fn worst_salt_in(parcels: [Parcel]) -> Int { parcels.sum(water => water.worst_salt) }

spec fn best_salt_in(parcels: [Parcel]) -> Int { parcels.sum(water => water.best_salt) }

spec fn all_between(parcels: [Parcel], low: Int, high: Int) -> Bool {
  every water in parcels { water.is_between(low, high) }
}

// Only water at one end has gone. The parcel that's now there may have lost a part, and those
// behind it are as they were, in order.
spec fn is_drained(before: [Parcel], end: End, after: [Parcel]) -> Bool {
  gone = if end is :front { before.size - after.size } else { 0 }
  outermost = if end is :front { 0 } else { after.size - 1 }
  after.size <= before.size and every i in 0..after.size {
    if i == outermost {
      identical(after[i], before[gone + i]) or is_rest_of(after[i], before[gone + i])
    } else {
      identical(after[i], before[gone + i])
    }
  }
}

// Some of a parcel's water has gone, with just its share of the salt, the worst salt and the best,
// rounded down.
spec fn is_rest_of(rest: Parcel, whole: Parcel) -> Bool {
  rest.volume < whole.volume
    and whole.salt - rest.salt == whole.salt * (whole.volume - rest.volume) / whole.volume
    and whole.worst_salt - rest.worst_salt
      == whole.worst_salt * (whole.volume - rest.volume) / whole.volume
    and whole.best_salt - rest.best_salt
      == whole.best_salt * (whole.volume - rest.volume) / whole.volume
}

// Only whole parcels have gone, from one end.
spec fn is_shortened(before: [Parcel], end: End, after: [Parcel]) -> Bool {
  gone = if end is :front { before.size - after.size } else { 0 }
  after.size <= before.size and every i in 0..after.size { identical(after[i], before[gone + i]) }
}

proof fn merging_conserves(before: [Parcel], after: [Parcel]) {
  require any at in 0..after.size { is_merged(before, at, after) }
  claim water_in(after) == water_in(before) and salt_in(after) == salt_in(before)
  claim every low: Salinity, high: Salinity {
    if all_between(before, low, high) { all_between(after, low, high) }
  }

  at = range_list(0, after.size).find_where(i => is_merged(before, i, after)) else 0
  prove is_merged(before, at, after)
  prove identical(after, before.without(at + 1).with_item_at(at, after[at]))
}
