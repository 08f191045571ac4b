// The water in one canal: a line of parcels that's filled and drained at either end, and never
// takes more memory than it began with.

part ring_terms

import ./array_store { ArrayStore }
import ./end { End }
import ./linked_store { LinkedStore }
import ./parcel { Litres, Parcel, Salinity, max_litres }
import ./store { Store, is_closest, is_merged, with_parcel }

pub type Capacity = Int where 1 <= it <= 1_000_000

// Both kinds make the same merges. The box keeps a network of array stores compact in memory.
type AnyStore = array(ArrayStore) | linked(Box<LinkedStore>)

// An array store is the quicker up to about here.
const max_array_capacity = 512

pub type Ring {
  // It has one more slot than the capacity, so that an arriving parcel can be one of the pair that
  // merges.
  store: AnyStore,
  pub readonly volume: Litres,
}
  claim 2 <= @store.slot_count() and @store.items().size < @store.slot_count()
  claim @volume == water_in(@store.items())

pub fn Ring.new(capacity: Capacity) -> Ring {
  claim result.capacity() == capacity and result.volume == 0 and result.salt() == 0

  store = if capacity <= max_array_capacity {
    AnyStore.array(ArrayStore(capacity + 1))
  } else {
    AnyStore.linked(Box.of(LinkedStore(capacity + 1)))
  }

  Ring { store, volume: 0 }
}

// From front to back.
pub fn Ring.parcels(self) -> List<Parcel> {
  claim identical(result, @store.items())

  match @store {
    :array(store) => store.parcels()
    :linked(store) => store.parcels()
  }
}

// Adds a parcel at one end. If the ring was full already, the closest pair then merges, and the new
// parcel may be one of that pair.
pub fn Ring.pour(edit self, end: End, water: Parcel) {
  require 0 < water.volume <= max_litres - @volume
  claim never allocates
  claim @volume == old @volume + water.volume
  claim salt_in(@store.items()) == salt_in(old @store.items()) + water.salt
  claim @has_received(old self, end, water)
  claim @store.slot_count() == old @store.slot_count()

  // No water becomes saltier or fresher than all that it came from.
  claim every low: Salinity, high: Salinity {
    if (old self).is_between(low, high) and water.is_between(low, high) { @is_between(low, high) }
  }

  match edit @store {
    :array(store) => add_parcel(edit store, end, water)
    :linked(store) => add_parcel<LinkedStore>(edit store, end, water)
  }

  @volume += water.volume
}

// Takes the water that's nearest one end, and returns it mixed.
pub fn Ring.drain(edit self, end: End, volume: Litres) -> Parcel {
  require volume <= @volume
  claim never allocates
  claim result.volume == volume and @volume == old @volume - volume
  claim salt_in(@store.items()) + result.salt == salt_in(old @store.items())
  claim worst_salt_in(@store.items()) + result.worst_salt == worst_salt_in(old @store.items())
  claim best_salt_in(@store.items()) + result.best_salt == best_salt_in(old @store.items())
  claim @has_drained(old self, end)
  claim @store.slot_count() == old @store.slot_count()
  claim every low: Salinity, high: Salinity {
    if (old self).is_between(low, high) { @is_between(low, high) and result.is_between(low, high) }
  }

  var drained = Parcel.empty()
  while drained.volume < volume {
    invariant drained.volume <= volume and water_in(@store.items()) + drained.volume == @volume

    // Only the last parcel to be reached is split, so its share is rounded just once.
    invariant drained.volume == volume or is_shortened(old @store.items(), end, @store.items())

    wanted = volume - drained.volume
    drained.mix(match edit @store {
      :array(store) => take_outermost(edit store, end, wanted)
      :linked(store) => take_outermost<LinkedStore>(edit store, end, wanted)
    })
  }

  @volume -= volume
  drained
}

fn add_parcel<R: Store>(edit store: R, end: End, water: Parcel) {
  proved require store.size() < store.slot_count()
  claim store.size() < store.slot_count() and store.slot_count() == old store.slot_count()
  claim water_in(store.items()) == water_in(old store.items()) + water.volume
  claim salt_in(store.items()) == salt_in(old store.items()) + water.salt
  claim is_settled(
    with_parcel(old store.items(), end, water),
    store.slot_count() - 1,
    store.items(),
  )
  claim every low: Salinity, high: Salinity {
    if all_between(old store.items(), low, high) and water.is_between(low, high) {
      all_between(store.items(), low, high)
    }
  }

  store.push(end, water)
  if store.size() == store.slot_count() {
    spec arrived = store.items()
    store.merge_closest()
    proof merging_conserves(arrived, store.items())
  }
}

// Takes the parcel at one end, or just a part of it if it has more than is wanted.
fn take_outermost<R: Store>(edit store: R, end: End, wanted: Litres) -> Parcel {
  proved require store.size() > 0, wanted > 0
  claim result.volume <= wanted
  claim water_in(store.items()) + result.volume == water_in(old store.items())
  claim salt_in(store.items()) + result.salt == salt_in(old store.items())
  claim worst_salt_in(store.items()) + result.worst_salt == worst_salt_in(old store.items())
  claim best_salt_in(store.items()) + result.best_salt == best_salt_in(old store.items())
  claim is_drained(old store.items(), end, store.items())
  claim result.volume == wanted or is_shortened(old store.items(), end, store.items())
  claim store.slot_count() == old store.slot_count()
  claim every low: Salinity, high: Salinity {
    if all_between(old store.items(), low, high) {
      all_between(store.items(), low, high) and result.is_between(low, high)
    }
  }

  var water = store.outermost(end)
  if water.volume <= wanted {
    store.remove_outermost(end)
    return water
  }

  part = water.split_off(wanted)
  store.replace_outermost(end, water)
  part
}
