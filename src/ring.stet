// The water in one canal: a row of parcels that's filled and drained at either end, and never
// takes more memory than it began with.

part ring_terms

import ./end { End }
import ./long_row { LongRow }
import ./parcel { Litres, Parcel, Salinity, max_litres }
import ./row { Row, is_closest, is_merged, with_parcel }
import ./short_row { ShortRow }

pub type Capacity = Int where 1 <= it <= 1_000_000

// Both kinds make the same merges. The box keeps a network of short rows compact in memory.
type AnyRow = short(ShortRow) | long(Box<LongRow>)

// A short row is the quicker up to about here.
const max_short_capacity = 512

pub type Ring {
  // It has one more slot than the capacity, so that an arriving parcel can be one of the pair that
  // merges.
  row: AnyRow,
  pub readonly volume: Litres,
}
  claim 2 <= @row.capacity() and @row.items().size < @row.capacity()
  claim @volume == water_in(@row.items())

pub fn Ring.new(capacity: Capacity) -> Ring {
  claim result.capacity() == capacity and result.volume == 0 and result.salt() == 0

  row = if capacity <= max_short_capacity {
    AnyRow.short(ShortRow(capacity + 1))
  } else {
    AnyRow.long(Box.of(LongRow(capacity + 1)))
  }

  Ring { row, volume: 0 }
}

// From front to back.
pub fn Ring.parcels(self) -> List<Parcel> {
  claim identical(result, @row.items())

  match @row {
    :short(row) => row.parcels()
    :long(row) => row.parcels()
  }
}

// Adds a parcel at one end. If that fills the ring, the closest pair merges.
pub fn Ring.pour(edit self, end: End, water: Parcel) {
  require 0 < water.volume <= max_litres - @volume
  claim never allocates
  claim @volume == old @volume + water.volume
  claim salt_in(@row.items()) == salt_in(old @row.items()) + water.salt
  claim @has_received(old self, end, water)
  claim @row.capacity() == old @row.capacity()

  // No water becomes saltier or fresher than all that it came from.
  claim every low: Salinity, high: Salinity {
    if (old self).is_between(low, high) and water.is_between(low, high) { @is_between(low, high) }
  }

  match edit @row {
    :short(row) => add_parcel(edit row, end, water)
    :long(row) => add_parcel<LongRow>(edit row, end, water)
  }

  @volume += water.volume
}

// Takes the water that's nearest one end, and returns it mixed.
pub fn Ring.drain(edit self, end: End, volume: Litres) -> Parcel {
  require volume <= @volume
  claim never allocates
  claim result.volume == volume and @volume == old @volume - volume
  claim salt_in(@row.items()) + result.salt == salt_in(old @row.items())
  claim worst_salt_in(@row.items()) + result.worst_salt == worst_salt_in(old @row.items())
  claim best_salt_in(@row.items()) + result.best_salt == best_salt_in(old @row.items())
  claim @has_drained(old self, end)
  claim @row.capacity() == old @row.capacity()
  claim every low: Salinity, high: Salinity {
    if (old self).is_between(low, high) { @is_between(low, high) and result.is_between(low, high) }
  }

  var drained = Parcel.empty()
  while drained.volume < volume {
    invariant drained.volume <= volume and water_in(@row.items()) + drained.volume == @volume

    // Only the last parcel to be reached is split, so its share is rounded just once.
    invariant drained.volume == volume or is_shortened(old @row.items(), end, @row.items())

    wanted = volume - drained.volume
    drained.mix(match edit @row {
      :short(row) => take_outermost(edit row, end, wanted)
      :long(row) => take_outermost<LongRow>(edit row, end, wanted)
    })
  }

  @volume -= volume
  drained
}

fn add_parcel<R: Row>(edit row: R, end: End, water: Parcel) {
  proved require row.size() < row.capacity()
  claim row.size() < row.capacity() and row.capacity() == old row.capacity()
  claim water_in(row.items()) == water_in(old row.items()) + water.volume
  claim salt_in(row.items()) == salt_in(old row.items()) + water.salt
  claim is_settled(with_parcel(old row.items(), end, water), row.capacity() - 1, row.items())
  claim every low: Salinity, high: Salinity {
    if all_between(old row.items(), low, high) and water.is_between(low, high) {
      all_between(row.items(), low, high)
    }
  }

  row.push(end, water)
  if row.size() == row.capacity() {
    spec arrived = row.items()
    row.merge_closest()
    proof merging_conserves(arrived, row.items())
  }
}

// Takes the parcel at one end, or just a part of it if it has more than is wanted.
fn take_outermost<R: Row>(edit row: R, end: End, wanted: Litres) -> Parcel {
  proved require row.size() > 0, wanted > 0
  claim result.volume <= wanted
  claim water_in(row.items()) + result.volume == water_in(old row.items())
  claim salt_in(row.items()) + result.salt == salt_in(old row.items())
  claim worst_salt_in(row.items()) + result.worst_salt == worst_salt_in(old row.items())
  claim best_salt_in(row.items()) + result.best_salt == best_salt_in(old row.items())
  claim is_drained(old row.items(), end, row.items())
  claim result.volume == wanted or is_shortened(old row.items(), end, row.items())
  claim row.capacity() == old row.capacity()
  claim every low: Salinity, high: Salinity {
    if all_between(old row.items(), low, high) {
      all_between(row.items(), low, high) and result.is_between(low, high)
    }
  }

  var water = row.outermost(end)
  if water.volume <= wanted {
    row.remove_outermost(end)
    return water
  }

  part = water.split_off(wanted)
  row.replace_outermost(end, water)
  part
}
