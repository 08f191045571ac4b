// The water in one canal: a row of parcels that's filled and drained at either end, and never
// takes more memory than it began with.

part ring_terms

import ./circle { Circle, End }
import ./gap { Gap, is_as_close, rank_of }
import ./parcel { Litres, Parcel, Salinity, max_litres }

pub type Capacity = Int where 1 <= it <= 1_000_000

pub type Ring {
  // It has one more slot than the capacity, so that an arriving parcel can be one of the pair that
  // merges.
  row: Circle<Parcel>,

  // The rank of the gap between each parcel and the next.
  ranks: Circle<Int>,
  pub readonly volume: Litres,
}
  claim is_ranked(@row.items(), @ranks.items())
  claim @row.size <= @ranks.capacity() and @row.capacity() == @ranks.capacity() + 1
  claim @volume == water_in(@row.items())

pub fn Ring.new(capacity: Capacity) -> Ring {
  claim result.capacity() == capacity and result.volume == 0 and result.salt() == 0

  Ring { row: Circle(capacity + 1, Parcel.empty()), ranks: Circle(capacity, 0), volume: 0 }
}

// From front to back.
pub fn Ring.parcels(self) -> List<Parcel> {
  claim identical(result, @row.items())

  List.filled_by(@row.size, i => @row.get(i))
}

// Adds a parcel at one end. If that fills the ring, the closest pair merges.
pub fn Ring.pour(edit self, end: End, water: Parcel) {
  require 0 < water.volume <= max_litres - @volume
  claim never allocates
  claim @volume == old @volume + water.volume
  claim salt_in(@row.items()) == salt_in(old @row.items()) + water.salt
  claim @has_received(old self, end, water)
  claim @row.capacity() == old @row.capacity()

  // No water becomes saltier or fresher than all that it came from.
  claim every low: Salinity, high: Salinity {
    if (old self).is_between(low, high) and water.is_between(low, high) { @is_between(low, high) }
  }

  add_parcel(edit @row, edit @ranks, end, water)
  @volume += water.volume
  if @row.size == @row.capacity() {
    merge_pair(edit @row, edit @ranks, closest_pair(@row, @ranks))
  }
}

// Takes the water that's nearest one end, and returns it mixed.
pub fn Ring.drain(edit self, end: End, volume: Litres) -> Parcel {
  require volume <= @volume
  claim never allocates
  claim result.volume == volume and @volume == old @volume - volume
  claim salt_in(@row.items()) + result.salt == salt_in(old @row.items())
  claim worst_salt_in(@row.items()) + result.worst_salt == worst_salt_in(old @row.items())
  claim best_salt_in(@row.items()) + result.best_salt == best_salt_in(old @row.items())
  claim @has_drained(old self, end)
  claim @row.capacity() == old @row.capacity()
  claim every low: Salinity, high: Salinity {
    if (old self).is_between(low, high) { @is_between(low, high) and result.is_between(low, high) }
  }

  var drained = Parcel.empty()
  while drained.volume < volume {
    invariant drained.volume <= volume and water_in(@row.items()) + drained.volume == @volume

    // Only the last parcel to be reached is split, so its share is rounded just once.
    invariant drained.volume == volume or is_shortened(old @row.items(), end, @row.items())

    drained.merge(take_outermost(edit @row, edit @ranks, end, volume - drained.volume))
  }

  @volume -= volume
  drained
}

fn add_parcel(edit row: Circle<Parcel>, edit ranks: Circle<Int>, end: End, water: Parcel) {
  proved require is_ranked(row.items(), ranks.items()), water.volume > 0
  claim is_ranked(row.items(), ranks.items())
  claim identical(row.items(), with_parcel(old row.items(), end, water))
  claim row.capacity() == old row.capacity() and ranks.capacity() == old ranks.capacity()

  row.push(end, water)
  if row.size >= 2 {
    ranks.push(end, rank_after(row, if end is :front { 0 } else { row.size - 2 }))
  }
}

// Takes the parcel at one end, or just a part of it if it has more than is wanted.
fn take_outermost(
  edit row: Circle<Parcel>,
  edit ranks: Circle<Int>,
  end: End,
  wanted: Litres,
) -> Parcel {
  proved require is_ranked(row.items(), ranks.items()), row.size > 0, wanted > 0
  claim is_ranked(row.items(), ranks.items())
  claim result.volume <= wanted
  claim water_in(row.items()) + result.volume == water_in(old row.items())
  claim salt_in(row.items()) + result.salt == salt_in(old row.items())
  claim worst_salt_in(row.items()) + result.worst_salt == worst_salt_in(old row.items())
  claim best_salt_in(row.items()) + result.best_salt == best_salt_in(old row.items())
  claim is_drained(old row.items(), end, row.items())
  claim result.volume == wanted or is_shortened(old row.items(), end, row.items())
  claim row.capacity() == old row.capacity() and ranks.capacity() == old ranks.capacity()
  claim every low: Salinity, high: Salinity {
    if all_between(old row.items(), low, high) {
      all_between(row.items(), low, high) and result.is_between(low, high)
    }
  }

  position = row.outermost(end)
  var water = row.get(position)
  if water.volume <= wanted {
    row.remove(position)
    if ranks.size > 0 { ranks.remove(ranks.outermost(end)) }
    return water
  }

  part = water.split_off(wanted)
  replace_parcel(edit row, edit ranks, position, water)  // Rounding may have changed its salinity.
  part
}

fn merge_pair(edit row: Circle<Parcel>, edit ranks: Circle<Int>, position: Size) {
  proved require is_ranked(row.items(), ranks.items()), position < ranks.size
  claim is_ranked(row.items(), ranks.items())
  claim is_merged(old row.items(), position, row.items())
  claim water_in(row.items()) == water_in(old row.items())
  claim salt_in(row.items()) == salt_in(old row.items())
  claim row.capacity() == old row.capacity() and ranks.capacity() == old ranks.capacity()
  claim every low: Salinity, high: Salinity {
    if all_between(old row.items(), low, high) { all_between(row.items(), low, high) }
  }

  var merged = row.get(position)
  merged.merge_keeping_extremes(row.get(position + 1))
  row.remove(position + 1)
  ranks.remove(position)
  replace_parcel(edit row, edit ranks, position, merged)
}

fn replace_parcel(
  edit row: Circle<Parcel>,
  edit ranks: Circle<Int>,
  position: Size,
  water: Parcel,
) {
  proved require position < row.size, ranks.size == row.size - 1, water.volume > 0
  proved require every held in row.items() { held.volume > 0 }
  proved require every i in 0..ranks.size {
    i == position - 1
      or i == position
      or ranks.items()[i] == rank_of(row.items()[i], row.items()[i + 1])
  }

  claim is_ranked(row.items(), ranks.items())
  claim identical(row.items(), (old row.items()).with_item_at(position, water))
  claim row.capacity() == old row.capacity() and ranks.capacity() == old ranks.capacity()

  row.set(position, water)
  if position > 0 { ranks.set(position - 1, rank_after(row, position - 1)) }
  if position < ranks.size { ranks.set(position, rank_after(row, position)) }
}

fn rank_after(row: Circle<Parcel>, position: Size) -> Int {
  claim result == rank_of(row.items()[position], row.items()[position + 1])

  gap_after(row, position).rank()
}

// Whether the pair at one position merges before the pair at another.
fn merges_before(row: Circle<Parcel>, position: Size, other: Size) -> Bool {
  claim if result {
    is_pair_as_close(row.items(), position, other)
  } else {
    is_pair_as_close(row.items(), other, position)
  }

  gap_after(row, position).merges_before(gap_after(row, other))
}

fn gap_after(row: Circle<Parcel>, position: Size) -> Gap {
  Gap(row.get(position), row.get(position + 1))
}

// Returns the position of the pair that merges first, or of equal pairs, the one nearest the front.
fn closest_pair(row: Circle<Parcel>, ranks: Circle<Int>) -> Size {
  proved require is_ranked(row.items(), ranks.items()), ranks.size == ranks.capacity()
  claim result < ranks.size and is_closest(row.items(), result)

  lowest = lowest_of(ranks.by_slot())
  (count, slot) = find_all(ranks.by_slot(), lowest)
  prove every i in 0..ranks.size { ranks.items()[i] >= lowest }
  prove every i in 0..ranks.size {
    every j in 0..ranks.size {
      if ranks.items()[i] < ranks.items()[j] or gap.is_exact(ranks.items()[i]) {
        is_pair_as_close(row.items(), i, j)
      }
    }
  } by {
    ranks_pick_closer_pairs(row.items(), ranks.items(), i)
  }

  if count == 1 { return ranks.position_of(slot) }

  var best = 0
  while ranks.get(best) != lowest {
    invariant every i in 0..best { ranks.items()[i] != lowest }

    best += 1
  }

  if gap.is_exact(lowest) { return best }
  for position in best + 1..ranks.size {
    invariant best < ranks.size and ranks.items()[best] == lowest

    // No pair that has been passed is closer than the best so far.
    invariant every i in 0..position { is_pair_as_close(row.items(), best, i) }

    if ranks.get(position) == lowest and merges_before(row, position, best) {
      proof closer_pairs_chain(row.items(), position, best)
      best = position
    }
  }

  best
}

simd fn lowest_of(ranks: [Int]) -> Int {
  claim every rank in ranks { result <= rank }

  var lowest = Int.max_value()
  for rank in ranks { lowest = min(lowest, rank) }
  lowest
}

// Returns how many slots have this rank, and the last that does.
simd fn find_all(ranks: [Int], wanted: Int) -> (Int, Int) {
  claim if result.0 == 1 {
    0 <= result.1 < ranks.size
      and every slot, rank in ranks { (rank == wanted) == (slot == result.1) }
  }

  var count = 0, last = 0
  for slot, rank in ranks {
    invariant count >= 0
      and if count == 0 {
        last == 0 and every i in 0..slot { ranks[i] != wanted }
      }

    count += Int(rank == wanted)
    last = max(last, if rank == wanted { slot } else { 0 })
  }

  (count, last)
}
