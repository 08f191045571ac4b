// The water in one canal: a row of parcels that's filled and drained at either end, and never
// takes more memory than it began with.

import ./circle { Circle, End }
import ./gap { Gap }
import ./parcel { Litres, Parcel, max_litres }

pub type Capacity = Int where 1 <= it <= 1_000_000

pub type Ring {
  // It has one more slot than the capacity, so that an arriving parcel can be one of the pair that
  // merges.
  row: Circle<Parcel>,

  // The rank of the gap between each parcel and the next.
  ranks: Circle<Int>,
  pub readonly volume: Litres,
}

pub fn Ring.new(capacity: Capacity) -> Ring {
  Ring { row: Circle(capacity + 1, Parcel.empty()), ranks: Circle(capacity, 0), volume: 0 }
}

// From front to back.
pub fn Ring.parcels(self) -> List<Parcel> { List.filled_by(@row.size, i => @row.get(i)) }

// Adds a parcel at one end. If that fills the ring, the closest pair merges.
pub fn Ring.pour(edit self, end: End, water: Parcel) {
  require 0 < water.volume <= max_litres - @volume
  claim never allocates

  add_parcel(edit @row, edit @ranks, end, water)
  @volume += water.volume
  if @row.size == @row.capacity() {
    merge_pair(edit @row, edit @ranks, closest_pair(@row, @ranks))
  }
}

// Takes the water that's nearest one end, and returns it mixed.
pub fn Ring.drain(edit self, end: End, volume: Litres) -> Parcel {
  require volume <= @volume
  claim never allocates

  var drained = Parcel.empty()
  while drained.volume < volume {
    drained.merge(take_outermost(edit @row, edit @ranks, end, volume - drained.volume))
  }

  @volume -= volume
  drained
}

fn add_parcel(edit row: Circle<Parcel>, edit ranks: Circle<Int>, end: End, water: Parcel) {
  row.push(end, water)
  if row.size >= 2 {
    ranks.push(end, gap_after(row, if end is :front { 0 } else { row.size - 2 }).rank())
  }
}

// Takes the parcel at one end, or just a part of it if it has more than is wanted.
fn take_outermost(
  edit row: Circle<Parcel>,
  edit ranks: Circle<Int>,
  end: End,
  wanted: Litres,
) -> Parcel {
  position = row.outermost(end)
  var water = row.get(position)
  if water.volume <= wanted {
    row.remove(position)
    if ranks.size > 0 { ranks.remove(ranks.outermost(end)) }
    return water
  }

  part = water.split_off(wanted)
  replace_parcel(edit row, edit ranks, position, water)  // Rounding may have changed its salinity.
  part
}

fn merge_pair(edit row: Circle<Parcel>, edit ranks: Circle<Int>, position: Size) {
  var merged = row.get(position)
  merged.merge(row.get(position + 1))
  row.remove(position + 1)
  ranks.remove(position)
  replace_parcel(edit row, edit ranks, position, merged)
}

fn replace_parcel(
  edit row: Circle<Parcel>,
  edit ranks: Circle<Int>,
  position: Size,
  water: Parcel,
) {
  row.set(position, water)
  if position > 0 { ranks.set(position - 1, gap_after(row, position - 1).rank()) }
  if position < ranks.size { ranks.set(position, gap_after(row, position).rank()) }
}

fn gap_after(row: Circle<Parcel>, position: Size) -> Gap {
  Gap(row.get(position), row.get(position + 1))
}

// Returns the position of the pair that merges first, or of equal pairs, the one nearest the front.
fn closest_pair(row: Circle<Parcel>, ranks: Circle<Int>) -> Size {
  lowest = lowest_of(ranks.by_slot())
  (count, slot) = find_all(ranks.by_slot(), lowest)
  if count == 1 { return ranks.position_of(slot) }

  var best = 0
  while ranks.get(best) != lowest { best += 1 }
  if gap.is_exact(lowest) { return best }
  for position in best + 1..ranks.size {
    if ranks.get(position) == lowest
        and gap_after(row, position).merges_before(gap_after(row, best)) {
      best = position
    }
  }

  best
}

simd fn lowest_of(ranks: [Int]) -> Int {
  var lowest = Int.max_value()
  for rank in ranks { lowest = min(lowest, rank) }
  lowest
}

// Returns how many slots have this rank, and the last that does.
simd fn find_all(ranks: [Int], wanted: Int) -> (Int, Int) {
  var count = 0, last = 0
  for slot, rank in ranks {
    count += Int(rank == wanted)
    last = max(last, if rank == wanted { slot } else { 0 })
  }

  (count, last)
}
