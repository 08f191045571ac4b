// The water in one canal: a row of parcels that's filled and drained at either end, in a ring
// buffer that never grows.

import ./gap { Gap }
import ./parcel { Litres, Parcel, max_litres }

pub type Capacity = Int where 1 <= it <= 1_000_000

// The front is the end that a canal is said to run from.
pub type End = front | back

// Above the rank of any gap.
const no_pair = Int.max_value()

pub type Ring {
  // There's one more slot than the capacity, so that an arriving parcel can be one of the pair
  // that merges.
  slots: List<Parcel>,

  // For each slot, the rank of the gap between its parcel and the next. They're kept apart from the
  // parcels so that the lowest can be found by vector instructions.
  ranks: List<Int>,
  first: Size,
  size: Size,
  pub readonly volume: Litres,
}

pub fn Ring.new(capacity: Capacity) -> Ring {
  Ring {
    slots: List.filled(capacity + 1, Parcel.empty()),
    ranks: List.filled(capacity + 1, no_pair),
    first: 0,
    size: 0,
    volume: 0,
  }
}

// From front to back.
pub fn Ring.parcels(self) -> List<Parcel> { List.filled_by(@size, i => @slots[@slot(i)]) }

// Adds a parcel at one end. If that fills the ring, the closest pair merges.
pub fn Ring.pour(edit self, end: End, water: Parcel) {
  require 0 < water.volume <= max_litres - @volume
  claim never allocates

  if end is :front { @first = @slot(@slots.size - 1) }
  @slots[@slot(if end is :front { 0 } else { @size })] = water
  @size += 1
  @volume += water.volume
  @rank_end(end)
  if @size == @slots.size { @merge_pair(@closest_pair()) }
}

// Takes the water that's nearest one end, and returns it mixed.
pub fn Ring.drain(edit self, end: End, volume: Litres) -> Parcel {
  require volume <= @volume
  claim never allocates

  var drained = Parcel.empty()
  while drained.volume < volume {
    wanted = volume - drained.volume
    outer = @slot(if end is :front { 0 } else { @size - 1 })
    if @slots[outer].volume > wanted {
      drained.merge(@slots[outer].split_off(wanted))
      @rank_end(end)  // Rounding may have changed the salinity of what's left.
    } else {
      drained.merge(@slots[outer])
      if end is :front { @first = @slot(1) }
      @size -= 1
    }
  }

  @volume -= volume
  drained
}

// Where the parcel is that has this position, counting from the front.
fn Ring.slot(self, position: Size) -> Size {
  unwrapped = @first + position
  if unwrapped < @slots.size { unwrapped } else { unwrapped - @slots.size }
}

fn Ring.gap_after(self, position: Size) -> Gap {
  Gap(@slots[@slot(position)], @slots[@slot(position + 1)])
}

fn Ring.rank_pair(edit self, position: Size) {
  @ranks[@slot(position)] = @gap_after(position).rank()
}

fn Ring.rank_end(edit self, end: End) {
  if @size >= 2 {
    @rank_pair(if end is :front { 0 } else { @size - 2 })
  }
}

// Returns the position of the pair that merges first, or of equal pairs, the one nearest the front.
// The ring is full, so every slot but the last parcel's has a rank.
fn Ring.closest_pair(edit self) -> Size {
  @ranks[@slot(@size - 1)] = no_pair
  lowest = lowest_of(@ranks)
  (count, slot) = find_all(@ranks, lowest)
  if count == 1 {
    return if slot >= @first { slot - @first } else { slot + @size - @first }
  }

  var best = 0
  while @ranks[@slot(best)] != lowest { best += 1 }
  if gap.is_exact(lowest) { return best }
  for position in best + 1..@size - 1 {
    if @ranks[@slot(position)] == lowest and @gap_after(position).merges_before(@gap_after(best)) {
      best = position
    }
  }

  best
}

// Returns how many slots have this rank, and the last that does.
simd fn find_all(ranks: [Int], wanted: Int) -> (Int, Int) {
  var count = 0, last = 0
  for slot, rank in ranks {
    count += Int(rank == wanted)
    last = max(last, if rank == wanted { slot } else { 0 })
  }

  (count, last)
}

simd fn lowest_of(ranks: [Int]) -> Int {
  var lowest = no_pair
  for rank in ranks { lowest = min(lowest, rank) }
  lowest
}

// Merges a parcel with the next, and closes the hole from whichever end is nearer.
fn Ring.merge_pair(edit self, position: Size) {
  var merged = @slots[@slot(position)]
  merged.merge(@slots[@slot(position + 1)])
  if position < @size / 2 {
    for i in reverse 0..position { @move(i, i + 1) }
    @first = @slot(1)
  } else {
    for i in position + 2..@size { @move(i, i - 1) }
  }

  @size -= 1
  @slots[@slot(position)] = merged
  if position > 0 { @rank_pair(position - 1) }
  if position + 1 < @size { @rank_pair(position) }
}

fn Ring.move(edit self, from: Size, to: Size) {
  @slots[@slot(to)] = @slots[@slot(from)]
  @ranks[@slot(to)] = @ranks[@slot(from)]
}
