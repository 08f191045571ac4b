// A row whose parcels lie side by side in memory. A merge searches them all, and shifts up to half
// of them, which is the quickest way if they're few.

import ./circle { Circle }
import ./end { End }
import ./gap { Gap, closeness_is_transitive, gap_at, is_as_close, rank_of, ranks_follow_closeness }
import ./parcel { Parcel }
import ./row { Row, is_closest, is_merged }

pub type ShortRow {
  row: Circle<Parcel>,

  // The rank of the gap between each parcel and the next.
  ranks: Circle<Int>,
}
  claim is_ranked(@row.items(), @ranks.items())
  claim @row.capacity() == @ranks.capacity() + 1

pub fn ShortRow.new(capacity: Size) -> ShortRow {
  require capacity >= 2
  claim result.capacity() == capacity and result.size() == 0

  ShortRow { row: Circle(capacity, Parcel.empty()), ranks: Circle(capacity - 1, 0) }
}

pub ShortRow is Row {
  spec fn items(self) -> [Parcel] { @row.items() }

  fn parcels(self) -> List<Parcel> { List.filled_by(@row.size, i => @row.get(i)) }

  fn size(self) -> Size { @row.size }

  fn capacity(self) -> Size { @row.capacity() }

  fn outermost(self, end: End) -> Parcel { @row.get(@row.outermost(end)) }

  fn push(edit self, end: End, water: Parcel) {
    @row.push(end, water)
    if @row.size >= 2 {
      @ranks.push(end, rank_after(@row, if end is :front { 0 } else { @row.size - 2 }))
    }
  }

  fn remove_outermost(edit self, end: End) {
    @row.remove(@row.outermost(end))
    if @ranks.size > 0 { @ranks.remove(@ranks.outermost(end)) }
  }

  fn replace_outermost(edit self, end: End, water: Parcel) {
    replace_parcel(edit @row, edit @ranks, @row.outermost(end), water)
  }

  fn merge_closest(edit self) {
    position = closest_pair(@row, @ranks)
    var merged = @row.get(position)
    merged.merge(@row.get(position + 1))
    @row.remove(position + 1)
    @ranks.remove(position)
    replace_parcel(edit @row, edit @ranks, position, merged)
    prove is_merged(old @row.items(), position, @row.items())
  }
}

fn replace_parcel(
  edit row: Circle<Parcel>,
  edit ranks: Circle<Int>,
  position: Size,
  water: Parcel,
) {
  proved require position < row.size, ranks.size == row.size - 1, water.volume > 0
  proved require every held in row.items() { held.volume > 0 }
  proved require every i in 0..ranks.size {
    i == position - 1 or i == position or ranks.items()[i] == rank_of(gap_at(row.items(), i))
  }

  claim is_ranked(row.items(), ranks.items())
  claim identical(row.items(), (old row.items()).with_item_at(position, water))
  claim row.capacity() == old row.capacity() and ranks.capacity() == old ranks.capacity()

  row.set(position, water)
  if position > 0 { ranks.set(position - 1, rank_after(row, position - 1)) }
  if position < ranks.size { ranks.set(position, rank_after(row, position)) }
}

fn rank_after(row: Circle<Parcel>, position: Size) -> Int {
  claim result == rank_of(gap_at(row.items(), position))

  gap_after(row, position).rank()
}

fn gap_after(row: Circle<Parcel>, position: Size) -> Gap {
  claim gap_at(row.items(), position) == result

  Gap(row.get(position), row.get(position + 1))
}

// Returns the position of the pair that merges first, or of equal pairs, the one nearest the front.
fn closest_pair(row: Circle<Parcel>, ranks: Circle<Int>) -> Size {
  proved require is_ranked(row.items(), ranks.items()), ranks.size == ranks.capacity()
  claim result < ranks.size and is_closest(row.items(), result)

  lowest = lowest_of(ranks.by_slot())
  (count, slot) = find_all(ranks.by_slot(), lowest)
  prove every i in 0..ranks.size { ranks.items()[i] >= lowest }
  prove every i in 0..ranks.size, j in 0..ranks.size {
    if ranks.items()[i] < ranks.items()[j] or gap.is_exact(ranks.items()[i]) {
      is_as_close(gap_at(row.items(), i), gap_at(row.items(), j))
    }
  } by {
    ranks_follow_closeness(gap_at(row.items(), i), gap_at(row.items(), j))
  }

  if count == 1 { return ranks.position_of(slot) }

  var best = 0
  while ranks.get(best) != lowest {
    invariant every i in 0..best { ranks.items()[i] != lowest }

    best += 1
  }

  if gap.is_exact(lowest) { return best }
  for position in best + 1..ranks.size {
    invariant best < ranks.size and ranks.items()[best] == lowest

    // No pair that has been passed is closer than the best so far.
    invariant every i in 0..position {
      is_as_close(gap_at(row.items(), best), gap_at(row.items(), i))
    }

    if ranks.get(position) == lowest
        and gap_after(row, position).merges_before(gap_after(row, best)) {
      proof closeness_is_transitive(gap_at(row.items(), position), gap_at(row.items(), best))
      best = position
    }
  }

  best
}

simd fn lowest_of(ranks: [Int]) -> Int {
  claim every rank in ranks { result <= rank }

  var lowest = Int.max_value()
  for rank in ranks { lowest = min(lowest, rank) }
  lowest
}

// Returns how many slots have this rank, and the last that does.
simd fn find_all(ranks: [Int], wanted: Int) -> (Int, Int) {
  claim if result.0 == 1 {
    0 <= result.1 < ranks.size
      and every slot, rank in ranks { (rank == wanted) == (slot == result.1) }
  }

  var count = 0, last = 0
  for slot, rank in ranks {
    invariant count >= 0
      and if count == 0 {
        last == 0 and every i in 0..slot { ranks[i] != wanted }
      }

    count += Int(rank == wanted)
    last = max(last, if rank == wanted { slot } else { 0 })
  }

  (count, last)
}

// No parcel is empty, and no rank is out of date.
spec fn is_ranked(row: [Parcel], ranks: [Int]) -> Bool {
  ranks.size == max(row.size - 1, 0)
    and (every water in row { water.volume > 0 })
    and every i in 0..ranks.size { ranks[i] == rank_of(gap_at(row, i)) }
}
