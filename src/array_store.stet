// A store whose parcels lie side by side in memory. A merge searches them all, and shifts up to
// half of them, which is the quickest way if they're few.

import ./circle { Circle }
import ./end { End }
import ./gap { Gap, closeness_is_transitive, gap_at, is_as_close, rank_of, ranks_follow_closeness }
import ./parcel { Parcel }
import ./store { Store, is_closest, is_merged }

pub type ArrayStore {
  waters: Circle<Parcel>,

  // The rank of the gap between each parcel and the next.
  ranks: Circle<Int>,
}
  claim is_ranked(@waters.items(), @ranks.items())
  claim @waters.slot_count() == @ranks.slot_count() + 1

pub fn ArrayStore.new(slot_count: Size) -> ArrayStore {
  require slot_count >= 2
  claim result.slot_count() == slot_count and result.size() == 0

  ArrayStore { waters: Circle(slot_count, Parcel.empty()), ranks: Circle(slot_count - 1, 0) }
}

pub ArrayStore is Store {
  spec fn items(self) -> [Parcel] { @waters.items() }

  fn parcels(self) -> List<Parcel> { List.filled_by(@waters.size, i => @waters.get(i)) }

  fn size(self) -> Size { @waters.size }

  fn slot_count(self) -> Size { @waters.slot_count() }

  fn outermost(self, end: End) -> Parcel { @waters.get(@waters.outermost(end)) }

  fn push(edit self, end: End, water: Parcel) {
    @waters.push(end, water)
    if @waters.size >= 2 {
      @ranks.push(end, rank_after(@waters, if end is :front { 0 } else { @waters.size - 2 }))
    }
  }

  fn remove_outermost(edit self, end: End) {
    @waters.remove(@waters.outermost(end))
    if @ranks.size > 0 { @ranks.remove(@ranks.outermost(end)) }
  }

  fn replace_outermost(edit self, end: End, water: Parcel) {
    replace_parcel(edit @waters, edit @ranks, @waters.outermost(end), water)
  }

  fn merge_closest(edit self) {
    position = closest_pair(@waters, @ranks)
    var merged = @waters.get(position)
    merged.merge(@waters.get(position + 1))
    @waters.remove(position + 1)
    @ranks.remove(position)
    replace_parcel(edit @waters, edit @ranks, position, merged)
    prove is_merged(old @waters.items(), position, @waters.items())
  }
}

fn replace_parcel(
  edit waters: Circle<Parcel>,
  edit ranks: Circle<Int>,
  position: Size,
  water: Parcel,
) {
  proved require position < waters.size, ranks.size == waters.size - 1, water.volume > 0
  proved require every held in waters.items() { held.volume > 0 }
  proved require every i in 0..ranks.size {
    i == position - 1 or i == position or ranks.items()[i] == rank_of(gap_at(waters.items(), i))
  }

  claim is_ranked(waters.items(), ranks.items())
  claim identical(waters.items(), (old waters.items()).with_item_at(position, water))
  claim waters.slot_count() == old waters.slot_count()
    and ranks.slot_count() == old ranks.slot_count()

  waters.set(position, water)
  if position > 0 { ranks.set(position - 1, rank_after(waters, position - 1)) }
  if position < ranks.size { ranks.set(position, rank_after(waters, position)) }
}

fn rank_after(waters: Circle<Parcel>, position: Size) -> Int {
  claim result == rank_of(gap_at(waters.items(), position))

  gap_after(waters, position).rank()
}

fn gap_after(waters: Circle<Parcel>, position: Size) -> Gap {
  claim gap_at(waters.items(), position) == result

  Gap(waters.get(position), waters.get(position + 1))
}

// Returns the position of the pair that merges first, or of equal pairs, the one nearest the front.
fn closest_pair(waters: Circle<Parcel>, ranks: Circle<Int>) -> Size {
  proved require is_ranked(waters.items(), ranks.items()), ranks.size == ranks.slot_count()
  claim result < ranks.size and is_closest(waters.items(), result)

  lowest = lowest_of(ranks.by_slot())
  (count, slot) = find_all(ranks.by_slot(), lowest)
  prove every i in 0..ranks.size { ranks.items()[i] >= lowest }
  prove every i in 0..ranks.size, j in 0..ranks.size {
    if ranks.items()[i] < ranks.items()[j] or gap.is_exact(ranks.items()[i]) {
      is_as_close(gap_at(waters.items(), i), gap_at(waters.items(), j))
    }
  } by {
    ranks_follow_closeness(gap_at(waters.items(), i), gap_at(waters.items(), j))
  }

  if count == 1 { return ranks.position_of(slot) }

  var best = 0
  while ranks.get(best) != lowest {
    invariant every i in 0..best { ranks.items()[i] != lowest }

    best += 1
  }

  if gap.is_exact(lowest) { return best }
  for position in best + 1..ranks.size {
    invariant best < ranks.size and ranks.items()[best] == lowest

    // No pair that has been passed is closer than the best so far.
    invariant every i in 0..position {
      is_as_close(gap_at(waters.items(), best), gap_at(waters.items(), i))
    }

    if ranks.get(position) == lowest
        and gap_after(waters, position).merges_before(gap_after(waters, best)) {
      proof closeness_is_transitive(gap_at(waters.items(), position), gap_at(waters.items(), best))
      best = position
    }
  }

  best
}

simd fn lowest_of(ranks: [Int]) -> Int {
  claim every rank in ranks { result <= rank }

  var lowest = Int.max_value()
  for rank in ranks { lowest = min(lowest, rank) }
  lowest
}

// Returns how many slots have this rank, and the last that does.
simd fn find_all(ranks: [Int], wanted: Int) -> (Int, Int) {
  claim if result.0 == 1 {
    0 <= result.1 < ranks.size
      and every slot, rank in ranks { (rank == wanted) == (slot == result.1) }
  }

  var count = 0, last = 0
  for slot, rank in ranks {
    invariant count >= 0
      and if count == 0 {
        last == 0 and every i in 0..slot { ranks[i] != wanted }
      }

    count += Int(rank == wanted)
    last = max(last, if rank == wanted { slot } else { 0 })
  }

  (count, last)
}

// No parcel is empty, and no rank is out of date.
spec fn is_ranked(parcels: [Parcel], ranks: [Int]) -> Bool {
  ranks.size == max(parcels.size - 1, 0)
    and (every water in parcels { water.volume > 0 })
    and every i in 0..ranks.size { ranks[i] == rank_of(gap_at(parcels, i)) }
}
