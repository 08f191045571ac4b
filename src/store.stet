// What a ring needs of whatever stores its parcels.

import ./end { End }
import ./gap { gap_at, is_as_close }
import ./parcel { Parcel }

pub trait Store {
  // From front to back.
  spec items(self) -> [Parcel]
    claim every water in result { water.volume > 0 }

  parcels(self) -> List<Parcel>
    claim identical(result, @items())

  size(self) -> Size
    claim result == @items().size

  // It's one more than its ring's capacity, to make room for a parcel that has just arrived.
  slot_count(self) -> Size

  outermost(self, end: End) -> Parcel
    require @size() > 0
    claim identical(result, @items()[outermost_in(@items(), end)])

  push(edit self, end: End, water: Parcel)
    require @size() < @slot_count(), water.volume > 0
    claim identical(@items(), with_parcel(old @items(), end, water))
    claim @slot_count() == old @slot_count()

  remove_outermost(edit self, end: End)
    require @size() > 0
    claim identical(@items(), (old @items()).without(outermost_in(old @items(), end)))
    claim @slot_count() == old @slot_count()

  replace_outermost(edit self, end: End, water: Parcel)
    require @size() > 0, water.volume > 0
    claim identical(@items(), (old @items()).with_item_at(outermost_in(old @items(), end), water))
    claim @slot_count() == old @slot_count()

  // Of equally close pairs, the one with the least water merges, and then the one nearest the
  // front.
  merge_closest(edit self)
    require @size() == @slot_count() >= 2
    claim any at in 0..@size() {
      is_closest(old @items(), at) and is_merged(old @items(), at, @items())
    }
    claim @slot_count() == old @slot_count()
}

pub spec fn outermost_in(parcels: [Parcel], end: End) -> Int {
  if end is :front { 0 } else { parcels.size - 1 }
}

pub spec fn with_parcel(parcels: [Parcel], end: End, water: Parcel) -> [Parcel] {
  if end is :front { [water] + parcels } else { parcels + [water] }
}

// No two neighbors are closer in salinity than the parcel at this position and the next.
pub spec fn is_closest(parcels: [Parcel], at: Int) -> Bool {
  0 <= at < parcels.size - 1
    and every i in 0..parcels.size - 1 { is_as_close(gap_at(parcels, at), gap_at(parcels, i)) }
}

// One parcel has all the water and salt of two neighbors, the higher of their worst salinities and
// the lower of their best. The others are as they were, in order.
pub spec fn is_merged(before: [Parcel], at: Int, after: [Parcel]) -> Bool {
  0 <= at < after.size
    and after.size == before.size - 1
    and after[at].volume == before[at].volume + before[at + 1].volume
    and after[at].salt == before[at].salt + before[at + 1].salt
    and after[at].has_worst_of(before[at], before[at + 1])
    and after[at].has_best_of(before[at], before[at + 1])
    and every i in 0..after.size {
      i == at or identical(after[i], before[if i < at { i } else { i + 1 }])
    }
}
