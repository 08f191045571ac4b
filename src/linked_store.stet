// A store whose parcels stay where they were put. The time that a merge takes grows only with the
// logarithm of their number.

import ./chain { Chain, slots_are_filled }
import ./end { End }
import ./gap { gap_at }
import ./parcel { Parcel }
import ./store { Store, is_closest, is_merged }
import ./tournament { Tournament }

pub type LinkedStore {
  chain: Chain<Parcel>,

  // Many large rings never fill up, so nothing is entered in the tournament until the first merge.
  tournament: Tournament,
  has_merged: Bool = false,
}
  claim every water in @chain.items() { water.volume > 0 }
  claim @tournament.size() == @chain.slot_count()
  claim not @has_merged or knows_all(@tournament, @chain)

spec fn knows_all(tournament: Tournament, chain: Chain<Parcel>) -> Bool {
  every slot in 0..chain.slot_count() {
    if chain.holds(slot) { tournament.knows(chain, slot) }
  }
}

pub fn LinkedStore.new(slot_count: Size) -> LinkedStore {
  require slot_count >= 2
  claim result.slot_count() == slot_count and result.size() == 0

  LinkedStore { chain: Chain(slot_count, Parcel.empty()), tournament: Tournament(slot_count) }
}

pub LinkedStore is Store {
  spec fn items(self) -> [Parcel] { @chain.items() }

  fn parcels(self) -> List<Parcel> {
    if @chain.size == 0 { return [] }
    var parcels = List<Parcel>(), slot = @chain.outermost(:front)
    loop {
      invariant @chain.position(slot) == parcels.size

      parcels.push(@chain.get(slot))
      slot = @chain.next(slot) else return parcels
    }
  }

  fn size(self) -> Size { @chain.size }

  fn slot_count(self) -> Size { @chain.slot_count() }

  fn outermost(self, end: End) -> Parcel { @chain.get(@chain.outermost(end)) }

  fn push(edit self, end: End, water: Parcel) {
    slot = @chain.push(end, water)
    if @has_merged { enter_both_sides(edit @tournament, @chain, slot) }
  }

  fn remove_outermost(edit self, end: End) {
    @chain.remove(@chain.outermost(end))
    if @has_merged and end is :back and @chain.size > 0 {
      @tournament.enter(@chain, @chain.outermost(:back))
    }
  }

  fn replace_outermost(edit self, end: End, water: Parcel) {
    slot = @chain.outermost(end)
    @chain.set(slot, water)
    if @has_merged { enter_both_sides(edit @tournament, @chain, slot) }
  }

  fn merge_closest(edit self) {
    slot = @closest_pair()
    next = @chain.next(slot) else panic("a pair has two parcels")
    spec position = @chain.position(slot)
    var merged = @chain.get(slot)
    merged.merge(@chain.get(next))
    @chain.remove(next)
    @chain.set(slot, merged)
    prove is_merged(old @chain.items(), position, @chain.items())
    enter_both_sides(edit @tournament, @chain, slot)
  }
}

// An empty slot's entry is out of date, but a full chain has none.
fn LinkedStore.closest_pair(edit self) -> Size {
  proved require @chain.size == @chain.slot_count()
  claim identical(@chain, old @chain) and is_closest(@chain.items(), @chain.position(result))
  claim @has_merged

  proof slots_are_filled(@chain)
  if not @has_merged {
    enter_all(edit @tournament, @chain)
    @has_merged = true
  }

  slot = @tournament.play(@chain)
  prove every at in 0..@chain.size {
    gap_at(@chain.items(), at) == @tournament.entries()[@chain.slot_at(at)]
  }

  slot
}

fn enter_all(edit tournament: Tournament, chain: Chain<Parcel>) {
  proved require tournament.size() == chain.slot_count()
  proved require every slot in 0..chain.slot_count() { chain.holds(slot) }
  claim tournament.size() == chain.slot_count() and knows_all(tournament, chain)

  for slot in 0..chain.slot_count() { tournament.enter(chain, slot) }
}

// Enters the gaps before and after a slot's parcel, which are the only ones out of date.
fn enter_both_sides(edit tournament: Tournament, chain: Chain<Parcel>, slot: Size) {
  proved require chain.holds(slot), tournament.size() == chain.slot_count()
  proved require every other in 0..chain.slot_count() {
    if chain.holds(other) and other != slot and chain.position(other) != chain.position(slot) - 1 {
      tournament.knows(chain, other)
    }
  }

  claim tournament.size() == chain.slot_count() and knows_all(tournament, chain)

  tournament.enter(chain, slot)
  if chain.previous(slot) is some(previous) { tournament.enter(chain, previous) }
}
