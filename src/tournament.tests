import random
import ./end { End }

// With so few volumes and salinities, most pairs tie with another.
test "a tournament picks the pair that a search from the front does" (seed: u32, extra_slots: u8) {
  size = 2 + Int(extra_slots) % 40
  var rng = random.new(seed), chain = Chain(size, Parcel.empty()), slots = List<Size>()
  for count in 0..size {
    end = End.all[rng.below(2)]
    slots.insert(if end is :front { 0 } else { count }, chain.push(end, Parcel(1, count, 0.0)))
  }

  var tournament = Tournament(size)
  for slot in slots { tournament.enter(chain, slot) }
  for _ in 0..40 {
    gaps = List.filled_by(size - 1, at => Gap(chain.get(slots[at]), chain.get(slots[at + 1])))
    first = gaps.find_where(ours => not gaps.any(theirs => theirs.merges_before(ours)))
    expect slots.find(tournament.play(chain)) == first

    changed = rng.below(size)
    chain.set(slots[changed], Parcel(1 + rng.below(2), rng.below(5), 0.0))
    for slot in slots[max(changed - 1, 0)..changed + 1] { tournament.enter(chain, slot) }
  }
}
