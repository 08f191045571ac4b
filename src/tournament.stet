// Finds the closest neighbors in a chain of parcels by a knockout tournament among its slots. It
// remembers each match's winner, so a change only costs the matches on the way to the final.

import ./chain { Chain }
import ./gap {
  Gap, closeness_is_transitive, gap_at, is_as_close, no_rank, rank_of, ranks_follow_closeness,
}
import ./parcel { Parcel }

const final = 1

pub type Tournament {
  // By slot, the gap between its parcel and the next, and that gap's rank.
  gaps: ProofOnly<List<Gap?>>,
  ranks: List<Int>,

  // By match, the slot that won it, or none if it's still to be played. Match m is between the
  // winners of 2m and 2m + 1, and the numbers after the last match stand for the slots themselves.
  winners: List<u32?>,
}
  claim @gaps.size == @ranks.size and @winners.size == @ranks.size >= 2 and @winners[0] is none
  claim every slot, rank in @ranks { rank == rank_of(@gaps[slot]) }
  claim every id in final..@winners.size { is_fair(@winners, @gaps, id) }

pub fn Tournament.new(slots: Size) -> Tournament {
  require slots >= 2
  claim result.size() == slots

  Tournament {
    gaps: proof_only(range_list(0, slots).map(_ => none)),
    ranks: List.filled(slots, no_rank),
    winners: List.filled(slots, none),
  }
}

pub spec fn Tournament.size(self) -> Int { @gaps.size }

pub spec fn Tournament.entries(self) -> [Gap?] { @gaps }

// Takes note that a slot's parcel, or the one after it, has changed.
pub fn Tournament.enter(edit self, chain: Chain<Parcel>, slot: Size) {
  proved require chain.holds(slot), chain.slot_count() == @size()
  claim @size() == old @size() and @knows(chain, slot)
  claim every other, entry in @entries() {
    other == slot or identical(entry, (old @entries())[other])
  }

  cancel_matches(edit @winners, @gaps, slot)
  prove every id in final..@winners.size {
    @winners[id] != u32.of(slot) or @winners[id] is none
  } by {
    winner_has_played(@winners, @gaps, id)
  }

  entry = gap_after(chain, slot)
  @gaps = proof_only(@gaps.with_item_at(slot, entry))
  @ranks[slot] = entry?.rank() else no_rank
}

// Forgets the winners of the matches from a slot up to the final.
fn cancel_matches(edit winners: [u32?], gaps: ProofOnly<List<Gap?>>, slot: Size) {
  proved require slot < winners.size == gaps.size, winners[0] is none
  proved require every id in final..winners.size { is_fair(winners, gaps, id) }
  claim every id in final..winners.size { is_fair(winners, gaps, id) }
  claim winners[0] is none and winners[(winners.size + slot) / 2] is none

  var next = (winners.size + slot) / 2
  while winners[next] is not none {
    invariant next == (winners.size + slot) / 2 or winners[(winners.size + slot) / 2] is none
    invariant every id in final..winners.size { id == next or is_fair(winners, gaps, id) }

    winners[next] = none
    next /= 2
  }
}

// Returns the slot of the first parcel of the pair that merges first.
pub fn Tournament.play(edit self, chain: Chain<Parcel>) -> Size {
  proved require every slot in 0..@size() { @knows(chain, slot) }
  claim identical(@entries(), old @entries())
  claim result < @size() and every entry in @entries() { is_as_close(@entries()[result], entry) }

  var next = final
  loop {
    invariant @winners[final] is not none
      or (final <= next < @winners.size and @winners[next] is none)

    if @winners[final] is some(champion) {
      prove every slot, entry in @gaps { is_as_close(@gaps[champion], entry) } by {
        champion_beats_all(@winners, @gaps, champion, @winners.size + slot)
      }

      return champion
    }

    match (winner_of(@winners, 2 * next), winner_of(@winners, 2 * next + 1)) {
      (none, _) => next = 2 * next
      (_, none) => next = 2 * next + 1
      (some(one), some(other)) => {
        @winners[next] = u32(if @merges_before(chain, one, other) { one } else { other })
        next /= 2
      }
    }
  }
}

fn winner_of(winners: [u32?], id: Size) -> Size? {
  if id >= winners.size { return id - winners.size }
  Size(try winners[id])
}

// Whether one slot's pair merges before another's. Of equal pairs, the one nearer the front does.
fn Tournament.merges_before(self, chain: Chain<Parcel>, slot: Size, other: Size) -> Bool {
  proved require @knows(chain, slot), @knows(chain, other)
  claim if result {
    is_as_close(@gaps[slot], @gaps[other])
  } else {
    is_as_close(@gaps[other], @gaps[slot])
  }

  proof ranks_follow_closeness(@gaps[slot], @gaps[other])
  proof ranks_follow_closeness(@gaps[other], @gaps[slot])
  (rank, other_rank) = (@ranks[slot], @ranks[other])
  if rank == no_rank or other_rank == no_rank { return other_rank == no_rank }
  if rank != other_rank { return rank < other_rank }
  if not gap.is_exact(rank)
      and gap_after(chain, slot) is some(ours)
      and gap_after(chain, other) is some(theirs) {
    if ours.merges_before(theirs) { return true }
    if theirs.merges_before(ours) { return false }
  }

  chain.is_nearer_front(slot, other)
}

fn gap_after(chain: Chain<Parcel>, slot: Size) -> Gap? {
  proved require chain.holds(slot)
  claim result == gap_at(chain.items(), chain.position(slot))

  Gap(chain.get(slot), chain.get(try chain.next(slot)))
}

// The terms that the claims are stated in, and the lemmas that their proofs use.

// The slot's entry is up to date.
pub spec fn Tournament.knows(self, chain: Chain<Parcel>, slot: Int) -> Bool {
  0 <= slot < @size()
    and chain.holds(slot)
    and @entries()[slot] == gap_at(chain.items(), chain.position(slot))
}

spec fn entrant(winners: [u32?], id: Int) -> Int {
  if id >= winners.size { return id - winners.size }
  if id >= 0 and winners[id] is some(slot) { Int(slot) } else { -1 }
}

// If this match has been played, so have the two before it, and it went to the closer pair.
spec fn is_fair(winners: [u32?], gaps: [Gap?], id: Int) -> Bool {
  (winner, one, other) =
    (entrant(winners, id), entrant(winners, 2 * id), entrant(winners, 2 * id + 1))
  winner == -1
    or (0 <= one < gaps.size
      and 0 <= other < gaps.size
      and ((winner == one and is_as_close(gaps[one], gaps[other]))
        or (winner == other and is_as_close(gaps[other], gaps[one]))))
}

proof fn winner_has_played(winners: [u32?], gaps: [Gap?], id: Int) {
  require final <= id < winners.size == gaps.size
  require every other in final..winners.size { is_fair(winners, gaps, other) }
  decreases winners.size - id
  claim if winners[id] is some(slot) {
    slot < winners.size and winners[(winners.size + slot) / 2] is not none
  }

  if 2 * id < winners.size { winner_has_played(winners, gaps, 2 * id) }
  if 2 * id + 1 < winners.size { winner_has_played(winners, gaps, 2 * id + 1) }
}

proof fn champion_beats_all(winners: [u32?], gaps: [Gap?], champion: Int, id: Int) {
  require final < winners.size == gaps.size, final <= id < 2 * winners.size
  require every other in final..winners.size { is_fair(winners, gaps, other) }
  require champion == entrant(winners, final) >= 0
  decreases id
  claim champion < gaps.size
    and 0 <= entrant(winners, id) < gaps.size
    and is_as_close(gaps[champion], gaps[entrant(winners, id)])

  if id > final {
    champion_beats_all(winners, gaps, champion, id / 2)

    // The champion is as close as the winner of this entrant's next match, and so as the entrant.
    closeness_is_transitive(gaps[champion], gaps[entrant(winners, id / 2)])
  }
}
