// A doubly linked list in slots that never grow. An item stays in its slot, so it takes no time to
// remove one from the middle.

import ./end { End }

// Every default has to be 0, for the reason that `Chain.new` gives.
type Link<T: Plain> {
  item: T,
  previous: u32 = 0,
  next: u32 = 0,

  // Tells which of two items is nearer the front, without walking the chain. An item that's pushed
  // gets a ticket just below the front's or just above the back's, so they rise from front to back.
  ticket: Int = 0,
}

pub type Chain<T: Plain> {
  links: List<Link<T>>,
  pub readonly size: Size = 0,
  front: Size = 0,
  back: Size = 0,

  // The slots below `used` have held an item. Those that no longer do are linked from `spare`.
  used: Size = 0,
  spare: Size = 0,

  // The items from front to back, and each used slot's position among them. A spare slot's
  // position is negative, and the last one's is -1.
  in_order: ProofOnly<List<T>> = proof_only([]),
  positions: ProofOnly<List<Int>> = proof_only([]),
}
  claim @in_order.size == @size <= @used and @positions.size == @used <= @links.size
  claim every slot, position in @positions {
    @size - @used <= position < @size
      and (position < 0 or identical(@links[slot].item, @in_order[position]))
      and every other in 0..@used { other == slot or @positions[other] != position }
  }
  claim @size == 0 or (@positions.get(@front) == 0 and @positions.get(@back) == @size - 1)
  claim @size == @used or @positions.get(@spare) == @size - @used
  claim every slot, position in @positions {
    position == -1 or position == @size - 1 or @positions.get(@links[slot].next) == position + 1
  }
  claim every slot, position in @positions {
    position <= 0 or @positions.get(@links[slot].previous) == position - 1
  }

// Every slot starts with `blank`, which is never read. If it's all zeros in memory, so is every
// link, and then a large chain's memory isn't touched until it's used. Any other `blank` gives the
// same results, but takes all the memory at once.
pub fn Chain.new<T: Plain>(slot_count: Size, blank: T) -> Chain<T> {
  claim result.slot_count() == slot_count and result.size == 0

  Chain { links: List.filled(slot_count, Link { item: blank }) }
}

// From front to back.
pub spec fn Chain.items(self) -> [T] {
  opaque

  claim result.size == @size

  @in_order
}

// Where a slot's item is among them, or -1 if it has none.
pub spec fn Chain.position(self, slot: Int) -> Int {
  opaque

  claim -1 <= result < @size and (result < 0 or 0 <= slot < @slot_count())

  max(@positions.get(slot) else -1, -1)
}

pub spec fn Chain.holds(self, slot: Int) -> Bool { @position(slot) >= 0 }

pub fn Chain.slot_count(self) -> Size { @links.size }

pub fn Chain.get(self, slot: Size) -> T {
  proved require @holds(slot)
  claim identical(result, @items()[@position(slot)])

  @links[slot].item
}

pub fn Chain.set(edit self, slot: Size, item: T) {
  proved require @holds(slot)
  claim identical(@items(), (old @items()).with_item_at(@position(slot), item))
  claim every other in 0..@slot_count() { @position(other) == (old self).position(other) }
  claim @slot_count() == old @slot_count()

  @links[slot].item = item
  @in_order = proof_only(@in_order.with_item_at(@positions[slot], item))
}

pub fn Chain.outermost(self, end: End) -> Size {
  require @size > 0
  claim @position(result) == if end is :front { 0 } else { @size - 1 }

  if end is :front { @front } else { @back }
}

pub fn Chain.next(self, slot: Size) -> Size? {
  proved require @holds(slot)
  claim @position(slot) + 1 == if result is some(next) { @position(next) } else { @size }

  if slot == @back { none } else { Size(@links[slot].next) }
}

pub fn Chain.previous(self, slot: Size) -> Size? {
  proved require @holds(slot)
  claim if result is some(previous) {
    @holds(previous) and @position(previous) == @position(slot) - 1
  } else {
    @position(slot) == 0
  }

  if slot == @front { none } else { Size(@links[slot].previous) }
}

pub fn Chain.is_nearer_front(self, slot: Size, other: Size) -> Bool {
  @links[slot].ticket < @links[other].ticket
}

// Returns the item's slot.
pub fn Chain.push(edit self, end: End, item: T) -> Size {
  require @size < @slot_count()
  claim identical(
    @items(),
    if end is :front { [item] + old @items() } else { old @items() + [item] },
  )
  claim not (old self).holds(result)
  claim @position(result) == if end is :front { 0 } else { old @size }
  claim every other in 0..@slot_count() {
    was = (old self).position(other)
    other == result or @position(other) == if end is :front and was >= 0 { was + 1 } else { was }
  }

  claim @slot_count() == old @slot_count()

  slot = if @size < @used { @spare } else { @used }
  if @size < @used {
    @spare = @links[slot].next
  } else {
    @used += 1
    @positions = proof_only(@positions + [-1])
  }

  if @size == 0 {
    @links[slot] = Link { item }
    @front = slot
    @back = slot
  } else if end is :front {
    @links[slot] = Link { item, next: u32(@front), ticket: @links[@front].ticket - 1 }
    @links[@front].previous = u32(slot)
    @front = slot
  } else {
    @links[slot] = Link { item, previous: u32(@back), ticket: @links[@back].ticket + 1 }
    @links[@back].next = u32(slot)
    @back = slot
  }

  if end is :front {
    @in_order = proof_only([item] + @in_order)
    @positions = proof_only(shifted(@positions, 0, 1).with_item_at(slot, 0))
  } else {
    @in_order = proof_only(@in_order + [item])
    @positions = proof_only(@positions.with_item_at(slot, @size))
  }

  @size += 1
  slot
}

pub fn Chain.remove(edit self, slot: Size) {
  proved require @holds(slot)
  claim identical(@items(), (old @items()).without(old @position(slot)))
  claim not @holds(slot)
  claim every other in 0..@slot_count() {
    was = (old self).position(other)
    other == slot or @position(other) == if was > old @position(slot) { was - 1 } else { was }
  }

  claim @slot_count() == old @slot_count()

  Link { previous, next, .. } = @links[slot]
  if slot == @front { @front = next } else { @links[previous].next = next }
  if slot == @back { @back = previous } else { @links[next].previous = previous }
  @links[slot].next = u32(@spare)
  @spare = slot
  @size -= 1
  @in_order = proof_only(@in_order.without(@positions[slot]))
  @positions =
    proof_only(shifted(@positions, @positions[slot], -1).with_item_at(slot, @size - @used))
}

spec fn shifted(positions: [Int], from: Int, shift: Int) -> [Int] {
  positions.map(position => if position >= from { position + shift } else { position })
}

pub spec fn Chain.slot_at(self, position: Int) -> Int {
  opaque
  @positions.find_where(other => other == position) else -1
}

pub proof fn slots_are_filled<T: Plain>(chain: Chain<T>) {
  require chain.size == chain.slot_count()
  claim every slot in 0..chain.size { chain.holds(slot) }
  claim every position in 0..chain.size { chain.position(chain.slot_at(position)) == position }

  pigeonhole_in_range(chain.positions, position => position, 0, chain.size)
}
