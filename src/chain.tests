type Step = push(End, u8) | set(u8, u8) | remove(u8)

test "a chain agrees with a list" (extra_slots: u8, steps: List<Step>) {
  var chain = Chain(1 + Int(extra_slots) % 6, u8(0)), plain = List<u8>(), slots = List<Size>()
  for step in steps {
    match step {
      :push(end, item) if plain.size < chain.slot_count() => {
        at = if end is :front { 0 } else { plain.size }
        slots.insert(at, chain.push(end, item))
        plain.insert(at, item)
      }
      :set(at, item) if plain.size > 0 => {
        chain.set(slots[Int(at) % plain.size], item)
        plain[Int(at) % plain.size] = item
      }
      :remove(at) if plain.size > 0 => {
        chain.remove(slots.remove(Int(at) % plain.size))
        _ = plain.remove(Int(at) % plain.size)
      }
      else => {}
    }

    expect chain.size == plain.size
    for at, slot in slots {
      expect chain.get(slot) == plain[at]
      expect chain.previous(slot) == slots.get(at - 1) and chain.next(slot) == slots.get(at + 1)
      for i, other in slots { expect chain.is_nearer_front(slot, other) == (at < i) }
    }
  }
}
