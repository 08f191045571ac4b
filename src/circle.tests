type Step = push(End, u8) | set(u8, u8) | remove(u8)

test "a circle agrees with a list" (extra_slots: u8, steps: List<Step>) {
  var circle = Circle(1 + Int(extra_slots) % 6, u8(0)), plain = List<u8>()
  for step in steps {
    match step {
      :push(end, item) if plain.size < circle.slot_count() => {
        circle.push(end, item)
        plain.insert(if end is :front { 0 } else { plain.size }, item)
      }
      :set(at, item) if plain.size > 0 => {
        circle.set(Int(at) % plain.size, item)
        plain[Int(at) % plain.size] = item
      }
      :remove(at) if plain.size > 0 => {
        circle.remove(Int(at) % plain.size)
        _ = plain.remove(Int(at) % plain.size)
      }
      else => {}
    }

    expect List.filled_by(circle.size, i => circle.get(i)) == plain
  }
}
