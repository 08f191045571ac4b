// A double-ended queue in a ring buffer that never grows. Unlike a Deque, it can close a hole in
// its middle, and it lends out its slots to be searched by vector instructions.

import ./end { End }

pub type Circle<T: Plain> { slots: List<T>, first: Size, pub readonly size: Size }
  claim @first < @slots.size and @size <= @slots.size

// Every slot starts with `blank`, which is never read.
pub fn Circle.new<T: Plain>(slot_count: Size, blank: T) -> Circle<T> {
  require slot_count > 0
  claim result.slot_count() == slot_count and result.size == 0

  Circle { slots: List.filled(slot_count, blank), first: 0, size: 0 }
}

// From front to back.
pub spec fn Circle.items(self) -> [T] {
  claim result.size == @size

  range_list(0, @size).map(position => @slots[@slot(position)])
}

pub fn Circle.slot_count(self) -> Size { @slots.size }

pub fn Circle.get(self, position: Size) -> T {
  require position < @size
  claim identical(result, @items()[position])

  @slots[@slot(position)]
}

pub fn Circle.set(edit self, position: Size, item: T) {
  require position < @size
  claim identical(@items(), (old @items()).with_item_at(position, item))
  claim @slot_count() == old @slot_count()

  @slots[@slot(position)] = item
}

pub fn Circle.push(edit self, end: End, item: T) {
  require @size < @slot_count()
  claim identical(
    @items(),
    if end is :front { [item] + old @items() } else { old @items() + [item] },
  )
  claim @slot_count() == old @slot_count()

  if end is :front { @first = @slot(@slots.size - 1) }
  @slots[@slot(if end is :front { 0 } else { @size })] = item
  @size += 1
}

// Closes the hole from whichever end is nearer, so removing an end moves nothing.
pub fn Circle.remove(edit self, position: Size) {
  require position < @size
  claim identical(@items(), (old @items()).without(position))
  claim @slot_count() == old @slot_count()

  spec before = @items()
  if position < @size / 2 {
    for i in reverse 0..position {
      invariant every k in 0..@size {
        identical(@slots[@slot(k)], before[if i < k <= position { k - 1 } else { k }])
      }

      @slots[@slot(i + 1)] = @slots[@slot(i)]
    }

    spec shifted = self
    @first = if @first + 1 == @slots.size { 0 } else { @first + 1 }
    prove every k in 0..@size - 1 { @slot(k) == shifted.slot(k + 1) }
  } else {
    for i in position + 1..@size {
      invariant every k in 0..@size {
        identical(@slots[@slot(k)], before[if position <= k < i - 1 { k + 1 } else { k }])
      }

      @slots[@slot(i - 1)] = @slots[@slot(i)]
    }
  }

  @size -= 1
}

pub fn Circle.outermost(self, end: End) -> Size {
  require @size > 0

  if end is :front { 0 } else { @size - 1 }
}

// The items of a full circle, in the order that they have in memory.
pub fn Circle.by_slot(self) -> [T] {
  require @size == @slot_count()
  claim result.size == @size
  claim every position in 0..@size { identical(result[@slot(position)], @items()[position]) }

  @slots
}

pub fn Circle.slot(self, position: Size) -> Size {
  require position < @slot_count()

  unwrapped = @first + position
  if unwrapped < @slots.size { unwrapped } else { unwrapped - @slots.size }
}

pub fn Circle.position_of(self, slot: Size) -> Size {
  require slot < @slot_count()
  claim result < @slot_count() and @slot(result) == slot

  if slot >= @first { slot - @first } else { slot + @slots.size - @first }
}
