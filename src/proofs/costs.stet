// Why the parts of the arrays keep to their own pages.
part of costs

proof fn is_on_an_earlier_line(setup: Setup, low: Byte, high: Byte) {
  require setup.has_byte(low), setup.has_byte(high)
  require low.array < high.array
    or (low.array == high.array and low.slot.part.position() < high.slot.part.position())
  claim setup.address_of(low) / setup.geometry.line_size
    < setup.address_of(high) / setup.geometry.line_size

  next = low.slot.part.position() + 1
  boundary = setup.start(low.array) + setup.room(low.array, next)
  stays_in_its_room(setup, low)
  if low.array == high.array {
    rooms_grow(setup, low.array, next, high.slot.part.position())
  } else {
    rooms_grow(setup, low.array, next, low.chosen.part_sizes.size)
    starts_grow(setup, low.array + 1, high.array)
  }

  a_page_begins_a_line(
    setup.address_of(low),
    boundary,
    setup.address_of(high),
    setup.geometry.line_size,
  )
}

proof fn stays_in_its_room(setup: Setup, byte: Byte) {
  require setup.has_byte(byte)
  claim byte.slot.part.position() < byte.chosen.part_sizes.size
  claim 0
    <= setup.address_of(byte)
    < setup.start(byte.array) + setup.room(byte.array, byte.slot.part.position() + 1)
}

proof fn rooms_grow(setup: Setup, array: Int, low: Int, high: Int) {
  require 0 <= low <= high
  claim setup.room(array, low) <= setup.room(array, high)

  if low < high { rooms_grow(setup, array, low, high - 1) }
}

proof fn starts_grow(setup: Setup, low: Int, high: Int) {
  require 0 <= low <= high <= setup.memory.arrays.size
  claim setup.start(low) <= setup.start(high)

  if low < high { starts_grow(setup, low, high - 1) }
}

proof fn a_page_begins_a_line(low: Int, boundary: Int, high: Int, line_size: LineSize) {
  require 0 <= low < boundary <= high, boundary % page_size == 0
  claim low / line_size < high / line_size
}
