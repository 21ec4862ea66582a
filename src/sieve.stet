// Rules out, in a few instructions, that a record chosen at random is near a recent choice.

const cell_bits = 15

// An array's indexes are divided evenly among cells. Each has the stamp of its latest pick.
pub type Sieve { reach: u16, shift: Int where 0 <= it < 64, stamps: List<u16> }

pub fn Sieve.new(record_count: Size, reach: Size) -> Sieve {
  span = record_count + 2 * reach
  shift = max(u64(span).bit_width() - cell_bits, u64(2 * reach).bit_width())
  Sieve { reach: u16(reach), shift, stamps: List.filled((span >> shift) + 1, u16(0)) }
}

// Adds a pick. No earlier one within reach has a stamp that's closer to this one than the result.
// Stamps wrap, which can only make an old pick seem recent.
pub inline fn Sieve.add(edit self, index: Int, stamp: u16) -> u16 {
  below = stamp -% @stamps[index >> @shift]
  above = stamp -% @stamps[(index + 2 * Int(@reach)) >> @shift]
  @stamps[(index + @reach) >> @shift] = stamp
  min(below, above)
}

pub simd fn has_near(indexes: [Int], index: Int, reach: Size) -> Bool {
  // An index below the range wraps around to a large distance.
  low = u64.wrap(index - reach)
  var nearest = u64.max_value()
  for other in indexes { nearest = min(nearest, u64.wrap(other) -% low) }
  nearest <= u64(2 * reach)
}
