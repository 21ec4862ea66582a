// Rules out, in a few instructions, that a record chosen at random is near a recent choice.

const cell_bits = 16

// A pick that's near the edge of a cell is never ruled out, so cells are much wider than the reach.
const min_reaches_per_cell = 128

// An array's indexes are divided evenly among cells. Each has the stamp of its latest pick.
pub type Sieve { reach: u16, shift: Int where 0 <= it < 63, stamps: List<u16> }

pub fn Sieve.new(record_count: Size, reach: Size) -> Sieve {
  shift =
    max(u64(record_count).bit_width() - cell_bits, u64(min_reaches_per_cell * reach).bit_width())
  Sieve { reach: u16(reach), shift, stamps: List.filled((record_count >> shift) + 1, u16(0)) }
}

// Adds up to 64 picks, and counts them by phase. Returns a bit for each that may be within reach of
// one whose stamp is less than `max_age` older. Stamps wrap, which only makes old picks seem
// recent.
pub simd fn Sieve.add(
  edit self,
  indexes: [Int],
  stamp: u16,
  max_age: Int,
  edit by_phase: [Int],
) -> u64 {
  require indexes.size <= 64, by_phase.size > 0

  (reach, shift) = (u64(@reach), @shift)
  edit cells = @stamps[..]
  var suspects: u64 = 0
  for at, index in indexes {
    age = stamp -% replace(edit cells[index >> shift], stamp)
    is_at_edge = (u64.wrap(index) +% reach) & ((u64(1) << shift) - 1) < 2 * reach
    if age < max_age or is_at_edge { suspects |= u64(1) << at }

    by_phase[index & (by_phase.size - 1)] += 1
  }

  suspects
}

pub simd fn has_near(indexes: [Int], index: Int, reach: Size) -> Bool {
  claim if 0 <= index <= 1 << 48 {
    result == any other in indexes { index - reach <= other <= index + reach }
  }

  // An index below the range wraps around to a large distance.
  low = u64.wrap(index - reach)
  if indexes.size < 8 {
    return indexes.any(other => u64.wrap(other) -% low <= u64(2 * reach))
  }

  var is_near = [u64(0); 8]
  for start in 0..indexes.size by 8 {
    row = indexes[min(start, indexes.size - 8)..][..8]
    for k in 0..8 {
      is_near[k] = if u64.wrap(row[k]) -% low <= u64(2 * reach) { 1 } else { is_near[k] }
    }
  }

  var found: u64 = 0
  for k in 0..8 { found |= is_near[k] }
  found != 0
}
