import random

// The plain version keeps its lines in a list, with the most recent last.
fn expect_plain_misses(lines: [Int], capacity: Capacity) {
  var fast = Cache(capacity), held = List<Int>(), misses = 0
  for line in lines {
    if held.find(line) is some(at) { _ = held.remove(at) } else { misses += 1 }
    held.push(line)
    if held.size > capacity { _ = held.remove(0) }

    fast.touch(line)
    expect fast.misses == misses
  }
}

type Small = Int where 0 <= it <= 6

test "a small cache agrees with a plain list" (lines: List<Small>, extra: Small) {
  expect_plain_misses(lines.map(line => Int(line)), 1 + extra)
}

// Scattered lines share buckets, which consecutive ones seldom do.
test "a long run of scattered lines agrees with a plain list" {
  capacity = each(1, 2, 3, 7, 63)
  var rng = random.new(capacity), lines = List<Int>()
  for _ in 0..50 {
    pool = List.filled_by(2 * capacity, _ => rng.below(1 << 45))
    for _ in 0..400 { lines.push(pool[rng.below(pool.size)]) }
  }

  expect_plain_misses(lines, capacity)
}

test "a cleared cache acts like a new one" (before: List<Small>, after: List<Small>, extra: Small) {
  var cleared = Cache(1 + extra), fresh = Cache(1 + extra)
  for line in before { cleared.touch(line) }
  cleared.clear()
  earlier_misses = cleared.misses
  for line in after {
    cleared.touch(line)
    fresh.touch(line)
    expect cleared.misses == earlier_misses + fresh.misses
  }
}
