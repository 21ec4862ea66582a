import random

test "each lane follows std's generator, after any skip" (seed: Int, spacing: u8, skipped: u16) {
  var rng = random.new(seed), expected = List<u64>()
  for _ in 0..skipped { _ = rng.next() }
  for _ in 0..lane_count * Int(spacing) + 3 { expected.push(rng.next()) }

  var lanes = Lanes(seed, spacing)
  lanes.skip(skipped)
  for step in 0..3 {
    for k, number in lanes.next() { expect number == expected[k * spacing + step] }
  }
}

test "two long skips add up" {
  steps = 1 << each(16, 31, 47)
  var twice = Lanes(1, 1), once = Lanes(1, 1)
  twice.skip(steps)
  twice.skip(steps)
  once.skip(2 * steps)
  expect once == twice
}
