test "the ends of tails give the same counts as their visits" (runs: List<(u8, u8)>, extra: u8) {
  step = 1 + Int(extra)
  var counted = Tails { head_size: 2, per_visit: Clocks {}, by_phase: List.filled(16, Tally {}) }
  var expected = List.filled(16, 0)
  for (start, count) in runs {
    counted.add(start, start + count * step, count)
    for k in 0..count { expected[(start + k * step) % 16] += 1 }
  }

  expect counted.visits_by_phase(step) == expected
}
