type Reach = Int where 1 <= it <= 9

test "a recent neighbor is never ruled out, even across a cell's edge" (
  picks: List<u8>,
  reach: Reach,
) {
  var sieve = Sieve(each(5000, 1 << 26, 1 << 48), reach), by_phase = [0; 4]
  indexes = picks.map(pick => 4080 + Int(pick))
  for now, index in indexes {
    latest = indexes[..now].find_last_where(other => (other - index).abs() <= reach)
    max_age = 9999 * (now - (latest else now)) + 1
    suspects = sieve.add([index], u16.wrap(9999 * now), max_age, edit by_phase)
    expect suspects == 1 or latest is none
    expect has_near(indexes[..now], index, reach) == (latest is not none)
  }

  for phase, count in by_phase { expect count == indexes.count(index => index % 4 == phase) }
}
