type Reach = Int where 1 <= it <= 9

test "a nearby pick never seems older than it is" (picks: List<u8>, reach: Reach, base: u16) {
  var sieve = Sieve(each(Int(base) + 256, 1 << 20, 1 << 48), reach)
  indexes = picks.map(pick => Int(base) + pick)
  for now, index in indexes {
    age = sieve.add(index, u16.wrap(9999 * now))
    latest = indexes[..now].find_last_where(other => (other - index).abs() <= reach)
    if latest is some(then) { expect age <= 9999 * (now - then) }
    expect has_near(indexes[..now], index, reach) == (latest is not none)
  }
}
