import random
import sim

// The last two have a quarter of all draws rejected, and a few in each block.
const sizes: List<Int> = [1, 2, 10, 200, 50_000_000, (1 << 62) + 1, (1 << 50) + 1]

test "any mix of calls makes the same choices as std's generator" (seed: Int) {
  var draws = Draws(seed), rng = random.new(seed)
  for _ in 0..20 {
    size = sim.one_of(sizes)
    times = sim.one_of([0, size / 1000, size / 10, size / 2, size - 1])
    count = Sim.below(sim.one_of([3, 100, 9000]))
    match Sim.below(7) {
      0 => for _ in 0..count { expect draws.choose(Range(size)) == rng.below(size) }
      1 => expect draws.try_once(Odds(times, size)) == (rng.below(size) < times)
      2 => {
        draws.skip(count)
        for _ in 0..count { _ = rng.next() }
      }
      3 => draws = draws.fork()
      4 => {
        var choices = List.filled(count % 70, 0)
        draws.choose_many(Range(size), edit choices)
        for choice in choices { expect choice == rng.below(size) }
      }
      else => for _ in 0..5 {
        var failures = 0
        while failures < count and rng.below(size) >= times { failures += 1 }
        expect draws.count_failures(Odds(times, size), count) == failures
      }
    }
  }
}

test "a trial's limit is the first draw that fails" (a: Size, b: Size) {
  (times, out_of) = (a + 1, a + b + 2)
  limit = Odds(times, out_of).limit
  expect limit.mul_high(u64(out_of)) == u64(times)
  expect (limit - 1).mul_high(u64(out_of)) == u64(times - 1)
}
