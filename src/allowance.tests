// Returns how many more searches there's room for, at this point in the trace.
fn searches_left(take left: Allowance, now: Clocks) -> Int {
  var count = 0
  loop {
    left.charge_search(now) catch :many_searches { return count }
    count += 1
  }
}

const free_searches = 5242
const narrow_uses = Clocks { use_count: 1000, time: 2000 }

test "narrow fields earn searches by their lines, and wide ones mostly by their uses" {
  expect searches_left(Allowance(), Clocks {}) == free_searches
  expect searches_left(Allowance(), narrow_uses) == free_searches + 160
  expect searches_left(Allowance(), Clocks { use_count: 100, time: 2000 }) == free_searches + 56
}

test "copying half of the trace to excerpts takes all that it has earned" {
  var left = Allowance()
  left.charge_excerpt(0, copied_time: 1000, now: narrow_uses)
  expect searches_left(left, narrow_uses) == free_searches
  expect left.charge_excerpt(0, copied_time: 40_000, now: narrow_uses) fails :many_searches
}

test "a survey that takes over gets what's unspent, and reports only what it adds to that" {
  (total, unspent) = each((50_000, 50_000), (1000, 16_000))
  var later = Allowance()
  expect later.report(narrow_uses) == 16_000

  later.take_over(total, narrow_uses)
  expect searches_left(later, narrow_uses) == free_searches + unspent / 100
  expect total + later.report(narrow_uses.times(2)) == unspent + 16_000
}
