import ./affinity { Pair }
import ./memory { Use }
import ./samples { memory_of, scalars }

fn site_of(fields: [Int]) -> Site {
  found = fields.map(field => Use { array: 0, index: 0, field, skip: 0, size: 1 })
  Site { array: 0, uses: found, is_scattered: false }
}

test "pairs come from within visits, and from meetings as far as the window reaches" {
  counts = Summary {
    visits: Map.of_pairs([(0, 9), (1, 5)]),
    meetings: Map.of_pairs([(Meeting { earlier: 0, later: 1, gap: 1 }, 2)]),
  }

  profile =
    counts.profiles(memory_of(scalars([1; 4]), [9]), [site_of([0, 1]), site_of([2, 3])], 2)[0]
  expect profile.uses == [9, 9, 5, 5]
  expect profile.pairs() == [
    Pair { first: 0, second: 1, affinity: 9 },
    Pair { first: 2, second: 3, affinity: 5 },
    Pair { first: 1, second: 2, affinity: 2 },
  ]
}

// An excerpt that takes a little over a kilobyte.
fn summary_of(excerpt_count: Size, use_count: Int) -> Summary {
  var excerpt = Excerpt()
  excerpt.add_picks(0, List.filled(900, 1))
  Summary { excerpts: List.filled(excerpt_count, excerpt), use_count }
}

test "a total takes parts until their excerpts fill 8 MB, and more for a longer trace" {
  var total = Total()
  expect total.try_add(summary_of(7000, use_count: 0))
  expect not total.try_add(summary_of(1000, use_count: 0))
  expect total.try_add(summary_of(1000, use_count: 32 * 200_000))
  expect total.counts.excerpts.size == 8000
}
