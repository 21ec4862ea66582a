import ./samples { Visits, profile_of, scalars }

fn visits(records: Int, fields: [Int]) -> Visits { Visits { records, fields } }

fn proposed(record: Record, all_visits: [Visits], strategy: Strategy) -> Layout {
  proposals = propose(record, clusters.find(profile_of(record, all_visits)), 64)
  proposals.first_where(each => each.strategy == strategy)?.layout else panic("it wasn't proposed")
}

fn offsets(chosen: Layout, fields: [Int]) -> List<Int> {
  fields.map(field => Int(chosen.slots[field].offset))
}

test "a cluster's fields end up side by side, the hottest cluster first" {
  packed =
    proposed(scalars([8; 20]), [visits(5, [1, 18]), visits(9, [0, 9, 19])], :reordered(:packed))
  expect offsets(packed, [0, 9, 19, 1, 18]) == [0, 8, 16, 24, 32] and packed.main_size == 160
}

test "a cluster gathers beside its fixed field, without growing the record" {
  packed = proposed(scalars([8; 20], fixed: [19]), [visits(9, [0, 9, 19])], :reordered(:packed))
  expect offsets(packed, [0, 9, 19]) == [136, 144, 152] and packed.main_size == 160
}

test "a cluster isn't cut in two by other fixed fields" {
  record = scalars([8; 12], fixed: [1, 2, 3, 4, 5, 6, 7, 8, 9])
  packed = proposed(record, [visits(9, [0, 11])], :reordered(:packed))
  expect offsets(packed, [0, 11]) == [80, 88] and packed.main_size == 96
}

test "a line-aligned layout starts a new line for a cluster that would straddle two" {
  passes = [visits(9, [0, 2, 4, 6, 8]), visits(5, [1, 3, 5, 7, 9])]
  aligned = proposed(scalars([8; 10]), passes, :reordered(:line_aligned))
  expect offsets(aligned, [0, 1]) == [0, 64] and aligned.main_size == 128
  expect proposed(scalars([8; 3]), [visits(9, [0])], :reordered(:line_aligned)).main_size == 32
}

test "there's nothing to propose for a record that's unused, or that's already ideal" {
  record = scalars([8, 8])
  profile = profile_of(record, [visits(each(0, 9), [0, 1])])
  expect propose(record, clusters.find(profile), 64).map(proposal => proposal.strategy)
    == [:declared]
}

test "each split moves the clusters that are rare enough, apart from fixed fields" {
  record = scalars([8; 6], fixed: [5])
  passes = [visits(100, [0]), visits(50, [1]), visits(10, [2]), visits(1, [3, 5])]
  (percent, first_cold) = each((0, 4), (1, 3), (10, 2), (50, 1))
  for field, slot in proposed(record, passes, :split(percent)).slots {
    expect (slot.part is :cold) == (first_cold <= field < 5)
  }
}
