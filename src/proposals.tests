import ./records { no_limit }
import ./samples { Visits, profile_of, scalars, visits }

fn proposals_for(record: Record, all_visits: [Visits]) -> List<Proposal> {
  profile = profile_of(record, all_visits)
  propose(record, profile.uses, clusters.find(profile), 64)
}

fn proposed(record: Record, all_visits: [Visits], strategy: Strategy) -> Layout {
  proposals_for(record, all_visits).first_where(each => each.strategy == strategy)?.layout
    else panic("it wasn't proposed")
}

fn offsets(chosen: Layout, fields: [Int]) -> List<Int> {
  fields.map(field => Int(chosen.slots[field].offset))
}

test "a cluster's fields end up side by side, the hottest cluster first" {
  packed =
    proposed(scalars([8; 20]), [visits(5, [1, 18]), visits(9, [0, 9, 19])], :reordered(:packed))
  expect offsets(packed, [0, 9, 19, 1, 18]) == [0, 8, 16, 24, 32] and packed.size(:main) == 160
}

test "a cluster gathers beside its fixed field, without growing the record" {
  packed = proposed(scalars([8; 20], fixed: [19]), [visits(9, [0, 9, 19])], :reordered(:packed))
  expect offsets(packed, [0, 9, 19]) == [136, 144, 152] and packed.size(:main) == 160
}

test "a cluster isn't cut in two by other fixed fields" {
  record = scalars([8; 12], fixed: [1, 2, 3, 4, 5, 6, 7, 8, 9])
  packed = proposed(record, [visits(9, [0, 11])], :reordered(:packed))
  expect offsets(packed, [0, 11]) == [80, 88] and packed.size(:main) == 96
}

test "a line-aligned layout starts a new line for a cluster that would straddle two" {
  passes = [visits(9, [0, 2, 4, 6, 8]), visits(5, [1, 3, 5, 7, 9])]
  aligned = proposed(scalars([8; 10]), passes, :reordered(:line_aligned))
  expect offsets(aligned, [0, 1]) == [0, 64] and aligned.size(:main) == 128
  expect proposed(scalars([8; 3]), [visits(9, [0])], :reordered(:line_aligned)).size(:main) == 32
}

test "a record of any size is padded to the first size that suits the lines" {
  (size, line_size) = (each(1..=70), each(8, 16, 64))
  var padded = size
  while padded % line_size != 0 and line_size % padded != 0 { padded += 1 }

  record = scalars(List.filled(size, 1))
  profile = profile_of(record, [visits(9, [0])])
  in_one_piece = propose(record, profile.uses, clusters.find(profile), line_size)
    .filter(proposal => not proposal.layout.is_split())
  expect in_one_piece.last()?.layout.size(:main) == padded
}

test "there's nothing to propose for a record that's unused, or that's already ideal" {
  record = scalars([8, 8])
  profile = profile_of(record, [visits(each(0, 9), [0, 1])])
  expect propose(record, profile.uses, clusters.find(profile), 64)
      .map(proposal => proposal.strategy)
    == [:declared]
}

test "each split moves the clusters that are rare enough, apart from fixed fields" {
  record = scalars([8; 6], fixed: [5])
  passes = [visits(100, [0]), visits(50, [1]), visits(10, [2]), visits(1, [3, 5])]
  (cutoff, first_cold): (Cutoff, Int) =
    each((:unused, 4), (:percent(1), 3), (:percent(10), 2), (:percent(50), 1))
  for field, slot in proposed(record, passes, :split(cutoff)).slots {
    expect (slot.part is :cold) == (first_cold <= field < 5)
  }
}

// Each parallel proposal's grouping and style, and the sizes of its parts.
fn parallel_sizes(record: Record, all_visits: [Visits]) -> List<(Grouping, Style, List<Size>)> {
  proposals_for(record, all_visits).filter_map(proposal => {
    :parallel(grouping, style) = proposal.strategy else return none
    (grouping, style, proposal.layout.sizes())
  })
}

test "only a type that's marked and used gets parallel proposals" {
  expect parallel_sizes(scalars([8, 4]), [visits(9, [0])]).is_empty()
  marked = scalars([8, 4], part_limit: no_limit)
  expect parallel_sizes(marked, []).is_empty()
  expect parallel_sizes(marked, [visits(9, [0])]) == [(:by_cluster, :packed, [8, 4])]
}

test "parts go by cluster or by use, with the unused fields last" {
  record = scalars([1, 8, 2, 1, 4, 1, 2], part_limit: no_limit)
  passes = [visits(9, [0, 1, 4]), visits(2, [4]), visits(5, [3, 5])]
  expect parallel_sizes(record, passes)
    == [(:by_cluster, :packed, [16, 2, 4]), (:by_field, :packed, [4, 1, 8, 1, 1, 4])]
  expect offsets(proposed(record, passes, :parallel(:by_cluster, :packed)), [1, 4, 0, 3, 5, 2, 6])
    == [0, 8, 12, 0, 1, 0, 2]
}

test "padding for lines takes each part to the next size that suits them" {
  (count, padded) = each((3, 4), (5, 8), (33, 64), (65, 128), (129, 192))
  record = scalars(List.filled(3 + count, 1), fixed: [2], part_limit: 3)
  expect proposed(record, [visits(9, [0, 1])], :parallel(:by_cluster, :line_aligned)).sizes()
    == [4, 2, padded]
}

test "main counts toward the limit, but a group of only fixed fields doesn't" {
  passes = [visits(9, [1]), visits(8, [0]), visits(7, [2]), visits(6, [3])]
  (limit, sizes): (Int, List<Size>) = each(
    (2, [16, 16]),
    (3, [16, 1, 16]),
    (4, [16, 1, 2, 16]),
    (5, [16, 1, 2, 4, 8]),
    (6, [16, 1, 2, 4, 8]),
  )
  expect parallel_sizes(scalars([1, 8, 2, 4, 8], fixed: [1], part_limit: limit), passes)
    == [(:by_cluster, :packed, sizes)]
}

test "a parallel layout with one part is left out" {
  expect parallel_sizes(scalars([8, 4], fixed: [0, 1], part_limit: 2), [visits(9, [0])]).is_empty()
  expect parallel_sizes(scalars([8, 4], part_limit: 2), [visits(9, [0, 1])])
    == [(:by_field, :packed, [8, 4])]
}

test "so is one with an earlier one's parts in another order, but not with just its sizes" {
  // The last field's cluster comes second, since it's used with the first.
  passes = [visits(20, [0]), visits(2, [0, 2]), visits(9, [1])]
  expect parallel_sizes(scalars([8, 4, 2], part_limit: 3), passes)
    == [(:by_cluster, :packed, [8, 2, 4])]
  expect parallel_sizes(scalars([4; 4], part_limit: 3), passes)
    == [(:by_cluster, :packed, [4, 4, 8]), (:by_field, :packed, [4, 4, 8])]
}
