import ./samples { Visits, profile_of, scalars, visits }

fn clusters_of(all_visits: [Visits]) -> Text {
  "{find(profile_of(scalars([4; 6]), all_visits)).map(cluster => cluster.fields)}"
}

test "separate passes make separate clusters, the hottest first" {
  expect clusters_of([visits(10, [0, 2]), visits(20, [5, 1, 3])]) == "[[1, 3, 5], [0, 2]]"
  expect clusters_of([]) == "[]"
}

test "a field joins a cluster if it's used with it more than half the time" {
  expect clusters_of([visits(5, [0, 1]), visits(5, [0, 1, 2])]) == "[[0, 1], [2]]"
  expect clusters_of([visits(4, [0, 1]), visits(5, [0, 1, 2])]) == "[[0, 1, 2]]"
}

test "a field that two passes share doesn't merge them" {
  expect clusters_of([visits(10, [4, 0, 1]), visits(10, [4, 2, 3])]) == "[[4], [0, 1], [2, 3]]"
}

test "a cluster's occasional companion comes before a hotter stranger" {
  expect clusters_of([visits(20, [0]), visits(5, [0, 2]), visits(15, [1])]) == "[[0], [2], [1]]"
}

type FieldNumber = Int where 0 <= it < 6

test "each used field is in one cluster" (trace: List<List<FieldNumber>>) {
  profile =
    profile_of(scalars([4; 6]), trace.map(fields => visits(1, fields.map(field => Int(field)))))
  clustered = find(profile).flat_map(cluster => cluster.fields)
  for field in 0..6 {
    expect clustered.count(each => each == field) == Int(trace.any(fields => fields.has(field)))
  }
}
