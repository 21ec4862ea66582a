import ./samples { memory_of, scalars }

type Choice = Int where 0 <= it <= 2
type SmallWindow = Int where 1 <= it <= 9
data Step { array: Choice = 0, index: Choice = 0, field: Choice }

// Arrays 0 and 1 hold the first type of record, and array 2 the second.
fn profiles_of(steps: [Step], window: Window, batch_size: Int = 100) -> List<Profile> {
  var mapped = memory_of(scalars([4, 4, 4]), [3, 3])
  mapped.add_record(scalars([8, 8, 8]))
  mapped.add_array("other", 1, 3)

  var profiler = Profiler(mapped, window)
  trace = steps.map(step => Use {
    array: step.array,
    index: step.index,
    field: step.field,
    skip: 0,
    size: 1,
  })

  for batch in trace.chunks(batch_size) { profiler.observe(batch) }
  profiler.profiles
}

test "fields of different records aren't used together" {
  other =
    each(Step { index: 1, field: 1 }, Step { array: 1, field: 1 }, Step { array: 2, field: 1 })
  expect profiles_of([Step { field: 0 }, other], 8).all(profile => profile.pairs().is_empty())
}

test "a use of another record takes up room in the window" {
  steps = [Step { field: 2 }, Step { array: 2, field: 1 }, Step { field: 0 }]
  expect profiles_of(steps, 1)[0].pairs().is_empty()
  expect profiles_of(steps, 2)[0].pairs() == [Pair { first: 0, second: 2, affinity: 1 }]
}

test "the counts agree with comparing every two uses" (
  steps: List<Step>,
  window: SmallWindow,
  batch_size: SmallWindow,
) {
  for record, profile in profiles_of(steps, window, batch_size) {
    for a in 0..3 {
      expect profile.uses[a] == steps.count(step => step.array / 2 == record and step.field == a)
      for b in 0..3 {
        expect profile.affinity(a, b) == plain_affinity(steps, window, record, a, b)
      }
    }
  }
}

fn plain_affinity(steps: [Step], window: Int, record: Int, a: Int, b: Int) -> Int {
  var count = 0
  for i, one in steps {
    for j, other in steps {
      is_same_record = one.array == other.array and one.index == other.index
      is_this_pair = one.array / 2 == record and one.field == a and other.field == b and a != b
      if is_same_record and is_this_pair and (i - j).abs() <= window { count += 1 }
    }
  }

  count
}
