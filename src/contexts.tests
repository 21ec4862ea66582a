import ./samples { geometry_of }

fn transition_for(count: Int) -> Transition {
  about = Footprint {
    array: 0,
    record_count: 99,
    is_scattered: false,
    step: 1,
    reach: 2,
    use_count: 1,
    time: 10,
  }

  var machine = Contexts(8, geometry_of(cache_lines: 100))
  id = machine.find([about], Move { state: empty_state, site: 0, ahead: 1, gap: 0, count })
  machine.transitions[id]
}

test "a run leaves room in the cache for its visits that are within reach of its start" {
  expect [1, 2, 3, 4].map(count => transition_for(count).max_age) == [90, 80, 70, 70]
  expect transition_for(4).elapsed.time == 40
}

test "a machine is given up before its ids outgrow 16 bits" {
  about = Footprint {
    array: 0,
    record_count: 99,
    is_scattered: false,
    step: 0,
    reach: 1,
    use_count: 1,
    time: 2,
  }

  var machine = Contexts(8, geometry_of(cache_lines: 100, line_size: 8))
  for gap in 0..1 << 16 {
    move = Move { state: empty_state, site: 0, ahead: 0, gap: u16(gap), count: 1 }
    id = machine.find([about], move) catch :many_patterns { break }
    expect id == gap + 1
  }

  expect machine.transitions.size < 1 << 16
}
