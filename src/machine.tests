import ./plain
import ./samples { memory_of, scalars }

// Returns the index of each record that's used, in an array of 70,000 words at address 4096.
fn indexes_used(operations: [Operation], seed: Int = 1) -> List<Int> {
  code = List.filled_by(operations.size, i => Instruction { operation: operations[i], line: i + 1 })
  program = Program { memory: memory_of(scalars([8]), [70_000]), code, register_names: ["i"] }
  plain.trace_of(program, seed).map(use => Int(use.index))
}

fn number(constant: Int) -> Sum { Sum { constant } }

// Accesses the record that register 0 selects.
fn load() -> Operation {
  :access(Sum { constant: 4096, terms: [Term { register: 0, scale: 8 }] }, 8)
}

test "a loop's accesses all arrive, wherever the batches end" {
  count = each(0, 1, batch_size - 1, batch_size, batch_size + 1, 70_000)
  expected = List.filled_by(count, i => Int(i))
  expect indexes_used([:begin_loop(0, number(count), 3), load(), :end_loop(0, 1)]) == expected
  if count > 0 {
    expect indexes_used([:access(number(4096), 8 * count)]) == expected
  }
}

test "no use is lost or repeated where the trace becomes long" {
  count = max_short_accesses + each(1, 2)
  indexes =
    indexes_used([:begin_loop(0, number(count), 3), :access(number(4096), 16), :end_loop(0, 1)])
  expect indexes == List.filled_by(2 * count, at => Int(at % 2))
}

test "nor if that's in the middle of an access" {
  program = Program {
    memory: memory_of(scalars([8]), [max_short_uses + 9]),
    code: [Instruction { operation: :access(number(4096), 8 * (max_short_uses + 9)), line: 1 }],
    register_names: [],
  }

  var next_index = 0, is_in_order = true, notices = 0
  program.trace(
    1,
    () => { notices += 1 },
    batch => {
      for use in batch {
        is_in_order = is_in_order and use.index == next_index
        next_index += 1
      }
    },
  )

  expect is_in_order and next_index == max_short_uses + 9 and notices == 1
}

test "setting a loop's register doesn't change how often it runs" {
  expect indexes_used([:begin_loop(0, number(3), 4), load(), :set(0, number(0)), :end_loop(0, 1)])
    == [0, 1, 2]
}

test "a seed always gives the same trace" {
  code: List<Operation> = [
    :begin_loop(0, number(50), 4),
    :draw(0, number(70_000)),
    load(),
    :end_loop(0, 1),
  ]
  expect indexes_used(code, seed: 7) == indexes_used(code, seed: 7)
  expect indexes_used(code, seed: 7) != indexes_used(code, seed: 8)
}

fn times_taken(times: Int, out_of: Int) -> Int {
  indexes_used([
    :begin_loop(0, number(1000), 4),
    :chance(times, out_of, 3),
    load(),
    :end_loop(0, 1),
  ]).size
}

expect times_taken(0, 4) == 0 and times_taken(4, 4) == 1000
expect 200 < times_taken(1, 4) < 300

test "a fault names its line" {
  expect indexes_used([:set(0, number(70_000)), load()]) fails Fault {
    line: 2,
    reason: :unmapped(564_096),
  }

  expect indexes_used([:set(0, number(1 << 61)), load()]) fails Fault { line: 2, reason: :overflow }
  expect indexes_used([:set(0, number((1 << 60) - 1)), load()]) fails Fault {
    line: 2,
    reason: :overflow,
  }

  expect indexes_used([:draw(0, number(0))]) fails Fault { line: 1, reason: :empty_range(0) }
  expect indexes_used([:begin_loop(0, number(-1), 2), :end_loop(0, 1)]) fails Fault {
    line: 1,
    reason: :negative_count(-1),
  }
}
