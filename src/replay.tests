import ./layout { Draft, declared }
import ./records { Record }
import ./samples { geometry_of, memory_of, scalars }

// Uses these fields of each of 64 records, in each pass.
fn scan_cost(
  record: Record,
  chosen: Layout,
  fields: [Int],
  passes: Int = 1,
  cache_lines: Capacity = 4,
) -> Cost {
  var replay = Replay(memory_of(record, [64]), [chosen], geometry_of(cache_lines))
  for step in 0..64 * passes {
    replay.observe(fields.map(field => Use { array: 0, index: step % 64, field, skip: 0, size: 8 }))
  }

  replay.cost()
}

test "a second pass counts again unless the cache holds every line" {
  record = scalars([8; 16])
  expect scan_cost(record, declared(record), [0, 7, 8]).lines == 128
  expect scan_cost(record, declared(record), [0, 7, 8], passes: 2, cache_lines: 127).lines == 256
  expect scan_cost(record, declared(record), [0, 7, 8], passes: 2, cache_lines: 128).lines == 128
}

test "a split pays for the pointer's room, and for loading it" {
  record = scalars([8; 9])
  var draft = Draft(record)
  _ = draft.place(0, :main, 0)
  split = draft.finish(:cold)

  // Main records take 16 bytes with their pointers, and cold ones take a line each.
  expect scan_cost(record, split, [0]) == Cost { lines: 16, pointer_loads: 0 }
  expect scan_cost(record, split, [1]) == Cost { lines: 16 + 64, pointer_loads: 64 }
  expect scan_cost(record, split, [0, 1, 2]) == Cost { lines: 16 + 64, pointer_loads: 128 }
}

test "each part of a parallel layout is an array of its own, and needs no pointer" {
  record = scalars([8; 9], fixed: [0])
  var draft = Draft(record)
  _ = draft.place(1, :numbered(0), 0)
  apart = draft.finish(:numbered(1))

  // The parts take 8, 8 and 56 bytes.
  expect scan_cost(record, apart, [each(0, 1)]) == Cost { lines: 8, pointer_loads: 0 }
  expect scan_cost(record, apart, [0, 1, 2]) == Cost { lines: 8 + 8 + 56, pointer_loads: 0 }
}
