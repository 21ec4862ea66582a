import ./layout { declared }
import ./memory { Use }
import ./samples { geometry_of, memory_of, scalars }

// The only site reads the first word of a 24-byte record.
fn lines_of(counts: Summary, cache_lines: Int = 4) -> Int {
  record = scalars([8; 3])
  use = Use { array: 0, index: 0, field: 0, skip: 0, size: 8 }
  site = Site { array: 0, uses: [use], is_scattered: false, step: 100 }
  count_lines(
    counts,
    [site],
    memory_of(record, [1000]),
    [declared(record)],
    geometry_of(cache_lines),
  )
}

fn pattern_of(earlier: Int, counted: Int) -> Pattern {
  Pattern {
    earlier: [Visit { site: 0, index: earlier }],
    counted: Visit { site: 0, index: counted },
  }
}

test "a pattern costs a line only in the phases where its record begins one" {
  phase = each(0..64)
  var counts = Summary {}
  counts.add_pattern(pattern_of(-1, 0), List.filled_by(64, at => if at == phase { 7 } else { 0 }))
  expect lines_of(counts) == if phase % 8 is 0 | 3 | 6 { 7 } else { 0 }
}

// Visits record 0, then three far from it, and then counts a visit to `last`.
fn return_to(last: Int) -> Summary {
  var excerpt = Excerpt()
  excerpt.add_run(Visit { site: 0, index: 0 }, array: 0, count: 4)
  excerpt.add_run(Visit { site: 0, index: last }, array: 0, count: 1, is_counted: true)
  excerpt.lone_doubt = pattern_of(0, last)
  Summary { excerpts: [excerpt] }
}

expect lines_of(return_to(2), cache_lines: 4) == 0
expect lines_of(return_to(2), cache_lines: 3) == 1
expect lines_of(return_to(3), cache_lines: 4) == 1
