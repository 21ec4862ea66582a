// Small records, memories, profiles, programs and settings for the other tests.
import ./affinity { Profile, Profiler }
import ./machine { Program }
import ./memory { Memory, Use }
import ./parser
import ./records { Alignment, PartLimit, Record, Scalar, ValueType }
import ./replay { Geometry }
import ./settings { Settings }

pub type Length = Int where 1 <= it <= 5
pub data FieldSample { alignment: Alignment, length: Length = 1, is_fixed: Bool = false }
pub type RecordSample = List<FieldSample> where 1 <= it.size <= 12

// The fields are named f0, f1 and so on.
pub fn record_of(sample: [FieldSample], part_limit: PartLimit? = none) -> Record {
  var record = Record("R", part_limit)
  for i, field in sample {
    scalar = Scalar.all.first_where(each => each.size == field.alignment) else panic("no such size")
    record.add_field("f{i}", ValueType.array(scalar, field.length), field.is_fixed)
  }

  record
}

// A record with a scalar of each of these sizes.
pub fn scalars(sizes: [Int], fixed: [Int] = [], part_limit: PartLimit? = none) -> Record {
  fields =
    List.filled_by(sizes.size, i => FieldSample { alignment: sizes[i], is_fixed: fixed.has(i) })
  record_of(fields, part_limit)
}

// A memory with one type of record, and an array of it for each count.
pub fn memory_of(record: Record, counts: [Int]) -> Memory {
  var made = Memory()
  made.add_record(record)
  for i, count in counts { made.add_array("a{i}", 0, count) }
  made
}

// Some records that each have these fields used, in this order.
pub data Visits { records: Int, fields: List<Int> }

pub fn visits(records: Int, fields: [Int]) -> Visits { Visits { records, fields } }

pub fn profile_of(record: Record, all_visits: [Visits]) -> Profile {
  var profiler = Profiler(memory_of(record, [all_visits.sum(each => each.records)]), 8)
  var index = 0
  for group in all_visits {
    for _ in 0..group.records {
      profiler.observe(group.fields.map(field => Use { array: 0, index, field, skip: 0, size: 1 }))
      index += 1
    }
  }

  profiler.profiles[0]
}

// A semicolon may stand for the end of a line.
pub fn source_of(code: Str) -> Text { code.replace(";", "\n") }
pub fn program_of(code: Str) -> Program { parser.parse(source_of(code)) }

pub fn geometry_of(cache_lines: Int, line_size: Int = 64) -> Geometry {
  Geometry { line_size, cache_lines }
}

// The defaults are the command's.
pub fn settings_of(
  cache_lines: Int = 512,
  line_size: Int = 64,
  window: Int = 8,
  seed: Int = 1,
) -> Settings {
  Settings { window, geometry: geometry_of(cache_lines, line_size), seed }
}

// With these, even a short loop is cut into segments.
pub fn with_short_segments(usual: Settings) -> Settings {
  Settings { ..usual, min_segment_time: 1 }
}
