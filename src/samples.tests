// Small records, memories and profiles for the other tests.
import ./affinity { Profile, Profiler }
import ./memory { Memory, Use }
import ./records { Alignment, PartLimit, Record, Scalar, ValueType }

pub type Length = Int where 1 <= it <= 5
pub data FieldSample { alignment: Alignment, length: Length = 1, is_fixed: Bool = false }
pub type RecordSample = List<FieldSample> where 1 <= it.size <= 12

// The fields are named f0, f1 and so on.
pub fn record_of(sample: [FieldSample], part_limit: PartLimit? = none) -> Record {
  var record = Record("R", part_limit)
  for i, field in sample {
    scalar = Scalar.all.first_where(each => each.size == field.alignment) else panic("no such size")
    record.add_field("f{i}", ValueType.array(scalar, field.length), field.is_fixed)
  }

  record
}

// A record with a scalar of each of these sizes.
pub fn scalars(sizes: [Int], fixed: [Int] = [], part_limit: PartLimit? = none) -> Record {
  fields =
    List.filled_by(sizes.size, i => FieldSample { alignment: sizes[i], is_fixed: fixed.has(i) })
  record_of(fields, part_limit)
}

// A memory with one type of record, and an array of it for each count.
pub fn memory_of(record: Record, counts: [Int]) -> Memory {
  var made = Memory()
  made.add_record(record)
  for i, count in counts { made.add_array("a{i}", 0, count) }
  made
}

// Some records that each have these fields used, in this order.
pub data Visits { records: Int, fields: List<Int> }

pub fn profile_of(record: Record, all_visits: [Visits]) -> Profile {
  var profiler = Profiler(memory_of(record, [all_visits.sum(visits => visits.records)]), 8)
  var index = 0
  for visits in all_visits {
    for _ in 0..visits.records {
      profiler.observe(visits.fields.map(field => Use { array: 0, index, field, skip: 0, size: 1 }))
      index += 1
    }
  }

  profiler.profiles[0]
}
