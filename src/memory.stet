// The machine's address space, and the map from an address back to the fields that are there.
import ./records { ByteCount, Record, TooLarge, memory_size }

// Each array begins on a page of its own, so no two arrays share a line.
pub const page_size = 4096

// `record` is a position in `Memory.records`.
pub data Array { name: Text, record: Size, count: Size, base: Size, end: Size }

// The part of an access that fell in one field of one record.
pub data Use {
  array: Size,
  index: Size,  // which of the array's records
  field: Size,
  skip: Size,  // how far into the field it began
  size: Size,
}

pub type Memory {
  pub readonly records: List<Record> = [],
  pub readonly arrays: List<Array> = [],  // These are in order of address.
}

// An access isn't wholly inside one array.
pub data Unmapped {}

pub fn Memory.new() -> Memory { Memory {} }

pub fn Memory.add_record(edit self, take record: Record) {
  require not record.fields.is_empty()

  @records.push(record)
}

// An unmapped page is left before the array, so that a scan that overruns its neighbor is caught.
pub fn Memory.add_array(edit self, name: Str, record: Size, count: Int) {
  require count >= 0

  base = (@arrays.last()?.end else 0).round_up(page_size) + page_size
  size = count.checked_mul(@records[record].size) else fail TooLarge {}
  if size > memory_size - base { fail TooLarge {} }
  @arrays.push(Array { name, record, count, base, end: base + size })
}

// Visits each field that an access touches, in order of address. Padding belongs to no field.
pub inline fn Memory.each_use<E>(self, address: Int, size: ByteCount, visit: fn(Use) fails E) {
  array = @arrays.partition_point(each => each.end <= address)
  Array { record, base, end, .. } = @arrays.get(array) else fail Unmapped {}
  if address < base or size > end - address { fail Unmapped {} }

  fields = @records[record].fields
  stride = @records[record].size

  // `start` is where the access begins, measured from the record at `index`. It's negative once
  // the access has run on into a later record.
  var index = (address - base) / stride, start = (address - base) % stride
  while start + size > 0 {
    for field in fields.partition_point(each => each.end() <= start)..fields.size {
      offset = fields[field].offset
      if offset >= start + size { break }
      from = max(start, offset)
      to = min(start + size, fields[field].end())
      visit(Use { array, index, field, skip: from - offset, size: to - from })
    }

    index += 1
    start -= stride
  }
}
