// The machine's address space, and the map from an address back to the fields that are there.
import ./records { ByteCount, Record, TooLarge, memory_size }

// Each array begins on a page of its own, so no two arrays share a line.
pub const page_size = 4096

// `record` is a position in `Memory.records`.
pub data Array { name: Text, record: Size, count: Size, base: Size, end: Size }

pub data Access { address: Int, size: ByteCount }

// Where an access is expected to fall: in one field, whose first instance is at `start`.
pub type Guess { array: Size, field: Size, start: Size, array_end: Size, stride: Size, size: Size }

// The part of an access that fell in one field of one record.
pub data Use {
  array: Size,
  index: Size,  // which of the array's records
  field: Size,
  skip: Size,  // how far into the field it began
  size: Size,
}

pub type Memory {
  pub readonly records: List<Record> = [],
  pub readonly arrays: List<Array> = [],  // These are in order of address.
}

// An access isn't wholly inside one array.
pub data Unmapped {}

// Whether each use names an array, and a field of its records.
pub spec fn Memory.has_fields_for(self, trace: [Use]) -> Bool {
  every use in trace {
    @arrays.get(use.array) is some(array)
      and @records.get(array.record) is some(record)
      and use.field < record.fields.size
  }
}

pub fn Memory.new() -> Memory { Memory {} }

pub fn Memory.add_record(edit self, take record: Record) {
  require not record.fields.is_empty()

  @records.push(record)
}

// An unmapped page is left before the array, so that a scan that overruns its neighbor is caught.
pub fn Memory.add_array(edit self, name: Str, record: Size, count: Int) {
  require count >= 0

  base = (@arrays.last()?.end else 0).round_up(page_size) + page_size
  size = count.checked_mul(@records[record].size) else fail TooLarge {}
  if size > memory_size - base { fail TooLarge {} }
  @arrays.push(Array { name, record, count, base, end: base + size })
}

// Adds a use for each field that an access touches in the record where it begins, and returns the
// part of the access that runs past that record. Padding belongs to no field.
pub fn Memory.add_uses(self, access: Access, edit found: List<Use>) -> Access? {
  Access { address, size } = access
  array = @arrays.partition_point(each => each.end <= address)
  Array { record, base, end, .. } = @arrays.get(array) else fail Unmapped {}
  if address < base or size > end - address { fail Unmapped {} }

  fields = @records[record].fields
  stride = @records[record].size
  (index, start) = ((address - base) / stride, (address - base) % stride)
  for field in fields.partition_point(each => each.end() <= start)..fields.size {
    offset = fields[field].offset
    if offset >= start + size { break }
    from = max(start, offset)
    to = min(start + size, fields[field].end())
    found.push(Use { array, index, field, skip: from - offset, size: to - from })
  }

  room = stride - start
  if size > room { Access { address: address + room, size: size - room } } else { none }
}

pub fn Memory.guess(self, array: Size, field: Size) -> Guess {
  Array { record, base, end, .. } = @arrays[array]
  declared = @records[record].fields[field]
  Guess {
    array,
    field,
    start: base + declared.offset,
    array_end: end,
    stride: @records[record].size,
    size: declared.shape.size,
  }
}

// Returns the access's only use if it lies wholly in the guessed field. This needs no search.
pub inline fn Guess.check(self, access: Access) -> Use? {
  if not @start <= access.address < @array_end { return none }

  (index, skip) = ((access.address - @start) / @stride, (access.address - @start) % @stride)
  if skip + access.size > @size { return none }
  Use { array: @array, index, field: @field, skip, size: access.size }
}
