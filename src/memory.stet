// The machine's address space, and the map from an address back to the fields that are there.
import ./records { ByteCount, Record, TooLarge, memory_size }

// Each array begins on a page of its own, so no two arrays share a line.
pub const page_size = 4096

// `record` is a position in `Memory.records`.
pub data Array { name: Text, record: Size, count: Size, base: Size, end: Size }

pub data Access { address: Int, size: ByteCount }

// Where an access is expected to fall: in one field, whose first instance is at `start`.
pub type Guess { array: Size, field: Size, start: Size, array_end: Size, stride: Size, size: Size }

// The part of an access that fell in one field of one record.
pub data Use {
  array: Size,
  index: Size,  // which of the array's records
  field: Size,
  skip: Size,  // how far into the field it began
  size: Size,
}

pub type Memory {
  pub readonly records: List<Record> = [],
  pub readonly arrays: List<Array> = [],  // These are in order of address.
}
  claim every array in @arrays {
    @records.get(array.record) is some(record)
      and array.end == array.base + array.count * record.size
  }
  claim every j in 0..@arrays.size {
    every i in 0..j { @arrays[i].end < @arrays[j].base }
  }

// The bytes that an access has in common with one field of one record, if there are any.
pub spec fn Memory.overlap(self, access: Access, array: Int, index: Int, field: Int) -> Overlap? {
  about = try @arrays.get(array)
  record = try @records.get(about.record)
  declared = try record.fields.get(field)
  start = about.base + index * record.size + declared.offset
  from = max(start, access.address)
  to = min(start + declared.shape.size, access.address + access.size)
  if 0 <= index < about.count and from < to {
    Overlap { skip: from - start, size: to - from }
  } else {
    none
  }
}

pub spec data Overlap { skip: Int, size: Int }

pub spec fn Memory.is_use_by(self, access: Access, use: Use) -> Bool {
  @overlap(access, use.array, use.index, use.field) == Overlap { skip: use.skip, size: use.size }
}

spec fn Array.holds(self, access: Access) -> Bool {
  @base <= access.address and access.address + access.size <= @end
}

// Whether these are the uses of every field that an access touches in the record where it begins,
// each once and in order, and `rest` is all of it that's past that record.
spec fn Memory.is_first_part(
  self,
  access: Access,
  array: Int,
  found: [Use],
  rest: Access?,
) -> Bool {
  about = @arrays.get(array) else return false
  record = @records.get(about.record) else return false
  if record.size == 0 { return false }
  index = (access.address - about.base) / record.size
  record_end = about.base + (index + 1) * record.size
  (every use in found {
    use.array == array and use.index == index and @is_use_by(access, use)
  })
    and (every j in 1..found.size { found[j - 1].field < found[j].field })
    and (every field in 0..record.fields.size {
      @overlap(access, array, index, field) is none or any use in found { use.field == field }
    })
    and if rest is some(left) {
      left.address == record_end and left.address + left.size == access.address + access.size
    } else {
      access.address + access.size <= record_end
    }
}

// An access isn't wholly inside one array.
pub data Unmapped {}

// Whether each use names an array, and a field of its records.
pub spec fn Memory.has_fields_for(self, trace: [Use]) -> Bool {
  every use in trace {
    @arrays.get(use.array) is some(array)
      and @records.get(array.record) is some(record)
      and use.field < record.fields.size
  }
}

pub fn Memory.new() -> Memory { Memory {} }

pub fn Memory.add_record(edit self, take record: Record) {
  require not record.fields.is_empty()

  @records.push(record)
}

// An unmapped page is left before the array, so that a scan that overruns its neighbor is caught.
pub fn Memory.add_array(edit self, name: Str, record: Size, count: Int) {
  require count >= 0

  base = (@arrays.last()?.end else 0).round_up(page_size) + page_size
  size = count.checked_mul(@records[record].size) else fail TooLarge {}
  if size > memory_size - base { fail TooLarge {} }
  @arrays.push(Array { name, record, count, base, end: base + size })
}

// Adds a use for each field that an access touches in the record where it begins, and returns the
// part of the access that runs past that record. Padding belongs to no field.
pub fn Memory.add_uses(self, access: Access, edit found: List<Use>) -> Access? {
  claim succeeds == any array in @arrays { array.holds(access) }
  claim (old found).is_prefix_of(found)
  claim if succeeds {
    every at, array in @arrays {
      if array.holds(access) { @is_first_part(access, at, found[old found.size..], result) }
    }
  }

  Access { address, size } = access
  array = @arrays.partition_point(each => each.end <= address)
  Array { record, base, end, .. } = @arrays.get(array) else fail Unmapped {}
  if address < base or size > end - address { fail Unmapped {} }

  fields = @records[record].fields
  stride = @records[record].size
  (index, start) = ((address - base) / stride, (address - base) % stride)
  first = fields.partition_point(each => each.end() <= start)
  prove every field in 0..first { @overlap(access, array, index, field) is none }
  for field in first..fields.size {
    invariant (old found).is_prefix_of(found) and found.size == old found.size + field - first
    invariant every k, use in found[old found.size..] {
      use.array == array
        and use.index == index
        and use.field == first + k
        and @is_use_by(access, use)
    }

    offset = fields[field].offset
    if offset >= start + size { break }
    from = max(start, offset)
    to = min(start + size, fields[field].end())
    found.push(Use { array, index, field, skip: from - offset, size: to - from })
  }

  spec added = found[old found.size..]
  prove every field in first + added.size..fields.size {
    @overlap(access, array, index, field) is none
  }

  prove every field in first..first + added.size { added[field - first].field == field }
  room = stride - start
  if size > room { Access { address: address + room, size: size - room } } else { none }
}

pub fn Memory.guess(self, array: Size, field: Size) -> Guess {
  Array { record, base, end, .. } = @arrays[array]
  declared = @records[record].fields[field]
  Guess {
    array,
    field,
    start: base + declared.offset,
    array_end: end,
    stride: @records[record].size,
    size: declared.shape.size,
  }
}

// Returns the access's only use if it lies wholly in the guessed field. This needs no search.
pub inline fn Guess.check(self, access: Access) -> Use? {
  if not @start <= access.address < @array_end { return none }

  (index, skip) = ((access.address - @start) / @stride, (access.address - @start) % @stride)
  if skip + access.size > @size { return none }
  Use { array: @array, index, field: @field, skip, size: access.size }
}

// A guess is accepted only for an access that lies wholly in the guessed field.
pub proof fn a_guess_is_checked(memory: Memory, array: Size, field: Size, access: Access) {
  require array < memory.arrays.size,
    field < memory.records[memory.arrays[array].record].fields.size
  claim if memory.guess(array, field).check(access) is some(use) {
    memory.is_use_by(access, use) and use.size == access.size
  }
}
