// Counts the lines that a trace would touch if its records had other layouts.
import ./cache { Cache, Capacity, LineSize }
import ./layout { Layout }
import ./memory { Memory, Use, page_size }

pub data Geometry { line_size: LineSize, cache_lines: Capacity }

// `lines` includes the lines that the pointer loads touch.
pub data Cost { lines: Int, pointer_loads: Int }

// Where each of an array's records would be.
data Records { base: Int, stride: Size }

// Its cold records, if it has any, form a second array in the same order.
data MovedArray { first_field: Size, main: Records, cold: Records, pointer_offset: Size }

data MovedField { offset: Size, is_cold: Bool }

pub type Replay {
  arrays: List<MovedArray>,
  fields: List<MovedField>,  // of every type of record
  line_bits: Int where 0 <= it < 64,
  cache: Cache,
  pointer_loads: Int = 0,
}

// `layouts` has one for each of the memory's types of record.
pub fn Replay.new(memory: Memory, layouts: [Layout], geometry: Geometry) -> Replay {
  var fields = List<MovedField>(), first_fields = List<Size>()
  for layout in layouts {
    first_fields.push(fields.size)
    for slot in layout.slots {
      fields.push(MovedField { offset: slot.offset, is_cold: slot.part is :cold })
    }
  }

  var arrays = List<MovedArray>(), main_base = 0
  for array in memory.arrays {
    layout = layouts[array.record]
    cold_base = main_base + (array.count * layout.main_size).round_up(page_size)
    arrays.push(MovedArray {
      first_field: first_fields[array.record],
      main: Records { base: main_base, stride: layout.main_size },
      cold: Records { base: cold_base, stride: layout.cold_size },
      pointer_offset: layout.pointer?.offset else 0,
    })

    main_base = cold_base + (array.count * layout.cold_size).round_up(page_size)
  }

  Replay {
    arrays,
    fields,
    line_bits: u64(geometry.line_size).trailing_zeros(),
    cache: Cache(geometry.cache_lines),
  }
}

pub fn Replay.observe(edit self, batch: [Use]) {
  for use in batch { @touch(use, use.index) }
}

// Makes these uses of the record at `index`, and returns how many lines weren't in the cache.
pub fn Replay.visit(edit self, fields: [Use], index: Size) -> Int {
  before = @cache.misses
  for use in fields { @touch(use, index) }
  @cache.misses - before
}

pub fn Replay.empty_cache(edit self) { @cache.clear() }

inline fn Replay.touch(edit self, use: Use, index: Size) {
  array = @arrays[use.array]
  field = @fields[array.first_field + use.field]
  var record_address = array.main.base + index * array.main.stride
  if field.is_cold {
    // The pointer is aligned, so it's on one line.
    @pointer_loads += 1
    @cache.touch((record_address + array.pointer_offset) >> @line_bits)
    record_address = array.cold.base + index * array.cold.stride
  }

  address = record_address + field.offset + use.skip
  var line = address >> @line_bits
  last = (address + use.size - 1) >> @line_bits
  @cache.touch(line)
  while line < last {
    line += 1
    @cache.touch(line)
  }
}

pub fn Replay.cost(self) -> Cost { Cost { lines: @cache.misses, pointer_loads: @pointer_loads } }
