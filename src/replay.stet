// Counts the lines that a trace would touch if its records had other layouts.
import ./cache { Cache, Capacity, LineSize }
import ./layout { Layout }
import ./memory { Memory, Use, page_size }

pub data Geometry { line_size: LineSize, cache_lines: Capacity }

// `lines` includes the lines that the pointer loads touch.
pub data Cost { lines: Int, pointer_loads: Int }

// Where an array would be. Its cold records, if it has any, form a second array in the same order.
data MovedArray { record: Size, main_base: Int, cold_base: Int }

pub type Replay {
  layouts: List<Layout>,
  arrays: List<MovedArray>,
  line_bits: Int,
  cache: Cache,
  pointer_loads: Int = 0,
}

// `layouts` has one for each of the memory's types of record.
pub fn Replay.new(memory: Memory, take layouts: List<Layout>, geometry: Geometry) -> Replay {
  var arrays = List<MovedArray>(), main_base = 0
  for array in memory.arrays {
    layout = layouts[array.record]
    cold_base = main_base + (array.count * layout.main_size).round_up(page_size)
    arrays.push(MovedArray { record: array.record, main_base, cold_base })
    main_base = cold_base + (array.count * layout.cold_size).round_up(page_size)
  }

  Replay {
    layouts,
    arrays,
    line_bits: u64(geometry.line_size).trailing_zeros(),
    cache: Cache(geometry.cache_lines),
  }
}

pub fn Replay.observe(edit self, batch: [Use]) {
  for use in batch { @touch(use, use.index) }
}

// Makes these uses of the record at `index`, and returns how many lines weren't in the cache.
pub fn Replay.visit(edit self, fields: [Use], index: Size) -> Int {
  before = @cache.misses
  for use in fields { @touch(use, index) }
  @cache.misses - before
}

pub fn Replay.empty_cache(edit self) { @cache.clear() }

inline fn Replay.touch(edit self, use: Use, index: Size) {
  array = @arrays[use.array]
  layout = @layouts[array.record]
  slot = layout.slots[use.field]
  var record_address = array.main_base + index * layout.main_size
  if slot.part is :cold {
    pointer = layout.pointer else panic("a layout with a cold field has a pointer")
    @pointer_loads += 1
    touch_bytes(edit @cache, @line_bits, record_address + pointer.offset, pointer.shape.size)
    record_address = array.cold_base + index * layout.cold_size
  }

  touch_bytes(edit @cache, @line_bits, record_address + slot.offset + use.skip, use.size)
}

inline fn touch_bytes(edit lines: Cache, line_bits: Int, address: Int, size: Int) {
  for line in (address >> line_bits)..=((address + size - 1) >> line_bits) { lines.touch(line) }
}

pub fn Replay.cost(self) -> Cost { Cost { lines: @cache.misses, pointer_loads: @pointer_loads } }
