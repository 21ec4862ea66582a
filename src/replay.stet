// Counts the lines that a trace would touch if its records had other layouts.
import ./cache { Cache, Capacity, LineSize }
import ./layout { Layout, Slot }
import ./memory { Memory, Use, page_size }

pub data Geometry { line_size: LineSize, cache_lines: Capacity }

// `lines` includes the lines that the pointer loads touch.
pub data Cost { lines: Int, pointer_loads: Int }

// Where a field or a pointer would be, in each record of an array.
data Column { base: Size, stride: Size }

// A cold field is reached through a pointer.
data Placement { field: Column, pointer: Column? }

pub type Replay {
  placements: List<List<Placement>>,  // by array and field
  line_bits: Int where 0 <= it < 64,
  cache: Cache,
  pointer_loads: Int = 0,
}

// `layouts` has one for each of the memory's types of record.
pub fn Replay.new(memory: Memory, layouts: [Layout], geometry: Geometry) -> Replay {
  var placements = List<List<Placement>>(), main_base = 0
  for array in memory.arrays {
    // An array's cold records, if it has any, form a second array in the same order.
    layout = layouts[array.record]
    cold_base = main_base + (array.count * layout.main_size).round_up(page_size)
    placements.push(layout.slots.map(slot => place(slot, layout, main_base, cold_base)))
    main_base = cold_base + (array.count * layout.cold_size).round_up(page_size)
  }

  Replay {
    placements,
    line_bits: u64(geometry.line_size).trailing_zeros(),
    cache: Cache(geometry.cache_lines),
  }
}

fn place(slot: Slot, layout: Layout, main_base: Int, cold_base: Int) -> Placement {
  if slot.part is :main {
    return Placement {
      field: Column { base: main_base + slot.offset, stride: layout.main_size },
      pointer: none,
    }
  }

  pointer = layout.pointer else panic("a layout with a cold field has a pointer")
  Placement {
    field: Column { base: cold_base + slot.offset, stride: layout.cold_size },
    pointer: Column { base: main_base + pointer.offset, stride: layout.main_size },
  }
}

pub fn Replay.observe(edit self, batch: [Use]) {
  for use in batch { @touch(use, use.index) }
}

// Makes these uses of the record at `index`, and returns how many lines weren't in the cache.
pub fn Replay.visit(edit self, fields: [Use], index: Size) -> Int {
  before = @cache.misses
  for use in fields { @touch(use, index) }
  @cache.misses - before
}

pub fn Replay.empty_cache(edit self) { @cache.clear() }

inline fn Replay.touch(edit self, use: Use, index: Size) {
  Placement { field, pointer } = @placements[use.array][use.field]
  if pointer is some(column) {
    // It's aligned, so it's on one line.
    @pointer_loads += 1
    @cache.touch((column.base + index * column.stride) >> @line_bits)
  }

  address = field.base + index * field.stride + use.skip
  var line = address >> @line_bits
  last = (address + use.size - 1) >> @line_bits
  @cache.touch(line)
  while line < last {
    line += 1
    @cache.touch(line)
  }
}

pub fn Replay.cost(self) -> Cost { Cost { lines: @cache.misses, pointer_loads: @pointer_loads } }
