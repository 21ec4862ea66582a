// Counts the lines that a trace would touch if its records had other layouts.
import ./cache { Cache, Capacity, LineSize }
import ./costs { Setup, Tally, after_lines }
import ./layout { Layout, Part }
import ./memory { Memory, Use, page_size }

pub data Geometry { line_size: LineSize, cache_lines: Capacity }

// `lines` includes the lines that the pointer loads touch.
pub data Cost { lines: Int, pointer_loads: Int }

// Where one part of each of an array's records would be. Each part is an array of its own.
data MovedPart { base: Int where it >= 0, stride: Size }

inline fn MovedPart.address(self, index: Size) -> Int { @base + index * @stride }

// Most uses are of the main part, and a replay is about 3% faster for having a copy of it here.
data MovedArray { first_field: Size, first_part: Size, main: MovedPart, pointer_offset: Size }

// `position` is that of its part.
data MovedField { offset: Size, position: Size }

pub type Replay {
  arrays: List<MovedArray>,
  fields: List<MovedField>,  // of every type of record
  parts: List<MovedPart>,    // of every array
  line_bits: Int where 0 <= it < 64,
  cache: Cache,
  pointer_loads: Int = 0,
  pub readonly setup: ProofOnly<Setup>,
}
  claim 1 << @line_bits == @setup.geometry.line_size
  claim @arrays.size == @setup.memory.arrays.size
  claim every at, array in @arrays { array.is_moved(@setup, at, @fields, @parts) }

spec fn MovedArray.is_moved(
  self,
  setup: Setup,
  at: Int,
  fields: [MovedField],
  parts: [MovedPart],
) -> Bool {
  array = setup.memory.arrays.get(at) else return false
  chosen = setup.layouts.get(array.record) else return false
  has_slots_at(fields, @first_field, chosen)
    and has_parts_at(parts, @first_part, setup, at, chosen.part_sizes)
    and @main.base == setup.start(at)
    and @main.stride == chosen.size(:main)
    and if chosen.pointer is some(pointer) { @pointer_offset == pointer.offset }
}

spec fn has_slots_at(fields: [MovedField], first: Int, chosen: Layout) -> Bool {
  0 <= first <= fields.size - chosen.slots.size and every at, slot in chosen.slots {
    fields[first + at].offset == slot.offset and fields[first + at].position == slot.part.position()
  }
}

spec fn has_parts_at(
  parts: [MovedPart],
  first: Int,
  setup: Setup,
  array: Int,
  sizes: [Size],
) -> Bool {
  0 <= first <= parts.size - sizes.size and every position, size in sizes {
    parts[first + position].base == setup.start(array) + setup.room(array, position)
      and parts[first + position].stride == size
  }
}

pub spec fn Replay.tally(self) -> Tally {
  Tally { cache: @cache.plain, pointer_loads: @pointer_loads }
}

// Whether it has been given just these uses.
pub spec fn Replay.has_seen(self, trace: [Use]) -> Bool {
  if @setup.has_fields_for(trace) { @tally() == @setup.tally(trace) }
}

// Whether it's an earlier replay that has since been given these.
pub spec fn Replay.has_followed(self, earlier: Replay, batch: [Use]) -> Bool {
  @setup == earlier.setup
    and if @setup.has_fields_for(batch) { @tally() == @setup.after_uses(earlier.tally(), batch) }
}

// `layouts` has one for each of the memory's types of record.
pub fn Replay.new(memory: Memory, layouts: [Layout], geometry: Geometry) -> Replay {
  claim result.setup == Setup { memory, layouts, geometry } and result.has_seen([])

  spec setup = Setup { memory, layouts, geometry }
  var fields = List<MovedField>(), first_fields = List<Size>()
  for at, layout in layouts {
    invariant first_fields.size == at
    invariant every done, first in first_fields { has_slots_at(fields, first, layouts[done]) }

    first_fields.push(fields.size)
    fields.append(layout.slots.map(slot => MovedField {
      offset: slot.offset,
      position: slot.part.position(),
    }))
  }

  var arrays = List<MovedArray>(), parts = List<MovedPart>(), base = 0
  for at, array in memory.arrays {
    invariant base == setup.start(at) and arrays.size == at

    layout = layouts[array.record]
    arrays.push(MovedArray {
      first_field: first_fields[array.record],
      first_part: parts.size,
      main: MovedPart { base, stride: layout.size(:main) },
      pointer_offset: layout.pointer?.offset else 0,
    })

    spec earlier = parts
    for position, size in layout.part_sizes {
      invariant base == setup.start(at) + setup.room(at, position)
      invariant earlier.is_prefix_of(parts) and parts.size == earlier.size + position
      invariant has_parts_at(parts, earlier.size, setup, at, layout.part_sizes[..position])

      parts.push(MovedPart { base, stride: size })
      base += (array.count * size).round_up(page_size)
    }
  }

  Replay {
    arrays,
    fields,
    parts,
    line_bits: u64(geometry.line_size).trailing_zeros(),
    cache: Cache(geometry.cache_lines),
    setup: proof_only(setup),
  }
}

pub fn Replay.observe(edit self, batch: [Use]) {
  claim @has_followed(old self, batch)

  for at, use in batch {
    invariant if @setup.has_fields_for(batch) {
      @tally() == @setup.after_uses((old self).tally(), batch[..at])
    }

    @touch(use, use.index)
  }
}

// Makes these uses of the record at `index`, and returns how many lines weren't in the cache.
pub fn Replay.visit(edit self, fields: [Use], index: Size) -> Int {
  before = @cache.misses
  for use in fields { @touch(use, index) }
  @cache.misses - before
}

pub fn Replay.empty_cache(edit self) { @cache.clear() }

inline fn Replay.touch(edit self, use: Use, index: Size) {
  claim @setup == old @setup
  claim if @setup.has_field(use) { @tally() == @setup.after_use((old self).tally(), use, index) }

  array = @arrays[use.array]
  field = @fields[array.first_field + use.field]
  var record_address = array.main.address(index)
  if field.position != Part.main.position() {
    if field.position == Part.cold.position() {
      prove if @setup.has_field(use) {
        array.main.stride % 8 == 0 and array.pointer_offset % 8 == 0 and array.main.base % 8 == 0
      }

      prove if @setup.has_field(use) { (record_address + array.pointer_offset) % 8 == 0 }
      @load_pointer(record_address + array.pointer_offset)
    }

    record_address = @parts[array.first_part + field.position].address(index)
  }

  address = record_address + field.offset + use.skip
  prove if @setup.has_field(use) {
    chosen = @setup.layouts[@setup.memory.arrays[use.array].record]
    address == @setup.address(use.array, chosen, chosen.slots[use.field], index) + use.skip
  }

  @touch_bytes(address, use.size)
}

// The pointer is aligned, so it's on one line.
inline fn Replay.load_pointer(edit self, address: Int) {
  proved require address >= 0
  claim @setup == old @setup and @pointer_loads == old @pointer_loads + 1
  claim if address % 8 == 0 {
    @cache.plain == @setup.after_bytes(old @cache.plain, address, 8)
  }

  proof shift_finds_line(address, @line_bits, @setup.geometry.line_size)
  @pointer_loads += 1
  @cache.touch(address >> @line_bits)
}

inline fn Replay.touch_bytes(edit self, address: Int, size: Size) {
  proved require address >= 0
  claim @setup == old @setup and @pointer_loads == old @pointer_loads
  claim @cache.plain == @setup.after_bytes(old @cache.plain, address, size)

  proof shift_finds_line(address, @line_bits, @setup.geometry.line_size)
  proof shift_finds_line(max(address + size - 1, 0), @line_bits, @setup.geometry.line_size)
  spec before = @cache.plain
  var line = address >> @line_bits
  last = (address + size - 1) >> @line_bits
  spec first = line
  @cache.touch(line)
  while line < last {
    invariant first <= line <= max(first, last) and @cache.plain == after_lines(before, first, line)

    line += 1
    @cache.touch(line)
  }
}

proof fn shift_finds_line(address: Int, line_bits: Int, line_size: Int) {
  require address >= 0, 0 <= line_bits < 64, 1 << line_bits == line_size, 8 <= line_size <= 4096
  claim address >> line_bits == address / line_size
  claim if address % 8 == 0 { (address + 7) / line_size == address / line_size }
}

pub fn Replay.cost(self) -> Cost {
  claim result.lines == @tally().cache.misses and result.pointer_loads == @tally().pointer_loads

  Cost { lines: @cache.misses, pointer_loads: @pointer_loads }
}
