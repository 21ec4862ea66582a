// What it means for a trace to touch some number of lines. Nothing here runs: these are the
// definitions that the replay is proved to meet, and that the claims about advice are stated in.
part proofs/costs

import ./cache { LineSize, PlainCache }
import ./layout { Layout, Slot }
import ./machine { Program, Trace }
import ./memory { Memory, Use, page_size }
import ./replay { Cost, Geometry }
import ./settings { Settings }

// A machine whose types of record have been given these layouts, one for each.
pub spec data Setup { memory: Memory, layouts: List<Layout>, geometry: Geometry }

pub spec data Tally { cache: PlainCache, pointer_loads: Int = 0 }

pub spec fn Setup.lines(self, trace: [Use]) -> Int { @tally(trace).cache.misses }

// Nothing is said of a trace that uses a field which the layouts don't have.
pub spec fn Setup.has_cost(self, trace: [Use], cost: Cost) -> Bool {
  if @has_fields_for(trace) {
    cost.lines == @lines(trace) and cost.pointer_loads == @tally(trace).pointer_loads
  }
}

pub spec fn Setup.tally(self, trace: [Use]) -> Tally {
  @after_uses(Tally { cache: PlainCache { capacity: @geometry.cache_lines } }, trace)
}

pub spec fn Setup.after_uses(self, before: Tally, trace: [Use]) -> Tally {
  last = trace.last() else return before
  @after_use(@after_uses(before, trace[..trace.size - 1]), last, last.index)
}

pub spec fn Setup.has_field(self, use: Use) -> Bool {
  array = @memory.arrays.get(use.array) else return false
  @layouts.get(array.record) is some(chosen) and use.field < chosen.slots.size
}

pub spec fn Setup.has_fields_for(self, trace: [Use]) -> Bool {
  every use in trace { @has_field(use) }
}

// A use of a cold field first loads all eight bytes of the pointer, from the main record. Any other
// use touches only its field's part.
pub spec fn Setup.after_use(self, before: Tally, use: Use, index: Int) -> Tally {
  array = @memory.arrays.get(use.array) else return before
  chosen = @layouts.get(array.record) else return before
  slot = chosen.slots.get(use.field) else return before
  field = @address(use.array, chosen, slot, index) + use.skip
  if slot.part == :cold and chosen.pointer is some(pointer) {
    with_pointer = @after_bytes(before.cache, @address(use.array, chosen, pointer, index), 8)
    Tally {
      cache: @after_bytes(with_pointer, field, use.size),
      pointer_loads: before.pointer_loads + 1,
    }
  } else {
    Tally { ..before, cache: @after_bytes(before.cache, field, use.size) }
  }
}

pub spec fn Setup.address(self, array: Int, chosen: Layout, slot: Slot, index: Int) -> Int {
  @start(array) + @room(array, slot.part.position()) + index * chosen.size(slot.part) + slot.offset
}

pub spec fn Setup.after_bytes(self, before: PlainCache, address: Int, size: Int) -> PlainCache {
  after_lines(before, address / @geometry.line_size, (address + size - 1) / @geometry.line_size)
}

pub spec fn after_lines(before: PlainCache, first: Int, last: Int) -> PlainCache {
  decreases last - first

  if last <= first { before.after(first) } else { after_lines(before, first, last - 1).after(last) }
}

// Each part of each array is an array of its own, with whole pages to itself.
pub spec fn Setup.start(self, array: Int) -> Int {
  claim result >= 0 and result % page_size == 0

  if not 0 < array <= @memory.arrays.size { return 0 }
  part_count = @layouts.get(@memory.arrays[array - 1].record)?.part_sizes.size else 0
  @start(array - 1) + @room(array - 1, part_count)
}

// The bytes that an array's parts take, up to the one at this position.
pub spec fn Setup.room(self, array: Int, position: Int) -> Int {
  claim result >= 0 and result % page_size == 0

  if position <= 0 { return 0 }
  about = @memory.arrays.get(array) else return 0
  chosen = @layouts.get(about.record) else return 0
  size = about.count * (chosen.part_sizes.get(position - 1) else 0)
  @room(array, position - 1) + (size + page_size - 1) / page_size * page_size
}

pub spec fn setup_for(program: Program, settings: Settings, layouts: [Layout]) -> Setup {
  Setup { memory: program.memory, layouts, geometry: settings.geometry }
}

pub spec fn lines_with(
  program: Program,
  settings: Settings,
  trace: Trace,
  layouts: [Layout],
) -> Int {
  setup_for(program, settings, layouts).lines(trace.uses)
}

// Whether each choice of layouts has been given its true cost on a trace.
pub spec fn are_exact(
  program: Program,
  settings: Settings,
  trace: Trace,
  choices: [List<Layout>],
  found: [Cost],
) -> Bool {
  found.size == choices.size and every at, layouts in choices {
    setup_for(program, settings, layouts).has_cost(trace.uses, found[at])
  }
}

// One byte of one field of one record.
pub spec data Byte { array: Int, index: Int, chosen: Layout, slot: Slot, skip: Int }

pub spec fn Setup.has_byte(self, byte: Byte) -> Bool {
  array = @memory.arrays.get(byte.array) else return false
  @layouts.get(array.record) == byte.chosen
    and byte.chosen.slots.has(byte.slot)
    and 0 <= byte.index < array.count
    and 0 <= byte.skip < byte.slot.shape.size
}

pub spec fn Setup.address_of(self, byte: Byte) -> Int {
  @address(byte.array, byte.chosen, byte.slot, byte.index) + byte.skip
}

// Different parts never share a line, any more than the arrays of a program that's rewritten by
// hand would.
pub proof fn parts_share_no_line(setup: Setup, one: Byte, other: Byte) {
  require setup.has_byte(one), setup.has_byte(other)
  require one.array != other.array or one.slot.part != other.slot.part
  claim setup.address_of(one) / setup.geometry.line_size
    != setup.address_of(other) / setup.geometry.line_size

  // Whichever part comes first in memory ends before the other's first line.
  if one.array < other.array
      or (one.array == other.array and one.slot.part.position() < other.slot.part.position()) {
    is_on_an_earlier_line(setup, one, other)
  } else {
    is_on_an_earlier_line(setup, other, one)
  }
}

pub proof fn uses_add_up(setup: Setup, before: Tally, first: [Use], second: [Use]) {
  claim setup.after_uses(before, first + second)
    == setup.after_uses(setup.after_uses(before, first), second)

  if second.size > 0 { uses_add_up(setup, before, first, second[..second.size - 1]) }
}
