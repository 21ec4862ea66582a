// Layouts of a record. The rules for a proposal are claims on `Layout`, which only this module can
// make, so the code that chooses where fields go can't break them.
import ./records { Alignment, Field, Record, Shape }

pub const pointer_shape = Shape { size: 8, alignment: 8 }

// A split record's rarely used fields are in a cold record, which the main one points to. A
// parallel layout's parts are numbered from 0, and are found by the record's index alone. A wider
// number would make every slot larger, which slows a program with many types.
pub type Part = main | cold | numbered(u32)

// The parts go in this order, in memory and in a report.
pub fn Part.position(self) -> Int {
  match self {
    :main => 0
    :cold => 1
    :numbered(number) => 2 + Int(number)
  }
}

pub fn Part.at(position: Size) -> Part {
  claim result.position() == position

  match position {
    0 => :main
    1 => :cold
    else => :numbered(u32(position - 2))
  }
}

pub fn Part.name(self) -> Text {
  match self {
    :main => "main"
    :cold => "cold"
    :numbered(number) => "p{number + 1}"
  }
}

pub data Slot { part: Part, offset: Size, shape: Shape }

pub fn Slot.end(self) -> Int { @offset + @shape.size }

spec fn is_aligned(slot: Slot) -> Bool { slot.offset % slot.shape.alignment == 0 }

spec fn are_apart(a: Slot, b: Slot) -> Bool {
  a.part != b.part or a.offset + a.shape.size <= b.offset or b.offset + b.shape.size <= a.offset
}

// Whether the slot is inside a record of this size, and stays aligned in an array of them.
spec fn fits(slot: Slot, size: Int) -> Bool {
  slot.offset + slot.shape.size <= size and size % slot.shape.alignment == 0
}

spec fn can_hold(slot: Slot, field: Field) -> Bool {
  slot.shape == field.shape
    and if field.is_fixed { slot.part == :main and slot.offset == field.offset }
}

pub type Layout {
  // As they were declared. They're shared, since each measurement copies every type's layout.
  pub readonly fields: Frozen<List<Field>>,
  pub readonly slots: List<Slot>,  // where each of them is now
  pub readonly pointer: Slot?,

  // By each part's position, as far as the last that holds anything. One that holds nothing has 0.
  pub readonly part_sizes: List<Size>,
}
  // Every field has one slot, and a fixed field's is where it was declared.
  claim @slots.size == @fields.size
  claim every i, slot in @slots { can_hold(slot, @fields[i]) }

  // The slots are aligned, inside their parts, and don't overlap.
  claim every slot in @slots { is_aligned(slot) and fits(slot, @size(slot.part)) }
  claim every i, a in @slots {
    every j, b in @slots { i == j or are_apart(a, b) }
  }

  // Exactly the split layouts have a pointer, and it has eight bytes to itself in the main record.
  claim (@pointer is none) == every slot in @slots { slot.part != :cold }
  claim if @pointer is some(pointer) {
    pointer.part == :main
      and pointer.shape == Shape { size: 8, alignment: 8 }
      and is_aligned(pointer)
      and fits(pointer, @size(:main))
      and every slot in @slots { are_apart(slot, pointer) }
  }

  // Exactly the parallel layouts have numbered parts.
  claim (@part_sizes.size <= Part.numbered(0).position())
    == every slot in @slots { slot.part is not :numbered(_) }

pub fn declared(record: Record) -> Layout {
  claim result.fields == record.fields and not result.is_split() and not result.is_parallel()
  claim result.size(:main) == record.size
  claim every i, field in record.fields { result.slots[i].offset == field.offset }

  slots = record.fields.map(field => declared_slot(field))
  Layout { fields: Frozen.of(record.fields), slots, pointer: none, part_sizes: [record.size] }
}

fn declared_slot(field: Field) -> Slot {
  Slot { part: :main, offset: field.offset, shape: field.shape }
}

pub fn Layout.is_split(self) -> Bool {
  claim result == any slot in @slots { slot.part == :cold }

  @pointer is not none
}

pub fn Layout.is_parallel(self) -> Bool {
  claim result == any slot in @slots { slot.part is :numbered(_) }

  @part_sizes.size > Part.numbered(0).position()
}

pub fn Layout.size(self, part: Part) -> Size { @part_sizes.get(part.position()) else 0 }

// The parts that hold anything, in order.
pub fn Layout.parts(self) -> List<Part> {
  claim every slot in @slots { result.has(slot.part) }
  claim if @is_split() { result.has(:main) }
  claim every i in 0..result.size {
    every j in 0..i { result[j].position() < result[i].position() }
  }

  all = List.filled_by(@part_sizes.size, position => Part.at(position))
  prove every slot in @slots { all.get(slot.part.position()) == slot.part }
  all.filter(part => @size(part) > 0)
}

pub fn Layout.sizes(self) -> List<Size> { @parts().map(part => @size(part)) }

// Adds padding to the end of a part. For its fields to stay aligned in an array, the size has to be
// a multiple of each one's alignment. Every alignment divides 8, and a field that fits in 1, 2 or 4
// bytes has one that divides that. So these sizes are safe whatever the part holds.
pub fn Layout.pad_to(edit self, part: Part, size: Size) {
  require size >= @size(part) and (size % 8 == 0 or size is 1 | 2 | 4)

  @part_sizes[part.position()] = size
}

// A layout in which some fields have no slot yet.
pub type Draft {
  pub readonly fields: [Field],
  pub readonly slots: List<Slot?>,
  taken: List<Slot>,  // the same slots, in order of offset
}
  claim @slots.size == @fields.size
  claim is_in_order(@taken)
  claim every i, placed in @slots {
    if placed is some(slot) {
      can_hold(slot, @fields[i]) and is_aligned(slot) and @taken.has(slot)
    } else {
      not @fields[i].is_fixed
    }
  }
  claim every i, one in @slots {
    every j, other in @slots {
      if i != j and one is some(a) and other is some(b) { are_apart(a, b) }
    }
  }

spec fn is_in_order(slots: [Slot]) -> Bool {
  every i in 0..slots.size {
    every j in 0..i { slots[j].offset <= slots[i].offset }
  }
}

// Starts with just the fixed fields.
pub fn Draft.new(record: Record) -> Draft {
  claim result.fields == record.fields
  claim every i, field in record.fields { field.is_fixed or result.slots[i] is none }

  slots = record.fields.map(field => if field.is_fixed { some(declared_slot(field)) } else { none })
  Draft {
    fields: record.fields,
    slots,
    taken: slots.filter_map(slot => slot).sorted_by(slot => slot.offset),
  }
}

// Puts a field in the first gap at or after `from` that can hold it, unless it has a slot already.
pub fn Draft.place(edit self, field: Size, part: Part, from: Size) -> Slot {
  claim @fields == old @fields and @slots[field] == result
  claim every i, slot in old @slots { i == field or @slots[i] == slot }
  claim if (old @slots)[field] is some(placed) { result == placed } else { result.part == part }

  if @slots[field] is some(placed) { return placed }

  slot = first_fit(@taken, @fields[field].shape, part, from)
  @taken.insert(@taken.partition_point(each => each.offset <= slot.offset), slot)
  @slots[field] = slot
  slot
}

fn first_fit(taken: [Slot], shape: Shape, part: Part, from: Size) -> Slot {
  proved require is_in_order(taken)
  claim result.shape == shape and result.part == part and is_aligned(result)
  claim every slot in taken { are_apart(slot, result) }

  var offset = from.round_up(shape.alignment)
  for slot in taken {
    if offset + shape.size <= slot.offset { break }
    if slot.part == part and offset < slot.end() { offset = slot.end().round_up(shape.alignment) }
  }

  Slot { part, offset, shape }
}

// The size that a part needs for the fields that have been placed so far.
pub fn Draft.size(self, part: Part) -> Size { size_needed(@taken, part) }

fn size_needed(slots: [Slot], part: Part) -> Size {
  claim every slot in slots { slot.part != part or fits(slot, result) }

  var end = 0, alignment: Alignment = 1
  for at, slot in slots {
    invariant every done in slots[..at] {
      done.part != part
        or (done.offset + done.shape.size <= end and done.shape.alignment <= alignment)
    }

    if slot.part != part { continue }
    end = max(end, slot.end())
    alignment = max(alignment, slot.shape.alignment)
  }

  end.round_up(alignment)
}

// Puts the fields that are left in `rest`, the most aligned first so that they need less padding,
// and adds the pointer if any field is cold.
pub fn Draft.finish(take self, rest: Part) -> Layout {
  claim result.fields == old @fields
  claim every i, slot in result.slots { slot.part == ((old @slots)[i]?.part else rest) }

  order = List.filled_by(@fields.size, i => i).sorted_by(i => -@fields[i].shape.alignment)
  for field in order {
    invariant every i, placed in @slots {
      if placed is some(slot) {
        slot.part == ((old @slots)[i]?.part else rest)
      } else {
        (old @slots)[i] is none
      }
    }

    _ = @place(field, rest, 0)
  }

  slots = @slots.map(slot => slot else never)
  var pointer: Slot? = none, occupied = copy slots
  if slots.any(slot => slot.part == :cold) {
    slot = first_fit(@taken, pointer_shape, :main, 0)
    pointer = slot
    occupied.push(slot)
  }

  last = slots.map(slot => slot.part.position()).max() else 0
  part_sizes = List.filled_by(last + 1, position => size_needed(occupied, Part.at(position)))
  Layout { fields: Frozen.of(copy @fields), slots, pointer, part_sizes }
}
