// The recommended layouts as records, for a program to have in place of its own.
import ./advice { Advice }
import ./layout { Layout, Part, Slot }
import ./machine { Program }
import ./records { Field, Record, TooLarge, ValueType }

const pointer_type = ValueType { scalar: :u64 }

// Returns what follows the report, which is nothing if the advice changes no type.
pub fn render(program: Program, all_advice: [Advice]) -> Text {
  taken = program.names()
  changed = all_advice.filter_map(
    about => about.changed_layout().map(chosen => type_text(about.record, chosen, taken))
  )
  if changed.is_empty() { "" } else { "\n# Recommended declarations\n{changed.join("\n")}" }
}

fn type_text(record: Record, chosen: Layout, taken: Set<Text>) -> Text {
  parts = declare(record.name, chosen, taken) catch TooLarge {
    reason = "its recommended layout doesn't fit in the machine's 48-bit address space"
    return "# {record.name} is unchanged, since {reason}.\n{record_text(record)}"
  }

  parts.map(part => record_text(part)).join("\n")
}

fn record_text(record: Record) -> Text {
  var text = "record {record.name}\n"
  for field in record.fields {
    mark = if field.is_fixed { " fixed" } else { "" }
    text.add("  {field.value_type.text()} {field.name}{mark}\n")
  }

  "{text}end\n"
}

// Makes a record for each of the layout's parts.
fn declare(name: Str, chosen: Layout, taken: Set<Text>) -> List<Record> {
  claim if succeeds {
    result.size == chosen.parts().size
      and every at, part in chosen.parts() { declares(result[at], chosen, part) }
  }

  field_names = Set.of(chosen.fields.map(field => field.name))
  var made = List<Record>(), padder = Padder { taken: field_names }
  parts = chosen.parts()
  for at, part in parts {
    invariant padder.taken == field_names and made.size == at
    invariant every done in 0..at { declares(made[done], chosen, parts[done]) }

    fields = members(chosen, part, field_names)
    made.push(padder.lay_out(record_name(name, part, taken), fields, chosen.size(part)))
  }

  made
}

// Whether the record has the part's size, and its fields and any pointer at their offsets. Anything
// else in it has a name that none of the type's fields has.
spec fn declares(record: Record, chosen: Layout, part: Part) -> Bool {
  record.size == chosen.size(part)
    and has_members(record.fields, chosen, part)
    and every field in record.fields { is_own_or_new(field, chosen, part) }
}

spec fn has_members(fields: [Field], chosen: Layout, part: Part) -> Bool {
  has_pointer = if part is :main and chosen.pointer is some(slot) {
    any field in fields {
      field.offset == slot.offset and field.value_type == pointer_type
    }
  }

  has_pointer and every i, slot in chosen.slots {
    if slot.part == part {
      any field in fields { is_moved(field, chosen.fields[i], slot) }
    }
  }
}

spec fn is_own_or_new(field: Field, chosen: Layout, part: Part) -> Bool {
  (any i, slot in chosen.slots {
    slot.part == part and is_moved(field, chosen.fields[i], slot)
  }) or every own in chosen.fields { own.name != field.name }
}

spec fn is_moved(field: Field, own: Field, slot: Slot) -> Bool {
  field.name == own.name
    and field.value_type == own.value_type
    and field.is_fixed == own.is_fixed
    and field.offset == slot.offset
}

// Two new names can't be the same: without its last underscores, each says its type and its part.
fn record_name(name: Str, part: Part, taken: Set<Text>) -> Text {
  if part is :main { name } else { free_name("{name}_{part.name()}", taken) }
}

fn free_name(take wanted: Text, taken: Set<Text>) -> Text {
  claim not taken.has(result)

  while taken.has(wanted) { wanted.add("_") }
  wanted
}

// A part's fields and any pointer, in order, with the offsets that the layout gives them.
fn members(chosen: Layout, part: Part, taken: Set<Text>) -> List<Field> {
  proved require every own in chosen.fields { taken.has(own.name) }
  claim has_members(result, chosen, part)
  claim every field in result { is_own_or_new(field, chosen, part) }
  claim can_lay_out(result, chosen.size(part))

  var found = List<Field>()
  for i, slot in chosen.slots {
    invariant are_apart(found)
    invariant every field in found {
      any done in 0..i {
        chosen.slots[done].part == part
          and field == Field { ..chosen.fields[done], offset: chosen.slots[done].offset }
      }
    }

    if slot.part == part {
      found.push(Field { ..chosen.fields[i], offset: slot.offset })
    }
  }

  if part is :main and chosen.pointer is some(slot) { found.push(pointer_field(slot, taken)) }

  // Sorting keeps the fields apart, so each then ends before the next begins.
  prove are_apart(found)
  in_order = found.sorted_by(field => field.offset)
  prove are_apart(in_order)
  in_order
}

spec fn are_apart(fields: [Field]) -> Bool {
  every i, a in fields {
    every j, b in fields { i == j or a.end() <= b.offset or b.end() <= a.offset }
  }
}

spec fn fits(field: Field, size: Int) -> Bool {
  field.offset % field.shape.alignment == 0
    and size % field.shape.alignment == 0
    and field.end() <= size
}

fn pointer_field(slot: Slot, taken: Set<Text>) -> Field {
  Field {
    name: free_name("cold", taken),
    value_type: pointer_type,
    shape: slot.shape,
    offset: slot.offset,
    is_fixed: false,
  }
}

// A record's text can't give an offset or a size, so any gap that alignment wouldn't leave has to
// be a field. Otherwise a fixed field could move, and the report's counts wouldn't apply.
type Padder { taken: Set<Text>, count: Size = 0 }

fn Padder.lay_out(edit self, name: Str, fields: [Field], size: Size) -> Record {
  proved require can_lay_out(fields, size)
  claim @taken == old @taken
  claim if succeeds {
    result.size == size
      and (every field in fields { result.fields.has(field) })
      and every field in result.fields { fields.has(field) or not @taken.has(field.name) }
  }

  var record = Record(name)
  for at, field in fields {
    invariant record.end() == if at == 0 { 0 } else { fields[at - 1].end() }
    invariant size % record.alignment == 0 and record.size <= size
    invariant every done in fields[..at] { record.fields.has(done) }
    invariant every added in record.fields { fields.has(added) or not @taken.has(added.name) }

    if record.end().round_up(field.shape.alignment) < field.offset {
      @pad_to(edit record, field.offset)
    }

    record.add_field(field.name, field.value_type, field.is_fixed)
  }

  if record.size < size { @pad_to(edit record, size) }
  record
}

spec fn can_lay_out(fields: [Field], size: Int) -> Bool {
  every i, field in fields {
    fits(field, size) and every j in 0..i { fields[j].end() <= field.offset }
  }
}

fn Padder.pad_to(edit self, edit record: Record, end: Size) {
  @count += 1
  record.add_field(free_name("pad{@count}", @taken), ValueType.array(:u8, end - record.end()))
}
