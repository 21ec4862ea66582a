// The recommended layouts as records, for a program to have in place of its own.
import ./advice { Advice }
import ./layout { Layout, Part, Slot }
import ./machine { Program }
import ./records { Field, Record, TooLarge, ValueType }

// Returns what follows the report, which is nothing if the advice changes no type.
pub fn render(program: Program, all_advice: [Advice]) -> Text {
  taken = program.names()
  changed = all_advice.filter_map(
    about => about.changed_layout().map(chosen => type_text(about.record, chosen, taken))
  )
  if changed.is_empty() { "" } else { "\n# Recommended declarations\n{changed.join("\n")}" }
}

fn type_text(record: Record, chosen: Layout, taken: Set<Text>) -> Text {
  parts = declare(record.name, chosen, taken) catch TooLarge {
    reason = "its recommended layout doesn't fit in the machine's 48-bit address space"
    return "# {record.name} is unchanged, since {reason}.\n{record_text(record)}"
  }

  parts.map(part => record_text(part)).join("\n")
}

fn record_text(record: Record) -> Text {
  var text = "record {record.name}\n"
  for field in record.fields {
    mark = if field.is_fixed { " fixed" } else { "" }
    text.add("  {field.value_type.text()} {field.name}{mark}\n")
  }

  "{text}end\n"
}

// Makes a record for each of the layout's parts.
fn declare(name: Str, chosen: Layout, taken: Set<Text>) -> List<Record> {
  field_names = Set.of(chosen.fields.map(field => field.name))
  var made = List<Record>(), padder = Padder { taken: field_names }
  for part in chosen.parts() {
    fields = members(chosen, part, field_names)
    made.push(padder.lay_out(record_name(name, part, taken), fields, chosen.size(part)))
  }

  made
}

// Two new names can't be the same: without its last underscores, each says its type and its part.
fn record_name(name: Str, part: Part, taken: Set<Text>) -> Text {
  if part is :main { name } else { free_name("{name}_{part.name()}", taken) }
}

fn free_name(take wanted: Text, taken: Set<Text>) -> Text {
  while taken.has(wanted) { wanted.add("_") }
  wanted
}

// A part's fields and any pointer, in order, with the offsets that the layout gives them.
fn members(chosen: Layout, part: Part, taken: Set<Text>) -> List<Field> {
  var found = List<Field>()
  for i, slot in chosen.slots {
    if slot.part == part {
      found.push(Field { ..chosen.fields[i], offset: slot.offset })
    }
  }

  if part is :main and chosen.pointer is some(slot) { found.push(pointer_field(slot, taken)) }

  found.sorted_by(field => field.offset)
}

fn pointer_field(slot: Slot, taken: Set<Text>) -> Field {
  Field {
    name: free_name("cold", taken),
    value_type: ValueType { scalar: :u64 },
    shape: slot.shape,
    offset: slot.offset,
    is_fixed: false,
  }
}

// A record's text can't give an offset or a size, so any gap that alignment wouldn't leave has to
// be a field. Otherwise a fixed field could move, and the report's counts wouldn't apply.
type Padder { taken: Set<Text>, count: Size = 0 }

fn Padder.lay_out(edit self, name: Str, fields: [Field], size: Size) -> Record {
  var record = Record(name)
  for field in fields {
    if record.end().round_up(field.shape.alignment) < field.offset {
      @pad_to(edit record, field.offset)
    }

    record.add_field(field.name, field.value_type, field.is_fixed)
  }

  if record.size < size { @pad_to(edit record, size) }
  record
}

fn Padder.pad_to(edit self, edit record: Record, end: Size) {
  @count += 1
  record.add_field(free_name("pad{@count}", @taken), ValueType.array(:u8, end - record.end()))
}
