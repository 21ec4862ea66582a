// The recommended layouts as records, for a program to have in place of its own.
import ./advice { Advice }
import ./layout { Layout, Part, Slot }
import ./machine { Program }
import ./records { Field, ValueType }

// Returns what follows the report, which is nothing if the advice changes no type.
pub fn render(program: Program, all_advice: [Advice]) -> Text {
  taken = program.names()
  changed = all_advice.filter_map(
    about => about.changed_layout().map(chosen => type_text(about.record.name, chosen, taken))
  )
  if changed.is_empty() { "" } else { "\n# Recommended declarations\n{changed.join("\n")}" }
}

fn type_text(name: Str, chosen: Layout, taken: Set<Text>) -> Text {
  chosen.parts()
    .map(part => record_text(record_name(name, part, taken), members(chosen, part)))
    .join("\n")
}

fn record_text(name: Str, fields: [Field]) -> Text {
  var text = "record {name}\n"
  for field in fields {
    text.add(
      "  {field.value_type.text()} {field.name}{if field.is_fixed { " fixed" } else { "" }}\n"
    )
  }

  "{text}end\n"
}

// Two new names can't be the same: without its last underscores, each says its type and its part.
fn record_name(name: Str, part: Part, taken: Set<Text>) -> Text {
  if part is :main { name } else { free_name("{name}_{part.name()}", taken) }
}

fn free_name(take wanted: Text, taken: Set<Text>) -> Text {
  while taken.has(wanted) { wanted.add("_") }
  wanted
}

// A part's fields and any pointer, in order, with the offsets that the layout gives them.
fn members(chosen: Layout, part: Part) -> List<Field> {
  var found = List<Field>()
  for i, slot in chosen.slots {
    if slot.part == part {
      found.push(Field { ..chosen.fields[i], offset: slot.offset })
    }
  }

  if part is :main and chosen.pointer is some(slot) {
    found.push(pointer_field(slot, Set.of(chosen.fields.map(field => field.name))))
  }

  found.sorted_by(field => field.offset)
}

fn pointer_field(slot: Slot, taken: Set<Text>) -> Field {
  Field {
    name: free_name("cold", taken),
    value_type: ValueType { scalar: :u64 },
    shape: slot.shape,
    offset: slot.offset,
    is_fixed: false,
  }
}
