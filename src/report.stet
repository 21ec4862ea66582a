// The text that the command prints.
import unicode { Align }
import ./affinity { Profile }
import ./records { Field, Record }

const pairs_shown = 10

pub fn usage(record: Record, profile: Profile) -> Text {
  "record {record.name}: {bytes(record.size)}\n"
    + fields_section(record, profile)
    + pairs_section(record, profile)
}

fn fields_section(record: Record, profile: Profile) -> Text {
  var rows: List<List<Text>> = [["offset", "size", "field", "uses"]]
  for i, field in record.fields {
    rows.push(["{field.offset}", "{field.shape.size}", label(field), profile.uses[i].with_commas()])
  }

  section("Fields as declared", rows, [:right, :right, :left, :right])
}

fn pairs_section(record: Record, profile: Profile) -> Text {
  pairs = profile.pairs()
  if pairs.is_empty() { return "" }

  var rows = List<List<Text>>()
  for pair in pairs.first_items(pairs_shown) {
    rows.push([
      record.fields[pair.first].name,
      record.fields[pair.second].name,
      pair.affinity.with_commas(),
    ])
  }

  var title = "Used together"
  if pairs.size > pairs_shown {
    title.add(" (the top {pairs_shown} of {pairs.size.with_commas()} pairs)")
  }

  section(title, rows, [:left, :left, :right])
}

fn label(field: Field) -> Text {
  if field.is_fixed { "{field.name} (fixed)" } else { field.name }
}

fn bytes(count: Int) -> Text { count.with_noun("byte", "bytes") }

fn section(title: Str, rows: [List<Text>], alignments: [Align]) -> Text {
  var text = "\n{title}\n"
  for line in unicode.format_table(rows, alignments).lines() { text.add("  {line}\n") }
  text
}
