// The text that the command prints.
import unicode { Align }
import ./advice { Advice, Comparison, Findings }
import ./affinity { Profile }
import ./clusters { Cluster }
import ./layout { Layout }
import ./proposals { Proposal, Strategy }
import ./records { Field, Record }
import ./warnings { Warning }

const pairs_shown = 10

pub fn render(findings: Findings) -> Text {
  if findings.all_advice.is_empty() { return "The program declares no records.\n" }

  var reports = findings.all_advice.map(each => record_report(each))
  advised_lines = findings.all_advice.filter_map(
    each => each.comparison.map(compared => compared.costs[compared.recommended].lines)
  )
  if advised_lines.size > 1 and findings.declared_lines is some(declared_lines) {
    warned = findings.warnings.map(each => warning_line(each, findings.all_advice, declared_lines))
    reports.push(conclusion(declared_lines, advised_lines[0]) + warned.join(""))
  }

  reports.join("\n")
}

// No one type's table has the count for the program as it's written.
fn conclusion(declared_lines: Int, advised_lines: Int) -> Text {
  """
    Each type's counts suppose that the other types are laid out as recommended.
    Following all of the advice {saving(declared_lines, advised_lines)}.

    """
}

fn warning_line(warning: Warning, all_advice: [Advice], declared_lines: Int) -> Text {
  types = match warning.choice {
    :only(at) => all_advice[at].record.name
    :up_to(at) => "the types up to {all_advice[at].record.name}"
  }

  (after, before) = (warning.lines.with_commas(), declared_lines.with_commas())
  "Warning: changing only {types} touches {after} lines, against {before} as declared.\n"
}

fn record_report(about: Advice) -> Text {
  Advice { record, profile, .. } = about
  var report = "record {record.name}: {bytes(record.size)}"
  comparison = about.comparison else return "{report}, never used\n"

  report.add("\n")
  report.add(fields_section(record, profile))
  report.add(pairs_section(record, profile))
  report.add(clusters_section(record, about.clusters))
  for proposal in comparison.proposals[1..] { report.add(layout_section(proposal)) }
  report.add(costs_section(comparison))
  report.add("\nRecommended: {verdict(comparison)}\n")
  report
}

fn fields_section(record: Record, profile: Profile) -> Text {
  var rows: List<List<Text>> = [["offset", "size", "field", "uses"]]
  for i, field in record.fields {
    rows.push(["{field.offset}", "{field.shape.size}", label(field), profile.uses[i].with_commas()])
  }

  section("Fields as declared", rows, [:right, :right, :left, :right])
}

fn pairs_section(record: Record, profile: Profile) -> Text {
  pairs = profile.pairs()
  if pairs.is_empty() { return "" }

  var rows = List<List<Text>>()
  for pair in pairs.first_items(pairs_shown) {
    rows.push([
      record.fields[pair.first].name,
      record.fields[pair.second].name,
      pair.affinity.with_commas(),
    ])
  }

  var title = "Used together"
  if pairs.size > pairs_shown {
    title.add(" (the top {pairs_shown} of {pairs.size.with_commas()} pairs)")
  }

  section(title, rows, [:left, :left, :right])
}

fn clusters_section(record: Record, found: [Cluster]) -> Text {
  var rows = List<List<Text>>()
  for cluster in found {
    rows.push([cluster.fields.map(field => record.fields[field].name).join(" ")])
  }

  section("Clusters", rows, [])
}

fn layout_section(proposal: Proposal) -> Text {
  Layout { fields, slots, pointer, .. } = proposal.layout
  var entries = List.filled_by(slots.size, i => (slots[i], label(fields[i])))
  if pointer is some(slot) { entries.push((slot, "(pointer to cold)")) }
  entries.sort_by(((slot, _)) => (slot.part.position(), slot.offset))

  var rows: List<List<Text>> = [["part", "offset", "size", "field"]]
  for (slot, name) in entries {
    rows.push([slot.part.name(), "{slot.offset}", "{slot.shape.size}", name])
  }

  title = "Proposal: {strategy_name(proposal.strategy)}, size {each_size(proposal.layout)}"
  section(title, rows, [:left, :right, :right])
}

fn costs_section(comparison: Comparison) -> Text {
  var rows: List<List<Text>> = [["layout", "size", "lines", "pointer loads"]]
  for i, proposal in comparison.proposals {
    cost = comparison.costs[i]
    rows.push([
      strategy_name(proposal.strategy),
      size_text(proposal.layout),
      cost.lines.with_commas(),
      cost.pointer_loads.with_commas(),
    ])
  }

  section("Lines touched by the whole trace", rows, [:left, :right, :right, :right])
}

fn size_text(layout: Layout) -> Text {
  sizes = layout.sizes()
  if layout.is_parallel() { "{sizes.sum()} in {sizes.size} parts" } else { each_size(layout) }
}

fn each_size(layout: Layout) -> Text { layout.sizes().map(size => "{size}").join(" + ") }

fn verdict(comparison: Comparison) -> Text {
  if comparison.recommended == 0 { return "keep the declared layout" }

  name = strategy_name(comparison.proposals[comparison.recommended].strategy)
  after = comparison.costs[comparison.recommended].lines
  "{name}, which {saving(comparison.costs[0].lines, after)}"
}

fn saving(before: Int, after: Int) -> Text {
  saved = before - after
  percent = (100.0 * F64(saved) / F64(before)).to_fixed(1)
  "saves {saved.with_commas()} of {before.with_commas()} lines ({percent}%)"
}

fn strategy_name(strategy: Strategy) -> Text {
  match strategy {
    :declared => "declared"
    :reordered(:packed) => "packed"
    :reordered(:line_aligned) => "line-aligned"
    :split(:unused) => "split off unused"
    :split(:percent(percent)) => "split at {percent}%"
    :parallel(:by_cluster, :packed) => "parallel by cluster"
    :parallel(:by_cluster, :line_aligned) => "parallel line-aligned"
    :parallel(:by_field, _) => "parallel by field"
  }
}

fn label(field: Field) -> Text {
  if field.is_fixed { "{field.name} (fixed)" } else { field.name }
}

fn bytes(count: Int) -> Text { count.with_noun("byte", "bytes") }

fn section(title: Str, rows: [List<Text>], alignments: [Align]) -> Text {
  var text = "\n{title}\n"
  for line in unicode.format_table(rows, alignments).lines() { text.add("  {line}\n") }
  text
}
