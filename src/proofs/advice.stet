// Why advice for several types of record can all be followed.
part of advice

// One type's baseline is the winner for the type before it, so no step can lose.
proof fn gains_add_up(
  program: Program,
  settings: Settings,
  trace: Trace,
  all_advice: [Advice],
  count: Int,
) {
  require 0 <= count <= all_advice.size, program.memory.has_fields_for(trace.uses)
  require all_advice.map(advice => advice.record) == program.memory.records
  require every advice in all_advice { is_about_its_record(advice) }
  require has_true_costs(program, settings, trace, all_advice)
  claim does_no_harm(program, settings, trace, all_advice[..count])
  decreases count

  after = followed(program, all_advice[..count])
  if count == 0 {
    prove after == program.memory.records.map(record => layout.declared(record))
    return
  }

  at = count - 1
  gains_add_up(program, settings, trace, all_advice, at)
  before = followed(program, all_advice[..at])
  if all_advice[at].comparison is some(compared) {
    prove before == before.with_item_at(at, compared.proposals[0].layout)
    prove after == before.with_item_at(at, compared.proposals[compared.recommended].layout)
    prove every k, record in program.memory.records {
      before[k].fields == record.fields and after[k].fields == record.fields
    }

    prove setup_for(program, settings, before).has_fields_for(trace.uses)
    prove setup_for(program, settings, after).has_fields_for(trace.uses)
    prove setup_for(program, settings, before).has_cost(trace.uses, compared.costs[0])
    prove setup_for(program, settings, after)
      .has_cost(trace.uses, compared.costs[compared.recommended])
  } else {
    prove after == before
  }
}
