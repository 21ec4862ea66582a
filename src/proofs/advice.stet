// Why advice for several types of record can all be followed.
part of advice

proof fn big_changes_win(program: Program, settings: Settings, trace: Trace, all_advice: [Advice]) {
  require is_about(program, all_advice), program.memory.has_fields_for(trace.uses)
  require are_up_to_date(program, settings, trace, all_advice)
  claim has_only_winning_splits(program, settings, trace, all_advice)
  claim has_only_winning_parallels(program, settings, trace, all_advice)

  prove every at in 0..all_advice.size {
    has_lines_for_costs(program, settings, trace, all_advice, at)
  } by {
    costs_are_lines(program, settings, trace, all_advice, at)
  }
}

spec fn has_lines_for_costs(
  program: Program,
  settings: Settings,
  trace: Trace,
  all_advice: [Advice],
  at: Int,
) -> Bool {
  compared = all_advice.get(at)?.comparison else return true
  advised = followed(program, all_advice)
  at < advised.size
    and compared.costs[compared.recommended].lines == lines_with(program, settings, trace, advised)
    and every i, proposal in compared.proposals {
      compared.costs[i].lines
        == lines_with(program, settings, trace, advised.with_item_at(at, proposal.layout))
    }
}

// Every proposal has all of its record's fields, so it has a place for each use in the trace.
proof fn costs_are_lines(
  program: Program,
  settings: Settings,
  trace: Trace,
  all_advice: [Advice],
  at: Int,
) {
  require is_about(program, all_advice), program.memory.has_fields_for(trace.uses)
  require 0 <= at < all_advice.size, is_up_to_date(program, settings, trace, all_advice, at)
  claim has_lines_for_costs(program, settings, trace, all_advice, at)

  compared = all_advice[at].comparison else return
  advised = followed(program, all_advice)
  prove every k, record in program.memory.records { advised[k].fields == record.fields }
  prove every proposal in compared.proposals {
    setup_for(program, settings, advised.with_item_at(at, proposal.layout))
      .has_fields_for(trace.uses)
  }
}
