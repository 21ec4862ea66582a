// Profiles a program, measures each proposal on its trace, and recommends one.
part proofs/advice

import ./affinity { Profile }
import ./clusters { Cluster }
import ./layout { Layout }
import ./machine { Program, Trace }
import ./meter { Meter, Settings, is_measured_on, setup_for }
import ./proposals { Proposal }
import ./records { Record }
import ./replay { Cost }

// A record that's never used has no comparison.
pub data Advice {
  record: Record,
  profile: Profile,
  clusters: List<Cluster>,
  comparison: Comparison?,
}

pub type Comparison {
  pub readonly proposals: List<Proposal>,  // The first is the declared layout.
  pub readonly costs: List<Cost>,
  pub readonly recommended: Size,
}
  claim @costs.size == @proposals.size and @recommended < @proposals.size

  // Nothing that was measured touches fewer lines, and nobody changes a record for no gain.
  claim every cost in @costs { @costs[@recommended].lines <= cost.lines }
  claim @recommended == 0 or @costs[@recommended].lines < @costs[0].lines

  // A split has to beat every unsplit layout outright.
  claim if @proposals[@recommended].layout.is_split() {
    every i, other in @proposals {
      other.layout.is_split() or @costs[@recommended].lines < @costs[i].lines
    }
  }

fn Comparison.new(take candidates: List<Proposal>, take costs: List<Cost>) -> Comparison {
  require costs.size == candidates.size and candidates.size > 0
  require not candidates[0].layout.is_split()

  ranks = List.filled_by(costs.size, i => (costs[i].lines, candidates[i].layout.is_split()))
  recommended = ranks.find_min_by(rank => rank) else never
  Comparison { proposals: candidates, costs, recommended }
}

// Types of record compete for one cache. So each is measured with the earlier ones laid out as
// recommended, and following all of the advice can't do worse than following none.
pub fn advise(program: Program, settings: Settings) -> List<Advice> {
  // Every proposal is a layout of its own record's fields, and the baseline is the declared one.
  claim if succeeds {
    result.map(advice => advice.record) == program.memory.records
      and every advice in result { is_about_its_record(advice) }
  }

  // Every count is of the same trace, and includes the loads through a split's pointer.
  claim every trace: Trace {
    if succeeds and is_measured_on(program, settings, trace) {
      has_true_costs(program, settings, trace, result)
    }
  }

  // Following all of the advice touches no more lines than following none.
  claim every trace: Trace {
    if succeeds
        and is_measured_on(program, settings, trace)
        and program.memory.has_fields_for(trace.uses) {
      does_no_harm(program, settings, trace, result)
    }
  }

  // Someone who has followed all of the advice would be worse off without any one of its splits.
  claim every trace: Trace {
    if succeeds
        and is_measured_on(program, settings, trace)
        and program.memory.has_fields_for(trace.uses) {
      has_only_winning_splits(program, settings, trace, result)
    }
  }

  var measurements = Meter(program, settings)
  var chosen = program.memory.records.map(record => layout.declared(record))
  var all_advice = List<Advice>()
  for at, record in program.memory.records {
    invariant measurements.program == program and measurements.settings == settings
    invariant all_advice.map(advice => advice.record) == program.memory.records[..at]
    invariant every advice in all_advice { is_about_its_record(advice) }
    invariant chosen == followed(program, all_advice)
    invariant every trace: Trace {
      if is_measured_on(program, settings, trace) {
        measurements.remembers_rightly(trace)
          and has_true_costs(program, settings, trace, all_advice)
      }
    }

    profile = measurements.profiles[at]
    found = clusters.find(profile)
    var comparison: Comparison? = none
    if not found.is_empty() {
      candidates = proposals.propose(record, found, settings.geometry.line_size)
      costs = measurements.measure(with_each_candidate(chosen, at, candidates))
      compared = Comparison(candidates, costs)
      chosen[at] = compared.proposals[compared.recommended].layout
      comparison = compared
    }

    spec earlier = all_advice
    all_advice.push(Advice { record, profile, clusters: found, comparison })
    prove all_advice[..at] == earlier and every k in 0..at { all_advice[..k] == earlier[..k] }
  }

  prove every trace: Trace {
    if is_measured_on(program, settings, trace) and program.memory.has_fields_for(trace.uses) {
      does_no_harm(program, settings, trace, all_advice)
    }
  } by {
    gains_add_up(program, settings, trace, all_advice, all_advice.size)
  }

  all_advice
}

spec fn is_about_its_record(advice: Advice) -> Bool {
  comparison = advice.comparison else return true
  comparison.proposals[0].layout == layout.declared(advice.record)
    and every proposal in comparison.proposals { proposal.layout.fields == advice.record.fields }
}

// Every type's layout, once the advice for the first few has been followed.
spec fn followed(program: Program, all_advice: [Advice]) -> List<Layout> {
  range_list(0, program.memory.records.size).map(at => {
    if all_advice.get(at)?.comparison is some(compared) {
      compared.proposals[compared.recommended].layout
    } else {
      layout.declared(program.memory.records[at])
    }
  })
}

// Each proposal's cost is the trace's, with the earlier types as recommended and the later ones as
// declared.
spec fn has_true_costs(
  program: Program,
  settings: Settings,
  trace: Trace,
  all_advice: [Advice],
) -> Bool {
  all_advice.size <= program.memory.records.size and every at, advice in all_advice {
    if advice.comparison is some(compared) {
      every i, proposal in compared.proposals {
        layouts = followed(program, all_advice[..at]).with_item_at(at, proposal.layout)
        setup_for(program, settings, layouts).has_cost(trace.uses, compared.costs[i])
      }
    }
  }
}

spec fn does_no_harm(
  program: Program,
  settings: Settings,
  trace: Trace,
  all_advice: [Advice],
) -> Bool {
  as_declared = program.memory.records.map(record => layout.declared(record))
  setup_for(program, settings, followed(program, all_advice)).lines(trace.uses)
    <= setup_for(program, settings, as_declared).lines(trace.uses)
}

spec fn has_only_winning_splits(
  program: Program,
  settings: Settings,
  trace: Trace,
  all_advice: [Advice],
) -> Bool {
  advised = followed(program, all_advice)
  all_advice.size == advised.size and every at, advice in all_advice {
    if advice.comparison is some(compared) and advised[at].is_split() {
      every other in compared.proposals {
        other.layout.is_split()
          or setup_for(program, settings, advised).lines(trace.uses)
            < setup_for(program, settings, advised.with_item_at(at, other.layout)).lines(trace.uses)
      }
    }
  }
}

fn with_each_candidate(
  others: [Layout],
  record: Size,
  candidates: [Proposal],
) -> List<List<Layout>> {
  candidates.map(candidate => {
    var layouts = copy others
    layouts[record] = candidate.layout
    layouts
  })
}
