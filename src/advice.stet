// Profiles a program, measures each proposal on its trace, and recommends one.
import ./affinity { Profile }
import ./clusters { Cluster }
import ./layout { Layout }
import ./machine { Program }
import ./meter { Meter, Settings }
import ./proposals { Proposal }
import ./records { Record }
import ./replay { Cost }

// A record that's never used has no comparison.
pub data Advice {
  record: Record,
  profile: Profile,
  clusters: List<Cluster>,
  comparison: Comparison?,
}

pub type Comparison {
  pub readonly proposals: List<Proposal>,  // The first is the declared layout.
  pub readonly costs: List<Cost>,
  pub readonly recommended: Size,
}
  claim @costs.size == @proposals.size and @recommended < @proposals.size

  // Nothing that was measured touches fewer lines, and nobody changes a record for no gain.
  claim every cost in @costs { @costs[@recommended].lines <= cost.lines }
  claim @recommended == 0 or @costs[@recommended].lines < @costs[0].lines

  // A split has to beat every unsplit layout outright.
  claim if @proposals[@recommended].layout.is_split() {
    every i, other in @proposals {
      other.layout.is_split() or @costs[@recommended].lines < @costs[i].lines
    }
  }

fn Comparison.new(take candidates: List<Proposal>, take costs: List<Cost>) -> Comparison {
  require costs.size == candidates.size and candidates.size > 0
  require not candidates[0].layout.is_split()

  ranks = List.filled_by(costs.size, i => (costs[i].lines, candidates[i].layout.is_split()))
  recommended = ranks.find_min_by(rank => rank) else never
  Comparison { proposals: candidates, costs, recommended }
}

// Types of record compete for one cache. So each is measured with the earlier ones laid out as
// recommended, and following all of the advice can't do worse than following none.
pub fn advise(program: Program, settings: Settings) -> List<Advice> {
  // Every proposal is a layout of its own record's fields, and the baseline is the declared one.
  claim if succeeds {
    every advice in result { is_about_its_record(advice) }
  }

  var measurements = Meter(program, settings)
  var chosen = program.memory.records.map(record => layout.declared(record))
  var all_advice = List<Advice>()
  for at, record in program.memory.records {
    profile = measurements.profiles[at]
    found = clusters.find(profile)
    var comparison: Comparison? = none
    if not found.is_empty() {
      candidates = proposals.propose(record, found, settings.geometry.line_size)
      costs = measurements.measure(with_each_candidate(chosen, at, candidates))
      compared = Comparison(candidates, costs)
      chosen[at] = compared.proposals[compared.recommended].layout
      comparison = compared
    }

    all_advice.push(Advice { record, profile, clusters: found, comparison })
  }

  all_advice
}

spec fn is_about_its_record(advice: Advice) -> Bool {
  comparison = advice.comparison else return true
  comparison.proposals[0].layout == layout.declared(advice.record)
    and every proposal in comparison.proposals { proposal.layout.fields == advice.record.fields }
}

fn with_each_candidate(
  others: [Layout],
  record: Size,
  candidates: [Proposal],
) -> List<List<Layout>> {
  candidates.map(candidate => {
    var layouts = copy others
    layouts[record] = candidate.layout
    layouts
  })
}
