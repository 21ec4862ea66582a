// Profiles a program, measures each proposal on its trace, and recommends one.
part proofs/advice

import ./affinity { Profile }
import ./cache { LineSize }
import ./clusters { Cluster }
import ./costs { lines_with, setup_for }
import ./layout { Layout }
import ./machine { Program, Trace }
import ./meter { Meter, is_measured_on, is_trusted }
import ./proposals { Proposal }
import ./records { Record }
import ./replay { Cost }
import ./settings { Settings }
import ./warnings { Warning, as_declared }

// A record that's never used has no comparison.
pub data Advice {
  record: Record,
  profile: Profile,
  clusters: List<Cluster>,
  comparison: Comparison?,
}

// `declared_lines` is for the program as it's written, and is none if it uses no record.
pub data Findings { all_advice: List<Advice>, declared_lines: Int?, warnings: List<Warning> }

pub type Comparison {
  pub readonly proposals: List<Proposal>,  // The first is the declared layout.
  pub readonly costs: List<Cost>,
  pub readonly recommended: Size,
}
  claim @costs.size == @proposals.size and @recommended < @proposals.size

  // Nothing that was measured touches fewer lines, and nobody changes a record for no gain.
  claim every cost in @costs { @costs[@recommended].lines <= cost.lines }
  claim @recommended == 0 or @costs[@recommended].lines < @costs[0].lines

  // A split has to beat every layout that keeps the record in one piece outright.
  claim if @proposals[@recommended].layout.is_split() {
    every i, other in @proposals {
      other.layout.is_split()
        or other.layout.is_parallel()
        or @costs[@recommended].lines < @costs[i].lines
    }
  }

  // A parallel layout has to beat every layout of another kind outright.
  claim if @proposals[@recommended].layout.is_parallel() {
    every i, other in @proposals {
      other.layout.is_parallel() or @costs[@recommended].lines < @costs[i].lines
    }
  }

fn Comparison.new(take candidates: List<Proposal>, take costs: List<Cost>) -> Comparison {
  require costs.size == candidates.size and candidates.size > 0
  require not candidates[0].layout.is_split() and not candidates[0].layout.is_parallel()

  ranks = List.filled_by(
    costs.size,
    i => (costs[i].lines, candidates[i].layout.is_parallel(), candidates[i].layout.is_split()),
  )
  recommended = ranks.find_min_by(rank => rank) else never
  Comparison { proposals: candidates, costs, recommended }
}

pub fn advise(program: Program, settings: Settings) -> Findings {
  // Every proposal is a layout of its own record's fields, and is parallel only as far as that's
  // marked. The baseline is the declared one.
  claim if succeeds { is_about(program, result.all_advice) }

  // No type that has clusters goes without advice.
  claim if succeeds { is_complete(result.all_advice) }

  // Every count is of the same trace, and includes the loads through a split's pointer.
  claim every trace: Trace {
    if succeeds and is_measured_on(program, settings, trace) {
      are_up_to_date(program, settings, trace, result.all_advice)
    }
  }

  // The advice can be followed without harm.
  claim every trace: Trace {
    if succeeds and is_trusted(program, settings, trace) {
      result.are_safe_to_follow(program, settings, trace)
    }
  } by {
    if succeeds and is_trusted(program, settings, trace) {
      big_changes_win(program, settings, trace, result.all_advice)
    }
  }

  var measurements = Meter(program, settings)
  var all_advice = List.filled_by(program.memory.records.size, at => {
    (record, profile) = (program.memory.records[at], measurements.profiles[at])
    Advice { record, profile, clusters: clusters.find(profile), comparison: none }
  })

  first = all_advice.find_where(advice => not advice.clusters.is_empty())
    else return Findings { all_advice, declared_lines: none, warnings: [] }

  anticipate_small_parts(all_advice, edit measurements)
  declared_lines = compare_first(edit all_advice, first, edit measurements)
  settle(edit all_advice, first, edit measurements)
  found = warnings.find(best_layouts(all_advice), declared_lines, edit measurements)
  Findings { all_advice, declared_lines, warnings: found }
}

spec fn Findings.are_safe_to_follow(
  self,
  program: Program,
  settings: Settings,
  trace: Trace,
) -> Bool {
  advised = followed(program, @all_advice)
  as_written = lines_with(program, settings, trace, as_declared(program))

  // Following all of the advice touches no more lines than following none.
  lines_with(program, settings, trace, advised) <= as_written
    // Nor does following any one type's, or the first few types', unless there's a warning of just
    // that. Every warning is true.
    and warnings.cover_all_harm(program, settings, trace, advised, @warnings)
    and warnings.are_true(program, settings, trace, advised, @warnings)
    // Someone who has followed all of the advice would be worse off without any one of its splits
    // or parallel layouts.
    and has_only_winning_splits(program, settings, trace, @all_advice)
    and has_only_winning_parallels(program, settings, trace, @all_advice)
    // What that saves is measured from the program as it's written.
    and if @declared_lines is some(lines) { lines == as_written }
}

// A parallel layout's parts are usually smaller than the first summary allowed for.
fn anticipate_small_parts(all_advice: [Advice], edit measurements: Meter) {
  for at, advice in all_advice {
    if advice.record.part_limit is none { continue }
    for candidate in advice.candidates(measurements.settings.geometry.line_size) {
      measurements.anticipate(at, candidate.layout)
    }
  }
}

// Makes the very first comparison. That has all the other types as declared, so its baseline is the
// program as it's written, whose lines it returns.
fn compare_first(edit all_advice: List<Advice>, at: Size, edit measurements: Meter) -> Int {
  spec program = (old measurements).program
  spec settings = (old measurements).settings
  proved require is_about(measurements.program, all_advice)
  proved require every advice in all_advice { advice.comparison is none }
  claim measurements.program == program and measurements.settings == settings
  claim if succeeds {
    is_about(program, all_advice) and has_compared(old all_advice, at, all_advice)
  }

  claim every trace: Trace {
    if succeeds
        and is_measured_on(program, settings, trace)
        and (old measurements).remembers_rightly(trace) {
      measurements.remembers_rightly(trace)
        and is_up_to_date(program, settings, trace, all_advice, at)
    }
  }

  claim every trace: Trace {
    if succeeds
        and is_trusted(program, settings, trace)
        and (old measurements).remembers_rightly(trace) {
      result == lines_with(program, settings, trace, as_declared(program))
        and lines_with(program, settings, trace, followed(program, all_advice)) <= result
    }
  }

  _ = reconsider(edit all_advice, at, edit measurements)
  compared = all_advice[at].comparison else never
  prove as_declared(program)
    == followed(program, all_advice).with_item_at(at, compared.proposals[0].layout)
  prove every trace: Trace {
    if is_trusted(program, settings, trace) and (old measurements).remembers_rightly(trace) {
      has_lines_for_costs(program, settings, trace, all_advice, at)
    }
  } by {
    costs_are_lines(program, settings, trace, all_advice, at)
  }

  compared.costs[0].lines
}

// Types of record compete for one cache, so a change to one can change what's best for another.
// They're compared in turn, from the one after `first`, until each has been measured with all the
// others as recommended.
fn settle(edit all_advice: List<Advice>, first: Size, edit measurements: Meter) {
  spec program = (old measurements).program
  spec settings = (old measurements).settings
  proved require is_about(measurements.program, all_advice) and first < all_advice.size
  proved require every k, advice in all_advice { (advice.comparison is not none) == (k == first) }
  proved require not all_advice[first].clusters.is_empty()
  claim measurements.program == program and measurements.settings == settings
  claim if succeeds { is_about(program, all_advice) and is_complete(all_advice) }
  claim every trace: Trace {
    if succeeds
        and is_measured_on(program, settings, trace)
        and (old measurements).remembers_rightly(trace)
        and is_up_to_date(program, settings, trace, old all_advice, first) {
      measurements.remembers_rightly(trace)
        and are_up_to_date(program, settings, trace, all_advice)
        and is_no_worse(program, settings, trace, all_advice, old all_advice)
    }
  }

  // This ends, since each change saves lines, or else breaks a tie in a way that's never undone.
  var is_settled = List.filled_by(all_advice.size, k => k == first), at = first
  while is_settled.has(false) {
    invariant measurements.program == program and measurements.settings == settings
    invariant is_about(program, all_advice) and is_settled.size == all_advice.size
    invariant every k, advice in all_advice {
      if advice.clusters.is_empty() {
        advice.comparison is none
      } else {
        advice.comparison is not none or not is_settled[k]
      }
    }

    invariant every trace: Trace {
      if is_measured_on(program, settings, trace)
          and (old measurements).remembers_rightly(trace)
          and is_up_to_date(program, settings, trace, old all_advice, first) {
        measurements.remembers_rightly(trace)
          and is_no_worse(program, settings, trace, all_advice, old all_advice)
          and every k in 0..all_advice.size {
            if is_settled[k] { is_up_to_date(program, settings, trace, all_advice, k) }
          }
      }
    }

    at = (at + 1) % all_advice.size
    if not all_advice[at].clusters.is_empty() {
      has_changed = reconsider(edit all_advice, at, edit measurements)
      if has_changed { is_settled.fill(false) }
    }

    is_settled[at] = true
  }
}

// Compares one type's proposals, with the others as they're now recommended. Returns whether that
// changed its recommendation.
fn reconsider(edit all_advice: List<Advice>, at: Size, edit measurements: Meter) -> Bool {
  spec program = (old measurements).program
  spec settings = (old measurements).settings
  proved require is_about(measurements.program, all_advice)
  claim measurements.program == program and measurements.settings == settings
  claim if succeeds {
    is_about(program, all_advice)
      and has_compared(old all_advice, at, all_advice)
      and (result or followed(program, all_advice) == followed(program, old all_advice))
  }

  claim every trace: Trace {
    if succeeds
        and is_measured_on(program, settings, trace)
        and (old measurements).remembers_rightly(trace) {
      measurements.remembers_rightly(trace)
        and is_up_to_date(program, settings, trace, all_advice, at)
        and is_no_worse(program, settings, trace, all_advice, old all_advice)
    }
  }

  chosen = best_layouts(all_advice)
  prove chosen == followed(program, all_advice)
  candidates = all_advice[at].candidates(measurements.settings.geometry.line_size)
  costs = measurements.measure(with_each_candidate(chosen, at, candidates))
  spec tried = candidates
  all_advice[at].comparison = Comparison(candidates, costs)
  prove followed(program, all_advice) == chosen.with_item_at(at, all_advice[at].best_layout())
  prove every trace: Trace {
    if is_measured_on(program, settings, trace) and (old measurements).remembers_rightly(trace) {
      is_up_to_date(program, settings, trace, all_advice, at)
    }
  }

  // The proposals include the layout that the type had, so no turn can add lines.
  spec had = (old all_advice)[at].comparison?.recommended else 0
  prove chosen == followed(program, all_advice).with_item_at(at, tried[had].layout)
  prove every trace: Trace {
    if is_trusted(program, settings, trace) and (old measurements).remembers_rightly(trace) {
      lines_with(program, settings, trace, followed(program, all_advice))
        <= lines_with(program, settings, trace, chosen)
    }
  } by {
    costs_are_lines(program, settings, trace, all_advice, at)
  }

  all_advice[at].best_layout() != chosen[at]
}

fn best_layouts(all_advice: [Advice]) -> List<Layout> {
  all_advice.map(advice => advice.best_layout())
}

fn Advice.best_layout(self) -> Layout {
  compared = @comparison else return layout.declared(@record)
  compared.proposals[compared.recommended].layout
}

// Returns none if the type is to stay as it was declared.
pub fn Advice.changed_layout(self) -> Layout? {
  compared = try @comparison
  if compared.recommended == 0 { none } else { @best_layout() }
}

fn Advice.candidates(self, line_size: LineSize) -> List<Proposal> {
  @comparison?.proposals else proposals.propose(@record, @profile.uses, @clusters, line_size)
}

spec fn is_about(program: Program, all_advice: [Advice]) -> Bool {
  all_advice.map(advice => advice.record) == program.memory.records
    and every advice in all_advice { is_about_its_record(advice) }
}

spec fn is_about_its_record(advice: Advice) -> Bool {
  comparison = advice.comparison else return true
  comparison.proposals[0].layout == layout.declared(advice.record)
    and every proposal in comparison.proposals {
      proposal.layout.fields == advice.record.fields
        and proposals.respects_mark(advice.record, proposal.layout)
    }
}

spec fn is_complete(all_advice: [Advice]) -> Bool {
  every advice in all_advice { (advice.comparison is none) == advice.clusters.is_empty() }
}

// Whether one type now has a comparison, and the other types and its own clusters are as before.
spec fn has_compared(before: [Advice], at: Int, after: [Advice]) -> Bool {
  0 <= at < before.size
    and after.size == before.size
    and after == before.with_item_at(at, after[at])
    and after[at].comparison is not none
    and after[at].clusters == before[at].clusters
}

// Every type's layout, once the advice has been followed.
spec fn followed(program: Program, all_advice: [Advice]) -> List<Layout> {
  range_list(0, program.memory.records.size).map(at => {
    if all_advice.get(at)?.comparison is some(compared) {
      compared.proposals[compared.recommended].layout
    } else {
      layout.declared(program.memory.records[at])
    }
  })
}

// Whether each of a type's proposals has the trace's cost, with the other types as recommended.
spec fn is_up_to_date(
  program: Program,
  settings: Settings,
  trace: Trace,
  all_advice: [Advice],
  at: Int,
) -> Bool {
  compared = all_advice.get(at)?.comparison else return true
  at < program.memory.records.size and every i, proposal in compared.proposals {
    layouts = followed(program, all_advice).with_item_at(at, proposal.layout)
    setup_for(program, settings, layouts).has_cost(trace.uses, compared.costs[i])
  }
}

spec fn are_up_to_date(
  program: Program,
  settings: Settings,
  trace: Trace,
  all_advice: [Advice],
) -> Bool {
  every at in 0..all_advice.size { is_up_to_date(program, settings, trace, all_advice, at) }
}

spec fn is_no_worse(
  program: Program,
  settings: Settings,
  trace: Trace,
  later: [Advice],
  earlier: [Advice],
) -> Bool {
  if program.memory.has_fields_for(trace.uses) {
    lines_with(program, settings, trace, followed(program, later))
      <= lines_with(program, settings, trace, followed(program, earlier))
  }
}

spec fn has_only_winning_splits(
  program: Program,
  settings: Settings,
  trace: Trace,
  all_advice: [Advice],
) -> Bool {
  advised = followed(program, all_advice)
  all_advice.size == advised.size and every at, advice in all_advice {
    if advice.comparison is some(compared) and advised[at].is_split() {
      every other in compared.proposals {
        other.layout.is_split()
          or other.layout.is_parallel()
          or lines_with(program, settings, trace, advised)
            < lines_with(program, settings, trace, advised.with_item_at(at, other.layout))
      }
    }
  }
}

spec fn has_only_winning_parallels(
  program: Program,
  settings: Settings,
  trace: Trace,
  all_advice: [Advice],
) -> Bool {
  advised = followed(program, all_advice)
  all_advice.size == advised.size and every at, advice in all_advice {
    if advice.comparison is some(compared) and advised[at].is_parallel() {
      every other in compared.proposals {
        other.layout.is_parallel()
          or lines_with(program, settings, trace, advised)
            < lines_with(program, settings, trace, advised.with_item_at(at, other.layout))
      }
    }
  }
}

fn with_each_candidate(
  others: [Layout],
  record: Size,
  candidates: [Proposal],
) -> List<List<Layout>> {
  candidates.map(candidate => {
    var layouts = copy others
    layouts[record] = candidate.layout
    layouts
  })
}
