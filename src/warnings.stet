// Finds the ways of following only part of the advice that are worse than following none of it.
part proofs/warnings

import ./costs { lines_with, setup_for }
import ./layout { Layout }
import ./machine { Program, Trace }
import ./meter { Meter, is_measured_on, is_trusted }
import ./replay { Cost }
import ./settings { Settings }

// Each choice that's being measured has its own cache, and its own copy of every type's layout. So
// this is no more than the proposals that even an unmarked type can have.
const choices_at_once = 7

// Which types of record have their advice followed. Each case has a position in `Memory.records`.
pub type Choice = only(Size) | up_to(Size)

pub data Warning { choice: Choice, lines: Int }

// `advised` has every type's recommended layout. `declared_lines` is for the program as it's
// written.
pub fn find(advised: [Layout], declared_lines: Int, edit measurements: Meter) -> List<Warning> {
  spec program = (old measurements).program
  spec settings = (old measurements).settings
  proved require are_layouts_of(measurements.program, advised)
  claim every trace: Trace {
    if succeeds
        and is_trusted(program, settings, trace)
        and (old measurements).remembers_rightly(trace)
        and lines_with(program, settings, trace, as_declared(program)) == declared_lines
        and lines_with(program, settings, trace, advised) <= declared_lines {
      cover_all_harm(program, settings, trace, advised, result)
        and are_true(program, settings, trace, advised, result)
    }
  }

  declared = measurements.program.memory.records.map(record => layout.declared(record))
  choices = partial_choices(declared, advised)
  lines = count_lines(choices, declared, advised, edit measurements)
  List
    .filled_by(choices.size, at => Warning { choice: choices[at], lines: lines[at] })
    .filter(warning => warning.lines > declared_lines)
}

// Returns each changed type alone, and then the first two, the first three and so on, short of all.
fn partial_choices(declared: [Layout], advised: [Layout]) -> List<Choice> {
  require declared.size == advised.size

  // Any other choice comes to the same as one of these, or as following none or all of the advice.
  claim every choice: Choice {
    is_among(choice.outcome(declared, advised), result, declared, advised)
  }

  changed = List.filled_by(declared.size, at => at).filter(at => advised[at] != declared[at])
  if changed.size < 2 { return [] }

  alone = changed.map(at => Choice.only(at))
  first_few = changed[1..changed.size - 1].map(at => Choice.up_to(at))
  prove every choice: Choice {
    is_among(choice.outcome(declared, advised), alone + first_few, declared, advised)
  } by {
    no_choice_is_left_out(choice, alone + first_few, changed, declared, advised)
  }

  alone + first_few
}

fn count_lines(
  choices: [Choice],
  declared: [Layout],
  advised: [Layout],
  edit measurements: Meter,
) -> List<Int> {
  spec program = (old measurements).program
  spec settings = (old measurements).settings
  proved require are_layouts_of(measurements.program, declared)
  proved require are_layouts_of(measurements.program, advised)
  claim every trace: Trace {
    if succeeds
        and is_trusted(program, settings, trace)
        and (old measurements).remembers_rightly(trace) {
      result.size == choices.size and every at, choice in choices {
        result[at] == lines_with(program, settings, trace, choice.outcome(declared, advised))
      }
    }
  }

  var costs = List<Cost>()
  while costs.size < choices.size {
    invariant every trace: Trace {
      if is_measured_on(program, settings, trace) and (old measurements).remembers_rightly(trace) {
        measurements.remembers_rightly(trace)
          and costs.size <= choices.size
          and every at, cost in costs {
            setup_for(program, settings, choices[at].outcome(declared, advised))
              .has_cost(trace.uses, cost)
          }
      }
    }

    batch = choices[costs.size..].first_items(choices_at_once)
    costs.append(measurements.measure(batch.map(choice => choice.layouts(declared, advised))))
  }

  prove every choice in choices { are_layouts_of(program, choice.outcome(declared, advised)) }
  costs.map(cost => cost.lines)
}

fn Choice.layouts(self, declared: [Layout], advised: [Layout]) -> List<Layout> {
  require declared.size == advised.size
  claim result == @outcome(declared, advised)

  match self {
    :only(at) => declared[..at] + advised[at..=at] + declared[at + 1..]
    :up_to(at) => advised[..=at] + declared[at + 1..]
  }
}

pub spec fn are_layouts_of(program: Program, layouts: [Layout]) -> Bool {
  layouts.size == program.memory.records.size
    and every at, record in program.memory.records { layouts[at].fields == record.fields }
}

pub spec fn as_declared(program: Program) -> List<Layout> {
  program.memory.records.map(record => layout.declared(record))
}

// Every type's layout, once someone has followed just that much of the advice.
spec fn Choice.outcome(self, declared: [Layout], advised: [Layout]) -> List<Layout> {
  range_list(0, min(declared.size, advised.size)).map(record => {
    is_followed = match self {
      :only(at) => record == at
      :up_to(at) => record <= at
    }

    if is_followed { advised[record] } else { declared[record] }
  })
}

// Whether every choice is harmless, or else has a warning that's about just the same layouts.
pub spec fn cover_all_harm(
  program: Program,
  settings: Settings,
  trace: Trace,
  advised: [Layout],
  given: [Warning],
) -> Bool {
  declared = as_declared(program)
  every choice: Choice {
    layouts = choice.outcome(declared, advised)
    lines_with(program, settings, trace, layouts) <= lines_with(program, settings, trace, declared)
      or any warning in given { warning.choice.outcome(declared, advised) == layouts }
  }
}

// Whether each warning has the trace's count for its choice, and that's more than as declared.
pub spec fn are_true(
  program: Program,
  settings: Settings,
  trace: Trace,
  advised: [Layout],
  given: [Warning],
) -> Bool {
  declared = as_declared(program)
  every warning in given {
    warning.lines == lines_with(program, settings, trace, warning.choice.outcome(declared, advised))
      and warning.lines > lines_with(program, settings, trace, declared)
  }
}
