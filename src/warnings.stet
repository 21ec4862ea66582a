// Finds the ways of following only part of the advice that are worse than following none of it.
import ./layout { Layout }
import ./machine { Program, Trace }
import ./meter { Settings, lines_with }

// Which types of record have their advice followed. Each case has a position in `Memory.records`.
pub type Choice = only(Size) | up_to(Size)

pub data Warning { choice: Choice, lines: Int }

pub spec fn as_declared(program: Program) -> List<Layout> {
  program.memory.records.map(record => layout.declared(record))
}

// Every type's layout, once someone has followed just that much of the advice.
spec fn Choice.outcome(self, declared: [Layout], advised: [Layout]) -> List<Layout> {
  match self {
    :only(at) if at < min(declared.size, advised.size) => declared.with_item_at(at, advised[at])
    :up_to(at) if at < min(declared.size, advised.size) => advised[..=at] + declared[at + 1..]
    else => declared
  }
}

// Whether every choice is harmless, or else has a warning that's about just the same layouts.
pub spec fn cover_all_harm(
  program: Program,
  settings: Settings,
  trace: Trace,
  advised: [Layout],
  given: [Warning],
) -> Bool {
  declared = as_declared(program)
  every choice: Choice {
    layouts = choice.outcome(declared, advised)
    lines_with(program, settings, trace, layouts) <= lines_with(program, settings, trace, declared)
      or any warning in given { warning.choice.outcome(declared, advised) == layouts }
  }
}

// Whether each warning has the trace's count for its choice, and that's more than as declared.
pub spec fn are_true(
  program: Program,
  settings: Settings,
  trace: Trace,
  advised: [Layout],
  given: [Warning],
) -> Bool {
  declared = as_declared(program)
  every warning in given {
    warning.lines == lines_with(program, settings, trace, warning.choice.outcome(declared, advised))
      and warning.lines > lines_with(program, settings, trace, declared)
  }
}
