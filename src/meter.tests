import sim
import ./layout { Draft }
import ./parser
import ./plain
import ./programs { any_program }

fn any_layout(record: Record) -> Layout {
  var draft = Draft(record)
  for _ in 0..Sim.below(5) {
    _ = draft.place(
      Sim.below(record.fields.size),
      sim.one_of(layout.Part.all),
      sim.one_of([0, 0, 30]),
    )
  }

  draft.finish(sim.one_of(layout.Part.all))
}

// Compares every measurement with the plain one, and returns whether they came from a summary.
fn agrees(program: Program, settings: Settings, choices: [List<Layout>]) -> Bool {
  all = plain.trace_of(program, settings.seed) catch fault {
    expect Meter(program, settings) fails machine.Fault { .. }
    return false
  }

  var measured = Meter(program, settings)
  expect measured.profiles == plain.profiles(program.memory, all, settings.window)
  expect measured.measure(choices)
    == choices.map(layouts => plain.cost(program.memory, all, layouts, settings.geometry))
  measured.shortcut is not none
}

test "measurements agree with the plain ones, for any program, machine and layouts" (seed: Int) {
  source = any_program(sim.one_of([30, 300]))
  geometry = Geometry {
    line_size: sim.one_of([8, 16, 64, 64, 64, 256]),
    cache_lines: sim.one_of([1, 5, 12, 20, 32, 64, 512]),
  }

  settings = Settings { window: sim.one_of([1, 2, 3, 8, 8, 40]), geometry, seed }
  trace(source)
  trace(settings)

  program = parser.parse(source)
  _ = agrees(
    program,
    settings,
    List.filled_by(3, _ => program.memory.records.map(record => any_layout(record))),
  )
}
