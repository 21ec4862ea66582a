// The slow way to take each measurement: run the program again, and follow it a use at a time. Each
// function calls `on_long` at the moment that its run becomes long.
import ./affinity { Profile, Profiler }
import ./costs { are_exact, setup_for, uses_add_up }
import ./layout { Layout }
import ./machine { Program, Trace, Tracer }
import ./memory { Use }
import ./replay { Cost, Replay }
import ./settings { Settings }

// Returns one for each type of record.
pub fn profiles(program: Program, settings: Settings, on_long: fn()) -> List<Profile> {
  var profiler = Profiler(program.memory, settings.window)
  program.trace(settings.seed, on_long, batch => profiler.observe(batch))
  profiler.profiles
}

// One run of the program feeds every choice, so they all see the same trace.
pub fn costs(
  program: Program,
  settings: Settings,
  choices: [List<Layout>],
  on_long: fn(),
) -> List<Cost> {
  claim if succeeds { result.size == choices.size }
  claim every trace: Trace {
    if succeeds and program.has_trace(settings.seed, trace.uses) {
      are_exact(program, settings, trace, choices, result)
    }
  }

  var replays = choices.map(layouts => Replay(program.memory, layouts, settings.geometry))
  var tracer = Tracer(program, settings.seed, on_long)
  spec var seen: List<Use> = []
  while not tracer.ready.is_empty() {
    invariant every at, each in replays {
      each.setup == setup_for(program, settings, choices[at]) and each.has_seen(seen)
    }

    invariant every trace: Trace {
      if program.has_trace(settings.seed, trace.uses) {
        seen.is_prefix_of(trace.uses) and tracer.has_left(program, trace.uses[seen.size..])
      }
    }

    spec batch = tracer.ready
    tracer.advance(program, on_long, ready => observe_in_each(edit replays, ready))
    prove every each in replays { each.has_seen(seen + batch) } by {
      uses_add_up(each.setup, each.setup.tally([]), seen, batch)
    }

    spec seen += batch
  }

  replays.map(each => each.cost())
}

fn observe_in_each(edit replays: [Replay], batch: [Use]) {
  claim every at, each in replays { each.has_followed((old replays)[at], batch) }

  replays.parallel_each((_, edit each) => each.observe(batch))
}
