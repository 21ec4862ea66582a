// Takes the measurements that advice rests on. It works from a summary of the trace if it can make
// one, and otherwise runs the program again for each measurement. The answers are the same.
import ./affinity { Profile }
import ./costs { are_exact, setup_for }
import ./irregular { Irregular }
import ./layout { Layout }
import ./machine { Program, Trace }
import ./reaches
import ./replay { Cost }
import ./replayer
import ./settings { Settings }
import ./shortcut { Shortcut }

pub port Notices {
  // A long trace is being replayed. Only the first replay after a summary is given up says so.
  slow_replay(reason: Irregular)
}

pub type Meter {
  pub readonly program: read Program,
  pub readonly settings: Settings,
  pub readonly profiles: List<Profile>,     // one for each type of record
  shortcut: Shortcut?,                      // none once it's been given up
  coming_reaches: Map<Size, Int> = Map(),   // what some types' layouts are known to need later
  latest: List<(List<Layout>, Cost)> = [],  // what the last call measured
}

// What the claims about counts suppose: that this is the program's trace, and that any costs which
// have come from a summary were right. The second is only tested.
pub spec fn is_measured_on(program: Program, settings: Settings, trace: Trace) -> Bool {
  program.has_trace(settings.seed, trace.uses)
    and every Shortcut.costs(_, _, _, _, choices) returned found {
      are_exact(program, settings, trace, choices, found)
    }
}

// Claims that compare layouts also suppose that the trace names only fields that exist, so that
// every layout has a place for each use. That's only tested too.
pub spec fn is_trusted(program: Program, settings: Settings, trace: Trace) -> Bool {
  is_measured_on(program, settings, trace) and program.memory.has_fields_for(trace.uses)
}

pub spec fn Meter.remembers_rightly(self, trace: Trace) -> Bool {
  every (layouts, cost) in @latest {
    setup_for(@program, @settings, layouts).has_cost(trace.uses, cost)
  }
}

pub fn Meter.new(program: Program, settings: Settings) -> Meter {
  claim if succeeds {
    result.program == program
      and result.settings == settings
      and every trace: Trace { result.remembers_rightly(trace) }
  }

  claim if succeeds and result.shortcut is not none { Notices.slow_replay never called }

  min_reaches = List.filled(program.memory.records.size, 0)
  shortcut = Shortcut(program, settings, min_reaches) catch reason {
    profiles = replayer.profiles(program, settings, on_long: () => Notices.slow_replay(reason))
    return Meter { program, settings, profiles, shortcut: none }
  }

  profiles = shortcut.profiles(program.memory, settings.window)
  Meter { program, settings, profiles, shortcut }
}

// Says that a layout is going to be measured. If several types need the summary to be redone,
// that's then done once for all of them.
pub fn Meter.anticipate(edit self, record: Size, coming: Layout) {
  reach = reaches.of_layout(coming, @profiles[record], @settings.geometry.line_size)
  @coming_reaches[record] = max(@coming_reaches.get(record) else 0, reach)
}

// Returns the cost of the whole trace for each choice of a layout for every type of record.
pub fn Meter.measure(edit self, choices: [List<Layout>]) -> List<Cost> {
  claim @program == old @program and @settings == old @settings
  claim every trace: Trace {
    if succeeds
        and is_measured_on(@program, @settings, trace)
        and (old self).remembers_rightly(trace) {
      are_exact(@program, @settings, trace, choices, result) and @remembers_rightly(trace)
    }
  }

  // There's no notice while there's a summary, and none after the call that gave it up.
  claim if @shortcut is not none { Notices.slow_replay never called }
  claim if (old @shortcut) is none { @shortcut is none and Notices.slow_replay never called }

  // The first time that a type is compared, its baseline is the winner for the type before it.
  var found = List<Cost>()
  for layouts in choices {
    (_, cost) = @latest.first_where(each => each.0 == layouts) else break
    found.push(cost)
  }

  if found.size < choices.size { found.append(@measure_afresh(choices[found.size..])) }
  @latest = List.filled_by(found.size, at => (choices[at], found[at]))
  found
}

fn Meter.measure_afresh(edit self, choices: [List<Layout>]) -> List<Cost> {
  claim @program == old @program and @settings == old @settings
  claim if succeeds { result.size == choices.size }
  claim every trace: Trace {
    if succeeds and is_measured_on(@program, @settings, trace) {
      are_exact(@program, @settings, trace, choices, result)
    }
  }

  line_size = @settings.geometry.line_size

  // If the summary was given up earlier, the replay that followed has given any notice.
  current = @shortcut else return replayer.costs(@program, @settings, choices, on_long: () => {})
  needed = List.filled_by(current.reaches.size, at => {
    known = max(current.reaches[at], @coming_reaches.get(at) else 0)
    max(known, reaches.of_choices(choices, at, @profiles, line_size))
  })

  if needed != current.reaches {
    @shortcut = Shortcut(@program, @settings, needed) catch reason {
      @shortcut = none
      return replayer.costs(
        @program,
        @settings,
        choices,
        on_long: () => Notices.slow_replay(reason),
      )
    }
  }

  (@shortcut else never).costs(@program.memory, @settings.geometry, @profiles, choices)
}
