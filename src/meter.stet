// Takes the measurements that advice rests on. It works from a summary of the trace if it can make
// one, and otherwise runs the program again for each measurement. The answers are the same.
import parallel
import ./affinity { Profile, Profiler }
import ./compiler
import ./costs { are_exact, setup_for }
import ./footprint { Footprint }
import ./irregular { Irregular }
import ./layout { Layout }
import ./machine { Program, Trace, Tracer }
import ./memory { Use }
import ./plan { Site }
import ./pricing
import ./reaches
import ./replay { Cost, Replay }
import ./segments
import ./settings { Settings }
import ./summary { Total }
import ./survey { Survey }

pub port Notices {
  // A long trace is being replayed. Only the first replay after a summary is given up says so.
  slow_replay(reason: Irregular)
}

// It holds for any layouts in which each type of record has no more than its reach.
data Shortcut { sites: List<Site>, reaches: List<Int>, total: Total }

pub type Meter {
  pub readonly program: read Program,
  pub readonly settings: Settings,
  pub readonly profiles: List<Profile>,  // one for each type of record
  shortcut: Shortcut?,
  coming_reaches: Map<Size, Int> = Map(),   // what some types' layouts are known to need later
  latest: List<(List<Layout>, Cost)> = [],  // what the last call measured
}

// What the claims about counts suppose: that this is the program's trace, and that any costs which
// have come from a summary were right. The second is only tested.
pub spec fn is_measured_on(program: Program, settings: Settings, trace: Trace) -> Bool {
  program.has_trace(settings.seed, trace.uses)
    and every Meter.price(_, _, choices) returned found {
      are_exact(program, settings, trace, choices, found)
    }
}

pub spec fn Meter.remembers_rightly(self, trace: Trace) -> Bool {
  every (layouts, cost) in @latest {
    setup_for(@program, @settings, layouts).has_cost(trace.uses, cost)
  }
}

pub fn Meter.new(program: Program, settings: Settings) -> Meter {
  claim if succeeds {
    result.program == program
      and result.settings == settings
      and every trace: Trace { result.remembers_rightly(trace) }
  }

  claim if succeeds and result.shortcut is not none { Notices.slow_replay never called }

  min_reaches = List.filled(program.memory.records.size, 0)
  shortcut = summarize(program, settings, min_reaches) catch reason {
    profiles = traced_profiles(program, settings, reason)
    return Meter { program, settings, profiles, shortcut: none }
  }

  profiles = shortcut.total.counts.profiles(program.memory, shortcut.sites, settings.window)
  Meter { program, settings, profiles, shortcut }
}

// Says that a layout is going to be measured. If several types need the summary to be redone,
// that's then done once for all of them.
pub fn Meter.anticipate(edit self, record: Size, coming: Layout) {
  reach = reaches.of_layout(coming, @profiles[record], @settings.geometry.line_size)
  @coming_reaches[record] = max(@coming_reaches.get(record) else 0, reach)
}

// Returns the cost of the whole trace for each choice of a layout for every type of record.
pub fn Meter.measure(edit self, choices: [List<Layout>]) -> List<Cost> {
  claim @program == old @program and @settings == old @settings
  claim every trace: Trace {
    if succeeds
        and is_measured_on(@program, @settings, trace)
        and (old self).remembers_rightly(trace) {
      are_exact(@program, @settings, trace, choices, result) and @remembers_rightly(trace)
    }
  }

  // There's no notice while there's a summary, and none after the call that gave it up.
  claim if @shortcut is not none { Notices.slow_replay never called }
  claim if (old @shortcut) is none { @shortcut is none and Notices.slow_replay never called }

  // The first time that a type is compared, its baseline is the winner for the type before it.
  var found = List<Cost>()
  for layouts in choices {
    (_, cost) = @latest.first_where(each => each.0 == layouts) else break
    found.push(cost)
  }

  if found.size < choices.size { found.append(@measure_afresh(choices[found.size..])) }
  @latest = List.filled_by(found.size, at => (choices[at], found[at]))
  found
}

fn Meter.measure_afresh(edit self, choices: [List<Layout>]) -> List<Cost> {
  claim @program == old @program and @settings == old @settings
  claim if succeeds { result.size == choices.size }
  claim every trace: Trace {
    if succeeds and is_measured_on(@program, @settings, trace) {
      are_exact(@program, @settings, trace, choices, result)
    }
  }

  var new_reason: Irregular? = none
  if @shortcut is some(found) {
    needed = List.filled_by(found.reaches.size, at => {
      max(
        max(found.reaches[at], @coming_reaches.get(at) else 0),
        reaches.of_choices(choices, at, @profiles, @settings.geometry.line_size),
      )
    })

    if needed != found.reaches {
      @shortcut = summarize(@program, @settings, needed) catch reason {
        new_reason = reason
        none
      }
    }
  }

  if @shortcut is some(found) {
    @price(found, choices)
  } else {
    traced_costs(@program, @settings, choices, new_reason)
  }
}

fn Meter.price(self, shortcut: Shortcut, choices: [List<Layout>]) -> List<Cost> {
  proved require reaches.are_within(
    choices, @profiles, shortcut.reaches, @settings.geometry.line_size,
  )
  claim result.size == choices.size

  Shortcut { sites, total, .. } = shortcut
  parallel.map(choices, layouts => Cost {
    lines: pricing.count_lines(total.counts, sites, @program.memory, layouts, @settings.geometry),
    pointer_loads: @count_cold_uses(layouts),
  })
}

fn summarize(program: Program, settings: Settings, min_reaches: [Int]) -> Shortcut {
  claim if succeeds {
    result.reaches.size == min_reaches.size
      and every at, reach in min_reaches { result.reaches[at] >= reach }
  }

  // The survey is told the same reaches that the shortcut is said to hold for.
  claim if succeeds {
    every Survey.new(told, _, _) returned _ {
      every about in told {
        program.memory.arrays.get(about.array) is some(array)
          and result.reaches.get(array.record) == about.reach
      }
    }
  }

  compiled = compiler.compile(program)
  allowed = List.filled_by(min_reaches.size, record => {
    sites = compiled.sites.filter(site => program.memory.arrays[site.array].record == record)
    likely = reaches.guess(program.memory.records[record], sites, settings.geometry.line_size)
    max(likely, min_reaches[record])
  })

  footprints = compiled.sites.map(site => {
    reach = allowed[program.memory.arrays[site.array].record]
    Footprint(site, program.memory, reach, settings.geometry.line_size)
  })

  total = segments.summarize(
    compiled,
    settings.seed,
    Survey(footprints, settings.window, settings.geometry),
    settings.min_segment_time,
  )

  Shortcut { sites: compiled.sites, reaches: allowed, total }
}

fn Meter.count_cold_uses(self, layouts: [Layout]) -> Int {
  var count = 0
  for record, chosen in layouts {
    for field, slot in chosen.slots {
      if slot.part is :cold { count += @profiles[record].uses[field] }
    }
  }

  count
}

fn traced_profiles(program: Program, settings: Settings, reason: Irregular) -> List<Profile> {
  var profiler = Profiler(program.memory, settings.window)
  program.trace(settings.seed, () => Notices.slow_replay(reason), batch => profiler.observe(batch))
  profiler.profiles
}

// One run of the program feeds every choice, so they all see the same trace. `new_reason` is
// none if the trace has been replayed before.
fn traced_costs(
  program: Program,
  settings: Settings,
  choices: [List<Layout>],
  new_reason: Irregular?,
) -> List<Cost> {
  claim if succeeds { result.size == choices.size }
  claim every trace: Trace {
    if succeeds and program.has_trace(settings.seed, trace.uses) {
      are_exact(program, settings, trace, choices, result)
    }
  }

  var replays = choices.map(layouts => Replay(program.memory, layouts, settings.geometry))
  var tracer = Tracer(program, settings.seed, () => announce(new_reason))
  spec var seen: List<Use> = []
  while not tracer.ready.is_empty() {
    invariant every at, each in replays {
      each.setup == setup_for(program, settings, choices[at]) and each.has_seen(seen)
    }

    invariant every trace: Trace {
      if program.has_trace(settings.seed, trace.uses) {
        seen.is_prefix_of(trace.uses) and tracer.has_left(program, trace.uses[seen.size..])
      }
    }

    spec batch = tracer.ready
    tracer.advance(
      program,
      () => announce(new_reason),
      ready => observe_in_each(edit replays, ready),
    )
    prove every each in replays { each.has_seen(seen + batch) } by {
      costs.uses_add_up(each.setup, each.setup.tally([]), seen, batch)
    }

    spec seen += batch
  }

  replays.map(each => each.cost())
}

fn announce(new_reason: Irregular?) {
  if new_reason is some(reason) { Notices.slow_replay(reason) }
}

fn observe_in_each(edit replays: [Replay], batch: [Use]) {
  claim every at, each in replays { each.has_followed((old replays)[at], batch) }

  replays.parallel_each((_, edit each) => each.observe(batch))
}
