// Takes the measurements that advice rests on. It works from a summary of the trace if it can make
// one, and otherwise runs the program again for each measurement. The answers are the same.
import parallel
import ./affinity { Profile, Profiler, Window }
import ./cache { LineSize }
import ./compiler
import ./costs { Setup }
import ./footprint { Footprint, is_enough_reach, reach_of }
import ./irregular { Irregular }
import ./layout { Layout }
import ./machine { Program, Trace, Tracer }
import ./memory { Use }
import ./plan { Site }
import ./pricing
import ./records { Record }
import ./replay { Cost, Geometry, Replay }
import ./segments
import ./summary { Total }
import ./survey { Survey }

pub data Settings {
  window: Window,
  geometry: Geometry,
  seed: Int,
  min_segment_time: Int = 1 << 20,  // about the fewest uses that are worth giving to another core
}

pub port Notices {
  // A long trace is being replayed. Only the first replay after a summary is given up says so.
  slow_replay(reason: Irregular)
}

// It holds for any layouts in which each type of record has no more than its reach.
data Shortcut { sites: List<Site>, reaches: List<Int>, total: Total }

pub type Meter {
  pub readonly program: read Program,
  pub readonly settings: Settings,
  pub readonly profiles: List<Profile>,  // one for each type of record
  shortcut: Shortcut?,
  coming_reaches: Map<Size, Int> = Map(),   // what some types' layouts are known to need later
  latest: List<(List<Layout>, Cost)> = [],  // what the last call measured
}

pub spec fn setup_for(program: Program, settings: Settings, layouts: [Layout]) -> Setup {
  Setup { memory: program.memory, layouts, geometry: settings.geometry }
}

pub spec fn lines_with(
  program: Program,
  settings: Settings,
  trace: Trace,
  layouts: [Layout],
) -> Int {
  setup_for(program, settings, layouts).lines(trace.uses)
}

// Whether each choice of layouts has been given its true cost on a trace.
pub spec fn are_exact(
  program: Program,
  settings: Settings,
  trace: Trace,
  choices: [List<Layout>],
  found: [Cost],
) -> Bool {
  found.size == choices.size and every at, layouts in choices {
    setup_for(program, settings, layouts).has_cost(trace.uses, found[at])
  }
}

// What the claims about counts suppose: that this is the program's trace, and that any costs which
// have come from a summary were right. The second is only tested.
pub spec fn is_measured_on(program: Program, settings: Settings, trace: Trace) -> Bool {
  program.has_trace(settings.seed, trace.uses)
    and every Meter.price(_, _, choices) returned found {
      are_exact(program, settings, trace, choices, found)
    }
}

pub spec fn Meter.remembers_rightly(self, trace: Trace) -> Bool {
  every (layouts, cost) in @latest {
    setup_for(@program, @settings, layouts).has_cost(trace.uses, cost)
  }
}

pub fn Meter.new(program: Program, settings: Settings) -> Meter {
  claim if succeeds {
    result.program == program
      and result.settings == settings
      and every trace: Trace { result.remembers_rightly(trace) }
  }

  claim if succeeds and result.shortcut is not none { Notices.slow_replay never called }

  min_reaches = List.filled(program.memory.records.size, 0)
  shortcut = summarize(program, settings, min_reaches) catch reason {
    profiles = traced_profiles(program, settings, reason)
    return Meter { program, settings, profiles, shortcut: none }
  }

  profiles = shortcut.total.counts.profiles(program.memory, shortcut.sites, settings.window)
  Meter { program, settings, profiles, shortcut }
}

// Says that a layout is going to be measured. If several types need the summary to be redone,
// that's then done once for all of them.
pub fn Meter.anticipate(edit self, record: Size, coming: Layout) {
  reach = layout_reach(coming, @profiles[record], @settings.geometry.line_size)
  @coming_reaches[record] = max(@coming_reaches.get(record) else 0, reach)
}

// Returns the cost of the whole trace for each choice of a layout for every type of record.
pub fn Meter.measure(edit self, choices: [List<Layout>]) -> List<Cost> {
  claim @program == old @program and @settings == old @settings
  claim every trace: Trace {
    if succeeds
        and is_measured_on(@program, @settings, trace)
        and (old self).remembers_rightly(trace) {
      are_exact(@program, @settings, trace, choices, result) and @remembers_rightly(trace)
    }
  }

  // There's no notice while there's a summary, and none after the call that gave it up.
  claim if @shortcut is not none { Notices.slow_replay never called }
  claim if (old @shortcut) is none { @shortcut is none and Notices.slow_replay never called }

  // The first time that a type is compared, its baseline is the winner for the type before it.
  var found = List<Cost>()
  for layouts in choices {
    (_, cost) = @latest.first_where(each => each.0 == layouts) else break
    found.push(cost)
  }

  if found.size < choices.size { found.append(@measure_afresh(choices[found.size..])) }
  @latest = List.filled_by(found.size, at => (choices[at], found[at]))
  found
}

fn Meter.measure_afresh(edit self, choices: [List<Layout>]) -> List<Cost> {
  claim @program == old @program and @settings == old @settings
  claim if succeeds { result.size == choices.size }
  claim every trace: Trace {
    if succeeds and is_measured_on(@program, @settings, trace) {
      are_exact(@program, @settings, trace, choices, result)
    }
  }

  var new_reason: Irregular? = none
  if @shortcut is some(found) {
    needed = List.filled_by(found.reaches.size, at => {
      max(max(found.reaches[at], @coming_reaches.get(at) else 0), @reach(choices, at))
    })

    if needed != found.reaches {
      @shortcut = summarize(@program, @settings, needed) catch reason {
        new_reason = reason
        none
      }
    }
  }

  if @shortcut is some(found) {
    @price(found, choices)
  } else {
    traced_costs(@program, @settings, choices, new_reason)
  }
}

fn Meter.price(self, shortcut: Shortcut, choices: [List<Layout>]) -> List<Cost> {
  proved require @are_within(shortcut.reaches, choices)
  claim result.size == choices.size

  Shortcut { sites, total, .. } = shortcut
  parallel.map(choices, layouts => Cost {
    lines: pricing.count_lines(total.counts, sites, @program.memory, layouts, @settings.geometry),
    pointer_loads: @count_cold_uses(layouts),
  })
}

fn summarize(program: Program, settings: Settings, min_reaches: [Int]) -> Shortcut {
  claim if succeeds {
    result.reaches.size == min_reaches.size
      and every at, reach in min_reaches { result.reaches[at] >= reach }
  }

  // The survey is told the same reaches that the shortcut is said to hold for.
  claim if succeeds {
    every Survey.new(told, _, _) returned _ {
      every about in told {
        program.memory.arrays.get(about.array) is some(array)
          and result.reaches.get(array.record) == about.reach
      }
    }
  }

  compiled = compiler.compile(program)
  reaches = List.filled_by(min_reaches.size, record => {
    sites = compiled.sites.filter(site => program.memory.arrays[site.array].record == record)
    size = likely_smallest_part(program.memory.records[record], sites)
    max(reach_of(size, settings.geometry.line_size), min_reaches[record])
  })

  footprints = compiled.sites.map(site => {
    reach = reaches[program.memory.arrays[site.array].record]
    Footprint(site, program.memory, reach, settings.geometry.line_size)
  })

  total = segments.summarize(
    compiled,
    settings.seed,
    Survey(footprints, settings.window, settings.geometry),
    settings.min_segment_time,
  )

  Shortcut { sites: compiled.sites, reaches, total }
}

// A survey comes before the proposals, so it has to guess. If one has a smaller part, it's redone.
fn likely_smallest_part(record: Record, sites: [Site]) -> Int {
  var site_counts = List.filled(record.fields.size, 0)
  for site in sites {
    for field in Set.of(site.uses.map(use => use.field)) { site_counts[field] += 1 }
  }

  // A main record has a pointer, and keeps the fields that every site uses.
  var main = 8, cold = 0, whole = 0
  for at, field in record.fields {
    whole += field.shape.size
    if field.is_fixed or site_counts[at] == sites.size {
      main += field.shape.size
    } else if site_counts[at] == 0 {
      cold += field.shape.size
    }
  }

  min(whole, max(min(main.round_up(8), cold), 16))
}

// Whether no two records that are out of reach can share a line, in any of these layouts.
spec fn Meter.are_within(self, reaches: [Int], choices: [List<Layout>]) -> Bool {
  every record, reach in reaches {
    every layouts in choices {
      layouts.get(record) is some(chosen)
        and @profiles.get(record) is some(profile)
        and is_within(chosen, profile, reach, @settings.geometry.line_size)
    }
  }
}

// A use touches its field's part, and for a cold field the main record too.
spec fn is_within(chosen: Layout, profile: Profile, reach: Int, line_size: Int) -> Bool {
  every field, slot in chosen.slots {
    if profile.uses.get(field) != 0 {
      is_enough_reach(reach, chosen.size(slot.part), line_size)
        and if slot.part == :cold { is_enough_reach(reach, chosen.size(:main), line_size) }
    }
  }
}

// The farthest reach of any part of a record that's used.
fn Meter.reach(self, choices: [List<Layout>], record: Size) -> Int {
  claim every layouts in choices {
    layouts.get(record) is some(chosen)
      and @profiles.get(record) is some(profile)
      and is_within(chosen, profile, result, @settings.geometry.line_size)
  }

  reaches = choices.map(
    layouts => layout_reach(layouts[record], @profiles[record], @settings.geometry.line_size)
  )
  reaches.max() else 0
}

fn layout_reach(chosen: Layout, profile: Profile, line_size: LineSize) -> Int {
  claim is_within(chosen, profile, result, line_size)

  var farthest = 0
  for field, slot in chosen.slots {
    if profile.uses[field] == 0 { continue }
    farthest = max(farthest, reach_of(chosen.size(slot.part), line_size))
    if slot.part is :cold {
      farthest = max(farthest, reach_of(chosen.size(:main), line_size))
    }
  }

  farthest
}

fn Meter.count_cold_uses(self, layouts: [Layout]) -> Int {
  var count = 0
  for record, chosen in layouts {
    for field, slot in chosen.slots {
      if slot.part is :cold { count += @profiles[record].uses[field] }
    }
  }

  count
}

fn traced_profiles(program: Program, settings: Settings, reason: Irregular) -> List<Profile> {
  var profiler = Profiler(program.memory, settings.window)
  program.trace(settings.seed, () => Notices.slow_replay(reason), batch => profiler.observe(batch))
  profiler.profiles
}

// One run of the program feeds every choice, so they all see the same trace. `new_reason` is
// none if the trace has been replayed before.
fn traced_costs(
  program: Program,
  settings: Settings,
  choices: [List<Layout>],
  new_reason: Irregular?,
) -> List<Cost> {
  claim if succeeds { result.size == choices.size }
  claim every trace: Trace {
    if succeeds and program.has_trace(settings.seed, trace.uses) {
      are_exact(program, settings, trace, choices, result)
    }
  }

  var replays = choices.map(layouts => Replay(program.memory, layouts, settings.geometry))
  var tracer = Tracer(program, settings.seed, () => announce(new_reason))
  spec var seen: List<Use> = []
  while not tracer.ready.is_empty() {
    invariant every at, each in replays {
      each.setup == setup_for(program, settings, choices[at]) and each.has_seen(seen)
    }

    invariant every trace: Trace {
      if program.has_trace(settings.seed, trace.uses) {
        seen.is_prefix_of(trace.uses) and tracer.has_left(program, trace.uses[seen.size..])
      }
    }

    spec batch = tracer.ready
    tracer.advance(
      program,
      () => announce(new_reason),
      ready => observe_in_each(edit replays, ready),
    )
    prove every each in replays { each.has_seen(seen + batch) } by {
      costs.uses_add_up(each.setup, each.setup.tally([]), seen, batch)
    }

    spec seen += batch
  }

  replays.map(each => each.cost())
}

fn announce(new_reason: Irregular?) {
  if new_reason is some(reason) { Notices.slow_replay(reason) }
}

fn observe_in_each(edit replays: [Replay], batch: [Use]) {
  claim every at, each in replays { each.has_followed((old replays)[at], batch) }

  replays.parallel_each((_, edit each) => each.observe(batch))
}
