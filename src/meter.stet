// Takes the measurements that advice rests on. It works from a summary of the trace if it can make
// one, and otherwise runs the program again for each measurement. The answers are the same.
import parallel
import ./affinity { Profile, Profiler, Window }
import ./cache { LineSize }
import ./compiler
import ./footprint { Footprint }
import ./layout { Layout }
import ./machine { Program }
import ./plan { Site }
import ./pricing
import ./records { Record }
import ./replay { Cost, Geometry, Replay }
import ./segments
import ./summary { Total }
import ./survey { Survey }

pub data Settings {
  window: Window,
  geometry: Geometry,
  seed: Int,
  min_segment_time: Int = 1 << 20,  // about the fewest uses that are worth giving to another core
}

// It holds for any layouts in which each type of record has no more than its reach.
data Shortcut { sites: List<Site>, reaches: List<Int>, total: Total }

pub type Meter {
  program: read Program,
  settings: Settings,
  pub readonly profiles: List<Profile>,  // one for each type of record
  shortcut: Shortcut?,
  latest: List<(List<Layout>, Cost)> = [],  // what the last call measured
}

pub fn Meter.new(program: Program, settings: Settings) -> Meter {
  shortcut = summarize(program, settings, List.filled(program.memory.records.size, 0))
  profiles = if shortcut is some(found) {
    found.total.counts.profiles(program.memory, found.sites, settings.window)
  } else {
    traced_profiles(program, settings)
  }

  Meter { program, settings, profiles, shortcut }
}

// Returns the cost of the whole trace for each choice of a layout for every type of record.
pub fn Meter.measure(edit self, choices: [List<Layout>]) -> List<Cost> {
  // One type's baseline is the winner for the type before it.
  var costs = List<Cost>()
  for layouts in choices {
    (_, cost) = @latest.first_where(each => each.0 == layouts) else break
    costs.push(cost)
  }

  if costs.size < choices.size { costs.append(@measure_afresh(choices[costs.size..])) }
  @latest = List.filled_by(costs.size, at => (choices[at], costs[at]))
  costs
}

fn Meter.measure_afresh(edit self, choices: [List<Layout>]) -> List<Cost> {
  if @shortcut is some(found) {
    needed = List.filled_by(found.reaches.size, at => max(found.reaches[at], @reach(choices, at)))
    if needed != found.reaches { @shortcut = summarize(@program, @settings, needed) }
  }

  some(Shortcut { sites, total, .. }) =
    @shortcut else return traced_costs(@program, @settings, choices)
  parallel.map(choices, layouts => Cost {
    lines: pricing.count_lines(total.counts, sites, @program.memory, layouts, @settings.geometry),
    pointer_loads: @count_cold_uses(layouts),
  })
}

fn summarize(program: Program, settings: Settings, min_reaches: [Int]) -> Shortcut? {
  compiled = try compiler.compile(program)
  reaches = List.filled_by(min_reaches.size, record => {
    sites = compiled.sites.filter(site => program.memory.arrays[site.array].record == record)
    size = likely_smallest_part(program.memory.records[record], sites)
    max(reach_of(size, settings.geometry.line_size), min_reaches[record])
  })

  footprints = compiled.sites.map(site => {
    reach = reaches[program.memory.arrays[site.array].record]
    Footprint(site, program.memory, reach, settings.geometry.line_size)
  })

  total = segments.summarize(
    compiled,
    settings.seed,
    Survey(footprints, settings.window, settings.geometry),
    settings.min_segment_time,
  ) catch _ {
    return none
  }

  Shortcut { sites: compiled.sites, reaches, total }
}

// How far apart two records of this size can be, and still share a line.
fn reach_of(size: Int, line_size: LineSize) -> Int { (line_size - 2) / size + 1 }

// A survey comes before the proposals, so it has to guess. If one has a smaller part, it's redone.
fn likely_smallest_part(record: Record, sites: [Site]) -> Int {
  var site_counts = List.filled(record.fields.size, 0)
  for site in sites {
    for field in Set.of(site.uses.map(use => use.field)) { site_counts[field] += 1 }
  }

  // A main record has a pointer, and keeps the fields that every site uses.
  var main = 8, cold = 0, whole = 0
  for at, field in record.fields {
    whole += field.shape.size
    if field.is_fixed or site_counts[at] == sites.size {
      main += field.shape.size
    } else if site_counts[at] == 0 {
      cold += field.shape.size
    }
  }

  min(whole, max(min(main.round_up(8), cold), 16))
}

// The farthest reach of any part of a record that's used.
fn Meter.reach(self, choices: [List<Layout>], record: Size) -> Int {
  var farthest = 0
  for layouts in choices {
    Layout { slots, main_size, cold_size, .. } = layouts[record]
    for field, slot in slots {
      if @profiles[record].uses[field] == 0 { continue }
      size = if slot.part is :cold { min(cold_size, main_size) } else { main_size }
      farthest = max(farthest, reach_of(size, @settings.geometry.line_size))
    }
  }

  farthest
}

fn Meter.count_cold_uses(self, layouts: [Layout]) -> Int {
  var count = 0
  for record, chosen in layouts {
    for field, slot in chosen.slots {
      if slot.part is :cold { count += @profiles[record].uses[field] }
    }
  }

  count
}

fn traced_profiles(program: Program, settings: Settings) -> List<Profile> {
  var profiler = Profiler(program.memory, settings.window)
  program.trace(settings.seed, batch => profiler.observe(batch))
  profiler.profiles
}

// One run of the program feeds every choice, so they all see the same trace.
fn traced_costs(program: Program, settings: Settings, choices: [List<Layout>]) -> List<Cost> {
  var replays = choices.map(layouts => Replay(program.memory, layouts, settings.geometry))
  program.trace(
    settings.seed,
    batch => replays.parallel_each((_, edit each) => each.observe(batch)),
  )
  replays.map(each => each.cost())
}
