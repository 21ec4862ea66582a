// The fast way to take each measurement: run the program once, and work from a summary of its
// trace.
import parallel
import ./affinity { Profile, Window }
import ./compiler
import ./footprint { Footprint }
import ./layout { Layout }
import ./machine { Program }
import ./memory { Memory }
import ./plan { Site }
import ./pricing
import ./reaches
import ./replay { Cost, Geometry }
import ./segments
import ./settings { Settings }
import ./summary { Total }
import ./survey { Survey }

// It holds for any layouts in which each type of record has no more than its reach.
pub type Shortcut { sites: List<Site>, pub readonly reaches: List<Int>, pub readonly total: Total }

// Fails with the reason if the trace has to be replayed instead.
pub fn Shortcut.new(program: Program, settings: Settings, min_reaches: [Int]) -> Shortcut {
  claim if succeeds {
    result.reaches.size == min_reaches.size
      and every at, reach in min_reaches { result.reaches[at] >= reach }
  }

  // The survey is told the same reaches that the shortcut is said to hold for.
  claim if succeeds {
    every Survey.new(told, _, _) returned _ {
      every about in told {
        program.memory.arrays.get(about.array) is some(array)
          and result.reaches.get(array.record) == about.reach
      }
    }
  }

  compiled = compiler.compile(program)
  allowed = List.filled_by(min_reaches.size, record => {
    sites = compiled.sites.filter(site => program.memory.arrays[site.array].record == record)
    likely = reaches.guess(program.memory.records[record], sites, settings.geometry.line_size)
    max(likely, min_reaches[record])
  })

  footprints = compiled.sites.map(site => {
    reach = allowed[program.memory.arrays[site.array].record]
    Footprint(site, program.memory, reach, settings.geometry.line_size)
  })

  total = segments.summarize(
    compiled,
    settings.seed,
    Survey(footprints, settings.window, settings.geometry),
    settings.min_segment_time,
  )

  Shortcut { sites: compiled.sites, reaches: allowed, total }
}

// Returns one for each type of record.
pub fn Shortcut.profiles(self, memory: Memory, window: Window) -> List<Profile> {
  @total.counts.profiles(memory, @sites, window)
}

// Returns the cost of the whole trace for each choice of a layout for every type of record.
pub fn Shortcut.costs(
  self,
  memory: Memory,
  geometry: Geometry,
  profiles: [Profile],
  choices: [List<Layout>],
) -> List<Cost> {
  proved require reaches.are_within(choices, profiles, @reaches, geometry.line_size)
  claim result.size == choices.size

  parallel.map(choices, layouts => Cost {
    lines: pricing.count_lines(@total.counts, @sites, memory, layouts, geometry),
    pointer_loads: count_cold_uses(layouts, profiles),
  })
}

fn count_cold_uses(layouts: [Layout], profiles: [Profile]) -> Int {
  var count = 0
  for record, chosen in layouts {
    for field, slot in chosen.slots {
      if slot.part is :cold { count += profiles[record].uses[field] }
    }
  }

  count
}
