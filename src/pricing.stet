// Works out from a summary how many lines its trace touches.
import ./cache { LineSize }
import ./excerpt { Excerpt }
import ./layout { Layout }
import ./memory { Memory }
import ./plan { Site }
import ./replay { Geometry, Replay }
import ./summary { Pattern, Summary, Visit }

type Pricer { sites: [Site], replay: Replay, cache_lines: Int }

// `layouts` has one for each of the memory's types of record.
pub fn count_lines(
  counts: Summary,
  sites: [Site],
  memory: Memory,
  layouts: [Layout],
  geometry: Geometry,
) -> Int {
  replay = Replay(memory, layouts, geometry)
  var pricer = Pricer { sites, replay, cache_lines: geometry.cache_lines }, lines = 0
  for pattern, by_phase in counts.patterns {
    record = memory.arrays[sites[pattern.counted.site].array].record
    lines += pricer.pattern_lines(pattern, by_phase, period_of(layouts[record], geometry.line_size))
  }

  for excerpt in counts.excerpts { lines += pricer.excerpt_lines(excerpt) }
  lines
}

// Records that are this far apart begin at the same place in a line.
fn period_of(layout: Layout, line_size: LineSize) -> Size {
  claim result > 0 and line_size % result == 0
  claim every size in layout.part_sizes { result * size % line_size == 0 }

  var common = Int(line_size)
  for at, size in layout.part_sizes {
    invariant common > 0 and line_size % common == 0
    invariant every done in layout.part_sizes[..at] { done % common == 0 }

    common = common.gcd(size)
  }

  line_size / common
}

fn Pricer.pattern_lines(edit self, pattern: Pattern, by_phase: [Int], period: Size) -> Int {
  // The first index that has a phase is inside the array if any occurrence was.
  lowest = -(pattern.earlier.map(visit => visit.index).min() else 0)
  var lines = 0
  for origin in lowest..lowest + period {
    var times = 0
    for phase in origin % period..by_phase.size by period { times += by_phase[phase] }
    if times > 0 {
      lines += times * @misses(pattern.earlier, pattern.counted, origin)
    }
  }

  lines
}

fn Pricer.excerpt_lines(edit self, excerpt: Excerpt) -> Int {
  if excerpt.lone_doubt is some(doubt) { return @lone_doubt_lines(excerpt, doubt) }

  @replay.empty_cache()
  var lines = 0
  excerpt.each_visit_while(@sites, (visit, is_counted) => {
    missed = @visit(visit, 0)
    if is_counted { lines += missed }
    true
  })

  lines
}

fn Pricer.lone_doubt_lines(edit self, excerpt: Excerpt, doubt: Pattern) -> Int {
  // Neighboring records seldom turn out to share a line, and then what's between doesn't matter.
  var lines = @misses([], doubt.counted, 0)
  if @misses(doubt.earlier, doubt.counted, 0) == lines { return lines }

  // Nor does the rest, once a cacheful of lines has come in since the last neighbor.
  @replay.empty_cache()
  var neighbors = doubt.earlier[..], lines_since = 0
  excerpt.each_visit_while(@sites, (visit, is_counted) => {
    missed = @visit(visit, 0)
    if is_counted { lines = missed }
    if neighbors.is_empty() {
      lines_since += missed
    } else if neighbors[0] == visit {
      neighbors = neighbors[1..]
    }

    lines_since < @cache_lines
  })

  lines
}

fn Pricer.misses(edit self, earlier: [Visit], counted: Visit, origin: Int) -> Int {
  @replay.empty_cache()
  for visit in earlier { _ = @visit(visit, origin) }
  @visit(counted, origin)
}

inline fn Pricer.visit(edit self, visit: Visit, origin: Int) -> Int {
  @replay.visit(@sites[visit.site].uses, origin + visit.index)
}
