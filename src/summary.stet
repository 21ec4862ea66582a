// A trace, boiled down to what its counts depend on. It doesn't depend on any layout.
import ./affinity { Profile, Window }
import ./excerpt { Excerpt }
import ./memory { Memory }
import ./plan { Site }

pub data Visit { site: Size, index: Int }

// A visit, and the earlier ones to its array that may have brought its lines into the cache.
pub data Pattern { earlier: List<Visit>, counted: Visit }

// Two sites visited the same record, with `gap` other uses between them.
pub data Meeting { earlier: Size, later: Size, gap: Size }

// Every visit in the trace is counted in just one pattern or excerpt.
pub data Summary {
  // A pattern's indexes are relative to its counted visit's. Where its lines begin depends on
  // that index modulo the line size, which is its *phase*, so it has a count for each phase.
  patterns: Map<Pattern, List<Int>> = Map(),
  excerpts: List<Excerpt> = [],
  visits: Map<Size, Int> = Map(),  // by site
  meetings: Map<Meeting, Int> = Map(),

  // These add up to how much more memory and effort the rest of the trace may take.
  use_count: Int = 0,
  unspent_effort: Int = 0,
}

// Excerpts may take more memory for a longer trace, since they save more time.
const free_excerpt_bytes = 8 << 20
const uses_per_excerpt_byte = 32
const max_excerpt_bytes = 1 << 30

pub fn excerpt_allowance(use_count: Int) -> Int {
  min(free_excerpt_bytes + use_count / uses_per_excerpt_byte, max_excerpt_bytes)
}

// The summaries of a trace's parts, added up. There's no other way to join them.
pub type Total { pub readonly counts: Summary = Summary {}, excerpt_bytes: Int = 0 }
  claim @excerpt_bytes == @counts.excerpts.sum(each => each.size_in_bytes())

  // This is the limit that README.md gives.
  claim @excerpt_bytes <= min((8 << 20) + @counts.use_count / 32, 1 << 30)

pub fn Total.new() -> Total { Total {} }

// Returns false, and adds nothing, if the part's excerpts don't fit.
pub fn Total.try_add(edit self, take part: Summary) -> Bool {
  claim result or identical(self, old self)

  bytes = @excerpt_bytes + part.excerpts.sum(each => each.size_in_bytes())
  if bytes > excerpt_allowance(@counts.use_count + part.use_count) { return false }

  @counts.add(part)
  @excerpt_bytes = bytes
  true
}

fn Summary.add(edit self, take other: Summary) {
  for pattern, counts in other.patterns { @add_by_phase(pattern, counts) }
  for site, times in other.visits { @visits.get_or_insert(site, 0) += times }
  for meeting, times in other.meetings { @meetings.get_or_insert(meeting, 0) += times }
  @use_count += other.use_count
  @unspent_effort += other.unspent_effort
  @excerpts.append(take other.excerpts)
}

fn Summary.add_by_phase(edit self, pattern: Pattern, counts: [Int]) {
  edit totals = @patterns.get_or_insert_by(pattern, () => List.filled(counts.size, 0))
  for phase, count in counts { totals[phase] += count }
}

pub fn Summary.add_pattern(edit self, pattern: Pattern, counts: [Int]) {
  if counts.all(count => count == 0) { return }

  @add_by_phase(pattern, counts)
  @visits.get_or_insert(pattern.counted.site, 0) += counts.sum()
}

// Returns one for each type of record.
pub fn Summary.profiles(self, memory: Memory, sites: [Site], window: Window) -> List<Profile> {
  var profiles = memory.records.map(record => Profile(record.fields.size))
  for number, times in @visits {
    site = sites[number]
    edit profile = profiles[memory.arrays[site.array].record]
    for at, use in site.uses {
      profile.add_uses(use.field, times)
      profile.add_pairs(use.field, site.uses[..at].last_items(min(window, at)), times)
    }
  }

  for meeting, times in @meetings {
    (earlier, later) = (sites[meeting.earlier], sites[meeting.later])
    edit profile = profiles[memory.arrays[later.array].record]
    for at, use in later.uses.first_items(window - meeting.gap) {
      profile.add_pairs(use.field, earlier.uses.last_items(window - meeting.gap - at), times)
    }
  }

  profiles
}
