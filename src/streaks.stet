// Counts the visits that go up through each array, a whole run of them at a time. A *streak* lasts
// until the array is visited at a lower index, or at random.
import ./contexts { Contexts, Move, Transition, empty_state, last_visit_by, previous_visit_by }
import ./history { Footprint, History }
import ./replay { Geometry }
import ./summary { Pattern, Summary, Visit }

const beyond_all = 1 << 56

data Streak {
  start_time: Int = 0,
  end_time: Int = 0,
  state: Int = empty_state,
  last_index: Int = 0,
  use_count: Int = 0,         // the trace's, after the last visit
  ceiling: Int = beyond_all,  // No lower index has a neighbor from before the streak.
}

// A run's *head* ends with the first visit that's out of reach of its start. Each visit in the
// rest, its *tail*, has the same pattern, so only the phases at the tail's ends are counted.
data Tails {
  head_size: Int,
  starts_less_ends: List<Int>,
  visits: List<Int>,  // by the phase that their tail starts at
}

pub type Streaks {
  geometry: Geometry,
  window: Size,
  by_array: List<Streak>,
  machine: Contexts,
  times: List<Int>,  // when each site's last two visits began
  tails: List<Tails>,
}

pub fn Streaks.new(sites: [Footprint], window: Size, geometry: Geometry) -> Streaks {
  zeros = List.filled(geometry.line_size, 0)
  Streaks {
    geometry,
    window,
    by_array: List.filled(sites.map(about => about.array + 1).max() else 0, Streak {}),
    machine: Contexts(window, geometry.line_size),
    times: List.filled(2 * sites.size + 1, beyond_all),
    tails: sites.map(about => Tails {
      head_size: about.reach / max(about.step, 1) + 2,
      starts_less_ends: zeros,
      visits: zeros,
    }),
  }
}

// Counts a run and adds it to the history, unless it leaves the streak or a neighbor's lines might
// have left the cache. Returns whether it did.
pub inline fn Streaks.try_add(
  edit self,
  sites: [Footprint],
  site: Size,
  first: Int,
  count: Int,
  edit past: History,
) -> Bool {
  about = sites[site]
  streak = @by_array[about.array]
  if first < streak.last_index or first + (count - 1) * about.step >= streak.ceiling {
    return false
  }

  head = min(count, @tails[site].head_size)
  move = @move(site, about, first, head, past)
  transition = @machine.find(sites, move)
  age = max(past.time - @times[transition.oldest], 0)
  if age + head * about.time > @geometry.cache_lines { return false }

  @machine.count(transition, first)
  if about.step > 0 {
    @count_tail(site, first + head * about.step, first + count * about.step, count - head)
  }

  past.add_run(site, about, first, count, move.ahead)
  @advance(about, move, transition, first, count, past)
  true
}

// Adds a visit that's been counted some other way, and has been prepared for.
pub fn Streaks.add_uncounted(edit self, sites: [Footprint], visit: Visit, edit past: History) {
  about = sites[visit.site]
  move = @move(visit.site, about, visit.index, 1, past)
  past.add_run(visit.site, about, visit.index, 1, records_ahead: 0)
  @advance(about, move, @machine.find(sites, move), visit.index, 1, past)
}

inline fn Streaks.move(
  self,
  site: Size,
  about: Footprint,
  first: Int,
  count: Int,
  past: History,
) -> Move {
  streak = @by_array[about.array]
  Move {
    state: streak.state,
    site,
    ahead: min(first - streak.last_index, about.reach + 1),
    gap: min(past.use_count - streak.use_count, @window),
    count,
  }
}

// The history already has the run.
inline fn Streaks.advance(
  edit self,
  about: Footprint,
  move: Move,
  transition: Transition,
  first: Int,
  count: Int,
  past: History,
) {
  edit streak = @by_array[about.array]
  streak.state = transition.next_state
  streak.last_index = first + (count - 1) * about.step
  streak.use_count = past.use_count
  streak.end_time = past.time

  before_run = @times[transition.previous]
  @times[previous_visit_by(move.site)] = if count > 1 {
    past.time - 2 * about.time
  } else {
    before_run
  }

  @times[last_visit_by(move.site)] = past.time - about.time
}

inline fn Streaks.count_tail(edit self, site: Size, start: Int, end: Int, count: Int) {
  mask = @geometry.line_size - 1
  edit tails = @tails[site]
  tails.starts_less_ends[start & mask] += 1
  tails.starts_less_ends[end & mask] -= 1
  tails.visits[start & mask] += count
}

// Ends an array's streak. Returns whether all of its streaks are past the horizon.
pub inline fn Streaks.interrupt(edit self, array: Size, past: History) -> Bool {
  edit streak = @by_array[array]
  streak.last_index = beyond_all
  streak.end_time <= past.horizon_time
}

// Brings an array's streak up to date with the horizon, or starts a new one. Returns how many of
// the site's visits from this one on are below the ceiling.
pub fn Streaks.prepare(edit self, sites: [Footprint], visit: Visit, past: History) -> Int {
  about = sites[visit.site]
  edit streak = @by_array[about.array]
  if visit.index < streak.last_index { streak = Streak { start_time: past.time } }

  streak.state = @machine.forget(streak.state, @times, past.horizon_time)
  lowest = past.lowest_index(sites, about.array, visit.index - about.reach, streak.start_time)
  streak.ceiling = (lowest else beyond_all) - about.reach
  max(streak.ceiling - visit.index, 0).ceil_div(max(about.step, 1))
}

// Adds the counts to a summary, and starts them again from 0.
pub fn Streaks.move_counts(edit self, sites: [Footprint], edit total: Summary) {
  @machine.move_counts(edit total)
  for site, edit tails in @tails {
    Footprint { step, reach, .. } = sites[site]
    if step == 0 { continue }

    earlier: List<Visit> = if step <= reach { [Visit { site, index: -step }] } else { [] }
    total.add_pattern(
      Pattern { earlier, counted: [Visit { site, index: 0 }] },
      tails.by_phase(step),
    )
    tails.starts_less_ends.fill(0)
    tails.visits.fill(0)
  }
}

// A step goes around a cycle of phases. The ends give the differences between the counts in a
// cycle, and the number of visits gives their total.
fn Tails.by_phase(self, step: Size) -> List<Int> {
  phase_count = @visits.size
  cycle_count = phase_count.gcd(step)
  var counts = List.filled(phase_count, 0)
  for start in 0..cycle_count {
    cycle = List.filled_by(phase_count / cycle_count, k => (start + k * step) % phase_count)
    var running = 0, uncounted = 0
    for phase in cycle {
      running += @starts_less_ends[phase]
      counts[phase] = running
      uncounted += @visits[phase] - running
    }

    for phase in cycle { counts[phase] += uncounted / cycle.size }
  }

  counts
}
