// Counts the visits that go up through each array, a whole run of them at a time. A *streak* lasts
// until the array is visited at a lower index, or at random.
import ./allowance { Allowance }
import ./contexts { Contexts, Move, Transition, empty_state, last_visit_by, previous_visit_by }
import ./footprint { Clocks, Footprint }
import ./history { History }
import ./replay { Geometry }
import ./summary { Summary, Visit }
import ./tails { Tails }

const beyond_all = 1 << 56

data Streak {
  start_time: Int = 0,
  end_time: Int = 0,
  state: u16 = empty_state,
  last_index: Int = 0,
  use_count: Int = 0,         // the trace's, after the last visit
  ceiling: Int = beyond_all,  // No lower index has a neighbor from before the streak.
}

pub type Streaks {
  window: u16,
  by_array: List<Streak>,
  times: List<Int>,  // when each site's last two visits began
  machine: Contexts,
  tails: List<Tails>,  // by site
}

pub fn Streaks.new(sites: [Footprint], window: u16, geometry: Geometry) -> Streaks {
  Streaks {
    window,
    by_array: List.filled(sites.map(about => about.array + 1).max() else 0, Streak {}),
    times: List.filled(2 * sites.size + 1, beyond_all),
    machine: Contexts(window, geometry),
    tails: sites.map(about => Tails(about, geometry.line_size)),
  }
}

// Counts a visit and adds it to the history, unless it leaves the streak or a neighbor's lines
// might have left the cache. Returns whether it did.
pub inline fn Streaks.try_visit(edit self, site: Size, index: Int, edit past: History) -> Bool {
  edit streak = @by_array[past.sites[site].array]
  if not streak.last_index <= index < streak.ceiling { return false }

  id = @machine.find(past.sites, streak.move(site, index, 1, past, @window))
  transition = @machine.transitions[id]
  if not transition.holds(@times, past.now.time) { return false }

  @machine.count(id, index)
  streak.follow(
    transition,
    Run { site, first: index, last: index, count: 1, elapsed: transition.elapsed },
    edit @times,
    past,
  )
  past.add_run(site, index, 1, transition.elapsed)
  true
}

// Does the same for a run, all or nothing.
pub inline fn Streaks.try_scan(
  edit self,
  site: Size,
  first: Int,
  count: Int,
  edit past: History,
) -> Bool {
  Footprint { array, step, .. } = past.sites[site]
  edit streak = @by_array[array]
  last = first + (count - 1) * step
  if first < streak.last_index or last >= streak.ceiling { return false }

  edit tail = @tails[site]
  head = min(count, tail.head_size)
  id = @machine.find(past.sites, streak.move(site, first, head, past, @window))
  transition = @machine.transitions[id]
  if not transition.holds(@times, past.now.time) { return false }

  @machine.count(id, first)
  tail.add(first + head * step, last + step, count - head)
  elapsed = transition.elapsed.plus(tail.per_visit.times(count - head))
  streak.follow(transition, Run { site, first, last, count, elapsed }, edit @times, past)
  past.add_run(site, first, count, elapsed)
  true
}

// Adds a visit that's been prepared for, but that a search had to count. It makes no progress.
pub fn Streaks.add_already_counted(edit self, visit: Visit, edit past: History) {
  Visit { site, index } = visit
  about = past.sites[site]
  edit streak = @by_array[about.array]
  id = @machine.find(past.sites, streak.move(site, index, 1, past, @window))
  run = Run { site, first: index, last: index, count: 1, elapsed: about.stalled() }
  streak.follow(@machine.transitions[id], run, edit @times, past)
  past.add_stalled(visit)
}

inline fn Streak.move(
  self,
  site: Size,
  first: Int,
  count: Int,
  past: History,
  window: u16,
) -> Move {
  ahead = min(first - @last_index, past.sites[site].reach + 1)
  gap = if ahead == 0 { min(past.now.use_count - @use_count, Int(window)) } else { 0 }
  Move { state: @state, site: u16(site), ahead: u16(ahead), gap: u16(gap), count }
}

data Run { site: Size, first: Int, last: Int, count: Int, elapsed: Clocks }

inline fn Streak.follow(
  edit self,
  transition: Transition,
  run: Run,
  edit times: [Int],
  past: History,
) {
  end = past.now.plus(run.elapsed)
  (@state, @last_index) = (transition.next_state, run.last)
  (@use_count, @end_time) = (end.use_count, end.time)

  // Whether a run has a second visit is hard to predict, so this is worked out without a branch.
  visit_time = past.sites[run.site].time
  last = end.time - visit_time
  before_run = times[transition.previous]
  times[previous_visit_by(run.site)] =
    before_run + Int(run.count > 1) * (last - visit_time - before_run)
  times[last_visit_by(run.site)] = last
}

// Ends an array's streak. Returns whether all of its streaks are past the horizon.
pub inline fn Streaks.interrupt(edit self, array: Size, past: History) -> Bool {
  edit streak = @by_array[array]
  streak.last_index = beyond_all
  streak.end_time <= past.horizon_time
}

// Brings an array's streak up to date with the horizon, or starts a new one. Returns how many of
// the site's visits from this one on are below the ceiling.
pub fn Streaks.prepare(edit self, visit: Visit, past: History, edit effort: Allowance) -> Int {
  about = past.sites[visit.site]
  edit streak = @by_array[about.array]
  if visit.index < streak.last_index { streak = Streak { start_time: past.now.time } }

  streak.state = @machine.forget(streak.state, @times, past.horizon_time)
  lowest = past.lowest_index(visit, streak.start_time, edit effort)
  streak.ceiling = (lowest else beyond_all) - about.reach
  max(streak.ceiling - visit.index, 0).ceil_div(max(about.step, 1))
}

// Adds the counts to a summary, and starts them again from 0.
pub fn Streaks.move_counts(edit self, sites: [Footprint], edit total: Summary) {
  @machine.move_counts(edit total)
  for site, edit tail in @tails { tail.move_counts(site, sites[site], edit total) }
}
