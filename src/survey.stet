// Summarizes a trace, without knowing how its records will be laid out.
//
// A line is in the cache only if a *neighbor* touched it: a visit since the horizon to a record
// within reach. With no neighbors, or only very recent ones, a visit's cost depends on nothing
// else, and it's counted as a pattern. Otherwise it's *in doubt*, and goes in an excerpt.
import masks
import ./affinity { Window }
import ./allowance { Allowance }
import ./excerpt { Excerpt }
import ./footprint { Footprint }
import ./history { History, PastVisit }
import ./irregular { Irregular, max_scattered_arrays, max_window }
import ./replay { Geometry }
import ./runner { Visitor }
import ./sieve { Sieve, has_near }
import ./streaks { Streaks }
import ./summary { Meeting, Pattern, Summary, Visit, excerpt_allowance }

// A survey keeps a count for each site and phase.
const max_site_phases = 1 << 17

pub type Survey {
  window: Window,
  geometry: Geometry,
  history: History,
  streaks: Streaks,
  sieves: List<Sieve>,  // by array
  allowance: Allowance = Allowance(),

  isolated: List<List<Int>>,  // the visits that had no neighbors, by site and phase
  found: Summary = Summary {},
  uses_summarized: Int = 0,
  excerpt_bytes: Int = 0,  // the memory that the excerpts in `found` take
  excerpt_start: Int = 0,  // the times that the last excerpt covers
  excerpt_end: Int = 0,
}

pub fn Survey.new(sites: [Footprint], window: Window, geometry: Geometry) -> Survey {
  if window > max_window { fail Irregular.long_window }
  if sites.size > max_site_phases / geometry.line_size { fail Irregular.many_sites }

  scattered = Map.of(sites.filter(each => each.is_scattered), each => (each.array, each))
  if scattered.size > max_scattered_arrays { fail Irregular.many_scattered_arrays }

  var sieves = List<Sieve>()
  for array, about in scattered {
    sieves.grow_to(array + 1, Sieve(0, 0))
    sieves[array] = Sieve(about.record_count, about.reach)
  }

  Survey {
    window,
    geometry,
    history: History(sites, geometry.cache_lines, window),
    streaks: Streaks(sites, u16(window), geometry),
    sieves,
    isolated: List.filled(sites.size, List.filled(geometry.line_size, 0)),
  }
}

pub fn Survey.time(self) -> Int { @history.now.time }

// Whether nothing from before a time can matter again.
pub fn Survey.has_forgotten(edit self, time: Int) -> Bool {
  @history.update_horizon()
  @history.horizon_time > time
}

pub Survey is Visitor {
  inline fn visit(edit self, site: Size, index: Int) {
    if not @streaks.try_visit(site, index, edit @history) { @scan_with_care(site, index, 1) }
  }

  inline fn scan(edit self, site: Size, first: Int, count: Int) {
    if not @streaks.try_scan(site, first, count, edit @history) {
      @scan_with_care(site, first, count)
    }
  }

  inline fn scatter(edit self, site: Size, indexes: [Int]) {
    about = @history.sites[site]
    stamp = u16.wrap(@history.pick_count() + indexes.size)
    max_age = @history.recent_picks().size + indexes.size
    suspects = @sieves[about.array].add(indexes, stamp, max_age, edit @isolated[site])

    is_only_scattered = @streaks.interrupt(about.array, @history)
    if is_only_scattered and (suspects == 0 or not @has_neighbors(indexes, suspects, about.reach)) {
      @history.add_picks(site, indexes, about.isolated(indexes.size))
    } else {
      @scatter_with_care(site, indexes)
    }
  }
}

fn Survey.scan_with_care(edit self, site: Size, first: Int, count: Int) {
  var done = 0
  while done < count {
    done += @add_some(Visit { site, index: first + done * @history.sites[site].step }, count - done)
  }
}

// Adds as much of the start of a run as can be added at once, and returns how many visits that is.
fn Survey.add_some(edit self, first: Visit, count: Int) -> Int {
  @begin_search()
  size = min(count, @streaks.prepare(first, @history, edit @allowance))
  if size > 1 and @streaks.try_scan(first.site, first.index, size, edit @history) { return size }

  if not @streaks.try_visit(first.site, first.index, edit @history) {
    _ = @count_by_search(first)
    @streaks.add_already_counted(first, edit @history)
  }

  1
}

fn Survey.has_neighbors(edit self, indexes: [Int], take suspects: u64, reach: Size) -> Bool {
  while suspects != 0 {
    @allowance.charge_picks(@history.recent_picks().size, @history.now)
    at = masks.first_set_bit(suspects)
    for earlier in [@history.recent_picks(), indexes[..at]] {
      if has_near(earlier, indexes[at], reach) { return true }
    }

    suspects = masks.clear_first_set_bit(suspects)
  }

  false
}

// The picks have been counted as isolated, which some may not be.
fn Survey.scatter_with_care(edit self, site: Size, indexes: [Int]) {
  about = @history.sites[site]
  for index in indexes {
    var elapsed = about.isolated(1)
    if not @streaks.interrupt(about.array, @history)
        or has_near(@history.recent_picks(), index, about.reach) {
      @isolated[site][index % @geometry.line_size] -= 1
      @allowance.charge_picks(@history.recent_picks().size, @history.now)
      @begin_search()
      if not @count_by_search(Visit { site, index }) { elapsed = about.stalled() }
    }

    @history.add_picks(site, [index], elapsed)
  }
}

fn Survey.begin_search(edit self) {
  @history.update_horizon()
  @allowance.charge_search(@history.now)
}

// Carries on from a trace that other surveys have summarized, with the effort that they left.
pub fn Survey.take_over(edit self, so_far: Summary) {
  @allowance.take_over(so_far.unspent_effort, @history.now)
}

// Counts a visit, in an excerpt if it has any neighbors. Returns true if it has none.
fn Survey.count_by_search(edit self, visit: Visit) -> Bool {
  neighbors = @history.neighbors(visit, edit @allowance)
  if neighbors.is_empty() {
    @isolated[visit.site][visit.index % @geometry.line_size] += 1
    return true
  }

  @found.visits.increment(visit.site)
  for past in neighbors {
    if past.visit.index == visit.index and past.gap < @window {
      @found.meetings.increment(Meeting {
        earlier: past.visit.site,
        later: visit.site,
        gap: past.gap,
      })
    }
  }

  @add_to_excerpt(visit, neighbors)
  false
}

fn Survey.add_to_excerpt(edit self, visit: Visit, neighbors: [PastVisit]) {
  about = @history.sites[visit.site]
  since = neighbors[0].time
  var lone_doubt: Pattern? = none
  if @found.excerpts.is_empty() or not @excerpt_start <= since <= @excerpt_end {
    @found.excerpts.push(Excerpt())
    @excerpt_bytes += Excerpt().size_in_bytes()
    (@excerpt_start, @excerpt_end) = (since, since)
    lone_doubt = Pattern { earlier: neighbors.map(past => past.visit), counted: visit }
  }

  @allowance.charge_excerpt(neighbors.size, @history.now.time - @excerpt_end, @history.now)
  edit excerpt = @found.excerpts[@found.excerpts.size - 1]
  size_before = excerpt.size_in_bytes()
  excerpt.lone_doubt = lone_doubt
  @history.copy_since(@excerpt_end, edit excerpt)
  if about.is_scattered {
    excerpt.add_picks(visit.site, [visit.index], is_counted: true)
  } else {
    excerpt.add_run(visit, about.array, count: 1, is_counted: true)
  }

  // Most excerpts are never added to again.
  if excerpt.lone_doubt is not none { excerpt.shrink() }
  @excerpt_end = @history.now.time + about.time
  @excerpt_bytes += excerpt.size_in_bytes() - size_before
  if @excerpt_bytes > excerpt_allowance(@history.now.use_count - @uses_summarized) {
    fail Irregular.many_excerpts
  }
}

// Returns a summary of the visits since the last call.
pub fn Survey.take_summary(edit self) -> Summary {
  var taken = replace(edit @found, Summary {})
  taken.use_count = @history.now.use_count - @uses_summarized
  taken.unspent_effort = @allowance.report(@history.now)
  (@uses_summarized, @excerpt_bytes) = (@history.now.use_count, 0)
  @streaks.move_counts(@history.sites, edit taken)
  for site, edit counts in @isolated {
    taken.add_pattern(Pattern { earlier: [], counted: Visit { site, index: 0 } }, counts)
    counts.fill(0)
  }

  taken
}
