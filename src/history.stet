// The latest visits of a trace, back to a *horizon*. Whatever the layouts, the visits since then
// have filled both the cache and the window, so nothing before it can matter again.
import ./allowance { Allowance }
import ./excerpt { Excerpt }
import ./footprint { Clocks, Footprint, full_line }
import ./irregular { Irregular }
import ./summary { Visit }

// Far more than these are left only if the trace keeps to a few records, or the cache is huge.
const max_entries = 1 << 16
const max_picks = 1 << 16

const entries_per_update = 64

// Consecutive visits by one site, and the clocks as they began. A scattered site's indexes are in
// `History.picks`.
data Entry { site: Size, first: Int, count: Int, time: Int, progress: Int, pick_count: Int }

pub type History {
  pub readonly sites: List<Footprint>,
  pub readonly now: Clocks = Clocks {},
  window: Size,
  progress_to_forget: Int,

  entries: List<Entry> = [],
  horizon: Size = 0,  // the first entry that matters
  pub readonly horizon_time: Int = 0,
  next_update: Size = entries_per_update,

  picks: List<Int> = [],
  picks_dropped: Int = 0,
  horizon_pick_count: Int = 0,
}

// A visit's progress is at most one line, so the same measure covers the window.
pub fn History.new(take sites: List<Footprint>, cache_lines: Size, window: Size) -> History {
  History { sites, window, progress_to_forget: max(cache_lines, window) * full_line }
}

pub inline fn History.pick_count(self) -> Int { @picks_dropped + @picks.size }

pub inline fn History.add_run(edit self, site: Size, first: Int, count: Int, elapsed: Clocks) {
  @add_entry(site, first, count, elapsed)
  if @entries.size >= @next_update { @update_horizon() }
}

// Adds a visit that makes no progress. A scan's are kept as one entry, so that a loop over a small
// table, which the horizon never passes, takes just one for each pass.
pub fn History.add_stalled(edit self, visit: Visit) {
  about = @sites[visit.site]
  if @entries.size - @horizon > 1
      and edit @entries.last() is some(last)
      and last.site == visit.site
      and last.progress == @now.progress
      and about.step > 0
      and visit.index == last.first + last.count * about.step {
    last.count += 1
    @now = @now.plus(about.stalled())
  } else {
    @add_run(visit.site, visit.index, 1, about.stalled())
  }
}

pub inline fn History.add_picks(edit self, site: Size, indexes: [Int], elapsed: Clocks) {
  @add_entry(site, 0, indexes.size, elapsed)
  @picks.extend(indexes)
  if @entries.size >= @next_update { @update_horizon() }
}

inline fn History.add_entry(edit self, site: Size, first: Int, count: Int, elapsed: Clocks) {
  Clocks { time, progress, .. } = replace(edit @now, @now.plus(elapsed))
  @entries.push(Entry { site, first, count, time, progress, pick_count: @pick_count() })
}

// The horizon may lag, which only costs time, so it isn't moved for each visit.
pub fn History.update_horizon(edit self) {
  if @entries.is_empty() { return }
  @horizon += @entries[@horizon + 1..].partition_point(
    entry => @now.progress - entry.progress >= @progress_to_forget
  )
  @trim_first_run()
  @horizon_time = @entries[@horizon].time
  @horizon_pick_count = @entries[@horizon].pick_count

  left = @entries.size - @horizon
  if left > max_entries or @recent_picks().size > max_picks { fail Irregular.long_history }
  if @horizon > left {
    @entries.remove_range(0, @horizon)
    @picks.remove_range(0, @horizon_pick_count - @picks_dropped)
    (@horizon, @picks_dropped) = (0, @horizon_pick_count)
  }

  @next_update = @entries.size + entries_per_update
}

// The horizon may fall inside a long run.
fn History.trim_first_run(edit self) {
  later_progress = @now.progress - (@entries.get(@horizon + 1)?.progress else @now.progress)
  edit entry = @entries[@horizon]
  about = @sites[entry.site]
  if about.step == 0 { return }

  needed = (@progress_to_forget - later_progress).ceil_div(about.ascent(about.step).progress)
  dropped = max(entry.count - needed, 0)
  entry.first += dropped * about.step
  entry.count -= dropped
  entry.time += dropped * about.time
}

// The indexes of the scattered visits since the horizon, to any array.
pub fn History.recent_picks(self) -> [Int] { @picks[@horizon_pick_count - @picks_dropped..] }

fn History.picks_of(self, entry: Entry) -> [Int] {
  @picks[entry.pick_count - @picks_dropped..][..entry.count]
}

// `gap` counts the uses since the visit ended.
pub data PastVisit { visit: Visit, time: Int, gap: Int }

// Returns the visits since the horizon that are within reach of a new one, the oldest first. It
// leaves out any that can't matter.
pub fn History.neighbors(self, visit: Visit, edit effort: Allowance) -> List<PastVisit> {
  Footprint { array, reach, .. } = @sites[visit.site]
  (low, high) = (visit.index - reach, visit.index + reach)
  var found = List<PastVisit>(), later_uses = 0
  for entry in reverse @entries[@horizon..] {
    about = @sites[entry.site]
    later_uses += entry.count * about.use_count
    if about.array != array {
      effort.charge_passing_entry()
      continue
    }

    effort.charge_reading_entry(entry.picks_held(about))
    if about.is_scattered {
      for k, index in reverse @picks_of(entry) {
        if (index - visit.index).abs() <= reach {
          found.push(entry.past_visit(about, k, index, later_uses))
          if @hides_earlier(found[found.size - 1], visit) { return found.reversed() }
        }
      }
    } else if entry.first <= high and entry.last(about.step) >= low {
      for k in reverse entry.count_below(low, about.step)..entry.count_below(high + 1, about.step) {
        found.push(entry.past_visit(about, k, entry.first + k * about.step, later_uses))
        if @hides_earlier(found[found.size - 1], visit) { return found.reversed() }
      }
    }
  }

  found.reversed()
}

// The very same visit touched all of a new one's lines, so what came before it matters only if it's
// in the window. That keeps each pass over a small table from searching all of the earlier ones.
fn History.hides_earlier(self, past: PastVisit, visit: Visit) -> Bool {
  past.visit == visit and past.gap >= @window
}

fn Entry.past_visit(
  self,
  about: Footprint,
  k: Int,
  index: Int,
  uses_since_start: Int,
) -> PastVisit {
  PastVisit {
    visit: Visit { site: @site, index },
    time: @time + k * about.time,
    gap: uses_since_start - (k + 1) * about.use_count,
  }
}

// Returns the lowest index of a visit's array, from its reach below it up, that was visited between
// the horizon and a time. It may stop at any that's within reach, since that leaves no room for a
// streak.
pub fn History.lowest_index(self, visit: Visit, until: Int, edit effort: Allowance) -> Int? {
  Footprint { array, reach, .. } = @sites[visit.site]
  low = visit.index - reach
  recent = @entries[@horizon..]
  var lowest: Int? = none
  for entry in reverse recent[..recent.partition_point(each => each.time < until)] {
    about = @sites[entry.site]
    if about.array != array {
      effort.charge_passing_entry()
      continue
    }

    effort.charge_reading_entry(entry.picks_held(about))
    if about.is_scattered {
      for index in @picks_of(entry) {
        if index >= low { lowest = min(lowest else index, index) }
      }
    } else if entry.last(about.step) >= low {
      index = entry.first + entry.count_below(low, about.step) * about.step
      lowest = min(lowest else index, index)
    }

    if lowest is some(near) and near <= visit.index + reach { break }
  }

  lowest
}

inline fn Entry.picks_held(self, about: Footprint) -> Int {
  if about.is_scattered { @count } else { 0 }
}

// Most entries can be ruled out by this, which is much quicker than counting their visits.
inline fn Entry.last(self, step: Int) -> Int { @first + (@count - 1) * step }

// How many of an ascending entry's visits are to lower indexes than this.
fn Entry.count_below(self, index: Int, step: Int) -> Int {
  claim if step > 0 or @count == 1 {
    every k in 0..@count { (k < result) == (@first + k * max(step, 0) < index) }
  }

  if index <= @first { 0 } else { min((index - @first).ceil_div(max(step, 1)), @count) }
}

// Adds the visits from a time on to an excerpt, without counting them.
pub fn History.copy_since(self, time: Int, edit excerpt: Excerpt) {
  for entry in @entries[@entries.partition_point(each => each.time <= time) - 1..] {
    about = @sites[entry.site]
    skipped = max(time - entry.time, 0) / about.time
    if about.is_scattered {
      excerpt.add_picks(entry.site, @picks_of(entry)[skipped..])
    } else {
      first = Visit { site: entry.site, index: entry.first + skipped * about.step }
      excerpt.add_run(first, about.array, entry.count - skipped)
    }
  }
}
