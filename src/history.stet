// The latest visits of a trace, back to a *horizon*. Whatever the layouts, the visits since then
// have filled both the cache and the window, so nothing before it can matter again.
import hint
import ./memory { Memory }
import ./plan { Irregular, Site }
import ./summary { Excerpt, Visit }

// Two clocks bound the lines that a stretch of the trace touches in any layout. It touches no more
// lines than it takes *time*, and no fewer different ones than its *progress* has of these.
const full_line = 1 << 14

// Far more than these are left only if the trace keeps to a few records, or the cache is huge.
const max_entries = 1 << 16
const max_picks = 1 << 16

const entries_per_update = 64

// What the visits of one site do to the clocks.
pub data Footprint {
  array: Size,
  record_count: Size,
  is_scattered: Bool,
  step: Size,
  reach: Size,  // Records of the array that are farther apart than this never share a line.
  use_count: Size,
  time: Size,
  progress_per_record: Size,
  progress_per_step: Size,
}

pub fn Footprint.new(site: Site, memory: Memory, reach: Size, line_size: Size) -> Footprint {
  fields = memory.records[memory.arrays[site.array].record].fields
  pointer_lines = 1
  field_lines = site.uses.sum(use => {
    alignment = fields[use.field].shape.alignment
    (line_size - alignment + use.skip % alignment + use.size).ceil_div(line_size)
  })

  // An ascending visit is credited with up to `reach + 1` records, and those that follow it on the
  // same line with `reach` more between them.
  progress_per_record = full_line / (2 * reach + 1)
  Footprint {
    array: site.array,
    record_count: memory.arrays[site.array].count,
    is_scattered: site.is_scattered,
    step: site.step,
    reach,
    use_count: site.uses.size,
    time: pointer_lines + field_lines,
    progress_per_record,
    progress_per_step: min(site.step, reach + 1) * progress_per_record,
  }
}

// Consecutive visits by one site, and the clocks as they began. A scattered site's indexes are in
// `History.picks`.
data Entry { site: Size, first: Int, count: Int, time: Int, progress: Int, pick_count: Int }

pub type History {
  pub readonly time: Int = 0,
  pub readonly use_count: Int = 0,
  progress: Int = 0,
  progress_to_forget: Int,

  entries: List<Entry> = [],
  horizon: Size = 0,  // the first entry that matters
  pub readonly horizon_time: Int = 0,
  next_update: Size = entries_per_update,

  picks: List<Int> = [],
  picks_dropped: Int = 0,
  horizon_pick_count: Int = 0,
}

// A visit's progress is at most one line, so the same measure covers the window.
pub fn History.new(cache_lines: Size, window: Size) -> History {
  History { progress_to_forget: max(cache_lines, window) * full_line }
}

pub inline fn History.pick_count(self) -> Int { @picks_dropped + @picks.size }

// Adds ascending visits. The first is `records_ahead` of any other, or at least out of their reach.
pub inline fn History.add_run(
  edit self,
  site: Size,
  about: Footprint,
  first: Int,
  count: Int,
  records_ahead: Int,
) {
  var skipped = 0
  if (count - 1) * about.progress_per_step > @progress_to_forget {
    skipped = count - 1 - @progress_to_forget.ceil_div(about.progress_per_step)
  }

  @progress += records_ahead * about.progress_per_record
  @entries.push(Entry {
    site,
    first: first + skipped * about.step,
    count: count - skipped,
    time: @time + skipped * about.time,
    progress: @progress + skipped * about.progress_per_step,
    pick_count: @pick_count(),
  })

  @progress += (count - 1) * about.progress_per_step
  @advance(about, count)
}

// Adds scattered visits. An isolated one has no other within reach, so its lines are all new.
pub inline fn History.add_picks(
  edit self,
  site: Size,
  about: Footprint,
  indexes: [Int],
  are_isolated: Bool,
) {
  count = indexes.size
  if count == 0 { return }

  @entries.push(Entry {
    site,
    first: 0,
    count,
    time: @time,
    progress: @progress,
    pick_count: @pick_count(),
  })

  @picks.extend(indexes)
  if are_isolated { @progress += count * full_line }
  @advance(about, count)
}

inline fn History.advance(edit self, about: Footprint, count: Int) {
  @time += count * about.time
  @use_count += count * about.use_count
  if @entries.size >= @next_update { @update_horizon() }
}

// The horizon may lag, which only costs time, so it isn't moved for each visit.
pub fn History.update_horizon(edit self) {
  hint.no_inline()

  if @entries.is_empty() { return }
  @horizon += @entries[@horizon + 1..].partition_point(
    entry => @progress - entry.progress >= @progress_to_forget
  )
  @horizon_time = @entries[@horizon].time
  @horizon_pick_count = @entries[@horizon].pick_count

  left = @entries.size - @horizon
  if left > max_entries or @recent_picks().size > max_picks { fail Irregular {} }
  if @horizon > left {
    @entries.remove_range(0, @horizon)
    @picks.remove_range(0, @horizon_pick_count - @picks_dropped)
    (@horizon, @picks_dropped) = (0, @horizon_pick_count)
  }

  @next_update = @entries.size + entries_per_update
}

// How many entries and picks a search looks at.
pub fn History.size(self) -> Int { @entries.size - @horizon + @recent_picks().size }

// The indexes of the scattered visits since the horizon, to any array.
pub fn History.recent_picks(self) -> [Int] { @picks[@horizon_pick_count - @picks_dropped..] }

fn History.picks_of(self, entry: Entry) -> [Int] {
  @picks[entry.pick_count - @picks_dropped..][..entry.count]
}

// `gap` counts the uses since the visit ended.
pub data PastVisit { visit: Visit, time: Int, gap: Int }

// Returns the visits since the horizon that are within reach of a new one, the oldest first.
pub fn History.neighbors(self, sites: [Footprint], visit: Visit) -> List<PastVisit> {
  Footprint { array, reach, .. } = sites[visit.site]
  (low, high) = (visit.index - reach, visit.index + reach)
  var found = List<PastVisit>(), later_uses = 0
  for entry in reverse @entries[@horizon..] {
    about = sites[entry.site]
    later_uses += entry.count * about.use_count
    if about.array != array { continue }

    if about.is_scattered {
      for k, index in reverse @picks_of(entry) {
        if (index - visit.index).abs() <= reach {
          found.push(entry.past_visit(about, k, index, later_uses))
        }
      }
    } else {
      for k in reverse entry.count_below(low, about.step)..entry.count_below(high + 1, about.step) {
        found.push(entry.past_visit(about, k, entry.first + k * about.step, later_uses))
      }
    }
  }

  found.reverse()
  found
}

fn Entry.past_visit(
  self,
  about: Footprint,
  k: Int,
  index: Int,
  uses_since_start: Int,
) -> PastVisit {
  PastVisit {
    visit: Visit { site: @site, index },
    time: @time + k * about.time,
    gap: uses_since_start - (k + 1) * about.use_count,
  }
}

// Returns an array's lowest index, from `low` up, that was visited between the horizon and a time.
pub fn History.lowest_index(self, sites: [Footprint], array: Size, low: Int, until: Int) -> Int? {
  var lowest: Int? = none
  for entry in @entries[@horizon..] {
    if entry.time >= until { break }
    about = sites[entry.site]
    if about.array != array { continue }

    if about.is_scattered {
      for index in @picks_of(entry) {
        if index >= low { lowest = min(lowest else index, index) }
      }
    } else {
      below = entry.count_below(low, about.step)
      index = entry.first + below * about.step
      if below < entry.count { lowest = min(lowest else index, index) }
    }
  }

  lowest
}

// How many of an ascending entry's visits are to lower indexes than this.
fn Entry.count_below(self, index: Int, step: Int) -> Int {
  if index <= @first { 0 } else { min((index - @first).ceil_div(max(step, 1)), @count) }
}

// Adds the visits from a time on to an excerpt, without counting them.
pub fn History.copy_since(self, sites: [Footprint], time: Int, edit excerpt: Excerpt) {
  for entry in @entries[@entries.partition_point(each => each.time <= time) - 1..] {
    about = sites[entry.site]
    skipped = max(time - entry.time, 0) / about.time
    if about.is_scattered {
      excerpt.add(entry.site, @picks_of(entry)[skipped..], count: 1, step: 0, is_counted: false)
    } else {
      first = entry.first + skipped * about.step
      excerpt.add(entry.site, [first], entry.count - skipped, about.step, is_counted: false)
    }
  }
}
