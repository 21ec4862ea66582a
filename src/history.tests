import sim

type Small = Int where 0 <= it <= 12
type Kind = single | scan | picks | elsewhere

// Some visits by the site that's numbered as its kind is.
data Group { kind: Kind, first: Small, extra: Small, is_stalled: Bool }

// The plain version keeps every visit, with the clocks as it began.
data Kept { visit: Visit, began: Clocks }

fn footprint_for(kind: Kind) -> Footprint {
  Footprint {
    array: Int(kind is :elsewhere),
    record_count: 99,
    is_scattered: kind is :picks,
    step: if kind is :scan | :elsewhere { 2 } else { 0 },
    reach: 3,
    use_count: 1 + Int(kind),
    time: 2 + Int(kind),
  }
}

fn add_to_both(group: Group, edit past: History, edit all: List<Kept>) {
  (site, about) = (Int(group.kind), footprint_for(group.kind))
  count = if group.kind is :single { 1 } else { 1 + group.extra }
  indexes = List.filled_by(count, k => if about.is_scattered {
    (group.first + 7 * k) % 30
  } else {
    group.first + k * about.step
  })

  records = if group.is_stalled { 0 } else { about.step }
  per_visit = if about.is_scattered { about.isolated(1) } else { about.ascent(records) }
  for k, index in indexes {
    all.push(Kept { visit: Visit { site, index }, began: past.now.plus(per_visit.times(k)) })
  }

  if about.is_scattered {
    past.add_picks(site, indexes, per_visit.times(count))
  } else if group.is_stalled {
    for index in indexes { past.add_stalled(Visit { site, index }) }
  } else {
    past.add_run(site, group.first, count, per_visit.times(count))
  }
}

test "a history agrees with a plain list, and forgets only what's a cacheful ago" (
  groups: List<Group>,
  extra: Small,
) {
  cache_lines = 1 + extra
  var past = History(Kind.all.map(kind => footprint_for(kind)), cache_lines, window: 1)
  var all = List<Kept>()
  for group in groups {
    add_to_both(group, edit past, edit all)
    past.update_horizon()
    left = all.filter(kept => kept.began.time >= past.horizon_time)
    expect left.size == all.size
      or past.now.progress - left[0].began.progress >= cache_lines * full_line

    visit = Visit { site: Sim.below(3), index: Sim.below(37) }
    same_array = left.filter(kept => past.sites[kept.visit.site].array == 0)
    near = same_array
      .filter(kept => (kept.visit.index - visit.index).abs() <= 3)
      .map(kept => PastVisit {
        visit: kept.visit,
        time: kept.began.time,
        gap: past.now.use_count - kept.began.use_count - past.sites[kept.visit.site].use_count,
      })

    var effort = Allowance()
    oldest = near.find_last_where(each => each.visit == visit and each.gap >= 1) else 0
    expect past.neighbors(visit, edit effort) == near[oldest..]

    lowest = past.lowest_index(visit, past.now.time, edit effort)
    if near.is_empty() {
      expect lowest
        == same_array.map(kept => kept.visit.index).filter(other => other >= visit.index - 3).min()
    } else {
      expect near.any(each => lowest == each.visit.index)
    }
  }
}
