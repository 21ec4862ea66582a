import ./samples { geometry_of }

// In a cache of two lines, coming back to a record after two others puts the visit in doubt.
fn doubt_often(edit surveyed: Survey, from: Int, to: Int) {
  for pass in from..to {
    surveyed.visit(0, 100 * pass)
    surveyed.scan(1, 1000 * pass, 2)
    surveyed.visit(0, 100 * pass)
    surveyed.scan(1, 1000 * pass + 20, 60)
  }
}

test "a survey gives up when its own excerpts outgrow the limit, until they've been taken" {
  single = Footprint {
    array: 0,
    record_count: 1 << 30,
    is_scattered: false,
    step: 0,
    reach: 1,
    use_count: 1,
    time: 2,
  }

  sites = [single, Footprint { ..single, array: 1, step: 10 }]
  var surveyed = Survey(sites, 1, geometry_of(cache_lines: 2))
  doubt_often(edit surveyed, 0, 30_000)
  expect surveyed.take_summary().excerpts.size == 30_000

  doubt_often(edit surveyed, 30_000, 60_000)
  expect doubt_often(edit surveyed, 60_000, 90_000) fails :many_excerpts
}
