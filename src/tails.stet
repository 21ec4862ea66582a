// A run's *head* ends with the first visit that's out of reach of its start. Each visit in the
// rest, its *tail*, has the same pattern, so only the phases at the tail's ends need to be counted.
import ./footprint { Clocks, Footprint }
import ./summary { Pattern, Summary, Visit }

// For the tails that start or end at one phase.
data Tally { starts_less_ends: Int = 0, visits_from_here: Int = 0 }

// The tails of one site's runs.
pub type Tails {
  pub readonly head_size: Int,
  pub readonly per_visit: Clocks,
  by_phase: List<Tally>,
}

pub fn Tails.new(about: Footprint, phase_count: Size) -> Tails {
  Tails {
    head_size: about.reach / max(about.step, 1) + 2,
    per_visit: about.ascent(about.step),
    by_phase: List.filled(if about.step > 0 { phase_count } else { 0 }, Tally {}),
  }
}

// `end` is the index that the next visit would have had.
pub inline fn Tails.add(edit self, start: Int, end: Int, count: Int) {
  mask = @by_phase.size - 1
  @by_phase[start & mask].starts_less_ends += 1
  @by_phase[start & mask].visits_from_here += count
  @by_phase[end & mask].starts_less_ends -= 1
}

// Adds the counts to a summary, and starts them again from 0.
pub fn Tails.move_counts(edit self, site: Size, about: Footprint, edit total: Summary) {
  Footprint { step, reach, .. } = about
  if step == 0 { return }

  earlier: List<Visit> = if step <= reach { [Visit { site, index: -step }] } else { [] }
  total.add_pattern(Pattern { earlier, counted: Visit { site, index: 0 } }, @visits_by_phase(step))
  @by_phase.fill(Tally {})
}

// A step goes around a cycle of phases. The ends give the differences between the counts in a
// cycle, and the number of visits gives their total.
fn Tails.visits_by_phase(self, step: Size) -> List<Int> {
  phase_count = @by_phase.size
  cycle_count = phase_count.gcd(step)
  var counts = List.filled(phase_count, 0)
  for start in 0..cycle_count {
    cycle = List.filled_by(phase_count / cycle_count, k => (start + k * step) % phase_count)
    var running = 0, uncounted = 0
    for phase in cycle {
      running += @by_phase[phase].starts_less_ends
      counts[phase] = running
      uncounted += @by_phase[phase].visits_from_here - running
    }

    for phase in cycle { counts[phase] += uncounted / cycle.size }
  }

  counts
}
