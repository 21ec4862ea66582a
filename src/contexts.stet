// A state machine for visits that go up through an array, which is built as it's needed. A state is
// all of the past that can affect the next visit, so counting its transitions summarizes them.
import hint
import ./history { Footprint }
import ./plan { Irregular }
import ./summary { Meeting, Pattern, Summary, Visit }

// The machine is given up once its transitions hold this many counts and visits.
const max_size = 1 << 20

const recent_bits = 10

// A visit to the current record that's still in the window, with `gap` uses since it.
data Partner { site: Size, gap: Int }

// The neighbors are in order of time, and their indexes are relative to the current record's.
data State { neighbors: List<Visit> = [], partners: List<Partner> = [] }

pub const empty_state = 0

// `count` visits by a site, from `ahead` records past the current one. If it's the same record,
// `gap` is the number of uses since its last visit. Neither is larger than can make a difference.
pub data Move { state: Int, site: Int, ahead: Int, gap: Int, count: Int }

pub data Transition {
  key: Int,
  next_state: u32,
  counts_at: u32,
  oldest: u32,    // the earliest visit that its pattern relies on
  previous: u32,  // the site's last visit to a lower record than the move begins at
}

// Those two are positions in a list of times, which has two visits for each site.
pub const no_visit = 0
pub inline fn last_visit_by(site: Size) -> Int { 2 * site + 1 }

// Its last visit to a lower record than that.
pub inline fn previous_visit_by(site: Size) -> Int { 2 * site + 2 }

data Outcome { pattern: Pattern, meetings: List<Meeting> }

pub type Contexts {
  window: Size,
  phase_count: Size,
  states: List<State> = [State {}],
  state_numbers: Map<State, Int> = Map.of_pairs([(State {}, empty_state)]),
  transitions: Map<Int, Transition> = Map(),
  recent: List<Transition>,  // a small cache of those, which is quicker to look in
  outcomes: List<Outcome> = [],
  counts: List<Int> = [],  // for each outcome and phase
  size: Int = 0,
}

pub fn Contexts.new(window: Size, phase_count: Size) -> Contexts {
  unused = Transition { key: -1, next_state: 0, counts_at: 0, oldest: 0, previous: 0 }
  Contexts { window, phase_count, recent: List.filled(1 << recent_bits, unused) }
}

// The parts fit because a survey limits its sites and its window, and a reach is less than a line.
inline fn Move.key(self) -> Int {
  (@state <<% 43)
    | (@site <<% 27)
    | (@count <<% 14)
    | (if @ahead == 0 { @gap } else { @ahead | 0x2000 })
}

pub inline fn Contexts.find(edit self, sites: [Footprint], move: Move) -> Transition {
  key = move.key()
  slot = Int((u64.wrap(key) *% 0x9e37_79b9_7f4a_7c15) >> (64 - recent_bits))
  if @recent[slot].key != key { @recent[slot] = @find_or_add(sites, move) }
  @recent[slot]
}

pub inline fn Contexts.count(edit self, transition: Transition, index: Int) {
  @counts[transition.counts_at + (index & (@phase_count - 1))] += 1
}

fn Contexts.find_or_add(edit self, sites: [Footprint], move: Move) -> Transition {
  hint.no_inline()

  if @transitions.get(move.key()) is some(known) { return known }

  Move { site, ahead, gap, count, .. } = move
  about = sites[site]
  start = @states[move.state].moved(ahead, about.reach).delayed(gap, @window)
  var state = start.visited(site, about, @window)
  for _ in 1..count {
    state = state.moved(about.step, about.reach).visited(site, about, @window)
  }

  @size += @phase_count + 4 * (start.neighbors.size + start.partners.size + count)
  if @size > max_size { fail Irregular {} }

  is_return = start.neighbors.has(Visit { site, index: 0 })
  transition = Transition {
    key: move.key(),
    next_state: u32(@number_of(state)),
    counts_at: u32(@counts.size),
    oldest: u32(if start.neighbors.is_empty() { no_visit } else { start.which_visit(0) }),
    previous: u32(if is_return { previous_visit_by(site) } else { last_visit_by(site) }),
  }

  @transitions[transition.key] = transition
  @counts.grow_by(@phase_count, 0)
  @outcomes.push(Outcome {
    pattern: Pattern {
      earlier: start.neighbors,
      counted: List.filled_by(count, k => Visit { site, index: k * about.step }),
    },
    meetings: start.partners.map(each => Meeting {
      earlier: each.site,
      later: site,
      gap: each.gap,
    }),
  })

  transition
}

fn Contexts.number_of(edit self, state: State) -> Int {
  number = @state_numbers.get_or_insert(state, @states.size)
  if number == @states.size { @states.push(state) }
  number
}

// Of a site's visits to lower records, only the last matters. If an earlier one touched a line that
// a later record is on, then so did that one, since its bytes are between the two.
fn State.moved(self, ahead: Int, reach: Int) -> State {
  if ahead == 0 { return self }

  var neighbors = List<Visit>(), sites_seen = Set<Size>()
  for visit in reverse @neighbors {
    if ahead - visit.index <= reach and not sites_seen.has(visit.site) {
      neighbors.push(Visit { site: visit.site, index: visit.index - ahead })
      sites_seen.add(visit.site)
    }
  }

  neighbors.reverse()
  State { neighbors }
}

fn State.delayed(take self, use_count: Int, window: Int) -> State {
  for edit partner in @partners { partner.gap += use_count }
  @partners.retain(partner => partner.gap < window)
  self
}

fn State.visited(take self, site: Size, about: Footprint, window: Int) -> State {
  visit = Visit { site, index: 0 }
  var state = @delayed(about.use_count, window)
  state.partners.push(Partner { site, gap: 0 })
  state.neighbors.retain(neighbor => neighbor != visit)
  state.neighbors.push(visit)
  state
}

fn State.which_visit(self, neighbor: Size) -> Int {
  site = @neighbors[neighbor].site
  is_last = @neighbors[neighbor + 1..].all(later => later.site != site)
  if is_last { last_visit_by(site) } else { previous_visit_by(site) }
}

// Returns a state without the neighbors that are past the horizon.
pub fn Contexts.forget(edit self, number: Int, times: [Int], horizon_time: Int) -> Int {
  State { neighbors, partners } = @states[number]
  var gone = 0
  while gone < neighbors.size and times[@states[number].which_visit(gone)] < horizon_time {
    gone += 1
  }

  if gone == 0 { return number }
  @number_of(State { neighbors: neighbors[gone..], partners })
}

// Adds the counts to a summary, and starts them again from 0.
pub fn Contexts.move_counts(edit self, edit total: Summary) {
  for at, outcome in @outcomes {
    counts = @counts.chunk(at, @phase_count)
    times = counts.sum()
    if times == 0 { continue }
    total.add_pattern(outcome.pattern, counts)
    for meeting in outcome.meetings { total.meetings.get_or_insert(meeting, 0) += times }
  }

  @counts.fill(0)
}
