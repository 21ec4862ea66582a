// A state machine for visits that go up through an array, which is built as it's needed. A state is
// all of the past that can affect the next visit, so counting its transitions summarizes them.
import ./footprint { Clocks, Footprint }
import ./irregular { Irregular }
import ./replay { Geometry }
import ./summary { Meeting, Pattern, Summary, Visit }

// The machine is given up once it takes about this many words. That keeps its ids within 16 bits.
const max_size = 1 << 20
const words_per_item = 20

const bucket_bits = 11

// A visit to the current record that's still in the window, with `gap` uses since it.
data Partner { site: Size, gap: Int }

// The neighbors are in order of time, and their indexes are relative to the current record's.
data State { neighbors: List<Visit> = [], partners: List<Partner> = [] }

pub const empty_state: u16 = 0

// A run of `count` visits by a site, from `ahead` records past the current one. If it's the same
// record, `gap` is the number of uses since its last visit, and otherwise 0. Neither is larger than
// can make a difference.
pub data Move { state: u16, site: u16, ahead: u16, gap: u16, count: Int }

inline fn Move.key(self) -> u64 {
  (u64(@state) << 48) | (u64(@site) << 32) | (u64(@ahead) << 16) | u64(@gap)
}

inline fn Move.bucket(self) -> Int {
  Int(((@key() +% (u64.wrap(@count) <<% 10)) *% 0x9e37_79b9_7f4a_7c15) >> (64 - bucket_bits))
}

// Its patterns hold if the `oldest` visit began no more than `max_age` ago.
pub data Transition {
  key: u64 = 0,
  count: Int = 0,
  next_in_bucket: u16 = 0,
  next_state: u16 = 0,
  oldest: u16 = 0,
  previous: u16 = 0,  // the site's last visit to a lower record than the move begins at
  max_age: Int = 0,
  elapsed: Clocks = Clocks {},
}

// `oldest` and `previous` are positions in a list of times, which has two visits for each site.
const no_visit = 0
pub inline fn last_visit_by(site: Size) -> Int { 2 * site + 1 }

// Its last visit to a lower record than that.
pub inline fn previous_visit_by(site: Size) -> Int { 2 * site + 2 }

pub inline fn Transition.holds(self, times: [Int], now: Int) -> Bool {
  max(now - times[@oldest], 0) <= @max_age
}

// What a transition stands for: one visit, or two shorter runs that start `offset` records apart.
type Meaning =
  | unused
  | single(Pattern, List<Meeting>)
  | joined(first: u16, second: u16, offset: Int)

const no_transition: u16 = 0

pub type Contexts {
  window: Size,
  geometry: Geometry,
  states: List<State> = [State {}],
  state_numbers: Map<State, u16> = Map.of_pairs([(State {}, empty_state)]),
  buckets: [u16; 1 << bucket_bits] = [no_transition; 1 << bucket_bits],
  pub readonly transitions: List<Transition> = [Transition {}],
  meanings: List<Meaning> = [:unused],
  counts: List<Int>,  // for each transition and phase
  size: Int = 0,
}

pub fn Contexts.new(window: Size, geometry: Geometry) -> Contexts {
  Contexts { window, geometry, counts: List.filled(geometry.line_size, 0) }
}

// Returns the id of a move's transition.
pub inline fn Contexts.find(edit self, sites: [Footprint], move: Move) -> u16 {
  var id = @buckets[move.bucket()]
  while @transitions[id].key != move.key() or @transitions[id].count != move.count {
    if id == no_transition { return @add(sites, move) }
    id = @transitions[id].next_in_bucket
  }

  id
}

pub inline fn Contexts.count(edit self, id: u16, index: Int, times: Int = 1) {
  @counts[Int(id) * @geometry.line_size + (index & (@geometry.line_size - 1))] += times
}

fn Contexts.add(edit self, sites: [Footprint], move: Move) -> u16 {
  (transition, meaning) = if move.count == 1 {
    @single(sites[move.site], move)
  } else {
    @joined(sites, move)
  }

  @grow(words_per_item + @geometry.line_size)
  id = u16(@transitions.size)
  next_in_bucket = replace(edit @buckets[move.bucket()], id)
  @transitions.push(Transition { ..transition, key: move.key(), count: move.count, next_in_bucket })
  @meanings.push(meaning)
  @counts.grow_by(@geometry.line_size, 0)
  id
}

fn Contexts.grow(edit self, words: Int) {
  @size += words
  if @size > max_size { fail Irregular.many_patterns }
}

fn Contexts.single(edit self, about: Footprint, move: Move) -> (Transition, Meaning) {
  visit = Visit { site: move.site, index: 0 }
  start = @states[move.state].moved(move.ahead, about.reach).delayed(move.gap, @window)
  is_return = start.neighbors.has(visit)
  transition = Transition {
    next_state: @number_of(start.visited(visit.site, about, @window)),
    oldest: u16(if start.neighbors.is_empty() { no_visit } else { start.which_visit(0) }),
    previous: u16(
      if is_return { previous_visit_by(visit.site) } else { last_visit_by(visit.site) }
    ),
    max_age: @geometry.cache_lines - about.time,
    elapsed: about.ascent(move.ahead),
  }

  meetings =
    start.partners.map(each => Meeting { earlier: each.site, later: visit.site, gap: each.gap })
  (transition, :single(Pattern { earlier: start.neighbors, counted: visit }, meetings))
}

fn Contexts.joined(edit self, sites: [Footprint], move: Move) -> (Transition, Meaning) {
  about = sites[move.site]
  half = move.count / 2
  first_id = @find(sites, Move { ..move, count: half })
  first = @transitions[first_id]
  ahead = u16(min(about.step, about.reach + 1))
  second_id = @find(sites, Move {
    state: first.next_state,
    site: move.site,
    ahead,
    gap: 0,
    count: move.count - half,
  })

  second = @transitions[second_id]

  // Beyond these, a visit has no neighbor but the one before it.
  in_reach = min(move.count, about.reach / about.step + 1)
  transition = Transition {
    ..first,
    next_state: second.next_state,
    max_age: @geometry.cache_lines - in_reach * about.time,
    elapsed: first.elapsed.plus(second.elapsed),
  }

  (transition, :joined(first_id, second_id, half * about.step))
}

fn Contexts.number_of(edit self, state: State) -> u16 {
  number = @state_numbers.get_or_insert(state, u16(@states.size))
  if number == @states.size {
    @grow(words_per_item + 4 * (state.neighbors.size + state.partners.size))
    @states.push(state)
  }

  number
}

// Of a site's visits to lower records, only the last matters. If an earlier one touched a line that
// a later record is on, then so did that one, since its bytes are between the two.
fn State.moved(self, ahead: Int, reach: Int) -> State {
  if ahead == 0 { return self }

  var neighbors = List<Visit>(), sites_seen = Set<Size>()
  for visit in reverse @neighbors {
    if ahead - visit.index <= reach and not sites_seen.has(visit.site) {
      neighbors.push(Visit { site: visit.site, index: visit.index - ahead })
      sites_seen.add(visit.site)
    }
  }

  neighbors.reverse()
  State { neighbors }
}

fn State.delayed(take self, use_count: Int, window: Int) -> State {
  for edit partner in @partners { partner.gap += use_count }
  @partners.retain(partner => partner.gap < window)
  self
}

fn State.visited(take self, site: Size, about: Footprint, window: Int) -> State {
  visit = Visit { site, index: 0 }
  var state = @delayed(about.use_count, window)
  state.partners.push(Partner { site, gap: 0 })
  state.neighbors.retain(neighbor => neighbor != visit)
  state.neighbors.push(visit)
  state
}

fn State.which_visit(self, neighbor: Size) -> Int {
  site = @neighbors[neighbor].site
  is_last = @neighbors[neighbor + 1..].all(later => later.site != site)
  if is_last { last_visit_by(site) } else { previous_visit_by(site) }
}

// Returns a state without the neighbors that are past the horizon.
pub fn Contexts.forget(edit self, number: u16, times: [Int], horizon_time: Int) -> u16 {
  State { neighbors, partners } = @states[number]
  var gone = 0
  while gone < neighbors.size and times[@states[number].which_visit(gone)] < horizon_time {
    gone += 1
  }

  if gone == 0 { return number }
  @number_of(State { neighbors: neighbors[gone..], partners })
}

// Adds the counts to a summary, and starts them again from 0.
pub fn Contexts.move_counts(edit self, edit total: Summary) {
  phase_count = @geometry.line_size

  // A joined transition was added after its parts, so it passes its counts on before their turn.
  for id in reverse 0..@meanings.size {
    times = @counts.chunk(id, phase_count).sum()
    if times == 0 { continue }

    match @meanings[id] {
      :unused => {}
      :single(pattern, meetings) => {
        total.add_pattern(pattern, @counts.chunk(id, phase_count))
        for meeting in meetings { total.meetings.get_or_insert(meeting, 0) += times }
      }
      :joined(first, second, offset) => for phase in 0..phase_count {
        @count(first, phase, @counts[id * phase_count + phase])
        @count(second, phase + offset, @counts[id * phase_count + phase])
      }
    }
  }

  @counts.fill(0)
}
