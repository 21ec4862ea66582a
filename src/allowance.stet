// Decides when a survey has taken too much effort, and is given up for a replay.
//
// A unit of effort is about the time that it takes to pass one entry of the history. Each stretch
// of the trace earns about the effort that replaying it would take, and a survey may spend only
// what's been earned. So one that's given up has wasted about one replay at most, and the whole run
// takes about two. The weights are rough timings, which test/pace.py checks.
import ./footprint { Clocks }
import ./irregular { Irregular }

// A survey may start with this much, so that a short trace is never given up.
const free_effort = 1 << 19

// What the trace earns. A replay's effort goes by the lines that it touches, which `time` bounds.
const earned_per_time = 8

// That overrates a wide field, since a replay gets through its lines quickly. So there's also a cap
// on what searches can spend, which goes mostly by the uses.
const search_cap_per_use = 16
const search_cap_per_time = 2

// What a survey is charged.
const effort_per_search = 100
const effort_per_neighbor = 4
const effort_per_copied_time = 16
const picks_scanned_per_effort = 8

pub type Allowance {
  spent_searching: Int = 0,
  spent_copying: Int = 0,  // on excerpts, which have to be replayed for each layout
  inherited: Int = 0,      // from the surveys of earlier parts of the trace
  reported: Int = 0,       // how much of what's unspent the summaries so far have been given
}

pub fn Allowance.new() -> Allowance { Allowance {} }

// `now` is how far the survey has got through the trace.
fn Allowance.unspent(self, now: Clocks) -> Int {
  after_copying = earned_per_time * now.time - @spent_copying
  search_cap = search_cap_per_use * now.use_count + search_cap_per_time * now.time
  min(after_copying, search_cap) - @spent_searching + @inherited
}

fn Allowance.spend(edit self, effort: Int, now: Clocks) {
  @spent_searching += effort
  if @unspent(now) + free_effort < 0 { fail Irregular.many_searches }
}

pub fn Allowance.charge_search(edit self, now: Clocks) { @spend(effort_per_search, now) }

// For looking through the recent picks, which is done several at a time.
pub fn Allowance.charge_picks(edit self, count: Size, now: Clocks) {
  @spend(count / picks_scanned_per_effort, now)
}

// For putting a visit in an excerpt, along with this much of the trace before it.
pub fn Allowance.charge_excerpt(edit self, neighbor_count: Size, copied_time: Int, now: Clocks) {
  @spent_copying += effort_per_copied_time * copied_time
  @spend(effort_per_neighbor * neighbor_count, now)
}

// The next two are for the entries that a search goes through. A search always runs to its end, so
// it's a later charge that finds the allowance overspent.
pub inline fn Allowance.charge_passing_entry(edit self) { @spent_searching += 1 }

// An entry of the array that's being searched can't just be passed, and nor can its picks.
pub inline fn Allowance.charge_reading_entry(edit self, pick_count: Int) {
  @spent_searching += 2 + pick_count
}

// Returns how much more is unspent than at the last call, which may be negative. Each summary has
// that for its part of the trace, so their total has what's unspent over all of it.
pub fn Allowance.report(edit self, now: Clocks) -> Int {
  unspent = @unspent(now)
  unspent - replace(edit @reported, unspent)
}

// A survey that takes over partway through a trace gets that total, unless it has more already.
pub fn Allowance.take_over(edit self, total_unspent: Int, now: Clocks) {
  @inherited += max(total_unspent - @unspent(now), 0)
  @reported = total_unspent
}
