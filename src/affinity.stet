// Counts how often each field is used, and how often two are used close together.
part proofs/affinity

import ./memory { Memory, Use }

// How many earlier uses each use is compared with.
pub type Window = Int where it >= 1

// What was learned about one type of record.
pub type Profile {
  pub readonly uses: List<Int>,

  // `follows[a][b]` counts the times that a use of `a` had one of `b` in its window. A row stays
  // empty until its field is used, since a wide record may have thousands that never are.
  follows: List<List<Int>>,
}

pub fn Profile.new(field_count: Size) -> Profile {
  Profile { uses: List.filled(field_count, 0), follows: List.filled(field_count, List<Int>()) }
}

pub inline fn Profile.add_uses(edit self, field: Size, times: Int) {
  if @uses[field] == 0 { @follows[field] = List.filled(@uses.size, 0) }
  @uses[field] += times
}

// Counts uses of a field, which have been added, as having had these in their window.
pub fn Profile.add_pairs(edit self, field: Size, earlier: [Use], times: Int) {
  for use in earlier { @follows[field][use.field] += times }
}

// How often two different fields of the same record were used close together, in either order.
pub fn Profile.affinity(self, a: Size, b: Size) -> Int {
  if a == b or @uses[a] == 0 or @uses[b] == 0 { 0 } else { @follows[a][b] + @follows[b][a] }
}

pub data Pair { first: Size, second: Size, affinity: Int }

// Returns the pairs that were ever used together, the strongest first.
pub fn Profile.pairs(self) -> List<Pair> {
  var pairs = List<Pair>()
  for first, row in @follows {
    for second in first + 1..row.size {
      affinity = @affinity(first, second)
      if affinity > 0 { pairs.push(Pair { first, second, affinity }) }
    }
  }

  pairs.sort_by_int(pair => -pair.affinity)
  pairs
}

data RecentUse { array: Size, index: Size, field: Size }

pub type Profiler {
  pub readonly profiles: List<Profile>,  // one for each type of record
  record_of_array: List<Size>,
  recent: Recent,
  pub readonly seen: ProofOnly<List<Use>> = proof_only([]),
}
  claim @recent.in_order() == last_uses(@seen, @recent.window).map(use => recent_use(use))
  claim every record, profile in @profiles {
    profile.describes(
      Subject { record, record_of_array: @record_of_array, window: @recent.window },
      @seen,
    )
  }

// One type of record, and how its uses are told from the others'.
spec data Subject { record: Int, record_of_array: List<Size>, window: Int }

spec fn Subject.is_use_of(self, field: Int, use: Use) -> Bool {
  @record_of_array.get(use.array) == @record and use.field == field
}

// The times that a use of one field had a use of another, of the same record, in its window.
spec fn Subject.follow_count(self, trace: [Use], later: Int, earlier: Int) -> Int {
  claim result == 0 or trace.count(use => @is_use_of(later, use)) > 0

  last = trace.last() else return 0
  before = trace[..trace.size - 1]
  in_window = last_uses(before, @window)
    .count(use => use.array == last.array and use.index == last.index and use.field == earlier)
  @follow_count(before, later, earlier) + if @is_use_of(later, last) { in_window } else { 0 }
}

spec fn last_uses(trace: [Use], window: Int) -> [Use] {
  if 0 <= window < trace.size { trace[trace.size - window..] } else { trace }
}

spec fn Profile.describes(self, subject: Subject, trace: [Use]) -> Bool {
  @follows.size == @uses.size
    and (every field, count in @uses { count == trace.count(use => subject.is_use_of(field, use)) })
    and every later, row in @follows {
      (@uses[later] == 0 or row.size == @uses.size)
        and every earlier, count in row { count == subject.follow_count(trace, later, earlier) }
    }
}

pub fn Profiler.new(memory: Memory, window: Window) -> Profiler {
  claim result.seen == [] and result.recent.window == window
  claim result.record_of_array == memory.arrays.map(array => array.record)

  Profiler {
    profiles: memory.records.map(record => Profile(record.fields.size)),
    record_of_array: memory.arrays.map(array => array.record),
    recent: Recent { window },
  }
}

pub fn Profiler.observe(edit self, batch: [Use]) {
  claim @seen == old @seen + batch

  for use in batch { @observe_one(use) }
}

inline fn Profiler.observe_one(edit self, use: Use) {
  claim @seen == old @seen + [use]

  record = @record_of_array[use.array]
  spec before = @profiles
  @profiles[record].count(recent_use(use), @recent)
  prove every at, profile in @profiles {
    profile.describes(
      Subject { record: at, record_of_array: @record_of_array, window: @recent.window },
      @seen + [use],
    )
  } by {
    count_is_right(
      before[at],
      profile,
      Subject { record: at, record_of_array: @record_of_array, window: @recent.window },
      @seen,
      use,
      @recent,
    )
  }

  @recent.add(recent_use(use))
  @seen = proof_only(@seen + [use])
}

inline fn Profile.count(edit self, use: RecentUse, recent: Recent) {
  claim @has_counted(old self, use, recent)

  @add_uses(use.field, 1)
  edit row = @follows[use.field]
  for earlier in recent.ring {
    if earlier.index == use.index and earlier.array == use.array { row[earlier.field] += 1 }
  }
}

inline fn recent_use(use: Use) -> RecentUse {
  RecentUse { array: use.array, index: use.index, field: use.field }
}

// The uses in the window. They form a ring, once there are enough to fill it.
type Recent { window: Window, ring: List<RecentUse> = [], oldest: Size = 0 }
  claim @ring.size <= @window and @oldest < @window and (@ring.size == @window or @oldest == 0)

spec fn Recent.in_order(self) -> [RecentUse] { @ring[@oldest..] + @ring[..@oldest] }

inline fn Recent.add(edit self, use: RecentUse) {
  claim @window == old @window
  claim @in_order()
    == (if old @ring.size < @window { (old self).in_order() } else { (old self).in_order()[1..] })
      + [use]

  if @ring.size < @window {
    @ring.push(use)
  } else {
    @ring[@oldest] = use
    @oldest = if @oldest + 1 == @window { 0 } else { @oldest + 1 }
  }
}
