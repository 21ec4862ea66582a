// Counts how often each field is used, and how often two are used close together.
import ./memory { Memory, Use }

// How many earlier uses each use is compared with.
pub type Window = Int where it >= 1

// What was learned about one type of record.
pub type Profile {
  pub readonly uses: List<Int>,

  // `follows[a][b]` counts the times that a use of `a` had one of `b` in its window. A row stays
  // empty until its field is used, since a wide record may have thousands that never are.
  follows: List<List<Int>>,
}

pub fn Profile.new(field_count: Size) -> Profile {
  Profile { uses: List.filled(field_count, 0), follows: List.filled(field_count, List<Int>()) }
}

pub inline fn Profile.add_uses(edit self, field: Size, times: Int) {
  if @uses[field] == 0 { @follows[field] = List.filled(@uses.size, 0) }
  @uses[field] += times
}

// Counts uses of a field, which have been added, as having had these in their window.
pub fn Profile.add_pairs(edit self, field: Size, earlier: [Use], times: Int) {
  for use in earlier { @follows[field][use.field] += times }
}

// How often two different fields of the same record were used close together, in either order.
pub fn Profile.affinity(self, a: Size, b: Size) -> Int {
  if a == b or @uses[a] == 0 or @uses[b] == 0 { 0 } else { @follows[a][b] + @follows[b][a] }
}

pub data Pair { first: Size, second: Size, affinity: Int }

// Returns the pairs that were ever used together, the strongest first.
pub fn Profile.pairs(self) -> List<Pair> {
  var pairs = List<Pair>()
  for first, row in @follows {
    for second in first + 1..row.size {
      affinity = @affinity(first, second)
      if affinity > 0 { pairs.push(Pair { first, second, affinity }) }
    }
  }

  pairs.sort_by_int(pair => -pair.affinity)
  pairs
}

data RecentUse { array: Size, index: Size, field: Size }

pub type Profiler {
  pub readonly profiles: List<Profile>,  // one for each type of record
  record_of_array: List<Size>,
  window: Window,
  recent: List<RecentUse> = [],  // a ring, once it has grown to the window's size
  oldest: Size = 0,
}

pub fn Profiler.new(memory: Memory, window: Window) -> Profiler {
  Profiler {
    profiles: memory.records.map(record => Profile(record.fields.size)),
    record_of_array: memory.arrays.map(array => array.record),
    window,
  }
}

pub fn Profiler.observe(edit self, batch: [Use]) {
  for use in batch {
    Use { array, index, field, .. } = use
    edit profile = @profiles[@record_of_array[array]]
    profile.add_uses(field, 1)

    edit row = profile.follows[field]
    for earlier in @recent {
      if earlier.index == index and earlier.array == array { row[earlier.field] += 1 }
    }

    @remember(RecentUse { array, index, field })
  }
}

inline fn Profiler.remember(edit self, use: RecentUse) {
  if @recent.size < @window {
    @recent.push(use)
  } else {
    @recent[@oldest] = use
    @oldest = if @oldest + 1 == @window { 0 } else { @oldest + 1 }
  }
}
