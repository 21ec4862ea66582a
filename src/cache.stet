// The machine's cache, which holds the most recently touched lines. Any line can go anywhere in it,
// so a layout's count doesn't depend on where its arrays happen to begin.
//
// This runs for every access of every layout, so it's a fixed table that never allocates.

// These are the machines that can be simulated. A line can't be larger than a page.
pub type LineSize = Int
  where 8 <= it <= 4096 and it.is_power_of_two(), "has to be a power of two from 8 to 4096"

pub type Capacity = Int where 1 <= it <= 16_777_216

const no_entry = u32.max_value()
const no_line = -1

// The entries form a ring in order of use, in which the oldest comes after the newest.
data Entry { line: Int, older: u32, newer: u32, next_in_bucket: u32 }

pub type Cache {
  entries: List<Entry>,
  buckets: List<u32>,  // the first entry in each chain of a hash table
  hash_shift: Int where 0 <= it < 64,
  newest: u32 = 0,
  newest_line: Int = no_line,
  pub readonly misses: Int = 0,
}

pub fn Cache.new(capacity: Capacity) -> Cache {
  entries = List.filled_by(capacity, i => Entry {
    line: no_line,
    older: u32((i + capacity - 1) % capacity),
    newer: u32((i + 1) % capacity),
    next_in_bucket: no_entry,
  })

  // A shared bucket costs a mispredicted branch, so a small cache gets plenty.
  hash_bits = u64(capacity).bit_width() + (if capacity <= 4096 { 4 } else { 2 })
  Cache { entries, buckets: List.filled(1 << hash_bits, no_entry), hash_shift: 64 - hash_bits }
}

pub inline fn Cache.touch(edit self, line: Int) {
  require line >= 0

  if @newest_line != line { @touch_other(line) }
}

// This takes time only for the lines that the cache holds.
pub fn Cache.clear(edit self) {
  @newest_line = no_line
  while @entries[@newest].line != no_line {
    @buckets[@bucket_of(@entries[@newest].line)] = no_entry
    @entries[@newest].line = no_line
    @newest = @entries[@newest].older
  }
}

fn Cache.touch_other(edit self, line: Int) {
  @newest_line = line
  bucket = @bucket_of(line)
  var at = @buckets[bucket]
  while at != no_entry {
    if @entries[at].line == line { return @make_newest(at) }
    at = @entries[at].next_in_bucket
  }

  // Turning the ring by one makes the oldest entry the newest.
  @misses += 1
  @newest = @entries[@newest].newer
  @remove_from_bucket(@newest)
  @entries[@newest].line = line
  @entries[@newest].next_in_bucket = @buckets[bucket]
  @buckets[bucket] = @newest
}

// Fibonacci hashing spreads out the evenly spaced lines of a scan.
inline fn Cache.bucket_of(self, line: Int) -> Int {
  Int((u64.wrap(line) *% 0x9e37_79b9_7f4a_7c15) >> @hash_shift)
}

inline fn Cache.remove_from_bucket(edit self, entry: u32) {
  Entry { line, next_in_bucket, .. } = @entries[entry]
  if line == no_line { return }

  bucket = @bucket_of(line)
  var at = @buckets[bucket]
  if at == entry {
    @buckets[bucket] = next_in_bucket
  } else {
    while @entries[at].next_in_bucket != entry { at = @entries[at].next_in_bucket }
    @entries[at].next_in_bucket = next_in_bucket
  }
}

inline fn Cache.make_newest(edit self, entry: u32) {
  Entry { older, newer, .. } = @entries[entry]
  @entries[older].newer = newer
  @entries[newer].older = older

  oldest = @entries[@newest].newer
  @entries[entry].older = @newest
  @entries[entry].newer = oldest
  @entries[@newest].newer = entry
  @entries[oldest].older = entry
  @newest = entry
}
