// The machine's cache, which holds the most recently touched lines. Any line can go anywhere in it,
// so a layout's count doesn't depend on where its arrays happen to begin.
//
// This runs for every access of every layout, so it's a fixed table that never allocates.
part proofs/cache

// These are the machines that can be simulated. A line can't be larger than a page.
pub type LineSize = Int
  where 8 <= it <= 4096 and it.is_power_of_two(), "has to be a power of two from 8 to 4096"

pub type Capacity = Int where 1 <= it <= 16_777_216

const no_entry = u32.max_value()
const no_line = -1

// What a cache has to act like. `held` has its lines, with the most recently touched first.
pub spec data PlainCache { capacity: Int, held: List<Int> = [], misses: Int = 0 }

pub spec fn PlainCache.after(self, line: Int) -> PlainCache {
  if @held.find(line) is some(at) {
    PlainCache { ..self, held: [line] + @held.without(at) }
  } else {
    kept = if 0 < @capacity <= @held.size { @held[..@capacity - 1] } else { @held }
    PlainCache { ..self, held: [line] + kept, misses: @misses + 1 }
  }
}

pub type Cache {
  table: Table,
  newest_line: Int = no_line,
  pub readonly misses: Int = 0,
  pub readonly plain: ProofOnly<PlainCache>,
}
  claim @misses == @plain.misses and @plain.capacity == @table.entries.size
  claim @newest_line == (@plain.held.first() else no_line)
  claim @table.is_ring() and @table.is_chained(@misses) and @table.holds(@plain.held)

pub fn Cache.new(capacity: Capacity) -> Cache {
  claim result.plain == PlainCache { capacity }

  Cache { table: Table(capacity), plain: proof_only(PlainCache { capacity }) }
}

pub inline fn Cache.touch(edit self, line: Int) {
  require line >= 0
  claim @plain == (old @plain).after(line)

  if @newest_line != line { @touch_other(line) }
}

pub fn Cache.clear(edit self) {
  claim @plain == PlainCache { ..old @plain, held: [] }

  @newest_line = no_line
  @table.clear(proof_only(@plain.held), proof_only(@misses))
  @plain = proof_only(PlainCache { ..@plain, held: [] })
}

fn Cache.touch_other(edit self, line: Int) {
  proved require line >= 0 and line != @newest_line
  claim @plain == (old @plain).after(line)

  @newest_line = line
  spec before = @table
  entry = @table.find(line, proof_only(@misses))
  if entry != no_entry {
    @table.make_newest(entry)
    proof hit_is_right(before, @table, @plain, entry)
  } else {
    @table.turn()
    @table.evict_newest(proof_only(@misses))
    @table.fill_newest(line, proof_only(@misses))
    proof miss_is_right(before, @table, @plain, line)
    @misses += 1
  }

  @plain = proof_only(@plain.after(line))
}

// The entries form a ring in order of use, in which the oldest comes after the newest.
data Entry {
  line: Int,
  older: u32,
  newer: u32,
  next_in_bucket: u32,
  arrival: ProofOnly<Int> = proof_only(0),  // how many misses came before the line's
}

type Table {
  entries: List<Entry>,
  buckets: List<u32>,  // the first entry in each chain of a hash table
  hash_shift: Shift,
  newest: u32 = 0,
  ring: ProofOnly<List<Int>>,  // the entries' positions, from the newest to the oldest
}

type Shift = Int where 1 <= it < 64

// Fibonacci hashing spreads out the evenly spaced lines of a scan.
inline fn bucket_of(line: Int, shift: Shift) -> Int {
  claim never panics

  Int((u64.wrap(line) *% 0x9e37_79b9_7f4a_7c15) >> shift)
}

fn Table.new(capacity: Capacity) -> Table {
  claim result.entries.size == capacity
  claim result.is_ring() and result.is_chained(0) and result.holds([])

  entries = List.filled_by(capacity, i => Entry {
    line: no_line,
    older: u32(if i == 0 { capacity - 1 } else { i - 1 }),
    newer: u32(if i == capacity - 1 { 0 } else { i + 1 }),
    next_in_bucket: no_entry,
  })

  // A shared bucket costs a mispredicted branch, so a small cache gets plenty.
  hash_bits = u64(capacity).bit_width() + (if capacity <= 4096 { 4 } else { 2 })
  Table {
    entries,
    buckets: List.filled(1 << hash_bits, no_entry),
    hash_shift: 64 - hash_bits,
    newest: u32(capacity - 1),
    ring: proof_only(range_list(0, capacity).map(age => capacity - 1 - age)),
  }
}

// Returns the entry that has a line, or `no_entry`.
inline fn Table.find(self, line: Int, misses: ProofOnly<Int>) -> u32 {
  proved require line >= 0 and @is_chained(misses)
  claim if result == no_entry {
    every entry in @entries { entry.line != line }
  } else {
    result < @entries.size and @entries[result].line == line
  }

  var at = @buckets[bucket_of(line, @hash_shift)]
  while at != no_entry and @entries[at].line != line {
    invariant at == no_entry or @is_in_bucket(at, @bucket(line))
    invariant every i, entry in @entries {
      if entry.line == line { @is_ahead(at, i) }
    }

    at = @entries[at].next_in_bucket
  }

  at
}

inline fn Table.make_newest(edit self, entry: u32) {
  proved require @is_ring() and entry < @entries.size and entry != @newest
  claim @is_ring() and @has_chains_of(old self)
  claim (old @ring).find(entry) is some(age) and @ring == [Int(entry)] + (old @ring).without(age)

  spec before = self
  Entry { older, newer, .. } = @entries[entry]
  @entries[older].newer = newer
  @entries[newer].older = older

  oldest = @entries[@newest].newer
  @entries[entry].older = @newest
  @entries[entry].newer = oldest
  @entries[@newest].newer = entry
  @entries[oldest].older = entry
  @newest = entry
  @ring = proof_only([Int(entry)] + @ring.without(@ring.find(entry) else 0))
  proof move_keeps_ring(before, self, before.ring.find(entry) else 0)
}

// Turning the ring by one makes the oldest entry the newest.
inline fn Table.turn(edit self) {
  proved require @is_ring()
  claim @is_ring() and @has_chains_of(old self) and @entries == old @entries
  claim @ring == [(old @ring)[@ring.size - 1]] + (old @ring)[..@ring.size - 1]

  @newest = @entries[@newest].newer
  @ring = proof_only([@ring[@ring.size - 1]] + @ring[..@ring.size - 1])
}

inline fn Table.evict_newest(edit self, misses: ProofOnly<Int>) {
  proved require @is_chained(misses) and @newest < @entries.size
  claim @is_chained(misses) and @has_ring_of(old self, no_line)

  Entry { line, next_in_bucket, .. } = @entries[@newest]
  if line == no_line { return }

  bucket = bucket_of(line, @hash_shift)
  var at = @buckets[bucket]
  if at == @newest {
    @buckets[bucket] = next_in_bucket
  } else {
    while @entries[at].next_in_bucket != @newest {
      invariant @is_in_bucket(at, bucket) and @is_ahead(at, @newest) and at != @newest

      at = @entries[at].next_in_bucket
    }

    @entries[at].next_in_bucket = next_in_bucket
  }

  @entries[@newest].line = no_line
}

inline fn Table.fill_newest(edit self, line: Int, misses: ProofOnly<Int>) {
  proved require @is_chained(misses) and line >= 0
  proved require @newest < @entries.size and @entries[@newest].line == no_line
  claim @is_chained(misses + 1) and @has_ring_of(old self, line)

  edit entry = @entries[@newest]
  entry.line = line
  entry.next_in_bucket = replace(edit @buckets[bucket_of(line, @hash_shift)], @newest)
  entry.arrival = misses
}

// This takes time only for the lines that the table holds.
fn Table.clear(edit self, held: ProofOnly<List<Int>>, misses: ProofOnly<Int>) {
  proved require @is_ring() and @is_chained(misses) and @holds(held)
  claim @is_ring() and @is_chained(misses) and @holds([]) and @entries.size == old @entries.size

  spec var left = held.size
  while @entries[@newest].line != no_line {
    invariant @is_ring() and @entries.size == old @entries.size and 0 <= left <= @ring.size
    invariant every age, at in @ring { (@entries[at].line == no_line) == (age >= left) }
    invariant every bucket, first in @buckets { first == no_entry or @is_in_bucket(first, bucket) }

    @buckets[bucket_of(@entries[@newest].line, @hash_shift)] = no_entry
    @entries[@newest].line = no_line
    @newest = @entries[@newest].older
    @ring = proof_only(@ring[1..] + [@ring[0]])
    spec left -= 1
  }

  prove left == 0
  prove every at in 0..@entries.size { @ring.has(at) and @entries[at].line == no_line }
}
