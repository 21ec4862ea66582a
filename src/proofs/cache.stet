// Why a table's links make it act like a plain list of lines.
part of cache

// The links go around every entry once, in the order that `ring` gives.
spec fn Table.is_ring(self) -> Bool {
  count = @entries.size
  0 < count < no_entry
    and @ring.size == count
    and (every at in @ring { 0 <= at < count })
    and (every at in 0..count { @ring.has(at) })
    and (every j in 0..count {
      every i in 0..j { @ring[i] != @ring[j] }
    })
    and @ring[0] == @newest
    and @entries[@ring[0]].newer == @ring[count - 1]
    and @entries[@ring[count - 1]].older == @ring[0]
    and (every age in 1..count { @entries[@ring[age]].newer == @ring[age - 1] })
    and (every age in 0..count - 1 { @entries[@ring[age]].older == @ring[age + 1] })
}

// The newest entries have these lines, and the rest have none.
spec fn Table.holds(self, held: [Int]) -> Bool {
  held.size <= @ring.size
    and (every line in held { line >= 0 })
    and (every j in 0..held.size {
      every i in 0..j { held[i] != held[j] }
    })
    and every age, at in @ring {
      0 <= at < @entries.size
        and @entries[at].line == if age < held.size { held[age] } else { no_line }
    }
}

spec fn Table.bucket(self, line: Int) -> Int { bucket_of(line, @hash_shift) }

spec fn Table.is_in_bucket(self, at: Int, bucket: Int) -> Bool {
  0 <= at < @entries.size and @entries[at].line != no_line and @bucket(@entries[at].line) == bucket
}

// A chain runs from the latest arrival to the earliest.
spec fn Table.is_ahead(self, link: Int, at: Int) -> Bool {
  0 <= link < @entries.size
    and 0 <= at < @entries.size
    and @entries[link].arrival >= @entries[at].arrival
}

// A link leads to a bucket's last arrival before a time, if there is one.
spec fn Table.leads(self, link: Int, bucket: Int, time: Int) -> Bool {
  (link == no_entry or (@is_in_bucket(link, bucket) and @entries[link].arrival < time))
    and every at, entry in @entries {
      if @is_in_bucket(at, bucket) and entry.arrival < time { @is_ahead(link, at) }
    }
}

// Each bucket's chain has all of its lines, and no others.
spec fn Table.is_chained(self, misses: Int) -> Bool {
  @entries.size < no_entry
    and (every bucket, first in @buckets { @leads(first, bucket, misses) })
    and (every entry in @entries {
      if entry.line != no_line {
        entry.arrival < misses and @leads(entry.next_in_bucket, @bucket(entry.line), entry.arrival)
      }
    })
    and every i, a in @entries {
      every j, b in @entries {
        i == j or a.line == no_line or b.line == no_line or a.arrival != b.arrival
      }
    }
}

// Only the ring differs.
spec fn Table.has_chains_of(self, other: Table) -> Bool {
  @buckets == other.buckets
    and @hash_shift == other.hash_shift
    and @entries.size == other.entries.size
    and every at, entry in @entries {
      entry.line == other.entries[at].line
        and entry.next_in_bucket == other.entries[at].next_in_bucket
        and entry.arrival == other.entries[at].arrival
    }
}

// Only the chains differ, and the newest entry's line.
spec fn Table.has_ring_of(self, other: Table, line: Int) -> Bool {
  @ring == other.ring
    and @newest == other.newest
    and @entries.size == other.entries.size
    and every at, entry in @entries {
      entry.older == other.entries[at].older
        and entry.newer == other.entries[at].newer
        and entry.line == if at == @newest { line } else { other.entries[at].line }
    }
}

proof fn chains_are_kept(before: Table, after: Table, misses: Int) {
  require before.is_chained(misses), after.has_chains_of(before)
  claim after.is_chained(misses)
}

proof fn hit_is_right(before: Table, after: Table, plain: PlainCache, entry: Int) {
  require before.is_ring(), before.holds(plain.held), before.is_chained(plain.misses)
  require after.has_chains_of(before),
    0 <= entry < before.entries.size,
    before.entries[entry].line >= 0
  require before.ring.find(entry) is some(age) and after.ring == [entry] + before.ring.without(age)
  claim after.holds(plain.after(before.entries[entry].line).held) and after.is_chained(plain.misses)
  claim plain.held.has(before.entries[entry].line)

  chains_are_kept(before, after, plain.misses)
}

proof fn miss_is_right(before: Table, after: Table, plain: PlainCache, line: Int) {
  require before.is_ring(), before.holds(plain.held), plain.capacity == before.entries.size
  require line >= 0, every entry in before.entries { entry.line != line }
  require after.ring == [before.ring[plain.capacity - 1]] + before.ring[..plain.capacity - 1]
  require after.entries.size == before.entries.size
  require every at, entry in after.entries {
    entry.line == if at == after.ring[0] { line } else { before.entries[at].line }
  }

  claim after.holds(plain.after(line).held) and not plain.held.has(line)
}

// The entry of this age has been taken out of the ring, and put back as the newest.
proof fn move_keeps_ring(before: Table, after: Table, age: Int) {
  require before.is_ring(), 0 < age < before.ring.size, after.entries.size == before.entries.size
  require after.ring == [before.ring[age]] + before.ring.without(age), after.newest == after.ring[0]

  spec moved = before.ring[age]
  spec older = before.entries[moved].older
  spec newer = before.entries[moved].newer
  spec oldest = if older == before.newest { newer } else { before.entries[before.newest].newer }

  require every at, entry in after.entries {
    entry.newer
      == if at == before.newest {
        moved
      } else if at == moved {
        oldest
      } else if at == older {
        newer
      } else {
        before.entries[at].newer
      }
  }

  require every at, entry in after.entries {
    entry.older
      == if at == oldest {
        moved
      } else if at == moved {
        before.newest
      } else if at == newer {
        older
      } else {
        before.entries[at].older
      }
  }

  claim after.is_ring()

  count = before.ring.size
  prove newer == before.ring[age - 1]
    and older == before.ring[if age == count - 1 { 0 } else { age + 1 }]
  prove oldest == after.ring[count - 1]
  prove every i in 1..count {
    after.ring[i] == before.ring[if i <= age { i - 1 } else { i }]
  }

  prove every i in 1..count { after.entries[after.ring[i]].newer == after.ring[i - 1] }

  prove every i in 0..count - 1 { after.entries[after.ring[i]].older == after.ring[i + 1] }
}
