// The random choices that `random.new(seed)` would make, worked out a block at a time.
import ./xoshiro { Lanes, Row, lane_count }

const lane_size = 4096
const block_size = lane_count * lane_size

// A choice among `size` numbers. As in std's `below`, a draw is multiplied by the size, and the
// high word is the choice. If the low word is less than `bias`, the draw is rejected to keep it
// fair.
pub type Range { size: u64, bias: u64 }

pub fn Range.new(size: Int) -> Range {
  require size >= 1

  Range { size: u64(size), bias: (0 -% u64(size)) % u64(size) }
}

// A trial succeeds if its draw is less than `limit`.
pub type Odds { range: Range, limit: u64 }

pub fn Odds.new(times: Int, out_of: Int) -> Odds {
  require 0 <= times < out_of

  (quotient, remainder) = u64(times).div_wide(0, u64(out_of))
  Odds { range: Range(out_of), limit: quotient + u64(remainder > 0) }
}

// Which of 64 draws are successes, and where in the block the first success after them is.
data Successes { bits: u64 = 0, next: u32 = 0 }

pub type Draws {
  lanes: Lanes,  // as they are at the start of the block
  block_start: Size = 0,
  at: Size = 0,  // This counts from the block's start, and a skip may leave it past the end.

  // Most draws only decide a trial, so a block is always boiled down to a bit for each.
  successes: List<Successes> = [],
  odds: Odds = Odds(0, 1),  // what those bits were worked out for
  marked: Size = 0,         // how many are valid: none if the odds reject any draw in the block

  // The draws themselves are kept only while there's a call for them.
  values: List<u64> = [],
  stored: Size = 0,
  are_values_wanted: Bool = false,
}

pub fn Draws.new(seed: Int) -> Draws { Draws { lanes: Lanes(seed, lane_size) } }

// Returns a copy that has none of the block.
pub fn Draws.fork(self) -> Draws { Draws { lanes: @lanes, block_start: @block_start, at: @at } }

// How many draws have been used.
pub fn Draws.position(self) -> Int { @block_start + @at }

pub inline fn Draws.skip(edit self, count: Size) { @at += count }

inline fn Draws.next_fair(edit self, range: Range) -> u64 {
  loop {
    if @at >= @stored { @load(@odds, needs_values: true) }
    value = @values[@at]
    @at += 1
    @are_values_wanted = true
    if value *% range.size >= range.bias { return value }
  }
}

pub inline fn Draws.choose(edit self, range: Range) -> Int {
  Int(@next_fair(range).mul_high(range.size))
}

pub inline fn Draws.try_once(edit self, odds: Odds) -> Bool { @next_fair(odds.range) < odds.limit }

// Fills a slice with choices.
pub inline fn Draws.choose_many(edit self, range: Range, edit choices: [Int]) {
  @are_values_wanted = true
  if @at + choices.size <= @stored and scale(@values[@at..][..choices.size], range, edit choices) {
    @at += choices.size
  } else {
    @choose_each(range, edit choices)
  }
}

// Returns false if any draw is rejected.
simd fn scale(values: [u64], range: Range, edit choices: [Int]) -> Bool {
  require values.size == choices.size

  for k, value in values {
    if value *% range.size < range.bias { return false }
    choices[k] = Int(value.mul_high(range.size))
  }

  true
}

fn Draws.choose_each(edit self, range: Range, edit choices: [Int]) {
  for edit choice in choices { choice = @choose(range) }
}

// Makes trials until one succeeds or `limit` have failed, and returns how many failed.
pub inline fn Draws.count_failures(edit self, odds: Odds, limit: Size) -> Size {
  if @at < @marked and @odds == odds {
    distance = @next_success(@at) - @at
    if @at + distance < block_size {
      @at += min(distance + 1, limit)
      return min(distance, limit)
    }
  }

  @count_failures_across_blocks(odds, limit)
}

fn Draws.count_failures_across_blocks(edit self, odds: Odds, limit: Size) -> Size {
  var failures: Size = 0
  while failures < limit {
    if @at >= max(@marked, @stored) { @load(odds, needs_values: false) }
    if @marked == 0 or @odds != odds {
      if @try_once(odds) { break }
      failures += 1
      continue
    }

    distance = min(@next_success(@at) - @at, limit - failures)
    @at += max(distance, 1)
    if distance == 0 { break }
    failures += distance
  }

  failures
}

// Returns the block's size if there's none.
inline fn Draws.next_success(self, from: Size) -> Size {
  word = from / 64
  bits = @successes[word].bits >> (from % 64)
  later = Int(@successes[word].next)

  // Which of the two it is can't be predicted, so there's no branch.
  min(from + bits.trailing_zeros() + Int(bits == 0) * block_size, later)
}

// Makes trials, and skips `extra` draws after each one that succeeds.
pub fn Draws.skip_trials(edit self, odds: Odds, count: Size, extra: Size) {
  var left: Int = count
  while left > 0 {
    left -= @count_failures(odds, left) + 1
    if left >= 0 { @skip(extra) }
  }
}

// Works out the block that holds the next draw.
fn Draws.load(edit self, odds: Odds, needs_values: Bool) {
  passed = @at - @at % block_size
  @lanes.skip(passed)
  @block_start += passed
  @at -= passed

  @stored = if needs_values or @are_values_wanted { block_size } else { 0 }
  @are_values_wanted = false
  @successes.grow_to(block_size / 64, Successes {})
  @values.grow_to(@stored, 0)

  @odds = odds
  is_fair = generate(@lanes, odds, edit @successes, edit @values[..@stored])
  @marked = if is_fair { block_size } else { 0 }
}

// Fills `successes`, and `values` unless it's empty. Returns false if the odds reject any draw.
simd fn generate(
  start: Lanes,
  odds: Odds,
  edit successes: [Successes],
  edit values: [u64],
) -> Bool {
  require successes.size == block_size / 64

  var lanes = start, lowest = [u64.max_value(); lane_count]
  for word in 0..lane_size / 64 {
    var bits = [u64(0); lane_count]
    for tile in 0..8 {
      var rows = [[u64(0); lane_count]; 8]
      for k in 0..lane_count { bits[k] >>= 8 }
      for step in 0..8 {
        row = lanes.next()
        for k in 0..lane_count {
          bits[k] = if row[k] < odds.limit { bits[k] | (u64(1) << (56 + step)) } else { bits[k] }
          lowest[k] = min(lowest[k], row[k] *% odds.range.size)
        }

        rows[step] = row
      }

      if values.size == block_size {
        columns = interleave(interleave(interleave(rows)))
        for lane in 0..lane_count {
          for k in 0..8 {
            values[lane * lane_size + word * 64 + tile * 8 + k] = columns[lane][k]
          }
        }
      }
    }

    for lane in 0..lane_count { successes[lane * (lane_size / 64) + word].bits = bits[lane] }
  }

  var next: Int = block_size
  for word in reverse 0..block_size / 64 {
    bits = successes[word].bits
    successes[word].next = u32(next)
    next = min(64 * word + bits.trailing_zeros() + Int(bits == 0) * block_size, next)
  }

  lowest.all(low => low >= odds.range.bias)
}

// Three rounds of this turn rows into columns.
inline fn interleave(rows: [Row; 8]) -> [Row; 8] {
  var mixed = [[u64(0); 8]; 8]
  for r in 0..4 {
    (even, odd) = (rows[r], rows[r + 4])
    for k in 0..8 {
      mixed[2 * r][k] = if k % 2 == 0 { even[k / 2] } else { odd[k / 2] }
    }

    for k in 0..8 {
      mixed[2 * r + 1][k] = if k % 2 == 0 { even[4 + k / 2] } else { odd[4 + k / 2] }
    }
  }

  mixed
}
