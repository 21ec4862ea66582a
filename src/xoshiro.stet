// The generator behind std's `random`, xoshiro256**, run at eight places in its sequence at once.
//
// A step is linear over bits. So the state after n steps is a sum of the next 256 states, chosen by
// the remainder of x^n divided by the step's characteristic polynomial.

pub const lane_count = 8

pub type Row = [u64; lane_count]

// Bit i of the words, from the lowest, is the coefficient of x^i.
type Polynomial = [u64; 4]

// This leaves out the leading term, x^256.
const characteristic: Polynomial = [
  0x9d11_6f2b_b0f0_f001, 0x0280_002b_cefd_1a5e, 0x04b4_edcf_2625_9f85, 0x0003_c03c_3f3e_cb19,
]

// `leaps[n]` moves a generator on by 2^n steps.
const leaps: [Polynomial; 63] = repeated_squares()

fn repeated_squares() -> [Polynomial; 63] {
  var squares = [[u64(2), 0, 0, 0]; 63]
  for n in 1..63 { squares[n] = square(squares[n - 1]) }
  squares
}

fn square(factor: Polynomial) -> Polynomial {
  var product = [u64(0); 4]
  for power in reverse 0..256 {
    overflows = has_term(product, 255)
    for word in reverse 0..4 {
      product[word] = (product[word] <<% 1) | (if word > 0 { product[word - 1] >> 63 } else { 0 })
      if overflows { product[word] ^= characteristic[word] }
      if has_term(factor, power) { product[word] ^= factor[word] }
    }
  }

  product
}

inline fn has_term(polynomial: Polynomial, power: Size) -> Bool {
  (polynomial[power / 64] >> (power % 64)) & 1 == 1
}

pub type Lanes { a: Row, b: Row, c: Row, d: Row }

// Lane 0 is `random.new(seed)`, and each of the others is `spacing` steps ahead of the one before.
pub fn Lanes.new(seed: Int, spacing: Size) -> Lanes {
  var ahead = Lanes {
    a: [split_mix(seed, 1); lane_count],
    b: [split_mix(seed, 2); lane_count],
    c: [split_mix(seed, 3); lane_count],
    d: [split_mix(seed, 4); lane_count],
  }

  var lanes = ahead
  for k in 1..lane_count {
    ahead.skip(spacing)
    (lanes.a[k], lanes.b[k]) = (ahead.a[k], ahead.b[k])
    (lanes.c[k], lanes.d[k]) = (ahead.c[k], ahead.d[k])
  }

  lanes
}

// The nth number from SplitMix64.
fn split_mix(seed: Int, n: u64) -> u64 {
  var mixed = u64.wrap(seed) +% n *% 0x9e37_79b9_7f4a_7c15
  mixed = (mixed ^ (mixed >> 30)) *% 0xbf58_476d_1ce4_e5b9
  mixed = (mixed ^ (mixed >> 27)) *% 0x94d0_49bb_1331_11eb
  mixed ^ (mixed >> 31)
}

pub inline fn Lanes.next(edit self) -> Row {
  var row = [u64(0); lane_count]
  for k in 0..lane_count {
    (a, b, c, d) = (@a[k], @b[k], @c[k], @d[k])
    row[k] = (b *% 5).rotate_left(7) *% 9
    @a[k] = a ^ d ^ b
    @b[k] = b ^ c ^ a
    @c[k] = (b <<% 17) ^ c ^ a
    @d[k] = (d ^ b).rotate_left(45)
  }

  row
}

pub fn Lanes.skip(edit self, steps: Size) {
  for power in 0..u64(steps).bit_width() {
    if (steps >> power) & 1 == 1 { self = leap(self, leaps[power]) }
  }
}

simd fn leap(start: Lanes, polynomial: Polynomial) -> Lanes {
  zero = [u64(0); lane_count]
  var lanes = start, sum = Lanes { a: zero, b: zero, c: zero, d: zero }
  for power in 0..256 {
    if has_term(polynomial, power) {
      for k in 0..lane_count {
        sum.a[k] ^= lanes.a[k]
        sum.b[k] ^= lanes.b[k]
        sum.c[k] ^= lanes.c[k]
        sum.d[k] ^= lanes.d[k]
      }
    }

    _ = lanes.next()
  }

  sum
}
