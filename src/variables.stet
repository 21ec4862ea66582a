// What's known about a plan's variables, and so about any sum of them.
import ./irregular { Flaw, max_terms }
import ./machine { Sum, Term }

// A sum whose parts add up to no more than this, ignoring their signs, can't overflow in any order.
const max_magnitude = 1 << 62

// It's always from 0 to `highest`.
data Variable { highest: Int, is_random: Bool }

pub type Variables { all: List<Variable> = [] }

pub fn Variables.new() -> Variables { Variables {} }
pub fn Variables.count(self) -> Size { @all.size }

// Returns a new variable, and its value.
pub fn Variables.add(edit self, highest: Int, is_random: Bool) -> (Size, Sum) {
  variable = @all.size
  @all.push(Variable { highest, is_random })
  (
    variable,
    if highest > 0 { Sum { terms: [Term { register: variable, scale: 1 }] } } else { Sum {} },
  )
}

// Returns `base + scale * other`, with one term for each variable. It fails if that could overflow,
// or has too many terms.
pub fn Variables.combine(self, take base: Sum, scale: Int, other: Sum) -> Sum {
  // Every register's value is built here. So however long a program is, its sums stay short.
  claim if succeeds { result.terms.size <= 64 }

  if @magnitude(base) + i128(scale).abs() * @magnitude(other) > max_magnitude {
    fail Flaw.might_fault
  }

  base.constant += scale * other.constant
  for term in other.terms {
    if edit base.terms.first_where(each => each.register == term.register) is some(alike) {
      alike.scale += scale * term.scale
    } else {
      base.terms.push(Term { register: term.register, scale: scale * term.scale })
    }
  }

  base.terms.retain(term => term.scale != 0)
  if base.terms.size > max_terms { fail Flaw.not_a_short_sum }
  base
}

fn Variables.magnitude(self, sum: Sum) -> i128 {
  var total = i128(sum.constant).abs()
  for term in sum.terms {
    total += i128(term.scale).abs() * i128(@all[term.register].highest)
  }

  total
}

// Returns the least and the most that a sum can be.
pub fn Variables.bounds(self, sum: Sum) -> (Int, Int) {
  var low = sum.constant, high = sum.constant
  for term in sum.terms {
    extreme = term.scale * @all[term.register].highest
    if extreme < 0 { low += extreme } else { high += extreme }
  }

  (low, high)
}

pub fn Variables.is_random(self, sum: Sum) -> Bool {
  sum.terms.any(term => @all[term.register].is_random)
}
