// The invented machine. Its memory holds no data: a program only computes addresses and accesses
// them. Every loop has a count, so every program ends.
import random
import ./memory { Memory, Unmapped, Use }
import ./records { ByteCount }

// A trace is passed on in batches of this many uses, and is never kept whole.
const batch_size = 8192

pub type Register = Size

// A constant plus multiples of registers.
pub data Sum { constant: Int = 0, terms: List<Term> = [] }
pub data Term { register: Register, scale: Int }

// `exit` and `body` are positions in the program's code.
pub type Operation =
  | set(Register, Sum)
  | draw(Register, bound: Sum)
  | access(address: Sum, ByteCount)
  | begin_loop(Register, count: Sum, exit: Size)
  | end_loop(Register, body: Size)
  | chance(times: Int, out_of: Int, exit: Size)

pub data Instruction { operation: Operation, line: Int }
pub data Program { memory: Memory, code: List<Instruction>, register_count: Size }

pub data Fault { line: Int, reason: FaultReason }
pub type FaultReason = overflow | negative_count(Int) | empty_range(Int) | unmapped(address: Int)

pub fn Fault.message(self) -> Text {
  match @reason {
    :overflow => "the arithmetic overflows 64 bits"
    :negative_count(count) => "a loop can't run {count} times"
    :empty_range(bound) => "random needs a bound of at least 1, not {bound}"
    :unmapped(address) => "the access at address {address} isn't wholly inside an array"
  }
}

// A running loop. It keeps its own count, so that setting its register can't make it endless.
data Loop { index: Int, count: Int }

inline fn Sum.value(self, registers: [Int], line: Int) -> Int {
  var total = @constant
  for term in @terms {
    product = registers[term.register].checked_mul(term.scale)
      else fail Fault { line, reason: :overflow }
    total = total.checked_add(product) else fail Fault { line, reason: :overflow }
  }

  total
}

// Runs the program, and passes each use of a field to `consume`, in order. It reads nothing but its
// arguments, so running it again with the same seed replays the same trace.
pub fn Program.trace(self, seed: Int, consume: fn([Use])) uses nothing {
  var registers = List.filled(@register_count, 0), loops = List<Loop>()
  var rng = random.new(seed), batch = List<Use>(), next = 0
  while next < @code.size {
    Instruction { operation, line } = @code[next]
    next += 1
    match operation {
      :set(register, sum) => registers[register] = sum.value(registers, line)
      :draw(register, sum) => {
        bound = sum.value(registers, line)
        if bound < 1 { fail Fault { line, reason: :empty_range(bound) } }
        registers[register] = rng.below(bound)
      }
      :access(sum, size) => {
        address = sum.value(registers, line)
        @memory.each_use(address, size, use => {
          batch.push(use)
          if batch.size == batch_size {
            consume(batch)
            batch.clear()
          }
        }) catch Unmapped(_) {
          fail Fault { line, reason: :unmapped(address) }
        }
      }
      :begin_loop(register, sum, exit) => {
        count = sum.value(registers, line)
        if count < 0 { fail Fault { line, reason: :negative_count(count) } }
        registers[register] = 0
        if count == 0 { next = exit } else { loops.push(Loop { index: 0, count }) }
      }
      :end_loop(register, body) => {
        edit running = loops[loops.size - 1]
        running.index += 1
        registers[register] = running.index
        if running.index < running.count { next = body } else { _ = loops.pop() }
      }
      :chance(times, out_of, exit) => if rng.below(out_of) >= times { next = exit }
    }
  }

  consume(batch)
}
