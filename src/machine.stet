// The invented machine. Its memory holds no data: a program only computes addresses and accesses
// them. Every loop has a count, so every program ends.
import parallel
import random
import ./memory { Access, Guess, Memory, Use }
import ./records { ByteCount }

// A trace is passed on in batches of about this many uses, and is never kept whole.
const batch_size = 32_768

pub type Register = Size

// A constant plus multiples of registers.
pub data Sum { constant: Int = 0, terms: List<Term> = [] }
pub data Term { register: Register, scale: Int }

pub fn Sum.scale_of(self, register: Register) -> Int {
  @terms.sum(term => if term.register == register { term.scale } else { 0 })
}

pub fn Sum.without(self, register: Register) -> Sum {
  Sum { constant: @constant, terms: @terms.filter(term => term.register != register) }
}

// `exit` and `body` are positions in the program's code.
pub type Operation =
  | set(Register, Sum)
  | draw(Register, bound: Sum)
  | access(address: Sum, ByteCount)
  | begin_loop(Register, count: Sum, exit: Size)
  | end_loop(Register, body: Size)
  | chance(times: Int, out_of: Int, exit: Size)

pub data Instruction { operation: Operation, line: Int }
pub data Program { memory: Memory, code: List<Instruction>, register_count: Size }

pub data Fault { line: Int, reason: FaultReason }
pub type FaultReason = overflow | negative_count(Int) | empty_range(Int) | unmapped(address: Int)

pub fn Fault.message(self) -> Text {
  match @reason {
    :overflow => "the arithmetic overflows 64 bits"
    :negative_count(count) => "a loop can't run {count} times"
    :empty_range(bound) => "random needs a bound of at least 1, not {bound}"
    :unmapped(address) => "the access at address {address} isn't wholly inside an array"
  }
}

// A running loop. It keeps its own count, so that setting its register can't make it endless.
data Loop { index: Int, count: Int }

inline fn Sum.value(self, registers: [Int], line: Int) -> Int {
  // Most sums have one term, and a loop would take longer to start than to finish.
  if @terms is [only] { return only.added_to(@constant, registers, line) }

  var total = @constant
  for term in @terms { total = term.added_to(total, registers, line) }
  total
}

inline fn Term.added_to(self, total: Int, registers: [Int], line: Int) -> Int {
  product = registers[@register].checked_mul(@scale) else fail Fault { line, reason: :overflow }
  total.checked_add(product) else fail Fault { line, reason: :overflow }
}

// Runs the program, and passes each use of a field to `consume`, in order. It reads nothing but its
// arguments, so running it again with the same seed replays the same trace. The next batch is made
// on another core while this one is consumed.
pub fn Program.trace(self, seed: Int, consume: nonblocking fn([Use])) uses nothing {
  // On the stack, the run could share a cache line with what the consumer writes.
  var run = Box.of(Run(self, seed)), ready = List<Use>(), upcoming = List<Use>()
  run.fill(self, edit ready)
  while not ready.is_empty() {
    _ = parallel.both_complete(() => consume(ready), () => run.fill(self, edit upcoming))
    swap(edit ready, edit upcoming)
  }
}

// A run of a program, which pauses whenever it has filled a batch.
type Run {
  registers: List<Int>,
  guesses: List<Guess?>,  // where each instruction's last access fell
  rng: random.Rng,
  loops: List<Loop> = [],
  next: Size = 0,
  unfinished: Access? = none,  // One access may span more records than a batch can hold.
}

fn Run.new(program: Program, seed: Int) -> Run {
  Run {
    registers: List.filled(program.register_count, 0),
    guesses: List<Guess?>.filled(program.code.size, none),
    rng: random.new(seed),
  }
}

// Replaces the batch with the trace's next uses. It's left empty only if the program has ended.
fn Run.fill(edit self, program: Program, edit batch: List<Use>) {
  batch.clear()
  while batch.size < batch_size {
    if @unfinished is some(rest) {
      @unfinished = program.memory.add_uses(rest, edit batch) catch _ {
        panic("the whole access was checked when it began")
      }
    } else if @next < program.code.size {
      @step(program, edit batch)
    } else {
      break
    }
  }
}

inline fn Run.step(edit self, program: Program, edit batch: List<Use>) {
  at = @next
  Instruction { operation, line } = program.code[at]
  @next += 1
  match operation {
    :set(register, sum) => @registers[register] = sum.value(@registers, line)
    :draw(register, sum) => {
      bound = sum.value(@registers, line)
      if bound < 1 { fail Fault { line, reason: :empty_range(bound) } }
      @registers[register] = @rng.below(bound)
    }
    :access(sum, size) => {
      address = sum.value(@registers, line)
      @begin_access(program.memory, at, Access { address, size }, edit batch) catch _ {
        fail Fault { line, reason: :unmapped(address) }
      }
    }
    :begin_loop(register, sum, exit) => {
      count = sum.value(@registers, line)
      if count < 0 { fail Fault { line, reason: :negative_count(count) } }
      @registers[register] = 0
      if count == 0 { @next = exit } else { @loops.push(Loop { index: 0, count }) }
    }
    :end_loop(register, body) => {
      edit running = @loops[@loops.size - 1]
      running.index += 1
      @registers[register] = running.index
      if running.index < running.count { @next = body } else { _ = @loops.pop() }
    }
    :chance(times, out_of, exit) => if @rng.below(out_of) >= times { @next = exit }
  }
}

// An instruction nearly always touches the same field as it did last time, so that's tried first.
inline fn Run.begin_access(
  edit self,
  memory: Memory,
  at: Size,
  access: Access,
  edit batch: List<Use>,
) {
  if @guesses[at] is some(guess) and guess.check(access) is some(use) { return batch.push(use) }

  @unfinished = memory.add_uses(access, edit batch)
  @guesses[at] = batch.last().map(use => memory.guess(use.array, use.field))
}
