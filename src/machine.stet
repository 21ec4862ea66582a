// The invented machine. Its memory holds no data: a program only computes addresses and accesses
// them. Every loop has a count, so every program ends.
import parallel
import random
import ./memory { Access, Guess, Memory, Use }
import ./records { ByteCount }

// A trace is passed on in batches of about this many uses, and is never kept whole.
const batch_size = 32_768

// A run is *long* once it has passed any of these.
const max_short_accesses = 1_000_000
const max_short_uses = 10_000_000
const max_short_statements = 100_000_000

pub type Register = Size

// A constant plus multiples of registers.
pub data Sum { constant: Int = 0, terms: List<Term> = [] }
pub data Term { register: Register, scale: Int }

pub fn Sum.scale_of(self, register: Register) -> Int {
  @terms.sum(term => if term.register == register { term.scale } else { 0 })
}

pub fn Sum.without(self, register: Register) -> Sum {
  Sum { constant: @constant, terms: @terms.filter(term => term.register != register) }
}

// `exit` and `body` are positions in the program's code.
pub type Operation =
  | set(Register, Sum)
  | draw(Register, bound: Sum)
  | access(address: Sum, ByteCount)
  | begin_loop(Register, count: Sum, exit: Size)
  | end_loop(Register, body: Size)
  | chance(times: Int, out_of: Int, exit: Size)

pub data Instruction { operation: Operation, line: Int }
pub data Program { memory: Memory, code: List<Instruction>, register_names: List<Text> }

// The names of all of its records, arrays and registers.
pub fn Program.names(self) -> Set<Text> {
  record_names = @memory.records.map(record => record.name)
  Set.of(record_names + @memory.arrays.map(array => array.name) + @register_names)
}

pub data Fault { line: Int, reason: FaultReason }
pub type FaultReason = overflow | negative_count(Int) | empty_range(Int) | unmapped(address: Int)

pub fn Fault.message(self) -> Text {
  match @reason {
    :overflow => "the arithmetic overflows 64 bits"
    :negative_count(count) => "a loop can't run {count} times"
    :empty_range(bound) => "random needs a bound of at least 1, not {bound}"
    :unmapped(address) => "the access at address {address} isn't wholly inside an array"
  }
}

// A running loop. It keeps its own count, so that setting its register can't make it endless.
data Loop { index: Int, count: Int }

inline fn Sum.value(self, registers: [Int], line: Int) -> Int {
  // Most sums have one term, and a loop would take longer to start than to finish.
  if @terms is [only] { return only.added_to(@constant, registers, line) }

  var total = @constant
  for term in @terms { total = term.added_to(total, registers, line) }
  total
}

inline fn Term.added_to(self, total: Int, registers: [Int], line: Int) -> Int {
  product = registers[@register].checked_mul(@scale) else fail Fault { line, reason: :overflow }
  total.checked_add(product) else fail Fault { line, reason: :overflow }
}

// A trace that may be any length.
pub spec data Trace { uses: List<Use> }

// Whether this is all that the program does with a seed, if it doesn't fault.
pub spec fn Program.has_trace(self, seed: Int, trace: [Use]) -> Bool {
  Run(self, seed).goes_on_to(self, trace)
}

spec fn Run.goes_on_to(self, program: Program, rest: [Use]) -> Bool {
  decreases rest.size

  (later, batch) = @next_batch(program) else return false
  if batch.is_empty() { return rest.is_empty() }
  batch.is_prefix_of(rest) and later.goes_on_to(program, rest[batch.size..])
}

// Only proofs call this, since they can't edit a run.
fn Run.next_batch(self, program: Program) -> (Run, List<Use>)? {
  var run = copy self, batch = List<Use>()
  {
    if run.fill(program, edit batch) is :became_long { _ = run.fill(program, edit batch) }
  } catch _ {
    return none
  }

  (run, batch)
}

// Runs the program, and passes each use of a field to `consume`, in order.
pub fn Program.trace(self, seed: Int, on_long: fn(), consume: nonblocking fn([Use])) uses nothing {
  var tracer = Tracer(self, seed, on_long)
  while not tracer.ready.is_empty() { tracer.advance(self, on_long, consume) }
}

// Hands out a trace in batches. It reads nothing but the program and the seed. Its methods call
// `on_long` at the moment that the run becomes long.
pub type Tracer {
  run: Box<Run>,  // On the stack, it could share a cache line with what the consumer writes.
  pub readonly ready: List<Use> = [],  // the next batch, which is empty only at the end
  upcoming: List<Use> = [],
}

// Whether these are the uses that haven't been consumed.
pub spec fn Tracer.has_left(self, program: Program, rest: [Use]) -> Bool {
  if @ready.is_empty() { return rest.is_empty() }
  @ready.is_prefix_of(rest) and @run.goes_on_to(program, rest[@ready.size..])
}

pub fn Tracer.new(program: Program, seed: Int, on_long: fn()) -> Tracer uses nothing {
  claim if succeeds {
    every trace: Trace {
      result.has_left(program, trace.uses) == program.has_trace(seed, trace.uses)
    }
  }

  var tracer = Tracer { run: Box.of(Run(program, seed)) }
  tracer.refill(program, on_long, meanwhile: _ => {})
  tracer
}

// Consumes the batch that's ready, while another core makes the next.
pub inline fn Tracer.advance(
  edit self,
  program: Program,
  on_long: fn(),
  consume: nonblocking fn([Use]),
) uses nothing {
  require not @ready.is_empty()
  claim if succeeds {
    every rest: Trace {
      (old self).has_left(program, rest.uses)
        == ((old @ready).is_prefix_of(rest.uses)
          and @has_left(program, rest.uses[old @ready.size..]))
    }
  }

  @refill(program, on_long, meanwhile: consume)
}

// Makes the next batch ready. `meanwhile` is given the one that it replaces.
inline fn Tracer.refill(
  edit self,
  program: Program,
  on_long: fn(),
  meanwhile: nonblocking fn([Use]),
) uses nothing {
  @upcoming.clear()
  (_, pause) =
    parallel.both_complete(() => meanwhile(@ready), () => @run.fill(program, edit @upcoming))
  if pause is :became_long {
    on_long()
    _ = @run.fill(program, edit @upcoming)
  }

  swap(edit @ready, edit @upcoming)
}

// A run of a program, which pauses whenever it has filled a batch.
type Run {
  registers: List<Int>,
  guesses: List<Guess?>,  // where each instruction's last access fell
  rng: random.Rng,
  loops: List<Loop> = [],
  next: Size = 0,
  unfinished: Access? = none,  // One access may span more records than a batch can hold.
  done: Work = Work {},        // It's no longer counted once the run is long.
}

// An `end` isn't a statement, but each pass of a loop counts as one, as it begins.
data Work { accesses: Int = 0, use_count: Int = 0, statements: Int = 0 }

inline fn Work.plus(self, other: Work) -> Work {
  Work {
    accesses: @accesses + other.accesses,
    use_count: @use_count + other.use_count,
    statements: @statements + other.statements,
  }
}

inline fn Work.is_long(self) -> Bool {
  claim result == (@accesses > 1_000_000 or @use_count > 10_000_000 or @statements > 100_000_000)

  @accesses > max_short_accesses
    or @use_count > max_short_uses
    or @statements > max_short_statements
}

fn Run.new(program: Program, seed: Int) -> Run {
  Run {
    registers: List.filled(program.register_names.size, 0),
    guesses: List<Guess?>.filled(program.code.size, none),
    rng: random.new(seed),
  }
}

type Pause = finished_batch | became_long

// Fills a batch with the trace's next uses. A finished one is empty only if the program has ended.
//
// It stops partway when the run becomes long, and has to be called again. That news can't wait
// for the batch, since the run may fault first, or go on and on touching only padding.
fn Run.fill(edit self, program: Program, edit batch: List<Use>) -> Pause {
  // That happens just as a count passes its limit, and so only once.
  claim if (old @done).is_long() { @done.is_long() }
  claim (not (old @done).is_long() and @done.is_long()) == (succeeds and result == :became_long)

  // Until then, no use goes uncounted.
  claim if succeeds and not (old @done).is_long() {
    @done.use_count == old @done.use_count + batch.size - old batch.size
  }

  // Counting slows a replay by several percent, so a long run gets its own copy of the loop.
  if @done.is_long() {
    @fill_in_steps(program, edit batch, is_counting: false)
  } else {
    @fill_in_steps(program, edit batch, is_counting: true)
  }
}

inline fn Run.fill_in_steps(
  edit self,
  program: Program,
  edit batch: List<Use>,
  is_counting: Bool,
) -> Pause {
  while batch.size < batch_size {
    size_before = batch.size
    var work = Work {}
    if @unfinished is some(rest) {
      @unfinished = program.memory.add_uses(rest, edit batch) catch _ {
        panic("the whole access was checked when it began")
      }
    } else if @next < program.code.size {
      work = @step(program, edit batch)
    } else {
      break
    }

    if is_counting {
      @done = @done.plus(Work { ..work, use_count: batch.size - size_before })
      if @done.is_long() { return :became_long }
    }
  }

  :finished_batch
}

// Runs one instruction, and returns what it counts for, apart from its uses.
inline fn Run.step(edit self, program: Program, edit batch: List<Use>) -> Work {
  at = @next
  Instruction { operation, line } = program.code[at]
  @next += 1
  match operation {
    :set(register, sum) => @registers[register] = sum.value(@registers, line)
    :draw(register, sum) => {
      bound = sum.value(@registers, line)
      if bound < 1 { fail Fault { line, reason: :empty_range(bound) } }
      @registers[register] = @rng.below(bound)
    }
    :access(sum, size) => {
      address = sum.value(@registers, line)
      @begin_access(program.memory, at, Access { address, size }, edit batch) catch _ {
        fail Fault { line, reason: :unmapped(address) }
      }

      return Work { accesses: 1, statements: 1 }
    }
    :begin_loop(register, sum, exit) => {
      count = sum.value(@registers, line)
      if count < 0 { fail Fault { line, reason: :negative_count(count) } }
      @registers[register] = 0
      if count == 0 { @next = exit } else { @loops.push(Loop { index: 0, count }) }
      return Work { statements: 1 + Int(count > 0) }
    }
    :end_loop(register, body) => {
      edit running = @loops[@loops.size - 1]
      running.index += 1
      @registers[register] = running.index
      is_repeating = running.index < running.count
      if is_repeating { @next = body } else { _ = @loops.pop() }
      return Work { statements: Int(is_repeating) }
    }
    :chance(times, out_of, exit) => if @rng.below(out_of) >= times { @next = exit }
  }

  Work { statements: 1 }
}

// An instruction nearly always touches the same field as it did last time, so that's tried first.
inline fn Run.begin_access(
  edit self,
  memory: Memory,
  at: Size,
  access: Access,
  edit batch: List<Use>,
) {
  if @guesses[at] is some(guess) and guess.check(access) is some(use) { return batch.push(use) }

  @unfinished = memory.add_uses(access, edit batch)
  @guesses[at] = batch.last().map(use => memory.guess(use.array, use.field))
}
