// Turns a program into a plan, by running its code once with sums in place of numbers.
import ./draws { Odds, Range }
import ./irregular { Flaw, Irregular, max_nesting, max_records_spanned, max_work }
import ./machine { Instruction, Program, Register, Sum, Term }
import ./memory { Access, Use }
import ./plan { Body, Branch, Loop, Plan, Site, Step, Target }
import ./records { ByteCount }
import ./variables { Variables }

type Compiler {
  program: read Program,
  registers: List<Sum?>,  // none if the value isn't a sum of variables
  variables: Variables = Variables(),
  sites: List<Site> = [],
  site_numbers: Map<Site, Size> = Map(),
  work_left: Int = max_work,
}

// Fails unless the program can't fault, and each access always falls on the same fields.
pub fn compile(program: Program) -> Plan fails Irregular {
  var compiler = Compiler {
    program,
    registers: List<Sum?>.filled(program.register_names.size, Sum {}),
  }

  steps = compiler.block(0, program.code.size, runs: 1) catch TooDeep(_) {
    fail Irregular.deep_nesting
  }

  Plan { sites: compiler.sites, steps, variable_count: compiler.variables.count() }
}

// A visit that the next access may add to.
data OpenVisit { site: Site, index: Sum }

// `runs` is the most times that the block can run.
fn Compiler.block(edit self, start: Size, end: Size, runs: Int) -> List<Step> {
  max_depth max_nesting

  var steps = List<Step>(), visits = List<OpenVisit>(), at = start
  while at < end {
    Instruction { operation, line } = @program.code[at]
    at += 1
    _ = @spend(runs, 1)
    if operation is not (:set(_, _) | :access(_, _)) { @close(edit visits, edit steps) }
    {
      match operation {
        :set(register, sum) => @registers[register] = @evaluate(sum)
        :access(address, size) => {
          _ = @spend(runs, size)
          @access(@evaluate(address), size, edit visits)
        }
        :draw(register, bound) => steps.push(@draw(register, @evaluate(bound)))
        :begin_loop(register, count, exit) => {
          steps.append(@repeat(register, @evaluate(count), at, exit - 1, runs))
          at = exit
        }
        :chance(times, out_of, exit) => {
          steps.append(@chance(times, out_of, at, exit, runs))
          at = exit
        }
        :end_loop(_, _) => panic("a loop's end is skipped along with its body")
      }
    } catch Flaw(flaw) {
      fail Irregular.statement(line, flaw)
    }
  }

  @close(edit visits, edit steps)
  steps
}

fn Compiler.spend(edit self, runs: Int, each: Int) -> Int {
  if each > @work_left / runs { fail Irregular.too_much_work }
  @work_left -= runs * each
  runs * each
}

fn Compiler.evaluate(self, sum: Sum) -> Sum {
  claim if succeeds { result.terms.size <= 64 }

  var total = Sum { constant: sum.constant }
  for term in sum.terms {
    value = @registers[term.register] else fail Flaw.not_a_short_sum
    total = @variables.combine(total, term.scale, value)
  }

  total
}

// Maps the access at its lowest address, and checks that the others are whole records from there.
fn Compiler.access(self, address: Sum, size: ByteCount, edit visits: List<OpenVisit>) {
  memory = @program.memory
  (low, high) = @variables.bounds(address)
  array = memory.arrays.get(memory.arrays.partition_point(each => each.end <= low))
    else fail Flaw.might_fault
  stride = memory.records[array.record].size
  if low < array.base or high > array.end - size { fail Flaw.might_fault }
  if size / stride > max_records_spanned { fail Irregular.wide_access }
  if address.terms.any(term => term.scale % stride != 0) { fail Flaw.varying_fields }

  var found = List<Use>(), left: Access? = Access { address: low, size }
  while left is some(rest) {
    left = memory.add_uses(rest, edit found) catch _ { panic("the access is inside the array") }
  }

  terms = address.terms.map(term => Term { register: term.register, scale: term.scale / stride })
  for use in found {
    index = Sum {
      constant: use.index + (address.constant - low) / stride,
      terms: terms.sorted_by(term => term.register),
    }

    if not (visits.last() is some(last) and last.site.array == use.array and last.index == index) {
      site = Site { array: use.array, uses: [], is_scattered: @variables.is_random(index) }
      visits.push(OpenVisit { site, index })
    }

    visits[visits.size - 1].site.uses.push(Use { ..use, index: 0 })
  }
}

fn Compiler.close(edit self, edit visits: List<OpenVisit>, edit steps: List<Step>) {
  for visit in visits {
    target = Target { site: @number_of(visit.site), index: visit.index }
    steps.push(if visit.site.is_scattered { :pick(target) } else { :visit(target) })
  }

  visits.clear()
}

fn Compiler.number_of(edit self, site: Site) -> Size {
  number = @site_numbers.get_or_insert(site, @sites.size)
  if number == @sites.size { @sites.push(site) }
  number
}

fn Compiler.draw(edit self, register: Register, bound: Sum) -> Step {
  (low, high) = @variables.bounds(bound)
  if low < 1 { fail Flaw.might_fault }

  (variable, choice) = @variables.add(high - 1, is_random: true)
  @registers[register] = choice
  :draw(variable, bound)
}

fn Compiler.chance(
  edit self,
  times: Int,
  out_of: Int,
  start: Size,
  end: Size,
  runs: Int,
) -> List<Step> {
  var body = @block(start, end, runs)
  if times == out_of {
    // A certainty still uses up a draw.
    body.insert(0, :draw(@variables.add(0, is_random: true).0, Sum { constant: out_of }))
    return body
  }

  for register, _ in @changes(start, end) { @registers[register] = none }
  [:branch(Branch { odds: Odds(times, out_of), body })]
}

fn Compiler.repeat(
  edit self,
  counter: Register,
  count: Sum,
  start: Size,
  end: Size,
  runs: Int,
) -> List<Step> {
  (low, high) = @variables.bounds(count)
  if low < 0 { fail Flaw.might_fault }
  if high == 0 {
    @registers[counter] = count
    return []
  }

  (variable, index) = @variables.add(high - 1, is_random: false)
  var afterward = Map<Register, Sum?>()
  for register, change in @changes(start, end) {
    {
      afterward[register] = @advanced(register, change, count)
      @registers[register] = @advanced(register, change, index)
    } catch flaw {
      fail Irregular.statement(@line_advancing(register, start, end), flaw)
    }
  }

  afterward[counter] = count
  @registers[counter] = index
  body = @block(start, end, @spend(runs, high))
  for register, value in afterward { @registers[register] = value }
  [:repeat(Loop { variable, count, body: @fused(variable, body) else :steps(body) })]
}

// Returns a special form for the body of the loop whose index is `variable`, if one fits.
fn Compiler.fused(edit self, variable: Size, body: [Step]) -> Body? {
  match body {
    [:visit(target)] => :scan(try @as_scan(target, variable))
    [:visit(target), :branch(branch)] => :trials(try @as_scan(target, variable), branch)
    [:branch(branch)] => :trials(none, branch)
    [:draw(choice, bound), :pick(target)] => {
      if not bound.terms.is_empty() or target.index.scale_of(variable) != 0 { return none }
      Target { site, index, .. } = target
      first = Target { site, index: index.without(choice), step: index.scale_of(choice) }
      :sample(first, Range(bound.constant))
    }
    else => none
  }
}

fn Compiler.as_scan(edit self, target: Target, variable: Size) -> Target? {
  step = target.index.scale_of(variable)
  if step <= 0 { return none }

  site = @number_of(Site { ..@sites[target.site], step })
  Target { site, index: target.index.without(variable), step }
}

fn Compiler.advanced(self, register: Register, change: Int?, passes: Sum) -> Sum? {
  @variables.combine(try @registers[register], try change, passes)
}

// Returns the line of the statement in a block that adds the most to a register.
fn Compiler.line_advancing(self, register: Register, start: Size, end: Size) -> Int {
  largest = @program.code[start..end].max_by(instruction => match instruction.operation {
    :set(target, sum) if target == register => i128(sum.constant).abs()
    else => -1
  })

  largest?.line else panic("a block that changes a register isn't empty")
}

// Returns each register that a block sets, with the constant that the block adds to it if that's
// all it does, as with a running pointer.
fn Compiler.changes(self, start: Size, end: Size) -> Map<Register, Int?> {
  max_depth max_nesting

  var found = Map<Register, Int?>(), at = start
  while at < end {
    operation = @program.code[at].operation
    at += 1
    match operation {
      :set(register, sum) if sum.terms == [Term { register, scale: 1 }] =>
        add_change(edit found, register, sum.constant, times: 1)
      :set(register, _) | :draw(register, _) | :end_loop(register, _) => found[register] = none
      :begin_loop(_, count, exit) => {
        times: Int? = if count.terms.is_empty() { count.constant } else { none }
        for register, change in @changes(at, exit) {
          add_change(edit found, register, change, times)
        }

        at = exit
      }
      :chance(_, _, exit) => {
        for register, _ in @changes(at, exit) { found[register] = none }
        at = exit
      }
      :access(_, _) => {}
    }
  }

  found
}

fn add_change(edit changes: Map<Register, Int?>, register: Register, change: Int?, times: Int?) {
  edit total = changes.get_or_insert(register, 0)
  total = multiply_add(change, times, total)
}

fn multiply_add(a: Int?, b: Int?, c: Int?) -> Int? {
  (try (try a).checked_mul(try b)).checked_add(try c)
}
