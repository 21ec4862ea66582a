// Runs a plan, and tells a visitor which records it visits.
import ./draws { Draws, Range }
import ./irregular { Irregular }
import ./machine { Sum, Term }
import ./plan { Branch, Loop, Plan, Step, Target }

const max_picks = 64

pub trait Visitor {
  visit(edit self, site: Size, index: Int) fails Irregular

  // Visits one or more records that are the site's step apart.
  scan(edit self, site: Size, first: Int, count: Int) fails Irregular

  // Visits up to 64 records that were chosen at random.
  scatter(edit self, site: Size, indexes: [Int]) fails Irregular
}

pub type Runner { pub draws: Draws, variables: List<Int>, picks: [Int; max_picks] = [0; max_picks] }

pub fn Runner.new(plan: Plan, seed: Int) -> Runner {
  Runner { draws: Draws(seed), variables: List.filled(plan.variable_count, 0) }
}

// Returns a copy that takes little memory until it's run.
pub fn Runner.fork(self) -> Runner { Runner { draws: @draws.fork(), variables: @variables } }

pub fn Runner.set(edit self, variable: Size, value: Int) { @variables[variable] = value }

pub inline fn Runner.value(self, sum: Sum) -> Int {
  // Nearly every sum is this short, and a loop would take longer to start than to finish.
  match sum.terms {
    [] => sum.constant
    [a] => sum.constant + @term(a)
    [a, b] => sum.constant + @term(a) + @term(b)
    else => @long_value(sum)
  }
}

inline fn Runner.term(self, term: Term) -> Int { term.scale * @variables[term.register] }

fn Runner.long_value(self, sum: Sum) -> Int { sum.constant + sum.terms.sum(term => @term(term)) }

pub fn Runner.run<V: Visitor>(edit self, steps: [Step], edit visitor: V) {
  for step in steps {
    match step {
      :visit(target) => visitor.visit(target.site, @value(target.index))
      :pick(target) => visitor.scatter(target.site, [@value(target.index)])
      :draw(variable, bound) => @variables[variable] = @draws.choose(Range(@value(bound)))
      :branch(branch) => if @draws.try_once(branch.odds) { @run(branch.body, edit visitor) }
      :repeat(repeated) => @run_passes(repeated, 0, @value(repeated.count), edit visitor)
    }
  }
}

// Runs the passes of a loop from `start` up to `end`.
pub inline fn Runner.run_passes<V: Visitor>(
  edit self,
  repeated: Loop,
  start: Size,
  end: Size,
  edit visitor: V,
) {
  match repeated.body {
    :steps(steps) => for pass in start..end {
      @variables[repeated.variable] = pass
      @run(steps, edit visitor)
    }
    :scan(first) => if start < end {
      visitor.scan(first.site, @value(first.index) + start * first.step, end - start)
    }
    :trials(first, branch) =>
      @run_trials(repeated.variable, first, branch, start, end, edit visitor)
    :sample(first, range) => {
      base = @value(first.index)
      for pass in start..end by max_picks {
        edit picks = @picks[..min(end - pass, max_picks)]
        @draws.choose_many(range, edit picks)
        if (base, first.step) != (0, 1) {
          for edit pick in picks { pick = base + first.step * pick }
        }

        visitor.scatter(first.site, picks)
      }
    }
  }
}

inline fn Runner.run_trials<V: Visitor>(
  edit self,
  variable: Size,
  scanned: Target?,
  branch: Branch,
  start: Size,
  end: Size,
  edit visitor: V,
) {
  base = if scanned is some(first) { @value(first.index) } else { 0 }
  var pass = start
  while pass < end {
    success = pass + @draws.count_failures(branch.odds, end - pass)
    if scanned is some(first) {
      visitor.scan(first.site, base + pass * first.step, min(success + 1, end) - pass)
    }

    if success == end { break }
    @variables[variable] = success
    @run(branch.body, edit visitor)
    pass = success + 1
  }
}
