// Runs a plan, and tells a visitor which records it visits.
import ./draws { Draws, Range }
import ./machine { Sum }
import ./plan { Loop, Plan, Step }

pub trait Visitor { visit(edit self, site: Size, index: Size) }

pub type Runner { draws: Draws, variables: List<Int> }

pub fn Runner.new(plan: Plan, seed: Int) -> Runner {
  Runner { draws: Draws(seed), variables: List.filled(plan.variable_count, 0) }
}

pub inline fn Runner.value(self, sum: Sum) -> Int {
  var total = sum.constant
  for term in sum.terms { total += term.scale * @variables[term.register] }
  total
}

pub fn Runner.run<V: Visitor>(edit self, steps: [Step], edit visitor: V) {
  for step in steps {
    match step {
      :visit(target) => visitor.visit(target.site, @value(target.index))
      :draw(variable, bound) => @variables[variable] = @draws.choose(Range(@value(bound)))
      :branch(branch) => if @draws.try_once(branch.odds) { @run(branch.body, edit visitor) }
      :repeat(repeated) => @run_passes(repeated, 0, @value(repeated.count), edit visitor)
    }
  }
}

// Runs the passes of a loop from `start` up to `end`.
pub inline fn Runner.run_passes<V: Visitor>(
  edit self,
  repeated: Loop,
  start: Size,
  end: Size,
  edit visitor: V,
) {
  for pass in start..end {
    @variables[repeated.variable] = pass
    @run(repeated.body, edit visitor)
  }
}
