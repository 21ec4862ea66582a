// Finds where a loop's random choices will have got to by a later pass, without visiting anything.
// It may overlook a rejected draw, so its answer is only a guess.
import ./draws { Odds }
import ./plan { Body, Branch, Loop, Step }
import ./runner { Runner, Visitor }

// The draws that some code uses. Each of the trials uses `extra` more if it succeeds.
type Demand = fixed(Int) | trials(count: Int, Odds, extra: Int) | other

pub fn skip_passes(edit running: Runner, repeated: Loop, start: Size, end: Size) {
  match demand_of_pass(repeated.body).times(end - start) {
    :fixed(count) => running.draws.skip(count)
    :trials(count, odds, extra) => running.draws.skip_trials(odds, count, extra)
    :other => {
      var nobody = Nobody {}
      running.run_passes(repeated, start, end, edit nobody) catch _ { panic("nobody gives up") }
    }
  }
}

type Nobody {}

Nobody is Visitor {
  fn visit(edit self, _site: Size, _index: Int) {}
  fn scan(edit self, _site: Size, _first: Int, _count: Int) {}
  fn scatter(edit self, _site: Size, _indexes: [Int]) {}
}

fn Demand.times(self, passes: Int) -> Demand {
  match self {
    :fixed(count) => :fixed(count * passes)
    :trials(count, odds, extra) => :trials(count * passes, odds, extra)
    :other => :other
  }
}

fn demand_of_pass(body: Body) -> Demand {
  match body {
    :steps(steps) => demand_of_steps(steps)
    :scan(_) => :fixed(0)
    :trials(_, branch) => demand_of_branch(branch)
    :sample(_, _) => :fixed(1)
  }
}

fn demand_of_branch(branch: Branch) -> Demand {
  match demand_of_steps(branch.body) {
    :fixed(0) => :fixed(1)
    :fixed(extra) => :trials(1, branch.odds, extra)
    else => :other
  }
}

fn demand_of_steps(steps: [Step]) -> Demand {
  var total: Demand = :fixed(0)
  for step in steps {
    total = match (total, demand_of_step(step)) {
      (:fixed(a), :fixed(b)) => :fixed(a + b)
      (:fixed(0), only) | (only, :fixed(0)) => only
      else => :other
    }
  }

  total
}

fn demand_of_step(step: Step) -> Demand {
  match step {
    :visit(_) | :pick(_) => :fixed(0)
    :draw(_, _) => :fixed(1)
    :branch(branch) => demand_of_branch(branch)
    :repeat(Loop { count, body, .. }) => {
      each = demand_of_pass(body)
      if count.terms.is_empty() or each is :fixed(0) { each.times(count.constant) } else { :other }
    }
  }
}
