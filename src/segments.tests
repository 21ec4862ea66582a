// A test's `work_through` finishes each job before it takes the next, so these tests play the part
// of the cores themselves.
import sim
import ./compiler
import ./footprint { Footprint }
import ./samples { geometry_of, program_of }

const cuts = Cuts { count: 1220, size: 40, overlap: 20 }

// Each pass scans a record and picks another, and a few of the picks are in doubt.
fn loop_with(statement: Str) -> (Loop, Runner, Survey) {
  source = """
    record R; u64[3] a; end; array rs R 9000; array others R 9000
    for i {cuts.count}
      load u64 rs + 120 * i; {statement}
      random j 400; load u64 others + 24 * j
    end
    """
  program = program_of(source)
  compiled = compiler.compile(program)
  [:repeat(repeated)] = compiled.steps else panic("the program is one loop")
  sites = compiled.sites.map(site => Footprint(site, program.memory, 3, 64))
  (repeated, Runner(compiled, 1), Survey(sites, 4, geometry_of(cache_lines: 6)))
}

// `choose` picks which of the running jobs finishes next. Also returns the most segments that ever
// waited for their turn.
fn run_in_order(statement: Str, at_once: Int, choose: fn([Job]) -> Int) -> (Agenda, Int) {
  (repeated, start, blank) = loop_with(statement)
  var agenda = Agenda { cuts, pass: 0, position: 0 }, running = List<Job>(), most_waiting = 0
  agenda.add(:scouted(Checkpoint { pass: 0, running: start }))
  loop {
    while running.size < at_once and agenda.next_job() is some(job) { running.push(job) }
    if running.is_empty() { return (agenda, most_waiting) }

    agenda.add(running.remove(choose(running)).run(repeated, cuts, blank))
    most_waiting = max(most_waiting, agenda.waiting.size)
  }
}

type Cores = Int where 2 <= it <= jobs_at_once

test "the order in which segments finish makes no difference" (cores: Cores) {
  // One draw in 256 is rejected, which the scout overlooks. The segments after it don't count.
  (statement, is_finished) = each(("", true), ("random unused {(1 << 56) + 1}", false))
  (alone, _) = run_in_order(statement, 1, _ => 0)
  expect alone.pass > 0 and (alone.pass + cuts.overlap == cuts.count) == is_finished
  expect not alone.total.counts.excerpts.is_empty()

  (shuffled, _) = run_in_order(statement, cores, jobs => Sim.below(jobs.size))
  expect (shuffled.pass, shuffled.position) == (alone.pass, alone.position)
  expect shuffled.total == alone.total
  expect shuffled.last_start?.pass == alone.last_start?.pass
}

test "segments don't pile up behind one that's slow" {
  (agenda, most_waiting) = run_in_order(
    "",
    jobs_at_once,
    jobs => jobs.find_where(job => job is not :survey(Checkpoint { pass: 0, .. })) else 0,
  )

  expect agenda.pass + cuts.overlap == cuts.count
  expect jobs_at_once <= most_waiting < 2 * jobs_at_once
}

// Such a loop takes minutes to get this far, so only the arithmetic is tested.
test "a loop that visits only a few records in a trillion passes is left in one piece" {
  count = 2_000_000_000_000
  expect segment_size(count, overlap: 1 << 41, time_per_overlap: 8, min_time: 1 << 20) == count
}
