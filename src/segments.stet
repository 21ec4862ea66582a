// Surveys a long loop on all cores, by cutting its passes into segments.
//
// Each segment has a survey of its own, which starts some passes early and knows nothing of the
// trace before that. Once its horizon has passed its start, that makes no difference.
import parallel
import ./irregular { Irregular }
import ./plan { Loop, Plan, Step }
import ./runner { Runner }
import ./scout
import ./summary { Summary, Total }
import ./survey { Survey }

// A shorter loop isn't cut up, but the loops inside it may be.
const min_passes = 128

const segments_per_loop = 48
const max_segments_per_loop = 1024
const min_overlaps_per_segment = 8
const jobs_at_once = 8

// A wrong guess by the scout wastes a few segments, and a very long loop will have some.
const max_segment_time = 1 << 27

// A run, and the survey that has followed it.
type Worker { running: Runner, surveyed: Survey }

fn Worker.run(edit self, repeated: Loop, start: Size, end: Size) {
  @running.run_passes(repeated, start, end, edit @surveyed)
}

// `current` has reached the end of what's been surveyed so far. It holds the counts that `total`
// doesn't have yet.
type Driver { blank: Survey, min_segment_time: Int, current: Worker, total: Total = Total() }

pub fn summarize(compiled: Plan, seed: Int, take blank: Survey, min_segment_time: Int) -> Total {
  current = Worker { running: Runner(compiled, seed), surveyed: blank }
  var driver = Driver { blank, min_segment_time, current }
  driver.run(compiled.steps)
  driver.collect()
  driver.total
}

fn Driver.collect(edit self) {
  if not @total.try_add(@current.surveyed.take_summary()) { fail Irregular.many_excerpts }
}

fn Driver.run(edit self, steps: [Step]) {
  for at, step in steps {
    :repeat(repeated) = step else {
      @current.running.run(steps[at..=at], edit @current.surveyed)
      continue
    }

    count = @current.running.value(repeated.count)
    if count >= min_passes and repeated.body is not :scan(_) {
      @run_long_loop(repeated, count)
    } else if repeated.body is :steps(inner) {
      for pass in 0..count {
        @current.running.set(repeated.variable, pass)
        @run(inner)
      }
    } else {
      @current.run(repeated, 0, count)
    }
  }
}

fn Driver.run_long_loop(edit self, repeated: Loop, count: Size) {
  var done = 0, min_sample = 1, passes_alone = 0
  while done < count {
    cuts = @sample_passes(repeated, count, edit done, min_sample)
    if count - done < 2 * cuts.size { break }

    Outcome { reached, was_overlap_short } = @run_segments(repeated, cuts, done)
    min_sample = if was_overlap_short { cuts.overlap } else { cuts.overlap / 2 }

    // Any segment that wasn't accepted is run again from the right state. Those after it were
    // wasted, so while few are accepted, they're tried less and less often.
    has_gained_little = reached - done < jobs_at_once * cuts.size
    passes_alone = if has_gained_little { max(2 * passes_alone, cuts.size) } else { cuts.size }
    done = min(reached + passes_alone, count)
    @current.run(repeated, reached, done)
  }

  @current.run(repeated, done, count)
}

// Runs some passes, to see how many it takes to forget the past. They may be unlike the rest, as
// when one of them takes a rare branch, so the cuts are only a guess.
fn Driver.sample_passes(
  edit self,
  repeated: Loop,
  count: Size,
  edit done: Int,
  min_sample: Size,
) -> Cuts {
  (start, start_time) = (done, @current.surveyed.time())
  while done < count
      and (done - start < min_sample or not @current.surveyed.has_forgotten(start_time)) {
    end = min(done + (done - start) + 1, count)
    @current.run(repeated, done, end)
    done = end
  }

  overlap = 2 * (done - start)
  time_per_overlap = max(2 * (@current.surveyed.time() - start_time), 1)
  Cuts { count, size: segment_size(count, overlap, time_per_overlap, @min_segment_time), overlap }
}

// How many of a loop's `count` passes to put in each segment.
fn segment_size(count: Size, overlap: Size, time_per_overlap: Int, min_time: Int) -> Size {
  require time_per_overlap > 0
  claim never panics

  // It's no longer than the loop, and otherwise long enough to be worth its overlap.
  claim min(min_overlaps_per_segment * overlap, count) <= result <= count

  // Each segment takes time to set up. However misleading the overlap's time is, there aren't many.
  claim result >= count / 1024

  longest =
    max(i128(overlap) * (max_segment_time / time_per_overlap), i128(count / max_segments_per_loop))
  shortest = i128(overlap) * max(min_overlaps_per_segment, min_time / time_per_overlap)
  Int(min(max(min(i128(count / segments_per_loop), longest), shortest), i128(count)))
}

// How a loop's passes are divided. A segment is named by the pass at which its overlap starts.
data Cuts { count: Size, size: Size, overlap: Size }

fn Cuts.after(self, start: Size) -> Size { min(start + @size, @count - @overlap) }
fn Cuts.is_last(self, start: Size) -> Bool { @after(start) + @overlap == @count }

data Checkpoint { pass: Size, running: Runner }

data Segment {
  start: Checkpoint,
  next_position: Int,  // the draws that are used before the next segment's overlap
  counts: Summary,
  worker: Worker?,  // Only the last segment's is kept, since they're large.
}

type Job = scout(Checkpoint) | survey(Checkpoint)
type Report = scouted(Checkpoint) | surveyed(pass: Size, Segment?)

type Agenda {
  cuts: Cuts,
  jobs: Deque<Job> = Deque(),
  waiting: Map<Size, Segment?> = Map(),  // segments that finished before their turn

  // The segments before this pass have been accepted.
  pass: Size,
  position: Int,
  total: Total = Total(),
  last_start: Checkpoint? = none,
  last_worker: Worker? = none,
  has_stopped: Bool = false,
  was_overlap_short: Bool = false,
}

// `reached` is the pass that the accepted segments got to. The next one may have failed for want of
// a longer overlap, in which to forget its start.
data Outcome { reached: Size, was_overlap_short: Bool }

fn Driver.run_segments(edit self, repeated: Loop, cuts: Cuts, start: Size) -> Outcome {
  var agenda = Agenda { cuts, pass: start, position: @current.running.draws.position() }
  agenda.add(:scouted(Checkpoint { pass: start, running: @current.running.fork() }))
  @current.run(repeated, start, start + cuts.overlap)
  @collect()
  swap(edit agenda.total, edit @total)

  blank = @blank
  Agenda { pass, total, last_start, last_worker, was_overlap_short, .. } =
    take parallel.work_through(
      agenda,
      at_once: jobs_at_once,
      next: (edit left) => left.next_job(),
      run: job => job.run(repeated, cuts, blank),
      finish: (edit left, take report) => left.add(report),
    )

  @total = total
  if take last_worker is some(worker) {
    @current = worker
  } else if last_start is some(checkpoint) {
    @current = Worker { running: checkpoint.running, surveyed: blank }
    _ = @current.survey_segment(repeated, cuts, checkpoint.pass)
  }

  @current.surveyed.take_over(@total.counts)
  Outcome { reached: pass + cuts.overlap, was_overlap_short }
}

fn Job.run(take self, repeated: Loop, cuts: Cuts, blank: Survey) -> Report {
  match take self {
    :scout(Checkpoint { pass, running }) => {
      var ahead = running
      scout.skip_passes(edit ahead, repeated, pass, cuts.after(pass))
      :scouted(Checkpoint { pass: cuts.after(pass), running: ahead.fork() })
    }
    :survey(Checkpoint { pass, running }) => {
      var worker = Worker { running, surveyed: copy blank }
      var segment = worker.survey_segment(repeated, cuts, pass) catch _ { none }
      if cuts.is_last(pass) and edit segment is some(last) { last.worker = worker }
      :surveyed(pass, segment)
    }
  }
}

// Returns none if the overlap turns out to be too short.
fn Worker.survey_segment(edit self, repeated: Loop, cuts: Cuts, start: Size) -> Segment? {
  (first, next) = (start + cuts.overlap, cuts.after(start))
  checkpoint = Checkpoint { pass: start, running: @running.fork() }
  @run(repeated, start, first)
  if not @surveyed.has_forgotten(0) { return none }
  _ = @surveyed.take_summary()

  @run(repeated, first, max(first, next))
  next_position = @running.draws.position()
  @run(repeated, max(first, next), next + cuts.overlap)
  Segment { start: checkpoint, next_position, counts: @surveyed.take_summary(), worker: none }
}

// Segments that wait for their turn aren't in the total yet, so they mustn't pile up behind a slow
// one. They're begun in order, so the one that they wait for is already running.
fn Agenda.next_job(edit self) -> Job? {
  if @has_stopped or @waiting.size >= jobs_at_once { none } else { @jobs.pop_front() }
}

fn Agenda.add(edit self, take report: Report) {
  match take report {
    :scouted(checkpoint) => {
      @jobs.push_back(:survey(checkpoint))
      if @cuts.is_last(checkpoint.pass) { return }

      // Scouting can't be done in parallel, so it goes first unless it's well ahead.
      if @jobs.size < jobs_at_once {
        @jobs.push_front(:scout(checkpoint))
      } else {
        @jobs.push_back(:scout(checkpoint))
      }
    }
    :surveyed(pass, segment) => {
      @waiting[pass] = segment
      while not @has_stopped and @waiting.swap_remove(@pass) is some(next) { @accept(next) }
    }
  }
}

// A segment counts only if the one before it confirms the scout's guess, and there's room for it.
fn Agenda.accept(edit self, take finished: Segment?) {
  @was_overlap_short = finished is none
  if take finished is some(segment)
      and segment.start.running.draws.position() == @position
      and @total.try_add(take segment.counts) {
    (@pass, @position) = (@cuts.after(@pass), segment.next_position)
    @last_start = take segment.start
    @last_worker = take segment.worker
  } else {
    @has_stopped = true
  }
}
