import sim
import ./layout { Draft, Part }
import ./plain
import ./programs { any_program }
import ./records { Record }
import ./samples { program_of, settings_of, with_short_segments }

fn any_layout(record: Record, parts: [Part]) -> Layout {
  var draft = Draft(record)
  for _ in 0..Sim.below(5) {
    _ = draft.place(Sim.below(record.fields.size), sim.one_of(parts), sim.one_of([0, 0, 30]))
  }

  draft.finish(sim.one_of(parts))
}

// Compares every measurement with the plain one, and returns whether they came from a summary.
fn agrees(program: Program, settings: Settings, choices: [List<Layout>]) -> Bool {
  all = plain.trace_of(program, settings.seed) catch fault {
    expect Meter(program, settings) fails machine.Fault { .. }
    return false
  }

  var measured = Meter(program, settings)
  expect measured.profiles == plain.profiles(program.memory, all, settings.window)
  expect measured.measure(choices)
    == choices.map(layouts => plain.cost(program.memory, all, layouts, settings.geometry))
  measured.shortcut is not none
}

fn compare_any_program(seed: Int, parts: [Part]) {
  source = any_program(sim.one_of([30, 300, 2000]))
  (line_size, cache_lines) =
    (sim.one_of([8, 16, 64, 64, 64, 256]), sim.one_of([1, 5, 12, 20, 32, 64, 512]))
  window = sim.one_of([1, 2, 3, 8, 8, 40])
  settings = with_short_segments(settings_of(cache_lines, line_size, window, seed))

  trace(source)
  trace(settings)

  program = program_of(source)
  _ = agrees(
    program,
    settings,
    List.filled_by(3, _ => program.memory.records.map(record => any_layout(record, parts))),
  )
}

test "measurements agree with the plain ones, for any program, machine and layouts" (seed: Int) {
  compare_any_program(seed, [:main, :cold])
}

test "measurements agree with the plain ones for parallel layouts too" (seed: Int) {
  compare_any_program(seed, List.filled_by(5, number => Part.numbered(u32(number))))
}

fn is_summarized(code: Str, window: Int = 8, cache_lines: Int = 64) -> Bool {
  declarations =
    "record R; u32 a; u8[18] b; u16 c; end; array rs R 9_000_000; array others R 9_000_000"
  program = program_of("{declarations}; {code}")
  record = program.memory.records[0]
  var draft = Draft(record)
  _ = draft.place(0, :main, 0)
  settings = with_short_segments(settings_of(cache_lines, window: window))
  agrees(program, settings, [[layout.declared(record)], [draft.finish(:cold)]])
}

// These are too long for a survey that searches at every visit.
test "long scans are summarized" {
  expect is_summarized(
    each(
      "for i 30_000; load u32 rs + 24 * i; chance 1/9; load u16 rs + 24 * i + R.c; end; end",
      "for pass 3; for i 10_001; load u8[9] rs + 72 * i; end; end",
      "for i 20_000; load u32 rs + 24 * i; load u32 others; store u32 rs + 24 * i + R.b; end",
      "for i 30; load u32 others + 24 * i; for j 999; load u32 rs + 24000 * i + 24 * j; end; end",
    )
  )
}

test "long runs of random visits are summarized, even beside scans of the same array" {
  sample = "for i 20_000; random j 300_000; load u32 rs + 24 * j; end"
  scan = "for i 20_000; load u32 rs + 360 * i; end"
  expect is_summarized(each(sample, "{scan}; {sample}; {scan}"))
}

test "many passes over a small table are summarized, whether or not it fits the cache" {
  (size, window, cache_lines) = (each(3, 50), each(2, 20), each(12, 64))
  visits = each(
    "load u32 others + 24 * j",
    "load u32 others + 24 * j; chance 1/3; load u16 others + 24 * j + R.c; end",
    "load u32 others + 2400 - 24 * j",
    "random k {size}; load u32 others + 24 * k",
  )
  scan = "for i 60_000; load u32 rs + 24 * i; end"
  code =
    "{scan}; for pass {2000 / size}; for j {size}; {visits}; end; end; load u32 rs; load u32 others"
  expect is_summarized(code, window, cache_lines)
}

test "so are those that follow a loop that was cut into segments" {
  scan = "for i 150_000; load u32 rs + 24 * i; chance 1/50; load u16 rs + 24 * i + R.c; end; end"
  expect is_summarized("{scan}; for pass 200; for j 50; load u32 others + 24 * j; end; end")
}

test "a loop is cut into segments, whether or not the scout guesses their draws" {
  draws = each(
    "chance 1/9; for k 3; random j 9_000_000; load u32 others + 24 * j; end; end",
    "random n 3; for k n; random j 9_000_000; load u32 others + 24 * j; end",
    "random rejected_at_times 4503599627370497; chance 1/2; load u16 rs + 240 * i + R.c; end",
  )
  expect is_summarized("for i 15_000; load u32 rs + 240 * i; {draws}; end")
}

test "a segment whose overlap is too short is run again" {
  shrinking_scan = "for j 140 - i; load u32 rs + 48_000 * i + 240 * j; end"
  revisits = "random k 4; load u32 others + 240 * k"
  expect is_summarized("for i 140; {shrinking_scan}; {revisits}; end")
}

// In the split layout, each visit to `others` touches as many lines as a survey allows for.
test "counts are exact where a line is just about to leave the cache" {
  cache_lines = each(1..25)
  flush = "for k 4; load u16 others + 240_000 * i + 24_000 * j + 240 * k + R.c; end"
  expect is_summarized(
    each(
      "set j 0; for i 20; load u16 rs + 24 * i + R.c; {flush}; end",
      "for i 20; for j 3; load u8[20] rs + 72 * i + 24 * j + R.b; end; {flush}; end",
      "for i 9; for j 4; load u8 rs + 24 * i + 21; {flush}; end; load u8 rs + 24 * i + 22; end",
      "for i 300; load u32 rs + 120 * i; end; load u32 rs + 120 * 282",
    ),
    cache_lines: cache_lines,
  )
}

test "a trace that a survey gives up on is replayed" {
  expect not is_summarized("for i 20_000; load u32 rs + 480_000 - 24 * i; end")
  expect not is_summarized("for i 70_000; load u32 rs; end")
  expect not is_summarized("load u32 rs", window: 5000)
}

test "main records that hold only a pointer can share a line with far neighbors" {
  program = program_of("record R\nu64[9] a\nend\narray rs R 8\nload u8 rs\nload u8 rs + 7 * 72")
  expect agrees(program, settings_of(cache_lines: 64), [
    [Draft(program.memory.records[0]).finish(:cold)],
  ])
}

test "a parallel layout's smallest used part sets how far apart neighbors can be" {
  source =
    "record R; u64[9] a; u8 b; end; array rs R 64; load u8 rs + R.b; load u8 rs + 63 * 80 + R.b"
  program = program_of(source)
  record = program.memory.records[0]
  var draft = Draft(record)
  _ = draft.place(0, :numbered(0), 0)
  var measured = Meter(program, settings_of())
  expect measured.measure([[draft.finish(:numbered(1))]]) == [Cost { lines: 1, pointer_loads: 0 }]
  expect measured.shortcut is not none
}

test "a summary is redone for every layout that's anticipated, at the first measurement" {
  source = "record R; u8 a; u8[63] b; end; record S; u16 a; u8[62] b; end; array rs R 9; array ss S 9; load u8 rs; load u8 ss"
  program = program_of(source)
  var measured = Meter(program, settings_of())
  for at, record in program.memory.records {
    var draft = Draft(record)
    _ = draft.place(0, :numbered(0), 0)
    measured.anticipate(at, draft.finish(:numbered(1)))
    measured.anticipate(at, layout.declared(record))
  }

  _ = measured.measure([program.memory.records.map(record => layout.declared(record))])
  expect measured.shortcut?.reaches == [63, 32]
}

// Each pass leaves an excerpt of a few bytes. No segment has many, but they add up.
fn doubtful_loops(loop_count: Int, passes: Int) -> Shortcut? {
  code = """
    for i {passes}
      load u64 rs + 6400 * i
      for j 2; load u64 others + 64_000 * i + 640 * j; end
      load u64 rs + 6400 * i
      for j 60; load u64 others + 64_000 * i + 640 * j + 1280; end
    end

    """
  declarations = "record R; u64[8] a; end; array rs R 9_000_000; array others R 90_000_000;"
  program = program_of(declarations + code.repeat(loop_count))
  Meter(program, with_short_segments(settings_of(cache_lines: 2, window: 1))).shortcut
}

test "a summary is given up once its segments' excerpts outgrow the limit between them" {
  expect doubtful_loops(1, 30_000)?.total.counts.excerpts.size == 30_000
  expect doubtful_loops(1, 60_000) is none
  expect doubtful_loops(2, 30_000) is none
}

test "counts are exact for records that are just within reach, however small they are" {
  (size, line_size) = (each(1..=34), each(8, 32))
  reach = (line_size + size - 2) / size
  visits = each(
    "for i 40; load u8[{size}] rs + {(2 * reach + 1) * size} * i; load u8 rs + {(2 * reach + 1) * size} * i + {reach * size}; end",
    "for i 40; load u8[{size}] rs + {reach * size} * i; end",
    "for i 40; random j 90; load u8[{size}] rs + {size} * j; end",
  )

  program = program_of("record R; u8[{size}] a; end; array rs R 9000; {visits}")
  settings = settings_of(cache_lines: 64, line_size: line_size)
  record = program.memory.records[0]
  expect agrees(program, settings, [[each(layout.declared(record), Draft(record).finish(:cold))]])
}

test "counts are exact when a visit goes back to just within reach of an earlier one" {
  size = each(1, 3, 7, 11, 31)
  reach = (32 + size - 2) / size
  at = "load u8[{size}] rs + {(4 * reach + 21) * size} * i + {size} *"
  visits = each(
    "{at} {reach}; {at} 0",
    "{at} {reach + 6}; for j 7; {at} j; end",
    "{at} {reach + 6}; {at} 0; for j 6; set k j + 1; {at} k; end",
    "{at} 0; {at} {3 * reach}; {at} {reach}",
    "{at} 0; random j 2; {at} j",
  )

  source = "record R; u8[{size}] a; end; array rs R 9000; for i 40; {visits}; end"
  program = program_of(source)
  layouts = [layout.declared(program.memory.records[0])]
  expect agrees(program, settings_of(cache_lines: 64, line_size: 32), [layouts])
}
