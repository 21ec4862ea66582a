// When the notice of a slow replay is given, and what it says. src/irregular.tests has a test for
// each reason.
import server/scenarios { CommandResult, run_command }
import ./irregular { Irregular }
import ./layout { Draft }
import ./machine { Program }
import ./main { particles, with_tool }
import ./meter { Meter, Notices }
import ./samples { program_of, settings_of, source_of }

const notice = "affinity: replaying the trace, which is slow:"

const going_back =
  "the trace often goes backward, or returns to lines that may or may not still be in the cache. "
    + "The cause may instead be --cache-lines, --line-size or a marked type's very small parts"

const particle_saving = "which saves 1,989,798 of 2,500,000 lines (79.6%)\n"

test "reading a field an element at a time says which line made it slow" with scenarios {
  by_element = "for k 15\nload f32 p + Particle.covariance + 4 * k\nend"
  source = particles.replace("load f32[15] p + Particle.covariance", by_element)
  reason = "line 26: this access doesn't always fall on the same fields, or the same part of one"
  with_tool(() => {
    ran = run_command("", input: source)
    expect ran.exit_code == 0 and ran.stdout.ends_with("split at 10%, {particle_saving}")
    expect ran.stderr == "{notice} {reason}\n"
  })
}

test "a backward scan says that it's slow, and a forward one doesn't" with scenarios {
  source = particles.replace("+ i *", "+ 999_999 * sizeof(Particle) - i *")
  with_tool(() => {
    ran = run_command("", input: source)
    expect ran.exit_code == 0 and ran.stdout.ends_with("split at 1%, {particle_saving}")
    expect ran.stderr == "{notice} {going_back}\n"
    expect run_command("", input: particles).stderr == ""
  })
}

test "a forward scan that's replayed is told that an option may be the cause" with scenarios {
  source = """
    record T
      f64 x
      u8[90] junk
      f64 y
    end
    array t T 2_000_000
    for i 2_000_000
      load f64 t + i * sizeof(T) + T.x
    end
    """
  (option, value, saving) = each(("--cache-lines", 8, "75.0%"), ("--line-size", 4096, "85.7%"))
  with_tool(() => {
    ran = run_command("{option} {value}", input: source)
    expect ran.exit_code == 0 and ran.stdout.ends_with("({saving})\n")
    expect ran.stderr.starts_with(notice) and ran.stderr.contains(option)
  })
}

test "small parts can force a replay, which gets the usual notice" with scenarios {
  source = source_of(
    "record R; u8 a; u8[63] b; end; array rs R 9_000_000; for i 1_000_001; load u8 rs + 384 * i; end"
  )
  with_tool(() => {
    expect run_command("--cache-lines 3", input: source).stderr == ""
    ran = run_command("--cache-lines 3", input: source.replace("record R", "record R parallel"))
    expect ran.exit_code == 0 and ran.stderr == "{notice} {going_back}\n"
    expect ran.stdout.ends_with(
      "parallel by cluster, which saves 906,250 of 1,000,001 lines (90.6%)\n"
    )
  })
}

test "a long window forces a replay, and the notice says so" with scenarios {
  source = """
    record R
      u64 a
      u64 b
    end
    array rs R 600_000
    for i 600_000
      load u64 rs + i * sizeof(R) + R.a
      load u64 rs + i * sizeof(R) + R.b
    end
    """
  stdout = """
    record R: 16 bytes

    Fields as declared
      offset  size  field     uses
           0     8  a      600,000
           8     8  b      600,000

    Used together
      a  b  600,000

    Clusters
      a b

    Lines touched by the whole trace
      layout    size    lines  pointer loads
      declared    16  150,000              0

    Recommended: keep the declared layout

    """
  stderr = "{notice} the window is over 1,024\n"
  with_tool(() => {
    expect run_command("--window 1025", input: source) == CommandResult { stdout, stderr }
  })
}

test "a long replay says so before it faults" with scenarios {
  stderr = """
    {notice} line 19: the ranges of the registers don't rule out a fault here
    affinity: line 19: the access at address 160004216 isn't wholly inside an array

    """
  with_tool(() => {
    expect run_command("", input: particles.replace("for i 1_000_000", "for i 1_000_001"))
      == CommandResult { exit_code: 1, stderr }
  })
}

// Repeats a statement, and then has a chance of a fault on line 10, which forces a replay.
fn repeated(count: Int, statement: Str, odds_of_fault: Str) -> Program {
  declarations = "record R; u8 a; u32 b; end; array rs R 9"
  code = "for i {count}; {statement}; end; chance {odds_of_fault}; load u8 0; end"
  program_of("{declarations}; {code}")
}

fn reasons_given() -> List<Irregular> { Notices.slow_replay.calls.map(call => call.args.reason) }

test "there's one notice for more than a million accesses, however many fields each uses" {
  count = each(1_000_000, 1_000_001, 2_000_002)
  program = repeated(count, each("load u8 rs", "store u64 rs", "load u8 rs + 1"), "0/1")
  expected: List<Irregular> = if count > 1_000_000 { [:statement(10, :might_fault)] } else { [] }
  var measured = Meter(program, settings_of())
  expect reasons_given() == expected

  _ = measured.measure([[layout.declared(program.memory.records[0])]])
  expect reasons_given() == expected
}

test "a notice comes before a fault in the very next access, which doesn't count itself" {
  count = each(1_000_000, 1_000_001)
  program = repeated(count, each("load u8 rs", "load u8 rs + 1"), "1/1")
  expect Meter(program, settings_of()) fails machine.Fault { line: 10, .. }
  expect reasons_given().size == count - 1_000_000
}

test "there's one notice if a summary is only given up for a later layout" {
  source =
    "record R; u64[9] a; end; array rs R 9_000_000; for i 1_000_001; load u8 rs + 432 * i; end"
  program = program_of(source)
  record = program.memory.records[0]
  var measured = Meter(program, settings_of(cache_lines: 3))
  expect reasons_given().is_empty()

  _ = measured.measure([[Draft(record).finish(:cold)]])
  expect measured.measure([[layout.declared(record)]])[0].lines == 1_000_001
  expect reasons_given() == [:many_searches]
}
