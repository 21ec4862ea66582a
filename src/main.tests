// These tests run the real main on a simulated machine.
import server/scenarios { CommandResult, run_command }

const particles: Str = embed "../examples/particles.sim"

fn with_tool(scene: fn()) {
  scenarios.run(
    main,
    autostart: false,
    files: [("particles.sim", particles.replace("1_000_000", "2_000"))],
    scene,
  )
}

const pair_scan = """
  record R
    u32 a fixed
    u8[120] unused
    u32 b
  end
  array rs R 16
  for i 16
    load u32 rs + i * sizeof(R) + R.a
    store u32 rs + i * sizeof(R) + R.b
  end
  """

test "a whole report, worked out by hand" with scenarios {
  expected = """
    record R: 128 bytes

    Fields as declared
      offset  size  field      uses
           0     4  a (fixed)    16
           4   120  unused        0
         124     4  b            16

    Used together
      a  b  16

    Clusters
      a b

    Proposal: packed, size 128
      part  offset  size  field
      main       0     4  a (fixed)
      main       4     4  b
      main       8   120  unused

    Proposal: split off unused, size 16 + 120
      part  offset  size  field
      main       0     4  a (fixed)
      main       4     4  b
      main       8     8  (pointer to cold)
      cold       0   120  unused

    Lines touched by the whole trace
      layout                size  lines  pointer loads
      declared               128     32              0
      packed                 128     16              0
      split off unused  16 + 120      4              0

    Recommended: split off unused, which saves 28 of 32 lines (87.5%)

    """
  with_tool(() => {
    expect run_command("", input: pair_scan) == CommandResult { stdout: expected }
    expect run_command("-", input: pair_scan) == CommandResult { stdout: expected }
  })
}

test "a report on several types ends with what all of its advice saves" with scenarios {
  two_scans = pair_scan + "\n" + pair_scan.replace("R", "S").replace("rs", "ss")
  ending = """
    Recommended: split off unused, which saves 28 of 36 lines (77.8%)

    Each type's counts suppose that the other types are laid out as recommended.
    Following all of the advice saves 56 of 64 lines (87.5%).

    """
  with_tool(() => {
    expect run_command("", input: two_scans).stdout.ends_with(ending)
  })
}

// Declares a type whose fields have these numbers of words, and an array of it.
fn array_of(name: Str, count: Int, field_words: [Int]) -> Text {
  var text = "record {name}\n"
  for i, words in field_words { text.add("u64[{words}] f{i}\n") }
  "{text}end\narray all_{name} {name} {count}\n"
}

fn scan(name: Str, count: Int, fields: [Int]) -> Text {
  loads = fields.map(i => "load u64 all_{name} + i * sizeof({name}) + {name}.f{i}\n")
  "for i {count}\n{loads.join("")}end\n"
}

// Runs the scans ten times, and checks the report from its total saving on.
fn expect_ending(cache_lines: Int, declarations: [Text], scans: [Text], ending: [Str]) {
  source = "{declarations.join("")}for pass 10\n{scans.join("")}end"
  ran = run_command("--cache-lines {cache_lines}", input: source)
  expect ran.exit_code == 0 and ran.stderr == ""
  expect ran.stdout.cut_text("Following all of the advice ").1 == "{ending.join("\n")}\n"
}

test "a report warns if the first type's advice does harm alone" with scenarios {
  types = [array_of("A", 16, [5, 1, 5, 7]), array_of("B", 16, [5, 3]), array_of("C", 16, [6, 2])]
  scans = [
    scan("A", 16, [1]),
    scan("B", 16, [0]),
    scan("A", 8, [3, 0]),
    scan("C", 8, [0, 1]),
    scan("B", 16, [0]),
    scan("A", 16, [2, 3]),
  ]
  with_tool(() => expect_ending(40, types, scans, [
    "saves 167 of 532 lines (31.4%).",
    "Warning: changing only A touches 762 lines, against 532 as declared.",
  ]))
}

test "a type that keeps its layout isn't one of the first few that change" with scenarios {
  types = [
    array_of("A", 8, [1, 5, 1]),
    array_of("B", 24, [6, 5, 5]),
    array_of("C", 16, [5, 3, 5, 3]),
  ]
  scans = [
    scan("B", 24, [1, 2]),
    scan("A", 8, [2, 1]),
    scan("A", 8, [1, 0]),
    scan("B", 24, [1, 0]),
    scan("C", 8, [0]),
  ]
  with_tool(() => expect_ending(48, types, scans, [
    "saves 54 of 547 lines (9.9%).",
    "Warning: changing only B touches 810 lines, against 547 as declared.",
  ]))
}

test "a report warns if the first few types' advice does harm" with scenarios {
  types = [
    array_of("A", 16, [2, 7, 6, 1]),
    array_of("B", 24, [1, 1, 6, 1]),
    array_of("C", 16, [1, 5, 6, 7]),
  ]
  scans = [
    scan("A", 16, [1, 0]),
    scan("C", 16, [0]),
    scan("B", 12, [0, 2]),
    scan("A", 8, [0, 3]),
    scan("A", 16, [3]),
    scan("C", 16, [0]),
  ]
  with_tool(() => expect_ending(32, types, scans, [
    "saves 306 of 706 lines (43.3%).",
    "Warning: changing only A touches 821 lines, against 706 as declared.",
    "Warning: changing only the types up to B touches 811 lines, against 706 as declared.",
  ]))
}

test "a report warns if a later type's advice does harm alone" with scenarios {
  types = [array_of("A", 16, [2, 1, 1]), array_of("B", 16, [6, 2]), array_of("C", 24, [1, 2, 3])]
  scans = [
    scan("C", 24, [1]),
    scan("B", 16, [0]),
    scan("A", 16, [0]),
    scan("A", 16, [0]),
    scan("B", 16, [1, 0]),
  ]
  with_tool(() => expect_ending(24, types, scans, [
    "saves 135 of 420 lines (32.1%).",
    "Warning: changing only B touches 500 lines, against 420 as declared.",
  ]))
}

test "warnings come in the order that the types were declared" with scenarios {
  types = [
    array_of("A", 24, [5, 2, 3, 5]),
    array_of("B", 8, [5, 5, 1]),
    array_of("C", 8, [5, 1, 1]),
  ]
  scans = [
    scan("C", 4, [0]),
    scan("A", 12, [3, 0]),
    scan("B", 8, [2]),
    scan("A", 24, [3, 2]),
    scan("C", 8, [1]),
    scan("A", 24, [2]),
  ]
  with_tool(() => expect_ending(48, types, scans, [
    "saves 180 of 223 lines (80.7%).",
    "Warning: changing only A touches 267 lines, against 223 as declared.",
    "Warning: changing only C touches 275 lines, against 223 as declared.",
  ]))
}

const notice = "affinity: replaying the trace, which is slow:"
const particle_saving = "which saves 1,989,798 of 2,500,000 lines (79.6%)\n"

test "reading a field an element at a time says which line made it slow" with scenarios {
  by_element = "for k 15\nload f32 p + Particle.covariance + 4 * k\nend"
  source = particles.replace("load f32[15] p + Particle.covariance", by_element)
  reason = "line 26: this access doesn't always fall on the same fields, or the same part of one"
  with_tool(() => {
    ran = run_command("", input: source)
    expect ran.exit_code == 0 and ran.stdout.ends_with("split at 10%, {particle_saving}")
    expect ran.stderr == "{notice} {reason}\n"
  })
}

test "a backward scan says that it's slow, and a forward one doesn't" with scenarios {
  source = particles.replace("+ i *", "+ 999_999 * sizeof(Particle) - i *")
  reason =
    "the trace often goes backward, or returns to lines that may or may not still be in the cache"
  with_tool(() => {
    ran = run_command("", input: source)
    expect ran.exit_code == 0 and ran.stdout.ends_with("split at 1%, {particle_saving}")
    expect ran.stderr == "{notice} {reason}\n"
    expect run_command("", input: particles).stderr == ""
  })
}

test "a long replay says so before it faults" with scenarios {
  stderr = """
    {notice} line 19: the ranges of the registers don't rule out a fault here
    affinity: line 19: the access at address 160004216 isn't wholly inside an array

    """
  with_tool(() => {
    expect run_command("", input: particles.replace("for i 1_000_000", "for i 1_000_001"))
      == CommandResult { exit_code: 1, stderr }
  })
}

test "each option changes the report" with scenarios {
  with_tool(() => {
    usual = run_command("particles.sim")
    expect usual.exit_code == 0 and run_command("particles.sim --seed 1 --window 8") == usual
    for option in ["--seed 2", "--window 1", "--line-size 128", "--cache-lines 1"] {
      changed = run_command("particles.sim {option}")
      expect changed.exit_code == 0 and changed != usual
    }
  })
}

test "a program that uses nothing gets no proposals" with scenarios {
  with_tool(() => {
    expect run_command("", input: "")
      == CommandResult { stdout: "The program declares no records.\n" }
    expect run_command("", input: "record R\nu8 a\nend")
      == CommandResult { stdout: "record R: 1 byte, never used\n" }
  })
}

test "a mistake in the program exits with 1, and prints no report" with scenarios {
  with_tool(() => {
    expect run_command("", input: "\njump")
      == CommandResult { exit_code: 1, stderr: "affinity: line 2: jump isn't a statement\n" }
    expect run_command("", input: pair_scan.replace("for i 16", "for i 17")) == CommandResult {
      exit_code: 1,
      stderr: "affinity: line 8: the access at address 6144 isn't wholly inside an array\n",
    }
  })
}

test "a wrong option or a missing file exits with 2" with scenarios {
  with_tool(() => {
    expect run_command("x")
      == CommandResult { exit_code: 2, stderr: "affinity: \"x\": no such file or folder\n" }
    for option in ["--window 0", "--line-size 48", "--line-size 8192", "--cache-lines 0"] {
      expect run_command("particles.sim {option}").exit_code == 2
    }
  })
}
