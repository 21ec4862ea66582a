// These tests run the real main on a simulated machine.
import server/scenarios { CommandResult, run_command }

const particles: Str = embed "../examples/particles.sim"

fn with_tool(scene: fn()) {
  scenarios.run(
    main,
    autostart: false,
    files: [("particles.sim", particles.replace("1_000_000", "2_000"))],
    scene,
  )
}

const pair_scan = """
  record R
    u32 a fixed
    u8[120] unused
    u32 b
  end
  array rs R 16
  for i 16
    load u32 rs + i * sizeof(R) + R.a
    store u32 rs + i * sizeof(R) + R.b
  end
  """

test "a whole report, worked out by hand" with scenarios {
  expected = """
    record R: 128 bytes

    Fields as declared
      offset  size  field      uses
           0     4  a (fixed)    16
           4   120  unused        0
         124     4  b            16

    Used together
      a  b  16

    Clusters
      a b

    Proposal: packed, size 128
      part  offset  size  field
      main       0     4  a (fixed)
      main       4     4  b
      main       8   120  unused

    Proposal: split off unused, size 16 + 120
      part  offset  size  field
      main       0     4  a (fixed)
      main       4     4  b
      main       8     8  (pointer to cold)
      cold       0   120  unused

    Lines touched by the whole trace
      layout                size  lines  pointer loads
      declared               128     32              0
      packed                 128     16              0
      split off unused  16 + 120      4              0

    Recommended: split off unused, which saves 28 of 32 lines (87.5%)

    """
  with_tool(() => {
    expect run_command("", input: pair_scan) == CommandResult { stdout: expected }
    expect run_command("-", input: pair_scan) == CommandResult { stdout: expected }
  })
}

test "a report on several types ends with what all of its advice saves" with scenarios {
  two_scans = pair_scan + "\n" + pair_scan.replace("R", "S").replace("rs", "ss")
  ending = """
    Recommended: split off unused, which saves 28 of 36 lines (77.8%)

    Each type's counts suppose that the other types are laid out as recommended.
    Following all of the advice saves 56 of 64 lines (87.5%).

    """
  with_tool(() => {
    expect run_command("", input: two_scans).stdout.ends_with(ending)
  })
}

test "each option changes the report" with scenarios {
  with_tool(() => {
    usual = run_command("particles.sim")
    expect usual.exit_code == 0 and run_command("particles.sim --seed 1 --window 8") == usual
    for option in ["--seed 2", "--window 1", "--line-size 128", "--cache-lines 1"] {
      changed = run_command("particles.sim {option}")
      expect changed.exit_code == 0 and changed != usual
    }
  })
}

test "a program that uses nothing gets no proposals" with scenarios {
  with_tool(() => {
    expect run_command("", input: "")
      == CommandResult { stdout: "The program declares no records.\n" }
    expect run_command("", input: "record R\nu8 a\nend")
      == CommandResult { stdout: "record R: 1 byte, never used\n" }
  })
}

test "a mistake in the program exits with 1, and prints no report" with scenarios {
  with_tool(() => {
    expect run_command("", input: "\njump")
      == CommandResult { exit_code: 1, stderr: "affinity: line 2: jump isn't a statement\n" }
    expect run_command("", input: pair_scan.replace("for i 16", "for i 17")) == CommandResult {
      exit_code: 1,
      stderr: "affinity: line 8: the access at address 6144 isn't wholly inside an array\n",
    }
  })
}

test "a wrong option or a missing file exits with 2" with scenarios {
  with_tool(() => {
    expect run_command("x")
      == CommandResult { exit_code: 2, stderr: "affinity: \"x\": no such file or folder\n" }
    for option in ["--window 0", "--line-size 48", "--line-size 8192", "--cache-lines 0"] {
      expect run_command("particles.sim {option}").exit_code == 2
    }
  })
}
