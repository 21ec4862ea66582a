// These tests run the real main on a simulated machine, and check its options and exit codes. Those
// of the report, warnings, declarations, marked types and notice use `with_tool` too.
import server/scenarios { CommandResult, run_command }

pub const particles: Str = embed "../examples/particles.sim"

pub fn with_tool(scene: fn()) {
  scenarios.run(
    main,
    autostart: false,
    files: [("particles.sim", particles.replace("1_000_000", "2_000"))],
    scene,
  )
}

pub const pair_scan = """
  record R
    u32 a fixed
    u8[120] unused
    u32 b
  end
  array rs R 16
  for i 16
    load u32 rs + i * sizeof(R) + R.a
    store u32 rs + i * sizeof(R) + R.b
  end
  """

const hit_scan = """
  record Hit
    f32 x
    u8[56] raw
    f32 y
    u8[60] more
    f32 z
  end
  array hits Hit 100
  set p hits
  for i 100
    load f32 p + Hit.x
    load f32 p + Hit.y
    load f32 p + Hit.z
    set p p + sizeof(Hit)
  end
  """

test "a window of 1 pairs only consecutive uses, in a file that moves a pointer along"
    with scenarios {
  stdout = """
    record Hit: 128 bytes

    Fields as declared
      offset  size  field  uses
           0     4  x       100
           4    56  raw       0
          60     4  y       100
          64    60  more      0
         124     4  z       100

    Used together
      x  y  100
      y  z  100

    Clusters
      x y z

    Proposal: packed, size 128
      part  offset  size  field
      main       0     4  x
      main       4     4  y
      main       8     4  z
      main      12    56  raw
      main      68    60  more

    Proposal: split off unused, size 24 + 116
      part  offset  size  field
      main       0     4  x
      main       4     4  y
      main       8     4  z
      main      16     8  (pointer to cold)
      cold       0    56  raw
      cold      56    60  more

    Lines touched by the whole trace
      layout                size  lines  pointer loads
      declared               128    200              0
      packed                 128    100              0
      split off unused  24 + 116     38              0

    Recommended: split off unused, which saves 162 of 200 lines (81.0%)

    """
  with_tool(() => {
    scenarios.write_file("hits.sim", hit_scan)
    expect run_command("--window 1 hits.sim") == CommandResult { stdout }
  })
}

test "each option changes the report" with scenarios {
  with_tool(() => {
    usual = run_command("particles.sim")
    expect usual.exit_code == 0 and run_command("particles.sim --seed 1 --window 8") == usual
    for option in ["--seed 2", "--window 1", "--line-size 128", "--cache-lines 1"] {
      changed = run_command("particles.sim {option}")
      expect changed.exit_code == 0 and changed != usual
    }
  })
}

test "a wrong option or a missing file exits with 2" with scenarios {
  with_tool(() => {
    expect run_command("x")
      == CommandResult { exit_code: 2, stderr: "affinity: \"x\": no such file or folder\n" }
    for option in ["--window 0", "--line-size 48", "--line-size 8192", "--cache-lines 0"] {
      expect run_command("particles.sim {option}").exit_code == 2
    }
  })
}

test "a line size has to be a power of two" with scenarios {
  with_tool(() => {
    ran = run_command("--line-size 48", input: hit_scan)
    expect ran.exit_code == 2 and ran.stdout == "" and ran.stderr.contains("power of two")
  })
}

test "a mistake in the program exits with 1, and prints no report" with scenarios {
  with_tool(() => {
    expect run_command("", input: "\njump")
      == CommandResult { exit_code: 1, stderr: "affinity: line 2: jump isn't a statement\n" }
    expect run_command("", input: pair_scan.replace("for i 16", "for i 17")) == CommandResult {
      exit_code: 1,
      stderr: "affinity: line 8: the access at address 6144 isn't wholly inside an array\n",
    }
  })
}

test "a loop whose count turns negative is a fault" with scenarios {
  source = """
    record R
      u32 a
    end
    array rs R 4
    for i 4
      load u32 rs + i * sizeof(R)
      for j 2 - i
      end
    end
    """
  stderr = "affinity: line 7: a loop can't run -1 times\n"
  with_tool(() => {
    expect run_command("", input: source) == CommandResult { exit_code: 1, stderr }
  })
}

const readme: Str = embed "../README.md"
const hits: Str = embed "../examples/hits.sim"

fn is_in_readme(text: Str) -> Bool {
  indented = text.lines().map(line => if line.is_empty() { "\n" } else { "    {line}\n" })
  not indented.is_empty() and readme.contains(indented.join(""))
}

test "README.md's example runs as shown" with scenarios {
  with_tool(() => {
    report = run_command("", input: hits).stdout
    declared = run_command("--declare", input: hits).stdout
    marked = run_command("", input: hits.replace("record Hit", "record Hit parallel")).stdout
    expect is_in_readme(hits) and is_in_readme(report)
    expect is_in_readme(declared[report.size..])
    expect is_in_readme(marked.lines().last_items(5).join("\n"))
  })
}
