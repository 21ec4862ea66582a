import server/scenarios { CommandResult, run_command }
import ./main { pair_scan, particles, with_tool }

// Checks that --declare adds these records to the report, and changes nothing else.
fn expect_declarations(source: Str, expected: Str) {
  usual = run_command("", input: source)
  stdout = "{usual.stdout}\n# Recommended declarations\n{expected}\n"
  expect run_command("--declare", input: source) == CommandResult { stdout }
}

test "a split is declared as two records, with a pointer" with scenarios {
  expected = """
    record Particle
      u64 id fixed
      f32 px
      f32 py
      f32 pz
      i8 charge
      u64 cold
    end

    record Particle_cold
      f64[3] vertex
      f64 weight
      f32[15] covariance
      f64 time
      u8[20] detector_hits
    end
    """
  with_tool(() => expect_declarations(particles, expected))
}

test "a parallel layout is declared as a record for each part, without its mark" with scenarios {
  source = """
    record Track parallel 3
      u64 id fixed
      f32 pt
      f64[6] fit
      i32 charge
      u16[3] layers
    end
    array tracks Track 2_000
    for i 2000
      load f32 tracks + i * sizeof(Track) + Track.pt
      load i32 tracks + i * sizeof(Track) + Track.charge
    end
    """
  expected = """
    record Track
      u64 id fixed
    end

    record Track_p1
      f32 pt
      i32 charge
    end

    record Track_p2
      f64[6] fit
      u16[3] layers
    end
    """
  with_tool(() => expect_declarations(source, expected))
}

test "a declaration keeps each length, in plain digits" with scenarios {
  source = """
    record Wave
      i16 peak
      u8[1_000] samples
      u8[1] flag
      f32 area
    end
    array waves Wave 50
    for i 50
      load i16 waves + i * sizeof(Wave) + Wave.peak
      load u8 waves + i * sizeof(Wave) + Wave.flag
      load f32 waves + i * sizeof(Wave) + Wave.area
    end
    """
  expected = """
    record Wave
      f32 area
      i16 peak
      u8[1] flag
      u64 cold
    end

    record Wave_cold
      u8[1000] samples
    end
    """
  with_tool(() => expect_declarations(source, expected))
}

test "only the types that change are declared, in order" with scenarios {
  source = """
    record Idle
      u8 a
      u64 b
    end
    record Point parallel
      f32 x
      f64 mass
      f32 y
    end
    record Tight
      u32 a
      i32 b
    end
    record Loose parallel
      u8 a
      i64 b
      i8 c
      u16[3] d
    end
    array loose Loose 400
    array tight Tight 400
    array points Point 400
    for i 400
      load u8 loose + i * sizeof(Loose) + Loose.a
      load i64 loose + i * sizeof(Loose) + Loose.b
      load i8 loose + i * sizeof(Loose) + Loose.c
      load u16[3] loose + i * sizeof(Loose) + Loose.d
    end
    for i 400
      load u32 tight + i * sizeof(Tight) + Tight.a
      load i32 tight + i * sizeof(Tight) + Tight.b
    end
    for i 400
      load f32 points + i * sizeof(Point) + Point.x
      load f32 points + i * sizeof(Point) + Point.y
    end
    """
  expected = """
    record Point_p1
      f32 x
      f32 y
    end

    record Point_p2
      f64 mass
    end

    record Loose
      i64 b
      u16[3] d
      u8 a
      i8 c
    end
    """
  with_tool(() => expect_declarations(source, expected))
}

test "a new name that's taken gets underscores" with scenarios {
  source = """
    record Hit
      u32 cold
      u8[200] raw
      f32 energy
      u8 cold_
    end
    record Hit_cold
      u8 a
    end
    array Hit_cold_ Hit 1_000
    for i 1000
      load u32 Hit_cold_ + i * sizeof(Hit) + Hit.cold
      load f32 Hit_cold_ + i * sizeof(Hit) + Hit.energy
    end
    """
  expected = """
    record Hit
      u32 cold
      f32 energy
      u64 cold__
    end

    record Hit_cold__
      u8[200] raw
      u8 cold_
    end
    """
  with_tool(() => expect_declarations(source, expected))
}

test "a register's name is taken too, even if it's never set" with scenarios {
  source = "{pair_scan}\nchance 0/1\nset R_cold 1\nrandom R_cold_ 2\nfor R_cold__ 1\nend\nend"
  expected = """
    record R
      u32 a fixed
      u32 b
      u64 cold
    end

    record R_cold___
      u8[120] unused
    end
    """
  with_tool(() => expect_declarations(source, expected))
}

test "nothing is declared if no type changes, or after a mistake or a fault" with scenarios {
  ideal = """
    record Pair
      f64 a
      f64 b
    end
    array pairs Pair 100
    for i 100
      load f64 pairs + i * sizeof(Pair) + Pair.a
      load f64 pairs + i * sizeof(Pair) + Pair.b
    end
    """
  faulty = """
    record Hit
      f32 x
      u8[200] raw
    end
    array hits Hit 100
    for i 101
      load f32 hits + i * sizeof(Hit) + Hit.x
    end
    """
  (source, exit_code): (Str, u8) = each((ideal, 0), ("", 0), (faulty, 1), ("jump", 1))
  with_tool(() => {
    ran = run_command("--declare", input: source)
    expect ran.exit_code == exit_code and ran == run_command("", input: source)
  })
}

test "padding keeps a fixed field at its offset" with scenarios {
  source = """
    record T
      u8[40] pad1
      u32 id fixed
      f32 x
      u8[100] raw
    end
    array ts T 1000
    for i 1000
      load f32 ts + i * sizeof(T) + T.x
      load u32 ts + i * sizeof(T) + T.id
    end
    """
  split = """
    record T
      u64 cold
      u8[28] pad1_
      f32 x
      u32 id fixed
    end

    record T_cold
      u8[40] pad1
      u8[100] raw
    end
    """
  with_tool(() => expect_declarations(source, split))
}

test "padding gives each part the size that was counted" with scenarios {
  source = """
    record Hit parallel
      f64 x
      u64 id fixed
      f32[24] samples
      f64 y
      u8[40] raw
      f64 z
    end
    array hits Hit 5_000
    for step 50_000
      random i 5_000
      load f64 hits + i * sizeof(Hit) + Hit.x
      load f64 hits + i * sizeof(Hit) + Hit.y
      load f64 hits + i * sizeof(Hit) + Hit.z
    end
    """
  expected = """
    record Hit
      u8[8] pad1
      u64 id fixed
    end

    record Hit_p1
      f64 x
      f64 y
      f64 z
      u8[8] pad2
    end

    record Hit_p2
      f32[24] samples
      u8[40] raw
      u8[56] pad3
    end
    """
  with_tool(() => expect_declarations(source, expected))
}

test "a layout that's too large for the machine leaves its type as declared" with scenarios {
  record = """
    record R
      u8 a
      u8[150000000000000] big
      u8 key fixed
      u8 b
    end
    """
  source = "{record}\narray rs R 1\nload u8 rs + R.a\nload u8 rs + R.b"
  reason = "its recommended layout doesn't fit in the machine's 48-bit address space"
  with_tool(() => expect_declarations(source, "# R is unchanged, since {reason}.\n{record}"))
}

test "a fixed field can leave gaps in every proposal, which the declarations fill" with scenarios {
  source = """
    record Track
      u8[40] notes
      u32 id fixed
      f32 pt
      u8[100] raw
    end
    array tracks Track 1_000
    for i 1_000
      load f32 tracks + i * sizeof(Track) + Track.pt
      load u32 tracks + i * sizeof(Track) + Track.id
    end
    """
  stdout = """
    record Track: 148 bytes

    Fields as declared
      offset  size  field        uses
           0    40  notes           0
          40     4  id (fixed)  1,000
          44     4  pt          1,000
          48   100  raw             0

    Used together
      id  pt  1,000

    Clusters
      id pt

    Proposal: packed, size 184
      part  offset  size  field
      main      36     4  pt
      main      40     4  id (fixed)
      main      44    40  notes
      main      84   100  raw

    Proposal: line-aligned, size 192
      part  offset  size  field
      main      36     4  pt
      main      40     4  id (fixed)
      main      44    40  notes
      main      84   100  raw

    Proposal: split off unused, size 48 + 140
      part  offset  size  field
      main       0     8  (pointer to cold)
      main      36     4  pt
      main      40     4  id (fixed)
      cold       0    40  notes
      cold      40   100  raw

    Lines touched by the whole trace
      layout                size  lines  pointer loads
      declared               148  1,063              0
      packed                 184  1,125              0
      line-aligned           192  1,000              0
      split off unused  48 + 140    750              0

    Recommended: split off unused, which saves 313 of 1,063 lines (29.4%)

    # Recommended declarations
    record Track
      u64 cold
      u8[28] pad1
      f32 pt
      u32 id fixed
    end

    record Track_cold
      u8[40] notes
      u8[100] raw
    end

    """
  with_tool(() => {
    expect run_command("--declare", input: source) == CommandResult { stdout }
  })
}

test "nothing is declared for a program that has no records" with scenarios {
  with_tool(() => {
    expect run_command("--declare", input: "# Nothing is declared yet.\nset n 3\n")
      == CommandResult { stdout: "The program declares no records.\n" }
  })
}

test "a 6-byte record is padded to 8 if that saves lines" with scenarios {
  source = """
    record Point
      u16[3] xyz
    end
    array points Point 100_000
    for i 1_000
      load u16[3] points + 97 * i * sizeof(Point)
    end
    """
  ending = """
    Proposal: line-aligned, size 8
      part  offset  size  field
      main       0     6  xyz

    Lines touched by the whole trace
      layout        size  lines  pointer loads
      declared         6  1,062              0
      line-aligned     8  1,000              0

    Recommended: line-aligned, which saves 62 of 1,062 lines (5.8%)

    """
  losing_ending = """
      declared         6     94              0
      line-aligned     8    125              0

    Recommended: keep the declared layout

    """
  with_tool(() => {
    expect run_command("", input: source).stdout.ends_with(ending)
    expect_declarations(source, "record Point\n  u16[3] xyz\n  u8[2] pad1\nend")
    expect run_command("", input: source.replace("97 * ", "")).stdout.ends_with(losing_ending)
  })
}
