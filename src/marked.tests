// The command's reports on types that are marked `parallel`.
import server/scenarios { CommandResult, run_command }
import ./main { particles, with_tool }

// Checks the lines of a report that are about parallel layouts, and its advice.
fn expect_parallel_lines(options: Str, source: Str, expected: Str) {
  ran = run_command(options, input: source)
  expect ran.exit_code == 0 and ran.stderr == ""

  starts = [
    "Proposal: parallel", "  parallel by", "  parallel line", "Recommended:", "Following all",
    "Warning:",
  ]
  lines = ran.stdout.lines().filter(line => starts.any(start => line.starts_with(start)))
  expect lines.join("\n") == expected
}

test "six passes over different fields do best with an array each" with scenarios {
  var source = "record Sample parallel\n"
  for k in 0..24 { source.add("f32 v{k}\n") }
  source.add("end\narray samples Sample 200_000\n")
  for pass in 0..6 {
    source.add("for i 200_000\n")
    for k in pass..24 by 6 {
      source.add("load f32 samples + i * sizeof(Sample) + Sample.v{k}\n")
    }

    source.add("end\n")
  }

  expected = """
    Proposal: parallel by cluster, size 16 + 16 + 16 + 16 + 16 + 16
    Proposal: parallel by field, size 4 + 4 + 4 + 4 + 4 + 4 + 4 + 4 + 4 + 4 + 4 + 4 + 4 + 4 + 4 + 4 + 4 + 4 + 4 + 4 + 4 + 4 + 4 + 4
      parallel by cluster   96 in 6 parts    300,000              0
      parallel by field    96 in 24 parts    300,000              0
    Recommended: parallel by cluster, which saves 1,500,000 of 1,800,000 lines (83.3%)
    """
  with_tool(() => expect_parallel_lines("", source, expected))
}

test "a hundred million marked particles are summarized" with scenarios {
  source = particles
    .replace("record Particle", "record Particle parallel")
    .replace("1_000_000", "100_000_000")
  expected = """
    Proposal: parallel by cluster, size 8 + 16 + 96 + 32
    Proposal: parallel line-aligned, size 8 + 16 + 128 + 32
    Proposal: parallel by field, size 8 + 4 + 4 + 4 + 1 + 24 + 60 + 8 + 32
      parallel by cluster    152 in 4 parts   26,002,361              0
      parallel line-aligned  184 in 4 parts   26,003,620              0
      parallel by field      145 in 9 parts   22,367,510              0
    Recommended: parallel by field, which saves 227,632,490 of 250,000,000 lines (91.1%)
    """
  with_tool(() => expect_parallel_lines("", source, expected))
}

test "random visits do best with parts that are padded for lines" with scenarios {
  source = """
    record Hit parallel
      u64 id fixed
      f64 x
      f32[24] samples
      f64 y
      u8[40] raw
      f64 z
    end
    array hits Hit 5_000
    for step 50_000
      random i 5_000
      load f64 hits + i * sizeof(Hit) + Hit.x
      load f64 hits + i * sizeof(Hit) + Hit.y
      load f64 hits + i * sizeof(Hit) + Hit.z
    end
    """
  expected = """
    Proposal: parallel by cluster, size 8 + 24 + 136
    Proposal: parallel line-aligned, size 8 + 32 + 192
    Proposal: parallel by field, size 8 + 8 + 8 + 8 + 136
      parallel by cluster    168 in 3 parts   45,350              0
      parallel line-aligned  232 in 3 parts   39,774              0
      parallel by field      168 in 5 parts  109,311              0
    Recommended: parallel line-aligned, which saves 89,840 of 129,614 lines (69.3%)
    """
  with_tool(() => expect_parallel_lines("", source, expected))
}

test "a limit counts main, which keeps the gaps around its fixed fields" with scenarios {
  source = """
    record Track parallel 3
      u8 flags
      f32 pt
      u16 layer fixed
      f64 chi2
      u8 quality fixed
      u8[30] notes
      f64 energy
      u16 hits
    end
    array tracks Track 3_000
    for i 3_000
      load u8 tracks + i * sizeof(Track) + Track.flags
      load f32 tracks + i * sizeof(Track) + Track.pt
      load u16 tracks + i * sizeof(Track) + Track.layer
      load f64 tracks + i * sizeof(Track) + Track.energy
      store f32 tracks + i * sizeof(Track) + Track.pt
    end
    for i 100
      load u16 tracks + i * sizeof(Track) + Track.hits
    end
    for i 40
      store f64 tracks + i * sizeof(Track) + Track.chi2
    end
    """
  ending = """
    Proposal: parallel by cluster, size 26 + 16 + 40
      part  offset  size  field
      main       8     2  layer (fixed)
      main      24     1  quality (fixed)
      p1         0     8  energy
      p1         8     4  pt
      p1        12     1  flags
      p2         0     8  chi2
      p2         8     2  hits
      p2        10    30  notes

    Proposal: parallel line-aligned, size 32 + 16 + 64
      part  offset  size  field
      main       8     2  layer (fixed)
      main      24     1  quality (fixed)
      p1         0     8  energy
      p1         8     4  pt
      p1        12     1  flags
      p2         0     8  chi2
      p2         8     2  hits
      p2        10    30  notes

    Proposal: parallel by field, size 26 + 4 + 56
      part  offset  size  field
      main       8     2  layer (fixed)
      main      24     1  quality (fixed)
      p1         0     4  pt
      p2         0     8  chi2
      p2         8     8  energy
      p2        16     2  hits
      p2        18     1  flags
      p2        19    30  notes

    Lines touched by the whole trace
      layout                           size  lines  pointer loads
      declared                           72  3,480              0
      packed                             72  3,480              0
      line-aligned                      128  3,100              0
      split off unused              48 + 30  2,325              0
      split at 1%                   40 + 40  1,963             40
      split at 10%                  32 + 48  1,625            140
      parallel by cluster     82 in 3 parts  2,032              0
      parallel line-aligned  112 in 3 parts  2,350              0
      parallel by field       86 in 3 parts  4,119              0

    Recommended: split at 10%, which saves 1,855 of 3,480 lines (53.3%)

    """
  with_tool(() => {
    expect run_command("", input: source).stdout.ends_with(ending)
  })
}

test "a parallel layout loses ties, and is left out if it adds nothing" with scenarios {
  source = """
    record parallel parallel
      f64[4] a
      f64[4] spare
      f64[4] parallel
      f64[4] more
    end
    record One parallel 2
      f64 only
    end
    record Twin parallel
      u32 key fixed
      u32 a
      u32 b
    end
    record Idle parallel
      u8 a
      u64 b
    end
    array rows parallel 100
    array ones One 80
    array twins Twin 1
    for i 100
      load f64[4] rows + i * sizeof(parallel) + parallel.a
      load f64[4] rows + i * sizeof(parallel) + parallel.parallel
    end
    for i 80
      load f64 ones + i * sizeof(One) + One.only
    end
    for i 4
      load u32 twins + 0 * sizeof(Twin) + Twin.key
      load u32 twins + 0 * sizeof(Twin) + Twin.a
      store u32 twins + 0 * sizeof(Twin) + Twin.key
    end
    for i 10
      load f64 ones + i * sizeof(One) + One.only
    end
    for i 6
      load u32 twins + 0 * sizeof(Twin) + Twin.b
    end
    """
  expected = """
    Proposal: parallel by cluster, size 64 + 64
    Proposal: parallel by field, size 32 + 32 + 64
      parallel by cluster  128 in 2 parts    111              0
      parallel by field    128 in 3 parts    111              0
    Recommended: packed, which saves 100 of 211 lines (47.4%)
    Recommended: keep the declared layout
    Proposal: parallel by cluster, size 4 + 4 + 4
      parallel by cluster  12 in 3 parts    113              0
    Recommended: keep the declared layout
    Following all of the advice saves 100 of 211 lines (47.4%).
    """
  with_tool(() => expect_parallel_lines("", source, expected))
}

test "a parallel layout takes part in the total and the warnings" with scenarios {
  source = """
    record A parallel
      u8 f0
      u8[20] f1
      u8[20] f2
    end
    array a A 9
    record B
      f64[3] f0
      f32[15] f1
      u8 f2
    end
    array b B 9
    array more A 50
    for t 10
      for i 9
        load u8[20] a + i * sizeof(A) + A.f2
        load u8 a + i * sizeof(A) + A.f0
        load u8[20] a + i * sizeof(A) + A.f1
        load u8 b + i * sizeof(B) + B.f2
      end
    end
    for i 50
      load u8 more + i * sizeof(A) + A.f0
    end
    """
  expected = """
    Proposal: parallel by field, size 1 + 20 + 20
      parallel by field  41 in 3 parts     11              0
    Recommended: parallel by field, which saves 30 of 41 lines (73.2%)
    Recommended: split off unused, which saves 87 of 98 lines (88.8%)
    Following all of the advice saves 36 of 47 lines (76.6%).
    Warning: changing only A touches 98 lines, against 47 as declared.
    """
  with_tool(() => expect_parallel_lines("--cache-lines 15", source, expected))
}

test "a marked program can be replayed" with scenarios {
  source = """
    record Cell parallel
      u8 kind
      f32[3] flow
      f64 mass
      u8[40] label
    end
    array before Cell 50
    array after Cell 50
    for t 3
      for i 50
        set j 49 - i
        for k 3
          load f32 before + j * sizeof(Cell) + Cell.flow + 4 * k
          store f32 after + j * sizeof(Cell) + Cell.flow + 4 * k
        end
      end
    end
    for i 50
      load u8 after + i * sizeof(Cell) + Cell.kind
    end
    load u8[150] before + 10
    """
  expected = """
    Proposal: parallel by cluster, size 12 + 1 + 48
    Proposal: parallel line-aligned, size 16 + 1 + 48
    Proposal: parallel by field, size 12 + 1 + 8 + 40
      parallel by cluster    61 in 3 parts    242              0
      parallel line-aligned  65 in 3 parts    314              0
      parallel by field      61 in 4 parts    245              0
    Recommended: parallel by cluster, which saves 115 of 357 lines (32.2%)
    """
  with_tool(() => expect_parallel_lines("--line-size 16 --cache-lines 6", source, expected))
}

test "a limit of one part is a mistake in the program" with scenarios {
  source = "# One part is no parallel layout.\nrecord Hit parallel 1\nf32 x\nf32 y\nend"
  stderr = "affinity: line 2: a parallel layout needs at least 2 parts\n"
  with_tool(() => {
    expect run_command("", input: source) == CommandResult { exit_code: 1, stderr }
  })
}
