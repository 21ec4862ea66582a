import server/scenarios { CommandResult, run_command }
import ./main { pair_scan, with_tool }

test "a whole report, worked out by hand" with scenarios {
  expected = """
    record R: 128 bytes

    Fields as declared
      offset  size  field      uses
           0     4  a (fixed)    16
           4   120  unused        0
         124     4  b            16

    Used together
      a  b  16

    Clusters
      a b

    Proposal: packed, size 128
      part  offset  size  field
      main       0     4  a (fixed)
      main       4     4  b
      main       8   120  unused

    Proposal: split off unused, size 16 + 120
      part  offset  size  field
      main       0     4  a (fixed)
      main       4     4  b
      main       8     8  (pointer to cold)
      cold       0   120  unused

    Lines touched by the whole trace
      layout                size  lines  pointer loads
      declared               128     32              0
      packed                 128     16              0
      split off unused  16 + 120      4              0

    Recommended: split off unused, which saves 28 of 32 lines (87.5%)

    """
  with_tool(() => {
    expect run_command("", input: pair_scan) == CommandResult { stdout: expected }
    expect run_command("-", input: pair_scan) == CommandResult { stdout: expected }
  })
}

test "a report on several types ends with what all of its advice saves" with scenarios {
  two_scans = pair_scan + "\n" + pair_scan.replace("R", "S").replace("rs", "ss")
  ending = """
    Recommended: split off unused, which saves 28 of 36 lines (77.8%)

    Each type's counts suppose that the other types are laid out as recommended.
    Following all of the advice saves 56 of 64 lines (87.5%).

    """
  with_tool(() => {
    expect run_command("", input: two_scans).stdout.ends_with(ending)
  })
}

test "a program that uses nothing gets no proposals" with scenarios {
  with_tool(() => {
    expect run_command("", input: "")
      == CommandResult { stdout: "The program declares no records.\n" }
    expect run_command("", input: "record R\nu8 a\nend")
      == CommandResult { stdout: "record R: 1 byte, never used\n" }
  })
}

test "an access may span two records, and one to padding leaves its type unused" with scenarios {
  source = """
    record Cell
      u8 kind
      f64 mass
    end
    record Gap
      u8 a
      u64 b
    end
    array cells Cell 10
    array gaps Gap 10
    for i 8
      store f64 cells + i * sizeof(Cell) + Cell.mass
      load u8[7] gaps + i * sizeof(Gap) + 1
    end
    load u8[12] cells + i * sizeof(Cell) + 12
    """
  stdout = """
    record Cell: 16 bytes

    Fields as declared
      offset  size  field  uses
           0     1  kind      1
           8     8  mass      9

    Clusters
      mass
      kind

    Proposal: packed, size 16
      part  offset  size  field
      main       0     8  mass
      main       8     1  kind

    Proposal: split at 50%, size 16 + 1
      part  offset  size  field
      main       0     8  mass
      main       8     8  (pointer to cold)
      cold       0     1  kind

    Lines touched by the whole trace
      layout          size  lines  pointer loads
      declared          16     10              0
      packed            16     10              0
      split at 50%  16 + 1     11              1

    Recommended: keep the declared layout

    record Gap: 16 bytes, never used

    """
  with_tool(() => {
    expect run_command("--line-size 16 --cache-lines 4", input: source) == CommandResult { stdout }
  })
}
