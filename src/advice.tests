import ./plain
import ./samples { geometry_of, program_of, settings_of }

fn comparisons(source: Str, cache_lines: Int = 16) -> List<Comparison> {
  advise(program_of(source), settings_of(cache_lines)).all_advice
    .filter_map(advice => advice.comparison)
}

fn Comparison.winner(self) -> proposals.Strategy { @proposals[@recommended].strategy }
fn Comparison.lines(self) -> List<Int> { @costs.map(cost => cost.lines) }

// A record with a word at each end, and a scan that reads both words of 100 of them.
fn scan_of(name: Str) -> Text {
  """
    record {name}
      u64 first
      u8[112] gap
      u64 last
    end
    array all_{name} {name} 100
    for i 100
      load u64 all_{name} + i * sizeof({name})
      load u64 all_{name} + i * sizeof({name}) + {name}.last
    end

    """
}

test "reordering halves the lines, and a split does better still" {
  compared = comparisons(scan_of("R"))[0]
  expect compared.lines() == [200, 100, 38] and compared.winner() == :split(:unused)
}

test "a tie keeps the declared layout" {
  compared = comparisons("record R\nu32 a\nu32 b\nend\narray rs R 1\nload u32 rs + R.b")[0]
  expect compared.proposals.size > 1 and compared.lines().all(lines => lines == 1)
  expect compared.winner() == :declared
}

test "each type of record is measured with the other's advice followed" {
  [first, second] = comparisons(scan_of("A") + scan_of("B")) else panic("both are used")
  expect first.lines() == [200 + 38, 100 + 38, 38 + 38] and first.winner() == :split(:unused)
  expect second.lines() == [38 + 200, 38 + 100, 38 + 38] and second.winner() == :split(:unused)
}

// Reads `hot` in each of 640 records, and then `rare` in every fourth.
fn two_passes(rare_type: Str, rare_reads: Int) -> Comparison {
  source = """
    record R
      u64 hot
      {rare_type} rare
    end
    array rs R 640
    for i 640
      load u64 rs + i * sizeof(R)
    end
    for i {rare_reads}
      load u64 rs + 4 * i * sizeof(R) + R.rare
    end
    """
  comparisons(source)[0]
}

fn Comparison.split_lines(self) -> Int? {
  @costs[try @proposals.find_where(proposal => proposal.layout.is_split())].lines
}

test "a split that only trades a field for a pointer isn't recommended" {
  compared = two_passes("u64", rare_reads: 0)
  expect compared.lines() == [160, 160] and compared.split_lines() == 160
  expect compared.winner() == :declared
}

test "a split that wins only if its pointer loads are free isn't recommended" {
  compared = two_passes("u64[2]", rare_reads: 160)
  (hot_scan, pointers, cold_records) = (160, 160, 160)
  expect compared.split_lines() == hot_scan + pointers + cold_records
  expect compared.lines()[0] == 240 + 160 and compared.winner() == :declared

  // With more to move out of the scan's way, the same split is worth its pointer.
  larger = two_passes("u64[7]", rare_reads: 160)
  expect larger.lines() == [640 + 160, 480] and larger.winner() == :split(:percent(50))
}

// As declared, the two arrays overflow the cache. Splitting A alone helps a little, but splitting B
// alone makes everything fit, and A's pointers would then push it over again.
const rivals = """
  record A
    u64[2] x
    u64[7] y
    u64[3] z
  end
  record B
    u64 before
    u64[3] used
    u64 after
  end
  array a A 16
  array b B 16
  for pass 10
    for i 16
      load u64 a + i * sizeof(A) + A.x
      load u64 a + i * sizeof(A) + A.y
    end
    for i 16
      load u64 b + i * sizeof(B) + B.used
    end
    for i 16
      load u64 a + i * sizeof(A) + A.z
      load u64 a + i * sizeof(A) + A.x
    end
  end
  """

test "a split isn't recommended if it loses once the rest of the advice is followed" {
  program = program_of(rivals)
  all = plain.trace_of(program, 1)
  geometry = geometry_of(cache_lines: 32)
  advised = comparisons(rivals, geometry.cache_lines)
    .map(compared => compared.proposals[compared.recommended].layout)
  without_a = [layout.declared(program.memory.records[0]), advised[1]]
  expect plain.cost(program.memory, all, without_a, geometry).lines == 24 + 8
  expect plain.cost(program.memory, all, advised, geometry).lines == 24 + 8
}

// Reads one field in each of 8 records of a marked type.
fn marked_scan(fields: Str) -> Comparison {
  scan = "array rs R 8; for i 8; load u8 rs + i * sizeof(R) + R.hot; end"
  comparisons("record R parallel; {fields}; end; {scan}")[0]
}

fn Comparison.tied_for_best(self) -> List<proposals.Strategy> {
  tied = List.filled_by(@costs.size, i => i).filter(i => @costs[i] == @costs[@recommended])
  tied.map(i => @proposals[i].strategy)
}

test "a parallel layout loses a tie with a split, whose pointer fits in a gap" {
  compared = marked_scan("u64 unused; u64 hot fixed; u64[14] more")
  expect compared.tied_for_best()
    == [:split(:unused), :parallel(:by_cluster, :packed), :parallel(:by_cluster, :line_aligned)]
  expect compared.winner() == :split(:unused)
}

test "among parallel layouts that tie, the first wins" {
  compared = marked_scan("u64 hot; u64[15] unused")
  expect compared.tied_for_best()
    == [:parallel(:by_cluster, :packed), :parallel(:by_cluster, :line_aligned)]
  expect compared.winner() == :parallel(:by_cluster, :packed)
}
