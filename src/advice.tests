import ./parser

fn comparisons(source: Str, cache_lines: Int = 16) -> List<Comparison> {
  settings = Settings { window: 8, geometry: Geometry { line_size: 64, cache_lines }, seed: 1 }
  advise(parser.parse(source), settings).filter_map(advice => advice.comparison)
}

fn Comparison.winner(self) -> proposals.Strategy { @proposals[@recommended].strategy }
fn Comparison.lines(self) -> List<Int> { @costs.map(cost => cost.lines) }

// A record with a word at each end, and a scan that reads both words of 100 of them.
fn scan_of(name: Str, gap: Int) -> Text {
  """
    record {name}
      u64 first
      u8[{gap}] gap
      u64 last
    end
    array all_{name} {name} 100
    for i 100
      load u64 all_{name} + i * sizeof({name})
      load u64 all_{name} + i * sizeof({name}) + {name}.last
    end

    """
}

test "a reordering that halves the lines is recommended" {
  compared = comparisons(scan_of("R", 112))[0]
  expect compared.lines() == [200, 100] and compared.winner() == :reordered(:packed)
}

test "a tie keeps the declared layout" {
  compared = comparisons("record R\nu32 a\nu32 b\nend\narray rs R 1\nload u32 rs + R.b")[0]
  expect compared.proposals.size > 1 and compared.lines().all(lines => lines == 1)
  expect compared.winner() == :declared
}

test "a later record is measured with the earlier one's advice followed" {
  [first, second] = comparisons(scan_of("A", 112) + scan_of("B", 112)) else panic("both are used")
  expect first.lines()[0] == 400 and first.recommended != 0
  expect second.costs[0] == first.costs[first.recommended]
}
