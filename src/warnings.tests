import server/scenarios { run_command }
import ./main { with_tool }

// Declares a type whose fields have these numbers of words, and an array of it.
fn array_of(name: Str, count: Int, field_words: [Int]) -> Text {
  var text = "record {name}\n"
  for i, words in field_words { text.add("u64[{words}] f{i}\n") }
  "{text}end\narray all_{name} {name} {count}\n"
}

fn scan(name: Str, count: Int, fields: [Int]) -> Text {
  loads = fields.map(i => "load u64 all_{name} + i * sizeof({name}) + {name}.f{i}\n")
  "for i {count}\n{loads.join("")}end\n"
}

// Runs the scans ten times, and checks the report from its total saving on.
fn expect_ending(cache_lines: Int, declarations: [Text], scans: [Text], ending: [Str]) {
  source = "{declarations.join("")}for pass 10\n{scans.join("")}end"
  ran = run_command("--cache-lines {cache_lines}", input: source)
  expect ran.exit_code == 0 and ran.stderr == ""
  expect ran.stdout.cut_text("Following all of the advice ").1 == "{ending.join("\n")}\n"
}

test "a report warns if the first type's advice does harm alone" with scenarios {
  types = [array_of("A", 16, [5, 1, 5, 7]), array_of("B", 16, [5, 3]), array_of("C", 16, [6, 2])]
  scans = [
    scan("A", 16, [1]),
    scan("B", 16, [0]),
    scan("A", 8, [3, 0]),
    scan("C", 8, [0, 1]),
    scan("B", 16, [0]),
    scan("A", 16, [2, 3]),
  ]
  with_tool(() => expect_ending(40, types, scans, [
    "saves 167 of 532 lines (31.4%).",
    "Warning: changing only A touches 762 lines, against 532 as declared.",
  ]))
}

test "a type that keeps its layout isn't one of the first few that change" with scenarios {
  types = [
    array_of("A", 8, [1, 5, 1]),
    array_of("B", 24, [6, 5, 5]),
    array_of("C", 16, [5, 3, 5, 3]),
  ]
  scans = [
    scan("B", 24, [1, 2]),
    scan("A", 8, [2, 1]),
    scan("A", 8, [1, 0]),
    scan("B", 24, [1, 0]),
    scan("C", 8, [0]),
  ]
  with_tool(() => expect_ending(48, types, scans, [
    "saves 54 of 547 lines (9.9%).",
    "Warning: changing only B touches 810 lines, against 547 as declared.",
  ]))
}

test "a report warns if the first few types' advice does harm" with scenarios {
  types = [
    array_of("A", 16, [2, 7, 6, 1]),
    array_of("B", 24, [1, 1, 6, 1]),
    array_of("C", 16, [1, 5, 6, 7]),
  ]
  scans = [
    scan("A", 16, [1, 0]),
    scan("C", 16, [0]),
    scan("B", 12, [0, 2]),
    scan("A", 8, [0, 3]),
    scan("A", 16, [3]),
    scan("C", 16, [0]),
  ]
  with_tool(() => expect_ending(32, types, scans, [
    "saves 306 of 706 lines (43.3%).",
    "Warning: changing only A touches 821 lines, against 706 as declared.",
    "Warning: changing only the types up to B touches 811 lines, against 706 as declared.",
  ]))
}

test "a report warns if a later type's advice does harm alone" with scenarios {
  types = [array_of("A", 16, [2, 1, 1]), array_of("B", 16, [6, 2]), array_of("C", 24, [1, 2, 3])]
  scans = [
    scan("C", 24, [1]),
    scan("B", 16, [0]),
    scan("A", 16, [0]),
    scan("A", 16, [0]),
    scan("B", 16, [1, 0]),
  ]
  with_tool(() => expect_ending(24, types, scans, [
    "saves 135 of 420 lines (32.1%).",
    "Warning: changing only B touches 500 lines, against 420 as declared.",
  ]))
}

test "warnings come in the order that the types were declared" with scenarios {
  types = [
    array_of("A", 24, [5, 2, 3, 5]),
    array_of("B", 8, [5, 5, 1]),
    array_of("C", 8, [5, 1, 1]),
  ]
  scans = [
    scan("C", 4, [0]),
    scan("A", 12, [3, 0]),
    scan("B", 8, [2]),
    scan("A", 24, [3, 2]),
    scan("C", 8, [1]),
    scan("A", 24, [2]),
  ]
  with_tool(() => expect_ending(48, types, scans, [
    "saves 180 of 223 lines (80.7%).",
    "Warning: changing only A touches 267 lines, against 223 as declared.",
    "Warning: changing only C touches 275 lines, against 223 as declared.",
  ]))
}
