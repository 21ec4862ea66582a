import ./plain
import ./programs { any_program }
import ./runner { Runner, Visitor }
import ./samples { program_of }

type Recorder { sites: List<Site>, found: List<Use> = [] }

Recorder is Visitor {
  fn visit(edit self, site: Size, index: Int) { @scatter(site, [index]) }

  fn scan(edit self, site: Size, first: Int, count: Int) {
    @scatter(site, List.filled_by(count, k => first + k * @sites[site].step))
  }

  fn scatter(edit self, site: Size, indexes: [Int]) {
    for index in indexes {
      for use in @sites[site].uses { @found.push(Use { ..use, index }) }
    }
  }
}

// Returns whether the program compiles. If so, it checks that the machine makes the same uses.
fn compiles(source: Str, seed: Int = 1) -> Bool {
  program = program_of(source)
  compiled = compile(program) catch _ { return false }

  var recorder = Recorder { sites: compiled.sites }
  var running = Runner(compiled, seed)
  running.run(compiled.steps, edit recorder)
  expect recorder.found == plain.trace_of(program, seed)
  true
}

test "a plan makes the same uses as the machine" (seed: Int) {
  source = any_program(60)
  trace(source)
  _ = compiles(source, seed)
}

fn compiles_code(code: Str) -> Bool {
  compiles("record R; u8 a; u32 b; end; array rs R 60; {code}")
}

test "registers are followed through loops" {
  expect compiles_code(
    each(
      "set p rs; for i 5; for j 11; load u8 p; set p p + 8; end; end; load u64 p",
      "for i 59; set i i + 1; load u8 rs + 8 * i; end; load u8 rs + 8 * i",
      "random n 60; set p rs; for i n; set p p + 8; end; load u8 p; load u8 rs + 8 * i",
      "set p rs; for i 0; set p 0; load u8 p; end; load u8 p + i",
      "for i 60; random j i + 1; load u16 rs + 472 - 8 * j + 1; load u8 rs + 8 * j; end",
      "for i 20; set p rs + 32 * i; load u8 p - 8 * i; load u8 p - 32 * i; end",
      "chance 3/3; set p rs; end; random i 58; load u8[20] p + 8 * i + 3",
    )
  )
}

test "each special form of loop makes the same uses" {
  expect compiles_code(
    each(
      "for i 20; load u8 rs + 24 * i; end",
      "for i 60; load u8 rs + 8 * i; chance 1/3; load u32 rs + 8 * i + 4; end; end",
      "for i 60; chance 1/3; load u8 rs + 8 * i; end; end",
      "for i 3; for j 150; random k 20; load u8 rs + 400 + 8 * i - 16 * k; end; end",
    )
  )
}

test "a program that might fault isn't compiled" {
  expect not compiles_code(
    each(
      "for i 61; load u8 rs + 8 * i; end",
      "for i 60; load u8[9] rs + 8 * i; end",
      "for i 2; load u8 rs - 8 * i; end",
      "load u8 rs + 480",
      "for i 2; random j i; end",
      "for i 2; for j i - 1; end; end",
      "for i 3; set unused 4611686018427387904 * i; end",
      "set x 4611686018427387904; set y x + x - x",
      "set x 0; for i 3; set x x + 4611686018427387904; end",
    )
  )
}

test "a program whose fields vary as it runs isn't compiled" {
  expect not compiles_code(
    each(
      "for i 9; load u8 rs + i; end",
      "set p rs; chance 1/2; set p p + 4; end; load u8 p",
      "set x 1; for i 3; set x 2 * x; load u8 rs + x; end",
    )
  )
}

test "a register can be a sum of up to 64 choices" {
  count = each(64, 65)
  walk = "set x 0;" + "random step 2; set x x + step;".repeat(count)
  expect compiles_code("{walk} for i x; load u8 rs; end") == (count == 64)
}

expect not compiles_code("for i 1;".repeat(500) + "end;".repeat(500))
expect not compiles_code("for i 1_000_000_000; for j 1_000_000_000; load u8 rs; end; end")
