import ./plain

const declarations = """
  record Hit  # a comment
    u8 layer fixed
    f32[3] position

    u16 end
  end
  array hits Hit 1_000

  """

// Runs the code, and returns each use's index and field.
fn uses_of(code: Str) -> List<(Int, Int)> {
  plain.trace_of(parse(declarations + code), 1).map(use => (Int(use.index), Int(use.field)))
}

fn error_in(source: Str) -> Text {
  _ = parse(source) catch e { return "{e.line}: {e.message}" }
  "no error"
}

test "records and arrays are declared" {
  declared = parse(declarations.replace("\n", each("\n", "\r\n"))).memory
  fields = declared.records[0].fields
  expect fields.map(field => "{field.name} {field.offset} {field.shape.size} {field.is_fixed}")
    == ["layer 0 1 true", "position 4 12 false", "end 16 2 false"]
  expect declared.arrays[0].end - declared.arrays[0].base == 20_000
}

test "a field keeps its type, with any length in plain digits" {
  (written, kept, size) = each(
    ("u8", "u8", 1),
    ("i8[1]", "i8[1]", 1),
    ("u16[1_000]", "u16[1000]", 2000),
    ("i16 [ 007 ]", "i16[7]", 14),
    ("u32", "u32", 4),
    ("i32", "i32", 4),
    ("f32[3]", "f32[3]", 12),
    ("u64", "u64", 8),
    ("i64", "i64", 8),
    ("f64[2]", "f64[2]", 16),
  )
  field = parse("record R\n{written} a\nend").memory.records[0].fields[0]
  expect field.value_type.text() == kept and field.shape.size == size
}

test "a record may be marked parallel, with or without a limit" {
  source = """
    record A
      u8 parallel
    end
    record B parallel  # 1
      u8 a
    end
    record parallel parallel 2
      u8 a
    end
    array all parallel 1
    """
  expect parse(source).memory.records.map(record => record.part_limit) == [none, no_limit, 2]
  expect parse("record parallel\nu8 a\nend").memory.records[0].part_limit is none
  expect uses_of("set parallel 20\nload u8 hits + parallel") == [(1, 0)]
}

test "a wrong mark is reported with its line" {
  expect error_in("\nrecord R parallel {each(0, 1)}")
    == "2: a parallel layout needs at least 2 parts"
  mark = each("parallel -2", "parallel2", "parallel 2 3", "parallel parallel", "2")
  expect error_in("record R {mark}\nu8 a\nend").starts_with("1: expected")
}

test "an address is a sum of products" {
  expect uses_of("load u8 4116") == [(1, 0)]
  expect uses_of("set i 2 * 3 - 1\nstore u16 hits + i * sizeof(Hit) + Hit.end") == [(5, 2)]
  expect uses_of("set i 1\nset i i+i\nload u8[5] hits + 100 - 2*i*10") == [(3, 0), (3, 1)]
}

test "blocks nest" {
  code = """
    for i 3
      for j i
        chance 0/1
          load u8 0
        end
        chance 1/1
          load u8 hits + i * 200 + j * 20
        end
      end
    end
    """
  expect uses_of(code) == [(10, 0), (20, 0), (21, 0)]
}

test "a mistake in a declaration is reported with its line" {
  expect error_in("record R\nend") == "2: a record needs at least one field"
  expect error_in("\nrecord R\nu8 a") == "2: this block has no end"
  expect error_in("record R\nu8 a\nu16 a") == "3: R.a is already defined"
  expect error_in("record R\nint a") == "2: int isn't a type"
  expect error_in("record R\nu8 1a") == "2: expected a name"
  expect error_in("record R\nu8[0] a") == "2: a type's length has to be at least 1"
  expect error_in("record R\nu8 a fixd").starts_with("2: expected")
  expect error_in("array a R 1") == "1: R isn't a record"
  expect error_in(declarations + "array hits Hit 1") == "8: hits is already defined"
  expect error_in(
    declarations + each("array a Hit 100_000_000_000_000", "load u64[9223372036854775807] 0")
  ) == "8: this doesn't fit in the machine's 48-bit address space"
}

test "a mistake in the code is reported with its line" {
  expect error_in("end") == "1: there's no block to end"
  expect error_in("jump 4") == "1: jump isn't a statement"
  expect error_in("set i i") == "1: i isn't defined"
  expect error_in("set i 1 +") == "1: expected a number or a name"
  expect error_in("set i 1\nset i i * i") == "2: the machine can't multiply two registers"
  expect error_in("set i 0x10") == "1: 0x10 isn't a decimal number below 2^63"
  expect error_in("set i 9223372036854775807 + 1") == "1: the sum overflows 64 bits"
  expect error_in("set i 9223372036854775807 * 2") == "1: the product overflows 64 bits"
  expect error_in(each("chance 0/0", "chance 2/1")) == "1: a chance has to be from 0 to 1"
  expect error_in(declarations + "set hits 1") == "8: hits is already defined"
  expect error_in(declarations + "set i Hit")
    == "8: a record isn't a number: use sizeof, or name a field"
}

test "a damaged program is refused or runs to its end" (position: u16, new_byte: u8?) {
  code =
    "for i 9\nrandom j i + 1\nchance 1/2\nload u8[2] hits + j * sizeof(Hit) + Hit.end\nend\nend"
  var source = concat([declarations, code])
  at = Int(position) % source.size
  if new_byte is some(byte) { source[at] = byte } else { source.truncate(at) }
  parse(source).trace(1, () => {}, _ => {}) catch _ {}
}
