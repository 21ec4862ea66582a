import ./samples { program_of, settings_of }
import ./shortcut { Shortcut }

// The first statement is on line 10.
fn reason_for(
  code: Str,
  window: Int = 8,
  line_size: Int = 64,
  cache_lines: Int = 64,
) -> Irregular? {
  declarations = "record R; u32 a; u8[18] b; u16 c; end; array rs R 9_000_000; ; ; ;"
  program = program_of("{declarations}{code}")
  settings = settings_of(cache_lines, line_size, window)
  _ = Shortcut(program, settings, [0]) catch reason { return reason }
  none
}

test "the reason for a replay names the statement that's to blame" {
  (code, line, flaw) = each(
    ("for i 9; for k 18; load u8 rs + 24 * i + R.b + k; end; end", 12, Flaw.varying_fields),
    ("set p rs; chance 1/2; set p rs + 24; end; load u8 p", 14, Flaw.not_a_short_sum),
    ("chance 1/2; set n 3; end; for i n; load u8 rs; end", 13, Flaw.not_a_short_sum),
    ("for i 9_000_001; set p rs + 24 * i; load u8 p; end", 12, Flaw.might_fault),
    ("load u8 rs; chance 0/1; load u8 rs + 999_999_999; end", 12, Flaw.might_fault),
    ("for i 2; random j i; end", 11, Flaw.might_fault),
    ("for i 2; for j i - 1; load u8 rs; end; end", 11, Flaw.might_fault),
    ("for i 3; set x 4611686018427387904 * i; end", 11, Flaw.might_fault),
    ("set x 0; for i 3; set x x + 1; set x x + 4611686018427387904; end", 13, Flaw.might_fault),
  )
  expect reason_for(code) == :statement(line, flaw)
}

test "a sum that grows too long is blamed on the statement that adds to it" {
  walk = "set x 0;" + "random step 2; set x x + step;".repeat(64)
  last = each("random step 2; set x x + step", "for i 2; set x x + 1; end")
  expect reason_for(walk + last) == :statement(140, :not_a_short_sum)
}

test "each limit on a program gives its own reason for a replay" {
  expect reason_for("load u8 rs") is none
  expect reason_for("load u8[999] rs") == :wide_access
  expect reason_for("for i 1;".repeat(40) + "end;".repeat(40)) == :deep_nesting
  expect reason_for("chance 1/2;".repeat(40) + "end;".repeat(40)) == :deep_nesting
  expect reason_for("for i {1 << 48}; load u8 rs; end") == :too_much_work
  expect reason_for("load u8 rs", window: 1025) == :long_window

  picks = List.filled_by(65, i => "array a{i} R 9; random j 9; load u8 a{i} + 24 * j").join(";")
  expect reason_for(picks) == :many_scattered_arrays
  expect reason_for(picks, line_size: 4096) == :many_sites
}

test "each way of giving up on a trace gives its own reason for a replay" {
  expect reason_for("for i 20_000; load u32 rs + 480_000 - 24 * i; end") == :many_searches
  expect reason_for("for i 70_000; load u32 rs; end") == :long_history

  maybes = List.filled_by(9, k => "chance 1/2; load u8 rs + 24 * i + {k}; end").join(";")
  expect reason_for("for i 9999; {maybes}; end", line_size: 4096) == :many_patterns
}

test "a forward scan is never replayed for a reason that blames only its trace" {
  (line_size, cache_lines) = (each(8, 64, 4096), each(1, 8, 512, 100_000))
  more = each("", "chance 1/2; load u16 rs + 24 * i + R.c; end")
  code = "for i 70_000; load u32 rs + 24 * i; {more}; end"
  reason = reason_for(code, line_size: line_size, cache_lines: cache_lines) else return
  message = reason.message()
  if message.contains("backward") or message.contains("return") {
    expect ["--cache-lines", "--line-size", "small parts"].all(cause => message.contains(cause))
  }
}

// README.md gives these limits too, so it has to change if one of these does.
test Irregular.message {
  :statement(3, :not_a_short_sum) => "line 3: a register here isn't a sum of at most 64 loop counts and random choices"
  :wide_access                    => "an access spans more than 16 records"
  :deep_nesting                   => "blocks nest more than about 30 deep"
  :too_much_work                  => "the program could run more than 2^48 statements, counting each byte that's accessed as one"
  :long_window                    => "the window is over 1,024"
  :many_scattered_arrays          => "more than 64 arrays are visited at random"
}
