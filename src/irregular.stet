// Why a program, or its trace, can't be summarized, and has to be replayed a use at a time.
// README.md lists the same causes.

// What can be wrong with a single statement.
pub table Flaw    | message: Str {
  varying_fields  | "this access doesn't always fall on the same fields, or the same part of one"
  not_a_short_sum | "a register here isn't a sum of at most 64 loop counts and random choices"
  might_fault     | "the ranges of the registers don't rule out a fault here"
}

pub type Irregular =
  | statement(line: Int, Flaw)
  | wide_access
  | deep_nesting
  | too_much_work
  | long_window
  | many_sites
  | many_scattered_arrays
  | many_searches
  | long_history
  | many_patterns
  | many_excerpts

// A survey can't tell these from a trace that really does go back.
const other_causes =
  "The cause may instead be --cache-lines, --line-size or a marked type's very small parts"

pub fn Irregular.message(self) -> Text {
  match self {
    :statement(line, flaw) => "line {line}: {flaw.message}"
    :wide_access => "an access spans more than 16 records"
    :deep_nesting => "blocks nest more than about 30 deep"
    :too_much_work =>
      "the program could run more than 2^48 statements, counting each byte that's accessed as one"
    :long_window => "the window is over 1,024"
    :many_sites => "there are too many different kinds of visit to records for this line size"
    :many_scattered_arrays => "more than 64 arrays are visited at random"
    :many_searches => "the trace often goes backward, or returns to lines that may or may not still be in the cache. {other_causes}"
    :long_history => "the trace keeps returning to lines that may still be in the cache, or the cache is very large. {other_causes}"
    :many_patterns =>
      "the summary outgrows its memory for patterns of visits, as it can with very long lines"
    :many_excerpts =>
      "the summary outgrows its memory for stretches of the trace whose counts are in doubt"
  }
}
