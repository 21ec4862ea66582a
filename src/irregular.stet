// Why a program, or its trace, can't be summarized, and has to be replayed a use at a time.
// README.md lists the same causes.

// The limits that a message names are set here, so that the two can't differ.

// Each statement copies the sums that it uses, so ones that kept growing would take quadratic
// memory.
pub const max_terms = 64

// An access is written out as a visit for each record that it spans, up to this many.
pub const max_records_spanned = 16

// The compiler's recursion. The top level takes one of these, so a message rounds it down.
pub const max_nesting = 32

// A plan's statements run, and access bytes, at most this often, so no count of them overflows.
const work_bits = 48
pub const max_work = 1 << work_bits

// A survey's tables grow with these.
pub const max_window = 1024
pub const max_scattered_arrays = 64

// What can be wrong with a single statement.
pub table Flaw    | message: Text {
  varying_fields  | "this access doesn't always fall on the same fields, or the same part of one"
  not_a_short_sum | "a register here isn't a sum of at most {max_terms} loop counts and random choices"
  might_fault     | "the ranges of the registers don't rule out a fault here"
}

pub type Irregular =
  | statement(line: Int, Flaw)
  | wide_access
  | deep_nesting
  | too_much_work
  | long_window
  | many_sites
  | many_scattered_arrays
  | many_searches
  | long_history
  | many_patterns
  | many_excerpts

// A survey can't tell these from a trace that really does go back.
const other_causes =
  "The cause may instead be --cache-lines, --line-size or a marked type's very small parts"

pub fn Irregular.message(self) -> Text {
  match self {
    :statement(line, flaw) => "line {line}: {flaw.message}"
    :wide_access => "an access spans more than {max_records_spanned} records"
    :deep_nesting => "blocks nest more than about {max_nesting / 10 * 10} deep"
    :too_much_work => "the program could run more than 2^{work_bits} statements, counting each byte that's accessed as one"
    :long_window => "the window is over {max_window.with_commas()}"
    :many_sites => "there are too many different kinds of visit to records for this line size"
    :many_scattered_arrays => "more than {max_scattered_arrays} arrays are visited at random"
    :many_searches => "the trace often goes backward, or returns to lines that may or may not still be in the cache. {other_causes}"
    :long_history => "the trace keeps returning to lines that may still be in the cache, or the cache is very large. {other_causes}"
    :many_patterns =>
      "the summary outgrows its memory for patterns of visits, as it can with very long lines"
    :many_excerpts =>
      "the summary outgrows its memory for stretches of the trace whose counts are in doubt"
  }
}
