// The words of a program's text: names, numbers and types.
import scan { Scanner }
import ./records { Scalar, ValueType }

const word_bytes = ascii_set_where(c => c is 'a'..='z' | 'A'..='Z' | '0'..='9' | '_')

pub fn eat_keyword(edit line: Scanner, keyword: Str) -> Bool {
  line.eat_keyword(keyword, word_bytes)
}

pub fn is_at_number(edit line: Scanner) -> Bool { line.skip_to_token() is some('0'..='9') }

// `what` describes the name, for the message if there's none.
pub fn name(edit line: Scanner, what: Str = "a name") -> Text {
  word = line.eat_word(word_bytes)
  if word.is_empty() or word[0].is_digit() { fail line.error("expected {what}") }
  word
}

// Reads a decimal number, which may have underscores after its first digit.
pub fn number(edit line: Scanner) -> Int {
  if not is_at_number(edit line) { fail line.error("expected a number") }
  word = line.eat_word(word_bytes)
  word.replace("_", "").parse_digits(10)
    else fail line.error("{word} isn't a decimal number below 2^63")
}

// Reads a type, such as `u8` or `f32[15]`.
pub fn value_type(edit line: Scanner) -> ValueType {
  word = name(edit line, "a type")
  scalar = Scalar.from_name(word) else fail line.error("{word} isn't a type")
  if not line.eat_token("[") { return ValueType { scalar } }

  length = number(edit line)
  line.expect_token("]")
  if length == 0 { fail line.error("a type's length has to be at least 1") }
  ValueType.array(scalar, length)
}
