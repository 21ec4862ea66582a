// Turns a program's text into code for the machine, a line at a time. README.md has the language.
import scan { Scanner }
import ./machine { Instruction, Operation, Program, Register, Sum, Term }
import ./memory { Memory }
import ./records { PartLimit, Record, TooLarge, no_limit }
import ./tokens

pub data InvalidProgram { line: Int, message: Text }

// An array's name is a constant for its address, and `Record.field` is one for the field's offset.
type Symbol = record(Size) | constant(Int) | register(Register)

// A block that's waiting for its `end`. A loop or a chance holds its first instruction's position.
type Block = record(Record) | code(start: Size)
data OpenBlock { block: Block, line: Int }

type Parser {
  memory: Memory = Memory(),
  code: List<Instruction> = [],
  register_names: List<Text> = [],
  symbols: Map<Text, Symbol> = Map(),
  open_blocks: List<OpenBlock> = [],
  line_number: Int = 0,
}

pub fn parse(source: [u8]) -> Program {
  var parser = Parser {}
  for line in source.utf8_lossy().lines() {
    parser.read_line(line) catch e {
      message: Text = match e {
        scan.ParseError(error) => error.message
        TooLarge(_) => "this doesn't fit in the machine's 48-bit address space"
      }

      fail InvalidProgram { line: parser.line_number, message }
    }
  }

  if parser.open_blocks.last() is some(open) {
    fail InvalidProgram { line: open.line, message: "this block has no end" }
  }

  Program { memory: parser.memory, code: parser.code, register_names: parser.register_names }
}

fn Parser.read_line(edit self, text: Str) {
  @line_number += 1
  var line = scan.new(text, scan.Comments { line: "#" })
  if line.skip_to_token() is none { return }

  if tokens.eat_keyword(edit line, "end") {
    @close_block(line)
  } else if edit @open_blocks.last() is some(OpenBlock { block: :record(record), .. }) {
    read_field(edit line, edit record, edit @symbols)
  } else {
    @read_statement(edit line)
  }

  line.expect_end()
}

fn define(edit symbols: Map<Text, Symbol>, name: Str, symbol: Symbol, line: Scanner) {
  if symbols.has(name) { fail line.error("{name} is already defined") }
  symbols[name] = symbol
}

// Reads what may follow a record's name: `parallel`, with or without a number.
fn read_part_limit(edit line: Scanner) -> PartLimit? {
  if not tokens.eat_keyword(edit line, "parallel") { return none }
  if not tokens.is_at_number(edit line) { return no_limit }

  count = tokens.number(edit line)
  limit = PartLimit.of(count) else fail line.error("a parallel layout needs at least 2 parts")
  limit
}

fn read_field(edit line: Scanner, edit record: Record, edit symbols: Map<Text, Symbol>) {
  value_type = tokens.value_type(edit line)
  name = tokens.name(edit line)
  record.add_field(name, value_type, is_fixed: tokens.eat_keyword(edit line, "fixed"))
  offset = record.fields[record.fields.size - 1].offset
  define(edit symbols, "{record.name}.{name}", :constant(offset), line)
}

fn Parser.read_statement(edit self, edit line: Scanner) {
  keyword = tokens.name(edit line, "a statement")
  match keyword {
    "record" => {
      name = tokens.name(edit line)
      define(edit @symbols, name, :record(@memory.records.size), line)
      @open(:record(Record(name, read_part_limit(edit line))))
    }
    "array" => {
      name = tokens.name(edit line)
      record = @read_record_name(edit line)
      @memory.add_array(name, record, tokens.number(edit line))
      define(edit @symbols, name, :constant(@memory.arrays[@memory.arrays.size - 1].base), line)
    }
    "load" | "store" => {
      shape = tokens.value_type(edit line).shape()
      @emit(:access(@read_sum(edit line), shape.size))
    }
    "set" => {
      (register, value) = @read_assignment(edit line)
      @emit(:set(register, value))
    }
    "random" => {
      (register, bound) = @read_assignment(edit line)
      @emit(:draw(register, bound))
    }
    "for" => {
      (register, count) = @read_assignment(edit line)
      @open(:code(@code.size))
      @emit(:begin_loop(register, count, exit: 0))
    }
    "chance" => {
      times = tokens.number(edit line)
      line.expect_token("/")
      out_of = tokens.number(edit line)
      if out_of == 0 or times > out_of { fail line.error("a chance has to be from 0 to 1") }
      @open(:code(@code.size))
      @emit(:chance(times, out_of, exit: 0))
    }
    else => fail line.error("{keyword} isn't a statement")
  }
}

fn Parser.emit(edit self, take operation: Operation) {
  @code.push(Instruction { operation, line: @line_number })
}

fn Parser.open(edit self, take block: Block) {
  @open_blocks.push(OpenBlock { block, line: @line_number })
}

// A block's exit isn't known until its end, so it's filled in here.
fn Parser.close_block(edit self, line: Scanner) {
  open = @open_blocks.pop() else fail line.error("there's no block to end")
  match open.block {
    :record(record) => {
      if record.fields.is_empty() { fail line.error("a record needs at least one field") }
      @memory.add_record(record)
    }
    :code(start) => {
      if @code[start].operation is :begin_loop(register, _, _) {
        @emit(:end_loop(register, start + 1))
      }

      after_block = @code.size
      match edit @code[start].operation {
        :begin_loop(_, _, exit) | :chance(_, _, exit) => exit = after_block
        else => panic("only a loop or a chance opens a block of code")
      }
    }
  }
}

fn Parser.read_record_name(self, edit line: Scanner) -> Size {
  name = tokens.name(edit line)
  some(:record(record)) = @symbols.get(name) else fail line.error("{name} isn't a record")
  record
}

// Reads `REGISTER SUM`. A new register is defined after the sum, which therefore can't use it.
fn Parser.read_assignment(edit self, edit line: Scanner) -> (Register, Sum) {
  name = tokens.name(edit line)
  sum = @read_sum(edit line)
  if @symbols.get(name) is some(:register(known)) { return (known, sum) }

  register = @register_names.size
  define(edit @symbols, name, :register(register), line)
  @register_names.push(name)
  (register, sum)
}

fn Parser.read_sum(self, edit line: Scanner) -> Sum {
  var sum = Sum {}, sign = 1
  loop {
    (scale, scaled) = @read_product(edit line)
    if scaled is some(register) {
      sum.terms.push(Term { register, scale: sign * scale })
    } else {
      sum.constant =
        sum.constant.checked_add(sign * scale) else fail line.error("the sum overflows 64 bits")
    }

    if line.eat_token("+") {
      sign = 1
    } else if line.eat_token("-") {
      sign = -1
    } else {
      return sum
    }
  }
}

// Returns the product of the constants, and the register that it multiplies if there is one.
fn Parser.read_product(self, edit line: Scanner) -> (Int, Register?) {
  var scale = 1, scaled: Register? = none
  loop {
    match @read_factor(edit line) {
      :constant(factor) =>
        scale = scale.checked_mul(factor) else fail line.error("the product overflows 64 bits")
      :register(register) if scaled is none => scaled = register
      :register(_) => fail line.error("the machine can't multiply two registers")
      :record(_) => fail line.error("a record isn't a number: use sizeof, or name a field")
    }

    if not line.eat_token("*") { return (scale, scaled) }
  }
}

fn Parser.read_factor(self, edit line: Scanner) -> Symbol {
  if tokens.is_at_number(edit line) { return :constant(tokens.number(edit line)) }

  var name = tokens.name(edit line, "a number or a name")
  if name == "sizeof" and line.eat_token("(") {
    record = @read_record_name(edit line)
    line.expect_token(")")
    return :constant(@memory.records[record].size)
  }

  if line.eat_token(".") { name.add(".{tokens.name(edit line)}") }
  @symbols.get(name) else fail line.error("{name} isn't defined")
}
