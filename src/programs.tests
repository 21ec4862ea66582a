// Generates programs for the other tests. Most can be compiled, and a few fault.
import sim

pub type Writer {
  text: Text = "",
  types: List<List<Text>> = [],  // each record's fields
  arrays: List<Size> = [],       // each array's record
  counters: List<Text> = [],     // the registers of the open loops
  names_used: Int = 0,
}

// `passes` is about the most times that a statement runs.
pub fn any_program(passes: Int) -> Text {
  var writer = Writer {}
  for record in 0..1 + Sim.below(3) { writer.declare(record) }
  for _ in 0..1 + Sim.below(3) {
    writer.repeat(1 + Sim.below(passes), passes)
    if Sim.below(3) == 0 { writer.statement(passes) }
  }

  writer.text
}

fn Writer.declare(edit self, record: Size) {
  types: List<Text> = List.filled_by(2 + Sim.below(7), _ => sim.one_of([
    "u8", "u16", "f32", "f32", "f64", "f64", "u8[3]", "f32[5]", "u64[9]",
  ]))
  @text.add("record R{record}\n")
  for i, name in types {
    @text.add("{name} f{i} {sim.one_of(["", "", "", "", "fixed"])}\n")
  }

  @text.add("end\n")
  @types.push(types)

  for _ in 0..1 + Sim.below(2) {
    @text.add("array a{@arrays.size} R{record} 2_000_000\nset next{@arrays.size} 0\n")
    @arrays.push(record)
  }
}

fn Writer.new_name(edit self) -> Text {
  @names_used += 1
  "r{@names_used}"
}

fn Writer.repeat(edit self, count: Int, passes: Int) {
  counter = @new_name()
  if not @counters.is_empty() and Sim.below(8) == 0 {
    @text.add("random {counter} {count + 1}\nfor {counter} {counter}\n")
  } else {
    @text.add("for {counter} {count}\n")
  }

  @counters.push(counter)
  for _ in 0..sim.one_of([1, 1, 1, 2, 3]) { @statement(passes / max(count, 1)) }
  _ = @counters.pop()
  @text.add("end\n")
}

fn Writer.statement(edit self, passes: Int) {
  match Sim.below(6) {
    0 | 1 if passes > 0 and @counters.size < 3 => @repeat(Sim.below(12), passes)
    2 => {
      @begin_chance()
      @statement(passes)
      @text.add("end\n")
    }
    else => @visit(passes)
  }
}

fn Writer.begin_chance(edit self) {
  often_rejected = "999999999999999999/4611686018427387905"
  seldom_rejected = "999999999999999/18014398509481985"
  odds = sim.one_of([
    "1/2",
    "1/3",
    "1/10",
    "1/10",
    "1/50",
    "0/3",
    "4/4",
    often_rejected,
    seldom_rejected,
  ])
  @text.add("chance {odds}\n")
}

// Uses a record, and may then use it again by chance.
fn Writer.visit(edit self, passes: Int) {
  array = Sim.below(@arrays.size)
  pointer = @new_name()
  @text.add("{@choose_index(array, pointer)}\n")
  @text.add("set {pointer} a{array} + {pointer} * sizeof(R{@arrays[array]})\n")
  @accesses(@arrays[array], pointer)
  for _ in 0..sim.one_of([0, 0, 1, 1, 2]) {
    @begin_chance()
    if Sim.below(4) == 0 { @statement(passes) }
    @accesses(@arrays[array], pointer)
    if Sim.below(4) == 0 { @statement(passes) }
    @text.add("end\n")
  }
}

fn Writer.choose_index(self, array: Size, register: Str) -> Text {
  step = sim.one_of([1, 1, 1, 2, 3, 7, 64])
  inner = @counters.last() else "0"
  match Sim.below(12) {
    0 | 1 | 2 => "random {register} {sim.one_of([3, 100, 3000, 2_000_000])}"
    3 => "random {register} 500\nset {register} 40_000 + {inner} - {step} * {register}"
    4 => "set {register} next{array}\nset next{array} next{array} + {step}"
    5 => "set {register} {Sim.below(4)}"
    6 => "set {register} {sim.one_of([30, 9000, 9000])} - {inner}"
    else => {
      var index = "set {register} {Sim.below(3)}", scale = step
      for counter in reverse @counters {
        index.add(" + {scale} * {counter}")
        scale *= sim.one_of([11, 11, 11, 4])
      }

      index
    }
  }
}

fn Writer.accesses(edit self, record: Size, pointer: Str) {
  for _ in 0..1 + Sim.below(3) {
    field = Sim.below(@types[record].size)
    if Sim.below(12) == 0 {
      @text.add("store u8[{1 + Sim.below(40)}] {pointer} + R{record}.f{field} + {Sim.below(5)}\n")
    } else {
      @text.add("load {@types[record][field]} {pointer} + R{record}.f{field}\n")
    }
  }
}
