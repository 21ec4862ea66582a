// Record types as a program declares them, laid out the way that a C compiler would.

// The machine has 48-bit addresses, so nothing in it can be larger than this.
pub const memory_size = 1 << 48

pub type ByteCount = Int where 1 <= it <= memory_size
pub type Alignment = Int where it == 1 or it == 2 or it == 4 or it == 8

// The room that a value needs.
pub data Shape { size: ByteCount, alignment: Alignment }

pub table Scalar | size: Alignment {
  u8             | 1
  i8             | 1
  u16            | 2
  i16            | 2
  u32            | 4
  i32            | 4
  f32            | 4
  u64            | 8
  i64            | 8
  f64            | 8
}

// A type as a program writes it, so `u8[1]` has a length and `u8` has none.
pub data ValueType { scalar: Scalar, length: ByteCount? = none }
  where (length else 1) * scalar.size <= memory_size

pub fn ValueType.array(scalar: Scalar, length: Int) -> ValueType {
  require length >= 1

  if length > memory_size / scalar.size { fail TooLarge {} }
  ValueType { scalar, length }
}

pub fn ValueType.shape(self) -> Shape {
  Shape { size: (@length else 1) * @scalar.size, alignment: @scalar.size }
}

pub fn ValueType.text(self) -> Text {
  if @length is some(length) { "{@scalar.name}[{length}]" } else { @scalar.name }
}

pub data Field { name: Text, value_type: ValueType, shape: Shape, offset: Size, is_fixed: Bool }
  where shape == value_type.shape()

pub fn Field.end(self) -> Int { @offset + @shape.size }

// The most parallel arrays that an array of records may be taken apart into.
pub type PartLimit = Int where it >= 2
pub const no_limit: PartLimit = Int.max_value()

pub type Record {
  pub readonly name: Text,
  pub readonly part_limit: PartLimit?,  // none unless it's marked `parallel`
  pub readonly fields: List<Field> = [],
  pub readonly size: Size = 0,  // This includes the padding at the end.
  pub readonly alignment: Alignment = 1,
}
  claim @size % @alignment == 0
  claim every field in @fields {
    field.offset % field.shape.alignment == 0
      and field.end() <= @size
      and field.shape.alignment <= @alignment
  }
  claim every i in 0..@fields.size {
    every j in 0..i { @fields[j].end() <= @fields[i].offset }
  }

// A record or an array doesn't fit in the machine's memory.
pub data TooLarge {}

pub fn Record.new(name: Str, part_limit: PartLimit? = none) -> Record {
  Record { name, part_limit }
}

// Where the last field ends.
pub fn Record.end(self) -> Int {
  if @fields.last() is some(last) { last.end() } else { 0 }
}

// Adds a field after the others, at the first offset that's aligned for it.
pub fn Record.add_field(edit self, name: Str, value_type: ValueType, is_fixed: Bool = false) {
  shape = value_type.shape()
  offset = @end().round_up(shape.alignment)
  alignment: Alignment = max(@alignment, shape.alignment)
  size = (offset + shape.size).round_up(alignment)
  if size > memory_size { fail TooLarge {} }

  @fields.push(Field { name, value_type, shape, offset, is_fixed })
  @alignment = alignment
  @size = size
}
