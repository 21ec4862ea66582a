import ./samples { scalars }

test "fields are padded as in C" {
  record = scalars([1, 8, 2, 4, 1])
  expect record.fields.map(field => field.offset) == [0, 8, 16, 20, 24]
  expect record.size == 32 and record.alignment == 8
  expect scalars([1, 1, 1]).size == 3
}

test "a record can't outgrow the machine" {
  var record = Record("Huge")
  record.add_field("all", ValueType.array(:u8, memory_size))
  expect record.add_field("more", ValueType { scalar: :u8 }) fails TooLarge {}
}
