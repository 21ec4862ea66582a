import ./samples { RecordSample, memory_of, record_of, scalars }

fn Memory.uses_at(self, address: Int, size: Int) -> List<Use> {
  var found = List<Use>(), left: Access? = Access { address, size }
  while left is some(access) { left = @add_uses(access, edit found) }
  found
}

test "arrays begin on pages, with an unmapped page between them" {
  arrays = memory_of(scalars([8]), [512, 0, 1]).arrays
  expect arrays.map(array => (array.base, array.end))
    == [(4096, 8192), (12288, 12288), (16384, 16392)]
}

test "an array can't outgrow the machine" {
  expect memory_of(scalars([1]), [memory_size - page_size]).arrays[0].end == memory_size
  expect memory_of(scalars([1]), [memory_size - page_size + 1]) fails TooLarge {}
  expect memory_of(scalars([8]), [Int.max_value()]) fails TooLarge {}
}

test "an access has to be wholly inside an array" {
  address = each(Int.min_value(), 0, 4095, 4111, 4112, 12287, 12304, Int.max_value())
  expect memory_of(scalars([8]), [2, 2]).uses_at(address, 2) fails Unmapped {}
}

test "an access to padding uses no field" {
  expect memory_of(scalars([1, 8]), [1]).uses_at(4097, 7).is_empty()
}

test "the map agrees with looking up each byte" (sample: RecordSample, a: u16, b: u16) {
  record = record_of(sample)
  mapped = memory_of(record, [2, 3])
  start = Int(a) % (3 * record.size)
  size = 1 + Int(b) % (3 * record.size - start)

  var expected = List<Use>()
  for byte in start..start + size {
    (index, offset) = (byte / record.size, byte % record.size)
    for field, declared in record.fields {
      skip = offset - declared.offset
      if not 0 <= skip < declared.shape.size { continue }
      if skip == 0 or byte == start { expected.push(Use { array: 1, index, field, skip, size: 0 }) }
      expected[expected.size - 1].size += 1
    }
  }

  expect mapped.uses_at(mapped.arrays[1].base + start, size) == expected
}

test "a guess is accepted exactly when it's right" (sample: RecordSample, start: u16, extra: u8) {
  record = record_of(sample)
  mapped = memory_of(record, [2, 3])
  access = Access {
    address: mapped.arrays[1].base - 2 + Int(start) % (3 * record.size + 4),
    size: 1 + Int(extra) % 9,
  }

  searched = mapped.uses_at(access.address, access.size) catch _ { [] }
  for array in 0..2 {
    for field in 0..record.fields.size {
      expected = searched.first_where(
        use => use.array == array and use.field == field and use.size == access.size
      )
      expect mapped.guess(array, field).check(access) == expected
    }
  }
}
