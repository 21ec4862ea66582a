import ./samples { scalars }

fn Layout.offsets(self) -> List<Int> { @slots.map(slot => Int(slot.offset)) }

test "fields fill the gaps around a fixed one" {
  record = scalars([1, 8, 2, 8, 4], fixed: [1])
  expect declared(record).offsets() == [0, 8, 16, 24, 32]

  packed = Draft(record).finish(:main)
  expect packed.offsets() == [22, 8, 20, 0, 16]
  expect packed.size(:main) == 24 and not packed.is_split()
}

test "a field goes at or after the offset asked for, and is placed only once" {
  record = scalars([4, 4])
  var draft = Draft(record)
  expect draft.place(0, :main, 9).offset == 12
  expect draft.place(0, :main, 0).offset == 12
  expect draft.finish(:main).offsets() == [12, 0]
}

test "a split keeps fixed fields in the main record, and pays for a pointer" {
  record = scalars([1, 2, 4, 1], fixed: [1])
  var draft = Draft(record)
  _ = draft.place(3, :main, 0)
  split = draft.finish(:cold)
  expect split.slots.map(slot => slot.part) == [:cold, :main, :cold, :main]
  expect split.offsets() == [4, 2, 0, 0] and split.pointer?.offset == 8
  expect split.size(:main) == 16 and split.size(:cold) == 8
}

test "a record whose fields are all fixed can't be split" {
  record = scalars([1, 8], fixed: [0, 1])
  expect Draft(record).finish(:cold) == declared(record)
}
