test "steps come out from the lowest up, each with all of its bits" {
  var pending = Pending.new(200)
  for (at, bits) in [(199, 1), (64, 2), (63, 4), (64, 8)] { pending.add(Size(at), u64(bits)) }
  expect pending.take_lowest() == (63, 4)
  expect pending.take_lowest() == (64, 10)

  pending.add(0, 1)
  expect pending.take_lowest() == (0, 1)
  expect pending.take_lowest() == (199, 1)
  expect pending.take_lowest() is none
}

test "it can be used again once it's empty" {
  var pending = Pending.new(129)
  for at in [128, 0, 70] {
    expect pending.take_lowest() is none
    pending.add(Size(at), 1)
    expect pending.take_lowest() == (Size(at), 1)
  }
}
