// Says of each claim whether it's honored. Each is an address, a birth and the last generation that
// it's known to have held the chunk in.
fn outcomes(rivals: [(u32, u32, u32)]) -> List<Bool> {
  claims = rivals.map(((address, born, held_until)) => Claim { address, born, held_until })
  var title = Title.new()
  for each in claims { title = title.after(each) }
  claims.map(each => title.honors(each))
}

test "a snapshot shares its origin's chunk" {
  expect outcomes([(5, 2, 9), (5, 2, 4), (5, 2, 2)]) == [true, true, true]
}

test "the later birth wins, in either order, even at the same address" {
  expect outcomes([(5, 2, 2), (9, 3, 9)]) == [false, true]
  expect outcomes([(9, 3, 3), (5, 2, 2)]) == [true, false]
  expect outcomes([(5, 2, 2), (5, 3, 3)]) == [false, true]
}

test "nobody gets a chunk that had two owners at once" {
  expect outcomes([(5, 2, 2), (9, 2, 2)]) == [false, false]
  expect outcomes([(5, 2, 9), (9, 3, 9)]) == [false, false]
  expect outcomes([(5, 2, 2), (5, 2, 3), (9, 3, 9)]) == [false, false, false]
}

test "an old tie doesn't matter once the chunk has been reused" {
  expect outcomes([(5, 2, 2), (9, 2, 2), (1, 3, 9)]) == [false, false, true]
}
