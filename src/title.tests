// Says of each claim, which is an address, a birth and a role, whether it's honored.
fn outcomes(rivals: [(u32, u32, Role)]) -> List<Bool> {
  claims = rivals.map(((address, born, role)) => Claim { address, born, role })
  var title = Title.new()
  for each in claims { title = title.after(each) }
  claims.map(each => title.honors(each))
}

test "a snapshot shares its origin's chunk" {
  expect outcomes([(5, 2, :current), (5, 2, :doubtful), (5, 2, :witness)]) == [true, true, true]
}

test "the later birth wins, in either order, even if only a stale leaf has it" {
  expect outcomes([(5, 2, :doubtful), (9, 3, :current)]) == [false, true]
  expect outcomes([(9, 3, :doubtful), (5, 2, :doubtful)]) == [true, false]
  expect outcomes([(5, 2, :doubtful), (5, 3, :witness)]) == [false, true]
}

test "nobody gets a chunk that had two owners at once" {
  expect outcomes([(5, 2, :doubtful), (9, 2, :doubtful)]) == [false, false]
  expect outcomes([(5, 2, :current), (9, 3, :current)]) == [false, false]
}

test "an old tie doesn't matter once the chunk has been reused" {
  expect outcomes([(5, 2, :witness), (9, 2, :doubtful), (1, 3, :current)]) == [false, false, true]
}
