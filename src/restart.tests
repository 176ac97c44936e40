import ./fixtures { branch, leaf, superblock }

// The superblock names block 9 as the root.
fn shows_two_writes(nodes: [(u32, Block)]) -> Bool {
  var signs = Signs()
  signs.note(0, superblock(3))
  for (number, node) in nodes { signs.note(number, node) }
  signs.show_two_writes(fixtures.geometry.volume_size)
}

// A branch that spans the volume, and has one child.
fn over(child: u32, level: u8) -> Block {
  var parent = branch(3, [(child, 3, 0)])
  if edit parent.body is :branch(place, _) { place.level = level }
  parent
}

test "a node may span its volume only if it's the root, or only children lead to it from there" {
  whole = (u32(5), leaf(3, 0, 30))
  expect not shows_two_writes([(9, whole.1)])
  expect not shows_two_writes([whole, (9, over(5, 1))])
  expect not shows_two_writes([whole, (6, over(5, 1)), (9, over(6, 2))])

  expect shows_two_writes([whole])
  expect shows_two_writes([whole, (6, over(5, 1))])
  expect shows_two_writes([whole, (9, over(7, 1))])
  expect shows_two_writes([whole, (9, over(5, 2))])
  expect shows_two_writes([whole, (9, branch(3, [(5, 3, 0), (7, 3, 10)]))])
}
