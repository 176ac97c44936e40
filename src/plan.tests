import io
import system { FakeDisk }
import ./block { Block }
import ./fixtures { branch, label, lay_out, leaf }
import ./survey { Hints }

with Fs, Disk, FileInfo, FileControl = FakeDisk.new()

// Generation 1 wrote three leaves, and generation 2 rewrote the middle one.
fn history() -> List<(u32, Block)> {
  [
    (1, label(2)),
    (2, leaf(1, 0, 10, tally: 30)),
    (3, leaf(1, 10, 20, tally: 30)),
    (5, leaf(1, 20, 30, tally: 30)),
    (6, branch(1, [(2, 1, 0), (3, 1, 10), (5, 1, 20)], tally: 30)),
    (7, leaf(2, 10, 20, tally: 40)),
    (8, branch(2, [(2, 1, 0), (7, 2, 10), (5, 1, 20)], tally: 40)),
  ]
}

fn described(blocks: [(u32, Block)]) -> Text {
  file = lay_out(blocks)
  pieces = plan(file, survey.scan(file, Hints {}), 0).map(piece => match piece.source {
    some(source) => "{piece.low}: {source.leaf.block} {source.standing.name}"
    none => "{piece.low}: nothing"
  })

  pieces.join(", ")
}

fn without(destroyed: [u32]) -> Text {
  described(history().filter(each => not destroyed.has(each.0)))
}

test "with every leaf left, the tally confirms them, even with no branch" {
  for destroyed in [List<u32>(), [8], [6, 8], [3, 6, 8]] {
    expect without(destroyed) == "0: 2 current, 10: 7 current, 20: 5 current"
  }
}

test "an older copy stands in for a destroyed leaf, and isn't current" {
  expect without([7]) == "0: 2 current, 10: 3 superseded, 20: 5 current"
  expect without([3, 7]) == "0: 2 current, 10: nothing, 20: 5 current"
}

test "an old branch accounts for a destroyed leaf, so that the tally still confirms the rest" {
  expect without([2, 8]) == "0: nothing, 10: 7 current, 20: 5 current"
  expect without([2, 6, 8]) == "0: nothing, 10: 7 current, 20: 5 unconfirmed"
}

test "when the last change left no trace, it could have been anywhere" {
  expect without([7, 8]) == "0: 2 unconfirmed, 10: 3 unconfirmed, 20: 5 unconfirmed"
  expect without([1, 7, 8]) == "0: 2 unconfirmed, 10: 3 unconfirmed, 20: 5 unconfirmed"
}

test "a pointer doesn't vouch for another node that's now in its block" {
  blocks: List<(u32, Block)> = [
    (1, label(3)),
    (2, leaf(1, 0, 10)),
    (3, branch(3, [(2, 2, 0), (5, 3, 10)], tally: 80)),
  ]
  expect described(blocks) == "0: 2 superseded, 10: nothing"
}

test "neither of two overlapping leaves of one generation is current" {
  blocks: List<(u32, Block)> = [(1, label(1)), (2, leaf(1, 0, 20)), (3, leaf(1, 10, 30))]
  expect described(blocks) == "0: 2 unconfirmed, 20: 3 unconfirmed"

  // If that generation isn't the last, they put no other leaf in doubt.
  earlier: List<(u32, Block)> = [
    (1, label(2)),
    (2, leaf(1, 0, 15)),
    (3, leaf(1, 10, 20)),
    (5, leaf(2, 20, 30, tally: 40)),
  ]
  expect described(earlier) == "0: 2 unconfirmed, 15: 3 unconfirmed, 20: 5 current"
}

test "a node that has changed since the scan is noticed" {
  file = lay_out(history())
  expect reread(file, Sighting { block: 7, generation: 1, low: 10, high: 20 }) fails io.Error {
    reason: :changed,
    ..,
  }

  branch_sighting = Sighting { block: 8, generation: 2, low: 0, high: 30 }
  expect children_of(file, branch_sighting, 1).size == 3
  expect children_of(file, branch_sighting, 2) fails io.Error { reason: :changed, .. }
}
