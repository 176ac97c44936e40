import ./fixtures { mapped, unmapped }

const commit = Commit {
  geometry: Geometry { id: 7, chunk_count: 100, volume_size: 50 },
  generation: 9,
  volume_count: 2,
  clock: 17,
}

const leaf_place = Place { volume: 1, level: 0, low: 10, high: 30, tally: 400 }
const branch_place = Place { ..leaf_place, level: 1 }

fn child(low: u32, generation: u32) -> Child {
  Child { pointer: Pointer { block: 5, generation }, low }
}

// One block of each kind, with the number that it's stored at.
fn samples() -> List<(u32, Body)> {
  roots: List<Pointer> = [Pointer { block: 2, generation: 8 }, Pointer { block: 3, generation: 9 }]
  doubted = Span { ..mapped(11, 0, 1), status: :doubtful }
  [
    (0, :superblock(Superblock { roots, counts_from: 6, counts_to: 8 })),
    (16, :label),
    (2, :counts(97, [1, 0, 2])),
    (3, :branch(branch_place, [child(10, 9), child(29, 1)])),
    (
      5,
      :leaf(leaf_place, [
        mapped(10, 99, 9),
        doubted,
        unmapped(12, 20, :doubtful),
        unmapped(25, 30, :lost),
      ]),
    ),
  ]
}

fn is_accepted(body: Body) -> Bool { decode(2, encode(2, commit, body)) is not none }

test "each kind of block reads back" {
  for (number, body) in samples() {
    expect decode(number, encode(number, commit, body)) == Block { commit, body }
  }
}

test "a leaf's bytes, worked by hand" {
  bytes = encode(5, commit, :leaf(leaf_place, [mapped(12, 99, 3)]))
  expect bytes[4..16] == concat(["THIN", [5, 0, 0, 0, 4, 0, 1, 0]])
  expect bytes[56..80]
    == [10, 0, 0, 0, 30, 0, 0, 0, 12, 0, 0, 0, 99, 0, 0, 0, 3, 0, 0, 0, 0, 0, 0, 0]
}

test "a flipped bit is noticed" (at: u16, bit: u8) {
  for (number, body) in samples() {
    var bytes = encode(number, commit, body)
    bytes[Int(at) % block_size] ^= u8(1) << (bit % 8)
    expect decode(number, bytes) is none
  }
}

test "a block that's blank, short or in the wrong place is refused" {
  expect decode(0, [u8(0); block_size]) is none
  expect decode(1, encode(1, commit, :label)[..block_size - 1]) is none
  expect decode(4, encode(1, commit, :label)) is none
  expect not is_accepted(:label)
  expect not is_accepted(samples()[0].1)
}

test "a good checksum doesn't excuse a bad key range" {
  expect is_accepted(:leaf(leaf_place, []))
  expect not is_accepted(:leaf(Place { ..leaf_place, high: 10 }, []))
  expect not is_accepted(:leaf(Place { ..leaf_place, high: 51 }, []))
  expect not is_accepted(:leaf(Place { ..leaf_place, volume: 2 }, []))
  expect not is_accepted(:leaf(leaf_place, [mapped(9, 1, 1)]))
  expect not is_accepted(:leaf(leaf_place, [mapped(30, 1, 1)]))
  expect not is_accepted(:leaf(leaf_place, [mapped(12, 1, 1), mapped(12, 2, 1)]))
  expect not is_accepted(:leaf(leaf_place, [mapped(12, 100, 1)]))
  expect not is_accepted(:branch(branch_place, []))
  expect not is_accepted(:branch(branch_place, [child(11, 1)]))
  expect not is_accepted(:branch(branch_place, [child(10, 1), child(10, 1)]))
  expect not is_accepted(:branch(branch_place, [child(10, 1), child(30, 1)]))
  expect not is_accepted(:counts(98, [1, 0, 2]))
}

test "nor a generation from the future, a wrong level or a status that doesn't fit" {
  expect not is_accepted(:leaf(leaf_place, [mapped(12, 1, 10)]))
  expect not is_accepted(:branch(branch_place, [child(10, 10)]))
  expect not is_accepted(:leaf(branch_place, []))
  expect not is_accepted(:branch(leaf_place, [child(10, 1)]))
  expect not is_accepted(:leaf(leaf_place, [unmapped(12, 14, :recovered)]))
  expect not is_accepted(:leaf(leaf_place, [Span { ..mapped(12, 1, 1), status: :lost }]))
}

test "labels are at the powers of four" {
  expect List.filled_by(300, n => u32(n)).filter(n => is_label_block(n)) == [1, 4, 16, 64, 256]
}
