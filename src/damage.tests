import system { FakeDisk }
import ./fixtures { lay_out, leaf }

with Fs, Disk, FileInfo, FileControl = FakeDisk.new()

test "every mishap ruins a block" (mishap: Mishap, seed: Int) {
  geometry = block.Geometry { id: 7, chunk_count: 8, volume_size: 10 }
  commit = block.Commit { geometry, generation: 1, volume_count: 1, clock: 1 }
  body = block.Body.counts(0, [1, 2])
  var rng = random.new(seed)
  bytes =
    destroyed(3, block.encode(3, commit, body), block.encode(2, commit, body), mishap, edit rng)
  expect bytes.size == block_size and block.decode(3, bytes) is none
}

// There are few seeds and few blocks, so that one round often repeats another.
type Round { seed: Seed, targets: List<Target> }
type Seed = Int where 1 <= it <= 6
type Target = u32 where it < 4

test "after any rounds of damage, the blocks that are left are those that none was aimed at" (
  rounds: List<Round>,
) {
  var left = List.filled_by(4, number => u32(number))
  _ = lay_out(left.map(number => (number, leaf(1, 0, 30))))
  for round in rounds + rounds.reversed() {
    targets = round.targets.map(target => u32(target))
    order = Damage { seed: round.seed, keep_superblock: true, block: targets }
    var bytes = List<u8>()
    _ = damage(image.open("pool"), order, piece => bytes.extend(piece))
    io.save("pool", bytes)

    left.retain(number => not targets.has(number))
    file = image.open("pool")
    for number in u32(0)..4 { expect (file.read(number) is not none) == left.has(number) }
  }
}
