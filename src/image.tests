import system { FakeDisk }
import ./block { Geometry, Place }

with Fs, Disk, FileInfo, FileControl = FakeDisk.new()

const commit = Commit {
  geometry: Geometry { id: 7, chunk_count: 9000, volume_size: 50 },
  generation: 1,
  volume_count: 1,
  clock: 1,
}

fn empty_leaf() -> Body {
  :leaf(Place { volume: 0, level: 0, low: 0, high: 50, tally: 50 }, [])
}

fn head_at(root: u32) -> Head {
  Head { commit, roots: [Pointer { block: root, generation: 1 }] }
}

test "nodes go around the superblock and the labels, and every block reads back" {
  var numbers = List<u32>()
  save("pool", (edit draft) => {
    for _ in 0..70 { numbers.push(draft.append(commit, empty_leaf())) }
    head_at(2)
  })

  expect numbers[..4] == [2, 3, 5, 6]
  var labels = List<u32>(), blocks = 0
  open("pool").each_block((number, bytes) => {
    found = block.decode(number, bytes) else panic("block {number} is damaged")
    if found.body is :label { labels.push(number) }
    blocks += 1
  })

  expect labels == [1, 4, 16, 64] and blocks == 75
  expect open("pool").read(74) == Block { commit, body: empty_leaf() }
  expect open("pool").read(75) is none
}

test "counts that are all zero take no block" {
  var counts = List.filled(9000, u16(0))
  counts[5] = 1
  counts[8999] = 2
  save("pool", (edit draft) => {
    root = draft.append(commit, empty_leaf())
    draft.append_counts(commit, 0, counts)
    head_at(root)
  })

  pool = open("pool")
  expect pool.read(0)?.body is some(:superblock(Superblock { counts_from: 3, counts_to: 6, .. }))
  expect pool.read(3)?.body == Body.counts(0, counts[..2016])
  expect pool.read(5)?.body == Body.counts(8064, counts[8064..])
}

test "the stub of a last block is passed on" {
  Fs.files["pool"] = List.filled(block_size + 10, u8(0))
  var sizes = List<Int>()
  open("pool").each_block((_, bytes) => sizes.push(bytes.size))
  expect sizes == [block_size, 10]
}

test "a file's length includes a stub, even if its size is given as 0" {
  (size, blocks) = each((0, 0), (1, 1), (3 * block_size, 3), (3 * block_size + 1, 4))
  Fs.files["pool"] = List.filled(size, u8(0))
  file = open("pool")
  if each(false, true) { Disk.size.answer_next(:ok(0)) }
  expect file.length() == blocks
}

test "padding makes just the length that's asked for, of valid blocks and labels" {
  length = each(0..=18)
  save("pool", (edit draft) => {
    root = draft.append(commit, empty_leaf())
    draft.pad(commit, length)
    head_at(root)
  })

  expect Fs.files["pool"].size == max(length, 3) * block_size
  for number in 3..length {
    body: Body = if number is 4 | 16 { :label } else { :counts(0, []) }
    expect open("pool").read(u32(number)) == Block { commit, body }
  }
}

test "a character device is refused" {
  expect open("/dev/null") fails io.Error { reason: :not_file, .. }
}

test "a write by someone else is noticed" {
  io.save("pool", "before")
  file = open("pool")
  expect file.fail_if_changed() succeeds
  io.open_to_write("pool").add("and after")
  expect file.fail_if_changed() fails io.Error { reason: :changed, .. }
}

test "a file that takes the name while metadata is being written isn't replaced" {
  expect save("pool", (edit draft) => {
    io.save("pool", "precious")
    head_at(draft.append(commit, empty_leaf()))
  }) fails io.Error { reason: :exists, .. }

  expect io.read_text("pool") == "precious"
}
