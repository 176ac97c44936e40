// The format of a pool's metadata, which is a file of 4,096-byte blocks.
//
// Each volume has a copy-on-write B+ tree that maps its addresses to the pool's chunks. A commit
// has the next generation number, and writes new copies of the nodes that it changes, so old copies
// lie around until their blocks are reused. Block 0 is the superblock, which names each tree's
// root.
//
// Every block starts with the same header, so that it can be understood with no other block's help.
// Numbers are little-endian.
//
//    0  u32  CRC-32C of the rest of the block    32  u32  generation that wrote it
//    4  u32  "THIN"                              36  u16  number of volumes at that generation
//    8  u32  its own block number                38  u16  volume
//   12  u8   kind, in the order of `Body`        40  u64  clock, as in `Commit`
//   13  u8   level, which is 0 for a leaf        48  u64  tally, as in `Place`
//   14  u16  number of items                     56  u32  low end of its key range
//   16  u64  pool id                             60  u32  high end, which is exclusive
//   24  u32  number of chunks in the pool
//   28  u32  number of addresses in a volume     64       the items
//
// An item is, by the block's kind:
//
//   superblock  8 bytes   block and generation of a volume's root
//   label                 none
//   counts      2 bytes   reference count of a chunk, starting with the chunk `low`
//   branch      12 bytes  block, generation and lowest address of a child
//   leaf        16 bytes  address, chunk, generation of the chunk's birth and status. If the birth is
//                         0 there's no chunk, and that field is a number of addresses instead
//
// `repair` and `resolve` pad new metadata to the length of the pool that it came from. The padding
// is blocks of counts that have no items, with labels in their usual places. They're of the new
// generation, and lie outside the run of counts that the superblock names.

import crc

pub const block_size = 4096
const header_size = 64
const magic: u32 = 0x4e49_4854

pub const max_volumes = (block_size - header_size) / 8
pub const counts_per_block = (block_size - header_size) / 2
pub const max_fanout = (block_size - header_size) / 16

// What never changes in a pool's life. Blocks that differ in this belong to different pools.
pub data Geometry { id: u64, chunk_count: u32, volume_size: u32 }

// What every block of one commit has in common. The clock is the sum, over the volumes, of the
// generation in which each last changed.
pub data Commit { geometry: Geometry, generation: u32, volume_count: u16, clock: u64 }

// Where a node belongs: it describes the addresses `low..high` of its volume. The tally is the sum,
// over all of that volume's addresses, of the generation of the leaf that described each one when
// this node's commit ended.
pub data Place { volume: u16, level: u8, low: u32, high: u32, tally: u64 }

pub data Pointer { block: u32, generation: u32 }

// A child's range runs up to the next child's `low`, or to the end of its parent's.
pub data Child { pointer: Pointer, low: u32 }

// `born` is the generation that allocated the chunk. It tells one use of a chunk from the next.
pub data Mapping { chunk: u32, born: u32 }

pub type Status = recovered | empty | doubtful | lost

// The addresses `start..end` of a volume. A span with a mapping has just one address. A leaf leaves
// out its empty spans, and only `repair` and `resolve` write doubtful or lost ones.
pub data Span { start: u32, end: u32, status: Status, mapping: Mapping? }

// The reference counts are in the blocks `counts_from..counts_to`, which the header keeps as its
// low and high. A chunk that none of them mentions is free.
pub data Superblock { roots: List<Pointer>, counts_from: u32, counts_to: u32 }

pub type Body =
  | superblock(Superblock)
  | label  // Rewritten in place by every commit, so it shows which generation was the last.
  | counts(first_chunk: u32, counts: List<u16>)
  | branch(Place, List<Child>)
  | leaf(Place, List<Span>)

pub data Block { commit: Commit, body: Body }

// Labels are at blocks 1, 4, 16, 64 and so on, so that one stretch of damage seldom takes them all.
pub fn is_label_block(number: u32) -> Bool {
  number.is_power_of_two() and number.trailing_zeros() % 2 == 0
}

// The address after the last one that this child describes.
pub fn child_high(parent: Place, children: [Child], index: Size) -> u32 {
  if children.get(index + 1) is some(next) { next.low } else { parent.high }
}

pub fn encode(number: u32, commit: Commit, body: Body) -> [u8; block_size] {
  var bytes = [u8(0); block_size]
  bytes.store_le32(4, magic)
  bytes.store_le32(8, number)
  bytes.store_le64(16, commit.geometry.id)
  bytes.store_le32(24, commit.geometry.chunk_count)
  bytes.store_le32(28, commit.geometry.volume_size)
  bytes.store_le32(32, commit.generation)
  bytes.store_le16(36, commit.volume_count)
  bytes.store_le64(40, commit.clock)

  match body {
    :superblock(superblock) => {
      store_kind(edit bytes, 0, superblock.roots.size)
      bytes.store_le32(56, superblock.counts_from)
      bytes.store_le32(60, superblock.counts_to)
      for i, root in superblock.roots { store_pointer(edit bytes, header_size + 8 * i, root) }
    }
    :label => store_kind(edit bytes, 1, 0)
    :counts(first_chunk, counts) => {
      store_kind(edit bytes, 2, counts.size)
      bytes.store_le32(56, first_chunk)
      for i, count in counts { bytes.store_le16(header_size + 2 * i, count) }
    }
    :branch(place, children) => {
      store_kind(edit bytes, 3, children.size)
      store_place(edit bytes, place)
      for i, child in children {
        store_pointer(edit bytes, header_size + 12 * i, child.pointer)
        bytes.store_le32(header_size + 12 * i + 8, child.low)
      }
    }
    :leaf(place, spans) => {
      store_kind(edit bytes, 4, spans.size)
      store_place(edit bytes, place)
      for i, span in spans { store_span(edit bytes, header_size + 16 * i, span) }
    }
  }

  seal(edit bytes)
  bytes
}

fn seal(edit bytes: [u8; block_size]) { bytes.store_le32(0, crc.crc32c(0, bytes[4..])) }

fn store_kind(edit bytes: [u8; block_size], kind: u8, item_count: Size) {
  bytes[12] = kind
  bytes.store_le16(14, u16(item_count))
}

fn store_place(edit bytes: [u8; block_size], place: Place) {
  bytes[13] = place.level
  bytes.store_le16(38, place.volume)
  bytes.store_le64(48, place.tally)
  bytes.store_le32(56, place.low)
  bytes.store_le32(60, place.high)
}

fn store_pointer(edit bytes: [u8; block_size], at: Size, pointer: Pointer) {
  bytes.store_le32(at, pointer.block)
  bytes.store_le32(at + 4, pointer.generation)
}

fn store_span(edit bytes: [u8; block_size], at: Size, span: Span) {
  bytes.store_le32(at, span.start)
  if span.mapping is some(mapping) {
    bytes.store_le32(at + 4, mapping.chunk)
    bytes.store_le32(at + 8, mapping.born)
  } else {
    bytes.store_le32(at + 4, span.end - span.start)
  }

  bytes.store_le32(at + 12, u32(Int(span.status)))
}

// A block's key ranges and generation numbers make sense.
pub spec fn is_valid(found: Block) -> Bool {
  found.commit.generation >= 1
    and 1 <= found.commit.volume_count <= max_volumes
    and is_valid_body(found.commit, found.body)
}

pub spec fn is_valid_body(commit: Commit, body: Body) -> Bool {
  match body {
    :superblock(superblock) => superblock.roots.size == commit.volume_count
      and every root in superblock.roots { 1 <= root.generation <= commit.generation }
    :label => true
    :counts(first_chunk, counts) => first_chunk + counts.size <= commit.geometry.chunk_count
    :branch(place, children) => is_valid_branch(commit, place, children)
    :leaf(place, spans) => is_valid_leaf(commit, place, spans)
  }
}

// A node describes some addresses, of a volume that there was at its commit.
pub spec fn is_valid_place(commit: Commit, place: Place) -> Bool {
  place.volume < commit.volume_count and place.low < place.high <= commit.geometry.volume_size
}

// The children divide up the branch's range, and none is newer than it.
pub spec fn is_valid_branch(commit: Commit, place: Place, children: [Child]) -> Bool {
  is_valid_place(commit, place)
    and place.level > 0
    and 1 <= children.size <= max_fanout
    and children[0].low == place.low
    and (every i in 1..children.size { children[i - 1].low < children[i].low })
    and every child in children {
      child.low < place.high and 1 <= child.pointer.generation <= commit.generation
    }
}

// The spans are in order, apart from each other and inside the leaf's range.
pub spec fn is_valid_leaf(commit: Commit, place: Place, spans: [Span]) -> Bool {
  is_valid_place(commit, place)
    and place.level == 0
    and spans.size <= max_fanout
    and are_in_order(spans)
    and every span in spans {
      place.low <= span.start and span.end <= place.high and is_valid_span(commit, span)
    }
}

pub spec fn are_in_order(spans: [Span]) -> Bool {
  every j in 0..spans.size {
    every i in 0..j { spans[i].end <= spans[j].start }
  }
}

// A mapping has one address, and a chunk of the pool that was allocated no later than its leaf was
// written. A span without one marks what's doubtful or lost.
pub spec fn is_valid_span(commit: Commit, span: Span) -> Bool {
  mapping = span.mapping else return span.start < span.end and span.status is :doubtful | :lost
  span.end == span.start + 1
    and span.status is :recovered | :doubtful
    and mapping.chunk < commit.geometry.chunk_count
    and 1 <= mapping.born <= commit.generation
}

// Reads the block that was found at this number. Returns none unless its checksum, its key ranges
// and its generation numbers are all valid.
pub fn decode(number: u32, bytes: [u8]) -> Block? {
  claim never panics
  claim if result is not none {
    bytes.size == block_size
      and bytes.load_le32(0) == crc.crc32c(0, bytes[4..])
      and bytes.load_le32(8) == number
  }

  claim if result is some(found) { is_valid(found) }

  if bytes.size != block_size { return none }
  if bytes.load_le32(4) != magic or bytes.load_le32(8) != number { return none }
  if bytes.load_le32(0) != crc.crc32c(0, bytes[4..]) { return none }

  commit = try load_commit(bytes)
  item_count = bytes.load_le16(14)
  body: Body = match bytes[12] {
    0 if number == 0 => try load_superblock(bytes, commit, item_count)
    1 if is_label_block(number) => :label
    2 => try load_counts(bytes, commit, item_count)
    3 => try load_branch(bytes, commit, item_count)
    4 => try load_leaf(bytes, commit, item_count)
    else => return none
  }

  Block { commit, body }
}

fn load_commit(bytes: [u8]) -> Commit? {
  require bytes.size == block_size

  geometry = Geometry {
    id: bytes.load_le64(16),
    chunk_count: bytes.load_le32(24),
    volume_size: bytes.load_le32(28),
  }

  generation = bytes.load_le32(32)
  volume_count = bytes.load_le16(36)
  if geometry.chunk_count == 0 or geometry.volume_size == 0 or generation == 0 { return none }
  if volume_count == 0 or volume_count > max_volumes { return none }
  Commit { geometry, generation, volume_count, clock: bytes.load_le64(40) }
}

fn load_place(bytes: [u8], commit: Commit) -> Place? {
  require bytes.size == block_size

  place = Place {
    volume: bytes.load_le16(38),
    level: bytes[13],
    low: bytes.load_le32(56),
    high: bytes.load_le32(60),
    tally: bytes.load_le64(48),
  }

  if place.volume >= commit.volume_count { return none }
  if place.low < place.high <= commit.geometry.volume_size { place } else { none }
}

// A block can only point to one that was written no later than itself.
fn load_pointer(bytes: [u8], at: Size, commit: Commit) -> Pointer? {
  require at + 8 <= bytes.size

  pointer = Pointer { block: bytes.load_le32(at), generation: bytes.load_le32(at + 4) }
  if 1 <= pointer.generation <= commit.generation { pointer } else { none }
}

fn load_superblock(bytes: [u8], commit: Commit, item_count: u16) -> Body? {
  require bytes.size == block_size
  claim if result is some(body) { is_valid_body(commit, body) }

  if item_count > max_volumes or item_count != commit.volume_count { return none }
  var roots = List<Pointer>()
  for i in 0..Int(item_count) {
    roots.push(try load_pointer(bytes, header_size + 8 * i, commit))
  }

  :superblock(Superblock {
    roots,
    counts_from: bytes.load_le32(56),
    counts_to: bytes.load_le32(60),
  })
}

fn load_counts(bytes: [u8], commit: Commit, item_count: u16) -> Body? {
  require bytes.size == block_size
  claim if result is some(body) { is_valid_body(commit, body) }

  first_chunk = bytes.load_le32(56)
  if item_count > counts_per_block { return none }
  if Int(first_chunk) + item_count > commit.geometry.chunk_count { return none }
  var counts = List<u16>()
  for i in 0..Int(item_count) { counts.push(bytes.load_le16(header_size + 2 * i)) }
  :counts(first_chunk, counts)
}

fn load_branch(bytes: [u8], commit: Commit, item_count: u16) -> Body? {
  require bytes.size == block_size
  claim if result is some(body) { is_valid_body(commit, body) }

  place = try load_place(bytes, commit)
  if place.level == 0 or item_count == 0 or item_count > max_fanout { return none }

  var children = List<Child>()
  for i in 0..Int(item_count) {
    invariant children.size == i and (i == 0 or is_valid_branch(commit, place, children))

    at = header_size + 12 * i
    low = bytes.load_le32(at + 8)
    is_in_order = if children.last() is some(last) { last.low < low } else { low == place.low }
    if not is_in_order or low >= place.high { return none }
    children.push(Child { pointer: try load_pointer(bytes, at, commit), low })
  }

  :branch(place, children)
}

fn load_leaf(bytes: [u8], commit: Commit, item_count: u16) -> Body? {
  require bytes.size == block_size
  claim if result is some(body) { is_valid_body(commit, body) }

  place = try load_place(bytes, commit)
  if place.level != 0 or item_count > max_fanout { return none }

  var spans = List<Span>(), covered = place.low
  spans.reserve(item_count)
  for i in 0..Int(item_count) {
    invariant place.low <= covered and every each in spans { each.end <= covered }

    span = try load_span(bytes, header_size + 16 * i, commit)
    if span.start < covered or span.end > place.high { return none }
    covered = span.end
    spans.push(span)
  }

  :leaf(place, spans)
}

inline fn load_span(bytes: [u8], at: Size, commit: Commit) -> Span? {
  require at + 16 <= bytes.size

  start = bytes.load_le32(at)
  chunk_or_length = bytes.load_le32(at + 4)
  born = bytes.load_le32(at + 8)
  status = try Status.all.get(bytes.load_le32(at + 12))
  if born == 0 {
    if status is :recovered | :empty or chunk_or_length == 0 { return none }
    return Span { start, end: try start.checked_add(chunk_or_length), status, mapping: none }
  }

  if status is :empty | :lost or born > commit.generation { return none }
  if chunk_or_length >= commit.geometry.chunk_count { return none }
  mapping = Mapping { chunk: chunk_or_length, born }
  Span { start, end: try start.checked_add(1), status, mapping }
}
