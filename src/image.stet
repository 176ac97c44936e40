// Reads and writes a file of metadata, a block at a time.

import file_changes
import io
import system
import ./block { Block, Body, Commit, Pointer, Superblock, block_size }
import ./original { Original }

const blocks_per_read = 64

// A file of metadata, which is open only for reading.
pub type Image { source: Original }

pub fn open(path: Path) -> Image { Image { source: original.open(path) } }

// Several passes only add up if nobody has written to the file meanwhile.
pub fn Image.fail_if_changed(self) { @source.fail_if_changed() }

pub fn Image.error(self, reason: system.FsError) -> io.Error { @source.file.error(reason) }

// The number of blocks, including a short last one. A disk's size may be given as 0, so this reads
// on until it finds the end.
pub fn Image.length(self) -> Int {
  var blocks = @source.file.size().ceil_div(block_size), byte = [u8(0)]
  while @source.file.read_at(blocks * block_size, edit byte) > 0 { blocks += 1 }
  blocks
}

// Returns none if the block is damaged, or is past the end of the file.
pub fn Image.read(self, number: u32) -> Block? {
  var bytes = [u8(0); block_size]
  size = @source.file.read_at(Int(number) * block_size, edit bytes)
  block.decode(number, bytes[..size])
}

// Passes on each block's number and bytes, in order. The last is short if the file was cut off.
pub fn Image.each_block<E>(self, visit: fn(u32, [u8]) fails E | io.Error) {
  var buffer = List.filled(blocks_per_read * block_size, u8(0)), next = 0
  loop {
    size = @source.file.read_at(next * block_size, edit buffer)
    for bytes in buffer[..size].chunks(block_size) {
      visit(u32.of(next) else fail @error(:too_large), bytes)
      next += 1
    }

    if size < buffer.size { return }
  }
}

// Metadata that's being written. It keeps blocks free for the superblock and the labels.
pub type Draft { writer: file_changes.Writer, counts_from: u32 = 0, counts_to: u32 = 0 }

// The last commit that a draft holds, and the root of each volume's tree.
pub data Head { commit: Commit, roots: List<Pointer> }

// Any file of metadata may be somebody's only copy.
fn refuse_existing(path: Path) {
  if io.exists(path) { fail io.error(path, :exists) }
}

// Saves a file that mustn't exist. It appears whole or not at all.
pub fn save_new<E>(path: Path, fill: fn(edit file_changes.Writer) fails E | io.Error) {
  refuse_existing(path)
  file_changes.save_by_writer(path, (edit writer) => {
    fill(edit writer)

    // The name may have been taken meanwhile. Syncing first leaves only an instant before the
    // rename.
    writer.sync()
    refuse_existing(path)
  })
}

// Saves the metadata that `fill` writes, as a new file.
pub fn save<E>(path: Path, fill: fn(edit Draft) -> Head fails E | io.Error) {
  save_new(path, (edit writer) => {
    var draft = Draft(writer.take())
    head = fill(edit draft)
    writer = draft.finish(head)
  })
}

// The writer's file has to be empty.
pub fn Draft.new(take writer: file_changes.Writer) -> Draft { Draft { writer } }

// Adds a block at the end, and returns its number.
pub fn Draft.append(edit self, commit: Commit, body: Body) -> u32 {
  while @end() == 0 or block.is_label_block(@end()) { @writer.add([u8(0); block_size]) }
  number = @end()
  @writer.add(block.encode(number, commit, body))
  number
}

pub fn Draft.overwrite(edit self, number: u32, commit: Commit, body: Body) {
  @writer.rewrite(Int(number) * block_size, block.encode(number, commit, body))
}

// Adds the reference counts of some consecutive chunks. The superblock names one run of blocks, so
// no node may be appended between two calls.
pub fn Draft.append_counts(edit self, commit: Commit, first_chunk: u32, counts: [u16]) {
  for at in 0..counts.size by block.counts_per_block {
    part = counts[at..].first_items(block.counts_per_block)
    if part.all(count => count == 0) { continue }
    number = @append(commit, :counts(first_chunk + u32(at), part))
    if @counts_from == 0 { @counts_from = number }
    @counts_to = @end()
  }
}

// Makes the draft at least this many blocks long. Zeros would pass for damage, so the padding is
// blocks that count no chunk.
pub fn Draft.pad(edit self, commit: Commit, length: Int) {
  claim if succeeds { @writer.position() >= length * block_size }

  while @end() < length { @writer.add(block.encode(@end(), commit, :counts(0, []))) }
}

fn Draft.end(self) -> u32 {
  u32.of(@writer.position() / block_size)
    else fail io.Error { path: @writer.name, reason: :too_large }
}

// Writes the labels and the superblock, and gives the writer back.
pub fn Draft.finish(take self, head: Head) -> file_changes.Writer {
  var label = 1
  while label < @end() {
    @overwrite(u32(label), head.commit, :label)
    label *= 4
  }

  superblock = Superblock { roots: head.roots, counts_from: @counts_from, counts_to: @counts_to }
  @overwrite(0, head.commit, :superblock(superblock))
  take @writer
}
