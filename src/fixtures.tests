// Helpers for tests that lay out a damaged pool by hand.

import io
import ./block { Block, Child, Commit, Geometry, Mapping, Place, Pointer, Span, Superblock }
import ./builder { Builder }
import ./image { Head, Image }

pub const geometry = Geometry { id: 7, chunk_count: 100, volume_size: 30 }

// A commit of a pool that has one volume, which it changed.
pub fn commit_at(generation: u32) -> Commit {
  Commit { geometry, generation, volume_count: 1, clock: generation }
}

pub fn mapped(address: u32, chunk: u32, born: u32) -> Span {
  Span { start: address, end: address + 1, status: :recovered, mapping: Mapping { chunk, born } }
}

pub fn unmapped(start: u32, end: u32, status: block.Status) -> Span {
  Span { start, end, status, mapping: none }
}

pub fn label(generation: u32) -> Block { Block { commit: commit_at(generation), body: :label } }

pub fn leaf(generation: u32, low: u32, high: u32, spans: [Span] = [], tally: u64 = 0) -> Block {
  place = Place { volume: 0, level: 0, low, high, tally }
  Block { commit: commit_at(generation), body: :leaf(place, spans) }
}

// A parent of leaves that covers the volume. Each child is a block, a generation and a low end.
pub fn branch(generation: u32, children: [(u32, u32, u32)], tally: u64 = 0) -> Block {
  place = Place { volume: 0, level: 1, low: 0, high: geometry.volume_size, tally }
  items = children.map(child => Child {
    pointer: Pointer { block: child.0, generation: child.1 },
    low: child.2,
  })

  Block { commit: commit_at(generation), body: :branch(place, items) }
}

pub fn superblock(generation: u32) -> Block {
  roots: List<Pointer> = [Pointer { block: 9, generation }]
  Block {
    commit: commit_at(generation),
    body: :superblock(Superblock { roots, counts_from: 0, counts_to: 0 }),
  }
}

pub fn foreign(take original: Block) -> Block {
  original.commit.geometry.id = 8
  original
}

// Saves these blocks as the file "pool", with zeros in between.
pub fn lay_out(blocks: [(u32, Block)]) -> Image {
  var bytes = List<u8>()
  for (number, each) in blocks {
    bytes.grow_to(Int(number) * block.block_size, 0)
    bytes.extend(block.encode(number, each.commit, each.body))
  }

  io.save("pool", bytes)
  image.open("pool")
}

// Saves whole trees for these volumes as the file "pool", with no reference counts.
pub fn save_volumes(volumes: [List<Span>], generation: u32 = 2) -> Image {
  volume_count = u16(volumes.size)
  commit = Commit { geometry, generation, volume_count, clock: u64(volume_count) * u64(generation) }
  image.save("pool", (edit draft) => {
    var roots = List<Pointer>()
    for volume, spans in volumes {
      var builder = Builder(commit, u16(volume))
      for span in spans { builder.add(span, edit draft) }
      roots.push(builder.finish(edit draft))
    }

    Head { commit, roots }
  })

  image.open("pool")
}
