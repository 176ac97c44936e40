// A pool that restarts after a power cut reuses the number of the commit that was cut short. This
// looks for signs that the newest generation's blocks come from two such writes.

import ./block { Block, Commit, Place, Pointer }

data Node { pointer: Pointer, place: Place, only_child: Pointer? }

// What's been seen of the newest generation so far.
pub type Signs {
  commit: Commit? = none,
  has_other_commit: Bool = false,
  roots: List<Pointer> = [],  // Those that its superblock names, if that survives.
  nodes: List<Node> = [],
}
  claim every node in @nodes { node.place.low < node.place.high }

pub fn Signs.new() -> Signs { Signs {} }

// This is 0 until a block has been seen.
pub fn Signs.generation(self) -> u32 { @commit?.generation else 0 }

// The block is of an older generation, or its commit and its place have been noted.
pub spec fn Signs.have_seen(self, number: u32, found: Block) -> Bool {
  if found.commit.generation != @generation() { return found.commit.generation < @generation() }
  if @commit != found.commit and not @has_other_commit { return false }
  :branch(place, _) | :leaf(place, _) = found.body else return true
  any node in @nodes { node.pointer.block == number and node.place == place }
}

// Two blocks have the same clock and number of volumes. If they're two nodes of one volume, they
// have the same tally, and don't overlap on one level.
pub spec fn agree(a: (u32, Block), b: (u32, Block)) -> Bool {
  if a.1.commit != b.1.commit { return false }
  :branch(first, _) | :leaf(first, _) = a.1.body else return true
  :branch(second, _) | :leaf(second, _) = b.1.body else return true
  if a.0 == b.0 or first.volume != second.volume { return true }
  first.tally == second.tally
    and (first.level != second.level or first.high <= second.low or second.high <= first.low)
}

// The blocks all have to be one pool's.
pub fn Signs.note(edit self, number: u32, found: Block) {
  proved require block.is_valid(found)
  claim @generation() == max((old self).generation(), found.commit.generation)
  claim @have_seen(number, found)
  claim every at: u32 {
    every earlier: Block {
      if (old self).have_seen(at, earlier) { @have_seen(at, earlier) }
    }
  }

  generation = found.commit.generation
  if generation < @generation() { return }
  if generation > @generation() { self = Signs { commit: found.commit } }

  if @commit != found.commit { @has_other_commit = true }
  pointer = Pointer { block: number, generation }
  match found.body {
    :superblock(superblock) => @roots = superblock.roots
    :label | :counts(_, _) => {}
    :branch(place, [child]) => @nodes.push(Node { pointer, place, only_child: child.pointer })
    :branch(place, _) | :leaf(place, _) => @nodes.push(Node { pointer, place, only_child: none })
  }
}

pub fn Signs.show_two_writes(take self, volume_size: u32) -> Bool {
  claim result or not old @has_other_commit
  claim result or every a in old @nodes {
    every b in old @nodes { a == b or not clash(a.place, b.place) }
  }

  if @has_other_commit { return true }

  // In this order, two neighbors clash if any two nodes do, and an only child follows its parent.
  @nodes.sort_by(node => (node.place.volume, -Int(node.place.level), node.place.low))
  for i, node in @nodes {
    invariant every k in 0..i {
      every j in 0..k { not clash(@nodes[j].place, @nodes[k].place) }
    }

    if i > 0 and clash(@nodes[i - 1].place, node.place) { return true }
    if not spans(node.place, volume_size) { continue }
    root = @roots.get(node.place.volume) else continue

    // When leaves are joined, a root may be left with one child, which spans the volume too.
    is_only_child = i > 0 and stands_over(@nodes[i - 1], node)
    if node.pointer != root and not is_only_child { return true }
  }

  false
}

// Whether one write couldn't have made nodes in both of these places.
fn clash(a: Place, b: Place) -> Bool {
  overlap = a.level == b.level and a.low < b.high and b.low < a.high
  a.volume == b.volume and (a.tally != b.tally or overlap)
}

fn spans(place: Place, volume_size: u32) -> Bool { place.low == 0 and place.high == volume_size }

fn stands_over(parent: Node, child: Node) -> Bool {
  parent.only_child == child.pointer
    and parent.place.level == Int(child.place.level) + 1
    and Place { ..parent.place, level: child.place.level } == child.place
}
