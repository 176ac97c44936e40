// What a pool really was at its last commit, and the rules that any block it ever wrote keeps.
//
// A repair can't know the truth, and none of this is built into the program. The claims in
// survey.stet and plan.stet say that a repair is right for every truth that allows the surviving
// blocks. So these rules are what those proofs assume, and the drills test them of simulated pools.

import ./block { Block, Child, Commit, Place, Pointer }

pub data Truth { commit: Commit, volumes: List<TrueVolume> }

pub data TrueVolume {
  last_change: u32,
  in_use: List<Pointer>,   // The nodes of its last tree.
  generations: List<u32>,  // For each address, that of the leaf which describes it in that tree.
}

// The clock is what block.stet says it is.
pub spec fn Truth.is_coherent(self) -> Bool {
  @volumes.size == @commit.volume_count
    and @volumes.sum(volume => volume.last_change) == @commit.clock
    and every volume in @volumes {
      volume.last_change <= @commit.generation
        and volume.generations.size == @commit.geometry.volume_size
    }
}

// If the crew names the last commit, the next may have been cut short, and have written anything.
pub spec fn Truth.allows_all(self, blocks: [(u32, Block)], named: u32?) -> Bool {
  every each in blocks {
    @allows(each.0, each.1)
      or (named == @commit.generation and is_unfinished(each.1, @commit.generation))
  }
}

// Whether the commit after `named` could have written this block without finishing.
pub spec fn is_unfinished(found: Block, named: u32) -> Bool {
  found.commit.generation == named + 1 and found.body is not :superblock(_) | :label
}

// Whether the pool could have left this block here. Labels and the superblock are never stale.
pub spec fn Truth.allows(self, number: u32, found: Block) -> Bool {
  is_last = found.commit == @commit
  if not is_last and found.commit.generation >= @commit.generation { return false }
  if found.commit.volume_count > @volumes.size { return false }

  node = Pointer { block: number, generation: found.commit.generation }
  match found.body {
    :superblock(superblock) => is_last and every i, root in superblock.roots {
      i < @volumes.size and root.generation == @volumes[i].last_change
    }
    :label => is_last
    :counts(_, _) => true
    :branch(place, children) => @volumes.get(place.volume) is some(volume)
      and volume.allows_node(node, place)
      and volume.allows_children(node, place, children)
    :leaf(place, _) => @volumes.get(place.volume) is some(volume)
      and volume.allows_node(node, place)
      and volume.allows_leaf(node, place.low, place.high)
  }
}

// No node is newer than its volume's last change. Those that it wrote are still in use, and their
// tally is what block.stet says it is.
pub spec fn TrueVolume.allows_node(self, node: Pointer, place: Place) -> Bool {
  node.generation < @last_change
    or (node.generation == @last_change and @in_use.has(node) and place.tally == @generations.sum())
}

// The children of a node that's in use are in use, and a branch only names leaves that there were.
pub spec fn TrueVolume.allows_children(
  self,
  node: Pointer,
  place: Place,
  children: [Child],
) -> Bool {
  every i, child in children {
    high = if i + 1 < children.size { children[i + 1].low } else { place.high }
    (not @in_use.has(node) or @in_use.has(child.pointer))
      and (place.level != 1 or @allows_leaf(child.pointer, child.low, high))
  }
}

// A leaf is only ever replaced by newer ones, and it's in use unless that has happened somewhere.
pub spec fn TrueVolume.allows_leaf(self, leaf: Pointer, low: u32, high: u32) -> Bool {
  low < high <= @generations.size
    and (every address in low..high { leaf.generation <= @generations[address] })
    and @in_use.has(leaf) == every address in low..high { leaf.generation == @generations[address] }
}
