part of plan

// The terms and lemmas behind the claim that a current leaf was in use at the last commit.

// Each node that's vouched for is in use, and each ghost is a leaf that there was.
spec fn Testimony.fits(self, remains: Remains, volume: TrueVolume) -> Bool {
  allows_leaves(volume, @ghosts) and every level in remains.levels {
    every node in level {
      not @vouched.has(node.block) or volume.in_use.has(node.pointer())
    }
  }
}

spec fn allows_leaves(volume: TrueVolume, leaves: [Sighting]) -> Bool {
  every leaf in leaves { volume.allows_leaf(leaf.pointer(), leaf.low, leaf.high) }
}

spec fn allows_child(volume: TrueVolume, level: Int, branch: Sighting, child: Sighting) -> Bool {
  (not volume.in_use.has(branch.pointer()) or volume.in_use.has(child.pointer()))
    and (level != 1 or volume.allows_leaf(child.pointer(), child.low, child.high))
}

// The generation that shows in a stretch, or 0 if no leaf is known there.
spec fn shown(known: [Sighting], stretch: Stretch) -> Int {
  i = stretch.top else return 0
  known.get(i)?.generation else 0
}

// A stretch's part of the tally.
spec fn weight(known: [Sighting], stretch: Stretch) -> Int {
  (stretch.high - stretch.low) * shown(known, stretch)
}

spec fn is_true_of(generations: [u32], known: [Sighting], stretch: Stretch) -> Bool {
  every address in stretch.low..stretch.high {
    generations.get(address) is some(generation) and generation == shown(known, stretch)
  }
}

// No known leaf is newer than the true one, so the known tally only reaches the true tally if it's
// right at every address.
proof fn tally_falls_short(generations: [u32], known: [Sighting], stretches: [Stretch], end: Int) {
  require overlay.covers(stretches, end), 0 <= end <= generations.size
  require every stretch in stretches { overlay.is_described(known, stretch) }
  require every leaf in known {
    leaf.high <= generations.size
      and every address in leaf.low..leaf.high { leaf.generation <= generations[address] }
  }

  spec tally = stretches.sum(each => weight(known, each))
  claim tally <= generations[..end].sum()
  claim if tally == generations[..end].sum() {
    every stretch in stretches { is_true_of(generations, known, stretch) }
  }

  if stretches.last() is some(last) {
    tally_falls_short(generations, known, stretches[..stretches.size - 1], last.low)
    run_falls_short(generations, last.low, end, shown(known, last))
  }
}

proof fn run_falls_short(generations: [u32], low: Int, high: Int, least: Int) {
  decreases high - low
  require 0 <= low <= high <= generations.size
  require every address in low..high { least <= generations[address] }

  spec sum = generations[..low].sum() + (high - low) * least
  claim sum <= generations[..high].sum()
  claim if sum == generations[..high].sum() {
    every address in low..high { generations[address] == least }
  }

  if low < high { run_falls_short(generations, low, high - 1, least) }
}
