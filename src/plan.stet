// The second pass, which reads the newest branches. It chooses a leaf for each range of a volume,
// and works out whether that leaf was still in use at the pool's last commit.
//
// There are two ways to be sure of that, once the volume's last change is known:
//
// - The leaf was written by that change, or a chain of pointers leads to it from a node that was.
// - The generations of the newest known leaves add up to that change's tally. A missed leaf could
//   only make the sum too low, so none was missed. This works even with no branch left.

import bitset { BitSet }
import ./block { Body, Span }
import ./image { Image }
import ./overlay
import ./survey { Remains, Sighting, Survey }

pub type Standing =
  | current      // It was in use at the last commit.
  | superseded   // A newer leaf replaced it.
  | unconfirmed  // It's the newest that's known, but a newer one may have been destroyed.

pub data Source { leaf: Sighting, standing: Standing }

// The addresses `low..high`, and the newest surviving leaf that describes them.
pub data Piece { low: u32, high: u32, source: Source? }

// What the branches say about a volume's leaves.
type Testimony {
  vouched: BitSet = BitSet.new(),  // The blocks that a current branch points to.
  ghosts: List<Sighting> = [],     // Leaves that a branch points to, and that didn't survive.
}

// Returns pieces that cover the whole volume, in order.
pub fn plan(file: Image, survey: Survey, volume: Size) -> List<Piece> {
  remains = survey.volumes[volume]
  size = survey.commit.geometry.volume_size
  testimony = hear_branches(file, remains, size)
  standings = standings(remains, testimony, size, survey.is_up_to_date(volume))
  leaves = remains.levels[0]
  overlay.newest(leaves, size).map(stretch => Piece {
    low: stretch.low,
    high: stretch.high,
    source: stretch.top.map(i => Source { leaf: leaves[i], standing: standings[i] }),
  })
}

pub fn spans_of(file: Image, leaf: Sighting) -> List<Span> {
  :leaf(_, spans) = take reread(file, leaf) else fail file.error(:changed)
  spans
}

// Reads a node again. It fails if that's no longer what the scan saw.
fn reread(file: Image, node: Sighting) -> Body {
  found = file.read(node.block) else fail file.error(:changed)
  :leaf(place, _) | :branch(place, _) = found.body else fail file.error(:changed)
  if (found.commit.generation, place.low, place.high) != (node.generation, node.low, node.high) {
    fail file.error(:changed)
  }

  take found.body
}

// A branch that's wholly hidden by newer ones has nothing to add, so it isn't read.
fn hear_branches(file: Image, remains: Remains, size: u32) -> Testimony {
  var testimony = Testimony {}, heard = BitSet.new()
  for level in reverse 1..remains.levels.size {
    for stretch in overlay.newest(remains.levels[level], size) {
      branch = remains.levels[level][stretch.top else continue]
      if not heard.add(branch.block) { continue }
      is_current = testimony.vouches_for(branch, remains)
      for child in children_of(file, branch) {
        if survives(child, remains.levels[level - 1]) {
          if is_current { testimony.vouched.add(child.block) }
        } else if level == 1 {
          testimony.ghosts.push(child)
        }
      }
    }
  }

  testimony
}

fn children_of(file: Image, branch: Sighting) -> List<Sighting> {
  :branch(place, children) = reread(file, branch) else fail file.error(:changed)
  List.filled_by(children.size, i => Sighting {
    block: children[i].pointer.block,
    generation: children[i].pointer.generation,
    low: children[i].low,
    high: block.child_high(place, children, i),
  })
}

// The block may hold a valid node that's a different one, if it has been reused.
fn survives(node: Sighting, level: [Sighting]) -> Bool {
  level.get(level.partition_point(other => other.block < node.block)) == node
}

fn Testimony.vouches_for(self, node: Sighting, remains: Remains) -> Bool {
  node.generation == remains.generation or @vouched.has(node.block)
}

// Returns the standing of each surviving leaf.
fn standings(
  remains: Remains,
  testimony: Testimony,
  size: u32,
  is_up_to_date: Bool,
) -> List<Standing> {
  leaves = remains.levels[0]
  known = leaves + testimony.ghosts
  var tally = u64(0), is_uncovered = List.filled(known.size, false)
  for stretch in overlay.newest(known, size) {
    i = stretch.top else continue
    tally += u64(stretch.high - stretch.low) * u64(known[i].generation)
    is_uncovered[i] = stretch.low == known[i].low and stretch.high == known[i].high
  }

  is_tied = overlay.ties(known)
  List.filled_by(leaves.size, i => {
    is_attested = remains.tally == tally or testimony.vouches_for(leaves[i], remains)
    standing(is_tied[i], is_uncovered[i], is_up_to_date, is_attested)
  })
}

table standing(
  is_tied: Bool,
  is_uncovered: Bool,
  is_up_to_date: Bool,
  is_attested: Bool,
) -> Standing {
  true  | _     | _    | _    => :unconfirmed
  false | false | _    | _    => :superseded
  false | true  | true | true => :current
  false | true  | _    | _    => :unconfirmed
}
