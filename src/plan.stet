// The second pass, which reads the newest branches. It chooses a leaf for each range of a volume,
// and works out whether that leaf was still in use at the pool's last commit.
//
// There are two ways to be sure of that, once the volume's last change is known:
//
// - The leaf was written by that change, or a chain of pointers leads to it from a node that was.
// - The generations of the newest known leaves add up to that change's tally. A missed leaf could
//   only make the sum too low, so none was missed. This works even with no branch left.

part proofs/plan

import bitset { BitSet }
import ./block { Body, Span }
import ./image { Image }
import ./overlay { Stretch }
import ./survey { Remains, Sighting, Survey }
import ./truth { TrueVolume, Truth }

pub type Standing =
  | current      // It was in use at the last commit.
  | superseded   // A newer leaf replaced it.
  | unconfirmed  // It's the newest that's known, but a newer one may have been destroyed.

pub data Source { leaf: Sighting, standing: Standing }

// The addresses `low..high`, and the newest surviving leaf that describes them.
pub data Piece { low: u32, high: u32, source: Source? }

// What the branches say about a volume's leaves.
type Testimony {
  vouched: BitSet = BitSet.new(),  // The blocks that a current branch points to.
  ghosts: List<Sighting> = [],     // Leaves that a branch points to, and that didn't survive.
}

// Returns pieces that cover the whole volume, in order.
pub fn plan(file: Image, survey: Survey, volume: Size) -> List<Piece> {
  proved require volume < survey.volumes.size and survey.volumes[volume].is_apart()
  claim if succeeds { covers(result, survey.commit.geometry.volume_size) }
  claim if succeeds {
    every piece in result { has_newest(piece, survey.volumes[volume].levels[0]) }
  }

  claim if succeeds and not survey.knows_last_commit() {
    every piece in result { piece.source?.standing is not some(:current) }
  }

  // A leaf that's called current was in use at the last commit.
  claim every truth: Truth {
    if succeeds and survey.fits(truth) and allows_branches_read(truth.volumes[volume]) {
      every piece in result {
        if piece.source is some(source) and source.standing is :current {
          truth.volumes[volume].in_use.has(source.leaf.pointer())
        }
      }
    }
  }

  remains = survey.volumes[volume]
  size = survey.commit.geometry.volume_size
  testimony = hear_branches(file, remains, size)
  standings = standings(remains, testimony, size, survey.is_up_to_date(volume))
  leaves = remains.levels[0]
  overlay.newest(leaves, size).map(stretch => Piece {
    low: stretch.low,
    high: stretch.high,
    source: stretch.top.map(i => Source { leaf: leaves[i], standing: standings[i] }),
  })
}

// The pieces run from 0 to `end`, with no gap and no overlap.
spec fn covers(pieces: [Piece], end: Int) -> Bool {
  if pieces.size == 0 { return end == 0 }
  pieces[0].low == 0
    and pieces[pieces.size - 1].high == end
    and (every piece in pieces { piece.low < piece.high })
    and every i in 1..pieces.size { pieces[i - 1].high == pieces[i].low }
}

// A piece comes from the newest surviving leaf that reaches into it, and lies inside that leaf.
spec fn has_newest(piece: Piece, leaves: [Sighting]) -> Bool {
  rivals = leaves.filter(leaf => leaf.low < piece.high and piece.low < leaf.high)
  chosen = piece.source?.leaf else return rivals.is_empty()
  leaves.has(chosen)
    and chosen.low <= piece.low < piece.high <= chosen.high
    and every rival in rivals { rival.generation <= chosen.generation }
}

// The branches that have been read again keep the rules, as the blocks that the scan read do.
spec fn allows_branches_read(volume: TrueVolume) -> Bool {
  every reread(_, node) returned body {
    if body is :branch(place, children) { volume.allows_children(node.pointer(), place, children) }
  }
}

pub fn spans_of(file: Image, leaf: Sighting) -> List<Span> {
  // They're all that the leaf's own block holds.
  claim if succeeds {
    last Image.read(_, number) returned some(found)
      and number == leaf.block
      and found.commit.generation == leaf.generation
      and found.body is :leaf(_, spans)
      and result == spans
  }

  claim if succeeds {
    block.are_in_order(result) and result.size <= block.max_fanout
  }

  claim if succeeds {
    every span in result {
      span.start < span.end and (span.mapping is none or span.end == span.start + 1)
    }
  }

  :leaf(_, spans) = take reread(file, leaf) else fail file.error(:changed)
  spans
}

// Reads a node again. It fails if that's no longer what the scan saw.
fn reread(file: Image, node: Sighting) -> Body {
  found = file.read(node.block) else fail file.error(:changed)
  :leaf(place, _) | :branch(place, _) = found.body else fail file.error(:changed)
  if (found.commit.generation, place.low, place.high) != (node.generation, node.low, node.high) {
    fail file.error(:changed)
  }

  take found.body
}

// A branch that's wholly hidden by newer ones has nothing to add, so it isn't read.
fn hear_branches(file: Image, remains: Remains, size: u32) -> Testimony {
  proved require remains.is_apart()
  claim every volume: TrueVolume {
    if succeeds and remains.is_exact(volume) and allows_branches_read(volume) {
      result.fits(remains, volume)
    }
  }

  var testimony = Testimony {}, heard = BitSet.new()
  for level in reverse 1..remains.levels.size {
    invariant every volume: TrueVolume {
      if remains.is_exact(volume) and allows_branches_read(volume) {
        testimony.fits(remains, volume)
      }
    }

    for stretch in overlay.newest(remains.levels[level], size) {
      branch = remains.levels[level][stretch.top else continue]
      if not heard.add(branch.block) { continue }
      testimony.hear(remains, level, branch, children_of(file, branch, level))
    }
  }

  testimony
}

fn Testimony.hear(
  edit self,
  remains: Remains,
  level: Size,
  branch: Sighting,
  children: [Sighting],
) {
  proved require remains.is_apart()
  proved require 1 <= level < remains.levels.size and remains.levels[level].has(branch)
  claim every volume: TrueVolume {
    if remains.is_exact(volume)
        and (old self).fits(remains, volume)
        and every child in children { allows_child(volume, level, branch, child) } {
      @fits(remains, volume)
    }
  }

  is_current = @vouches_for(branch, remains)
  for child in children {
    if survives(child, remains.levels[level - 1]) {
      if is_current { @vouched.add(child.block) }
    } else if level == 1 {
      @ghosts.push(child)
    }
  }
}

fn children_of(file: Image, branch: Sighting, level: Size) -> List<Sighting> {
  claim every volume: TrueVolume {
    if succeeds and allows_branches_read(volume) {
      every child in result { allows_child(volume, level, branch, child) }
    }
  }

  :branch(place, children) = reread(file, branch) else fail file.error(:changed)
  if place.level != level { fail file.error(:changed) }
  List.filled_by(children.size, i => Sighting {
    block: children[i].pointer.block,
    generation: children[i].pointer.generation,
    low: children[i].low,
    high: block.child_high(place, children, i),
  })
}

// The block may hold a valid node that's a different one, if it has been reused.
fn survives(node: Sighting, level: [Sighting]) -> Bool {
  level.get(level.partition_point(other => other.block < node.block)) == node
}

fn Testimony.vouches_for(self, node: Sighting, remains: Remains) -> Bool {
  node.generation == remains.generation or @vouched.has(node.block)
}

// Returns the standing of each surviving leaf.
fn standings(
  remains: Remains,
  testimony: Testimony,
  size: u32,
  is_up_to_date: Bool,
) -> List<Standing> {
  claim result.size == remains.levels[0].size
  claim is_up_to_date or every each in result { each != :current }
  claim every volume: TrueVolume {
    if remains.is_exact(volume)
        and testimony.fits(remains, volume)
        and volume.generations.size == size {
      every i, leaf in remains.levels[0] {
        result[i] != :current or volume.in_use.has(leaf.pointer())
      }
    }
  }

  leaves = remains.levels[0]
  known = leaves + testimony.ghosts
  (tally, is_uncovered) = tally_up(known, size)
  is_tied = overlay.ties(known)
  List.filled_by(leaves.size, i => {
    is_attested = remains.tally == tally or testimony.vouches_for(leaves[i], remains)
    standing(is_tied[i], is_uncovered[i], is_up_to_date, is_attested)
  })
}

// Adds up the generation of the newest known leaf at each address. It also says of each leaf
// whether it's the newest in all of its range.
fn tally_up(known: [Sighting], size: u32) -> (u64, List<Bool>) {
  claim result.1.size == known.size

  // If that comes to the true tally, those leaves are in use.
  claim every volume: TrueVolume {
    if volume.generations.size == size
        and allows_leaves(volume, known)
        and result.0 == volume.generations.sum() {
      every i, leaf in known { not result.1[i] or volume.in_use.has(leaf.pointer()) }
    }
  }

  stretches = overlay.newest(known, size)
  var tally = u64(0), is_uncovered = List.filled(known.size, false)
  for done, stretch in stretches {
    invariant tally == stretches[..done].sum(each => weight(known, each))
    invariant every j, leaf in known {
      not is_uncovered[j] or any each in stretches {
        each.top == j and each.low == leaf.low and each.high == leaf.high
      }
    }

    i = stretch.top else continue
    tally += u64(stretch.high - stretch.low) * u64(known[i].generation)
    is_uncovered[i] = stretch.low == known[i].low and stretch.high == known[i].high
  }

  prove every volume: TrueVolume {
    if volume.generations.size == size
        and allows_leaves(volume, known)
        and tally == volume.generations.sum() {
      every stretch in stretches { is_true_of(volume.generations, known, stretch) }
    }
  } by {
    tally_falls_short(volume.generations, known, stretches, size)
  }

  (tally, is_uncovered)
}

table standing(
  is_tied: Bool,
  is_uncovered: Bool,
  is_up_to_date: Bool,
  is_attested: Bool,
) -> Standing {
  true  | _     | _    | _    => :unconfirmed
  false | false | _    | _    => :superseded
  false | true  | true | true => :current
  false | true  | _    | _    => :unconfirmed
}
