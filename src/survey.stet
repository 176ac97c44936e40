// The first pass of a repair, which reads every block and keeps a few bytes about each valid node.

import system
import ./block { Block, Commit, Geometry, Place, Pointer }
import ./image { Image }
import ./restart { Signs }
import ./truth { TrueVolume, Truth, is_unfinished }

// A node: where it is, when it was written, and the addresses `low..high` that it describes.
pub data Sighting { block: u32, generation: u32, low: u32, high: u32 } where low < high

fn Sighting.new(number: u32, generation: u32, place: Place) -> Sighting {
  Sighting { block: number, generation, low: place.low, high: place.high }
}

// What survives of one volume's tree, in all its generations.
pub data Remains {
  levels: List<List<Sighting>> = [[]],  // Leaves come first. Each level is in order of block.
  generation: u32 = 0,  // The latest generation that's known to have changed the volume.
  tally: u64? = none,  // The tally at that generation, if any of its nodes survives.
}

pub spec fn Sighting.pointer(self) -> Pointer { Pointer { block: @block, generation: @generation } }

// The remains may make a volume seem older than it is, but all that they do say is true.
pub spec fn Remains.fits(self, volume: TrueVolume) -> Bool {
  @generation <= volume.last_change
    and (@generation < volume.last_change
      or @tally is none
      or (@tally is some(tally) and tally == volume.generations.sum()))
    and @levels.size >= 1
    and (every leaf in @levels[0] { volume.allows_leaf(leaf.pointer(), leaf.low, leaf.high) })
    and every level in @levels {
      every node in level {
        node.generation < volume.last_change or volume.in_use.has(node.pointer())
      }
    }
}

// They fit the volume, and have its last change.
pub spec fn Remains.is_exact(self, volume: TrueVolume) -> Bool {
  @fits(volume) and @generation == volume.last_change
}

// No two nodes are in the same block, so a block's number says which is meant.
pub spec fn Remains.is_apart(self) -> Bool {
  every level in @levels {
    every node in level {
      every other_level in @levels {
        every other in other_level { other.block != node.block or other == node }
      }
    }
  }
}

spec fn Remains.lies_before(self, end: Int) -> Bool {
  @is_apart() and every level in @levels {
    every node in level { node.block < end }
  }
}

spec fn Remains.has_none_after(self, named: u32) -> Bool {
  every level in @levels {
    every node in level { node.generation <= named }
  }
}

// What the crew knows and the blocks may not show. The generation that they give as the last commit
// is called `named` throughout.
pub data Hints { generation: u32? = none, pool_at: u32? = none }

// The generations of a pool's valid blocks, including any that are set aside.
pub data Generations {
  oldest: u32 = u32.max_value(),
  newest: u32 = 0,
  labeled: u32 = 0,  // The newest of a label or the superblock, or 0 if none survives.
}

// Whether the crew may name the commit before the newest. A commit writes its nodes before any
// label or superblock, so one of those shows that it finished.
pub fn Generations.may_end_in_cut(self) -> Bool { @labeled < @newest and @oldest < @newest }

// What's left of commits that never finished.
pub data SetAside {
  blocks: Int = 0,              // Those that are newer than the commit that the crew names.
  leaves: List<Sighting> = [],  // They only show who was given which chunk.
}

// What's known of the pool's last commit.
pub type LastCommit =
  | known          // It's the survey's commit.
  | written_twice  // It had that commit's generation, but so did another.
  | gone(u32)      // The crew named this generation, and no block of it survives.
  | unlabeled      // No label of the newest generation survives, and the crew named none.

pub data Survey {
  commit: Commit,  // The newest that left a trace, and isn't set aside.
  last_commit: LastCommit,
  generations: Generations,
  has_superblock: Bool,
  volumes: List<Remains>,
  set_aside: SetAside,
  blocks: Int,
  damaged_blocks: Int,
  foreign_blocks: Int,
  evidence: ProofOnly<List<(u32, Block)>>,  // The pool's valid blocks, with their numbers.
}

pub fn Survey.knows_last_commit(self) -> Bool { @last_commit is :known }

// All that the survey says is true of the pool.
pub spec fn Survey.fits(self, truth: Truth) -> Bool {
  truth.is_coherent()
    and (not @knows_last_commit()
      or (@commit == truth.commit and @volumes.size == truth.volumes.size))
    and all_fit(@volumes, truth)
}

spec fn all_fit(volumes: [Remains], truth: Truth) -> Bool {
  volumes.size <= truth.volumes.size
    and every i, remains in volumes { remains.fits(truth.volumes[i]) }
}

pub data Candidate { first_block: u32, blocks: Int }

pub type Refusal =
  | no_pool
  | several_pools(List<Candidate>)
  | no_pool_at(u32)
  | generation_too_low(newest: u32)
  | generation_too_high(labeled: u32)

pub Refusal is Shown {
  fn text(self) -> LogLine {
    match self {
      :no_pool => "no block of a pool survives"
      :several_pools(pools) => {
        choices = pools.map(pool => "--pool-at {pool.first_block} has {pool.blocks}").join(", ")
        "there are blocks of several pools, so choose one: {system.unquoted_line(choices)}"
      }
      :no_pool_at(number) => "--pool-at names block {number}, which is damaged or missing"
      :generation_too_low(newest) =>
        "--generation is too low, since a block has generation {newest}"
      :generation_too_high(labeled) =>
        "--generation is too high, since a label or the superblock has generation {labeled}"
    }
  }
}

// The valid blocks that have one geometry.
type Finds {
  candidate: Candidate,
  named: u32?,     // What the crew gives as the last commit. Any newer block is set aside.
  newest: Commit,  // Of the blocks that aren't set aside.
  signs: Signs = Signs(),
  generations: Generations = Generations {},
  has_superblock: Bool = false,
  volumes: List<Remains> = [],
  set_aside: SetAside = SetAside {},
  evidence: ProofOnly<List<(u32, Block)>> = proof_only([]),
}
  claim every each in @evidence { each.1.commit.geometry == @newest.geometry }
  claim @newest.volume_count <= @volumes.size
  claim every truth: Truth {
    if truth.allows_all(@evidence, @named) { @fits(truth) }
  }

  claim every each in @evidence { @generations.includes(each.1) }
  claim @newest.generation <= @generations.newest and @generations.labeled <= @generations.newest
  claim @signs.generation() == @newest.generation
  claim every each in @evidence {
    (@named is some(named) and each.1.commit.generation > named) or @signs.have_seen(each.0, each.1)
  }

  claim @newest.generation >= 1
    or @generations == Generations {}
    or (@named is some(named) and named < @generations.oldest <= @generations.newest)
  claim if @named is some(named) {
    @newest.generation <= named and every remains in @volumes { remains.has_none_after(named) }
  }

spec fn Generations.includes(self, found: Block) -> Bool {
  found.commit.generation
    <= if found.body is :superblock(_) | :label { min(@labeled, @newest) } else { @newest }
}

// A generation of 0 stands for no block yet.
spec fn Finds.fits(self, truth: Truth) -> Bool {
  (@newest.generation == 0
      or @newest.generation < truth.commit.generation
      or @newest == truth.commit)
    and (@generations.labeled == 0 or @generations.labeled == truth.commit.generation)
    and all_fit(@volumes, truth)
}

fn Finds.new(geometry: Geometry, first_block: u32, named: u32?) -> Finds {
  Finds {
    candidate: Candidate { first_block, blocks: 0 },
    named,
    newest: Commit { geometry, generation: 0, volume_count: 0, clock: 0 },
  }
}

pub fn scan(file: Image, hints: Hints) -> Survey {
  claim if succeeds {
    every each in result.evidence { each.1.commit.geometry == result.commit.geometry }
  }

  claim if succeeds {
    every remains in result.volumes { remains.is_apart() }
  }

  // It keeps no node that's newer than the commit that the crew names. The only newer blocks that
  // it puts up with are those that the next commit could have written before a cut.
  claim if succeeds and hints.generation is some(named) {
    (every remains in result.volumes { remains.has_none_after(named) })
      and every each in result.evidence {
        each.1.commit.generation <= named or is_unfinished(each.1, named)
      }
  }

  // It doesn't believe that two or more commits came after one whose label is the newest block.
  claim if succeeds and hints.generation is some(named) {
    every each in result.evidence {
      if each.1.body is :superblock(_) | :label {
        each.1.commit.generation < result.generations.newest
          or named <= each.1.commit.generation + 1
      }
    }
  }

  // It's only sure of the last commit if one write could have made any two of that one's blocks.
  claim if succeeds and result.knows_last_commit() {
    every a in result.evidence {
      every b in result.evidence {
        if a.1.commit.generation == b.1.commit.generation == result.commit.generation {
          restart.agree(a, b)
        }
      }
    }
  }

  // Whichever blocks survive, the survey is true of the pool, unless --generation is too low.
  claim every truth: Truth {
    if succeeds
        and truth.is_coherent()
        and truth.allows_all(result.evidence, hints.generation)
        and (hints.generation else truth.commit.generation) >= truth.commit.generation {
      result.fits(truth)
    }
  }

  var device = read_device(file, hints)
  finds = device.pools.swap_remove(device.choose_pool(hints.pool_at))
    else panic("the chosen pool has a block")
  if hints.generation is some(named) { finds.generations.vet(named) }
  finds.into_survey(device.blocks, device.damaged_blocks)
}

// All that a file holds. It may have blocks of a pool that it had before.
type Device {
  pools: Map<Geometry, Finds>,
  marked: Geometry?,  // The pool of the block that --pool-at names, or else of block 0.
  blocks: Int,
  damaged_blocks: Int,
}

fn read_device(file: Image, hints: Hints) -> Device {
  claim if succeeds {
    every _, finds in result.pools {
      finds.named == hints.generation
        and finds.generations.newest >= 1
        and every remains in finds.volumes { remains.is_apart() }
    }
  }

  var pools = Map<Geometry, Finds>(), blocks = 0, damaged_blocks = 0
  var marked: Geometry? = none
  file.each_block((number, bytes) => {
    invariant every geometry, finds in pools {
      finds.newest.geometry == geometry
        and finds.named == hints.generation
        and finds.generations.newest >= 1
    }

    invariant every _, finds in pools {
      every remains in finds.volumes { remains.lies_before(blocks) }
    }

    prove number == blocks  // Blocks come in order, so no node is in this one yet.
    blocks += 1
    if block.decode(number, bytes) is some(found) {
      geometry = found.commit.geometry
      if number == (hints.pool_at else 0) { marked = geometry }
      pools.get_or_insert(geometry, Finds(geometry, number, hints.generation)).note(number, found)
    } else {
      damaged_blocks += 1
    }
  })

  Device { pools, marked, blocks, damaged_blocks }
}

// An earlier pool may even have more blocks, so with no superblock to say which is meant, only the
// crew can choose.
fn Device.choose_pool(self, pool_at: u32?) -> Geometry {
  if @marked is some(geometry) { return geometry }
  if pool_at is some(number) { fail Refusal.no_pool_at(number) }
  if @pools.size > 1 {
    fail Refusal.several_pools(@pools.map((_, finds) => finds.candidate))
  }

  @pools.keys().first() else fail Refusal.no_pool
}

// Fails if the blocks show that the named generation can't have been the last.
fn Generations.vet(self, named: u32) {
  if named < @newest and not (named == @newest - 1 and @may_end_in_cut()) {
    fail Refusal.generation_too_low(@newest)
  }

  // A disk can drop its last writes, so one more commit may have left no trace.
  if named > Int(@newest) + 1 and @labeled == @newest { fail Refusal.generation_too_high(@labeled) }
}

fn Finds.into_survey(take self, blocks: Int, damaged_blocks: Int) -> Survey {
  last_commit = last_commit_of(@newest, @generations.labeled, @named, take @signs)

  // Volumes are never deleted, so any that the last commit lacks is a snapshot that an earlier
  // repair set aside.
  if last_commit is :known {
    @set_aside.add_snapshots(@volumes.split_off(@newest.volume_count))
  }

  Survey {
    commit: @newest,
    last_commit,
    generations: @generations,
    has_superblock: @has_superblock,
    blocks,
    damaged_blocks,
    foreign_blocks: blocks - damaged_blocks - @candidate.blocks,
    evidence: @evidence,
    volumes: take @volumes,
    set_aside: take @set_aside,
  }
}

// The crew's word outranks a label's, since a disk can drop its last writes.
fn last_commit_of(newest: Commit, labeled: u32, named: u32?, take signs: Signs) -> LastCommit {
  match named {
    some(generation) if generation != newest.generation => :gone(generation)
    none if labeled != newest.generation => :unlabeled
    else => if signs.show_two_writes(newest.geometry.volume_size) { :written_twice } else { :known }
  }
}

fn Finds.note(edit self, number: u32, found: Block) {
  proved require block.is_valid(found) and found.commit.geometry == @newest.geometry
  claim @evidence == old @evidence + [(number, found)]
  claim @newest.geometry == old @newest.geometry
    and @named == old @named
    and @generations.newest >= 1
  claim if every remains in old @volumes { remains.lies_before(number) } {
    every remains in @volumes { remains.lies_before(number + 1) }
  }

  generation = found.commit.generation
  @evidence = proof_only(@evidence + [(number, found)])
  @candidate.blocks += 1
  @generations.note(found)
  if @named is some(named) and generation > named { return @set_aside.note(number, found) }

  if generation > @newest.generation { @newest = found.commit }
  @signs.note(number, found)
  if found.body is :superblock(_) { @has_superblock = true }
  @volumes.grow_to(found.commit.volume_count, Remains {})
  match found.body {
    :superblock(superblock) => note_roots(edit @volumes, superblock.roots)
    :label | :counts(_, _) => {}  // References are counted afresh.
    :branch(place, _) | :leaf(place, _) =>
      @volumes[place.volume].note_node(number, generation, place)
  }
}

fn Generations.note(edit self, found: Block) {
  generation = found.commit.generation
  @oldest = min(@oldest, generation)
  @newest = max(@newest, generation)
  if found.body is :superblock(_) | :label { @labeled = max(@labeled, generation) }
}

fn SetAside.note(edit self, number: u32, found: Block) {
  @blocks += 1
  if found.body is :leaf(place, _) {
    @leaves.push(Sighting(number, found.commit.generation, place))
  }
}

fn SetAside.add_snapshots(edit self, snapshots: [Remains]) {
  for remains in snapshots { @leaves.extend(remains.levels[0]) }
}

fn note_roots(edit volumes: List<Remains>, roots: [Pointer]) {
  require roots.size <= volumes.size
  claim volumes.size == old volumes.size
  claim every i, remains in volumes { remains.levels == (old volumes)[i].levels }
  claim every truth: Truth {
    if all_fit(old volumes, truth)
        and every i, root in roots { root.generation == truth.volumes[i].last_change } {
      all_fit(volumes, truth)
    }
  }

  for volume, root in roots { volumes[volume].note_change(root.generation, none) }
}

fn Remains.note_node(edit self, number: u32, generation: u32, place: Place) {
  claim if (old self).lies_before(number) { @lies_before(number + 1) }
  claim every named: u32 {
    if (old self).has_none_after(named) and generation <= named { @has_none_after(named) }
  }

  claim every volume: TrueVolume {
    node = Pointer { block: number, generation }
    if (old self).fits(volume)
        and volume.allows_node(node, place)
        and (place.level > 0 or volume.allows_leaf(node, place.low, place.high)) {
      @fits(volume)
    }
  }

  @note_change(generation, place.tally)
  @levels.grow_to(Int(place.level) + 1, [])
  @levels[place.level].push(Sighting(number, generation, place))
}

fn Remains.note_change(edit self, generation: u32, tally: u64?) {
  if generation > @generation or (generation == @generation and @tally is none) {
    @generation = generation
    @tally = tally
  }
}

// Whether it's certain that no commit changed this volume after the last one that left a trace in
// it. A trace can only make a volume seem older than it is, so if the volumes' generations add up
// to the pool's clock, each of them is exact.
pub fn Survey.is_up_to_date(self, volume: Size) -> Bool {
  claim every truth: Truth {
    if result and @fits(truth) {
      @volumes[volume].generation == truth.volumes[volume].last_change
    }
  }

  // It has no doubt if the last commit is known, and so is each volume's last change.
  claim every truth: Truth {
    if @knows_last_commit()
        and @fits(truth)
        and every i, remains in @volumes { remains.generation == truth.volumes[i].last_change } {
      result
    }
  }

  @knows_last_commit()
    and (@volumes[volume].generation == @commit.generation
      or @volumes.sum(remains => Int(remains.generation)) == i128(@commit.clock))
}
