// A drill simulates a pool, damages it and repairs it, and then judges every address against what
// the pool really held and against the plain model in model.tests.

import io
import random
import system { FakeDisk }
import ./block { Block, Mapping, Place, Pointer, block_size }
import ./damage { Damage }
import ./image { Image }
import ./model { Verdict, Wreck }
import ./readback { verdicts }
import ./repair
import ./simulation { Workload }
import ./summary
import ./survey { Hints }

with Fs, Disk, FileInfo, FileControl = FakeDisk.new()

pub data Drill {
  seed: Int,
  generations: Generations,
  fanout: SmallFanout,
  loss: Loss,
  spares_roots: Bool,
  spares_superblock: Bool,
  accident: Accident,
  advice: Advice,
}

// A long history that has lost its superblock, its roots and many other blocks.
pub const usual = Drill {
  seed: 1,
  generations: 14,
  fanout: 12,
  loss: :heavy,
  spares_roots: false,
  spares_superblock: false,
  accident: :nothing,
  advice: :nothing,
}

// The same pool, with nothing damaged.
pub fn Drill.unharmed(self) -> Drill {
  Drill { ..self, loss: :nothing, spares_roots: true, spares_superblock: true, accident: :nothing }
}

// How much a commit had written when the power failed. The disk may have taken it in any order.
pub table Cut | percent: Int {
  early       | 10
  midway      | 50
  late        | 100
}

// What happens to the pool, on top of the blocks that it loses here and there.
pub type Accident = nothing | cut_short | run_of_blocks | last_commit | last_nodes | labels

// What the crew passes as --generation.
pub type Advice = nothing | last_commit | too_high

pub type Generations = u32 where 1 <= it <= 14
pub type SmallFanout = Int where 2 <= it <= 12

pub table Loss | percent: Int {
  nothing      | 0
  light        | 4
  heavy        | 20
  ruinous      | 70
}

// A repair settles a small pool's chunks in one window, and a wide pool's in four.
pub table Scale | volume_size: u32 | chunks: u32 | requests: u32 {
  small         | 40               | 200         | 3
  wide          | 1200             | 2000        | 40
}

pub fn destroy(number: Int) { Fs.files["pool"][number * block_size + 70] ^= 1 }

// If there's a cut, the workload has one more commit for it to stop.
fn workload_of(drill: Drill, scale: Scale, cut: Cut?) -> Workload {
  Workload {
    seed: drill.seed,
    volumes: 2,
    snapshots: 2,
    size: scale.volume_size,
    chunks: scale.chunks,
    generations: if cut is none { drill.generations } else { drill.generations + 1 },
    requests: scale.requests,
    fanout: drill.fanout,
  }
}

// Saves a simulated pool as its last finished commit left it, and returns each volume's true map.
pub fn simulate_pool(
  drill: Drill,
  scale: Scale = :small,
  cut: Cut? = none,
) -> List<List<Mapping?>> {
  var pool = simulation.Pool(workload_of(drill, scale, cut))
  image.save("pool", (edit draft) => pool.run_until(drill.generations, edit draft))
  pool.trees.map(tree => {
    var truth = List<Mapping?>.filled(scale.volume_size, none)
    tree.each_span(span => { truth[span.start] = span.mapping })
    truth
  })
}

// Reads every block of a pool that has no damage yet.
pub fn whole_blocks(path: Path = "pool") -> List<Block> {
  var blocks = List<Block>()
  image.open(path).each_block((number, bytes) => {
    blocks.push(block.decode(number, bytes) else panic("block {number} is damaged"))
  })

  blocks
}

// Damages the pool, with every kind of mishap that the damage command has. Returns the blocks that
// it spared, so that what survives doesn't depend on the decoder's word.
pub fn inflict(drill: Drill, blocks: [Block]) -> Map<u32, Block> {
  var rng = random.new(drill.seed + i128(1))
  roots = roots_of(image.open("pool"))
  from = rng.below(blocks.size)
  to = rng.between(from + 1, blocks.size)

  var spared = Map<u32, Block>(), targets = List<u32>()
  for number, each in blocks {
    is_last = each.commit.generation == drill.generations
    is_struck = match drill.accident {
      :nothing => false
      :cut_short => number >= from
      :run_of_blocks => from <= number < to
      :last_commit => is_last
      :last_nodes => is_last and each.body is :leaf(_, _) | :branch(_, _)
      :labels => each.body is :label
    }

    is_spared = if number == 0 {
      drill.spares_superblock
    } else {
      (drill.spares_roots or roots.all(root => root.block != number))
        and rng.below(100) >= drill.loss.percent
    }

    if is_spared and not is_struck { spared[u32(number)] = each } else { targets.push(u32(number)) }
  }

  var bytes = List<u8>()
  order = Damage { seed: drill.seed, keep_superblock: true, block: targets }
  _ = damage.damage(image.open("pool"), order, piece => bytes.extend(piece))
  if drill.accident is :cut_short { bytes.truncate(from * block_size + rng.below(block_size)) }
  Fs.files["pool"] = bytes
  spared
}

// Writes some of the next commit's nodes and counts into the pool, and returns them.
pub fn begin_next_commit(
  drill: Drill,
  scale: Scale,
  cut: Cut,
  edit survivors: Map<u32, Block>,
) -> List<Block> {
  var pool = simulation.Pool(workload_of(drill, scale, cut))
  image.save("finished", (edit draft) => pool.run(edit draft))

  var rng = random.new(drill.seed + i128(2)), written = List<Block>()
  for number, each in whole_blocks("finished") {
    if each.commit.generation <= drill.generations or each.body is :label | :superblock(_) {
      continue
    }

    if rng.below(100) >= cut.percent { continue }
    at = number * block_size
    Fs.files["pool"].grow_to(at + block_size, 0xff)
    Fs.files["pool"][at..at + block_size].copy_from(
      block.encode(u32(number), each.commit, each.body)
    )
    _ = survivors.swap_remove(u32(number))
    written.push(each)
  }

  written
}

// Lists the leaves that can still be reached from this pointer.
fn reachable(file: Image, pointer: Pointer, edit found: List<Place>) {
  match file.read(pointer.block)?.body {
    some(:leaf(place, _)) => found.push(place)
    some(:branch(_, children)) => for child in children {
      reachable(file, child.pointer, edit found)
    }
    else => {}
  }
}

pub fn roots_of(file: Image) -> List<Pointer> {
  some(:superblock(superblock)) = file.read(0)?.body else panic("the superblock is gone")
  superblock.roots
}

// Runs a drill, and returns the verdict on each address of each volume.
pub fn run_drill(drill: Drill, scale: Scale = :small, cut: Cut? = none) -> List<List<Verdict>> {
  Fs.files.clear()
  truth = simulate_pool(drill, scale, cut)
  roots = roots_of(image.open("pool"))
  blocks = whole_blocks()
  var survivors = inflict(drill, blocks), unfinished = List<Block>()
  if cut is some(when) {
    unfinished = begin_next_commit(drill, scale, when, edit survivors)
  }

  generation: u32? = match drill.advice {
    :nothing => none
    :last_commit => drill.generations
    :too_high => drill.generations + 1
  }

  original = copy Fs.files["pool"]
  outcome = repair.repair("pool", "out", Hints { generation }) catch survey.Refusal(refusal) {
    expect survivors.is_empty()
    expect refusal
      == if unfinished.is_empty() { :no_pool } else { :generation_too_low(drill.generations + 1) }
    return []
  }

  expect Fs.files["pool"] == original
  expect outcome.survey.blocks - outcome.survey.damaged_blocks == survivors.size + unfinished.size
  expect outcome.survey.foreign_blocks == 0
  wreck = Wreck { before: blocks, survivors, generation, unfinished }
  knows_last_commit = wreck.knows_last_commit()
  expect outcome.survey.knows_last_commit() == knows_last_commit
  expect summary.text(outcome).contains("no range is certain") == not knows_last_commit
  found = verdicts("out", knows_last_commit)

  // No volume is left out of the reports unless they say that one may be.
  expect found.size == truth.size or io.read_text("out/losses.txt").contains("may be missing")

  expected = wreck.verdicts()
  expect found.size == expected.size
  chunks = expected.flat_map(volume => volume.filter_map(verdict => verdict.mapping?.chunk))
  expect outcome.saved.used_chunks == Set.of(chunks).size
  for volume, volume_verdicts in found {
    for address, verdict in volume_verdicts {
      // Whatever is reported as certain is true.
      if verdict.status is :recovered | :empty { expect verdict.mapping == truth[volume][address] }
      if verdict.status is :recovered { expect verdict.mapping is not none }

      // Nothing is invented, nothing that survives is thrown away, and no doubt is needless.
      expect verdict == expected[volume][address]
    }

    expect outcome.saved.volumes[volume].lost == volume_verdicts.count(each => each.status is :lost)
    expect outcome.saved.volumes[volume].doubtful
      == volume_verdicts.count(each => each.status is :doubtful)
  }

  // Whatever the model says, if every root is left, all that they still lead to has to be certain.
  file = image.open("pool")
  if knows_last_commit and roots.all(root => file.read(root.block) is not none) {
    var intact = List<Place>()
    for root in roots { reachable(file, root, edit intact) }
    for place in intact {
      expect found[place.volume][place.low..place.high].all(
        each => each.status is :recovered | :empty
      )
    }
  }

  found
}
