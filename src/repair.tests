// Drills: these simulate a pool, damage it and repair it, and then judge every address against
// what the pool really held and against the plain model in model.tests.

import crc
import file_details
import random
import system { FakeDisk }
import ./block { Block, Geometry, Mapping, Place, Pointer, Span, Status, block_size }
import ./damage { Damage }
import ./fixtures { label, lay_out, leaf, mapped }
import ./image { Image }
import ./inspect { Fault }
import ./model { Verdict, Wreck }
import ./readback { inherited, verdicts }
import ./resolve
import ./simulation { Workload }
import ./summary

with Fs, Disk, FileInfo, FileControl = FakeDisk.new()

data Drill {
  seed: Int,
  generations: Generations,
  fanout: SmallFanout,
  loss: Loss,
  spares_roots: Bool,
  spares_superblock: Bool,
  accident: Accident,
  advice: Advice,
}

// A long history that has lost its superblock, its roots and many other blocks.
const usual = Drill {
  seed: 1,
  generations: 14,
  fanout: 12,
  loss: :heavy,
  spares_roots: false,
  spares_superblock: false,
  accident: :nothing,
  advice: :nothing,
}

// The same pool, with nothing damaged.
fn Drill.unharmed(self) -> Drill {
  Drill { ..self, loss: :nothing, spares_roots: true, spares_superblock: true, accident: :nothing }
}

// How much a commit had written when the power failed. The disk may have taken it in any order.
table Cut | percent: Int {
  early   | 10
  midway  | 50
  late    | 100
}

// What happens to the pool, on top of the blocks that it loses here and there.
type Accident = nothing | cut_short | run_of_blocks | last_commit | last_nodes | labels

// What the crew passes as --generation.
type Advice = nothing | last_commit | too_high

type Generations = u32 where 1 <= it <= 14
type SmallFanout = Int where 2 <= it <= 12

table Loss | percent: Int {
  nothing  | 0
  light    | 4
  heavy    | 20
  ruinous  | 70
}

// A repair settles a small pool's chunks in one window, and a wide pool's in four.
table Scale | volume_size: u32 | chunks: u32 | requests: u32 {
  small     | 40               | 200         | 3
  wide      | 1200             | 2000        | 40
}

fn destroy(number: Int) { Fs.files["pool"][number * block_size + 70] ^= 1 }

// If there's a cut, the workload has one more commit for it to stop.
fn workload_of(drill: Drill, scale: Scale, cut: Cut?) -> Workload {
  Workload {
    seed: drill.seed,
    volumes: 2,
    snapshots: 2,
    size: scale.volume_size,
    chunks: scale.chunks,
    generations: if cut is none { drill.generations } else { drill.generations + 1 },
    requests: scale.requests,
    fanout: drill.fanout,
  }
}

// Saves a simulated pool as its last finished commit left it, and returns each volume's true map.
fn simulate_pool(drill: Drill, scale: Scale = :small, cut: Cut? = none) -> List<List<Mapping?>> {
  var pool = simulation.Pool(workload_of(drill, scale, cut))
  image.save("pool", (edit draft) => pool.run_until(drill.generations, edit draft))
  pool.trees.map(tree => {
    var truth = List<Mapping?>.filled(scale.volume_size, none)
    tree.each_span(span => { truth[span.start] = span.mapping })
    truth
  })
}

// Reads every block of a pool that has no damage yet.
fn whole_blocks(path: Path = "pool") -> List<Block> {
  var blocks = List<Block>()
  image.open(path).each_block((number, bytes) => {
    blocks.push(block.decode(number, bytes) else panic("block {number} is damaged"))
  })

  blocks
}

// Damages the pool, with every kind of mishap that the damage command has. Returns the blocks that
// it spared, so that what survives doesn't depend on the decoder's word.
fn inflict(drill: Drill, blocks: [Block]) -> Map<u32, Block> {
  var rng = random.new(drill.seed + i128(1))
  roots = roots_of(image.open("pool"))
  from = rng.below(blocks.size)
  to = rng.between(from + 1, blocks.size)

  var spared = Map<u32, Block>(), targets = List<u32>()
  for number, each in blocks {
    is_last = each.commit.generation == drill.generations
    is_struck = match drill.accident {
      :nothing => false
      :cut_short => number >= from
      :run_of_blocks => from <= number < to
      :last_commit => is_last
      :last_nodes => is_last and each.body is :leaf(_, _) | :branch(_, _)
      :labels => each.body is :label
    }

    is_spared = if number == 0 {
      drill.spares_superblock
    } else {
      (drill.spares_roots or roots.all(root => root.block != number))
        and rng.below(100) >= drill.loss.percent
    }

    if is_spared and not is_struck { spared[u32(number)] = each } else { targets.push(u32(number)) }
  }

  var bytes = List<u8>()
  order = Damage { seed: drill.seed, keep_superblock: true, block: targets }
  _ = damage.damage(image.open("pool"), order, piece => bytes.extend(piece))
  if drill.accident is :cut_short { bytes.truncate(from * block_size + rng.below(block_size)) }
  Fs.files["pool"] = bytes
  spared
}

// Writes some of the next commit's nodes and counts into the pool, and returns them.
fn begin_next_commit(
  drill: Drill,
  scale: Scale,
  cut: Cut,
  edit survivors: Map<u32, Block>,
) -> List<Block> {
  var pool = simulation.Pool(workload_of(drill, scale, cut))
  image.save("finished", (edit draft) => pool.run(edit draft))

  var rng = random.new(drill.seed + i128(2)), written = List<Block>()
  for number, each in whole_blocks("finished") {
    if each.commit.generation <= drill.generations or each.body is :label | :superblock(_) {
      continue
    }

    if rng.below(100) >= cut.percent { continue }
    at = number * block_size
    Fs.files["pool"].grow_to(at + block_size, 0xff)
    Fs.files["pool"][at..at + block_size].copy_from(
      block.encode(u32(number), each.commit, each.body)
    )
    _ = survivors.swap_remove(u32(number))
    written.push(each)
  }

  written
}

// Lists the leaves that can still be reached from this pointer.
fn reachable(file: Image, pointer: Pointer, edit found: List<Place>) {
  match file.read(pointer.block)?.body {
    some(:leaf(place, _)) => found.push(place)
    some(:branch(_, children)) => for child in children {
      reachable(file, child.pointer, edit found)
    }
    else => {}
  }
}

fn roots_of(file: Image) -> List<Pointer> {
  some(:superblock(superblock)) = file.read(0)?.body else panic("the superblock is gone")
  superblock.roots
}

// Runs a drill, and returns the verdict on each address of each volume.
fn run_drill(drill: Drill, scale: Scale = :small, cut: Cut? = none) -> List<List<Verdict>> {
  Fs.files.clear()
  truth = simulate_pool(drill, scale, cut)
  roots = roots_of(image.open("pool"))
  blocks = whole_blocks()
  var survivors = inflict(drill, blocks), unfinished = List<Block>()
  if cut is some(when) {
    unfinished = begin_next_commit(drill, scale, when, edit survivors)
  }

  generation: u32? = match drill.advice {
    :nothing => none
    :last_commit => drill.generations
    :too_high => drill.generations + 1
  }

  original = copy Fs.files["pool"]
  outcome = repair("pool", "out", Hints { generation }) catch survey.Refusal(refusal) {
    expect survivors.is_empty()
    expect refusal
      == if unfinished.is_empty() { :no_pool } else { :generation_too_low(drill.generations + 1) }
    return []
  }

  expect Fs.files["pool"] == original
  expect outcome.survey.blocks - outcome.survey.damaged_blocks == survivors.size + unfinished.size
  expect outcome.survey.foreign_blocks == 0
  wreck = Wreck { before: blocks, survivors, generation, unfinished }
  knows_last_commit = wreck.knows_last_commit()
  expect outcome.survey.knows_last_commit() == knows_last_commit
  expect summary.text(outcome).contains("no range is certain") == not knows_last_commit
  found = verdicts("out", knows_last_commit)

  // No volume is left out of the reports unless they say that one may be.
  expect found.size == truth.size or io.read_text("out/losses.txt").contains("may be missing")

  expected = wreck.verdicts()
  expect found.size == expected.size
  chunks = expected.flat_map(volume => volume.filter_map(verdict => verdict.mapping?.chunk))
  expect outcome.saved.used_chunks == Set.of(chunks).size
  for volume, volume_verdicts in found {
    for address, verdict in volume_verdicts {
      // Whatever is reported as certain is true.
      if verdict.status is :recovered | :empty { expect verdict.mapping == truth[volume][address] }
      if verdict.status is :recovered { expect verdict.mapping is not none }

      // Nothing is invented, nothing that survives is thrown away, and no doubt is needless.
      expect verdict == expected[volume][address]
    }

    expect outcome.saved.volumes[volume].lost == volume_verdicts.count(each => each.status is :lost)
    expect outcome.saved.volumes[volume].doubtful
      == volume_verdicts.count(each => each.status is :doubtful)
  }

  // Whatever the model says, if every root is left, all that they still lead to has to be certain.
  file = image.open("pool")
  if knows_last_commit and roots.all(root => file.read(root.block) is not none) {
    var intact = List<Place>()
    for root in roots { reachable(file, root, edit intact) }
    for place in intact {
      expect found[place.volume][place.low..place.high].all(
        each => each.status is :recovered | :empty
      )
    }
  }

  found
}

test "a repair is right, restores all that survives, and has no needless doubt" (drill: Drill) {
  _ = run_drill(drill)
}

test "wherever a commit was cut short, naming the one before is as right as any repair" (
  drill: Drill,
  cut: Cut,
) {
  _ = run_drill(Drill { ..drill, advice: :last_commit }, cut: cut)
}

test "a cut alone makes nothing doubtful or lost" (drill: Drill, cut: Cut) {
  only_cut = Drill {
    ..drill.unharmed(),
    spares_superblock: drill.spares_superblock,
    advice: :last_commit,
  }

  found = run_drill(only_cut, cut: cut)
  expect found.size >= 2
  expect found.all(volume => volume.all(verdict => verdict.status is :recovered | :empty))
}

test "a long history that ends in a cut meets each accident" {
  set_time_limit(120s)
  accident = each(Accident.all)
  cut = each(Cut.all)
  drill = Drill {
    ..usual,
    seed: 3 * Int(accident) + Int(cut),
    fanout: 5,
    spares_superblock: cut is :midway,
    accident,
    advice: :last_commit,
  }

  _ = run_drill(drill, cut: cut)
}

// Generated drills lean toward small pools, so these make sure of long histories.
test "long histories come to every status" {
  set_time_limit(120s)
  var seen = Set<Status>()
  for seed in 0..24 {
    loss = Loss.all[1 + seed % 3]
    found =
      run_drill(Drill { ..usual, seed, fanout: 3 + seed % 5, loss, spares_roots: seed % 2 == 0 })

    for volume in found { seen.extend(volume.map(verdict => verdict.status)) }
  }

  expect seen.size == 4
}

// This is the usual case. Which leaves are certain then depends on both the tally and the pointers.
test "with the roots and a few leaves gone, only what has to be doubtful is" {
  set_time_limit(120s)
  var causes = Set<Text>(), partly_certain = 0
  for seed in 0..48 {
    found = run_drill(Drill {
      ..usual,
      seed,
      fanout: 3 + seed % 4,
      loss: if seed < 24 { :light } else { :heavy },
    })

    for volume in found {
      kinds = Set.of(volume.map(verdict => Text(verdict.cause.cut(':').0)))
      if kinds.has("-") and kinds.has("unconfirmed") { partly_certain += 1 }
      causes.add_all(kinds)
    }
  }

  expect causes == Set.of(["-", "superseded", "unconfirmed", "no-node", "rival-claim"])
  expect partly_certain >= 5
}

test "a long history meets each accident, with and without the superblock and --generation" {
  set_time_limit(120s)
  accident = each(Accident.all)
  advice = each(Advice.all)
  spares_superblock = each(false, true)
  _ = run_drill(Drill {
    ..usual,
    seed: 6 * Int(accident) + 2 * Int(advice) + Int(spares_superblock),
    fanout: 5,
    loss: :light,
    spares_superblock,
    accident,
    advice,
  })
}

test "a pool of several windows agrees with the model, in its doubts and its lost rival claims" {
  set_time_limit(120s)
  seed = each(0..6)
  drill = Drill { ..usual, seed, accident: if seed < 4 { :nothing } else { :last_nodes } }

  found = run_drill(drill, :wide).flat_map(volume => volume)
  doubted = found.filter(verdict => verdict.status is :doubtful)
  chunks = doubted.filter_map(verdict => verdict.mapping?.chunk)
  expect Set.of(chunks.map(chunk => chunk >> spill.window_bits(Scale.wide.chunks))).size >= 3
  expect found.any(verdict => verdict.cause == "rival-claim")
}

test "after its scan, a repair reads the branches once and the leaves twice, or less" {
  set_time_limit(120s)
  drill = Drill { ..usual, loss: each(Loss.all) }

  _ = simulate_pool(drill, :wide)
  survivors = inflict(drill, whole_blocks())
  earlier = Disk.read_at_yielding.calls.size
  _ = repair("pool", "out", Hints {})

  // The scan and the scratch file are read in larger pieces.
  reads = Disk.read_at_yielding.calls[earlier..].filter(call => call.result == :ok(block_size))
  bodies = reads.map(call => survivors[u32(call.args.at / block_size)].body)
  branches = survivors.count((_, each) => each.body is :branch(_, _))
  leaves = survivors.count((_, each) => each.body is :leaf(_, _))
  expect 0 < bodies.count(body => body is :branch(_, _)) <= branches
  expect leaves < bodies.count(body => body is :leaf(_, _)) <= 2 * leaves
}

test "every block of a simulated pool keeps the rules that the proofs assume" (drill: Drill) {
  _ = simulate_pool(drill)
  wreck = Wreck { before: whole_blocks(), survivors: Map(), generation: none }
  truth = wreck.truth()
  claim truth.is_coherent()
  claim every number, found in wreck.before { truth.allows(u32(number), found) }
}

test "losing the superblock and every branch loses nothing" (drill: Drill) {
  truth = simulate_pool(drill)
  file = image.open("pool")
  for number in 0..Fs.files["pool"].size / block_size {
    if file.read(u32(number))?.body is not some(:leaf(_, _) | :label) { destroy(number) }
  }

  _ = repair("pool", "out", Hints {})
  found = verdicts("out")
  expect found.map(volume => volume.map(verdict => verdict.mapping)) == truth
  expect found.all(volume => volume.all(verdict => verdict.status is :recovered | :empty))
}

test "a second repair doesn't forget what the first one doubted or lost" (drill: Drill) {
  first = run_drill(drill)
  if first.is_empty() { return }
  Fs.files["pool"] = Fs.files["out/metadata"]
  destroy(0)
  _ = repair("pool", "again", Hints {})
  expect verdicts("again") == inherited(first)
}

// The number of blocks in a result, up to its last node.
fn unpadded_length(path: Path) -> Int {
  roots_of(image.open(path)).map(root => Int(root.block) + 1).max() else panic("it has a volume")
}

// Its padding is left off, as by an earlier version, so that some old blocks remain.
test "new metadata outranks every old block, even of a commit that was cut short" (
  drill: Drill,
  cut: Cut,
) {
  first = run_drill(Drill { ..drill, advice: :last_commit }, cut: cut)
  if first.is_empty() { return }
  copy_over_pool(io.read("out/metadata")[..unpadded_length("out/metadata") * block_size])
  _ = repair("pool", "again", Hints {})
  expect verdicts("again") == inherited(first)
}

// Does what `dd conv=notrunc` does.
fn copy_over_pool(metadata: [u8]) { io.open_to_write("pool").write_at(0, metadata) }

test "a resolved pool that's copied over an unfinished commit has none of its mappings" {
  drill = Drill { ..usual, generations: 7, fanout: 5 }.unharmed()

  _ = simulate_pool(drill, cut: :late)
  var survivors = Map<u32, Block>()
  expect not begin_next_commit(drill, :small, :late, edit survivors).is_empty()
  io.save("decisions", "")
  expect resolve.resolve("pool", "decisions", "out").saved.commit.generation == 8
  copy_over_pool(io.read("out/metadata"))

  // Each volume's root is its only node.
  for root in roots_of(image.open("pool")) { destroy(root.block) }
  _ = repair("pool", "again", Hints {})
  expect verdicts("again").all(volume => volume.all(verdict => verdict.cause == "no-node"))
}

// Copies the result in `folder` over the pool. A repair has to give it back, and after any damage
// can only be certain of what it held.
fn expect_to_take_over(folder: Path, held: [List<Verdict>], edit rng: random.Rng) {
  copy_over_pool(io.read("{folder}/metadata"))
  expect repair("pool", "again", Hints {}, may_replace: true).survey.damaged_blocks == 0
  expect verdicts("again") == inherited(held)

  // The worst damage is to the result's trees and their labels, and spares what lies beyond.
  var bytes = io.read("pool")
  share = [0.3, 1.0][rng.below(2)]
  for number in 0..unpadded_length("pool") {
    if rng.chance(share) { bytes[number * block_size] ^= 1 }
  }

  io.save("worse", bytes)
  outcome = repair("worse", "last", Hints {}, may_replace: true) catch survey.Refusal.no_pool {
    return
  }

  for volume, found in verdicts("last", outcome.survey.knows_last_commit()) {
    for address, verdict in found {
      if verdict.status is :recovered | :empty {
        expect verdict == Verdict { ..held[volume][address], cause: "-" }
      }
    }
  }
}

// What the crew copies over a pool: its repair, that with everything accepted or dropped, or what
// `resolve` makes of the pool itself.
type Attempt = repaired | accept | drop | unrepaired

fn run_attempts(drill: Drill, scale: Scale, cut: Cut?, attempts: [Attempt]) {
  var rng = random.new(drill.seed)
  first = run_drill(Drill { ..drill, advice: :last_commit }, scale, cut)
  if first.is_empty() { return }
  for attempt in attempts {
    if attempt is :repaired {
      expect_to_take_over("out", first, edit rng)
      continue
    }

    action = if attempt is :drop { "drop" } else { "accept" }
    lines = List.filled_by(first.size, volume => "{volume} 0 {scale.volume_size - 1} {action}\n")
    io.save("decisions", lines.join(""))
    source: Path = if attempt is :unrepaired { "pool" } else { "out/metadata" }
    _ = resolve.resolve(source, "decisions", "try", may_replace: true) catch Fault(_) {
      expect attempt is :unrepaired
      continue
    }

    expect_to_take_over("try", verdicts("try"), edit rng)
  }
}

test "whatever a pool held, each result that's copied over it is all that a repair believes" (
  drill: Drill,
  is_harmed: Bool,
  cut: Cut?,
  attempts: [Attempt; 2],
) {
  set_time_limit(120s)
  run_attempts(if is_harmed { drill } else { drill.unharmed() }, :small, cut, attempts)
}

// Only in a wide pool do two tries differ in their number of nodes.
test "whatever an earlier try held, the last one is all that a repair believes" {
  set_time_limit(120s)
  drill = Drill { ..usual, seed: each(0..4), generations: 8, advice: :last_commit }

  run_attempts(drill, :wide, none, [:accept, :drop, :repaired])
}

// A block with a good checksum may still be nonsense, if a bug wrote it.
test "forged blocks can't make a repair crash, or save an inconsistent pool" (drill: Drill) {
  _ = simulate_pool(drill)
  var rng = random.new(drill.seed)
  for _ in 0..30 {
    at = rng.below(Fs.files["pool"].size / block_size) * block_size
    field = [13, 14, 32, 36, 38, 40, 48, 56, 60, 64, 68, 72, 76, 80, 84, 88][rng.below(16)]
    var bytes = copy Fs.files["pool"][at..at + block_size]
    bytes[field] = u8(rng.below(if rng.chance(0.5) { 4 } else { Scale.small.volume_size }))
    bytes.store_le32(0, crc.crc32c(0, bytes[4..]))
    Fs.files["pool"][at..at + block_size].copy_from(bytes)
  }

  outcome = repair("pool", "out", Hints {})
  _ = verdicts("out", outcome.survey.knows_last_commit())
}

// A leaf of a pool whose volume is always cut at the addresses 10 and 20.
data LeafCopy { generation: u32, low: u32, spans: List<Span> }

// The leaves of a pool that hands out its few chunks at random, whether they're free or not.
// They're in order of generation.
fn careless_history(seed: Int, last: u32) -> List<LeafCopy> {
  var rng = random.new(seed), leaves = List<LeafCopy>()
  for generation in u32(1)..=last {
    for low in [u32(0), 10, 20] {
      if not (generation == last and low == 0) and rng.chance(0.5) { continue }
      spans = List.filled_by(rng.below(3), i => {
        mapped(low + u32(i), u32(rng.below(4)), u32(rng.between(1, generation)))
      })

      leaves.push(LeafCopy { generation, low, spans })
    }
  }

  leaves
}

test "a mapping keeps its chunk exactly if nobody else is seen to have had it since its birth" (
  seed: Int,
  has_label: Bool,
) {
  last = u32(5)
  leaves = careless_history(seed, last)
  newest = Map.of(leaves, each => (each.low, each.generation))
  tally = u64(newest.values().sum(generation => 10 * Int(generation)))
  var blocks: List<(u32, Block)> = if has_label { [(1, label(last))] } else { [] }
  for i, each in leaves {
    blocks.push((u32(20 + i), leaf(each.generation, each.low, each.low + 10, each.spans, tally)))
  }

  _ = lay_out(blocks)
  _ = repair("pool", "out", Hints {})
  found = verdicts("out", has_label)[0]

  // Who had each chunk in each generation. A label shows that the newest leaves lasted to the end.
  var holders = List<(u32, Span)>()
  for each in leaves {
    end = if has_label and newest[each.low] == each.generation { last } else { each.generation }
    for span in each.spans {
      for generation in mapping_of(span).born..=end { holders.push((generation, span)) }
    }
  }

  for each in leaves.filter(each => newest[each.low] == each.generation) {
    for span in each.spans {
      mapping = mapping_of(span)
      has_rival = holders.any(((generation, other)) => {
        generation >= mapping.born and mapping_of(other).chunk == mapping.chunk and other != span
      })

      expect (found[span.start].cause == "rival-claim") == has_rival
      expect found[span.start].mapping == if has_rival { none } else { span.mapping }
    }
  }
}

fn mapping_of(span: Span) -> Mapping { span.mapping else panic("the span has no mapping") }

test "a report is never saved through a link" {
  name = each("losses.txt", "ranges.txt")
  other: Path = if name == "losses.txt" { "ranges.txt" } else { "losses.txt" }
  targets: List<Path> = ["kept", "metadata", other]
  _ = lay_out([(1, label(1)), (2, leaf(1, 0, 10))])
  io.make_folders("out")
  io.save("out/kept", "another pool's metadata")
  file_details.make_symlink(targets[each(0..3)], "out/{name}")

  expect repair("pool", "out", Hints {}) fails io.Error { reason: :link, .. }
  expect io.read_text("out/kept") == "another pool's metadata" and not io.exists("out/metadata")
}
