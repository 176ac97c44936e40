// Most of these are drills, as drills.tests describes them.

import crc
import random
import system { FakeDisk }
import ./block { Block, Mapping, Span, Status, block_size }
import ./drills {
  Accident, Advice, Drill, Loss, Scale, destroy, inflict, run_drill, simulate_pool, usual,
  whole_blocks,
}
import ./fixtures { label, lay_out, leaf, mapped }
import ./image
import ./model { Wreck }
import ./readback { inherited, verdicts }

with Fs, Disk, FileInfo, FileControl = FakeDisk.new()

test "a repair is right, restores all that survives, and has no needless doubt" (drill: Drill) {
  _ = run_drill(drill)
}

// Generated drills lean toward small pools, so these make sure of long histories.
test "long histories come to every status" {
  set_time_limit(120s)
  var seen = Set<Status>()
  for seed in 0..24 {
    loss = Loss.all[1 + seed % 3]
    found =
      run_drill(Drill { ..usual, seed, fanout: 3 + seed % 5, loss, spares_roots: seed % 2 == 0 })

    for volume in found { seen.extend(volume.map(verdict => verdict.status)) }
  }

  expect seen.size == 4
}

// This is the usual case. Which leaves are certain then depends on both the tally and the pointers.
test "with the roots and a few leaves gone, only what has to be doubtful is" {
  set_time_limit(120s)
  var causes = Set<Text>(), partly_certain = 0
  for seed in 0..48 {
    found = run_drill(Drill {
      ..usual,
      seed,
      fanout: 3 + seed % 4,
      loss: if seed < 24 { :light } else { :heavy },
    })

    for volume in found {
      kinds = Set.of(volume.map(verdict => Text(verdict.cause.cut(':').0)))
      if kinds.has("-") and kinds.has("unconfirmed") { partly_certain += 1 }
      causes.add_all(kinds)
    }
  }

  expect causes == Set.of(["-", "superseded", "unconfirmed", "no-node", "rival-claim"])
  expect partly_certain >= 5
}

test "a long history meets each accident, with and without the superblock and --generation" {
  set_time_limit(120s)
  accident = each(Accident.all)
  advice = each(Advice.all)
  spares_superblock = each(false, true)
  _ = run_drill(Drill {
    ..usual,
    seed: 6 * Int(accident) + 2 * Int(advice) + Int(spares_superblock),
    fanout: 5,
    loss: :light,
    spares_superblock,
    accident,
    advice,
  })
}

test "a pool of several windows agrees with the model, in its doubts and its lost rival claims" {
  set_time_limit(120s)
  seed = each(0..6)
  drill = Drill { ..usual, seed, accident: if seed < 4 { :nothing } else { :last_nodes } }
  found = run_drill(drill, :wide).flat_map(volume => volume)
  doubted = found.filter(verdict => verdict.status is :doubtful)
  chunks = doubted.filter_map(verdict => verdict.mapping?.chunk)
  expect Set.of(chunks.map(chunk => chunk >> spill.window_bits(Scale.wide.chunks))).size >= 3
  expect found.any(verdict => verdict.cause == "rival-claim")
}

test "after its scan, a repair reads the branches once and the leaves twice, or less" {
  set_time_limit(120s)
  drill = Drill { ..usual, loss: each(Loss.all) }

  _ = simulate_pool(drill, :wide)
  survivors = inflict(drill, whole_blocks())
  earlier = Disk.read_at_yielding.calls.size
  _ = repair("pool", "out", Hints {})

  // The scan and the scratch file are read in larger pieces.
  reads = Disk.read_at_yielding.calls[earlier..].filter(call => call.result == :ok(block_size))
  bodies = reads.map(call => survivors[u32(call.args.at / block_size)].body)
  branches = survivors.count((_, each) => each.body is :branch(_, _))
  leaves = survivors.count((_, each) => each.body is :leaf(_, _))
  expect 0 < bodies.count(body => body is :branch(_, _)) <= branches
  expect leaves < bodies.count(body => body is :leaf(_, _)) <= 2 * leaves
}

test "every block of a simulated pool keeps the rules that the proofs assume" (drill: Drill) {
  _ = simulate_pool(drill)
  wreck = Wreck { before: whole_blocks(), survivors: Map(), generation: none }
  truth = wreck.truth()
  claim truth.is_coherent()
  claim every number, found in wreck.before { truth.allows(u32(number), found) }
}

test "losing the superblock and every branch loses nothing" (drill: Drill) {
  truth = simulate_pool(drill)
  file = image.open("pool")
  for number in 0..Fs.files["pool"].size / block_size {
    if file.read(u32(number))?.body is not some(:leaf(_, _) | :label) { destroy(number) }
  }

  _ = repair("pool", "out", Hints {})
  found = verdicts("out")
  expect found.map(volume => volume.map(verdict => verdict.mapping)) == truth
  expect found.all(volume => volume.all(verdict => verdict.status is :recovered | :empty))
}

test "a second repair doesn't forget what the first one doubted or lost" (drill: Drill) {
  first = run_drill(drill)
  if first.is_empty() { return }
  Fs.files["pool"] = Fs.files["out/metadata"]
  destroy(0)
  _ = repair("pool", "again", Hints {})
  expect verdicts("again") == inherited(first)
}

// A block with a good checksum may still be nonsense, if a bug wrote it.
test "forged blocks can't make a repair crash, or save an inconsistent pool" (drill: Drill) {
  _ = simulate_pool(drill)
  var rng = random.new(drill.seed)
  for _ in 0..30 {
    at = rng.below(Fs.files["pool"].size / block_size) * block_size
    field = [13, 14, 32, 36, 38, 40, 48, 56, 60, 64, 68, 72, 76, 80, 84, 88][rng.below(16)]
    var bytes = copy Fs.files["pool"][at..at + block_size]
    bytes[field] = u8(rng.below(if rng.chance(0.5) { 4 } else { Scale.small.volume_size }))
    bytes.store_le32(0, crc.crc32c(0, bytes[4..]))
    Fs.files["pool"][at..at + block_size].copy_from(bytes)
  }

  outcome = repair("pool", "out", Hints {})
  _ = verdicts("out", outcome.survey.knows_last_commit())
}

// A leaf of a pool whose volume is always cut at the addresses 10 and 20.
data LeafCopy { generation: u32, low: u32, spans: List<Span> }

// The leaves of a pool that hands out its few chunks at random, whether they're free or not.
// They're in order of generation.
fn careless_history(seed: Int, last: u32) -> List<LeafCopy> {
  var rng = random.new(seed), leaves = List<LeafCopy>()
  for generation in u32(1)..=last {
    for low in [u32(0), 10, 20] {
      if not (generation == last and low == 0) and rng.chance(0.5) { continue }
      spans = List.filled_by(rng.below(3), i => {
        mapped(low + u32(i), u32(rng.below(4)), u32(rng.between(1, generation)))
      })

      leaves.push(LeafCopy { generation, low, spans })
    }
  }

  leaves
}

test "a mapping keeps its chunk exactly if nobody else is seen to have had it since its birth" (
  seed: Int,
  has_label: Bool,
) {
  last = u32(5)
  leaves = careless_history(seed, last)
  newest = Map.of(leaves, each => (each.low, each.generation))
  tally = u64(newest.values().sum(generation => 10 * Int(generation)))
  var blocks: List<(u32, Block)> = if has_label { [(1, label(last))] } else { [] }
  for i, each in leaves {
    blocks.push((u32(20 + i), leaf(each.generation, each.low, each.low + 10, each.spans, tally)))
  }

  _ = lay_out(blocks)
  _ = repair("pool", "out", Hints {})
  found = verdicts("out", has_label)[0]

  // Who had each chunk in each generation. A label shows that the newest leaves lasted to the end.
  var holders = List<(u32, Span)>()
  for each in leaves {
    end = if has_label and newest[each.low] == each.generation { last } else { each.generation }
    for span in each.spans {
      for generation in mapping_of(span).born..=end { holders.push((generation, span)) }
    }
  }

  for each in leaves.filter(each => newest[each.low] == each.generation) {
    for span in each.spans {
      mapping = mapping_of(span)
      has_rival = holders.any(((generation, other)) => {
        generation >= mapping.born and mapping_of(other).chunk == mapping.chunk and other != span
      })

      expect (found[span.start].cause == "rival-claim") == has_rival
      expect found[span.start].mapping == if has_rival { none } else { span.mapping }
    }
  }
}

fn mapping_of(span: Span) -> Mapping { span.mapping else panic("the span has no mapping") }
