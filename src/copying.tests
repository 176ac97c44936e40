// Copying a result over its pool, after which a repair has to believe the result alone.

import io
import random
import server/scenarios { read_file, run_command, write_file }
import ./block { Block, block_size }
import ./commands { contents_of, succeed, with_cut_pool }
import ./drills {
  Cut, Drill, Scale, begin_next_commit, destroy, roots_of, run_drill, simulate_pool, usual,
}
import ./image
import ./inspect { Fault }
import ./main { with_tool }
import ./model { Verdict }
import ./readback { inherited, verdicts }
import ./repair
import ./resolve
import ./survey { Hints, Refusal }

// Does what `dd conv=notrunc` does.
fn copy_over(source: Str, target: Str) {
  (top, under) = (contents_of(source), contents_of(target))
  write_file(target, concat([top, under[min(top.size, under.size)..]]))
}

test "a second try that's copied over the first leaves no doubt, and nothing that it dropped"
    with scenarios {
  with_tool(() => {
    _ = succeed("generate -o pool --seed 2 --size 4000 --chunks 10000 --generations 8")
    _ = succeed("damage pool -o bad --roots --percent 20 --seed 2")
    expect run_command("repair bad -o fixed").exit_code == 1
    for action in ["accept", "drop"] {
      write_file("d.txt", List.filled_by(4, volume => "{volume} 0 3999 {action}\n").join(""))
      expect run_command("resolve fixed/metadata d.txt -o try --replace").stderr == ""
      copy_over("try/metadata", "bad")
    }

    expect succeed("repair bad -o again").contains(": 0 damaged.")
    expect succeed("show again/metadata") == succeed("show try/metadata")
  })
}

test "new metadata that's copied over the old outranks an unfinished snapshot" with scenarios {
  with_cut_pool(() => {
    _ = succeed("repair cut -o fixed --generation 5")
    cut = contents_of("cut")
    fixed = contents_of("fixed/metadata")
    copied = each(fixed.size, 6 * 4096)  // With its padding, and without.
    write_file("device", concat([fixed[..copied], cut[copied..]]))
    ran = run_command("repair device -o again")
    expect read_file("again/ranges.txt") == read_file("fixed/ranges.txt")
    expect ran.exit_code == 0
  })
}

// Does what `dd conv=notrunc` does.
fn copy_over_pool(metadata: [u8]) { io.open_to_write("pool").write_at(0, metadata) }

// The number of blocks in a result, up to its last node.
fn unpadded_length(path: Path) -> Int {
  roots_of(image.open(path)).map(root => Int(root.block) + 1).max() else panic("it has a volume")
}

// Its padding is left off, as by an earlier version, so that some old blocks remain.
test "new metadata outranks every old block, even of a commit that was cut short" (
  drill: Drill,
  cut: Cut,
) with drills {
  first = run_drill(Drill { ..drill, advice: :last_commit }, cut: cut)
  if first.is_empty() { return }
  copy_over_pool(io.read("out/metadata")[..unpadded_length("out/metadata") * block_size])
  _ = repair.repair("pool", "again", Hints {})
  expect verdicts("again") == inherited(first)
}

test "a resolved pool that's copied over an unfinished commit has none of its mappings"
    with drills {
  drill = Drill { ..usual, generations: 7, fanout: 5 }.unharmed()
  _ = simulate_pool(drill, cut: :late)
  var survivors = Map<u32, Block>()
  expect not begin_next_commit(drill, :small, :late, edit survivors).is_empty()
  io.save("decisions", "")
  expect resolve.resolve("pool", "decisions", "out").saved.commit.generation == 8
  copy_over_pool(io.read("out/metadata"))

  // Each volume's root is its only node.
  for root in roots_of(image.open("pool")) { destroy(root.block) }
  _ = repair.repair("pool", "again", Hints {})
  expect verdicts("again").all(volume => volume.all(verdict => verdict.cause == "no-node"))
}

// Copies the result in `folder` over the pool. A repair has to give it back, and after any damage
// can only be certain of what it held.
fn expect_to_take_over(folder: Path, held: [List<Verdict>], edit rng: random.Rng) {
  copy_over_pool(io.read("{folder}/metadata"))
  expect repair.repair("pool", "again", Hints {}, may_replace: true).survey.damaged_blocks == 0
  expect verdicts("again") == inherited(held)

  // The worst damage is to the result's trees and their labels, and spares what lies beyond.
  var bytes = io.read("pool")
  share = [0.3, 1.0][rng.below(2)]
  for number in 0..unpadded_length("pool") {
    if rng.chance(share) { bytes[number * block_size] ^= 1 }
  }

  io.save("worse", bytes)
  outcome = repair.repair("worse", "last", Hints {}, may_replace: true) catch Refusal.no_pool {
    return
  }

  for volume, found in verdicts("last", outcome.survey.knows_last_commit()) {
    for address, verdict in found {
      if verdict.status is :recovered | :empty {
        expect verdict == Verdict { ..held[volume][address], cause: "-" }
      }
    }
  }
}

// What the crew copies over a pool: its repair, that with everything accepted or dropped, or what
// `resolve` makes of the pool itself.
type Attempt = repaired | accept | drop | unrepaired

fn run_attempts(drill: Drill, scale: Scale, cut: Cut?, attempts: [Attempt]) {
  var rng = random.new(drill.seed)
  first = run_drill(Drill { ..drill, advice: :last_commit }, scale, cut)
  if first.is_empty() { return }
  for attempt in attempts {
    if attempt is :repaired {
      expect_to_take_over("out", first, edit rng)
      continue
    }

    action = if attempt is :drop { "drop" } else { "accept" }
    lines = List.filled_by(first.size, volume => "{volume} 0 {scale.volume_size - 1} {action}\n")
    io.save("decisions", lines.join(""))
    source: Path = if attempt is :unrepaired { "pool" } else { "out/metadata" }
    _ = resolve.resolve(source, "decisions", "try", may_replace: true) catch Fault(_) {
      expect attempt is :unrepaired
      continue
    }

    expect_to_take_over("try", verdicts("try"), edit rng)
  }
}

test "whatever a pool held, each result that's copied over it is all that a repair believes" (
  drill: Drill,
  is_harmed: Bool,
  cut: Cut?,
  attempts: [Attempt; 2],
) with drills {
  set_time_limit(120s)
  run_attempts(if is_harmed { drill } else { drill.unharmed() }, :small, cut, attempts)
}

// Only in a wide pool do two tries differ in their number of nodes.
test "whatever an earlier try held, the last one is all that a repair believes" with drills {
  set_time_limit(120s)
  drill = Drill { ..usual, seed: each(0..4), generations: 8, advice: :last_commit }
  run_attempts(drill, :wide, none, [:accept, :drop, :repaired])
}
