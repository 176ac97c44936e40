import random
import system { FakeDisk }
import ./block { Block, Body, Child, Commit, Place, Pointer, Superblock }
import ./fixtures { commit_at, lay_out }
import ./model
import ./readback { no_certainty, verdict_lines, verdicts }
import ./survey { Hints }

with Fs, Disk, FileInfo, FileControl = FakeDisk.new()

// Makes up a block of a pool with two volumes. It's seldom odd in any way, so that each sign of a
// second write often comes alone.
fn make_up_block(number: u32, edit rng: random.Rng) -> Block {
  generation = u32(
    if rng.chance(0.85) {
      3
    } else {
      rng.between(2, if number < 2 { 3 } else { 4 })
    }
  )
  commit = Commit {
    ..commit_at(generation),
    volume_count: if rng.chance(0.04) { 3 } else { 2 },
    clock: if rng.chance(0.04) { 5 } else { 6 },
  }

  (low, high) = [(u32(0), u32(30)), (0, 30), (0, 10), (10, 30), (9, 11)][rng.below(5)]
  tally: u64 = if rng.chance(0.1) { 80 } else { 90 }
  place = Place { volume: u16(rng.below(4) / 3), level: u8(rng.below(3)), low, high, tally }
  var children: List<Child> = [Child { pointer: Pointer { block: number + 1, generation }, low }]
  if rng.chance(0.3) { children.push(Child { ..children[0], low: low + 1 }) }
  roots = List.filled_by(commit.volume_count, volume => Pointer {
    block: u32(5 + volume),
    generation: if rng.chance(0.1) { 1 } else { generation },
  })

  body: Body = match number {
    0 => :superblock(Superblock { roots, counts_from: 2, counts_to: 3 })
    1 => :label
    2 => :counts(0, [])
    else => if place.level == 0 { :leaf(place, []) } else { :branch(place, children) }
  }

  Block { commit, body }
}

test "nothing is certain if the last commit was written twice, and just then the summary says so" {
  set_time_limit(120s)
  var rng = random.new(1), once = 0, twice = 0
  for _ in 0..1000 {
    var blocks = List<(u32, Block)>()
    for number in [u32(0), 1, 2, 5, 6, 7] {
      if number == 6 or rng.chance(0.7) { blocks.push((number, make_up_block(number, edit rng))) }
    }

    _ = lay_out(blocks)
    generations = blocks.map(each => each.1.commit.generation)
    if not generations.has(3) { continue }
    named: u32? = if rng.chance(0.5) { none } else { u32(3 + rng.below(4) / 3) }
    last = named else generations.max() else panic("there's a block")
    is_last = blocks.any(each => each.1.commit.generation == last and (each.0 < 2 or named == last))
    is_twice = is_last and model.is_written_twice(Map.of_pairs(blocks), last)
    is_once = is_last and not is_twice
    once += Int(is_once)
    twice += Int(is_twice)

    outcome = repair.repair("pool", "out", Hints { generation: named }, may_replace: true)
    lines = verdict_lines(outcome).filter(line => not line.starts_with("Set aside"))
    expect (lines == ["Generation {last} was written twice.", no_certainty]) == is_twice
    expect (lines == ["The pool's last commit was generation {last}."]) == is_once

    found = verdicts("out", knows_last_commit: is_once)
    if is_twice {
      expect found.all(volume => volume.all(verdict => verdict.status is :doubtful | :lost))

      // Either write may have been the one that finished, so neither's snapshot is left out.
      for (_, each) in blocks {
        expect each.commit.generation != last or each.commit.volume_count <= found.size
      }
    }
  }

  expect once >= 100 and twice >= 100
}
