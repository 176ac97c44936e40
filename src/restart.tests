// A last generation that was written twice: its signs, and what a repair then says.

import random
import server/scenarios { CommandResult, read_file, run_command, write_file }
import ./block { Block, Body, Child, Commit, Geometry, Place, Pointer, Superblock }
import ./commands { contents_of, succeed }
import ./drills
import ./fixtures { branch, commit_at, lay_out, leaf, mapped, superblock }
import ./main { with_tool }
import ./model
import ./readback { no_certainty, verdict_lines, verdicts }
import ./repair
import ./survey { Hints }

// The superblock names block 9 as the root.
fn shows_two_writes(nodes: [(u32, Block)]) -> Bool {
  var signs = Signs()
  signs.note(0, superblock(3))
  for (number, node) in nodes { signs.note(number, node) }
  signs.show_two_writes(fixtures.geometry.volume_size)
}

// A branch that spans the volume, and has one child.
fn over(child: u32, level: u8) -> Block {
  var parent = branch(3, [(child, 3, 0)])
  if edit parent.body is :branch(place, _) { place.level = level }
  parent
}

test "a node may span its volume only if it's the root, or only children lead to it from there" {
  whole = (u32(5), leaf(3, 0, 30))
  expect not shows_two_writes([(9, whole.1)])
  expect not shows_two_writes([whole, (9, over(5, 1))])
  expect not shows_two_writes([whole, (6, over(5, 1)), (9, over(6, 2))])

  expect shows_two_writes([whole])
  expect shows_two_writes([whole, (6, over(5, 1))])
  expect shows_two_writes([whole, (9, over(7, 1))])
  expect shows_two_writes([whole, (9, over(5, 2))])
  expect shows_two_writes([whole, (9, branch(3, [(5, 3, 0), (7, 3, 10)]))])
}

test "a root's only child is no sign of a second write" with scenarios {
  with_tool(() => {
    workload = "--seed 17 --volumes 1 --snapshots 0 --size 4 --fanout 2 --generations 6"
    _ = succeed("generate -o pool {workload} --requests 3")

    // The superblock names the root at byte 64. A node has its level at 13, and its items at 14.
    pool = contents_of("pool")
    root = pool[Int(pool[64]) * 4096..]
    expect root[13] == 1 and root[14] == 1 and root.le32(32) == 6
    expect succeed("repair pool -o out").contains("The pool's last commit was generation 6.")
  })
}

test "a pool that wrote its last generation twice has no range that's certain" with scenarios {
  geometry = Geometry { id: 7, chunk_count: 2, volume_size: 2 }
  commit = Commit { geometry, generation: 2, volume_count: 1, clock: 2 }
  place = Place { volume: 0, level: 0, low: 0, high: 2, tally: 4 }
  roots: List<Pointer> = [Pointer { block: 3, generation: 2 }]
  bodies: List<Body> = [
    :superblock(Superblock { roots, counts_from: 0, counts_to: 0 }),
    :label,
    :leaf(place, [mapped(0, 0, 2)]),  // The power failed after this was written.
    :leaf(place, [mapped(1, 0, 2)]),
  ]

  var pool = List<u8>()
  for number, body in bodies { pool.extend(block.encode(u32(number), commit, body)) }
  advice = each("", "--generation 2")
  with_tool(() => {
    write_file("pool", pool)
    _ = succeed("damage pool -o bad --roots --keep-superblock")
    stdout = """
      Scanned 4 blocks: 1 damaged. The superblock survives.
      Generation 2 was written twice.
      So no range is certain, and a later snapshot would be missing altogether.

      volume  recovered  empty  doubtful  lost
           0          0      0         2     0

      The new metadata is generation 3, and uses 1 of 2 chunks.
      Addresses that remain uncertain: 2 doubtful and 0 lost. See losses.txt.

      """
    expect run_command("repair bad -o out {advice}") == CommandResult { exit_code: 1, stdout }
    for name in ["losses.txt", "ranges.txt"] {
      expect read_file("out/{name}") == """
        # volume first last status cause
        # no range is certain, and a later snapshot may be missing
        0 0 1 doubtful unconfirmed:2

        """
    }
  })
}

// Makes up a block of a pool with two volumes. It's seldom odd in any way, so that each sign of a
// second write often comes alone.
fn make_up_block(number: u32, edit rng: random.Rng) -> Block {
  generation = u32(
    if rng.chance(0.85) {
      3
    } else {
      rng.between(2, if number < 2 { 3 } else { 4 })
    }
  )
  commit = Commit {
    ..commit_at(generation),
    volume_count: if rng.chance(0.04) { 3 } else { 2 },
    clock: if rng.chance(0.04) { 5 } else { 6 },
  }

  (low, high) = [(u32(0), u32(30)), (0, 30), (0, 10), (10, 30), (9, 11)][rng.below(5)]
  tally: u64 = if rng.chance(0.1) { 80 } else { 90 }
  place = Place { volume: u16(rng.below(4) / 3), level: u8(rng.below(3)), low, high, tally }
  var children: List<Child> = [Child { pointer: Pointer { block: number + 1, generation }, low }]
  if rng.chance(0.3) { children.push(Child { ..children[0], low: low + 1 }) }
  roots = List.filled_by(commit.volume_count, volume => Pointer {
    block: u32(5 + volume),
    generation: if rng.chance(0.1) { 1 } else { generation },
  })

  body: Body = match number {
    0 => :superblock(Superblock { roots, counts_from: 2, counts_to: 3 })
    1 => :label
    2 => :counts(0, [])
    else => if place.level == 0 { :leaf(place, []) } else { :branch(place, children) }
  }

  Block { commit, body }
}

test "nothing is certain if the last commit was written twice, and just then the summary says so"
    with drills {
  set_time_limit(120s)
  var rng = random.new(1), once = 0, twice = 0
  for _ in 0..1000 {
    var blocks = List<(u32, Block)>()
    for number in [u32(0), 1, 2, 5, 6, 7] {
      if number == 6 or rng.chance(0.7) { blocks.push((number, make_up_block(number, edit rng))) }
    }

    _ = lay_out(blocks)
    generations = blocks.map(each => each.1.commit.generation)
    if not generations.has(3) { continue }
    named: u32? = if rng.chance(0.5) { none } else { u32(3 + rng.below(4) / 3) }
    last = named else generations.max() else panic("there's a block")
    is_last = blocks.any(each => each.1.commit.generation == last and (each.0 < 2 or named == last))
    is_twice = is_last and model.is_written_twice(Map.of_pairs(blocks), last)
    is_once = is_last and not is_twice
    once += Int(is_once)
    twice += Int(is_twice)

    outcome = repair.repair("pool", "out", Hints { generation: named }, may_replace: true)
    lines = verdict_lines(outcome).filter(line => not line.starts_with("Set aside"))
    expect (lines == ["Generation {last} was written twice.", no_certainty]) == is_twice
    expect (lines == ["The pool's last commit was generation {last}."]) == is_once

    found = verdicts("out", knows_last_commit: is_once)
    if is_twice {
      expect found.all(volume => volume.all(verdict => verdict.status is :doubtful | :lost))

      // Either write may have been the one that finished, so neither's snapshot is left out.
      for (_, each) in blocks {
        expect each.commit.generation != last or each.commit.volume_count <= found.size
      }
    }
  }

  expect once >= 100 and twice >= 100
}
