import random
import system { FakeDisk }
import ./block { Block, Body, Child, Commit, Place, Pointer, Superblock }
import ./fixtures { commit_at, foreign, label, lay_out, leaf, superblock }
import ./model
import ./readback { verdicts }
import ./survey { Hints, Refusal }

with Fs, Disk, FileInfo, FileControl = FakeDisk.new()

type Generation = u32 where 1 <= it <= 4

// The generations of the few blocks that are left of a pool, and of one from another pool.
data Traces {
  superblock: Generation?,
  label: Generation?,
  leaf: Generation,
  second_leaf: Generation?,
  counts: Generation?,
  foreign_label: Generation?,
}

fn Traces.lay_out(self) {
  blocks: List<Block?> = [
    @superblock.map(generation => superblock(generation)),
    @label.map(generation => label(generation)),
    leaf(@leaf, 0, 10),
    @second_leaf.map(generation => leaf(generation, 10, 30)),
    @foreign_label.map(generation => foreign(label(generation))),
    @counts.map(generation => Block { commit: commit_at(generation), body: :counts(0, [1]) }),
  ]

  var numbered = List<(u32, Block)>()
  for number, each in blocks {
    if each is some(found) { numbered.push((u32(number), found)) }
  }

  _ = lay_out(numbered)
}

fn Traces.generations(self) -> List<u32> {
  all: List<u32?> = [@superblock, @label, @leaf, @second_leaf, @counts]
  all.filter_map(generation => generation)
}

fn Traces.newest(self) -> u32 { @generations().max() else panic("there's always a leaf") }

fn Traces.has_label_of(self, generation: u32) -> Bool {
  @superblock == generation or @label == generation
}

fn Traces.accepts(self, named: u32) -> Bool {
  named >= @newest()
    or (@newest() == named + 1
      and not @has_label_of(named + 1)
      and @generations().any(generation => generation < named + 1))
}

// The lines that come between the summary's first and its table.
fn verdict_lines(outcome: Outcome) -> List<Text> {
  text(outcome).cut_text("\n\n").0.lines()[1..].map(line => Text(line))
}

const no_certainty = "So no range is certain, and a later snapshot would be missing altogether."

test "--generation sets aside just a commit that may not have finished, and can't be too high" (
  traces: Traces,
) {
  set_time_limit(120s)
  traces.lay_out()
  named = u32(each(0..=6))
  hints = Hints { generation: named, pool_at: 2 }
  if not traces.accepts(named) {
    expect repair.repair("pool", "out", hints) fails Refusal.generation_too_low(traces.newest())
    return
  }

  if traces.has_label_of(traces.newest()) and named > traces.newest() + 1 {
    expect repair.repair("pool", "out", hints) fails Refusal(refusal)
      and "{refusal}".contains("too high")
      and "{refusal}".ends_with("generation {traces.newest()}")
    return
  }

  var expected = List<Text>()
  later = traces.generations().count(generation => generation > named)
  if later > 0 {
    noun = if later == 1 { "block" } else { "blocks" }
    expected.push("Set aside {later} {noun} of the unfinished generation {named + 1}.")
  }

  if traces.generations().has(named) {
    expected.push("The pool's last commit was generation {named}.")
  } else {
    expected.extend(["No block of generation {named} survives.", no_certainty])
  }

  outcome = repair.repair("pool", "out", hints)
  expect verdict_lines(outcome) == expected
  expect outcome.saved.commit.generation == if later > 0 { named + 2 } else { named + 1 }
  expect outcome.survey.foreign_blocks == Int(traces.foreign_label is not none)
}

test "the summary offers the generation before the newest exactly if it would be accepted" (
  traces: Traces,
) {
  traces.lay_out()
  newest = traces.newest()
  var expected: List<Text> = ["The pool's last commit was generation {newest}."]
  if not traces.has_label_of(newest) {
    expected = [
      "Generation {newest} is the newest that survives, but it may not have been the last.",
      no_certainty,
      "If the host's logs show that it was the last, repair again with --generation {newest}.",
    ]
  }

  if traces.accepts(newest - 1) {
    expected.push(
      "If they show that it never finished, repair again with --generation {newest - 1}."
    )
  }

  expect verdict_lines(repair.repair("pool", "out", Hints { pool_at: 2 })) == expected
}

// Makes up a block of a pool with two volumes. It's seldom odd in any way, so that each sign of a
// second write often comes alone.
fn make_up_block(number: u32, edit rng: random.Rng) -> Block {
  generation = u32(
    if rng.chance(0.85) {
      3
    } else {
      rng.between(2, if number < 2 { 3 } else { 4 })
    }
  )
  commit = Commit {
    ..commit_at(generation),
    volume_count: if rng.chance(0.04) { 3 } else { 2 },
    clock: if rng.chance(0.04) { 5 } else { 6 },
  }

  (low, high) = [(u32(0), u32(30)), (0, 30), (0, 10), (10, 30), (9, 11)][rng.below(5)]
  tally: u64 = if rng.chance(0.1) { 80 } else { 90 }
  place = Place { volume: u16(rng.below(4) / 3), level: u8(rng.below(3)), low, high, tally }
  var children: List<Child> = [Child { pointer: Pointer { block: number + 1, generation }, low }]
  if rng.chance(0.3) { children.push(Child { ..children[0], low: low + 1 }) }
  roots = List.filled_by(commit.volume_count, volume => Pointer {
    block: u32(5 + volume),
    generation: if rng.chance(0.1) { 1 } else { generation },
  })

  body: Body = match number {
    0 => :superblock(Superblock { roots, counts_from: 2, counts_to: 3 })
    1 => :label
    2 => :counts(0, [])
    else => if place.level == 0 { :leaf(place, []) } else { :branch(place, children) }
  }

  Block { commit, body }
}

test "nothing is certain if the last commit was written twice, and just then the summary says so" {
  set_time_limit(120s)
  var rng = random.new(1), once = 0, twice = 0
  for _ in 0..1000 {
    var blocks = List<(u32, Block)>()
    for number in [u32(0), 1, 2, 5, 6, 7] {
      if number == 6 or rng.chance(0.7) { blocks.push((number, make_up_block(number, edit rng))) }
    }

    _ = lay_out(blocks)
    generations = blocks.map(each => each.1.commit.generation)
    if not generations.has(3) { continue }
    named: u32? = if rng.chance(0.5) { none } else { u32(3 + rng.below(4) / 3) }
    last = named else generations.max() else panic("there's a block")
    is_last = blocks.any(each => each.1.commit.generation == last and (each.0 < 2 or named == last))
    is_twice = is_last and model.is_written_twice(Map.of_pairs(blocks), last)
    is_once = is_last and not is_twice
    once += Int(is_once)
    twice += Int(is_twice)

    outcome = repair.repair("pool", "out", Hints { generation: named }, may_replace: true)
    lines = verdict_lines(outcome).filter(line => not line.starts_with("Set aside"))
    expect (lines == ["Generation {last} was written twice.", no_certainty]) == is_twice
    expect (lines == ["The pool's last commit was generation {last}."]) == is_once

    found = verdicts("out", knows_last_commit: is_once)
    if is_twice {
      expect found.all(volume => volume.all(verdict => verdict.status is :doubtful | :lost))

      // Either write may have been the one that finished, so neither's snapshot is left out.
      for (_, each) in blocks {
        expect each.commit.generation != last or each.commit.volume_count <= found.size
      }
    }
  }

  expect once >= 100 and twice >= 100
}
