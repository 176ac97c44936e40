import system { FakeDisk }
import ./block { Block }
import ./fixtures { commit_at, foreign, label, lay_out, leaf, superblock }
import ./survey { Hints, Refusal }

with Fs, Disk, FileInfo, FileControl = FakeDisk.new()

type Generation = u32 where 1 <= it <= 4

// The generations of the few blocks that are left of a pool, and of one from another pool.
data Traces {
  superblock: Generation?,
  label: Generation?,
  leaf: Generation,
  second_leaf: Generation?,
  counts: Generation?,
  foreign_label: Generation?,
}

fn Traces.lay_out(self) {
  blocks: List<Block?> = [
    @superblock.map(generation => superblock(generation)),
    @label.map(generation => label(generation)),
    leaf(@leaf, 0, 10),
    @second_leaf.map(generation => leaf(generation, 10, 30)),
    @foreign_label.map(generation => foreign(label(generation))),
    @counts.map(generation => Block { commit: commit_at(generation), body: :counts(0, [1]) }),
  ]

  var numbered = List<(u32, Block)>()
  for number, each in blocks {
    if each is some(found) { numbered.push((u32(number), found)) }
  }

  _ = lay_out(numbered)
}

fn Traces.generations(self) -> List<u32> {
  all: List<u32?> = [@superblock, @label, @leaf, @second_leaf, @counts]
  all.filter_map(generation => generation)
}

fn Traces.newest(self) -> u32 { @generations().max() else panic("there's always a leaf") }

fn Traces.has_label_of(self, generation: u32) -> Bool {
  @superblock == generation or @label == generation
}

fn Traces.accepts(self, named: u32) -> Bool {
  named >= @newest()
    or (@newest() == named + 1
      and not @has_label_of(named + 1)
      and @generations().any(generation => generation < named + 1))
}

// The lines that come between the summary's first and its table.
fn verdict_lines(outcome: Outcome) -> List<Text> {
  text(outcome).cut_text("\n\n").0.lines()[1..].map(line => Text(line))
}

const no_certainty = "So no range is certain, and a later snapshot would be missing altogether."

test "--generation sets aside just a commit that may not have finished" (traces: Traces) {
  traces.lay_out()
  named = u32(each(0..=5))
  hints = Hints { generation: named, pool_at: 2 }
  if not traces.accepts(named) {
    expect repair.repair("pool", "out", hints) fails Refusal.later_generation(traces.newest())
    return
  }

  var expected = List<Text>()
  later = traces.generations().count(generation => generation > named)
  if later > 0 {
    noun = if later == 1 { "block" } else { "blocks" }
    expected.push("Set aside {later} {noun} of the unfinished generation {named + 1}.")
  }

  if traces.generations().has(named) {
    expected.push("The pool's last commit was generation {named}.")
  } else {
    expected.extend(["No block of generation {named} survives.", no_certainty])
  }

  outcome = repair.repair("pool", "out", hints)
  expect verdict_lines(outcome) == expected
  expect outcome.generation == if later > 0 { named + 2 } else { named + 1 }
  expect outcome.survey.foreign_blocks == Int(traces.foreign_label is not none)
}

test "the summary offers the generation before the newest exactly if it would be accepted" (
  traces: Traces,
) {
  traces.lay_out()
  newest = traces.newest()
  var expected: List<Text> = ["The pool's last commit was generation {newest}."]
  if not traces.has_label_of(newest) {
    expected = [
      "Generation {newest} is the newest that survives, but it may not have been the last.",
      no_certainty,
      "If the host's logs show that it was the last, repair again with --generation {newest}.",
    ]
  }

  if traces.accepts(newest - 1) {
    expected.push(
      "If they show that it never finished, repair again with --generation {newest - 1}."
    )
  }

  expect verdict_lines(repair.repair("pool", "out", Hints { pool_at: 2 })) == expected
}
