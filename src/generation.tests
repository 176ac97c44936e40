// Which commit was the last: what a repair says if no label shows that, which numbers --generation
// accepts, and how it sets an unfinished commit aside.

import server/scenarios { CommandResult, read_file, run_command }
import ./block { Block }
import ./commands { contents_of, files_in, refusal, succeed, with_cut_pool, with_damaged_twins }
import ./drills { Accident, Cut, Drill, run_drill, usual }
import ./fixtures { commit_at, foreign, label, lay_out, leaf, superblock }
import ./main { with_tool }
import ./readback { no_certainty, verdict_lines }
import ./repair
import ./survey { Hints, Refusal }

test "with no label left, everything is doubtful until the crew gives the generation"
    with scenarios {
  with_damaged_twins("--block 1 --block 4", () => {
    ran = run_command("repair bad -o first")
    expect ran.exit_code == 1 and ran.stdout.contains("repair again with --generation 1.")
    expect succeed("show first/metadata").ends_with("0 0 9 doubtful 0 1\n1 0 9 doubtful 0 1\n")
    _ = succeed("repair bad -o second --generation 1")
    expect run_command("repair bad -o third --generation 7").stdout.contains("is generation 8")
    expect run_command("repair bad -o fourth --generation 0")
      == refusal("--generation is too low, since a block has generation 1")
    expect run_command("repair bad -o fourth --generation 4294967295")
      == refusal("the pool has used up its generation numbers")
  })
}

test "with no --generation, nothing is set aside, and the summary offers both choices"
    with scenarios {
  with_cut_pool(() => {
    stdout = """
      Scanned 40 blocks: 7 damaged. The superblock is gone.
      Generation 6 is the newest that survives, but it may not have been the last.
      So no range is certain, and a later snapshot would be missing altogether.
      If the host's logs show that it was the last, repair again with --generation 6.
      If they show that it never finished, repair again with --generation 5.

      volume  recovered  empty  doubtful  lost
           0          0      0        60     0
           1          0      0        60     0
           2          0      0        60     0

      The new metadata is generation 7, and uses 75 of 120 chunks.
      Addresses that remain uncertain: 180 doubtful and 0 lost. See losses.txt.

      """
    expect run_command("repair cut -o plain") == CommandResult { exit_code: 1, stdout }
  })
}

test "both reports warn of a snapshot whose commit left no trace" with scenarios {
  with_cut_pool(() => {
    // A block has its generation at byte 32.
    pool = contents_of("pool")
    numbers = List.filled_by(pool.size / 4096, i => i).filter(i => pool.le32(i * 4096 + 32) == 6)
    _ = succeed("damage pool -o gone {numbers.map(number => "--block {number}").join(" ")}")
    expect run_command("repair gone -o out").exit_code == 1

    for name in ["losses.txt", "ranges.txt"] {
      lines = (read_file("out/{name}") else panic("no {name}")).lines()
      expect not lines.any(line => line.starts_with("2 "))
      expect lines[0] == "# volume first last status cause"
      expect lines[1] == "# no range is certain, and a later snapshot may be missing"
    }
  })
}

test "naming the commit before an unfinished one recovers it in full" with scenarios {
  with_cut_pool(() => {
    expect succeed("repair cut -o fixed --generation 5") == """
      Scanned 40 blocks: 7 damaged. The superblock is gone.
      Set aside 11 blocks of the unfinished generation 6.
      The pool's last commit was generation 5.

      volume  recovered  empty  doubtful  lost
           0         47     13         0     0
           1         26     34         0     0

      The new metadata is generation 7, and uses 73 of 120 chunks.
      Nothing is doubtful or lost.

      """
  })
}

test "damage to the commit before an unfinished one is judged as usual" with scenarios {
  with_cut_pool(() => {
    expect succeed("damage cut -o worse --block 30") == "Destroyed 2 of 40 blocks.\n"
    stdout = """
      Scanned 40 blocks: 8 damaged. The superblock is gone.
      Set aside 11 blocks of the unfinished generation 6.
      The pool's last commit was generation 5.

      volume  recovered  empty  doubtful  lost
           0         47     13         0     0
           1         10     17        30     3

      The new metadata is generation 7, and uses 73 of 120 chunks.
      Addresses that remain uncertain: 30 doubtful and 3 lost. See losses.txt.

      """
    expect run_command("repair worse -o partly --generation 5")
      == CommandResult { exit_code: 1, stdout }
  })
}

test "wherever a commit was cut short, naming the one before is as right as any repair" (
  drill: Drill,
  cut: Cut,
) with drills {
  _ = run_drill(Drill { ..drill, advice: :last_commit }, cut: cut)
}

test "a cut alone makes nothing doubtful or lost" (drill: Drill, cut: Cut) with drills {
  only_cut = Drill {
    ..drill.unharmed(),
    spares_superblock: drill.spares_superblock,
    advice: :last_commit,
  }

  found = run_drill(only_cut, cut: cut)
  expect found.size >= 2
  expect found.all(volume => volume.all(verdict => verdict.status is :recovered | :empty))
}

test "a long history that ends in a cut meets each accident" with drills {
  set_time_limit(120s)
  accident = each(Accident.all)
  cut = each(Cut.all)
  drill = Drill {
    ..usual,
    seed: 3 * Int(accident) + Int(cut),
    fanout: 5,
    spares_superblock: cut is :midway,
    accident,
    advice: :last_commit,
  }

  _ = run_drill(drill, cut: cut)
}

test "a commit that has a label can't be set aside, and nor can two commits" with scenarios {
  with_cut_pool(() => {
    too_low = refusal("--generation is too low, since a block has generation 6")
    expect run_command("repair pool -o labelled --generation 5") == too_low
    expect run_command("repair cut -o early --generation 4") == too_low
  })
}

// "fixed" has the repair of "bad", whose labels are blocks 1, 4 and 16, and say generation 6.
fn with_labeled_pool(scene: fn()) {
  with_tool(() => {
    workload = "--seed 77 --volumes 2 --snapshots 1 --size 60 --chunks 150 --generations 6"
    expect succeed("generate -o pool {workload} --requests 2 --fanout 8")
      == "Made a pool of 3 volumes, at generation 6.\n"
    expect succeed("damage pool -o bad --seed 77 --roots --percent 15")
      == "Destroyed 13 of 49 blocks.\n"
    stdout = """
      Scanned 49 blocks: 13 damaged. The superblock is gone.
      The pool's last commit was generation 6.

      volume  recovered  empty  doubtful  lost
           0         46     14         0     0
           1          6      9        16    29
           2         42     18         0     0

      The new metadata is generation 7, and uses 90 of 150 chunks.
      Addresses that remain uncertain: 16 doubtful and 29 lost. See losses.txt.

      """
    expect run_command("repair bad -o fixed") == CommandResult { exit_code: 1, stdout }
    scene()
  })
}

test "a --generation that's well past the labels is refused, and keeps the old result"
    with scenarios {
  with_labeled_pool(() => {
    before = files_in("fixed")
    expect run_command("repair bad -o fixed --generation 8 --replace")
      == refusal("--generation is too high, since a label or the superblock has generation 6")
    expect files_in("fixed") == before
  })
}

test "--generation may be one past the labels, or anything higher if they're gone" with scenarios {
  with_labeled_pool(() => {
    expect succeed("damage bad -o unlabelled --block 1 --block 4 --block 16")
      == "Destroyed 4 of 49 blocks.\n"
    for (pool, damaged, named) in [("bad", 13, 7), ("unlabelled", 15, 60)] {
      stdout = """
        Scanned 49 blocks: {damaged} damaged. The superblock is gone.
        No block of generation {named} survives.
        So no range is certain, and a later snapshot would be missing altogether.

        volume  recovered  empty  doubtful  lost
             0          0      0        60     0
             1          0      0        31    29
             2          0      0        60     0

        The new metadata is generation {named + 1}, and uses 90 of 150 chunks.
        Addresses that remain uncertain: 151 doubtful and 29 lost. See losses.txt.

        """
      expect run_command("repair {pool} -o out{named} --generation {named}")
        == CommandResult { exit_code: 1, stdout }
    }
  })
}

type Generation = u32 where 1 <= it <= 4

// The generations of the few blocks that are left of a pool, and of one from another pool.
data Traces {
  superblock: Generation?,
  label: Generation?,
  leaf: Generation,
  second_leaf: Generation?,
  counts: Generation?,
  foreign_label: Generation?,
}

fn Traces.lay_out(self) {
  blocks: List<Block?> = [
    @superblock.map(generation => superblock(generation)),
    @label.map(generation => label(generation)),
    leaf(@leaf, 0, 10),
    @second_leaf.map(generation => leaf(generation, 10, 30)),
    @foreign_label.map(generation => foreign(label(generation))),
    @counts.map(generation => Block { commit: commit_at(generation), body: :counts(0, [1]) }),
  ]

  var numbered = List<(u32, Block)>()
  for number, each in blocks {
    if each is some(found) { numbered.push((u32(number), found)) }
  }

  _ = lay_out(numbered)
}

fn Traces.generations(self) -> List<u32> {
  all: List<u32?> = [@superblock, @label, @leaf, @second_leaf, @counts]
  all.filter_map(generation => generation)
}

fn Traces.newest(self) -> u32 { @generations().max() else panic("there's always a leaf") }

fn Traces.has_label_of(self, generation: u32) -> Bool {
  @superblock == generation or @label == generation
}

fn Traces.accepts(self, named: u32) -> Bool {
  named >= @newest()
    or (@newest() == named + 1
      and not @has_label_of(named + 1)
      and @generations().any(generation => generation < named + 1))
}

test "--generation sets aside just a commit that may not have finished, and can't be too high" (
  traces: Traces,
) with drills {
  set_time_limit(120s)
  traces.lay_out()
  named = u32(each(0..=6))
  hints = Hints { generation: named, pool_at: 2 }
  if not traces.accepts(named) {
    expect repair.repair("pool", "out", hints) fails Refusal.generation_too_low(traces.newest())
    return
  }

  if traces.has_label_of(traces.newest()) and named > traces.newest() + 1 {
    expect repair.repair("pool", "out", hints) fails Refusal(refusal)
      and "{refusal}".contains("too high")
      and "{refusal}".ends_with("generation {traces.newest()}")
    return
  }

  var expected = List<Text>()
  later = traces.generations().count(generation => generation > named)
  if later > 0 {
    noun = if later == 1 { "block" } else { "blocks" }
    expected.push("Set aside {later} {noun} of the unfinished generation {named + 1}.")
  }

  if traces.generations().has(named) {
    expected.push("The pool's last commit was generation {named}.")
  } else {
    expected.extend(["No block of generation {named} survives.", no_certainty])
  }

  outcome = repair.repair("pool", "out", hints)
  expect verdict_lines(outcome) == expected
  expect outcome.saved.commit.generation == if later > 0 { named + 2 } else { named + 1 }
  expect outcome.survey.foreign_blocks == Int(traces.foreign_label is not none)
}

test "the summary offers the generation before the newest exactly if it would be accepted" (
  traces: Traces,
) with drills {
  traces.lay_out()
  newest = traces.newest()
  var expected: List<Text> = ["The pool's last commit was generation {newest}."]
  if not traces.has_label_of(newest) {
    expected = [
      "Generation {newest} is the newest that survives, but it may not have been the last.",
      no_certainty,
      "If the host's logs show that it was the last, repair again with --generation {newest}.",
    ]
  }

  if traces.accepts(newest - 1) {
    expected.push(
      "If they show that it never finished, repair again with --generation {newest - 1}."
    )
  }

  expect verdict_lines(repair.repair("pool", "out", Hints { pool_at: 2 })) == expected
}
