// These tests run the real main on a simulated machine, one command after another. The tests of a
// subject that spans several modules are together in one file:
//
//   generation.tests  the last commit, an unfinished one and --generation
//   restart.tests     a generation that was written twice
//   folder.tests      the output folder and --replace
//   copying.tests     copying a result over its pool

import sim
import server/scenarios { CommandResult, read_file, read_file_bytes, run_command, write_file }
import ./commands {
  contents_of, files_in, refusal, small_pool, succeed, with_damaged_twins, with_repaired_pool,
}

pub fn with_tool(scene: fn()) { scenarios.run(main, autostart: false, scene) }

test "generate makes the same pool from the same seed" with scenarios {
  with_tool(() => {
    expect succeed("generate -o a {small_pool}") == "Made a pool of 4 volumes, at generation 6.\n"
    _ = succeed("generate -o b {small_pool}")
    _ = succeed("generate -o c {small_pool} --seed 2")
    expect contents_of("a") == contents_of("b")
    expect contents_of("a") != contents_of("c")
  })
}

test "generate says when the pool filled up" with scenarios {
  with_tool(() => {
    printed = succeed("generate -o a --volumes 1 --size 10 --chunks 7 --fill 100 --generations 1")
    expect printed.ends_with("It ran out of chunks, and refused 3 writes.\n")
  })
}

test "generate refuses a file that exists, and a pool that can't be" with scenarios {
  with_tool(() => {
    write_file("a", "precious")
    expect run_command("generate -o a {small_pool}") == refusal(`"a": it already exists`)
    expect contents_of("a") == "precious".bytes
    for options in ["--volumes 504", "--volumes 0", "--size 0", "--fanout 1", "--fill 101"] {
      expect run_command("generate -o b {options}").exit_code == 2
    }
  })
}

test "a generated pool passes its check" (seed: u8) with scenarios {
  with_tool(() => {
    _ = succeed("generate -o a {small_pool} --seed {seed}")
    expect succeed("check a").starts_with("The pool is consistent")
  })
}

test "show prints a pool's maps" with scenarios {
  with_tool(() => {
    _ = succeed("generate -o a --volumes 1 --size 10 --fill 100 --generations 1")
    expect succeed("check a") == "The pool is consistent, with 20 mappings at generation 1.\n"
    expect succeed("show a")
      == "# volume first last status chunk born\n0 0 9 mapped 0 1\n1 0 9 mapped 0 1\n"
  })
}

test "a damaged pool is told apart from a missing one" with scenarios {
  command = each("check", "show")
  with_tool(() => {
    write_file("a", "not a pool")
    expect run_command("{command} a")
      == CommandResult { exit_code: 1, stderr: "thinmend: the superblock is damaged\n" }
    expect run_command("{command} b") == refusal(`"b": no such file or folder`)
  })
}

// The numbers of the blocks in which two files of the same size differ.
fn differing_blocks(first: Str, second: Str) -> List<Int> {
  a = contents_of(first)
  b = contents_of(second)
  expect a.size == b.size
  numbers = List.filled_by(a.size / 4096, i => i)
  numbers.filter(i => a[i * 4096..(i + 1) * 4096] != b[i * 4096..(i + 1) * 4096])
}

test "damage destroys what it's told to, in a copy" with scenarios {
  with_tool(() => {
    // Blocks 2 and 3 are the two volumes' only nodes, and 5 has the counts.
    _ = succeed("generate -o a --volumes 1 --size 10 --fill 100 --generations 1")
    expect succeed("damage a -o b") == "Destroyed 1 of 6 blocks.\n"
    expect differing_blocks("a", "b") == [0]
    _ = succeed("damage a -o c --roots --block 5")
    expect differing_blocks("a", "c") == [0, 2, 3, 5]
    _ = succeed("damage a -o d --percent 100 --keep-superblock")
    expect differing_blocks("a", "d") == [1, 2, 3, 4, 5]

    expect run_command("damage a -o a") == refusal(`"a": it already exists`)
    expect run_command("damage a -o e --block 6") == refusal("the pool has no block 6")
    expect run_command("damage a -o e --percent 101").exit_code == 2
    expect run_command("damage b -o e --roots").exit_code == 1
    expect read_file_bytes("e") is none
    expect succeed("check a").starts_with("The pool is consistent")
  })
}

test "the same damage, done again, doesn't bring the superblock back" with scenarios {
  seed = each(1..=6)
  with_damaged_twins("--seed {seed}", () => {
    expect succeed("damage bad -o worse --seed {seed}") == "Destroyed 1 of 6 blocks.\n"
    expect run_command("check worse")
      == CommandResult { exit_code: 1, stderr: "thinmend: the superblock is damaged\n" }
  })
}

test "a pool that lost only its superblock is repaired in full" with scenarios {
  with_damaged_twins("", () => {
    expect succeed("repair bad -o out") == """
      Scanned 6 blocks: 1 damaged. The superblock is gone.
      The pool's last commit was generation 1.

      volume  recovered  empty  doubtful  lost
           0         10      0         0     0
           1         10      0         0     0

      The new metadata is generation 2, and uses 10 of 16 chunks.
      Nothing is doubtful or lost.

      """
    expect succeed("show out/metadata") == succeed("show a")
    expect succeed("check out/metadata").starts_with("The pool is consistent")
    expect read_file("out/losses.txt") == "# volume first last status cause\n"
  })
}

test "a volume with no node left is reported as lost" with scenarios {
  with_damaged_twins("--block 3", () => {
    ran = run_command("repair bad -o out")
    expect ran.exit_code == 1 and ran.stdout.ends_with("0 doubtful and 10 lost. See losses.txt.\n")
    expect read_file("out/losses.txt") == "# volume first last status cause\n1 0 9 lost no-node\n"
    expect read_file("out/ranges.txt")
      == "# volume first last status cause\n0 0 9 recovered -\n1 0 9 lost no-node\n"
  })
}

test "a full pool that keeps its superblock and loses a root is checked, repaired and shown"
    with scenarios {
  with_tool(() => {
    workload = "--volumes 1 --snapshots 1 --size 12 --chunks 9 --fill 100 --generations 1"
    expect succeed("generate -o pool {workload}")
      == "Made a pool of 2 volumes, at generation 1.\nIt ran out of chunks, and refused 3 writes.\n"
    expect succeed("damage pool -o bad --keep-superblock --block 3") == "Destroyed 1 of 6 blocks.\n"

    fault = "block 3 isn't the node that its parent names"
    expect run_command("check bad") == CommandResult { exit_code: 1, stderr: "thinmend: {fault}\n" }
    write_file("drop.txt", "1 0 11 drop\n")
    expect run_command("resolve bad drop.txt -o early")
      == refusal("the pool has a fault, so repair it first: {fault}")
    expect run_command("repair bad -o fixed --pool-at 3")
      == refusal("--pool-at names block 3, which is damaged or missing")

    stdout = """
      Scanned 6 blocks: 1 damaged. The superblock survives.
      The pool's last commit was generation 1.

      volume  recovered  empty  doubtful  lost
           0          9      3         0     0
           1          0      0         0    12

      The new metadata is generation 2, and uses 9 of 9 chunks.
      Addresses that remain uncertain: 0 doubtful and 12 lost. See losses.txt.

      """
    expect run_command("repair bad -o fixed --pool-at 2") == CommandResult { exit_code: 1, stdout }

    before = files_in("fixed")
    expect run_command("resolve fixed/metadata drop.txt -o fixed --replace")
      == refusal("POOL or DECISIONS is inside --out, so choose another folder")
    expect files_in("fixed") == before
    expect succeed("show fixed/metadata")
      == "# volume first last status chunk born\n0 0 8 mapped 0 1\n1 0 11 lost - -\n"
  })
}

test "a file with no valid block is refused, and so is one with two pools" with scenarios {
  with_damaged_twins("", () => {
    write_file("junk", "not a pool")
    expect run_command("repair junk -o out") == refusal("no block of a pool survives")

    _ = succeed("generate -o other {small_pool} --seed 2")
    ours = contents_of("bad")
    theirs = contents_of("other")
    write_file("mixed", concat([ours, theirs[ours.size..ours.size + 2 * 4096]]))
    expect run_command("repair mixed -o out") == refusal(
      "there are blocks of several pools, so choose one: --pool-at 1 has 5, --pool-at 6 has 2"
    )
    expect succeed("repair mixed -o out --pool-at 1").contains("1 damaged, 2 from other pools.")
  })
}

test "a pool that was made over another from the same seed is repaired as itself" with scenarios {
  with_tool(() => {
    _ = succeed("generate -o earlier {small_pool}")
    _ = succeed("generate -o ours --size 100 --chunks 400 --generations 2 --fill 10")
    earlier = contents_of("earlier")
    ours = contents_of("ours")
    write_file("device", concat([ours, earlier[ours.size..]]))
    expect run_command("repair device -o out").stdout.contains("last commit was generation 2.")
    expect succeed("show out/metadata") == succeed("show ours")
  })
}

test "a snapshot borrows what its origin has, and that's doubtful" with scenarios {
  with_repaired_pool(() => {
    write_file("borrow.txt", "# Volume 2 is a snapshot of 1.\n2 0 59 borrow 1\n2 0 59 accept\n")
    stdout = """
      Addresses changed: 0 accepted, 0 dropped and 35 borrowed.

      volume  recovered  empty  doubtful  lost
           0          5      5        50     0
           1          6      5        42     7
           2         16      2        35     7

      The new metadata is generation 8, and uses 76 of 120 chunks.
      Addresses that remain uncertain: 127 doubtful and 14 lost. See losses.txt.

      """
    expect run_command("resolve fixed/metadata borrow.txt -o borrowed")
      == CommandResult { exit_code: 1, stdout }
    expect read_file("borrowed/losses.txt") is some(losses)
      and losses.ends_with("\n2 29 39 doubtful borrowed:1\n2 40 46 lost earlier-repair\n")
  })
}

test "a later run accepts what was borrowed, and leaves nothing uncertain" with scenarios {
  with_repaired_pool(() => {
    write_file("borrow.txt", "2 0 59 borrow 1\n2 0 59 accept\n")
    expect run_command("resolve fixed/metadata borrow.txt -o borrowed").exit_code == 1
    write_file(
      "finish.txt",
      "2 0 39 accept\r\n2\t40\t46\tdrop\r\n\r\n0 0 59 accept  # its file system checks out\r\n1 47 59 accept\r\n1 40 46 drop\r\n1 0 39 accept",
    )
    stdout = """
      Addresses changed: 127 accepted, 14 dropped and 0 borrowed.

      volume  recovered  empty  doubtful  lost
           0         37     23         0     0
           1         32     28         0     0
           2         36     24         0     0

      The new metadata is generation 9, and uses 76 of 120 chunks.
      Nothing is doubtful or lost.

      """
    expect run_command("resolve borrowed/metadata finish.txt -o done")
      == CommandResult { exit_code: 0, stdout }
    expect succeed("check done/metadata").starts_with("The pool is consistent")
  })
}

test "a volume lends what it had, though the same run drops it" with scenarios {
  with_repaired_pool(() => {
    write_file("drop.txt", "1 0 59 drop\n2 0 6 borrow 1\n")
    stdout = """
      Addresses changed: 0 accepted, 49 dropped and 7 borrowed.

      volume  recovered  empty  doubtful  lost
           0          5      5        50     0
           1          6     54         0     0
           2         16      2         7    35

      The new metadata is generation 8, and uses 66 of 120 chunks.
      Addresses that remain uncertain: 57 doubtful and 35 lost. See losses.txt.

      """
    expect run_command("resolve fixed/metadata drop.txt -o dropped")
      == CommandResult { exit_code: 1, stdout }
  })
}

test "a line that borrows from a stranger or overlaps another is refused" with scenarios {
  with_repaired_pool(() => {
    write_file("stranger.txt", "0 0 49 accept\n2 0 23 borrow 0\n")
    expect run_command("resolve fixed/metadata stranger.txt -o stranger")
      == refusal("line 2: volume 0 shares no chunk with volume 2, so it may be a stranger's")
    write_file("overlap.txt", "1 0 28 accept\n\n1 28 46 drop\n1 47 60 accept\n")
    expect run_command("resolve fixed/metadata overlap.txt -o overlap")
      == refusal("line 3: it overlaps an earlier line (number 1) for the same volume")
    expect files_in("stranger").is_empty() and files_in("overlap").is_empty()
  })
}

test "resolve sends a damaged pool to be repaired" with scenarios {
  (damage, fault) = each(
    ("", "the superblock is damaged"),
    ("--keep-superblock --block 3", "block 3 isn't the node that its parent names"),
  )

  with_damaged_twins(damage, () => {
    write_file("decisions", each("", "nonsense"))
    expect run_command("resolve bad decisions -o out")
      == refusal("the pool has a fault, so repair it first: {fault}")
    expect files_in("out").is_empty()
  })
}

test "no decisions change nothing but the generation, and the counts are made afresh"
    with scenarios {
  with_damaged_twins("--keep-superblock --block 5", () => {
    expect run_command("check bad").exit_code == 1
    write_file("decisions", "")
    expect succeed("resolve bad decisions -o out")
      .starts_with("Addresses changed: 0 accepted, 0 dropped and 0 borrowed.\n")
    expect succeed("show out/metadata") == succeed("show a")
    expect succeed("check out/metadata")
      == "The pool is consistent, with 20 mappings at generation 2.\n"
  })
}

test "a write to either input stops resolve, until it has read all that it needs" with scenarios {
  set_time_limit(120s)
  name = each("a", "decisions")
  with_damaged_twins("", () => {
    write_file("decisions", "0 0 9 drop\n")
    contents = contents_of(name)
    var exit_codes = List<Int>()
    for operation in 1..=200 {
      write_file(name, contents)
      (ran, write) = sim.pause_at_file_operation(
        operation,
        1m,
        () => run_command("resolve a decisions -o out{operation}"),
        _ => write_file(name, concat([contents, "\n"])),
      )

      if write is none { break }
      exit_codes.push(ran.exit_code)
      if ran.exit_code != 0 {
        expect ran.stderr.contains("changed") and files_in("out{operation}").is_empty()
      }
    }

    exit_codes.dedup()
    expect exit_codes == [0, 2, 0]
  })
}
