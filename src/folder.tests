// The output folder, as both commands use it: what's refused there, --replace, failures partway,
// and runs that overlap. destination.tests has the cases that need no command.

import file_details
import io
import server/scenarios {
  CommandResult, check_all_or_nothing, check_concurrent, main_host, power_loss, read_file,
  run_command, write_file,
}
import sim
import ./commands {
  contents_of, files_in, refusal, result_names, small_pool, succeed, with_damaged_twins,
  with_repaired_pool,
}
import ./drills
import ./fixtures { label, lay_out, leaf }
import ./repair
import ./survey { Hints }

fn has_metadata(folder: Str) -> CommandResult {
  refusal("\"{folder}/metadata\": it already exists, so choose another folder, or add --replace")
}

test "repair won't write where the original is, or over an earlier repair" with scenarios {
  with_damaged_twins("", () => {
    original = contents_of("bad")
    for name in result_names {
      write_file("here/{name}", original)
      expect run_command("repair here/{name} -o here")
        == refusal("the damaged pool is inside --out, so choose another folder")
      expect contents_of("here/{name}") == original
    }

    expect run_command("repair bad -o bad").exit_code == 2
    _ = succeed("repair bad -o out")
    expect run_command("repair bad -o out") == has_metadata("out")
    expect contents_of("bad") == original
  })
}

test "resolve won't write where an input is, or over earlier metadata" with scenarios {
  with_damaged_twins("--keep-superblock", () => {
    pool = contents_of("a")
    write_file("first/ranges.txt", pool)
    write_file("second/losses.txt", "0 0 9 drop")
    inside = refusal("POOL or DECISIONS is inside --out, so choose another folder")
    expect run_command("resolve first/ranges.txt second/losses.txt -o first") == inside
    expect run_command("resolve first/ranges.txt second/losses.txt -o second") == inside
    _ = succeed("resolve first/ranges.txt second/losses.txt -o out")
    expect run_command("resolve a second/losses.txt -o out") == has_metadata("out")
    expect run_command("resolve a absent -o other") == refusal(`"absent": no such file or folder`)
    expect contents_of("first/ranges.txt") == pool
    expect read_file("second/losses.txt") == "0 0 9 drop"
  })
}

test "a report is never saved through a link" with drills {
  name = each("losses.txt", "ranges.txt")
  other: Path = if name == "losses.txt" { "ranges.txt" } else { "losses.txt" }
  targets: List<Path> = ["kept", "metadata", other]
  _ = lay_out([(1, label(1)), (2, leaf(1, 0, 10))])
  io.make_folders("out")
  io.save("out/kept", "another pool's metadata")
  file_details.make_symlink(targets[each(0..3)], "out/{name}")

  expect repair.repair("pool", "out", Hints {}) fails io.Error { reason: :link, .. }
  expect io.read_text("out/kept") == "another pool's metadata" and not io.exists("out/metadata")
}

test "only repair and resolve have --replace" with scenarios {
  with_damaged_twins("", () => {
    for command in ["repair", "resolve"] {
      expect succeed("{command} --help").contains("--replace")
    }

    for command in ["generate", "damage a"] {
      expect run_command("{command} -o new --replace").exit_code == 2
    }
  })
}

test "the crew tries again in the same folder" with scenarios {
  with_repaired_pool(() => {
    expect run_command("repair bad -o fresh --replace") == run_command("repair bad -o plain")
    write_file("first.txt", "0 0 59 drop\n1 0 59 accept\n")
    first = """
      Addresses changed: 42 accepted, 50 dropped and 0 borrowed.

      volume  recovered  empty  doubtful  lost
           0          5     55         0     0
           1         32     21         0     7
           2         16      2         0    42

      The new metadata is generation 8, and uses 44 of 120 chunks.
      Addresses that remain uncertain: 0 doubtful and 49 lost. See losses.txt.

      """
    expect run_command("resolve fresh/metadata first.txt -o try")
      == CommandResult { exit_code: 1, stdout: first }
    expect run_command("repair bad -o try") == has_metadata("try")

    write_file("second.txt", "0 0 59 accept\n2 0 59 borrow 1\n")
    second = """
      Addresses changed: 50 accepted, 0 dropped and 35 borrowed.

      volume  recovered  empty  doubtful  lost
           0         37     23         0     0
           1          6      5        42     7
           2         16      2        35     7

      The new metadata is generation 8, and uses 76 of 120 chunks.
      Addresses that remain uncertain: 77 doubtful and 14 lost. See losses.txt.

      """
    expect run_command("resolve fresh/metadata second.txt -o try --replace")
      == CommandResult { exit_code: 1, stdout: second }
    result = files_in("try")
    expect result.keys().sorted() == result_names
    expect read_file("try/losses.txt") is some(losses)
      and losses.ends_with("\n2 29 39 doubtful borrowed:1\n2 40 46 lost earlier-repair\n")

    expect run_command("repair bad -o try --generation 2 --replace")
      == refusal("--generation is too low, since a block has generation 6")
    expect files_in("try") == result
    expect succeed("check try/metadata")
      == "The pool is consistent, with 105 mappings at generation 8.\n"
  })
}

test "--replace gives what a new folder would, whichever of the three were there" with scenarios {
  command = each("repair bad", "resolve a drop")
  with_damaged_twins("--block 3", () => {
    write_file("drop", "1 0 9 drop")
    expected = run_command("{command} -o fresh")
    var expected_files = files_in("fresh")
    expected_files["notes.txt"] = copy "the crew's own".bytes

    // The old files are longer than the new, and are another pool's, of a later generation.
    _ = succeed("generate -o other {small_pool}")
    old_bytes = contents_of("other")
    for present in 0..8 {
      write_file("out{present}/notes.txt", "the crew's own")
      for bit, name in result_names {
        if (present >> bit) % 2 == 1 { write_file("out{present}/{name}", old_bytes) }
      }

      expect run_command("{command} -o out{present} --replace") == expected
      expect files_in("out{present}") == expected_files
    }
  })
}

test "a refusal keeps the old result, and no input is ever replaced" with scenarios {
  with_repaired_pool(() => {
    write_file("junk", "not a pool")
    write_file("none.txt", "")
    _ = succeed("damage bad -o unlabeled --block 1 --block 4 --block 16")
    write_file("stranger.txt", "0 0 49 accept\n2 0 23 borrow 0\n")
    expect run_command("repair bad -o try").exit_code == 1
    write_file("try/decisions", "")
    before = files_in("try")
    for (command, reason) in [
      ("repair absent", "no such file"),
      ("repair junk", "no block of a pool survives"),
      ("repair bad --generation 4294967295", "too high"),
      ("repair unlabeled --generation 4294967295", "used up its generation numbers"),
      ("repair try/metadata", "inside --out"),
      ("resolve bad none.txt", "repair it first"),
      ("resolve fixed/metadata junk", "line 1"),
      ("resolve fixed/metadata stranger.txt", "line 2"),
      ("resolve try/metadata none.txt", "inside --out"),
      ("resolve fixed/metadata try/decisions", "inside --out"),
    ] {
      ran = run_command("{command} -o try --replace")
      expect ran.exit_code == 2 and ran.stdout == "" and ran.stderr.contains(reason)
      expect files_in("try") == before
    }
  })
}

test "whatever fails, the new metadata is whole and has its reports, or isn't there"
    with scenarios {
  set_time_limit(120s)
  with_damaged_twins("", () => check_all_or_nothing("repair bad -o out", reads: [
    "show out/metadata",
  ]))
}

test "whatever fails, resolved metadata is whole and has its reports, or isn't there"
    with scenarios {
  set_time_limit(120s)
  with_damaged_twins("--block 3", () => {
    expect run_command("repair bad -o fixed").exit_code == 1
    write_file("drop", "1 0 9 drop")
    check_all_or_nothing("resolve fixed/metadata drop -o out", reads: ["show out/metadata"])
  })
}

// "out" has a repair that lost a volume. Each command's result differs from it in all three files.
fn with_old_result(scene: fn()) {
  with_damaged_twins("--block 3", () => {
    expect run_command("repair bad -o out").exit_code == 1
    write_file("drop", "1 0 9 drop")
    expect run_command("repair bad -o fixed").exit_code == 1
    scene()
  })
}

test "whatever fails during --replace, no metadata is left with another run's reports"
    with scenarios {
  set_time_limit(120s)
  command = each("repair a", "resolve fixed/metadata drop")
  with_old_result(() => {
    _ = succeed("{command} -o fresh")
    ran = simulate(() => run_command("{command} -o out --replace"))
    if ran.exit_code == 0 { power_loss() }
    left = files_in("out", only_result: true)
    expect left == files_in("fresh")
      or (ran.exit_code != 0 and (left == files_in("fixed") or not left.has("metadata")))

    _ = succeed("{command} -o out --replace")
    expect files_in("out", only_result: true) == files_in("fresh")
  })
}

test "the old result stays until the new one needs no more room" with scenarios {
  set_time_limit(120s)
  with_old_result(() => {
    _ = succeed("repair a -o fresh")
    operation = each(1..=150)
    (ran, filled) = sim.pause_at_file_operation(
      operation,
      1m,
      () => run_command("repair a -o out --replace"),
      _ => main_host().edit_disk((edit disk) => disk.free_bytes = 0),
    )

    if operation == 150 { expect filled is none }  // So no operation was left out.
    expect ran.exit_code == 0 or (ran.exit_code == 2 and ran.stderr.contains("full"))
    expect files_in("out") == files_in(if ran.exit_code == 0 { "fresh" } else { "fixed" })
  })
}

test "two repairs into one folder act as if one ran after the other" with scenarios {
  with_damaged_twins("--block 3", () => check_concurrent("repair bad -o out", "repair a -o out"))
}

test "resolve takes turns with another command that has the same folder" with scenarios {
  set_time_limit(120s)
  other = each("resolve a drop -o out", "repair bad -o out")
  with_damaged_twins("--block 3", () => {
    expect run_command("repair bad -o fixed").exit_code == 1
    write_file("drop", "1 0 9 drop")
    check_concurrent("resolve fixed/metadata drop -o out", other)
  })
}

test "--replace takes turns with another command that has the same folder" with scenarios {
  set_time_limit(120s)
  other = each("resolve fixed/metadata drop -o out --replace", "repair bad -o out")
  with_old_result(() => check_concurrent("repair a -o out --replace", other))
}
