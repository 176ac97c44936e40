// Helpers for the tests that run the real main on a simulated machine, and the pools that several
// of them start from.

import server/scenarios { CommandResult, main_host, read_file_bytes, run_command }
import ./main { with_tool }

pub const small_pool = "--size 100 --chunks 400 --generations 6 --requests 2 --fanout 8"

pub fn succeed(arguments: Str) -> Text {
  ran = run_command(arguments)
  expect ran.exit_code == 0 and ran.stderr == ""
  ran.stdout
}

pub fn refusal(message: Str) -> CommandResult {
  CommandResult { exit_code: 2, stderr: "thinmend: {message}\n" }
}

pub fn contents_of(path: Str) -> List<u8> { read_file_bytes(path) else panic("no {path}") }

pub const result_names: List<Text> = ["losses.txt", "metadata", "ranges.txt"]

// Each file in a folder, even a hidden one, with its contents. `only_result` leaves out all but a
// result's three, since a run that's killed may leave temporary files.
pub fn files_in(folder: Str, only_result: Bool = false) -> Map<Text, List<u8>> {
  main_host().edit_disk((edit disk) => Map.of_pairs(disk.files.filter_map((path, bytes) => {
    name = try path.strip_prefix("{folder}/")
    if only_result and not result_names.has(name) { return none }
    (copy name, copy bytes)
  })))
}

// Two volumes that share 10 chunks. Blocks 1 and 4 are labels, and 2 and 3 the volumes' only nodes.
pub fn with_damaged_twins(damage: Str, scene: fn()) {
  with_tool(() => {
    _ = succeed("generate -o a --volumes 1 --size 10 --chunks 16 --fill 100 --generations 1")
    _ = succeed("damage a -o bad {damage}")
    scene()
  })
}

// "cut" is a pool that finished generation 5. Of generation 6, which took a snapshot, it has some
// nodes but no label or superblock. "pool" is the same pool with generation 6 finished.
pub fn with_cut_pool(scene: fn()) {
  with_tool(() => {
    workload = "--seed 43 --volumes 2 --snapshots 1 --size 60 --chunks 120 --generations 6"
    expect succeed("generate -o pool {workload} --requests 2 --fanout 8")
      == "Made a pool of 3 volumes, at generation 6.\n"
    expect succeed("damage pool -o cut --roots --block 1 --block 4 --block 16")
      == "Destroyed 7 of 40 blocks.\n"
    scene()
  })
}

// "fixed/metadata" has doubtful and lost ranges. Its volume 2 is a snapshot of volume 1.
pub fn with_repaired_pool(scene: fn()) {
  with_tool(() => {
    workload = "--seed 481 --volumes 2 --snapshots 1 --size 60 --chunks 120 --generations 6"
    expect succeed("generate -o pool {workload} --requests 2 --fanout 8")
      == "Made a pool of 3 volumes, at generation 6.\n"
    expect succeed("damage pool -o bad --seed 481 --roots --percent 25")
      == "Destroyed 17 of 49 blocks.\n"
    stdout = """
      Scanned 49 blocks: 17 damaged. The superblock is gone.
      The pool's last commit was generation 6.

      volume  recovered  empty  doubtful  lost
           0          5      5        50     0
           1          6      5        42     7
           2         16      2         0    42

      The new metadata is generation 7, and uses 76 of 120 chunks.
      Addresses that remain uncertain: 92 doubtful and 49 lost. See losses.txt.

      """
    expect run_command("repair bad -o fixed") == CommandResult { exit_code: 1, stdout }
    scene()
  })
}
