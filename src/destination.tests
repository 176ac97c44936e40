import file_details
import system { FakeDisk }

with Fs, Disk, FileInfo, FileControl = FakeDisk.new()

const names: List<Text> = Part.all.map(part => Text(part.file))

type Refused {}

// Saves a small result in "out". `meanwhile` runs when it has been written, but not synced.
fn save_result<E>(may_replace: Bool, meanwhile: fn() fails E | io.Error) {
  target = reserve("out", may_replace, Inputs { paths: [], description: "nothing" })
  target.save((edit metadata, edit all_ranges, edit losses) => {
    metadata.add([u8(1); 3 * 4096])
    all_ranges.add("new")
    losses.add("new")
    meanwhile()
  })
}

// Each file in "out", even a hidden one, with its contents.
fn folder_contents() -> List<(Text, List<u8>)> {
  io.list_names("out").map(name => (name, io.read("out/{name}")))
}

// Leaves as much of an old result in "out" as a save could replace.
fn lay_out_old(may_replace: Bool) {
  io.make_folders("out")
  for name in names {
    if may_replace or name != "metadata" { io.save("out/{name}", "old {name}") }
  }
}

test "a refusal at the last moment leaves the folder as it was" {
  may_replace = each(false, true)
  lay_out_old(may_replace)
  before = folder_contents()
  expect save_result(may_replace, () => fail Refused {}) fails Refused {}
  expect folder_contents() == before
}

test "metadata that arrives meanwhile is kept, and so are its reports" {
  lay_out_old(may_replace: false)
  expect save_result(
    false,
    () => io.open_to_write("out/metadata").add("old metadata"),
  ) fails Obstacle.has_metadata(io.Error { reason: :exists, .. })
  expect folder_contents() == names.sorted().map(name => (name, copy "old {name}".bytes))
}

test "a disk that's even a byte too small leaves the folder as it was" {
  io.make_folders("out")
  save_result(false, () => {})
  needed = folder_contents().sum(((_, bytes)) => bytes.size)
  io.remove_tree("out")

  may_replace = each(false, true)
  lay_out_old(may_replace)
  before = folder_contents()
  Fs.free_bytes = each(0, 4096, needed - 6, needed - 3, needed - 1)
  expect save_result(may_replace, () => {}) fails io.Error { reason: :full, .. }
  expect folder_contents() == before
}

test "a link, a folder or a pipe isn't replaced, even if it arrives meanwhile" {
  name = names[each(0..3)]
  reason = each(system.FsError.link, :is_folder, :not_file)
  lay_out_old(may_replace: true)
  expect save_result(true, () => {
    io.remove("out/{name}")
    match reason {
      :link => file_details.make_symlink("absent", "out/{name}")
      :is_folder => io.make_folders("out/{name}")
      else => file_details.make_pipe("out/{name}", 0o644)
    }
  }) fails io.Error(failure) and failure == io.error("out/{name}", reason)

  expect io.list_names("out") == names.sorted()
  expect names.all(other => other == name or io.read_text("out/{other}") == "old {other}")
}

test "whichever old file can't be moved, the others are put back" {
  may_replace = each(false, true)
  stuck = each(Part.all)
  if stuck is :metadata and not may_replace { return }
  lay_out_old(may_replace)
  before = folder_contents()

  // The fake disk has no locks, but no file can be renamed over a folder.
  io.make_folders("out/{stuck.aside}")
  expect save_result(may_replace, () => {}) fails io.Error { reason: :is_folder, .. }
  io.remove("out/{stuck.aside}")
  expect folder_contents() == before
}

test "old files that a killed run had moved aside are cleared" {
  io.make_folders("out")
  for part in Part.all { io.save("out/{part.aside}", "old") }
  save_result(each(false, true), () => {})
  expect io.list_names("out") == names.sorted()
}

test "a read-only file is replaced, and the new one doesn't inherit its mode" {
  lay_out_old(may_replace: true)
  for name in names { file_details.chmod("out/{name}", 0o400) }
  save_result(true, () => {})
  expect names.all(name => file_details.metadata("out/{name}", follow: false)?.mode == 0o644)
}

test "a result would destroy an input that has no name but one of the three" {
  name = names[each(0..3)]
  lay_out_old(may_replace: true)
  io.save("elsewhere", "old {name}")
  file_details.make_symlink("out", "alias")
  expect would_destroy("out", "out/{name}") and would_destroy("alias", "out/{name}")
  expect not would_destroy("out", "elsewhere")

  file_details.make_hard_link("out/{name}", "hard")
  expect not would_destroy("out", "hard")
}
