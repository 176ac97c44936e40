import system { FakeDisk }
import ./block { Pointer }
import ./builder { Builder }
import ./fixtures { commit_at }

with Fs, Disk, FileInfo, FileControl = FakeDisk.new()

type Refused {}

// Saves a pool of one empty volume in "out". `meanwhile` runs when most of it has been written.
fn save_empty_pool<E>(meanwhile: fn() fails E | io.Error) {
  save("out", "new", (edit draft, _) => {
    commit = commit_at(1)
    roots: List<Pointer> = [Builder(commit, 0).finish(edit draft)]
    meanwhile()
    Head { commit, roots }
  })
}

// Each file in "out", even a hidden one, with its contents.
fn folder_contents() -> List<(Text, List<u8>)> {
  io.list_names("out").map(name => (name, io.read("out/{name}")))
}

fn lay_out_old(old_names: [Text]) {
  io.make_folders("out")
  for name in old_names { io.save("out/{name}", "old {name}") }
}

test "a refusal at the last moment leaves the folder as it was" {
  lay_out_old(["losses.txt", "ranges.txt"])
  before = folder_contents()
  expect save_empty_pool(() => fail Refused {}) fails Refused {}
  expect folder_contents() == before
}

test "metadata that arrives meanwhile is kept, and so are its reports" {
  lay_out_old(["losses.txt", "ranges.txt"])
  expect save_empty_pool(
    () => io.open_to_write("out/metadata").add("old metadata")
  ) fails io.Error { reason: :exists, .. }
  expect folder_contents() == names.sorted().map(name => (name, copy "old {name}".bytes))
}

test "a disk that's even a byte too small leaves the folder as it was" {
  io.make_folders("out")
  save_empty_pool(() => {})
  needed = folder_contents().sum(((_, bytes)) => bytes.size)
  io.remove_tree("out")

  lay_out_old(["losses.txt", "ranges.txt"])
  before = folder_contents()
  Fs.free_bytes = each(0, 4096, needed - 6, needed - 3, needed - 1)
  expect save_empty_pool(() => {}) fails io.Error { reason: :full, .. }
  expect folder_contents() == before
}
