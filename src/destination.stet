// The output folder: who may use it, and how its three files change places as one. No name changes
// until all three are on the disk, so a refusal or a full disk leaves the folder as it was.

import file_changes { PendingFile, SaveOptions, Writer }
import file_details
import io
import system { Overwrite }

// The files of a result, in the order that old ones are moved aside, just before they're removed.
table Part | file: Str    | aside: Str {
  metadata | "metadata"   | ".metadata.replaced~"
  ranges   | "ranges.txt" | ".ranges.txt.replaced~"
  losses   | "losses.txt" | ".losses.txt.replaced~"
}

// The files that a command works from, and what a refusal calls them.
pub data Inputs { paths: List<Path>, description: LogLine }

pub type Obstacle = holds_input(description: LogLine) | has_metadata(io.Error)

pub Obstacle is Shown {
  fn text(self) -> LogLine {
    match self {
      :holds_input(description) => "{description} is inside --out, so choose another folder"
      :has_metadata(taken) => "{taken}, so choose another folder, or add --replace"
    }
  }
}

// A folder that's fit for a result. Other runs wait for it until this is dropped.
pub type Destination { pub readonly path: Path, pub readonly may_replace: Bool, lock: io.Lock }

// Makes the folder if it's missing, and waits for its turn there.
pub fn reserve(path: Path, may_replace: Bool, inputs: Inputs) -> Destination {
  in_the_way = Obstacle.holds_input(inputs.description)
  if io.exists(path) {
    for input in inputs.paths {
      if holds(path, input) { fail in_the_way }
    }
  }

  io.make_folders(path)
  lock = io.lock("{path}/")
  vet(path, may_replace)
  for input in inputs.paths {
    if would_destroy(path, input) { fail in_the_way }
  }

  Destination { path, may_replace, lock }
}

// Fails if anything in the folder is in the way of a result.
fn vet(path: Path, may_replace: Bool) {
  folder = io.Folder.open_to_read(path)
  if not may_replace and folder.exists(Part.metadata.file) {
    fail Obstacle.has_metadata(folder.error(Part.metadata.file, :exists))
  }

  for part in Part.all {
    match folder.stat(part.file)?.kind {
      none | some(:file) => {}
      some(:link) => fail folder.error(part.file, :link)
      some(:folder) => fail folder.error(part.file, :is_folder)
      else => fail folder.error(part.file, :not_file)
    }
  }
}

// Whether `input` is in the folder, or below it.
fn holds(path: Path, input: Path) -> Bool {
  io.is_within(input, path) catch failure {
    // A shell's pipe has no full path to compare, and nor has a file that's been removed.
    details = file_details.metadata(input, follow: true) else fail failure
    if details.kind is :pipe or details.links == 0 { false } else { fail failure }
  }
}

// The input was found to be somewhere else, or to have no name.
pub spec fn is_outside(path: Path, input: Path) -> Bool {
  io.is_within(input, path) returned false
    or (io.is_within(input, path) failed
      and last file_details.metadata(input, _) returned some(details)
      and (details.kind is :pipe or details.links == 0))
}

// Whether a result would take the only name that `input` has. `holds` misses that if the folder is
// mounted in two places.
fn would_destroy(path: Path, input: Path) -> Bool {
  Part.all.any(part => io.is_same_file(input, "{path}/{part.file}"))
    and file_details.metadata(input, follow: true)?.links == 1
}

spec fn is_ready() -> Bool {
  Writer.sync.calls.size == 3 and Writer.sync never failed and vet returned _
}

// Each name that a result may replace was found free, or its file has been moved away.
spec fn are_names_free(may_replace: Bool) -> Bool {
  is_free("ranges.txt") and is_free("losses.txt") and (not may_replace or is_free("metadata"))
}

spec fn is_free(name: Str) -> Bool {
  io.Folder.exists(_, name) returned false or io.Folder.rename(_, name, _, _, _) returned _
}

// Saves what `fill` writes as the metadata, ranges.txt and losses.txt. The claims spell out those
// names, so that they'd catch a slip in `Part`.
pub fn Destination.save<E>(
  self,
  fill: fn(edit Writer, edit Writer, edit Writer) fails E | io.Error,
) {
  // Unless it may replace, it leaves any metadata alone, and saves it only where the name is free.
  claim before io.Folder.rename(_, from, to, _, _) {
    @may_replace or (from != "metadata" and to != "metadata")
  }

  claim before io.Folder.remove(_, name, _) {
    any part in Part.all { name == part.aside }
  }

  claim before file_changes.with_uncommitted_file_in(_, name, options, _) {
    @may_replace or name != "metadata" or options.overwrite is :nothing
  }

  // No name changes until the metadata is whole, three syncs have worked and the folder passes.
  claim before io.Folder.rename(_, _, _, durable, _) { is_ready() and durable }
  claim before io.Folder.remove(_, _, _) { is_ready() }
  claim before PendingFile.commit(_) { is_ready() }
  claim if succeeds { PendingFile.commit.calls.size == 3 }

  // No old file is lost until the system has let go of them all.
  claim before io.Folder.remove(_, _, _) { are_names_free(@may_replace) }
  claim before PendingFile.commit(_) { are_names_free(@may_replace) }

  folder = io.Folder.open_to_edit(@path)
  with_new_files(folder, @may_replace, (edit metadata, edit all_ranges, edit losses) => {
    fill(edit metadata, edit all_ranges, edit losses)
    metadata.sync()
    all_ranges.sync()
    losses.sync()
    vet(@path, @may_replace)  // A name may have been taken meanwhile.
    remove_old(folder, @may_replace)
  })
}

// Removes all of the old result, or none. A file that can't be removed, as when it's locked, can't
// be renamed either, and a rename can be undone.
fn remove_old(folder: io.Folder, may_replace: Bool) {
  claim if succeeds { are_names_free(may_replace) }

  var moved = List<Part>()
  for part in Part.all {
    if part is :metadata and not may_replace { continue }
    {
      if not folder.exists(part.file) { continue }
      moved.push(part)  // A rename may fail after it has moved the file.
      folder.rename(part.file, part.aside)
    } catch failure {
      for back in reverse moved {
        if not folder.exists(back.file) { folder.rename(back.aside, back.file) }
      }

      fail failure
    }
  }

  // This also clears any that a killed run left.
  for part in Part.all { folder.remove(part.aside, durable: false) }
}

// Passes on a writer for each part. Three names can't change at once, so the metadata is outermost,
// and gets its name last. As the old one went first, no crash leaves either beside the other's
// reports.
fn with_new_files<E>(
  folder: io.Folder,
  may_replace: Bool,
  use: fn(edit Writer, edit Writer, edit Writer) fails E | io.Error,
) {
  with_new_file(folder, :metadata, may_replace, (edit metadata) => {
    with_new_file(folder, :ranges, may_replace, (edit all_ranges) => {
      with_new_file(folder, :losses, may_replace, (edit losses) => {
        use(edit metadata, edit all_ranges, edit losses)
      })
    })
  })
}

// Passes on a writer for a hidden file, which gets its name if `use` succeeds, and is otherwise
// removed.
fn with_new_file<E>(
  folder: io.Folder,
  part: Part,
  may_replace: Bool,
  use: fn(edit Writer) fails E | io.Error,
) {
  options = SaveOptions { mode: 0o666, overwrite: overwrite(part, may_replace) }
  file_changes.with_uncommitted_file_in(folder, part.file, options, pending => {
    // A Writer needs a File, which would close the pending file if it were dropped. So the handle
    // is given back on both paths.
    file = io.File.of(pending.file.into_owner(), folder.name_of(part.file))
    file_changes.write_from(file, 0, (edit writer) => {
      use(edit writer)
      pending.commit()
    }) catch failure {
      _ = file.into_handle().into_id()
      fail failure
    }

    _ = file.into_handle().into_id()
  })
}

// With :any_file, the new file inherits nothing from the old, as in a new folder.
table overwrite(part: Part, may_replace: Bool) -> Overwrite {
  _         | true  => :any_file
  :metadata | false => :nothing
  _         | false => :writable
}
