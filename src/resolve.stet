// Saves a pool's metadata with the crew's decisions applied. One walk of the trees writes the new
// ones and the reports. A census of what it saw then gives the counts, and may yet refuse it all.

import file_changes
import io
import ./census { Census }
import ./decisions { Decisions }
import ./destination { Destination, Inputs }
import ./finding { Finding }
import ./image
import ./inspect
import ./original
import ./output { Saved }
import ./ranges
import ./ruling
import ./spill

// How many addresses each action changed.
pub data Changes { accepted: Int = 0, dropped: Int = 0, borrowed: Int = 0 }

fn Changes.note(edit self, found: Finding) {
  length = Int(found.span.end - found.span.start)
  match found.cause {
    some(:accepted) => @accepted += length
    some(:dropped) => @dropped += length
    some(:borrowed(_)) => @borrowed += length
    else => {}
  }
}

pub data Resolution { changes: Changes, saved: Saved }

// Applies the decisions to the pool at `path`, and saves metadata, losses.txt and ranges.txt in
// `folder`.
pub fn resolve(
  path: Path,
  decisions_path: Path,
  folder: Path,
  may_replace: Bool = false,
) -> Resolution {
  // It touches no folder that holds either input.
  claim before io.make_folders(_, _) {
    io.exists(folder) returned false
      or (destination.is_outside(folder, path) and destination.is_outside(folder, decisions_path))
  }

  claim before Destination.save(_, _) {
    io.make_folders(folder, _) returned _
      and destination.would_destroy(folder, path) returned false
      and destination.would_destroy(folder, decisions_path) returned false
  }

  // It only replaces metadata if it's asked to, and changes no name until its inputs have passed.
  claim before Destination.save(target, _) { target.may_replace == may_replace }
  claim before io.Folder.rename(_, _, _, _, _) {
    Decisions.vet returned _ and image.Image.fail_if_changed returned _
  }

  claim before io.Folder.remove(_, _, _) {
    Decisions.vet returned _ and image.Image.fail_if_changed returned _
  }

  claim before file_changes.PendingFile.commit(_) {
    Decisions.vet returned _ and image.Image.fail_if_changed returned _
  }

  // It only succeeds if the lines pass, and the pool is unchanged after its last read.
  claim if succeeds {
    Decisions.vet returned _ and image.Image.fail_if_changed returned _
  }

  claim before image.Image.read(_, _) { image.Image.fail_if_changed never called }
  claim never uses files except [
    files.read,
    io.make_folders,
    io.lock,
    output.save,
    file_changes.create_unnamed,
    spill.Spill.add,
    image.Draft.append,
  ]

  file = image.open(path)
  decisions_file = original.open(decisions_path)
  inputs = Inputs { paths: [path, decisions_path], description: "POOL or DECISIONS" }
  target = destination.reserve(folder, may_replace, inputs)

  pool = inspect.mount(file)
  commit =
    output.commit_after(pool.commit.generation, pool.commit.geometry, pool.commit.volume_count)
  var decided = Decisions(pool.commit)
  decisions_file.file.each_line(line => decided.add_line(line))

  // Everything happens inside the save, so a refusal changes no file.
  var changes = Changes {}
  heading = ranges.heading(knows_last_commit: true)
  saved = output.save(target, pool.file, commit, heading, (edit out, report) => {
    var census = Census(pool.commit, file_changes.create_unnamed(folder))
    for volume in u16(0)..commit.volume_count {
      out.add_volume(
        report,
        add => ruling.each_finding(pool, volume, decided.list, (found, had) => {
          add(found)
          census.note(volume, found.span.start, had, found.span.mapping)
          changes.note(found)
        }),
      )
    }

    kinship = census.finish((first_chunk, counts) => out.add_counts(first_chunk, counts))
    decided.vet((borrower, lender) => kinship.share_a_chunk(borrower, lender))
    pool.file.fail_if_changed()
    decisions_file.fail_if_changed()
  })

  Resolution { changes, saved }
}
