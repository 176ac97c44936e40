// Runs the passes of a repair. The last one is here: it reads the chosen leaves again, and adds
// their findings to the output.

import file_changes
import io
import ./block { Commit }
import ./destination { Destination, Inputs }
import ./finding
import ./image
import ./output { Saved }
import ./plan { Piece }
import ./ranges
import ./recount
import ./spill
import ./survey { Hints, Survey }

pub data Outcome { survey: Survey, saved: Saved }

// Repairs the pool at `path`, and saves metadata, losses.txt and ranges.txt in `folder`.
pub fn repair(path: Path, folder: Path, hints: Hints, may_replace: Bool = false) -> Outcome {
  // It touches no folder that holds the original.
  claim before io.make_folders(_, _) {
    io.exists(folder) returned false or destination.is_outside(folder, path)
  }

  claim before Destination.save(_, _) {
    io.make_folders(folder, _) returned _ and destination.would_destroy(folder, path) returned false
  }

  // It only replaces metadata if it's asked to, and changes no name until its input has passed.
  claim before Destination.save(target, _) { target.may_replace == may_replace }
  claim before io.Folder.rename(_, _, _, _, _) { image.Image.fail_if_changed returned _ }
  claim before io.Folder.remove(_, _, _) { image.Image.fail_if_changed returned _ }
  claim before file_changes.PendingFile.commit(_) { image.Image.fail_if_changed returned _ }

  // It scans the file once, and only succeeds if that's unchanged after its last read.
  claim image.Image.each_block.calls.size <= 1
  claim if succeeds { image.Image.fail_if_changed returned _ }
  claim before image.Image.each_block(_, _) { image.Image.fail_if_changed never called }
  claim before image.Image.read(_, _) { image.Image.fail_if_changed never called }
  claim never uses files except [
    files.read,
    io.make_folders,
    io.lock,
    output.save,
    file_changes.create_unnamed,
    spill.Spill.add,
    image.Draft.append,
  ]

  file = image.open(path)
  inputs = Inputs { paths: [path], description: "the damaged pool" }
  target = destination.reserve(folder, may_replace, inputs)

  found = survey.scan(file, hints)
  commit = next_commit(found, hints)
  var plans = List<List<Piece>>()
  for volume in 0..found.volumes.size { plans.push(plan.plan(file, found, volume)) }

  heading = ranges.heading(found.knows_last_commit())
  saved = output.save(target, file, commit, heading, (edit out, report) => {
    claims = recount.collect(file, found, plans, file_changes.create_unnamed(folder))
    losers = claims.settle((first_chunk, counts) => out.add_counts(first_chunk, counts))
    for pieces in plans {
      out.add_volume(
        report,
        add => for piece in pieces { finding.each_finding(file, piece, losers, add) },
      )
    }

    file.fail_if_changed()
  })

  Outcome { survey: found, saved }
}

// The new metadata comes after any commit that's known, even an unfinished one, so that it would
// outrank the old nodes if it were copied over them.
fn next_commit(found: Survey, hints: Hints) -> Commit {
  last = max(hints.generation else 0, found.generations.newest)
  output.commit_after(last, found.commit.geometry, u16(found.volumes.size))
}
