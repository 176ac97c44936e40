// Turns findings and reference counts into what a result says: the new metadata, the lines of both
// reports, and the totals for the summary.

import file_changes { PendingFile, Writer }
import io
import ./audit { Audit }
import ./block { Commit, Geometry, Pointer }
import ./builder { Builder }
import ./destination { Destination }
import ./finding { Finding }
import ./image { Draft, Head, Image }
import ./ranges { Ledger, Range, Totals }

pub type NoGenerationLeft {}

pub NoGenerationLeft is Shown {
  fn text(self) -> LogLine { "the pool has used up its generation numbers" }
}

// New metadata is one commit that rewrites every volume.
pub fn commit_after(last: u32, geometry: Geometry, volume_count: u16) -> Commit {
  generation = last.checked_add(1) else fail NoGenerationLeft {}
  Commit { geometry, generation, volume_count, clock: u64(volume_count) * u64(generation) }
}

// What the new metadata holds.
pub data Saved { commit: Commit, volumes: List<Totals> = [], used_chunks: Int = 0 }

pub fn Saved.is_complete(self) -> Bool {
  @volumes.all(totals => totals.doubtful == 0 and totals.lost == 0)
}

// Saves the volumes and the counts that `fill` adds, and the ranges that it reports. The metadata
// is as long as the pool that it comes from, so that copying it there leaves no old block.
pub fn save<E>(
  target: Destination,
  pool: Image,
  commit: Commit,
  heading: Str,
  fill: fn(edit Output, fn(u16, Range) fails io.Error) fails E | io.Error,
) -> Saved {
  // No name changes until the metadata is whole.
  claim before io.Folder.rename(_, _, _, _, _) { Draft.finish returned _ }
  claim before io.Folder.remove(_, _, _) { Draft.finish returned _ }
  claim before PendingFile.commit(_) { Draft.finish returned _ }

  // Nothing is saved until the metadata has been padded to the pool's length.
  claim before PendingFile.commit(_) {
    last Image.length(_) returned blocks and Draft.pad(_, _, blocks) returned _
  }

  // It only makes files through the destination, whose claims say what may be replaced.
  claim never uses files except [files.read, Destination.save, Writer.add, Writer.rewrite, fill]

  length = pool.length()
  var saved = Saved { commit }
  target.save((edit metadata, edit all_ranges, edit losses) => {
    all_ranges.add(heading)
    losses.add(heading)
    var output = Output { draft: Draft(metadata.take()), saved }
    fill(edit output, (volume, range) => {
      line = range.line(volume)
      all_ranges.add(line)
      if range.is_uncertain() { losses.add(line) }
    })

    saved = output.saved
    metadata = output.finish(length)
  })

  saved
}

// New metadata that's being written. Its counts may come before its volumes or after, but not
// between.
pub type Output { draft: Draft, saved: Saved, roots: List<Pointer> = [], audit: Audit = Audit() }

// Adds the reference counts of some consecutive chunks.
pub fn Output.add_counts(edit self, first_chunk: u32, counts: [u16]) {
  @saved.used_chunks += counts.count(count => count > 0)
  @audit.note_counts(first_chunk, counts)
  @draft.append_counts(@saved.commit, first_chunk, counts)
}

// Adds the next volume, whose findings `each_finding` has to pass on in order. Each goes to both
// the new tree and the report, so the two can't disagree.
pub fn Output.add_volume<E>(
  edit self,
  report: fn(u16, Range) fails io.Error,
  each_finding: fn(fn(Finding) fails io.Error) fails E | io.Error,
) {
  volume = u16(@roots.size)
  var builder = Builder(@saved.commit, volume), ledger = Ledger()
  each_finding(found => {
    builder.add(found.span, edit @draft)
    if found.span.mapping is some(mapping) { @audit.note_mapping(mapping.chunk) }
    if ledger.add(found) is some(closed) { report(volume, closed) }
  })

  report(volume, ledger.finish(@saved.commit.geometry.volume_size))
  @roots.push(builder.finish(edit @draft))
  @saved.volumes.push(ledger.totals)
}

// Pads the metadata to this many blocks, and gives its writer back.
fn Output.finish(take self, length: Int) -> Writer {
  if not @audit.is_balanced() { panic("the reference counts don't match the mappings") }
  @draft.pad(@saved.commit, length)
  (take @draft).finish(Head { commit: @saved.commit, roots: @roots })
}
