// Writes what goes in an output folder: each volume's new tree, and the two reports.

import io
import ./audit { Audit }
import ./block { Commit, Geometry, Pointer }
import ./builder { Builder }
import ./finding { Finding }
import ./image { Draft }
import ./ranges { Ledger, Range, Totals }

pub type NoGenerationLeft {}

pub NoGenerationLeft is Shown {
  fn text(self) -> LogLine { "the pool has used up its generation numbers" }
}

// New metadata is one commit that rewrites every volume.
pub fn commit_after(last: u32, geometry: Geometry, volume_count: u16) -> Commit {
  generation = last.checked_add(1) else fail NoGenerationLeft {}
  Commit { geometry, generation, volume_count, clock: u64(volume_count) * u64(generation) }
}

// Each of a volume's findings goes to both the new tree and the report, so the two can't disagree.
pub type VolumeWriter { volume: u16, size: u32, builder: Builder, ledger: Ledger = Ledger() }

pub fn VolumeWriter.new(commit: Commit, volume: u16) -> VolumeWriter {
  VolumeWriter { volume, size: commit.geometry.volume_size, builder: Builder(commit, volume) }
}

pub inline fn VolumeWriter.add(
  edit self,
  found: Finding,
  edit draft: Draft,
  edit references: Audit,
  report: fn(Int, Range) fails io.Error,
) {
  @builder.add(found.span, edit draft)
  if found.span.mapping is some(mapping) { references.note_mapping(mapping.chunk) }
  if @ledger.add(found) is some(closed) { report(@volume, closed) }
}

// Returns the new tree's root, and how many addresses have each status.
pub fn VolumeWriter.finish(
  take self,
  edit draft: Draft,
  report: fn(Int, Range) fails io.Error,
) -> (Pointer, Totals) {
  report(@volume, @ledger.finish(@size))
  (@builder.finish(edit draft), @ledger.totals)
}
