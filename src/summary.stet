// Words the outcome of a repair, or of the crew's decisions.

import unicode
import ./ranges { Totals }
import ./repair { Outcome }
import ./resolve { Changes, Resolution }

pub fn is_complete(volumes: [Totals]) -> Bool {
  volumes.all(totals => totals.doubtful == 0 and totals.lost == 0)
}

pub fn text(outcome: Outcome) -> Text {
  chunk_count = outcome.survey.commit.geometry.chunk_count
  closing = closing_lines(outcome.volumes, outcome.generation, outcome.used_chunks, chunk_count)
  [scan_lines(outcome), volume_table(outcome.volumes), closing].join("\n")
}

pub fn resolution_text(resolution: Resolution) -> Text {
  Resolution { commit, changes, volumes, used_chunks } = resolution
  closing = closing_lines(volumes, commit.generation, used_chunks, commit.geometry.chunk_count)
  [changes_line(changes), volume_table(volumes), closing].join("\n")
}

fn changes_line(changes: Changes) -> Text {
  accepted = changes.accepted.with_commas()
  dropped = changes.dropped.with_commas()
  borrowed = changes.borrowed.with_commas()
  "Addresses changed: {accepted} accepted, {dropped} dropped and {borrowed} borrowed.\n"
}

fn scan_lines(outcome: Outcome) -> Text {
  found = outcome.survey
  var lines = "Scanned {found.blocks.with_noun("block", "blocks")}: {found.damaged_blocks.with_commas()} damaged"
  if found.foreign_blocks > 0 {
    lines.add(", {found.foreign_blocks.with_commas()} from other pools")
  }

  lines.add(
    if found.has_superblock {
      ". The superblock survives.\n"
    } else {
      ". The superblock is gone.\n"
    }
  )

  if found.set_aside.blocks > 0 {
    blocks = found.set_aside.blocks.with_noun("block", "blocks")
    lines.add("Set aside {blocks} of the unfinished generation {found.generations.newest}.\n")
  }

  lines + last_commit_lines(outcome)
}

fn last_commit_lines(outcome: Outcome) -> Text {
  found = outcome.survey
  newest = found.commit.generation
  if found.is_last_commit { return "The pool's last commit was generation {newest}.\n" }

  warning = "So no range is certain, and a later snapshot would be missing altogether.\n"
  if found.is_written_twice { return "Generation {newest} was written twice.\n{warning}" }
  if outcome.hints.generation is some(told) {
    return "No block of generation {told} survives.\n{warning}"
  }

  var lines =
    "Generation {newest} is the newest that survives, but it may not have been the last.\n{warning}"
  lines.add(
    "If the host's logs show that it was the last, repair again with --generation {newest}.\n"
  )
  if found.generations.may_end_in_cut() {
    lines.add("If they show that it never finished, repair again with --generation {newest - 1}.\n")
  }

  lines
}

fn volume_table(volumes: [Totals]) -> Text {
  var rows: List<List<Text>> = [["volume", "recovered", "empty", "doubtful", "lost"]]
  for volume, totals in volumes {
    numbers = [volume, totals.recovered, totals.empty, totals.doubtful, totals.lost]
    rows.push(numbers.map(number => number.with_commas()))
  }

  unicode.format_table(rows, [unicode.Align.right; 5])
}

fn closing_lines(volumes: [Totals], generation: u32, used_chunks: Int, chunk_count: Int) -> Text {
  capacity = chunk_count.with_noun("chunk", "chunks")
  saved = "The new metadata is generation {generation}, and uses {used_chunks.with_commas()} of {capacity}."
  if is_complete(volumes) { return "{saved}\nNothing is doubtful or lost." }

  doubtful = volumes.sum(totals => totals.doubtful).with_commas()
  lost = volumes.sum(totals => totals.lost).with_commas()
  "{saved}\nAddresses that remain uncertain: {doubtful} doubtful and {lost} lost. See losses.txt."
}
