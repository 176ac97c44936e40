// Words the outcome of a repair, or of the crew's decisions.

import unicode
import ./output { Saved }
import ./ranges { Totals }
import ./repair { Outcome }
import ./resolve { Changes, Resolution }
import ./survey { Generations, Survey }

pub fn text(outcome: Outcome) -> Text { with_totals(scan_lines(outcome.survey), outcome.saved) }

pub fn resolution_text(resolution: Resolution) -> Text {
  with_totals(changes_line(resolution.changes), resolution.saved)
}

fn with_totals(opening: Str, saved: Saved) -> Text {
  "{opening}\n{volume_table(saved.volumes)}\n{closing_lines(saved)}"
}

fn changes_line(changes: Changes) -> Text {
  accepted = changes.accepted.with_commas()
  dropped = changes.dropped.with_commas()
  borrowed = changes.borrowed.with_commas()
  "Addresses changed: {accepted} accepted, {dropped} dropped and {borrowed} borrowed.\n"
}

fn scan_lines(found: Survey) -> Text {
  var lines = "Scanned {found.blocks.with_noun("block", "blocks")}: {found.damaged_blocks.with_commas()} damaged"
  if found.foreign_blocks > 0 {
    lines.add(", {found.foreign_blocks.with_commas()} from other pools")
  }

  lines.add(
    if found.has_superblock {
      ". The superblock survives.\n"
    } else {
      ". The superblock is gone.\n"
    }
  )

  if found.set_aside.blocks > 0 {
    blocks = found.set_aside.blocks.with_noun("block", "blocks")
    lines.add("Set aside {blocks} of the unfinished generation {found.generations.newest}.\n")
  }

  lines + last_commit_lines(found)
}

fn last_commit_lines(found: Survey) -> Text {
  newest = found.commit.generation
  warning = "So no range is certain, and a later snapshot would be missing altogether.\n"
  match found.last_commit {
    :known => "The pool's last commit was generation {newest}.\n"
    :written_twice => "Generation {newest} was written twice.\n{warning}"
    :gone(named) => "No block of generation {named} survives.\n{warning}"
    :unlabeled => {
      doubt = "Generation {newest} is the newest that survives, but it may not have been the last."
      "{doubt}\n{warning}{advice_lines(found.generations)}"
    }
  }
}

fn advice_lines(generations: Generations) -> Text {
  newest = generations.newest
  advice =
    "If the host's logs show that it was the last, repair again with --generation {newest}.\n"
  if not generations.may_end_in_cut() { return advice }
  "{advice}If they show that it never finished, repair again with --generation {newest - 1}.\n"
}

fn volume_table(volumes: [Totals]) -> Text {
  var rows: List<List<Text>> = [["volume", "recovered", "empty", "doubtful", "lost"]]
  for volume, totals in volumes {
    numbers = [volume, totals.recovered, totals.empty, totals.doubtful, totals.lost]
    rows.push(numbers.map(number => number.with_commas()))
  }

  unicode.format_table(rows, [unicode.Align.right; 5])
}

fn closing_lines(saved: Saved) -> Text {
  used = saved.used_chunks.with_commas()
  capacity = Int(saved.commit.geometry.chunk_count).with_noun("chunk", "chunks")
  usage = "The new metadata is generation {saved.commit.generation}, and uses {used} of {capacity}."
  if saved.is_complete() { return "{usage}\nNothing is doubtful or lost." }

  doubtful = saved.volumes.sum(totals => totals.doubtful).with_commas()
  lost = saved.volumes.sum(totals => totals.lost).with_commas()
  "{usage}\nAddresses that remain uncertain: {doubtful} doubtful and {lost} lost. See losses.txt."
}
