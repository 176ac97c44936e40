// Reads back what `repair` and `resolve` made: an output folder, address by address, and a summary.

import io
import ./image
import ./inspect
import ./model { Verdict }
import ./repair { Outcome }
import ./summary

// Reads what was saved. It expects a consistent pool, and reports that list every address once
// and agree with it. They have to warn exactly if the last commit isn't known.
pub fn verdicts(folder: Path, knows_last_commit: Bool = true) -> List<List<Verdict>> {
  pool = inspect.mount(image.open("{folder}/metadata"))
  _ = pool.check()
  var volumes = List.filled_by(pool.commit.volume_count, volume => {
    gap = Verdict { status: :empty, mapping: none, cause: "" }
    var found = List.filled(pool.commit.geometry.volume_size, gap)
    pool.each_span(volume, span => {
      found[span.start..span.end].fill(Verdict {
        ..gap,
        status: span.status,
        mapping: span.mapping,
      })
    })

    found
  })

  lines = io.read_text("{folder}/ranges.txt").lines()
  var heading: List<Str> = ["# volume first last status cause"]
  if not knows_last_commit {
    heading.push("# no range is certain, and a later snapshot may be missing")
  }

  expect lines.first_items(heading.size) == heading

  var listed = List<(Int, Int, Text)>(), saved = List<(Int, Int, Text)>()
  for line in lines[heading.size..] {
    words = line.words().list()
    [volume, first, last] = words[..3].filter_map(word => word.to_int()) else panic("{line}")
    for address in first..=last {
      listed.push((volume, address, words[3]))
      volumes[volume][address].cause = words[4]
    }
  }

  for volume, found in volumes {
    for address, verdict in found { saved.push((volume, address, verdict.status.name)) }
  }

  expect listed == saved
  expect io.read_text("{folder}/losses.txt").lines()
    == lines.filter(line => not line.contains("recovered") and not line.contains("empty"))
  volumes
}

// What a repair of repaired or resolved metadata has to say.
pub fn inherited(first: [List<Verdict>]) -> List<List<Verdict>> {
  first.map(volume => volume.map(verdict => {
    is_certain = verdict.status is :recovered | :empty
    Verdict { ..verdict, cause: if is_certain { "-" } else { "earlier-repair" } }
  }))
}

// The lines that come between the summary's first and its table.
pub fn verdict_lines(outcome: Outcome) -> List<Text> {
  summary.text(outcome).cut_text("\n\n").0.lines()[1..].map(line => Text(line))
}

pub const no_certainty = "So no range is certain, and a later snapshot would be missing altogether."
