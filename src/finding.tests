import system { FakeDisk }
import ./fixtures { lay_out, leaf, mapped, unmapped }
import ./plan { Standing }
import ./survey { Sighting }

with Fs, Disk, FileInfo, FileControl = FakeDisk.new()

// Describes the findings for the addresses 4..20 of a leaf that covers 0..30.
fn findings(standing: Standing?) -> List<Text> {
  marked = Span { ..mapped(8, 3, 1), status: :doubtful }
  gone = unmapped(15, 25, :lost)
  file = lay_out([
    (2, leaf(6, 0, 30, [mapped(3, 1, 1), mapped(7, 2, 1), marked, gone, mapped(29, 4, 1)])),
  ])
  sighting = Sighting { block: 2, generation: 6, low: 0, high: 30 }
  piece = Piece {
    low: 4,
    high: 20,
    source: standing.map(each => Source { leaf: sighting, standing: each }),
  }

  var lines = List<Text>()
  each_finding(file, piece, Losers.new(), found => {
    cause = if found.cause is some(why) { " {why}" } else { "" }
    lines.push("{found.span.start}..{found.span.end} {found.span.status.name}{cause}")
  })

  lines
}

test "a current leaf is believed, and an earlier repair's marks are kept" {
  expect findings(:current) == [
    "4..7 empty",
    "7..8 recovered",
    "8..9 doubtful earlier-repair",
    "9..15 empty",
    "15..20 lost earlier-repair",
  ]
}

test "an older leaf's gaps are as doubtful as its mappings" {
  expect findings(:superseded)[..2] == ["4..7 doubtful superseded:6", "7..8 doubtful superseded:6"]
  expect findings(:unconfirmed)[3] == "9..15 doubtful unconfirmed:6"
}

test "a range with no leaf is lost" { expect findings(none) == ["4..20 lost no-node"] }
