import file_changes
import system { FakeDisk }
import ./block { Geometry }

with Fs, Disk, FileInfo, FileControl = FakeDisk.new()

// It has four windows, of 512 chunks.
const pool = Commit {
  geometry: Geometry { id: 7, chunk_count: 2000, volume_size: 2000 },
  generation: 2,
  volume_count: 504,
  clock: 1008,
}

fn reference(volume: u16, chunk: u32, fate: Fate = :kept) -> Reference {
  Reference { volume, address: chunk, mapping: Mapping { chunk, born: 1 }, fate }
}

fn take_census(references: [Reference]) -> (List<u16>, Kinship) {
  var census = Census(pool, file_changes.create_unnamed(".")), counts = List.filled(2000, u16(0))
  for each in references {
    had: Mapping? = if each.fate is :gained { none } else { each.mapping }
    has: Mapping? = if each.fate is :dropped { none } else { each.mapping }
    census.note(each.volume, each.address, had, has)
  }

  kinship = census.finish((first, part) => counts[first..first + part.size].copy_from(part))
  (counts, kinship)
}

test "a chunk stays in use if one volume drops it and another gains it" {
  (counts, _) =
    take_census([reference(0, 0, :dropped), reference(0, 1, :dropped), reference(1, 1, :gained)])

  expect counts[..2] == [0, 1]
}

test "sharing with the same third volume isn't sharing" {
  (_, kinship) = take_census([reference(0, 5), reference(1, 5), reference(1, 6), reference(2, 6)])
  expect kinship.share_a_chunk(0, 1) and kinship.share_a_chunk(2, 1)
  expect not kinship.share_a_chunk(0, 2)
}

test "a chunk's second owner is found, even if it's dropped" {
  twin = reference(each(0, 1), 600, each(:kept, :dropped))
  rival = each(
    Reference { ..twin, address: 7 },
    Reference { ..twin, mapping: Mapping { chunk: 600, born: 2 } },
  )

  expect take_census([reference(0, 600), rival]) fails Fault.rival_claims(600)
  expect take_census([rival, reference(0, 600)]) fails Fault.rival_claims(600)
}

test "a chunk's rival owners are found even if all their mappings are borrowed first" {
  borrowed =
    List.filled_by(70_000, i => Reference { ..reference(0, 600, :gained), address: u32(i) })
  lent = borrowed.map(each => Reference { ..each, volume: 1, fate: :kept })
  expect take_census(borrowed + lent) fails Fault.rival_claims(600)
}

// These are at the edges of a set's words, and of windows.
const volumes: List<u16> = [0, 1, 63, 64, 503]
const chunks: List<u32> = [0, 511, 512, 1536, 1999]

type Choice = Int where 0 <= it < 5

test "the counts are of the new mappings, and the sharing is of the old" (
  choices: List<(Choice, Choice, Fate)>,
) {
  all = choices.map(((volume, chunk, fate)) => reference(volumes[volume], chunks[chunk], fate))
  (counts, kinship) = take_census(all)
  var expected = List.filled(2000, u16(0)), mapped = Set<(u16, u32)>()
  for each in all {
    if each.fate != :dropped { expected[each.mapping.chunk] += 1 }
    if each.fate != :gained { mapped.add((each.volume, each.mapping.chunk)) }
  }

  expect counts == expected
  for a in volumes {
    for b in volumes.filter(other => other != a) {
      expect kinship.share_a_chunk(a, b)
        == chunks.any(chunk => mapped.has((a, chunk)) and mapped.has((b, chunk)))
    }
  }
}
