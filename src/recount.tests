import system { FakeDisk }
import ./block { Block, Commit, Place }
import ./fixtures { branch, commit_at, label, lay_out, leaf, mapped }
import ./survey { Hints }

with Fs, Disk, FileInfo, FileControl = FakeDisk.new()

// Returns each chunk that's in use with its count, and the block and slot of each loser.
fn settled(
  blocks: [(u32, Block)],
  generation: u32? = none,
) -> (List<(Int, Int)>, List<(Int, Int)>) {
  file = lay_out(blocks)
  found = survey.scan(file, Hints { generation })
  plans = List.filled_by(found.volumes.size, volume => plan.plan(file, found, volume))
  var used = List<(Int, Int)>()
  losers = collect(file, found, plans, io.open_to_write("scratch")).settle((first, counts) => {
    for i, count in counts {
      if count > 0 { used.push((first + i, count)) }
    }
  })

  (used, losers.tickets.list().map(each => (each / block.max_fanout, each % block.max_fanout)))
}

test "a stale mapping loses a chunk that has been reused" {
  (used, losers) = settled([
    (1, label(3)),
    (2, leaf(1, 0, 10, [mapped(1, 40, 1), mapped(2, 99, 1)])),
    (3, leaf(3, 10, 30, [mapped(15, 99, 3)])),
    (5, branch(3, [(9, 2, 0), (3, 3, 10)])),
  ])
  expect used == [(40, 1), (99, 1)] and losers == [(2, 1)]
}

test "it loses it even if only another stale leaf shows that" {
  (used, losers) = settled([
    (1, label(4)),
    (2, leaf(1, 0, 10, [mapped(1, 40, 1), mapped(2, 99, 1)])),
    (3, leaf(3, 10, 30, [mapped(15, 99, 3)])),
    (5, leaf(4, 10, 30)),
  ])
  expect used == [(40, 1)] and losers == [(2, 1)]
}

test "or only a leaf of an unfinished snapshot, whether this repair or an earlier one set it aside" {
  snapshot = Block {
    commit: Commit { ..commit_at(3), volume_count: 2 },
    body: :leaf(Place { volume: 1, level: 0, low: 0, high: 30, tally: 90 }, [
      mapped(1, 40, 1),
      mapped(15, 99, 3),
      mapped(16, 50, 3),
    ]),
  }

  last = each(u32(2), 4)
  stale = leaf(1, 0, 10, [mapped(1, 40, 1), mapped(2, 99, 1)])
  (used, losers) = settled([(1, label(last)), (2, stale), (3, snapshot)], last)
  expect used == [(40, 1)] and losers == [(2, 1)]
}

test "a current mapping that's beaten takes its rival down with it" {
  (used, losers) = settled([
    (1, label(3)),
    (2, leaf(3, 0, 30, [mapped(1, 40, 1), mapped(2, 99, 1), mapped(15, 99, 3)])),
  ])
  expect used == [(40, 1)] and losers == [(2, 1), (2, 2)]
}

test "a mapping that an earlier repair doubted doesn't, though its leaf is current" {
  doubted = Span { ..mapped(2, 99, 1), status: :doubtful }
  (used, losers) = settled([(1, label(3)), (2, leaf(3, 0, 30, [doubted, mapped(15, 99, 3)]))])
  expect used == [(99, 1)] and losers == [(2, 0)]
}

test "a chunk that had two owners is lost, even if one has since let it go" {
  born = each(u32(1), 2)
  (used, losers) = settled([
    (1, label(3)),
    (2, leaf(1, 0, 10, [mapped(1, 40, 1), mapped(2, 99, 1)])),
    (3, leaf(2, 10, 30, [mapped(15, 99, born)])),
    (5, leaf(3, 10, 30, tally: 70)),
  ])
  expect used == [(40, 1)] and losers == [(2, 1)]
}

test "so is one whose first owner has let it go, or is in doubt" {
  // Address 2 still had chunk 99 when generation 2 gave it to address 15.
  (used, losers) = settled([
    (1, label(3)),
    (2, leaf(2, 0, 10, [mapped(2, 99, 1)])),
    (3, leaf(2, 10, 30, [mapped(15, 99, 2)])),
    (5, leaf(3, 0, 10, tally: 70)),
  ])
  expect used == [] and losers == [(3, 0)]

  unlabeled = settled([(2, leaf(3, 0, 30, [mapped(2, 99, 1), mapped(15, 99, 3)]))])
  expect unlabeled.0 == [] and unlabeled.1 == [(2, 0), (2, 1)]
}

test "the hidden part of a leaf isn't counted" {
  (used, losers) = settled([
    (2, leaf(1, 0, 30, [mapped(9, 1, 1), mapped(10, 2, 1), mapped(19, 3, 1), mapped(20, 4, 1)])),
    (3, leaf(2, 10, 20, [mapped(10, 2, 1)])),
  ])
  expect used == [(1, 1), (2, 1), (4, 1)] and losers == []
}

test "a spilled claim reads back" (
  chunk: u32,
  terms: Claim,
  leaf_block: u32,
  slot: u8,
  is_witness: Bool,
) {
  leaf_sighting = Sighting { block: leaf_block, generation: 1, low: 0, high: 1 }
  filed = Filed { chunk, terms, ticket: ticket(leaf_sighting, slot), is_witness }
  bits = spill.window_bits(u32.max_value())
  first = (chunk >> bits) << bits
  expect from_record(to_record(filed, first), first) == filed
}
