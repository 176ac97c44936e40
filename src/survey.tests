import system { FakeDisk }
import ./block { Place }
import ./fixtures { branch, commit_at, foreign, label, lay_out, leaf, superblock }

with Fs, Disk, FileInfo, FileControl = FakeDisk.new()

test "a scan lists each level's nodes, and keeps the newest tally" {
  file = lay_out([(2, leaf(3, 0, 10, tally: 50)), (3, branch(1, [(5, 1, 0)])), (5, leaf(1, 0, 30))])
  survey = scan(file, Hints {})
  expect survey.blocks == 6 and survey.damaged_blocks == 3 and not survey.has_superblock
  expect survey.commit == commit_at(3) and survey.volumes[0].tally == 50
  expect survey.volumes[0].levels.map(level => level.map(node => node.block)) == [[2, 5], [3]]
}

test "only a label, the superblock or the crew can say which commit was the last" {
  node = (u32(9), leaf(3, 0, 30))
  expect not scan(lay_out([node]), Hints {}).is_up_to_date(0)
  expect not scan(lay_out([(1, label(2)), node]), Hints {}).is_up_to_date(0)
  expect scan(lay_out([(1, label(3)), node]), Hints {}).is_up_to_date(0)
  expect scan(lay_out([(0, superblock(3)), node]), Hints {}).is_up_to_date(0)
  expect scan(lay_out([node]), Hints { generation: 3 }).is_up_to_date(0)
  expect not scan(lay_out([(1, label(3)), node]), Hints { generation: 4 }).is_up_to_date(0)
  expect scan(lay_out([node]), Hints { generation: 2 }) fails Refusal.generation_too_low(3)
}

test "the clock shows whether a volume was idle, or lost a whole commit" {
  place = Place { volume: 1, level: 0, low: 0, high: 30, tally: 0 }
  for (clock, was_idle) in [(u64(2 + 5), true), (u64(4 + 5), false)] {
    last = Block {
      commit: Commit { ..commit_at(5), volume_count: 2, clock },
      body: :leaf(place, []),
    }

    survey = scan(lay_out([(2, leaf(2, 0, 30)), (3, last)]), Hints { generation: 5 })
    expect survey.is_up_to_date(0) == was_idle and survey.is_up_to_date(1)
  }
}

test "another pool's blocks are never mixed in" {
  mixed: List<(u32, Block)> = [
    (2, foreign(leaf(9, 0, 30))),
    (3, leaf(3, 0, 30)),
    (5, foreign(leaf(8, 0, 30))),
  ]
  expect scan(lay_out(mixed), Hints {}) fails Refusal.several_pools([_, _])
  expect scan(lay_out(mixed), Hints { pool_at: 4 }) fails Refusal.no_pool_at(4)

  chosen = scan(lay_out(mixed), Hints { pool_at: 3 })
  expect chosen.commit == commit_at(3) and chosen.foreign_blocks == 2
  expect scan(lay_out([(u32(0), superblock(3))] + mixed), Hints {}).commit == commit_at(3)
  expect scan(lay_out([]), Hints {}) fails Refusal.no_pool
}
