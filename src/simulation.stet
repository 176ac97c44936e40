// Makes a pool's metadata by simulating its life: writes, discards and snapshots, over many
// commits.
//
// A write always goes to a new chunk, and freed chunks and blocks are reused. So the file ends up
// with what makes a repair hard: stale nodes, which point to chunks that now belong to others.

import cli
import crc
import random
import ./block { Body, Commit, Geometry, Mapping, Pointer }
import ./image { Draft, Head }
import ./tree { Change, Fanout, Retired, Tree }

pub type Positive = u32 where it >= 1
pub type Percent = Int where 0 <= it <= 100

// The most addresses that one write or discard covers.
const longest_request = 32

pub data Workload {
  seed: Int = 1,               // the same seed and options make the same pool
  volumes: Positive = 3,       // volumes that the pool starts with
  snapshots: u32 = 1,          // snapshots that are taken along the way
  size: Positive = 200_000,    // addresses in each volume
  chunks: Positive = 500_000,  // chunks in the pool
  fill: Percent = 50,          // about what percent of each volume the first commit writes
  generations: Positive = 30,  // commits
  requests: u32 = 10,          // writes and discards that a busy volume gets in each later commit
  fanout: Fanout = 252,        // most items in a node. A small one makes deep trees
}
  where Int(volumes) + snapshots <= block.max_volumes,
    "a pool can have at most 504 volumes and snapshots"

pub Workload is cli.Cli

// Hands out the pool's chunks, and counts the mappings to each one that has ever been used.
type Chunks { capacity: u32, counts: List<u16> = [], freed: Deque<u32> = Deque() }

fn Chunks.allocate(edit self) -> u32? {
  if @freed.pop_front() is some(chunk) {
    @counts[chunk] = 1
    return chunk
  }

  if @counts.size == @capacity { return none }
  @counts.push(1)
  u32(@counts.size - 1)
}

fn Chunks.release(edit self, chunk: u32) {
  @counts[chunk] -= 1
  if @counts[chunk] == 0 { @freed.push_back(chunk) }
}

// Hands out metadata blocks. The block that was freed longest ago is reused first, and only once a
// third of the file is stale.
type Blocks { appended: Int = 0, freed: Deque<u32> = Deque() }

fn Blocks.put(edit self, edit draft: Draft, commit: Commit, body: Body) -> u32 {
  if @freed.size > @appended / 3 and @freed.pop_front() is some(number) {
    draft.overwrite(number, commit, body)
    return number
  }

  @appended += 1
  draft.append(commit, body)
}

pub type Pool {
  workload: Workload,
  rng: random.Rng,
  geometry: Geometry,
  snapshot_generations: List<u32>,
  chunks: Chunks,
  blocks: Blocks = Blocks {},
  pub readonly trees: List<Tree>,
  pub readonly refused_writes: Int = 0,  // Writes that found the pool full.
}

pub fn Pool.new(workload: Workload) -> Pool {
  var rng = random.new(workload.seed)

  // Workloads that share a seed still make different pools, whose blocks mustn't be mixed.
  id = crc.crc64(rng.next(), "{workload}")
  geometry = Geometry { id, chunk_count: workload.chunks, volume_size: workload.size }
  snapshot_generations =
    List.filled_by(workload.snapshots, _ => u32(rng.between(1, workload.generations)))
  Pool {
    workload,
    rng,
    geometry,
    snapshot_generations,
    chunks: Chunks { capacity: workload.chunks },
    trees: List.filled(workload.volumes, Tree.new(workload.size, workload.fanout)),
  }
}

// Lives through the whole workload.
pub fn Pool.run(edit self, edit draft: Draft) -> Head {
  @run_until(@workload.generations, edit draft)
}

// Stops after the commit `last`. A real pool would update its counts, labels and superblock in
// place at each commit, so writing them just once, at the end, leaves the same file.
pub fn Pool.run_until(edit self, last: Positive, edit draft: Draft) -> Head {
  var head = @commit(1, edit draft)
  for previous in u32(1)..last { head = @commit(previous + 1, edit draft) }
  draft.append_counts(head.commit, 0, @chunks.counts)
  head
}

fn Pool.commit(edit self, generation: u32, edit draft: Draft) -> Head {
  var retired = Retired {}
  for volume in 0..@trees.size {
    changes = if generation == 1 { @first_changes() } else { @later_changes(generation) }
    @trees[volume].apply(changes, edit retired)
  }

  for _ in 0..@snapshot_generations.count(each => each == generation) { @take_snapshot() }

  commit = Commit {
    geometry: @geometry,
    generation,
    volume_count: u16(@trees.size),
    clock: u64(@trees.sum(each => Int(each.generation() else generation))),
  }

  var roots = List<Pointer>()
  for volume in 0..@trees.size {
    roots.push(
      @trees[volume].store(u16(volume), generation, body => @blocks.put(edit draft, commit, body))
    )
  }

  // What a commit frees can't be reused until that commit is over.
  for number in retired.blocks { @blocks.freed.push_back(number) }
  for chunk in retired.chunks { @chunks.release(chunk) }
  Head { commit, roots }
}

fn Pool.take_snapshot(edit self) {
  snapshot = @trees[@rng.below(@trees.size)].snapshot()
  snapshot.each_span(span => if span.mapping is some(mapping) {
    @chunks.counts[mapping.chunk] += 1
  })

  @trees.push(snapshot)
}

// Cuts the volume into runs, and writes some of them.
fn Pool.first_changes(edit self) -> List<Change> {
  var changes = List<Change>(), start = 0
  while start < @workload.size {
    end = min(start + @rng.between(1, @longest_run()), @workload.size)
    if @rng.below(100) < @workload.fill { @write(start, end, 1, edit changes) }
    start = end
  }

  changes
}

// A volume is idle in one commit out of three. Otherwise a quarter of its requests are discards.
fn Pool.later_changes(edit self, generation: u32) -> List<Change> {
  var changes = List<Change>(), covered = 0
  if @rng.below(3) == 0 { return changes }

  starts = List.filled_by(@workload.requests, _ => @rng.below(@workload.size)).sorted()
  for start in starts {
    if start < covered { continue }
    covered = min(start + @rng.between(1, @longest_run()), @workload.size)
    if @rng.below(4) > 0 {
      @write(start, covered, generation, edit changes)
    } else {
      for address in start..covered {
        changes.push(Change { address: u32(address), mapping: none })
      }
    }
  }

  changes
}

// Runs are shorter in a tiny volume, so that one doesn't cover most of it.
fn Pool.longest_run(self) -> Int { min(longest_request, Int(@workload.size).ceil_div(8)) }

fn Pool.write(edit self, start: Int, end: Int, generation: u32, edit changes: List<Change>) {
  for address in start..end {
    if @chunks.allocate() is some(chunk) {
      changes.push(Change { address: u32(address), mapping: Mapping { chunk, born: generation } })
    } else {
      @refused_writes += 1
    }
  }
}

test "two pools are taken for one exactly if they have the same workload" (seed: Int) {
  first = Workload { seed: seed / 2 }
  second = each(
    first,
    Workload { ..first, seed: first.seed + 1 },
    Workload { ..first, volumes: 2 },
    Workload { ..first, snapshots: 2 },
    Workload { ..first, size: 2 },
    Workload { ..first, chunks: 2 },
    Workload { ..first, fill: 2 },
    Workload { ..first, generations: 2 },
    Workload { ..first, requests: 2 },
    Workload { ..first, fanout: 2 },
  )

  expect (Pool(first).geometry == Pool(second).geometry) == (first == second)
}
