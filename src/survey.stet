// The first pass of a repair, which reads every block and keeps 16 bytes about each valid node.

import system
import ./block { Block, Commit, Geometry }
import ./image { Image }

// A node: where it is, when it was written, and the addresses `low..high` that it describes.
pub data Sighting { block: u32, generation: u32, low: u32, high: u32 } where low < high

// What survives of one volume's tree, in all its generations.
pub data Remains {
  levels: List<List<Sighting>> = [[]],  // Leaves come first. Each level is in order of block.
  generation: u32 = 0,  // The latest generation that's known to have changed the volume.
  tally: u64? = none,  // The tally at that generation, if any of its nodes survives.
}

// What the crew knows and the blocks may not show.
pub data Hints { generation: u32? = none, pool_at: u32? = none }

pub data Survey {
  commit: Commit,        // The newest that left a trace.
  is_last_commit: Bool,  // Whether it's certain that none came after it.
  has_superblock: Bool,
  volumes: List<Remains>,
  blocks: Int,
  damaged_blocks: Int,
  foreign_blocks: Int,
}

pub data Candidate { first_block: u32, blocks: Int }

pub type Refusal =
  | no_pool
  | several_pools(List<Candidate>)
  | no_pool_at(u32)
  | later_generation(u32)

pub Refusal is Shown {
  fn text(self) -> LogLine {
    match self {
      :no_pool => "no block of a pool survives"
      :several_pools(pools) => {
        choices = pools.map(pool => "--pool-at {pool.first_block} has {pool.blocks}").join(", ")
        "there are blocks of several pools, so choose one: {system.unquoted_line(choices)}"
      }
      :no_pool_at(number) => "--pool-at names block {number}, which is damaged or missing"
      :later_generation(found) => "--generation is too low, since a block has generation {found}"
    }
  }
}

// The valid blocks that have one geometry.
type Finds {
  candidate: Candidate,
  newest: Commit,
  labeled_generation: u32 = 0,
  has_superblock: Bool = false,
  volumes: List<Remains> = [],
}

pub fn scan(file: Image, hints: Hints) -> Survey {
  var pools = Map<Geometry, Finds>(), blocks = 0, damaged_blocks = 0
  var chosen: Geometry? = none
  file.each_block((number, bytes) => {
    blocks += 1
    if block.decode(number, bytes) is some(found) {
      if number == (hints.pool_at else 0) { chosen = found.commit.geometry }
      first = Finds {
        candidate: Candidate { first_block: number, blocks: 0 },
        newest: found.commit,
      }

      pools.get_or_insert(found.commit.geometry, first).note(number, found)
    } else {
      damaged_blocks += 1
    }
  })

  geometry = chosen else only_pool(pools, hints)
  finds = pools.swap_remove(geometry) else panic("the chosen pool has a block")
  newest = finds.newest.generation
  if hints.generation is some(told) and told < newest { fail Refusal.later_generation(newest) }

  Survey {
    commit: finds.newest,
    is_last_commit: (hints.generation else finds.labeled_generation) == newest,
    has_superblock: finds.has_superblock,
    blocks,
    damaged_blocks,
    foreign_blocks: blocks - damaged_blocks - finds.candidate.blocks,
    volumes: take finds.volumes,
  }
}

// A device may hold blocks of a pool that it had before. That one may even have more of them, so
// with no superblock to say which is meant, only the crew can choose.
fn only_pool(pools: Map<Geometry, Finds>, hints: Hints) -> Geometry {
  if hints.pool_at is some(number) { fail Refusal.no_pool_at(number) }
  if pools.size > 1 {
    fail Refusal.several_pools(pools.map((_, finds) => finds.candidate))
  }

  pools.keys().first() else fail Refusal.no_pool
}

fn Finds.note(edit self, number: u32, found: Block) {
  generation = found.commit.generation
  @candidate.blocks += 1
  if generation > @newest.generation { @newest = found.commit }
  while @volumes.size < found.commit.volume_count { @volumes.push(Remains {}) }

  match found.body {
    :superblock(superblock) => {
      @has_superblock = true
      @labeled_generation = max(@labeled_generation, generation)
      for volume, root in superblock.roots { @volumes[volume].note_change(root.generation, none) }
    }
    :label => @labeled_generation = max(@labeled_generation, generation)
    :counts(_, _) => {}  // They're counted afresh.
    :branch(place, _) | :leaf(place, _) => {
      edit remains = @volumes[place.volume]
      remains.note_change(generation, place.tally)
      while remains.levels.size <= place.level { remains.levels.push([]) }
      remains.levels[place.level].push(Sighting {
        block: number,
        generation,
        low: place.low,
        high: place.high,
      })
    }
  }
}

fn Remains.note_change(edit self, generation: u32, tally: u64?) {
  if generation > @generation or (generation == @generation and @tally is none) {
    @generation = generation
    @tally = tally
  }
}

// Whether it's certain that no commit changed this volume after the last one that left a trace in
// it. A trace can only make a volume seem older than it is, so if the volumes' generations add up
// to the pool's clock, each of them is exact.
pub fn Survey.is_up_to_date(self, volume: Size) -> Bool {
  @is_last_commit
    and (@volumes[volume].generation == @commit.generation
      or @volumes.sum(remains => Int(remains.generation)) == i128(@commit.clock))
}
