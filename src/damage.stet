// Makes a damaged copy of a pool's metadata, for a drill.

import cli
import io
import random
import ./block { block_size }
import ./image { Image }
import ./inspect

pub type Share = F64 where 0.0 <= it <= 100.0, "must be from 0 to 100"

pub data Damage {
  seed: Int = 1,                  // the same seed does the same damage
  keep_superblock: Bool = false,  // spare the superblock, which is otherwise destroyed
  roots: Bool = false,            // destroy the root of each volume's tree too
  percent: Share = 0.0,           // the chance that each other block is destroyed
  block: List<u32> = [],          // destroy this block. It can be given more than once
}

pub Damage is cli.Cli

type Mishap = zeroed | flipped_bit | torn | misdirected

pub data Toll { blocks: Int, destroyed: Int }

pub type NoSuchBlock { number: u32 }

pub NoSuchBlock is Shown {
  fn text(self) -> LogLine { "the pool has no block {@number}" }
}

// Passes the damaged copy to `add`.
pub fn damage(pool: Image, order: Damage, add: fn([u8]) fails io.Error) -> Toll {
  var targets = Set.of(order.block)
  if not order.keep_superblock { targets.add(0) }
  if order.roots {
    some(:superblock(superblock)) = pool.read(0)?.body else fail inspect.Fault.no_superblock
    for root in superblock.roots { targets.add(root.block) }
  }

  var rng = random.new(order.seed), toll = Toll { blocks: 0, destroyed: 0 }
  var previous = [u8(0); block_size]
  pool.each_block((number, bytes) => {
    if targets.has(number) or (number > 0 and rng.chance(order.percent / 100.0)) {
      mishap = Mishap.all[rng.below(Mishap.all.size)]
      add(destroyed(number, bytes, previous[..bytes.size], mishap, edit rng))
      toll.destroyed += 1
    } else {
      add(bytes)
    }

    previous[..bytes.size].copy_from(bytes)
    toll.blocks += 1
  })

  if order.block.first_where(number => number >= toll.blocks) is some(number) {
    fail NoSuchBlock { number }
  }

  toll
}

// A misdirected write leaves a block that has a good checksum, but belongs somewhere else.
fn destroyed(
  number: u32,
  bytes: [u8],
  neighbor: [u8],
  mishap: Mishap,
  edit rng: random.Rng,
) -> List<u8> {
  var result = copy bytes
  match mishap {
    :zeroed => result.fill(0)
    :flipped_bit => result[rng.below(bytes.size)] ^= u8(1) << rng.below(8)
    :torn => {
      tear = bytes.size / 2
      result[tear..].copy_from(rng.bytes(bytes.size - tear))
    }
    :misdirected => result.copy_from(neighbor)
  }

  // A mishap can undo an earlier one, as when the same bit is flipped again.
  if block.decode(number, result) is not none { result.fill(0) }
  result
}
