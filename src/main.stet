// The command line. Each command's work is in a module of its own.

import cli
import file_changes
import io
import ./damage { Damage, NoSuchBlock }
import ./decisions { BadLine }
import ./destination { Obstacle }
import ./image
import ./inspect { Fault }
import ./output { NoGenerationLeft }
import ./repair
import ./resolve
import ./simulation { Workload }
import ./summary
import ./survey { Hints, Refusal }

// Outside `repair` and `resolve`, which have their own claims, files are only made by the function
// that won't replace one.
claim never uses files except [
  files.read,
  repair.repair,
  resolve.resolve,
  image.save_new,
  file_changes.Writer.add,
  file_changes.Writer.rewrite,
]

// Rebuilds a thin pool's damaged address maps, and says which ranges remain uncertain.
type Command =
  | generate(Output, Workload)              // simulate a pool, and save its metadata
  | damage(pool: cli.File, Output, Damage)  // save a damaged copy of a pool's metadata
  | repair(pool: cli.File, Repair)          // rebuild a pool's maps, and list the losses
  | resolve(pool: cli.File, Resolve)        // accept, drop or borrow uncertain ranges
  | check(pool: cli.File)                   // test a pool's trees and reference counts
  | show(pool: cli.File)                    // print a healthy or repaired pool's maps

data Repair {
  out: cli.File,     // the folder to put metadata, losses.txt and ranges.txt in
  replace: Bool,     // replace those three files if FOLDER has metadata, and keep no backup
  generation: u32?,  // the last commit that the pool finished, if the host's logs show it
  pool_at: u32?,     // if there are blocks of several pools, repair the one that has this block
}

data Resolve {
  decisions: cli.File,  // lines of `volume first last`, and then `accept`, `drop` or `borrow V`
  out: cli.File,        // the folder to put metadata, losses.txt and ranges.txt in
  replace: Bool,        // replace those three files if FOLDER has metadata, and keep no backup
}

data Output {
  out: cli.File,  // the file to make, which mustn't exist
}

Command is cli.Cli
Repair is cli.Cli { out as "-o --out FOLDER", pool_at as "--pool-at BLOCK" }
Resolve is cli.Cli { decisions as "DECISIONS", out as "-o --out FOLDER" }
Output is cli.Cli { out as "-o --out FILE" }

fn generate(out: Path, workload: Workload) -> u8 {
  var pool = simulation.Pool(workload)
  image.save(out, (edit draft) => pool.run(edit draft))
  volumes = pool.trees.size.with_noun("volume", "volumes")
  Console.print("Made a pool of {volumes}, at generation {workload.generations}.")
  if pool.refused_writes > 0 {
    Console.print(
      "It ran out of chunks, and refused {pool.refused_writes.with_noun("write", "writes")}."
    )
  }

  0
}

fn save_damaged(path: Path, out: Path, order: Damage) -> u8 {
  pool = image.open(path)
  var toll = damage.Toll { blocks: 0, destroyed: 0 }
  image.save_new(out, (edit writer) => {
    toll = damage.damage(pool, order, bytes => writer.add(bytes))
  })

  Console.print(
    "Destroyed {toll.destroyed.with_commas()} of {toll.blocks.with_noun("block", "blocks")}."
  )
  0
}

fn repair_pool(path: Path, folder: Path, hints: Hints, may_replace: Bool) -> u8 {
  outcome = repair.repair(path, folder, hints, may_replace)
  Console.print(summary.text(outcome))
  if outcome.saved.is_complete() { 0 } else { 1 }
}

fn resolve_pool(path: Path, decisions_path: Path, folder: Path, may_replace: Bool) -> u8 {
  resolution = resolve.resolve(path, decisions_path, folder, may_replace) catch Fault(fault) {
    return io.report(2, "thinmend: the pool has a fault, so repair it first: {fault}")
  }

  Console.print(summary.resolution_text(resolution))
  if resolution.saved.is_complete() { 0 } else { 1 }
}

fn check(path: Path) -> u8 {
  pool = inspect.mount(image.open(path))
  mappings = pool.check().with_noun("mapping", "mappings")
  Console.print("The pool is consistent, with {mappings} at generation {pool.commit.generation}.")
  0
}

fn show(path: Path) -> u8 {
  pool = inspect.mount(image.open(path))
  io.with_stdout(add => pool.show(add))
  0
}

fn run(command: Command) -> u8 {
  match command {
    :generate(output, workload) => generate(output.out.path(), workload)
    :damage(pool, output, order) => save_damaged(pool.path(), output.out.path(), order)
    :repair(pool, options) => {
      hints = Hints { generation: options.generation, pool_at: options.pool_at }
      repair_pool(pool.path(), options.out.path(), hints, options.replace)
    }
    :resolve(pool, options) =>
      resolve_pool(pool.path(), options.decisions.path(), options.out.path(), options.replace)
    :check(pool) => check(pool.path())
    :show(pool) => show(pool.path())
  }
}

fn main() -> u8 {
  command = cli.read<Command>("thinmend") catch e { return cli.report(e) }
  run(command) catch e {
    match e {
      Fault(fault) => io.report(1, "thinmend: {fault}")
      NoSuchBlock(missing) => io.report(2, "thinmend: {missing}")
      Refusal(refusal) => io.report(2, "thinmend: {refusal}")
      Obstacle(obstacle) => io.report(2, "thinmend: {obstacle}")
      NoGenerationLeft(used_up) => io.report(2, "thinmend: {used_up}")
      BadLine(bad_line) => io.report(2, "thinmend: {bad_line}")
      io.Error(failure) => io.report(2, "thinmend: {failure}")
    }
  }
}
