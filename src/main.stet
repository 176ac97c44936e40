// The command line. Each command's work is in a module of its own.

import cli
import io
import ./damage { Damage, NoSuchBlock }
import ./image
import ./inspect { Fault }
import ./simulation { Workload }

// Rebuilds a thin pool's damaged address maps, and says which ranges remain uncertain.
type Command =
  | generate(Output, Workload)              // simulate a pool, and save its metadata
  | damage(pool: cli.File, Output, Damage)  // save a damaged copy of a pool's metadata
  // test a pool's trees and reference counts, and exit with 1 if they're damaged
  | check(pool: cli.File)
  | show(pool: cli.File)  // print a healthy or repaired pool's maps

data Output {
  out: cli.File,  // the file to make, which mustn't exist
}

Command is cli.Cli
Output is cli.Cli { out as "-o --out FILE" }

// No command replaces metadata, since any such file may be somebody's only copy.
fn refuse_existing(path: Path) {
  if io.exists(path) { fail io.error(path, :exists) }
}

fn generate(out: Path, workload: Workload) -> u8 {
  refuse_existing(out)
  var pool = simulation.Pool(workload)
  image.save(out, (edit draft) => pool.run(edit draft))
  volumes = pool.trees.size.with_noun("volume", "volumes")
  Console.print("Made a pool of {volumes}, at generation {workload.generations}.")
  if pool.refused_writes > 0 {
    Console.print(
      "It ran out of chunks, and refused {pool.refused_writes.with_noun("write", "writes")}."
    )
  }

  0
}

fn save_damaged(path: Path, out: Path, order: Damage) -> u8 {
  pool = image.open(path)
  refuse_existing(out)
  var toll = damage.Toll { blocks: 0, destroyed: 0 }
  io.save_with(out, add => { toll = damage.damage(pool, order, add) })
  Console.print(
    "Destroyed {toll.destroyed.with_commas()} of {toll.blocks.with_noun("block", "blocks")}."
  )
  0
}

fn check(path: Path) -> u8 {
  pool = inspect.mount(image.open(path))
  mappings = pool.check().with_noun("mapping", "mappings")
  Console.print("The pool is consistent, with {mappings} at generation {pool.commit.generation}.")
  0
}

fn show(path: Path) -> u8 {
  pool = inspect.mount(image.open(path))
  io.with_stdout(add => pool.show(add))
  0
}

fn run(command: Command) -> u8 {
  match command {
    :generate(output, workload) => generate(output.out.path(), workload)
    :damage(pool, output, order) => save_damaged(pool.path(), output.out.path(), order)
    :check(pool) => check(pool.path())
    :show(pool) => show(pool.path())
  }
}

fn main() -> u8 {
  command = cli.read<Command>("thinmend") catch e { return cli.report(e) }
  run(command) catch e {
    match e {
      Fault(fault) => io.report(1, "thinmend: {fault}")
      NoSuchBlock(missing) => io.report(2, "thinmend: {missing}")
      io.Error(failure) => io.report(2, "thinmend: {failure}")
    }
  }
}
