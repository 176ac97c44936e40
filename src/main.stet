// The command line. Each command's work is in a module of its own.

import cli
import io
import ./image
import ./simulation { Workload }

// Rebuilds a thin pool's damaged address maps, and says which ranges remain uncertain.
type Command =
  | generate(Output, Workload)  // simulate a pool, and save its metadata

data Output {
  out: cli.File,  // the file to make, which mustn't exist
}

Command is cli.Cli
Output is cli.Cli { out as "-o --out FILE" }

// No command replaces metadata, since any such file may be somebody's only copy.
fn refuse_existing(path: Path) {
  if io.exists(path) { fail io.error(path, :exists) }
}

fn generate(out: Path, workload: Workload) -> u8 {
  refuse_existing(out)
  var pool = simulation.Pool(workload)
  image.save(out, (edit draft) => pool.run(edit draft))
  volumes = pool.trees.size.with_noun("volume", "volumes")
  Console.print("Made a pool of {volumes}, at generation {workload.generations}.")
  if pool.refused_writes > 0 {
    Console.print(
      "It ran out of chunks, and refused {pool.refused_writes.with_noun("write", "writes")}."
    )
  }

  0
}

fn run(command: Command) -> u8 {
  match command {
    :generate(output, workload) => generate(output.out.path(), workload)
  }
}

fn main() -> u8 {
  command = cli.read<Command>("thinmend") catch e { return cli.report(e) }
  run(command) catch e { io.report(2, "thinmend: {e}") }
}
