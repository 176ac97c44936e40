// Drills: these make up decisions for a pool, and compare what `resolve` saves with a plain model
// that takes one address at a time.

import random
import system { FakeDisk }
import ./block { Mapping, Span, Status }
import ./damage { Damage }
import ./decisions { Action, BadLine }
import ./fixtures { mapped, save_volumes }
import ./inspect { Fault }
import ./model { Verdict }
import ./readback { inherited, verdicts }
import ./repair
import ./simulation { Workload }
import ./survey { Hints }

with Fs, Disk, FileInfo, FileControl = FakeDisk.new()

data Line { volume: Int, first: Int, last: Int, action: Action }

fn Line.written(self) -> Text {
  action = match @action {
    :accept => "accept"
    :drop => "drop"
    :borrow(lender) => "borrow {lender}"
  }

  "{@volume} {@first} {@last} {action}\n"
}

fn chunks_of(volume: [Verdict]) -> Set<u32> {
  Set.of(volume.filter_map(verdict => verdict.mapping?.chunk))
}

fn is_allowed(line: Line, earlier: [Line], pool: [List<Verdict>]) -> Bool {
  if line.action is :borrow(lender) {
    if lender == line.volume { return false }
    if not chunks_of(pool[lender]).has_any(chunks_of(pool[line.volume])) { return false }
  }

  earlier.all(other => {
    other.volume != line.volume
      or other.last < line.first
      or line.last < other.first
      or (other.action, line.action) is (:accept, :borrow(_)) | (:borrow(_), :accept)
  })
}

fn modeled(pool: [List<Verdict>], lines: [Line]) -> List<List<Verdict>> {
  var resolved = inherited(pool)
  for line in lines {
    for address in line.first..=line.last {
      was = pool[line.volume][address]
      resolved[line.volume][address] = match (line.action, was.status) {
        (:accept, :doubtful) if was.mapping is none => Verdict {
          ..was,
          status: :empty,
          cause: "accepted",
        }
        (:accept, :doubtful) => Verdict { ..was, status: :recovered, cause: "accepted" }
        (:drop, :doubtful | :lost) => Verdict { status: :empty, mapping: none, cause: "dropped" }
        (:borrow(lender), :lost) if pool[lender][address].status != :lost => Verdict {
          ..pool[lender][address],
          status: :doubtful,
          cause: "borrowed:{lender}",
        }
        else => continue
      }
    }
  }

  resolved
}

// What mustn't happen, whatever the model says. `verdicts` has checked the counts.
fn expect_no_harm(pool: [List<Verdict>], lines: [Line], resolved: [List<Verdict>]) {
  for volume, found in resolved {
    relatives = pool.filter(other => chunks_of(other).has_any(chunks_of(pool[volume])))
    for address, now in found {
      was = pool[volume][address]
      is_covered = lines.any(line => line.volume == volume and line.first <= address <= line.last)
      if was.status is :recovered | :empty or not is_covered {
        expect now.status == was.status and now.mapping == was.mapping
      }

      if now.mapping is not none and now.mapping != was.mapping {
        expect now.status is :doubtful
        expect relatives.any(other => other[address].mapping == now.mapping)
      }
    }
  }
}

// Returns lines that are allowed, and perhaps one that wouldn't be after them.
fn make_up_lines(pool: [List<Verdict>], edit rng: random.Rng) -> (List<Line>, Line?) {
  var lines = List<Line>()
  var refused: Line? = none
  size = pool[0].size
  for _ in 0..rng.below(40) {
    first = rng.below(size)
    last = min(first + rng.below(size / 2), size - 1)
    action: Action = match rng.below(6) {
      0 => :accept
      1 => :drop
      else => :borrow(u16(rng.below(pool.size)))
    }

    line = Line { volume: rng.below(pool.size), first, last, action }
    if is_allowed(line, lines, pool) { lines.push(line) } else { refused = line }
  }

  (lines, refused)
}

fn resolve_with(lines: [Line], folder: Path) -> Resolution {
  io.remove_tree(folder)
  io.save("decisions", lines.map(line => line.written()).join(""))
  resolve("pool", "decisions", folder)
}

// Resolves the file "pool", which holds these verdicts, into the folder "out".
fn run_drill(pool: [List<Verdict>], edit rng: random.Rng) -> Changes {
  untouched = io.read("pool")
  (lines, refused) = make_up_lines(pool, edit rng)
  if refused is some(line) {
    var blamed: Int? = none
    _ = resolve_with(lines + [line], "out") catch BadLine(bad) { blamed = bad.line }
    expect blamed == lines.size + 1 and io.list_names("out").is_empty()
  }

  resolution = resolve_with(lines, "out")
  found = verdicts("out")
  expect found == modeled(pool, lines)
  expect_no_harm(pool, lines, found)

  addresses = found.flat_map(volume => volume)
  expect resolution.saved.used_chunks == chunks_of(addresses).size
  expect resolution.changes == Changes {
    accepted: addresses.count(each => each.cause == "accepted"),
    dropped: addresses.count(each => each.cause == "dropped"),
    borrowed: addresses.count(each => each.cause.starts_with("borrowed:")),
  }

  _ = resolve_with(lines.reversed(), "reversed")
  expect io.read("reversed/metadata") == io.read("out/metadata")
  expect io.read("pool") == untouched
  resolution.changes
}

// Saves four volumes with runs of any status. At each address there are three chunks to choose
// from, so some volumes share one and some don't.
fn make_up_pool(edit rng: random.Rng) -> List<List<Verdict>> {
  volumes = List.filled_by(4, _ => {
    var status = Status.lost
    List.filled_by(fixtures.geometry.volume_size, address => {
      if rng.chance(0.3) { status = Status.all[rng.below(4)] }
      span = Span { ..mapped(u32(address), u32(3 * address + rng.below(3)), 1), status }
      is_mapped = status is :recovered or (status is :doubtful and rng.chance(0.3))
      if is_mapped { span } else { Span { ..span, mapping: none } }
    })
  })

  _ = save_volumes(volumes)
  volumes.map(spans => spans.map(span => Verdict {
    status: span.status,
    mapping: span.mapping,
    cause: "",
  }))
}

test "any decisions for any pool do what the model does, round after round" (seed: Int) {
  var rng = random.new(seed)
  var pool = make_up_pool(edit rng)
  for _ in 0..3 {
    _ = run_drill(pool, edit rng)
    pool = verdicts("out")
    io.copy_file("out/metadata", "pool")
  }
}

// Saves a damaged pool as "bad", and its repair as "pool". That has several leaves in each volume,
// and several windows of chunks.
fn repaired_pool(seed: Int) -> List<List<Verdict>> {
  Fs.files.clear()
  workload = Workload { seed, volumes: 2, snapshots: 2, size: 1200, chunks: 2000, fanout: 12 }
  var simulated = simulation.Pool(Workload { ..workload, generations: 8 }), damaged = List<u8>()
  image.save("whole", (edit draft) => simulated.run(edit draft))
  order = Damage { seed, roots: true, percent: 20.0 }
  _ = damage.damage(image.open("whole"), order, bytes => damaged.extend(bytes))
  io.save("bad", damaged)
  outcome = repair.repair("bad", "fixed", Hints {})
  io.copy_file("fixed/metadata", "pool")
  verdicts("fixed", outcome.survey.knows_last_commit())
}

test "a repaired pool is resolved as the model says, and a later repair keeps the decisions" {
  set_time_limit(120s)
  var drills = List<Changes>()
  for seed in 0..12 {
    var rng = random.new(seed)
    drills.push(run_drill(repaired_pool(seed), edit rng))

    // The result is copied over the damaged pool, and then loses its superblock.
    device = io.open_to_write("bad")
    device.write_at(0, io.read("out/metadata"))
    device.write_at(0, "no superblock")
    _ = repair.repair("bad", "again", Hints {})
    expect verdicts("again") == inherited(verdicts("out"))
  }

  expect drills.count(each => each.accepted > 0 and each.dropped > 0 and each.borrowed > 0) >= 3
}

test "a chunk with two owners has to be repaired first, even if one of them is dropped" {
  _ = save_volumes([[mapped(3, 1, 1)], [Span { ..mapped(4, 1, 1), status: :doubtful }]])
  line = Line { volume: 1, first: 4, last: 4, action: each(:accept, :drop, :borrow(0)) }
  expect resolve_with([line], "out") fails Fault.rival_claims(1)
  expect io.list_names("out").is_empty()
}

test "a pool at the last generation can't have another" {
  _ = save_volumes([[]], generation: u32.max_value())
  expect resolve_with([], "out") fails output.NoGenerationLeft {}
}
