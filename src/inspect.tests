import system { FakeDisk }
import ./block { Geometry }
import ./fixtures { mapped, unmapped }
import ./image { Head }
import ./simulation { Workload }

with Fs, Disk, FileInfo, FileControl = FakeDisk.new()

const commit = Commit {
  geometry: Geometry { id: 7, chunk_count: 8, volume_size: 10 },
  generation: 2,
  volume_count: 2,
  clock: 4,
}

// Two volumes of one leaf each, which are at blocks 2 and 3.
fn pool_of(first: [Span], second: [Span], counts: [u16], tally: u64 = 20, clock: u64 = 4) -> Pool {
  stamp = Commit { ..commit, clock }
  io.remove("pool")
  image.save("pool", (edit draft) => {
    place = Place { volume: 0, level: 0, low: 0, high: 10, tally }
    numbers = [
      draft.append(stamp, :leaf(place, first)),
      draft.append(stamp, :leaf(Place { ..place, volume: 1 }, second)),
    ]
    draft.append_counts(stamp, 0, counts)
    Head { commit: stamp, roots: numbers.map(number => Pointer { block: number, generation: 2 }) }
  })

  mount(image.open("pool"))
}

test "a snapshot may share a chunk, and nobody else may" {
  expect pool_of([mapped(3, 1, 1)], [mapped(3, 1, 1)], [0, 2]).check() == 2
  expect pool_of([mapped(3, 1, 1)], [mapped(4, 1, 1)], [0, 2]).check() fails Fault.rival_claims(1)
  expect pool_of([mapped(3, 1, 1)], [mapped(3, 1, 2)], [0, 2]).check() fails Fault.rival_claims(1)
}

test "a count that's too high, too low or missing is a fault" {
  expect pool_of([mapped(3, 1, 1)], [], [1, 1]).check() fails Fault.wrong_count(0)
  expect pool_of([mapped(3, 1, 1)], [mapped(3, 1, 1)], [0, 1]).check() fails Fault.wrong_count(1)
  expect pool_of([mapped(3, 1, 1)], [], []).check() fails Fault.wrong_count(1)
}

test "so is a wrong tally or clock" {
  expect pool_of([], [], [], tally: 19).check() fails Fault.bad_tally(0)
  expect pool_of([], [], [], clock: 3) fails Fault.bad_clock
}

test "so is a damaged block" {
  for (number, fault) in [(0, Fault.no_superblock), (3, :bad_node(3)), (5, :bad_counts(5))] {
    _ = pool_of([mapped(3, 1, 1)], [], [0, 1])
    Fs.files["pool"][number * block.block_size + 100] ^= 1
    var found: Fault? = none
    _ = mount(image.open("pool")).check() catch Fault(failure) { found = failure }
    expect found == fault
  }
}

test "show joins the addresses that map to consecutive chunks" {
  first = [mapped(0, 4, 1), mapped(1, 5, 1), mapped(2, 6, 2), mapped(4, 7, 2)]
  second = [
    Span { ..mapped(0, 4, 1), status: :doubtful },
    unmapped(1, 3, :doubtful),
    unmapped(3, 10, :lost),
  ]
  var shown = List<u8>()
  pool_of(first, second, []).show(bytes => shown.extend(bytes))
  expect shown.utf8() == """
    # volume first last status chunk born
    0 0 1 mapped 4 1
    0 2 2 mapped 6 2
    0 4 4 mapped 7 2
    1 0 0 doubtful 4 1
    1 1 2 doubtful - -
    1 3 9 lost - -

    """
}

test "a cursor gives the rest of the span or the gap that an address is in" {
  lost = unmapped(3, 8, :lost)
  pool = pool_of([], [mapped(2, 4, 1), lost], [])
  var cursor = Cursor(1)
  expect pool.span_from(edit cursor, 0) == unmapped(0, 2, :empty)
  expect pool.span_from(edit cursor, 2) == mapped(2, 4, 1)
  expect pool.span_from(edit cursor, 5) == Span { ..lost, start: 5 }
  expect pool.span_from(edit cursor, 8) == unmapped(8, 10, :empty)
}

// A volume of 256 addresses, whose tree has several levels.
fn deep_pool(seed: Int) -> Pool {
  var simulated = simulation.Pool(Workload {
    seed,
    volumes: 1,
    snapshots: 0,
    size: 256,
    generations: 2,
    fanout: 3,
  })

  image.save("pool", (edit draft) => simulated.run(edit draft))
  mount(image.open("pool"))
}

test "a cursor finds what a walk does, in any order" (seed: Int, addresses: List<u8>) {
  pool = deep_pool(seed)
  var walked = List<Mapping?>.filled(256, none), cursor = Cursor(0)
  pool.each_span(0, span => { walked[span.start] = span.mapping })
  for address in addresses {
    span = pool.span_from(edit cursor, address)
    expect address == span.start < span.end
    expect walked[span.start..span.end].all(mapping => mapping == span.mapping)
  }
}

test "looking up every address in order reads just what a walk does" {
  pool = deep_pool(1)
  at_start = Disk.read_at_yielding.calls.size
  pool.each_span(0, _ => {})
  walk = Disk.read_at_yielding.calls.size - at_start
  var cursor = Cursor(0)
  for address in u32(0)..256 { _ = pool.span_from(edit cursor, address) }
  expect walk > 40 and Disk.read_at_yielding.calls.size == at_start + 2 * walk
}
