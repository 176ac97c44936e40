import io
import system { FakeDisk }
import ./block { Geometry }
import ./fixtures { mapped, unmapped }
import ./image { Head }
import ./inspect

with Fs, Disk, FileInfo, FileControl = FakeDisk.new()

// Builds a tree of these spans, and reads it back.
fn round_trip(spans: [Span]) -> List<Span> {
  geometry = Geometry { id: 7, chunk_count: 100_000, volume_size: 200_000 }
  commit = Commit { geometry, generation: 3, volume_count: 1, clock: 3 }
  io.remove("pool")
  image.save("pool", (edit draft) => {
    var builder = Builder(commit, 0)
    for span in spans { builder.add(span, edit draft) }
    Head { commit, roots: [builder.finish(edit draft)] }
  })

  var found = List<Span>()
  inspect.mount(image.open("pool")).each_span(0, span => found.push(span))
  found
}

test "a tree reads back, on either side of a full leaf and a full branch" {
  for count in [0, 1, 252, 253, 252 * 252, 252 * 252 + 1] {
    spans = List.filled_by(count, i => mapped(u32(3 * i + 1), u32(i), 2))
    expect round_trip(spans) == spans
  }
}

test "empty spans are left out, and like gaps that touch are joined" {
  spans = [
    unmapped(0, 2, :lost),
    unmapped(2, 3, :lost),
    unmapped(3, 4, :doubtful),
    unmapped(4, 6, :empty),
    unmapped(6, 7, :doubtful),
  ]
  expect round_trip(spans)
    == [unmapped(0, 3, :lost), unmapped(3, 4, :doubtful), unmapped(6, 7, :doubtful)]
}
