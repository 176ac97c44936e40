import system { FakeDisk }
import ./finding { Cause }
import ./fixtures { mapped, save_volumes, unmapped }

with Fs, Disk, FileInfo, FileControl = FakeDisk.new()

fn doubted(address: u32, chunk: u32) -> Span {
  Span { ..mapped(address, chunk, 1), status: :doubtful }
}

// Each line is a first address, a last one and an action, for volume 0.
fn findings(volumes: [List<Span>], lines: [(u32, u32, Action)]) -> List<(Span, Cause?)> {
  all = lines.map(((first, last, action)) => Decision { line: 1, volume: 0, first, last, action })
  var list = List<(Span, Cause?)>()
  pool = inspect.mount(save_volumes(volumes))
  each_finding(pool, 0, all, (found, _) => list.push((found.span, found.cause)))
  list
}

fn every_kind() -> List<Span> {
  [mapped(0, 50, 1), doubted(2, 52), unmapped(3, 5, :doubtful), unmapped(5, 29, :lost)]
}

test "accept clears the mark of what's doubtful, and nothing else" {
  expect findings([every_kind()], [(0, 29, :accept)]) == [
    (mapped(0, 50, 1), none),
    (empty(1, 2), none),
    (mapped(2, 52, 1), :accepted),
    (empty(3, 5), :accepted),
    (unmapped(5, 29, :lost), :earlier_repair),
    (empty(29, 30), none),
  ]
}

test "drop empties what's doubtful or lost, as far as its last address" {
  expect findings([every_kind()], [(0, 9, :drop)]) == [
    (mapped(0, 50, 1), none),
    (empty(1, 2), none),
    (empty(2, 3), :dropped),
    (empty(3, 5), :dropped),
    (empty(5, 10), :dropped),
    (unmapped(10, 29, :lost), :earlier_repair),
    (empty(29, 30), none),
  ]
}

test "borrow takes any mapping or gap that isn't lost, and the same run can't accept it" {
  borrower: List<Span> = [unmapped(0, 30, :lost)]
  expect findings([borrower, every_kind()], [(0, 29, :accept), (0, 29, :borrow(1))]) == [
    (doubted(0, 50), :borrowed(1)),
    (unmapped(1, 2, :doubtful), :borrowed(1)),
    (doubted(2, 52), :borrowed(1)),
    (unmapped(3, 5, :doubtful), :borrowed(1)),
    (unmapped(5, 29, :lost), :earlier_repair),
    (unmapped(29, 30, :doubtful), :borrowed(1)),
  ]
}

test "lines may cut up one span, in any order" {
  expect findings([[unmapped(0, 30, :doubtful)]], [(20, 29, :drop), (4, 4, :drop), (5, 9, :accept)])
    == [
      (unmapped(0, 4, :doubtful), :earlier_repair),
      (empty(4, 5), :dropped),
      (empty(5, 10), :accepted),
      (unmapped(10, 20, :doubtful), :earlier_repair),
      (empty(20, 30), :dropped),
    ]
}
