const volume_size: u32 = 24

type Address = u32 where it < 24
type SmallFanout = Int where 2 <= it <= 5
type Commits = List<List<(Address, Bool)>> where it.size <= 12

// Checks the node's shape, and lists the blocks of it and of all that's below it.
fn check_node(node: Node, fanout: Int, edit blocks: List<u32>) {
  expect node.spans.size <= fanout and node.children.size <= fanout
  expect node.spans.all(span => node.low <= span.start < node.high)
  blocks.push(node.stored?.block else panic("a node wasn't stored"))
  var covered = node.low
  for child in node.children {
    expect child.low == covered < child.high and child.level + 1 == node.level
    covered = child.high
    check_node(child, fanout, edit blocks)
  }

  expect node.level == 0 or covered == node.high
}

test "a tree agrees with a plain array, and retires just what it stops using" (
  commits: Commits,
  fanout: SmallFanout,
) {
  var tree = Tree.new(volume_size, fanout), model = List<Mapping?>(), retired = Retired {}
  model.grow_to(volume_size, none)
  var next_chunk = u32(0), next_block = u32(0)
  for index, requests in commits {
    generation = u32(index + 1)
    var changes = List<Change>()
    for address in u32(0)..volume_size {
      (_, is_write) = requests.first_where(request => request.0 == address) else continue
      model[address] = if is_write { Mapping { chunk: next_chunk, born: generation } } else { none }
      next_chunk += u32(Int(is_write))
      changes.push(Change { address, mapping: model[address] })
    }

    tree.apply(changes, edit retired)
    _ = tree.store(0, generation, _ => replace(edit next_block, next_block + 1))
    expect tree.root.low == 0 and tree.root.high == volume_size

    var held = List<Mapping?>(), chunks = copy retired.chunks, blocks = copy retired.blocks
    held.grow_to(volume_size, none)
    tree.each_span(span => { held[span.start] = span.mapping })
    expect held == model
    chunks.append(model.filter_map(mapping => mapping?.chunk))
    expect chunks.sorted() == List.filled_by(next_chunk, i => u32(i))
    check_node(tree.root, fanout, edit blocks)
    expect blocks.sorted() == List.filled_by(next_block, i => u32(i))
  }
}

test "one change rewrites one path, and stamps it with the new tally" {
  var tree = Tree.new(8, 2), retired = Retired {}, places = List<Place>()
  writes =
    List.filled_by(8, i => Change { address: u32(i), mapping: Mapping { chunk: u32(i), born: 1 } })
  tree.apply(writes, edit retired)
  _ = tree.store(0, 1, _ => 2)
  tree.apply([Change { address: 5, mapping: Mapping { chunk: 8, born: 7 } }], edit retired)
  _ = tree.store(0, 7, body => {
    if body is :leaf(place, _) | :branch(place, _) { places.push(place) }
    3
  })

  expect places.map(place => (place.level, place.low, place.high))
    == [(0, 4, 6), (1, 4, 8), (2, 0, 8)]
  expect places.all(place => place.tally == 6 * 1 + 2 * 7)
}
