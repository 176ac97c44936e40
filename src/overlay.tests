type Small = u32 where it < 12
type Generation = u32 where 1 <= it <= 4
type Ranges = List<(Small, Small, Generation)> where it.size <= 30

fn nodes_of(ranges: Ranges) -> List<Sighting> {
  ranges.map(((a, b, generation)) => Sighting {
    block: 2,
    generation,
    low: min(a, b),
    high: max(a, b) + 1,
  })
}

test "the overlay agrees with a search at each address" (ranges: Ranges) {
  nodes = nodes_of(ranges)
  var expected = List<Int?>(), found = List<Int?>()
  for address in 0..12 {
    var best: Int? = none
    for i, node in nodes {
      is_newer = best is none or (best is some(b) and node.generation > nodes[b].generation)
      if node.low <= address < node.high and is_newer { best = i }
    }

    expected.push(best)
  }

  stretches = newest(nodes, 12)
  for i, stretch in stretches {
    expect stretch.low == found.size and stretch.low < stretch.high
    expect i == 0 or stretches[i - 1].top != stretch.top
    for _ in stretch.low..stretch.high { found.push(stretch.top.map(top => Int(top))) }
  }

  expect found == expected
}

test "ties agree with a comparison of every pair" (ranges: Ranges) {
  nodes = nodes_of(ranges)
  expected = nodes.map(a => {
    nodes.count(b => a.generation == b.generation and a.low < b.high and b.low < a.high) > 1
  })

  expect ties(nodes) == expected
}
