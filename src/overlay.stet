// Stacks nodes by generation, and finds which one shows at each address when seen from above.

import ./survey { Sighting }

// The addresses `low..high`, and the index of the newest node that describes them, if any does.
pub data Stretch { low: u32, high: u32, top: Size? }

// Cuts `0..size` into the longest stretches that have one newest node. Of two nodes of the same
// generation, the one that's earlier in the list shows.
pub fn newest(nodes: [Sighting], size: u32) -> List<Stretch> {
  claim covers(result, size)
  claim every stretch in result { is_described(nodes, stretch) }
  claim every stretch in result { shows_newest(nodes, stretch) }
  claim every i in 1..result.size { result[i - 1].top != result[i].top }

  var by_low = List<Size>.filled_by(nodes.size, i => i)
  by_low.sort_by_int(i => nodes[i].low)
  prove every i in 0..nodes.size { by_low.has(i) }  // Sorting loses no node.

  // The heap has the nodes that start at or before `at`. Those that have ended leave it lazily.
  var stretches = List<Stretch>(), started = Heap<Size>(), next: Size = 0, at = u32(0)
  while at < size {
    invariant every i in started.items() { i < nodes.size and nodes[i].low <= at }
    invariant is_waiting(nodes, by_low[..next], started.items(), at)  // None is left out.
    invariant is_heap(started.items(), (a, b) => is_above(nodes, a, b))  // The newest is on top.
    invariant covers(stretches, at)  // Everything before `at` is done.
    invariant every stretch in stretches { shows_newest(nodes, stretch) }  // And it's right.

    while next < by_low.size and nodes[by_low[next]].low <= at {
      // Each node that has started is in the heap, unless it has ended.
      invariant is_waiting(nodes, by_low[..next], started.items(), at)

      started.push(by_low[next], (a, b) => is_above(nodes, a, b))
      next += 1
    }

    while started.peek() is some(i) and nodes[i].high <= at {
      invariant every j in started.items() { j < nodes.size and nodes[j].low <= at }
      invariant is_waiting(nodes, by_low[..next], started.items(), at)
      invariant is_heap(started.items(), (a, b) => is_above(nodes, a, b))

      started.pop((a, b) => is_above(nodes, a, b))
    }

    top: Size? = started.peek()
    var high = size
    if next < by_low.size { high = min(high, nodes[by_low[next]].low) }
    if top is some(i) { high = min(high, nodes[i].high) }

    // The heap's first node is above all the others that have started.
    prove every j in started.items() { top is some(i) and not is_above(nodes, j, i) }
    add_stretch(edit stretches, Stretch { low: at, high, top })
    at = high
  }

  stretches
}

// The stretches run from 0 to `end`, with no gap and no overlap.
pub spec fn covers(stretches: [Stretch], end: Int) -> Bool {
  if stretches.size == 0 { return end == 0 }
  stretches[0].low == 0
    and stretches[stretches.size - 1].high == end
    and (every stretch in stretches { stretch.low < stretch.high })
    and every i in 1..stretches.size { stretches[i - 1].high == stretches[i].low }
}

// A node is only used for addresses in its own range.
pub spec fn is_described(nodes: [Sighting], stretch: Stretch) -> Bool {
  i = stretch.top else return true
  i < nodes.size and nodes[i].low <= stretch.low and stretch.high <= nodes[i].high
}

// If any node reaches into the stretch, it has a top. No other such node is newer than that, or as
// new and earlier in the list.
pub spec fn shows_newest(nodes: [Sighting], stretch: Stretch) -> Bool {
  every j, node in nodes {
    if node.low < stretch.high and stretch.low < node.high {
      stretch.top is some(i)
        and i < nodes.size
        and node.generation <= nodes[i].generation
        and (node.generation < nodes[i].generation or i <= j)
    }
  }
}

// Each node that has been reached is in the heap, unless it has ended.
spec fn is_waiting(nodes: [Sighting], reached: [Size], heap: [Size], at: Int) -> Bool {
  every i in reached { i < nodes.size and (nodes[i].high <= at or heap.has(i)) }
}

fn is_above(nodes: [Sighting], a: Size, b: Size) -> Bool {
  nodes[a].generation > nodes[b].generation
    or (nodes[a].generation == nodes[b].generation and a < b)
}

fn add_stretch(edit stretches: List<Stretch>, stretch: Stretch) {
  if stretches.last() is some(last) and last.top == stretch.top {
    stretches[stretches.size - 1].high = stretch.high
  } else {
    stretches.push(stretch)
  }
}

// Says of each node whether it overlaps another of its own generation. One commit never writes two
// such nodes, so there's no telling which of them is right.
pub fn ties(nodes: [Sighting]) -> List<Bool> {
  claim result.size == nodes.size
  claim every i in 0..nodes.size {
    result[i] == any j in 0..nodes.size { is_tie(nodes, i, j) }
  }

  var order = List<Size>.filled_by(nodes.size, i => i)
  order.sort_by(i => (nodes[i].generation, nodes[i].low))

  var is_tied = List.filled(nodes.size, false)
  var furthest: Size? = none  // Of this generation's nodes so far, the one that ends last.
  for done, i in order {
    invariant every a in 0..nodes.size {
      if is_tied[a] {
        any b in 0..nodes.size { is_tie(nodes, a, b) }
      }
    }

    invariant every a in 0..done {
      every b in 0..done {
        if is_tie(nodes, order[a], order[b]) { is_tied[order[a]] }
      }
    }

    invariant match furthest {
      some(other) => order[..done].has(other)
        and every a in 0..done { ends_first(nodes, order[a], other) }
      none => done == 0
    }

    if furthest is some(other) and nodes[other].generation == nodes[i].generation {
      if nodes[i].low < nodes[other].high {
        is_tied[i] = true
        is_tied[other] = true
      }

      if nodes[i].high <= nodes[other].high { continue }
    }

    furthest = i
  }

  is_tied
}

// Two nodes of one generation that overlap.
pub spec fn is_tie(nodes: [Sighting], i: Int, j: Int) -> Bool {
  a = nodes.get(i) else return false
  b = nodes.get(j) else return false
  i != j and a.generation == b.generation and a.low < b.high and b.low < a.high
}

// The first node is older, or is as old and ends no later.
spec fn ends_first(nodes: [Sighting], i: Int, j: Int) -> Bool {
  a = nodes.get(i) else return false
  b = nodes.get(j) else return false
  a.generation < b.generation or (a.generation == b.generation and a.high <= b.high)
}
