// A volume's copy-on-write B+ tree, as the simulated pool keeps it in memory.

import ./block { Body, Child, Mapping, Place, Pointer, Span }

// The most items that a node may have.
pub type Fanout = Int where 2 <= it <= block.max_fanout

// Maps an address, or unmaps it if there's no mapping.
pub data Change { address: u32, mapping: Mapping? }

// What a commit has stopped using: a block for each node, and a chunk for each mapping.
pub data Retired { blocks: List<u32> = [], chunks: List<u32> = [] }

// A leaf has spans, and a branch has children. `stored` is none if the node has to be written.
type Node {
  level: u8,
  low: u32,
  high: u32,
  stored: Pointer? = none,
  spans: List<Span> = [],
  children: List<Node> = [],
}

pub type Tree { root: Node, fanout: Fanout }

pub fn Tree.new(volume_size: u32, fanout: Fanout) -> Tree {
  Tree { root: Node { level: 0, low: 0, high: volume_size }, fanout }
}

// Returns a tree with the same mappings, whose nodes are its own.
pub fn Tree.snapshot(self) -> Tree {
  var snapshot = copy self
  snapshot.root.forget_blocks()
  snapshot
}

pub fn Tree.each_span(self, visit: fn(Span)) { @root.each_span(visit) }

// The generation that last changed the tree, or none if it has changes to store.
pub fn Tree.generation(self) -> u32? { @root.stored?.generation }

// The changes have to be in order of address, with no address twice.
pub fn Tree.apply(edit self, changes: [Change], edit retired: Retired) {
  if changes.is_empty() { return }
  stand_in = Node { level: 0, low: 0, high: 0 }
  var tops = rewrite(replace(edit @root, stand_in), changes, @fanout, edit retired)
  while tops.size > 1 { tops = split_branch(tops, @fanout) }
  @root = tops.remove(0)
}

// Writes the nodes that have changed, children first. `put` returns the block that it used.
pub fn Tree.store<E>(
  edit self,
  volume: u16,
  generation: u32,
  put: fn(Body) -> u32 fails E,
) -> Pointer {
  tally = @root.tally(generation)
  @root.store(volume, generation, tally, put)
}

// Returns the nodes that take this one's place.
fn rewrite(
  take node: Node,
  changes: [Change],
  fanout: Fanout,
  edit retired: Retired,
) -> List<Node> {
  node.retire(edit retired)
  if node.level == 0 {
    return split_leaf(node.low, node.high, merged(node.spans, changes, edit retired), fanout)
  }

  var children = List<Node>(), done = 0
  for child in take node.children {
    count = changes[done..].partition_point(change => change.address < child.high)
    if count == 0 {
      children.push(child)
      continue
    }

    for part in take rewrite(child, changes[done..done + count], fanout, edit retired) {
      push_or_join(edit children, part, fanout, edit retired)
    }

    done += count
  }

  split_branch(children, fanout)
}

fn merged(spans: [Span], changes: [Change], edit retired: Retired) -> List<Span> {
  var result = List<Span>(), at = 0
  for change in changes {
    while spans.get(at) is some(span) and span.start <= change.address {
      if span.start < change.address {
        result.push(span)
      } else if span.mapping is some(replaced) {
        retired.chunks.push(replaced.chunk)
      }

      at += 1
    }

    if change.mapping is some(mapping) {
      result.push(Span {
        start: change.address,
        end: change.address + 1,
        status: :recovered,
        mapping,
      })
    }
  }

  result.extend(spans[at..])
  result
}

// Joins a rewritten leaf to the one before it, if together they're no more than half full.
fn push_or_join(edit siblings: List<Node>, take node: Node, fanout: Fanout, edit retired: Retired) {
  if node.level == 0 and siblings.size > 0 {
    edit previous = siblings[siblings.size - 1]
    if previous.spans.size + node.spans.size <= fanout / 2 {
      previous.retire(edit retired)
      previous.spans.extend(node.spans)
      previous.high = node.high
      return
    }
  }

  siblings.push(node)
}

fn split_leaf(low: u32, high: u32, spans: [Span], fanout: Fanout) -> List<Node> {
  parts = max(spans.size.ceil_div(fanout), 1)
  List.filled_by(parts, part => {
    from = spans.size * part / parts
    to = spans.size * (part + 1) / parts
    Node {
      level: 0,
      low: if from == 0 { low } else { spans[from].start },
      high: if to == spans.size { high } else { spans[to].start },
      spans: spans[from..to],
    }
  })
}

// Returns as few parents as can hold these nodes.
fn split_branch(take children: List<Node>, fanout: Fanout) -> List<Node> {
  total = children.size
  parts = total.ceil_div(fanout)
  var parents = List<Node>()
  for part in reverse 0..parts {
    group = children.split_off(total * part / parts)
    level = group[0].level + 1
    parents.push(Node {
      level,
      low: group[0].low,
      high: group[group.size - 1].high,
      children: group,
    })
  }

  parents.reverse()
  parents
}

fn Node.retire(edit self, edit retired: Retired) {
  if @stored.take() is some(pointer) { retired.blocks.push(pointer.block) }
}

fn Node.forget_blocks(edit self) {
  @stored = none
  for edit child in @children { child.forget_blocks() }
}

fn Node.each_span(self, visit: fn(Span)) {
  for span in @spans { visit(span) }
  for child in @children { child.each_span(visit) }
}

// The tally that `Place` describes, once the leaves that have changed are stored in `generation`.
fn Node.tally(self, generation: u32) -> u64 {
  if @level == 0 {
    return u64(@high - @low) * u64(@stored?.generation else generation)
  }

  var tally = u64(0)
  for child in @children { tally += child.tally(generation) }
  tally
}

fn Node.store<E>(
  edit self,
  volume: u16,
  generation: u32,
  tally: u64,
  put: fn(Body) -> u32 fails E,
) -> Pointer fails E {
  if @stored is some(pointer) { return pointer }

  var children = List<Child>()
  for edit child in @children {
    children.push(Child { pointer: child.store(volume, generation, tally, put), low: child.low })
  }

  place = Place { volume, level: @level, low: @low, high: @high, tally }
  number = put(if @level == 0 { :leaf(place, @spans) } else { :branch(place, children) })
  pointer = Pointer { block: number, generation }
  @stored = pointer
  pointer
}
