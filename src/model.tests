// A slow, plain model of what a repair has to say of each address, for a pool that was never
// repaired before. It shares no code with the repair, and it adds up no tally or clock: it can see
// the pool as it was before the damage, so it just looks at which of its nodes are left.

import ./block { Block, Mapping, Place, Pointer, Span, Status }
import ./truth { TrueVolume, Truth }

// What a repair says of one address. The cause is worded as in ranges.txt.
pub data Verdict { status: Status, mapping: Mapping?, cause: Text }

pub data Wreck {
  before: List<Block>,           // Every block, before the damage.
  survivors: Map<u32, Block>,    // By block number.
  generation: u32?,              // What the crew passes as --generation.
  unfinished: List<Block> = [],  // What a later commit wrote before it was cut short.
}

// A leaf that survives, or that a surviving branch names.
data Extent { pointer: Pointer, low: u32, high: u32 }

pub fn Wreck.knows_last_commit(self) -> Bool {
  last = @before[0].commit.generation
  if is_written_twice(@survivors, last) { return false }
  match @generation {
    some(named) => named == last and @survivors.any((_, each) => each.commit.generation == last)
    none => @survivors.any((_, each) => each.body is :label | :superblock(_))
  }
}

// Whether any two surviving blocks of this generation show that it was written twice.
pub fn is_written_twice(survivors: Map<u32, Block>, generation: u32) -> Bool {
  blocks = survivors.filter((_, each) => each.commit.generation == generation)
  blocks.any((number, a) => blocks.any((other_number, b) => {
    if number == other_number { return false }
    if a.commit.clock != b.commit.clock { return true }
    if a.commit.volume_count != b.commit.volume_count { return true }
    :leaf(place, _) | :branch(place, _) = a.body else return false
    match b.body {
      :leaf(other, _) | :branch(other, _) => place.volume == other.volume
        and (place.tally != other.tally
          or (place.level == other.level and place.low < other.high and other.low < place.high))
      :superblock(superblock) => place.high - place.low == a.commit.geometry.volume_size
        and not stands_for(superblock.roots[place.volume], number, blocks)
      else => false
    }
  }))
}

// Whether `top` names the node in this block, or a surviving branch that has nothing else below it.
fn stands_for(top: Pointer, number: u32, blocks: Map<u32, Block>) -> Bool {
  node = Pointer { block: number, generation: blocks[number].commit.generation }
  :leaf(place, _) | :branch(place, _) = blocks[number].body else panic("it's a node")
  top == node or blocks.any((parent, each) => {
    each.body is :branch(above, [child])
      and above == Place { ..place, level: place.level + 1 }
      and child.pointer == node
      and stands_for(top, parent, blocks)
  })
}

// Reads the pool's last commit from the blocks as they were before the damage.
pub fn Wreck.truth(self) -> Truth {
  volumes = @roots().map(root => {
    in_use = @nodes_below(root, past_damage: true)
    var generations = List<u32>()
    for node in in_use {
      if @before[node.block].body is :leaf(place, _) {
        generations.grow_to(place.high, node.generation)
      }
    }

    TrueVolume { last_change: root.generation, in_use, generations }
  })

  Truth { commit: @before[0].commit, volumes }
}

// Returns a verdict for each address of each volume that left a trace.
pub fn Wreck.verdicts(self) -> List<List<Verdict>> {
  volume_count = @survivors.map((_, each) => each.commit.volume_count).max() else 0
  births = @latest_births()
  List.filled_by(volume_count, volume => @volume_verdicts(volume, births))
}

// Paints the surviving leaves over each other, oldest first.
fn Wreck.volume_verdicts(self, volume: Int, births: Map<u32, u32>) -> List<Verdict> {
  var verdicts = List.filled(@before[0].commit.geometry.volume_size, lost("no-node"))
  certain = @certain_leaves(volume)
  known = @known_leaves(volume)
  for leaf in @surviving_leaves(volume).sorted_by(leaf => leaf.pointer.generation) {
    generation = leaf.pointer.generation
    is_replaced = known.any(other => {
      other.pointer.generation > generation and other.low < leaf.high and leaf.low < other.high
    })

    doubt = if is_replaced { "superseded:{generation}" } else { "unconfirmed:{generation}" }
    gap = if certain.has(leaf.pointer) {
      Verdict { status: :empty, mapping: none, cause: "-" }
    } else {
      Verdict { status: :doubtful, mapping: none, cause: doubt }
    }

    verdicts[leaf.low..leaf.high].fill(gap)
    for span in spans_in(@before[leaf.pointer.block]) {
      mapping = span.mapping else panic("only a repair writes a span with no mapping")
      verdicts[span.start] = if births[mapping.chunk] > mapping.born {
        lost("rival-claim")
      } else {
        Verdict {
          ..gap,
          status: if gap.status is :empty { :recovered } else { :doubtful },
          mapping,
        }
      }
    }
  }

  verdicts
}

fn lost(cause: Str) -> Verdict { Verdict { status: :lost, mapping: none, cause } }

// The last allocation of each chunk that any surviving leaf shows. That's all that an unfinished
// commit has a say in.
fn Wreck.latest_births(self) -> Map<u32, u32> {
  var births = Map<u32, u32>()
  for each in @survivors.values() + @unfinished {
    for mapping in spans_in(each).filter_map(span => span.mapping) {
      births[mapping.chunk] = max(births.get(mapping.chunk) else 0, mapping.born)
    }
  }

  births
}

fn spans_in(each: Block) -> List<Span> {
  if each.body is :leaf(_, spans) { spans } else { [] }
}

// The leaves of the volume's last tree that nobody has reason to doubt. The volume's last change
// has to be known. Then it's all of them if each is accounted for, and otherwise those that
// surviving branches lead to from a node of that change.
fn Wreck.certain_leaves(self, volume: Int) -> List<Pointer> {
  root = @roots()[volume]
  is_each_change_known = every other in 0..@roots().size { @shows_last_change(other) }
  is_in_last_commit = root.generation == @before[0].commit.generation and @shows_last_change(volume)
  if not @knows_last_commit() or not (is_each_change_known or is_in_last_commit) { return [] }

  tree = @nodes_below(root, past_damage: true)
  leaves = tree.filter(node => @before[node.block].body is :leaf(_, _))
  written = @survivors_of_last_change(volume)
  known = @known_leaves(volume).map(leaf => leaf.pointer)
  if not written.is_empty() and leaves.all(leaf => known.has(leaf)) { return leaves }
  written.flat_map(node => @nodes_below(node, past_damage: false))
}

fn Wreck.shows_last_change(self, volume: Int) -> Bool {
  @survivors.has(0) or not @survivors_of_last_change(volume).is_empty()
}

fn Wreck.survivors_of_last_change(self, volume: Int) -> List<Pointer> {
  root = @roots()[volume]
  tree = @nodes_below(root, past_damage: true)
  tree.filter(node => node.generation == root.generation and @survivors.has(node.block))
}

pub fn Wreck.roots(self) -> List<Pointer> {
  :superblock(superblock) = @before[0].body else panic("block 0 is the superblock")
  superblock.roots
}

// Lists a node of the last commit, and all that are below it.
fn Wreck.nodes_below(self, top: Pointer, past_damage: Bool) -> List<Pointer> {
  if not past_damage and not @survivors.has(top.block) { return [] }
  var nodes: List<Pointer> = [top]
  if @before[top.block].body is :branch(_, children) {
    for child in children { nodes.append(@nodes_below(child.pointer, past_damage)) }
  }

  nodes
}

fn Wreck.surviving_leaves(self, volume: Int) -> List<Extent> {
  @survivors.filter_map((number, each) => {
    :leaf(place, _) = each.body else return none
    if place.volume != volume { return none }
    pointer = Pointer { block: number, generation: each.commit.generation }
    Extent { pointer, low: place.low, high: place.high }
  })
}

fn Wreck.known_leaves(self, volume: Int) -> List<Extent> {
  var known = @surviving_leaves(volume)
  for _, each in @survivors {
    :branch(place, children) = each.body else continue
    if place.volume != volume or place.level != 1 { continue }
    for i, child in children {
      high = children.get(i + 1)?.low else place.high
      known.push(Extent { pointer: child.pointer, low: child.low, high })
    }
  }

  known
}
