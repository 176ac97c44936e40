// Reads a pool as its driver would, from the superblock down, and fails at the first fault. It's
// all of `check` and `show`, and `resolve` reads its pool through it too.

import io
import ./block { Block, Child, Commit, Mapping, Place, Pointer, Span, Superblock }
import ./image { Image }

pub type Fault =
  | no_superblock
  | bad_node(u32)
  | bad_tally(Int)
  | bad_clock
  | bad_counts(u32)
  | wrong_count(Int)
  | rival_claims(u32)

pub Fault is Shown {
  fn text(self) -> LogLine {
    match self {
      :no_superblock => "the superblock is damaged"
      :bad_node(number) => "block {number} isn't the node that its parent names"
      :bad_tally(volume) => "the leaves of volume {volume} don't add up to its tally"
      :bad_clock => "the volumes' generations don't add up to the pool's clock"
      :bad_counts(number) => "block {number} should hold reference counts, and doesn't"
      :wrong_count(chunk) => "chunk {chunk} has the wrong reference count"
      :rival_claims(chunk) => "chunk {chunk} has two owners"
    }
  }
}

pub type Pool { pub readonly file: Image, pub readonly commit: Commit, superblock: Superblock }

pub fn mount(take file: Image) -> Pool {
  some(Block { commit, body: :superblock(superblock) }) = file.read(0) else fail Fault.no_superblock
  if superblock.roots.sum(root => Int(root.generation)) != i128(commit.clock) {
    fail Fault.bad_clock
  }

  Pool { file, commit, superblock }
}

// Passes on the spans of a volume that aren't empty, in order.
pub fn Pool.each_span<E>(self, volume: Size, visit: fn(Span) fails E | Fault | io.Error) {
  root = @root(volume)
  if @walk(root, visit) != root.place.tally { fail Fault.bad_tally(volume) }
}

// Returns the part of the volume's tally that's below this node.
fn Pool.walk<E>(self, node: Node, visit: fn(Span) fails E | Fault | io.Error) -> u64
    fails E | Fault | io.Error {
  if node.place.level == 0 {
    for span in node.spans { visit(span) }
    return u64(node.place.high - node.place.low) * u64(node.generation)
  }

  var tally = u64(0)
  for i in 0..node.children.size { tally += @walk(@child(node, i), visit) }
  tally
}

// The nodes from a volume's root to the leaf that was last looked in. If addresses are looked up in
// order, no node has to be read again.
pub type Cursor { pub readonly volume: u16, path: List<Node> = [] }

pub fn Cursor.new(volume: u16) -> Cursor { Cursor { volume } }

// Returns a span of the cursor's volume that starts at this address. It may be an empty one.
pub fn Pool.span_from(self, edit cursor: Cursor, address: u32) -> Span {
  require address < @commit.geometry.volume_size
  claim cursor.volume == old cursor.volume
  claim if succeeds { address == result.start < result.end }

  edit path = cursor.path
  while path.last() is some(node) and not (node.place.low <= address < node.place.high) {
    _ = path.pop()
  }

  if path.is_empty() { path.push(@root(cursor.volume)) }
  loop {
    node = path[path.size - 1]
    if node.place.level == 0 { return node.span_from(address) }
    path.push(@child(node, node.children.partition_point(child => child.low <= address) - 1))
  }
}

// A leaf has spans, and a branch has children.
type Node { place: Place, generation: u32, spans: List<Span> = [], children: List<Child> = [] }
  claim block.are_in_order(@spans) and every span in @spans { span.start < span.end }

fn Node.span_from(self, address: u32) -> Span {
  require @place.low <= address < @place.high
  claim address == result.start < result.end

  next = @spans.get(@spans.partition_point(span => span.end <= address))
  if next is some(span) and span.start <= address { return Span { ..span, start: address } }
  Span { start: address, end: next?.start else @place.high, status: :empty, mapping: none }
}

fn Pool.root(self, volume: Size) -> Node {
  root = @superblock.roots[volume]
  some(:branch(found, _) | :leaf(found, _)) =
    @file.read(root.block)?.body else fail Fault.bad_node(root.block)
  @node(root, Place { ..found, volume: u16(volume), low: 0, high: @commit.geometry.volume_size })
}

fn Pool.child(self, parent: Node, index: Size) -> Node {
  child = parent.children[index]
  high = block.child_high(parent.place, parent.children, index)
  @node(child.pointer, Place {
    ..parent.place,
    level: parent.place.level - 1,
    low: child.low,
    high,
  })
}

fn Pool.node(self, pointer: Pointer, expected: Place) -> Node {
  found = @file.read(pointer.block) else fail Fault.bad_node(pointer.block)
  generation = found.commit.generation
  is_named = found.commit.geometry == @commit.geometry and generation == pointer.generation
  node = match take found.body {
    :leaf(place, spans) => Node { place, generation, spans }
    :branch(place, children) => Node { place, generation, children }
    else => fail Fault.bad_node(pointer.block)
  }

  if not is_named or not is_same_place(node.place, expected) { fail Fault.bad_node(pointer.block) }
  node
}

// A node keeps the tally of the commit that wrote it, so that may differ from its parent's.
fn is_same_place(a: Place, b: Place) -> Bool { Place { ..a, tally: b.tally } == b }

// Lists the spans that aren't empty. Addresses that map to consecutive chunks share a line.
pub fn Pool.show(self, add: fn([u8]) fails io.Error) {
  add("# volume first last status chunk born\n")
  for volume in 0..Int(@commit.volume_count) {
    var run: Span? = none
    @each_span(volume, span => {
      if edit run is some(open) and continues(open, span) {
        open.end = span.end
      } else if replace(edit run, span) is some(ended) {
        add(run_line(volume, ended))
      }
    })

    if run is some(ended) { add(run_line(volume, ended)) }
  }
}

fn continues(run: Span, next: Span) -> Bool {
  if next.start != run.end or next.status != run.status { return false }
  match (run.mapping, next.mapping) {
    (some(first), some(mapping)) =>
      mapping.born == first.born and mapping.chunk == Int(first.chunk) + (run.end - run.start)
    (none, none) => true
    else => false
  }
}

// Outside a repair's report, a mapping with no doubt on it is just "mapped".
fn run_line(volume: Int, run: Span) -> Text {
  status = if run.status is :recovered { "mapped" } else { run.status.name }
  target = if run.mapping is some(mapping) { "{mapping.chunk} {mapping.born}" } else { "- -" }
  "{volume} {run.start} {run.end - 1} {status} {target}\n"
}

// The mappings to one chunk. Those of a volume and its snapshots agree on the address and the
// birth.
type Usage { address: u32 = 0, born: u32 = 0, count: u16 = 0 }

const page_size = 1024

// Only the stretches of the pool that are in use take any memory.
type Usages { pages: Map<Int, List<Usage>> = Map() }

fn Usages.note(edit self, address: u32, mapping: Mapping) {
  edit page =
    @pages.get_or_insert_by(mapping.chunk / page_size, () => List.filled(page_size, Usage {}))
  edit usage = page[mapping.chunk % page_size]
  if usage.count > 0 and (usage.address != address or usage.born != mapping.born) {
    fail Fault.rival_claims(mapping.chunk)
  }

  usage = Usage { address, born: mapping.born, count: usage.count + 1 }
}

// Returns a chunk's count, and leaves 0 in its place.
fn Usages.take_count(edit self, chunk: Int) -> u16 {
  edit page = @pages.get(chunk / page_size) else return 0
  replace(edit page[chunk % page_size].count, 0)
}

// Fails unless every tree is whole, no chunk has two owners and every reference count is right.
// Returns the number of mappings.
pub fn Pool.check(self) -> Int {
  var usages = Usages {}, mappings = 0
  for volume in 0..Int(@commit.volume_count) {
    @each_span(volume, span => if span.mapping is some(mapping) {
      usages.note(span.start, mapping)
      mappings += 1
    })
  }

  for number in @superblock.counts_from..@superblock.counts_to {
    if block.is_label_block(number) { continue }
    found = @file.read(number) else fail Fault.bad_counts(number)
    :counts(first_chunk, counts) = found.body else fail Fault.bad_counts(number)
    if found.commit != @commit { fail Fault.bad_counts(number) }
    for i, count in counts {
      if usages.take_count(i + first_chunk) != count { fail Fault.wrong_count(i + first_chunk) }
    }
  }

  for index, page in usages.pages {
    if page.find_where(usage => usage.count > 0) is some(i) {
      fail Fault.wrong_count(index * page_size + i)
    }
  }

  mappings
}
