// Builds a volume's new tree from the bottom up, as its spans arrive in order.

import ./block { Child, Commit, Place, Pointer, Span, max_fanout }
import ./image { Draft }

pub type Builder {
  commit: Commit,
  volume: u16,
  low: u32 = 0,  // Where the leaf that's being filled begins.
  spans: List<Span> = [],
  leaves: List<Child> = [],
}

pub fn Builder.new(commit: Commit, volume: u16) -> Builder { Builder { commit, volume } }

pub fn Builder.add(edit self, span: Span, edit draft: Draft) {
  if span.status is :empty { return }
  if @spans.last() is some(last) and is_one_gap(last, span) {
    @spans[@spans.size - 1].end = span.end
    return
  }

  if @spans.size == max_fanout { @write_leaf(span.start, edit draft) }
  @spans.push(span)
}

fn is_one_gap(first: Span, second: Span) -> Bool {
  first.mapping is none
    and second.mapping is none
    and first.status == second.status
    and first.end == second.start
}

// Writes the rest of the tree, and returns its root.
pub fn Builder.finish(take self, edit draft: Draft) -> Pointer {
  @write_leaf(@commit.geometry.volume_size, edit draft)
  var nodes = copy @leaves, level = u8(0)
  while nodes.size > 1 {
    level += 1
    nodes = @write_parents(nodes, level, edit draft)
  }

  nodes[0].pointer
}

fn Builder.write_leaf(edit self, high: u32, edit draft: Draft) {
  number = draft.append(@commit, :leaf(@place(0, @low, high), @spans))
  @leaves.push(@child(number, @low))
  @spans.clear()
  @low = high
}

fn Builder.write_parents(self, nodes: [Child], level: u8, edit draft: Draft) -> List<Child> {
  var parents = List<Child>()
  for at in 0..nodes.size by max_fanout {
    low = nodes[at].low
    high = nodes.get(at + max_fanout)?.low else @commit.geometry.volume_size
    number =
      draft.append(@commit, :branch(@place(level, low, high), nodes[at..].first_items(max_fanout)))
    parents.push(@child(number, low))
  }

  parents
}

// Every leaf has the commit's generation, so the tally is known before the first is written.
fn Builder.place(self, level: u8, low: u32, high: u32) -> Place {
  tally = u64(@commit.geometry.volume_size) * u64(@commit.generation)
  Place { volume: @volume, level, low, high, tally }
}

fn Builder.child(self, number: u32, low: u32) -> Child {
  Child { pointer: Pointer { block: number, generation: @commit.generation }, low }
}
