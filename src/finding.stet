// Decides what becomes of each address of a volume.

import io
import ./block { Span }
import ./image { Image }
import ./plan { Piece, Source }
import ./recount { Losers }

// Why a range is doubtful or lost, or how the crew changed it. The first two have the generation of
// the leaf that was used, and the last has the volume that lent.
pub type Cause =
  | superseded(u32)
  | unconfirmed(u32)
  | no_node
  | rival_claim
  | earlier_repair
  | accepted
  | dropped
  | borrowed(u16)

pub Cause is Shown {
  fn text(self) -> Text {
    match self {
      :superseded(generation) => "superseded:{generation}"
      :unconfirmed(generation) => "unconfirmed:{generation}"
      :no_node => "no-node"
      :rival_claim => "rival-claim"
      :earlier_repair => "earlier-repair"
      :accepted => "accepted"
      :dropped => "dropped"
      :borrowed(lender) => "borrowed:{lender}"
    }
  }
}

// A span as it goes into the new metadata.
pub data Finding { span: Span, cause: Cause? }

// Judges a span of a surviving leaf.
pub fn judge(span: Span, source: Source, has_lost_chunk: Bool) -> Finding {
  claim result.span.start == span.start and result.span.end == span.end

  // It restores the leaf's own mapping unless a rival took the chunk, and never any other.
  claim result.span.mapping == if has_lost_chunk { none } else { span.mapping }

  // It's sure of a span exactly if a current leaf was, and no rival took the chunk.
  claim (result.span.status is :recovered | :empty)
    == (source.standing is :current and span.status is :recovered | :empty and not has_lost_chunk)
  claim if result.span.status is :recovered | :empty { result.span == span }
  claim (result.span.status is :lost) == (has_lost_chunk or span.status is :lost)
  claim (result.cause is none) == (result.span.status is :recovered | :empty)

  if has_lost_chunk { return lost(span.start, span.end, :rival_claim) }
  if span.status is :doubtful | :lost { return Finding { span, cause: :earlier_repair } }

  doubted = Span { ..span, status: :doubtful }
  match source.standing {
    :current => Finding { span, cause: none }
    :superseded => Finding { span: doubted, cause: :superseded(source.leaf.generation) }
    :unconfirmed => Finding { span: doubted, cause: :unconfirmed(source.leaf.generation) }
  }
}

fn lost(start: u32, end: u32, cause: Cause) -> Finding {
  Finding { span: Span { start, end, status: :lost, mapping: none }, cause }
}

// Passes on findings that cover the piece, in order.
pub fn each_finding(file: Image, piece: Piece, losers: Losers, visit: fn(Finding) fails io.Error) {
  // It only judges what the piece's own leaf says of the piece's own addresses.
  claim before judge(span, source, has_lost_chunk) {
    piece.source == source
      and piece.low <= span.start < span.end <= piece.high
      and last plan.spans_of(_, leaf) returned spans
      and leaf == source.leaf
      and ((is_gap(span, spans) and not has_lost_chunk) or any slot, whole in spans {
        is_part(span, whole) and has_lost_chunk == losers.has(leaf, slot)
      })
  }

  source = piece.source else return visit(lost(piece.low, piece.high, :no_node))
  var covered = piece.low
  spans = plan.spans_of(file, source.leaf)
  for slot, span in spans {
    invariant piece.low <= covered
    invariant every earlier in spans[..slot] {
      earlier.end <= covered or covered >= piece.high or earlier.start >= piece.high
    }

    start = max(span.start, piece.low)
    end = min(span.end, piece.high)
    if start >= end { continue }
    if covered < start { visit(judge(empty(covered, start), source, false)) }
    visit(judge(Span { ..span, start, end }, source, losers.has(source.leaf, slot)))
    covered = end
  }

  if covered < piece.high { visit(judge(empty(covered, piece.high), source, false)) }
}

pub fn empty(start: u32, end: u32) -> Span { Span { start, end, status: :empty, mapping: none } }

spec fn is_gap(span: Span, spans: [Span]) -> Bool {
  span.status is :empty
    and span.mapping is none
    and every other in spans { other.end <= span.start or span.end <= other.start }
}

// A mapping keeps its address, since it can't be cut.
spec fn is_part(span: Span, whole: Span) -> Bool {
  span == whole
    or (span.mapping is none
      and whole.mapping is none
      and span.status == whole.status
      and whole.start <= span.start
      and span.end <= whole.end)
}
