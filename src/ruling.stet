// Applies the crew's decisions to each address of a volume.

import io
import ./block { Mapping, Span, Status }
import ./decisions { Action, Decision, acts_on }
import ./finding { Finding, empty }
import ./inspect { Cursor, Fault, Pool }

// Passes on findings that cover the volume, in order, each with the mapping that was there before.
pub fn each_finding(
  pool: Pool,
  volume: u16,
  all: [Decision],
  visit: fn(Finding, Mapping?) fails io.Error,
) {
  size = pool.commit.geometry.volume_size
  var on_doubtful = Agenda(all, volume, :doubtful), on_lost = Agenda(all, volume, :lost)
  var lenders = List.filled_by(pool.commit.volume_count, lender => Cursor(u16(lender)))
  var covered = u32(0)
  pool.each_span(volume, span => {
    if covered < span.start { visit(leave(empty(covered, span.start)), none) }
    covered = span.start
    edit agenda = if span.status is :lost { on_lost } else { on_doubtful }
    while covered < span.end {
      found = decide(Span { ..span, start: covered }, edit agenda, pool, edit lenders)
      visit(found, span.mapping)
      covered = found.span.end
    }
  })

  if covered < size { visit(leave(empty(covered, size)), none) }
}

// Decides the span's first address, and as many after it as fare the same.
fn decide(span: Span, edit agenda: Agenda, pool: Pool, edit lenders: List<Cursor>) -> Finding {
  if span.status != agenda.status { return leave(span) }
  (action, end) = agenda.action_from(span.start, span.end)
  part = Span { ..span, end }
  match action {
    none => leave(part)
    some(:accept) => accept(part)
    some(:drop) => Finding { span: empty(part.start, part.end), cause: :dropped }
    some(:borrow(lender)) => borrow(part, lender, pool.span_from(edit lenders[lender], part.start))
  }
}

fn leave(span: Span) -> Finding {
  Finding { span, cause: if span.status is :doubtful | :lost { :earlier_repair } else { none } }
}

fn accept(span: Span) -> Finding {
  status: Status = if span.mapping is none { :empty } else { :recovered }
  Finding { span: Span { ..span, status }, cause: :accepted }
}

// Both spans start at the same address, and the finding ends with the shorter.
fn borrow(lost: Span, lender: u16, lent: Span) -> Finding {
  part = Span { ..lost, end: min(lost.end, lent.end) }
  if lent.status is :lost { return leave(part) }
  Finding {
    span: Span { ..part, status: :doubtful, mapping: lent.mapping },
    cause: :borrowed(lender),
  }
}

// The decisions that act on one status in one volume, and haven't been passed. The next is last.
type Agenda { status: Status, pending: List<Decision> }

fn Agenda.new(all: [Decision], volume: u16, status: Status) -> Agenda {
  var pending = all.filter(each => each.volume == volume and acts_on(each.action, status))
  pending.sort_by(each => -Int(each.first))
  Agenda { status, pending }
}

// Returns the action at `start`, if any, and how far toward `end` that holds. Addresses have to be
// asked about in order.
fn Agenda.action_from(edit self, start: u32, end: u32) -> (Action?, u32) {
  while @pending.last() is some(passed) and passed.last < start { _ = @pending.pop() }
  next = @pending.last() else return (none, end)
  if start < next.first { return (none, min(end, next.first)) }
  (next.action, min(end, next.last + 1))
}
