// Applies the crew's decisions to each address of a volume.

import io
import ./block { Mapping, Span, Status }
import ./decisions { Action, Decision, acts_on }
import ./finding { Finding, empty }
import ./inspect { Cursor, Fault, Pool }

// Passes on findings that cover the volume, in order, each with the mapping that was there before.
pub fn each_finding(
  pool: Pool,
  volume: u16,
  all: [Decision],
  visit: fn(Finding, Mapping?) fails io.Error,
) {
  size = pool.commit.geometry.volume_size
  var sweep = Sweep(all, volume, pool.commit.volume_count)
  pool.each_span(volume, span => {
    if sweep.covered < span.start {
      visit(sweep.decide(empty(sweep.covered, span.start), pool), none)
    }

    while sweep.covered < span.end {
      visit(sweep.decide(Span { ..span, start: sweep.covered }, pool), span.mapping)
    }
  })

  if sweep.covered < size { visit(sweep.decide(empty(sweep.covered, size), pool), none) }
}

// Goes through one volume, whose addresses `0..covered` have been decided.
type Sweep {
  covered: u32 = 0,
  on_doubtful: Agenda,
  on_lost: Agenda,
  lenders: List<Cursor>,
  lines: ProofOnly<List<Decision>>,  // All of the volume's decisions.
}
  claim @on_doubtful.is_from(@lines, :doubtful, @covered)
  claim @on_lost.is_from(@lines, :lost, @covered)
  claim every i, cursor in @lenders { cursor.volume == i }

fn Sweep.new(all: [Decision], volume: u16, volume_count: u16) -> Sweep {
  claim result.lines == all.filter(line => line.volume == volume)

  lines = all.filter(line => line.volume == volume)
  Sweep {
    on_doubtful: Agenda(lines, :doubtful),
    on_lost: Agenda(lines, :lost),
    lenders: List.filled_by(volume_count, lender => Cursor(u16(lender))),
    lines: proof_only(lines),
  }
}

// Decides the span's first address, and as many after it as fare the same.
fn Sweep.decide(edit self, span: Span, pool: Pool) -> Finding {
  require @covered == span.start < span.end
  claim @lines == old @lines
  claim if succeeds {
    span.start == result.span.start < result.span.end <= span.end
  }

  // What was recovered or empty, or what no line covers, keeps its status and its mapping.
  claim if succeeds and (result.span.status != span.status or result.span.mapping != span.mapping) {
    span.status is :doubtful | :lost and any line in @lines { covers(line, result.span) }
  }

  // A mark is only cleared by a line that accepts or drops it.
  claim if succeeds
      and span.status is :doubtful | :lost
      and result.span.status is :recovered | :empty {
    any line in @lines { covers(line, result.span) and line.action is :accept | :drop }
  }

  // A new mapping is doubtful, and it's what a line's lender has at the same address.
  claim if succeeds and result.span.mapping is not none and result.span.mapping != span.mapping {
    span.status is :lost
      and result.span.status is :doubtful
      and last Pool.span_from(_, cursor, address) returned lent
      and address == span.start
      and lent.mapping == result.span.mapping
      and any line in @lines {
        covers(line, result.span) and line.action == :borrow(cursor.volume)
      }
  }

  // If a line could change any of these addresses, one that covers them all is carried out.
  claim if succeeds and any line in @lines {
    acts_on(line.action, span.status) and touches(line, result.span)
  } {
    any line in @lines {
      covers(line, result.span) and is_carried_out(line.action, span, result.span)
    }
  }

  (action, end): (Action?, u32) = match span.status {
    :recovered | :empty => (none, span.end)
    :doubtful => @on_doubtful.action_from(span.start, span.end)
    :lost => @on_lost.action_from(span.start, span.end)
  }

  part = Span { ..span, end }
  found = match action {
    none => leave(part)
    some(:accept) => accept(part)
    some(:drop) => Finding { span: empty(part.start, part.end), cause: :dropped }
    some(:borrow(lender)) => borrow(part, lender, pool.span_from(edit @lenders[lender], part.start))
  }

  @covered = found.span.end
  found
}

spec fn touches(line: Decision, span: Span) -> Bool {
  line.first < span.end and span.start <= line.last
}

spec fn covers(line: Decision, span: Span) -> Bool {
  line.first <= span.start and span.end <= line.last + 1
}

spec fn is_carried_out(action: Action, was: Span, now: Span) -> Bool {
  match action {
    :accept => was.status is :doubtful
      and now.mapping == was.mapping
      and if was.mapping is none { now.status is :empty } else { now.status is :recovered }
    :drop => now.status is :empty and now.mapping is none
    :borrow(lender) => was.status is :lost
      and last Pool.span_from(_, cursor, address) returned lent
      and cursor.volume == lender
      and address == was.start
      and now.end <= lent.end
      and if lent.status is :lost {
        now.status is :lost
      } else {
        now.status is :doubtful and now.mapping == lent.mapping
      }
  }
}

fn leave(span: Span) -> Finding {
  Finding { span, cause: if span.status is :doubtful | :lost { :earlier_repair } else { none } }
}

fn accept(span: Span) -> Finding {
  status: Status = if span.mapping is none { :empty } else { :recovered }
  Finding { span: Span { ..span, status }, cause: :accepted }
}

// Both spans start at the same address, and the finding ends with the shorter.
fn borrow(lost: Span, lender: u16, lent: Span) -> Finding {
  part = Span { ..lost, end: min(lost.end, lent.end) }
  if lent.status is :lost { return leave(part) }
  Finding {
    span: Span { ..part, status: :doubtful, mapping: lent.mapping },
    cause: :borrowed(lender),
  }
}

// The decisions that act on one status in one volume, and haven't been passed. The next is last.
type Agenda { pending: List<Decision> }
  claim every j in 0..@pending.size {
    every i in 0..j { @pending[j].first <= @pending[i].first }
  }

// It has only lines that act on this status, and all of those that reach `start` or beyond.
spec fn Agenda.is_from(self, lines: [Decision], status: Status, start: u32) -> Bool {
  (every line in @pending { lines.has(line) and acts_on(line.action, status) })
    and every line in lines {
      if acts_on(line.action, status) and start <= line.last { @pending.has(line) }
    }
}

fn Agenda.new(lines: [Decision], status: Status) -> Agenda {
  claim result.is_from(lines, status, 0)

  var pending = lines.filter(line => acts_on(line.action, status))
  pending.sort_by(line => -Int(line.first))
  Agenda { pending }
}

// Returns the action at `start`, if any, and how far toward `end` that holds. Addresses have to be
// asked about in order.
fn Agenda.action_from(edit self, start: u32, end: u32) -> (Action?, u32) {
  proved require start < end
  claim start < result.1 <= end
  claim match result.0 {
    some(action) => any line in old @pending {
      line.action == action and line.first <= start and result.1 <= line.last + 1
    }
    none => every line in old @pending { line.last < start or result.1 <= line.first }
  }

  claim every line in @pending { (old @pending).has(line) }
  claim every line in old @pending { line.last < start or @pending.has(line) }

  while @pending.last() is some(passed) and passed.last < start { _ = @pending.pop() }
  next = @pending.last() else return (none, end)
  if start < next.first { return (none, min(end, next.first)) }
  (next.action, min(end, next.last + 1))
}
