// Joins a volume's findings into the ranges that the crew reads.

import ./block { Status }
import ./finding { Cause, Finding }

// A report may be handed on without the summary, so it says for itself if it may not be whole.
pub fn heading(knows_last_commit: Bool) -> Text {
  columns = "# volume first last status cause\n"
  if knows_last_commit { return columns }
  "{columns}# no range is certain, and a later snapshot may be missing\n"
}

// The addresses `start..end`.
pub data Range { start: u32, end: u32, status: Status, cause: Cause? }

pub fn Range.is_uncertain(self) -> Bool { @status is :doubtful | :lost }

pub fn Range.line(self, volume: Int) -> Text {
  cause = if @cause is some(why) { "{why}" } else { "-" }
  "{volume} {@start} {@end - 1} {@status.name} {cause}\n"
}

// How many addresses have each status.
pub data Totals { recovered: Int = 0, empty: Int = 0, doubtful: Int = 0, lost: Int = 0 }

// Accounts for the addresses `0..open.end`. Those before `open.start` have been given out.
pub type Ledger {
  pub readonly open: Range = Range { start: 0, end: 0, status: :empty, cause: none },
  pub readonly totals: Totals = Totals {},
}
  claim @open.start <= @open.end
  claim @totals.recovered + @totals.empty + @totals.doubtful + @totals.lost == @open.end

pub fn Ledger.new() -> Ledger { Ledger {} }

// Takes the next finding, and returns the range that it closes, if any.
pub fn Ledger.add(edit self, found: Finding) -> Range? {
  // A gap or an overlap would be a bug, and it stops the repair before anything is saved.
  require @open.end == found.span.start < found.span.end

  // The finding is in the open range, under its own status and cause.
  claim @open.start <= found.span.start and @open.end == found.span.end
  claim @open.status == found.span.status and @open.cause == found.cause

  // What was open before is either given out whole, or stays open under the same status.
  claim match result {
    some(closed) => closed == old @open and closed.start < closed.end and @open.start == closed.end
    none => @open.start == old @open.start
      and (old @open.start == old @open.end or @open.status == old @open.status)
  }

  span = found.span
  length = Int(span.end - span.start)
  match span.status {
    :recovered => @totals.recovered += length
    :empty => @totals.empty += length
    :doubtful => @totals.doubtful += length
    :lost => @totals.lost += length
  }

  if @open.status == span.status and @open.cause == found.cause {
    @open.end = span.end
    return none
  }

  closed = replace(edit @open, Range {
    start: span.start,
    end: span.end,
    status: span.status,
    cause: found.cause,
  })

  if closed.start < closed.end { closed } else { none }
}

// Returns the last range.
pub fn Ledger.finish(self, volume_size: u32) -> Range {
  require @open.end == volume_size

  @open
}
