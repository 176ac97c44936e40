import ./block { Span }

test "neighbors share a line if their status and cause are the same" {
  findings: List<(u32, Status, Cause?)> = [
    (1, :recovered, none),
    (2, :recovered, none),
    (5, :empty, none),
    (6, :doubtful, :superseded(3)),
    (8, :doubtful, :superseded(3)),
    (9, :doubtful, :unconfirmed(3)),
    (10, :lost, :rival_claim),
  ]

  var ledger = Ledger(), lines = ""
  for (end, status, cause) in findings {
    span = Span { start: ledger.open.end, end, status, mapping: none }
    if ledger.add(Finding { span, cause }) is some(closed) { lines.add(closed.line(7)) }
  }

  expect lines + ledger.finish(10).line(7) == """
    7 0 1 recovered -
    7 2 4 empty -
    7 5 7 doubtful superseded:3
    7 8 8 doubtful unconfirmed:3
    7 9 9 lost rival-claim

    """
  expect ledger.totals == Totals { recovered: 2, empty: 3, doubtful: 4, lost: 1 }
}
