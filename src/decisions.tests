import ./fixtures { commit_at }

// The pool has three volumes of 30 addresses, and volume 2 is a stranger to the others.
fn read_lines(text: [u8]) -> List<Decision> {
  var decisions = Decisions(Commit { ..commit_at(1), volume_count: 3 })
  for line in text.split('\n') { decisions.add_line(line) }
  decisions.vet((a, b) => a != 2 and b != 2)
  decisions.list
}

test "spaces and tabs separate fields, and comments and blank lines only count as lines" {
  expect read_lines("").is_empty()
  expect read_lines(concat(["# not UTF-8: ", [0xff]])).is_empty()
  expect read_lines("# first\n\n 0\t0  029 accept# why\n \t\n0 3 3 borrow 1\n2 5 29 drop ") == [
    Decision { line: 3, volume: 0, first: 0, last: 29, action: :accept },
    Decision { line: 5, volume: 0, first: 3, last: 3, action: :borrow(1) },
    Decision { line: 6, volume: 2, first: 5, last: 29, action: :drop },
  ]
}

test "a malformed line is refused" {
  line = each(
    "0 0 1",
    "0 1 accept",
    "0 0 1 Accept",
    "0 0 1 accept 1",
    "0 0 1 drop 1",
    "0 0 1 borrow",
    "0 0 1 borrow # 1",
    "0 0 1 borrow 1 1",
    "0 0 1 borrow one",
    "+0 0 1 drop",
    "0 -0 1 drop",
    "0 0 0x1 drop",
    "0 0 1,0 drop",
    "0 0\r1 drop",
  )

  expect read_lines("1 0 0 drop\n{line}") fails BadLine { line: 2, flaw: :malformed }
}

test "a line has to make sense for the pool" {
  expect read_lines("3 0 1 drop") fails BadLine { line: 1, flaw: :no_volume(2) }
  expect read_lines("65536 0 1 drop") fails BadLine { line: 1, flaw: :no_volume(2) }
  expect read_lines("0 0 1 borrow 3") fails BadLine { line: 1, flaw: :no_volume(2) }
  expect read_lines("0 0 30 drop") fails BadLine { line: 1, flaw: :no_address(29) }
  expect read_lines("0 0 {"9".repeat(30)} drop") fails BadLine { line: 1, flaw: :no_address(29) }
  expect read_lines("0 2 1 drop") fails BadLine { line: 1, flaw: :backward }
  expect read_lines("1 0 1 borrow 1") fails BadLine { line: 1, flaw: :own_volume }
  expect read_lines("1 0 1 borrow 2") fails BadLine { line: 1, flaw: :stranger(1, 2) }
}

test "the first line at fault is named, whatever is wrong with later ones" {
  expect read_lines("1 5 6 borrow 2\n0 0 1 borrow 2\nnonsense") fails BadLine { line: 1, .. }
  expect read_lines("nonsense\n1 0 1 borrow 2\n9 0 0 drop") fails BadLine { line: 1, .. }
}

type Near = Int where 0 <= it <= 7
type Verb = accept | drop | borrow
data Line { in_second_volume: Bool, first: Near, extra: Near, verb: Verb }

fn Line.written(self) -> Text {
  volume = Int(@in_second_volume)
  lender = if @verb is :borrow { " {1 - volume}" } else { "" }
  "{volume} {@first} {@first + @extra} {@verb.name}{lender}"
}

fn clash(a: Line, b: Line) -> Bool {
  a.in_second_volume == b.in_second_volume
    and max(a.first, b.first) <= min(a.first + a.extra, b.first + b.extra)
    and (a.verb, b.verb) is not (:accept, :borrow) | (:borrow, :accept)
}

test "lines for one volume may overlap only if one accepts and the other borrows" (
  lines: List<Line>,
) {
  var allowed = List<Line>()
  for line in lines {
    text = (allowed + [line]).map(each => each.written()).join("\n")
    if allowed.any(earlier => clash(earlier, line)) {
      _ = read_lines(text) catch bad {
        expect bad.line == allowed.size + 1
        expect bad.flaw is :overlap(earlier) and clash(allowed[earlier - 1], line)
        continue
      }

      panic("an overlap was allowed")
    }

    allowed.push(line)
    expect read_lines(text).size == allowed.size
  }
}
