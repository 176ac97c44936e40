// Reads the crew's decisions, each a line `volume first last action`.

import sorted { SortedMap }
import ./block { Commit, Status }

pub type Action = accept | drop | borrow(u16)

// An action leaves any other address as it is.
pub table acts_on(action: Action, status: Status) -> Bool {
  :accept    | :doubtful          => true
  :drop      | :doubtful or :lost => true
  :borrow(_) | :lost              => true
  _          | _                  => false
}

// `last` is inclusive, and lines count from 1.
pub data Decision { line: Int, volume: u16, first: u32, last: u32, action: Action }

pub type Flaw =
  | malformed
  | no_volume(last: Int)
  | no_address(last: Int)
  | backward
  | overlap(line: Int)
  | own_volume
  | stranger(borrower: u16, lender: u16)

pub Flaw is Shown {
  fn text(self) -> LogLine {
    match self {
      :malformed => "expected `volume first last`, and then `accept`, `drop` or `borrow V`"
      :no_volume(last) => "there's no such volume, as the pool's last is {last}"
      :no_address(last) => "there's no such address, as a volume's last is {last}"
      :backward => "the first address is above the last"
      :overlap(line) => "it overlaps an earlier line (number {line}) for the same volume"
      :own_volume => "a volume can't borrow from itself"
      :stranger(borrower, lender) =>
        "volume {lender} shares no chunk with volume {borrower}, so it may be a stranger's"
    }
  }
}

pub data BadLine { line: Int, flaw: Flaw }

pub BadLine is Shown {
  fn text(self) -> LogLine { "line {@line}: {@flaw}" }
}

// The lines so far, for the pool whose last commit is `pool`. A bad line isn't refused at once,
// since one before it may turn out to borrow from a stranger.
pub type Decisions {
  pool: Commit,
  pub readonly list: List<Decision> = [],  // Those before the bad line, in the file's order.
  bad_line: BadLine? = none,
  line_count: Int = 0,
  on_doubtful: Layer = Layer {},
  on_lost: Layer = Layer {},
}
  claim every decision in @list { fits(decision, @pool) }

spec fn fits(decision: Decision, pool: Commit) -> Bool {
  decision.volume < pool.volume_count
    and decision.first <= decision.last < pool.geometry.volume_size
    and if decision.action is :borrow(lender) {
      lender < pool.volume_count and lender != decision.volume
    }
}

pub fn Decisions.new(pool: Commit) -> Decisions { Decisions { pool } }

// Takes the file's next line, without its line ending.
pub fn Decisions.add_line(edit self, text: [u8]) {
  if @bad_line is not none { return }
  @line_count += 1
  fields = text.cut('#').0.split_where(c => c is ' ' | '\t').filter(field => not field.is_empty())
  if fields.is_empty() { return }
  @add(parse(fields, @line_count, @pool)) catch flaw {
    @bad_line = BadLine { line: @line_count, flaw }
  }
}

// Two decisions may overlap only if no address could be changed by both.
fn Decisions.add(edit self, decision: Decision) {
  proved require fits(decision, @pool)

  if acts_on(decision.action, :doubtful) { @on_doubtful.add(decision) }
  if acts_on(decision.action, :lost) { @on_lost.add(decision) }
  @list.push(decision)
}

// Fails with the first line at fault, if there's one.
pub fn Decisions.vet(self, share_a_chunk: fn(u16, u16) -> Bool) {
  claim succeeds
    == (@bad_line is none and every decision in @list {
      if decision.action is :borrow(lender) { share_a_chunk(decision.volume, lender) }
    })

  for decision in @list {
    if decision.action is :borrow(lender) and not share_a_chunk(decision.volume, lender) {
      fail BadLine { line: decision.line, flaw: :stranger(decision.volume, lender) }
    }
  }

  if @bad_line is some(bad_line) { fail bad_line }
}

fn parse(fields: [[u8]], line: Int, pool: Commit) -> Decision {
  action: Action = match fields {
    [_, _, _, "accept"] => :accept
    [_, _, _, "drop"] => :drop
    [_, _, _, "borrow", lender] => :borrow(parse_volume(lender, pool))
    else => fail Flaw.malformed
  }

  volume = parse_volume(fields[0], pool)
  first = parse_address(fields[1], pool)
  last = parse_address(fields[2], pool)
  if first > last { fail Flaw.backward }
  if action == :borrow(volume) { fail Flaw.own_volume }
  Decision { line, volume, first, last, action }
}

fn parse_volume(digits: [u8], pool: Commit) -> u16 {
  volume = digits.parse_size_clamped() else fail Flaw.malformed
  if volume >= pool.volume_count { fail Flaw.no_volume(pool.volume_count - 1) }
  u16(volume)
}

fn parse_address(digits: [u8], pool: Commit) -> u32 {
  address = digits.parse_size_clamped() else fail Flaw.malformed
  if address >= pool.geometry.volume_size { fail Flaw.no_address(pool.geometry.volume_size - 1) }
  u32(address)
}

// Decisions that don't overlap, by their volume and last address.
type Layer { by_end: SortedMap<(u16, u32), Decision> = SortedMap.new() }

fn Layer.add(edit self, decision: Decision) {
  var later = @by_end.iter().at_least((decision.volume, decision.first))
  if later.next()?.value is some(next)
      and next.volume == decision.volume
      and next.first <= decision.last {
    fail Flaw.overlap(next.line)
  }

  _ = @by_end.put((decision.volume, decision.last), decision)
}
