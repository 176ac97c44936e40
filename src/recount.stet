// The third pass, which reads the leaves, settles rival claims and recounts references. The claims
// are spilled to a scratch file, and settled one window of chunks at a time.

import bitset { BitSet }
import io
import ./block { Span }
import ./image { Image }
import ./plan { Piece }
import ./spill { Spill, max_window_size }
import ./survey { Sighting, Survey }
import ./title { Claim }
import ./window { Filed, Window }

// The mappings that lost their chunks, each known by its leaf and its position there.
pub type Losers { tickets: BitSet = BitSet.new() }

pub fn Losers.new() -> Losers { Losers {} }

pub fn Losers.has(self, leaf: Sighting, slot: Size) -> Bool { @tickets.has(ticket(leaf, slot)) }

fn ticket(leaf: Sighting, slot: Size) -> Size { Int(leaf.block) * block.max_fanout + slot }

// No two mappings have the same ticket.
pub proof fn tickets_differ(a: Sighting, a_slot: Size, b: Sighting, b_slot: Size) {
  require a_slot < block.max_fanout, b_slot < block.max_fanout
  claim (ticket(a, a_slot) == ticket(b, b_slot)) == (a.block == b.block and a_slot == b_slot)
}

// A spilled claim is its terms in 12 bytes, and then one number in 8. From the lowest bit up, that
// has 20 for its chunk's offset in its window, 1 for whether it's a witness, and 40 for its ticket.
const record_size = 20

fn to_record(filed: Filed, first: u32) -> [u8; record_size] {
  require first <= filed.chunk and filed.chunk - first < max_window_size, filed.ticket < 1 << 40
  claim from_record(result, first) == filed

  var record = [u8(0); record_size]
  record.store_le32(0, filed.terms.address)
  record.store_le32(4, filed.terms.born)
  record.store_le32(8, filed.terms.held_until)
  ticket_and_witness = filed.ticket * 2 + Int(filed.is_witness)
  offset = filed.chunk - first
  record.store_le64(12, u64(ticket_and_witness * max_window_size + offset))
  record
}

fn from_record(record: [u8], first: u32) -> Filed {
  require record.size == record_size

  terms = Claim {
    address: record.load_le32(0),
    born: record.load_le32(4),
    held_until: record.load_le32(8),
  }

  packed = Int(record.load_le64(12))
  ticket_and_witness = packed / max_window_size
  chunk = first + u32(packed % max_window_size)
  Filed { chunk, terms, ticket: ticket_and_witness / 2, is_witness: ticket_and_witness % 2 == 1 }
}

pub type Claims { spill: Spill }

// What a repair makes of a leaf's mappings.
type Role =
  | current   // They were in use at the last commit.
  | doubtful  // They're restored, but may be out of date.
  | witness   // They aren't restored.

// Collects the claims of the planned pieces. `plans` has a list of them for each volume.
pub fn collect(file: Image, survey: Survey, plans: [List<Piece>], take scratch: io.File) -> Claims {
  var claims = Claims { spill: Spill(scratch, survey.commit.geometry.chunk_count, record_size) }
  var wholly_used = BitSet.new()
  for pieces in plans {
    for piece in pieces {
      source = piece.source else continue
      if piece.low == source.leaf.low and piece.high == source.leaf.high {
        wholly_used.add(source.leaf.block)
      }

      role: Role = if source.standing is :current { :current } else { :doubtful }
      claims.add_leaf(file, source.leaf, piece.low, piece.high, role)
    }
  }

  // A stale leaf can show that a doubtful mapping's chunk was reused, or that a current one's had
  // a second owner.
  for remains in survey.volumes {
    for leaf in remains.levels[0] {
      if not wholly_used.has(leaf.block) {
        claims.add_leaf(file, leaf, leaf.low, leaf.high, :witness)
      }
    }
  }

  // A commit that never finished may still have written to the chunks that it allocated.
  for leaf in survey.set_aside.leaves { claims.add_leaf(file, leaf, leaf.low, leaf.high, :witness) }

  claims
}

// Adds the leaf's mappings of the addresses `low..high`.
fn Claims.add_leaf(edit self, file: Image, leaf: Sighting, low: u32, high: u32, role: Role) {
  for slot, span in plan.spans_of(file, leaf) {
    mapping = span.mapping else continue
    if span.start < low or span.start >= high { continue }
    filed = Filed {
      chunk: mapping.chunk,
      terms: terms_of(span, mapping.born, leaf, role),
      ticket: ticket(leaf, slot),
      is_witness: role is :witness,
    }

    @spill.add(mapping.chunk, to_record(filed, @spill.window_start(mapping.chunk)))
  }
}

// A leaf shows that a mapping lasted until it was written, or to the end if it's current. But one
// that an earlier repair doubted may have ended long before that repair wrote its leaf.
fn terms_of(span: Span, born: u32, leaf: Sighting, role: Role) -> Claim {
  held_until = if span.status is :doubtful {
    born
  } else if role is :current {
    u32.max_value()
  } else {
    leaf.generation
  }

  Claim { address: span.start, born, held_until }
}

// Settles every claim. It passes `save_counts` the first chunk and the reference counts of each
// window that has any claims, in order.
pub fn Claims.settle(take self, save_counts: fn(u32, [u16]) fails io.Error) -> Losers {
  var losers = Losers(), chunks = Window(@spill.window_size())
  @spill.each_window((first, size) => {
    @settle_window(first, edit chunks, edit losers)
    save_counts(chunks.first, chunks.counts[..size])
  })

  losers
}

fn Claims.settle_window(self, first: u32, edit chunks: Window, edit losers: Losers) {
  claim chunks.first == first

  // If the scratch file gives the same claims both times, each chunk's count is the number of
  // mappings that keep it, and the new losers are exactly those that don't.
  claim if succeeds and chunks.judged == chunks.heard {
    every i, count in chunks.counts {
      count == chunks.heard.count(
        filed => filed.chunk == first + i and window.keeps_chunk(filed, chunks.heard)
      )
    }
  }

  claim if succeeds and chunks.judged == chunks.heard {
    adds_losers(old losers, losers, chunks.heard, chunks.heard)
  }

  spec earlier = losers
  chunks.open(first)
  @spill.each_record(first, record => chunks.hear(from_record(record, first)))
  @spill.each_record(first, record => {
    invariant if every each in chunks.judged { chunks.heard.has(each) } {
      adds_losers(earlier, losers, chunks.judged, chunks.heard)
    }

    filed = from_record(record, first)
    if chunks.judge(filed) { losers.tickets.add(filed.ticket) }
  })

  prove if chunks.judged == chunks.heard {
    every i, count in chunks.counts {
      count == chunks.heard.count(
        filed => filed.chunk == first + i and window.keeps_chunk(filed, chunks.heard)
      )
    }
  } by {
    window.counts_references(chunks)
  }
}

spec fn adds_losers(earlier: Losers, later: Losers, judged: [Filed], claims: [Filed]) -> Bool {
  every number: Size {
    later.tickets.has(number)
      == (earlier.tickets.has(number)
        or any filed in judged { filed.ticket == number and window.loses_chunk(filed, claims) })
  }
}
