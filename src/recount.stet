// The third pass, which reads the leaves, settles rival claims and recounts references.
//
// A table of all the chunks wouldn't fit in a little memory. So the claims are spilled to a scratch
// file by window of chunks, and settled one window at a time.

import bitset { BitSet }
import io
import ./block { Span }
import ./image { Image }
import ./plan { Piece }
import ./spill { Spill }
import ./survey { Sighting, Survey }
import ./title { Claim, Role, Title }

// The mappings that lost their chunks, each known by its leaf and its position there.
pub type Losers { tickets: BitSet = BitSet.new() }

pub fn Losers.new() -> Losers { Losers {} }

pub fn Losers.has(self, leaf: Sighting, slot: Size) -> Bool { @tickets.has(ticket(leaf, slot)) }

fn ticket(leaf: Sighting, slot: Size) -> Size { Int(leaf.block) * block.max_fanout + slot }

// A spilled claim is its chunk, address and birth in 4 bytes each, and 8 of ticket and role.
const record_size = 20

type Filed { chunk: u32, terms: Claim, ticket: Size }

fn Filed.record(self) -> [u8; record_size] {
  var record = [u8(0); record_size]
  record.store_le32(0, @chunk)
  record.store_le32(4, @terms.address)
  record.store_le32(8, @terms.born)
  record.store_le64(12, u64(@ticket * 4 + Int(@terms.role)))
  record
}

fn Filed.of(record: [u8]) -> Filed {
  require record.size == record_size

  ticket_and_role = Int(record.load_le64(12))
  role = Role.all[ticket_and_role % 4]
  terms = Claim { address: record.load_le32(4), born: record.load_le32(8), role }
  Filed { chunk: record.load_le32(0), terms, ticket: ticket_and_role / 4 }
}

// This balances a window's table against the buckets' pages, so that both grow with the square root
// of the pool's size.
pub fn window_bits(chunk_count: u32) -> Int { chunk_count.bit_width() / 2 + 4 }

// A window has `1 << window_bits` chunks.
pub type Claims { spill: Spill, chunk_count: u32, window_bits: Int, has_doubts: Bool = false }

// Collects the claims of the planned pieces. `plans` has a list of them for each volume.
pub fn collect(file: Image, survey: Survey, plans: [List<Piece>], take scratch: io.File) -> Claims {
  chunk_count = survey.commit.geometry.chunk_count
  bits = window_bits(chunk_count)
  windows = Int(chunk_count).ceil_div(1 << bits)
  var claims = Claims {
    spill: Spill(scratch, windows, record_size),
    chunk_count,
    window_bits: bits,
  }

  var wholly_used = BitSet.new()
  for pieces in plans {
    for piece in pieces {
      source = piece.source else continue
      if piece.low == source.leaf.low and piece.high == source.leaf.high {
        wholly_used.add(source.leaf.block)
      }

      role: Role = if source.standing is :current { :current } else { :doubtful }
      claims.add_leaf(file, source.leaf, piece.low, piece.high, role)
    }
  }

  // A current mapping has its chunk's latest birth, so a stale leaf only matters to a doubtful one.
  if claims.has_doubts {
    for remains in survey.volumes {
      for leaf in remains.levels[0] {
        if not wholly_used.has(leaf.block) {
          claims.add_leaf(file, leaf, leaf.low, leaf.high, :witness)
        }
      }
    }
  }

  claims
}

// Adds the leaf's mappings of the addresses `low..high`.
fn Claims.add_leaf(edit self, file: Image, leaf: Sighting, low: u32, high: u32, role: Role) {
  for slot, span in plan.spans_of(file, leaf) {
    mapping = span.mapping else continue
    if span.start < low or span.start >= high { continue }
    terms = Claim { address: span.start, born: mapping.born, role: role_of(span, role) }
    if terms.role is :doubtful { @has_doubts = true }
    filed = Filed { chunk: mapping.chunk, terms, ticket: ticket(leaf, slot) }
    @spill.add(mapping.chunk >> @window_bits, filed.record())
  }
}

// A mapping that an earlier repair marked stays doubtful, though its leaf is current.
fn role_of(span: Span, leaf_role: Role) -> Role {
  if leaf_role is :current and span.status is :doubtful { :doubtful } else { leaf_role }
}

// Settles every claim. It passes `save_counts` the first chunk and the reference counts of each
// window that has any claims, in order.
pub fn Claims.settle(take self, save_counts: fn(u32, [u16]) fails io.Error) -> Losers {
  window = 1 << @window_bits
  var losers = Losers()
  var titles = List.filled(window, Title.new())
  var counts = List.filled(window, u16(0))
  for first in 0..Int(@chunk_count) by window {
    bucket = first / window
    if @spill.is_empty(bucket) { continue }
    titles.fill(Title.new())
    counts.fill(0)

    @spill.each_record(bucket, record => {
      filed = Filed.of(record)
      titles[filed.chunk - first] = titles[filed.chunk - first].after(filed.terms)
    })

    @spill.each_record(bucket, record => {
      filed = Filed.of(record)
      if filed.terms.role is :witness { return }
      if titles[filed.chunk - first].honors(filed.terms) {
        counts[filed.chunk - first] += 1
      } else {
        losers.tickets.add(filed.ticket)
      }
    })

    save_counts(u32(first), counts.first_items(@chunk_count - first))
  }

  losers
}
