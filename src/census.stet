// Counts references afresh for `resolve`, and finds out which volumes share a chunk. As in a
// repair, the mappings are spilled to a scratch file, and then gone through one window of chunks at
// a time.

import bitset { BitSet }
import io
import ./block { Commit, Mapping }
import ./inspect { Fault }
import ./recount
import ./spill { Spill }

// Whether a mapping is in the old metadata, the new or both.
table Fate | is_old: Bool | is_new: Bool {
  kept     | true         | true
  dropped  | true         | false
  gained   | false        | true
}

data Reference { volume: u16, address: u32, mapping: Mapping, fate: Fate }

const record_size = 15

fn to_record(reference: Reference) -> [u8; record_size] {
  var record = [u8(0); record_size]
  record.store_le32(0, reference.address)
  record.store_le32(4, reference.mapping.chunk)
  record.store_le32(8, reference.mapping.born)
  record.store_le16(12, reference.volume)
  record[14] = u8(Int(reference.fate))
  record
}

fn from_record(record: [u8]) -> Reference {
  require record.size == record_size

  Reference {
    volume: record.load_le16(12),
    address: record.load_le32(0),
    mapping: Mapping { chunk: record.load_le32(4), born: record.load_le32(8) },
    fate: Fate.all[record[14]],
  }
}

pub type Census { spill: Spill, pool: Commit, window_bits: Int }

pub fn Census.new(pool: Commit, take scratch: io.File) -> Census {
  window_bits = recount.window_bits(pool.geometry.chunk_count)
  windows = Int(pool.geometry.chunk_count).ceil_div(1 << window_bits)
  Census { spill: Spill(scratch, windows, record_size), pool, window_bits }
}

// Notes what an address maps to in the old metadata, and in the new.
pub fn Census.note(edit self, volume: u16, address: u32, had: Mapping?, has: Mapping?) {
  if had is some(mapping) {
    @add(Reference { volume, address, mapping, fate: if has == had { :kept } else { :dropped } })
  }

  if has is some(mapping) and has != had {
    @add(Reference { volume, address, mapping, fate: :gained })
  }
}

fn Census.add(edit self, reference: Reference) {
  @spill.add(reference.mapping.chunk >> @window_bits, to_record(reference))
}

// Passes `save_counts` the first chunk and the new reference counts of each window that's mapped,
// in order. It fails if a chunk had two owners.
pub fn Census.finish(take self, save_counts: fn(u32, [u16]) fails io.Error) -> Kinship {
  size = 1 << @window_bits
  chunk_count = Int(@pool.geometry.chunk_count)
  var kinship = Kinship { partners: List.filled(@pool.volume_count, BitSet.new()) }
  var window = Window { owners: List.filled(size, Owner {}), counts: List.filled(size, u16(0)) }
  for first in 0..chunk_count by size {
    if @spill.is_empty(first / size) { continue }
    window.open(u32(first))
    @spill.each_record(first / size, record => window.note(from_record(record), edit kinship))
    save_counts(window.first, window.counts.first_items(chunk_count - first))
  }

  kinship
}

// Which volumes share a chunk in the old metadata. Only one of two may list the other.
pub type Kinship { partners: List<BitSet> }

pub fn Kinship.share_a_chunk(self, a: u16, b: u16) -> Bool {
  @partners[a].has(b) or @partners[b].has(a)
}

// Who maps a chunk in the old metadata. A volume and its snapshots agree on the address and the
// birth, which is 0 if there's nobody.
type Owner { address: u32 = 0, born: u32 = 0, volumes: BitSet = BitSet.new() }

// The chunks from `first` on.
type Window { first: u32 = 0, owners: List<Owner>, counts: List<u16> }

fn Window.open(edit self, first: u32) {
  @first = first
  @counts.fill(0)
  for edit owner in @owners {
    owner.born = 0
    owner.volumes.clear()
  }
}

fn Window.note(edit self, reference: Reference, edit kinship: Kinship) {
  Mapping { chunk, born } = reference.mapping
  if reference.fate.is_old {
    edit owner = @owners[chunk - @first]
    if owner.born != 0 and (owner.born != born or owner.address != reference.address) {
      fail Fault.rival_claims(chunk)
    }

    kinship.partners[reference.volume].add_all(owner.volumes)
    owner.address = reference.address
    owner.born = born
    owner.volumes.add(reference.volume)
  }

  if reference.fate.is_new { @counts[chunk - @first] += 1 }
}
