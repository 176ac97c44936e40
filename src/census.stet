// Counts references afresh for `resolve`, and finds out which volumes share a chunk. As in a
// repair, the mappings are spilled to a scratch file, and then gone through one window of chunks at
// a time.

import bitset { BitSet }
import io
import ./block { Commit, Mapping }
import ./inspect { Fault }
import ./spill { Spill }

// Whether a mapping is in the old metadata, the new or both.
table Fate | is_old: Bool | is_new: Bool {
  kept     | true         | true
  dropped  | true         | false
  gained   | false        | true
}

data Reference { volume: u16, address: u32, mapping: Mapping, fate: Fate }

const record_size = 15

fn to_record(reference: Reference) -> [u8; record_size] {
  claim from_record(result) == reference

  var record = [u8(0); record_size]
  record.store_le32(0, reference.address)
  record.store_le32(4, reference.mapping.chunk)
  record.store_le32(8, reference.mapping.born)
  record.store_le16(12, reference.volume)
  record[14] = u8(Int(reference.fate))
  record
}

fn from_record(record: [u8]) -> Reference {
  require record.size == record_size

  Reference {
    volume: record.load_le16(12),
    address: record.load_le32(0),
    mapping: Mapping { chunk: record.load_le32(4), born: record.load_le32(8) },
    fate: Fate.all[record[14]],
  }
}

pub type Census { spill: Spill, volume_count: u16 }

pub fn Census.new(pool: Commit, take scratch: io.File) -> Census {
  Census {
    spill: Spill(scratch, pool.geometry.chunk_count, record_size),
    volume_count: pool.volume_count,
  }
}

// Notes what an address maps to in the old metadata, and in the new.
pub fn Census.note(edit self, volume: u16, address: u32, had: Mapping?, has: Mapping?) {
  if had is some(mapping) {
    @add(Reference { volume, address, mapping, fate: if has == had { :kept } else { :dropped } })
  }

  if has is some(mapping) and has != had {
    @add(Reference { volume, address, mapping, fate: :gained })
  }
}

fn Census.add(edit self, reference: Reference) {
  @spill.add(reference.mapping.chunk, to_record(reference))
}

// Passes `save_counts` the first chunk and the new reference counts of each window that's mapped,
// in order. It fails if a chunk had two owners.
pub fn Census.finish(take self, save_counts: fn(u32, [u16]) fails io.Error) -> Kinship {
  var kinship = Kinship { partners: List.filled(@volume_count, BitSet.new()) }
  var register = Register(@spill.window_size())
  @spill.each_window((first, size) => {
    @count_window(first, edit register, edit kinship)
    save_counts(register.first, register.counts[..size])
  })

  kinship
}

fn Census.count_window(self, first: u32, edit register: Register, edit kinship: Kinship) {
  claim register.first == first

  // Two volumes become kin exactly if both had a chunk of this window.
  claim if succeeds { adds_sharers(old kinship, kinship, register.noted) }

  spec earlier = kinship
  register.open(first)
  @spill.each_record(first, record => {
    invariant adds_sharers(earlier, kinship, register.noted)

    register.note(from_record(record), edit kinship)
  })
}

spec fn adds_sharers(earlier: Kinship, later: Kinship, references: [Reference]) -> Bool {
  later.partners.size == earlier.partners.size and every a in 0..later.partners.size {
    every b in 0..a {
      later.has(a, b)
        == (earlier.has(a, b) or any each in references {
          each.fate != :gained and each.volume == a and had_chunk(references, b, each.mapping.chunk)
        })
    }
  }
}

spec fn had_chunk(references: [Reference], volume: Int, chunk: Int) -> Bool {
  any each in references {
    each.fate != :gained and each.volume == volume and each.mapping.chunk == chunk
  }
}

// Which volumes share a chunk in the old metadata. Only one of two may list the other.
pub type Kinship { partners: List<BitSet> }

pub fn Kinship.share_a_chunk(self, a: u16, b: u16) -> Bool {
  claim result == @has(a, b)

  @partners[a].has(b) or @partners[b].has(a)
}

spec fn Kinship.has(self, a: Int, b: Int) -> Bool { @partners[a].has(b) or @partners[b].has(a) }

// Who maps a chunk in the old metadata. A volume and its snapshots agree on the address and the
// birth, which is 0 if there's nobody.
type Owner { address: u32 = 0, born: u32 = 0, volumes: BitSet = BitSet.new() }

// The owner and the new count of each chunk in the window that starts at `first`.
type Register {
  first: u32 = 0,
  owners: List<Owner>,
  counts: List<u16>,
  noted: ProofOnly<List<Reference>> = proof_only([]),
}
  // A chunk's count is the number of new mappings to it.
  claim every i, count in @counts {
    count == @noted.count(each => each.fate != :dropped and each.mapping.chunk == @first + i)
  }

  claim every i, owner in @owners {
    every volume: Int {
      owner.volumes.has(volume) == had_chunk(@noted, volume, @first + i)
    }
  }

  // No chunk has two owners, in the old metadata or the new.
  claim every i, owner in @owners {
    every each in @noted {
      if each.mapping.chunk == @first + i {
        each.address == owner.address and each.mapping.born == owner.born and owner.born != 0
      }
    }
  }

fn Register.new(size: Size) -> Register {
  Register { owners: List.filled(size, Owner {}), counts: List.filled(size, u16(0)) }
}

fn Register.open(edit self, first: u32) {
  claim @first == first and @noted.is_empty()

  @noted = proof_only([])
  @first = first
  @counts.fill(0)
  for edit owner in @owners {
    owner.born = 0
    owner.volumes.clear()
  }
}

fn Register.note(edit self, reference: Reference, edit kinship: Kinship) {
  require reference.mapping.born != 0
  claim @first == old @first and kinship.partners.size == old kinship.partners.size
  claim if succeeds { @noted == old @noted + [reference] }
  claim if succeeds {
    every a, partners in kinship.partners {
      every b: Int {
        partners.has(b)
          == ((old kinship).partners[a].has(b)
            or (reference.fate != :gained
              and reference.volume == a
              and had_chunk(old @noted, b, reference.mapping.chunk)))
      }
    }
  }

  Mapping { chunk, born } = reference.mapping
  edit owner = @owners[chunk - @first]

  // A gained mapping is a copy of an old one, so it shows a rival too, before a count can overflow.
  if owner.born != 0 and (owner.born != born or owner.address != reference.address) {
    fail Fault.rival_claims(chunk)
  }

  owner.address = reference.address
  owner.born = born
  if reference.fate.is_old {
    kinship.partners[reference.volume].add_all(owner.volumes)
    owner.volumes.add(reference.volume)
  }

  if reference.fate.is_new { @counts[chunk - @first] += 1 }
  @noted = proof_only(@noted + [reference])
}
