// The counts and the trees come from different passes, with a scratch file between them. This
// compares the two by a checksum, since a table of the chunks wouldn't fit in a little memory.

// Each reference is added when it's counted, and taken away when it's mapped.
pub type Audit { balance: u64 = 0 }

pub fn Audit.new() -> Audit { Audit {} }

pub fn Audit.note_counts(edit self, first_chunk: u32, counts: [u16]) {
  for i, count in counts { @balance +%= u64(count) *% weight(first_chunk + u32(i)) }
}

pub fn Audit.note_mapping(edit self, chunk: u32) { @balance -%= weight(chunk) }

pub fn Audit.is_balanced(self) -> Bool { @balance == 0 }

// No two chunks have the same weight, and none has 0.
fn weight(chunk: u32) -> u64 { u64(chunk) + 1 }

test "a reference that's missing, extra or to another chunk is noticed" {
  cases: List<(List<u32>, Bool)> = [
    ([2, 0, 2], true),
    ([2, 2], false),
    ([0, 2, 2, 2], false),
    ([1, 2, 2], false),
  ]

  for (mapped, is_balanced) in cases {
    var audit = Audit()
    audit.note_counts(0, [1])
    audit.note_counts(1, [0, 2])
    for chunk in mapped { audit.note_mapping(chunk) }
    expect audit.is_balanced() == is_balanced
  }
}
