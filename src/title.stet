// The rule that settles rival claims to one chunk.
//
// Allocating a chunk overwrites what it held, so the claim with the latest birth wins. Claims that
// have the same birth and address aren't rivals: they're a volume and its snapshots.

must not panic

pub type Role =
  | current   // A mapping that was in use at the last commit.
  | doubtful  // A mapping that may be out of date.
  // A mapping in a stale leaf. It isn't restored, but it shows that the chunk was reused.
  | witness

pub data Claim { address: u32, born: u32, role: Role }

// What the claims so far say about a chunk.
pub type Title {
  born: u32 = 0,  // The latest birth, or 0 if there's been no claim.
  address: u32 = 0,
  is_tied: Bool = false,  // Whether two addresses have that birth.
  oldest_current: u32 = u32.max_value(),
}

pub fn Title.new() -> Title { Title {} }

pub fn Title.after(self, rival: Claim) -> Title {
  oldest_current = if rival.role is :current {
    min(@oldest_current, rival.born)
  } else {
    @oldest_current
  }

  if rival.born > @born {
    return Title { born: rival.born, address: rival.address, is_tied: false, oldest_current }
  }

  is_tied = @is_tied or (rival.born == @born and rival.address != @address)
  Title { ..self, is_tied, oldest_current }
}

// A tie, or a current mapping that's beaten, means that the pool gave the chunk to two owners at
// once. Either may have written to it, so neither gets it.
pub fn Title.honors(self, claimant: Claim) -> Bool {
  claimant.born == @born
    and claimant.address == @address
    and not @is_tied
    and @oldest_current >= @born
}

pub spec fn title_of(claims: [Claim]) -> Title {
  last = claims.last() else return Title.new()
  title_of(claims[..claims.size - 1]).after(last)
}

// Whether two claims are to the same use of a chunk.
pub spec fn is_shared(a: Claim, b: Claim) -> Bool { a.born == b.born and a.address == b.address }

// Whether `winner` may keep the chunk in spite of `other`.
pub spec fn prevails(winner: Claim, other: Claim) -> Bool {
  is_shared(winner, other) or (other.born < winner.born and other.role != :current)
}

// Whatever order the claims come in, one is honored exactly if it prevails over all the others.
pub proof fn settles(claims: [Claim], claimant: Claim) {
  require claims.has(claimant), every each in claims { each.born >= 1 }
  claim title_of(claims).honors(claimant) == every other in claims { prevails(claimant, other) }

  summarizes(claims)
}

// No chunk has two owners.
pub proof fn has_one_owner(title: Title, a: Claim, b: Claim) {
  claim if title.honors(a) and title.honors(b) { is_shared(a, b) }
}

proof fn summarizes(claims: [Claim]) {
  require every each in claims { each.born >= 1 }

  spec title = title_of(claims)
  claim every each in claims { each.born <= title.born }
  claim if claims.size == 0 {
    title.born == 0
  } else {
    any each in claims { each.born == title.born and each.address == title.address }
  }

  claim title.is_tied
    == any each in claims { each.born == title.born and each.address != title.address }
  claim every each in claims { each.role != :current or title.oldest_current <= each.born }
  claim title.oldest_current == u32.max_value()
    or any each in claims { each.role == :current and each.born == title.oldest_current }

  if claims.size > 0 { summarizes(claims[..claims.size - 1]) }
}
