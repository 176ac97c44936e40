// The rule that settles rival claims to one chunk.
//
// Allocating a chunk overwrites what it held, so the claim with the latest birth wins. But if
// another owner still had the chunk by then, either may have written to it, so neither gets it.
// Claims that have the same birth and address aren't rivals: they're a volume and its snapshots.

must not panic

// An address had the chunk from the generation `born` until at least `held_until`.
pub data Claim { address: u32, born: u32, held_until: u32 } where 1 <= born <= held_until

// What the claims so far say about a chunk.
pub type Title {
  born: u32 = 0,  // The latest birth, or 0 if there's been no claim.
  address: u32 = 0,
  held_until: u32 = 0,         // The latest among the claims that have this birth and address.
  rivals_held_until: u32 = 0,  // The latest among the others.
}

pub fn Title.new() -> Title { Title {} }

pub fn Title.after(self, next: Claim) -> Title {
  if next.born > @born {
    return Title {
      born: next.born,
      address: next.address,
      held_until: next.held_until,
      rivals_held_until: max(@rivals_held_until, @held_until),
    }
  }

  if @names(next) {
    return Title { ..self, held_until: max(@held_until, next.held_until) }
  }

  Title { ..self, rivals_held_until: max(@rivals_held_until, next.held_until) }
}

pub fn Title.honors(self, claimant: Claim) -> Bool {
  @names(claimant) and @rivals_held_until < @born
}

fn Title.names(self, claimant: Claim) -> Bool {
  claimant.born == @born and claimant.address == @address
}

pub spec fn title_of(claims: [Claim]) -> Title {
  last = claims.last() else return Title.new()
  title_of(claims[..claims.size - 1]).after(last)
}

// Whether two claims are to the same use of a chunk.
pub spec fn is_shared(a: Claim, b: Claim) -> Bool { a.born == b.born and a.address == b.address }

// Whether `winner` may keep the chunk in spite of `other`.
pub spec fn prevails(winner: Claim, other: Claim) -> Bool {
  is_shared(winner, other) or other.held_until < winner.born
}

// Whatever order the claims come in, one is honored exactly if it prevails over all the others.
pub proof fn settles(claims: [Claim], claimant: Claim) {
  require claims.has(claimant)
  claim title_of(claims).honors(claimant) == every other in claims { prevails(claimant, other) }

  summarizes(claims)
}

proof fn summarizes(claims: [Claim]) {
  spec title = title_of(claims)
  claim every each in claims { each.born <= title.born }
  claim every each in claims {
    each.held_until <= if title.names(each) { title.held_until } else { title.rivals_held_until }
  }

  claim if claims.size == 0 {
    title == Title.new()
  } else {
    any each in claims { title.names(each) and each.held_until == title.held_until }
  }

  claim title.rivals_held_until == 0 or any each in claims {
    not title.names(each) and each.held_until == title.rivals_held_until
  }

  if claims.size > 0 { summarizes(claims[..claims.size - 1]) }
}
