// Settles the claims to a window of consecutive chunks. They're all heard, and then all judged, so
// none has to be kept in memory.

import ./title { Claim, Title }

// A claim to a chunk. The ticket says which mapping made it. A witness isn't restored, since its
// leaf is stale or set aside, but it shows who had the chunk.
pub data Filed { chunk: u32, terms: Claim, ticket: Size, is_witness: Bool }

pub type Window {
  pub readonly first: u32 = 0,
  titles: List<Title>,
  pub readonly counts: List<u16>,
  pub readonly heard: ProofOnly<List<Filed>> = proof_only([]),
  pub readonly judged: ProofOnly<List<Filed>> = proof_only([]),
}
  claim @titles.size == @counts.size
  claim every i, each in @titles { each == title.title_of(claims_to(@heard, @first + i)) }
  claim every i, count in @counts {
    count == @judged.count(filed => filed.chunk == @first + i and is_honored(filed, @heard))
  }

// Whether a mapping is restored, and whether it's given up, when these are all the claims.
pub spec fn keeps_chunk(filed: Filed, claims: [Filed]) -> Bool {
  not filed.is_witness and every other in claims {
    other.chunk != filed.chunk or title.prevails(filed.terms, other.terms)
  }
}

pub spec fn loses_chunk(filed: Filed, claims: [Filed]) -> Bool {
  not filed.is_witness and not keeps_chunk(filed, claims)
}

// No chunk has two owners.
pub proof fn has_one_owner(claims: [Filed], a: Filed, b: Filed) {
  require claims.has(a), claims.has(b), a.chunk == b.chunk
  claim if keeps_chunk(a, claims) and keeps_chunk(b, claims) {
    a.terms.address == b.terms.address and a.terms.born == b.terms.born
  }
}

pub fn Window.new(size: Size) -> Window {
  Window { titles: List.filled(size, Title.new()), counts: List.filled(size, u16(0)) }
}

// Starts afresh, on the chunks from `first` on.
pub fn Window.open(edit self, first: u32) {
  claim @first == first and @heard.is_empty() and @judged.is_empty()

  @first = first
  @titles.fill(Title.new())
  @counts.fill(0)
  @heard = proof_only([])
  @judged = proof_only([])
}

pub fn Window.hear(edit self, filed: Filed) {
  proved require @judged.is_empty()
  claim @heard == old @heard + [filed] and @judged.is_empty() and @first == old @first

  @titles[filed.chunk - @first] = @titles[filed.chunk - @first].after(filed.terms)
  @heard = proof_only(@heard + [filed])
}

// Counts the claim if it keeps its chunk, and returns whether it loses it.
pub fn Window.judge(edit self, filed: Filed) -> Bool {
  claim @judged == old @judged + [filed] and @heard == old @heard and @first == old @first
  claim if @heard.has(filed) { result == loses_chunk(filed, @heard) }

  prove if @heard.has(filed) { is_honored(filed, @heard) == keeps_chunk(filed, @heard) } by {
    honors_exactly(filed, @heard)
  }

  @judged = proof_only(@judged + [filed])
  if filed.is_witness { return false }
  is_kept = @titles[filed.chunk - @first].honors(filed.terms)
  if is_kept { @counts[filed.chunk - @first] += 1 }
  not is_kept
}

// Once the claims that were heard have been judged, each count is the number that keep that chunk.
pub proof fn counts_references(window: Window) {
  require window.judged == window.heard
  claim every i, count in window.counts {
    count == window.heard.count(
      filed => filed.chunk == window.first + i and keeps_chunk(filed, window.heard)
    )
  }

  prove every filed in window.heard {
    is_honored(filed, window.heard) == keeps_chunk(filed, window.heard)
  } by {
    honors_exactly(filed, window.heard)
  }
}

spec fn claims_to(claims: [Filed], chunk: Int) -> [Claim] {
  claim every terms: Claim {
    result.has(terms) == any filed in claims { filed.chunk == chunk and filed.terms == terms }
  }

  last = claims.last() else return []
  earlier = claims_to(claims[..claims.size - 1], chunk)
  if last.chunk == chunk { earlier + [last.terms] } else { earlier }
}

spec fn is_honored(filed: Filed, claims: [Filed]) -> Bool {
  not filed.is_witness and title.title_of(claims_to(claims, filed.chunk)).honors(filed.terms)
}

proof fn honors_exactly(filed: Filed, claims: [Filed]) {
  require claims.has(filed)
  claim is_honored(filed, claims) == keeps_chunk(filed, claims)

  title.settles(claims_to(claims, filed.chunk), filed.terms)
}
