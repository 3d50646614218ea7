// The separators of the lists that a hole is in, which are the tokens that it may not take.

import ./trees { Token, is_among }

// A pattern may have many holes inside many lists. So holes share one list of separators, which
// shares its tokens with the others, and is sorted so that a hole needn't look through all of it.
pub type Separators {
  sorted: Frozen<List<Frozen<Token>>> = Frozen.of([]),
  // The same tokens, in the order that they were added.
  pub readonly tokens: ProofOnly<List<Token>> = proof_only([]),
}
  claim every token: Token {
    @tokens.has(token) == any kept in @sorted { kept.value == token }
  }
  claim every j in 0..@sorted.size {
    every i in 0..j { not comes_before(@sorted[j].value, @sorted[i].value) }
  }

pub fn Separators.new() -> Separators { Separators {} }

// Returns these and one more.
pub fn Separators.including(self, separator: Token) -> Separators {
  claim result.tokens == @tokens + [separator]

  var sorted = copy @sorted.value
  sorted.insert(@place_for(separator), Frozen.of(separator))
  Separators { sorted: Frozen.of(sorted), tokens: proof_only(@tokens + [separator]) }
}

// Whether one of them has the token's kind and text.
pub fn Separators.has(self, token: Token) -> Bool {
  claim result == is_among(token, @tokens)

  @sorted.get(@place_for(token)) is some(separator)
    and separator.kind == token.kind
    and separator.text == token.text
}

fn Separators.place_for(self, token: Token) -> Size {
  @sorted.partition_point(separator => comes_before(separator.value, token))
}

fn comes_before(a: Token, b: Token) -> Bool {
  if a.kind == b.kind { a.text < b.text } else { Int(a.kind) < Int(b.kind) }
}
