// The tokens that a hole may not take, which are the separators and closing tokens of the
// repetitions that it's in.

import ./syntax { Element, Repetition, first_literal, token_if_any }
import ./trees { Token, is_among }

// A pattern may have many holes inside many repetitions. So holes share one list of delimiters,
// which shares its tokens with the others, and is sorted so that a hole needn't look through it
// all.
pub type Delimiters {
  sorted: Frozen<List<Frozen<Token>>> = Frozen.of([]),
  // The same tokens, in the order that they were added.
  pub readonly tokens: ProofOnly<List<Token>> = proof_only([]),
}
  claim every token: Token {
    @tokens.has(token) == any kept in @sorted { kept.value == token }
  }
  claim every j in 0..@sorted.size {
    every i in 0..j { not comes_before(@sorted[j].value, @sorted[i].value) }
  }

pub fn Delimiters.new() -> Delimiters { Delimiters {} }

// Returns these and the token, if there is one.
fn Delimiters.including(self, token: Token?) -> Delimiters {
  claim result.tokens == @tokens + token_if_any(token)

  delimiter = token else return self
  var sorted = copy @sorted.value
  sorted.insert(@place_for(delimiter), Frozen.of(delimiter))
  Delimiters { sorted: Frozen.of(sorted), tokens: proof_only(@tokens + [delimiter]) }
}

// Whether one of them has the token's kind and text.
pub fn Delimiters.has(self, token: Token) -> Bool {
  claim result == is_among(token, @tokens)

  // Most holes have very few, and testing for equality is quicker than ordering.
  if @sorted.size <= 4 {
    return @sorted.any(delimiter => are_alike(delimiter.value, token))
  }

  @sorted.get(@place_for(token)) is some(delimiter) and are_alike(delimiter.value, token)
}

fn Delimiters.place_for(self, token: Token) -> Size {
  @sorted.partition_point(delimiter => comes_before(delimiter.value, token))
}

fn are_alike(a: Token, b: Token) -> Bool { a.kind == b.kind and a.text == b.text }

fn comes_before(a: Token, b: Token) -> Bool {
  if a.kind == b.kind { a.text < b.text } else { Int(a.kind) < Int(b.kind) }
}

// The elements at one level of a pattern. `around` has the delimiters of the repetitions around
// them, back to the nearest brackets.
pub type Level {
  pub readonly elements: [Element],
  pub readonly around: read Delimiters,
  latest: Stretch? = none,
}
  claim if @latest is some(stretch) {
    stretch.end <= @elements.size and every index in stretch.start..stretch.end {
      stretch.delimiters.tokens == @around.tokens + token_if_any(first_literal(@elements[index..]))
    }
  }

// The elements in `start..end`, which spell out no token. One token closes all of their
// repetitions, and `delimiters` has it as well as those around the level. They share this, since
// finding and copying that token for each would take quadratic time.
type Stretch { start: Size, end: Size, delimiters: Delimiters }

pub fn Level.new(elements: [Element], around: Delimiters) -> Level { Level { elements, around } }

// What a hole may not take inside the repetition that's at `index`.
pub fn Level.delimiters_inside(edit self, repetition: Repetition, index: Size) -> Delimiters {
  proved require index < @elements.size
  claim result.tokens
    == @around.tokens
      + token_if_any(first_literal(@elements[index..]))
      + token_if_any(repetition.separator)

  stretch = match @latest.take() {
    some(latest) if latest.start <= index < latest.end => latest
    else => @stretch_from(index)
  }

  inside = stretch.delimiters.including(repetition.separator)
  @latest = stretch
  inside
}

fn Level.stretch_from(self, start: Size) -> Stretch {
  for end in start..@elements.size {
    if @elements[end] is :literal(closing_token) {
      return Stretch { start, end, delimiters: @around.including(closing_token) }
    }
  }

  Stretch { start, end: @elements.size, delimiters: @around }
}
