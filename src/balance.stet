// How the brackets in a list of lexemes or pieces pair up. Only proofs use this.

import ./trees { Bracket, Lexeme, Piece }

// The brackets that are open at the end, the outermost first. It's none if a closing bracket
// doesn't match the last one that was open.
pub spec fn unclosed(lexemes: [Lexeme]) -> List<Bracket>? {
  last = lexemes.last() else return []
  before = try unclosed(lexemes[..lexemes.size - 1])
  match last {
    :token(_) => before
    :open(bracket, _) => before + [bracket]
    :close(bracket, _) => if before.last() == bracket { before[..before.size - 1] } else { none }
  }
}

pub spec fn is_balanced(lexemes: [Lexeme]) -> Bool { unclosed(lexemes) is some([]) }

pub spec fn open_at(lexemes: [Lexeme], index: Int) -> List<Bracket>? {
  if 0 <= index <= lexemes.size { unclosed(lexemes[..index]) } else { none }
}

pub spec fn lexemes_in(pieces: [Piece]) -> [Lexeme] { pieces.map(piece => piece.lexeme()) }

// Skipping a group leaves the same brackets open.
pub spec fn skips_are_level(pieces: [Piece], lexemes: [Lexeme]) -> Bool {
  every index, piece in pieces {
    if piece is :open(_, after) { open_at(lexemes, after) == open_at(lexemes, index) }
  }
}

pub spec fn is_well_nested(pieces: [Piece]) -> Bool {
  opaque
  is_balanced(lexemes_in(pieces)) and skips_are_level(pieces, lexemes_in(pieces))
}

// The brackets that are open at `index` are those at `start`, and `depth` more.
pub spec fn is_deeper_by(pieces: [Piece], start: Int, index: Int, depth: Int) -> Bool {
  opaque
  open_at(lexemes_in(pieces), start) is some(outer)
    and open_at(lexemes_in(pieces), index) is some(inner)
    and outer.is_prefix_of(inner)
    and inner.size == outer.size + depth
}

pub proof fn prefixes_match(lexemes: [Lexeme], index: Int) {
  require unclosed(lexemes) is not none, 0 <= index <= lexemes.size
  claim open_at(lexemes, index) is not none

  if index < lexemes.size { prefixes_match(lexemes[..lexemes.size - 1], index) }
}

pub proof fn depth_at_start(pieces: [Piece], start: Int) {
  require is_well_nested(pieces), 0 <= start <= pieces.size
  claim is_deeper_by(pieces, start, start, 0)

  prefixes_match(lexemes_in(pieces), start)
}

pub proof fn depth_after_piece(pieces: [Piece], start: Int, index: Int, depth: Int) {
  require is_well_nested(pieces), is_deeper_by(pieces, start, index, depth)
  claim match pieces.get(index) {
    some(:token(_)) => is_deeper_by(pieces, start, index + 1, depth)
    some(:open(_, after)) => is_deeper_by(pieces, start, index + 1, depth + 1)
      and is_deeper_by(pieces, start, after, depth)
    some(:close(_)) => depth == 0 or is_deeper_by(pieces, start, index + 1, depth - 1)
    none => true
  }

  if index < pieces.size { prefixes_match(lexemes_in(pieces), index + 1) }
}

// What's open at the end depends on the start only by what that left open.
pub proof fn same_unclosed(a: [Lexeme], b: [Lexeme], rest: [Lexeme]) {
  require unclosed(a) == unclosed(b)
  claim unclosed(a + rest) == unclosed(b + rest)

  if not rest.is_empty() { same_unclosed(a, b, rest[..rest.size - 1]) }
}

proof fn unclosed_add_up(first: [Lexeme], second: [Lexeme]) {
  claim if unclosed(second) is some(inner) {
    match unclosed(first) {
      some(outer) => unclosed(first + second) == outer + inner
      none => unclosed(first + second) is none
    }
  }

  if not second.is_empty() { unclosed_add_up(first, second[..second.size - 1]) }
}

pub proof fn inserting_keeps_balance(before: [Lexeme], inserted: [Lexeme], after: [Lexeme]) {
  claim if is_balanced(before + after) and is_balanced(inserted) {
    is_balanced(before + inserted + after)
  }

  if is_balanced(inserted) {
    unclosed_add_up(before, inserted)
    same_unclosed(before, before + inserted, after)
  }
}
