// The furthest point that matching reached, and what would have let it go on.

import ./patterns { Expected }
import ./trees { Lexeme, Piece, Position, Token }

// The index of the furthest piece at which a way of matching failed, and what was wanted there.
pub data Furthest {
  piece: Size = 0,
  expected: Set<Expected> = Set(),
  has_noted_delimiter: Bool = false,  // `note_delimiter` has been called at this piece.
}

pub fn Furthest.note(edit self, piece: Size, expected: Expected) {
  if piece < @piece { return }
  if piece > @piece {
    @piece = piece
    @expected.clear()
    @has_noted_delimiter = false
  }

  @expected.add(expected)
}

// Notes that the token at `piece` stopped a hole. One long token may stop many holes, so it's only
// copied for the first.
pub fn Furthest.note_delimiter(edit self, piece: Size, token: Token) {
  if piece < @piece or (piece == @piece and @has_noted_delimiter) { return }
  @note(piece, :tree_other_than(token.kind, token.text))
  @has_noted_delimiter = true
}

pub fn Furthest.merge(edit self, take other: Furthest) {
  if other.piece > @piece {
    self = other
  } else if other.piece == @piece {
    @expected.add_all(other.expected)
  }
}

pub data Mismatch {
  // How many tokens and brackets come before the point.
  index: Size,
  // The token or bracket that's there, or none at the end of the input.
  found: Text?,
  // Where it is. At the end of the input this is where the last one is, or none if it's empty.
  at: Position?,
  expected: List<Expected>,
}

// `found` and `at` describe what the input has at `index`.
pub spec fn Mismatch.points_into(self, input: [Lexeme]) -> Bool {
  if input.get(@index) is some(there) {
    @found is some(text) and text == there.text() and @at == there.at()
  } else {
    @index == input.size and @found is none and @at == input.last().map(last => last.at())
  }
}

pub fn Furthest.report(self, pieces: [Piece]) -> Mismatch {
  claim if @piece <= pieces.size { result.points_into(pieces.map(piece => piece.lexeme())) }

  found = pieces.get(@piece)
  Mismatch {
    index: @piece,
    found: found.map(piece => "{piece.text()}"),
    at: (found else pieces.last()).map(piece => piece.at()),
    expected: @expected.keys(),
  }
}

// The same for matching that began at `start`, which the index counts from.
pub fn Furthest.report_from(self, start: Size, pieces: [Piece]) -> Mismatch {
  Mismatch { ..@report(pieces), index: @piece - start }
}

Mismatch is Shown {
  fn text(self) -> Text {
    if @expected.is_empty() { return "there are no patterns to match" }
    wanted = @expected.map(describe).join(" or ")
    at = @at else return "expected {wanted}, but the input is empty"
    found = @found else return "{at}: expected {wanted} after this, but the input ends"
    "{at}: expected {wanted}, but found `{found}`"
  }
}

fn describe(expected: Expected) -> Text {
  match expected {
    :token(_, text) => "`{text}`"
    :any_tree => "any token or group"
    :tree_other_than(_, text) => "a token or group other than `{text}`"
    :open(bracket) => "`{bracket.opener}`"
    :close(bracket) => "`{bracket.closer}`"
    :end_of_input => "the end of the input"
  }
}
