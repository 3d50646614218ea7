// Where the positions in expanded code come from. Only proofs use this.

import ./captures { Captures }
import ./filling { lexemes_due, lexemes_of_rounds, longest }
import ./syntax { Element, Repetition }
import ./trees { Bracket, Kind, Lexeme, Position }

// A token or a bracket, without its position.
pub type Spelling = token(Kind, Text) | open(Bracket) | close(Bracket)

pub spec fn spellings(lexemes: [Lexeme]) -> [Spelling] {
  lexemes.map(lexeme => match lexeme {
    :token(token) => Spelling.token(token.kind, token.text)
    :open(bracket, _) => Spelling.open(bracket)
    :close(bracket, _) => Spelling.close(bracket)
  })
}

pub proof fn site_changes_only_positions(
  elements: [Element],
  captures: Captures,
  rounds: [Int],
  site: Position,
) {
  claim spellings(lexemes_due(elements, captures, rounds, site))
    == spellings(lexemes_due(elements, captures, rounds, none))

  if elements.last() is some(last) {
    site_changes_only_positions(elements[..elements.size - 1], captures, rounds, site)
    if last is :brackets(inner) {
      site_changes_only_positions(inner.body, captures, rounds, site)
    }

    if last is :repetition(inner) {
      rounds_change_only_positions(
        inner,
        captures,
        rounds,
        site,
        longest(inner.body, captures, rounds),
      )
    }
  }
}

proof fn rounds_change_only_positions(
  repetition: Repetition,
  captures: Captures,
  rounds: [Int],
  site: Position,
  count: Int,
) {
  claim spellings(lexemes_of_rounds(repetition, captures, rounds, site, count))
    == spellings(lexemes_of_rounds(repetition, captures, rounds, none, count))

  if count > 0 {
    rounds_change_only_positions(repetition, captures, rounds, site, count - 1)
    site_changes_only_positions(repetition.body, captures, rounds + [count - 1], site)
  }
}
