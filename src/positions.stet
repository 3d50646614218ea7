// Where the positions in expanded code come from. Only proofs use this.

import ./captures { Captures, are_drawn_from }
import ./filling { lexemes_due, lexemes_of_rounds, longest, part_of }
import ./keywords { is_keyword }
import ./rules { Rule }
import ./syntax { Element, Repetition }
import ./trees { Bracket, Kind, Lexeme, Position, Tree, lexemes_of, subtrees }

// A token or a bracket, without its position.
pub type Spelling = token(Kind, Text) | open(Bracket) | close(Bracket)

pub spec fn spellings(lexemes: [Lexeme]) -> [Spelling] {
  lexemes.map(lexeme => match lexeme {
    :token(token) => Spelling.token(token.kind, token.text)
    :open(bracket, _) => Spelling.open(bracket)
    :close(bracket, _) => Spelling.close(bracket)
  })
}

pub proof fn site_changes_only_positions(
  elements: [Element],
  captures: Captures,
  rounds: [Int],
  site: Position,
) {
  claim spellings(lexemes_due(elements, captures, rounds, site))
    == spellings(lexemes_due(elements, captures, rounds, none))

  if elements.last() is some(last) {
    site_changes_only_positions(elements[..elements.size - 1], captures, rounds, site)
    if last is :brackets(inner) {
      site_changes_only_positions(inner.body, captures, rounds, site)
    }

    if last is :repetition(inner) {
      rounds_change_only_positions(
        inner,
        captures,
        rounds,
        site,
        longest(inner.body, captures, rounds),
      )
    }
  }
}

proof fn rounds_change_only_positions(
  repetition: Repetition,
  captures: Captures,
  rounds: [Int],
  site: Position,
  count: Int,
) {
  claim spellings(lexemes_of_rounds(repetition, captures, rounds, site, count))
    == spellings(lexemes_of_rounds(repetition, captures, rounds, none, count))

  if count > 0 {
    rounds_change_only_positions(repetition, captures, rounds, site, count - 1)
    site_changes_only_positions(repetition.body, captures, rounds + [count - 1], site)
  }
}

pub spec fn has_keyword_at(source: [Lexeme], at: Position, rules: [Rule]) -> Bool {
  any keyword in source { is_keyword(keyword, rules) and keyword.at() == at }
}

// Each lexeme is one of the source's, position and all, or is where the source has a keyword.
pub spec fn originate_in(lexemes: [Lexeme], source: [Lexeme], rules: [Rule]) -> Bool {
  opaque
  every lexeme in lexemes {
    source.has(lexeme) or has_keyword_at(source, lexeme.at(), rules)
  }
}

pub proof fn origins_are_transitive(
  last: [Lexeme],
  middle: [Lexeme],
  first: [Lexeme],
  rules: [Rule],
) {
  require originate_in(last, middle, rules), originate_in(middle, first, rules)
  claim originate_in(last, first, rules)
}

proof fn subtree_has_no_other_lexemes(tree: Tree, trees: [Tree]) {
  claim if subtrees(trees).has(tree) {
    every lexeme in lexemes_of([tree]) { lexemes_of(trees).has(lexeme) }
  }

  if trees.last() is some(last) {
    subtree_has_no_other_lexemes(tree, trees[..trees.size - 1])
    if last is :group(group) { subtree_has_no_other_lexemes(tree, group.items) }
  }
}

proof fn parts_are_drawn_from(captures: Captures, name: Text, rounds: [Int], trees: [Tree]) {
  require are_drawn_from(captures, trees)
  claim if part_of(captures, name, rounds) is some(part) { part.is_drawn_from(trees) }

  if not rounds.is_empty() {
    parts_are_drawn_from(captures, name, rounds[..rounds.size - 1], trees)
  }
}

pub spec fn are_captured_or_at(lexemes: [Lexeme], input: [Tree], site: Position) -> Bool {
  every lexeme in lexemes { lexemes_of(input).has(lexeme) or lexeme.at() == site }
}

proof fn only_captures_are_elsewhere(
  elements: [Element],
  captures: Captures,
  rounds: [Int],
  site: Position,
  input: [Tree],
) {
  require are_drawn_from(captures, subtrees(input))
  claim are_captured_or_at(lexemes_due(elements, captures, rounds, site), input, site)

  if elements.last() is some(last) {
    only_captures_are_elsewhere(elements[..elements.size - 1], captures, rounds, site, input)
    match last {
      :literal(_) => {}
      :hole(hole) => if part_of(captures, hole.name, rounds) is some(:one(tree)) {
        parts_are_drawn_from(captures, hole.name, rounds, subtrees(input))
        subtree_has_no_other_lexemes(tree, input)
      }
      :brackets(inner) => only_captures_are_elsewhere(inner.body, captures, rounds, site, input)
      :repetition(inner) => {
        count = longest(inner.body, captures, rounds)
        only_captures_are_elsewhere_in_rounds(inner, captures, rounds, site, count, input)
      }
    }
  }
}

proof fn only_captures_are_elsewhere_in_rounds(
  repetition: Repetition,
  captures: Captures,
  rounds: [Int],
  site: Position,
  count: Int,
  input: [Tree],
) {
  require are_drawn_from(captures, subtrees(input))
  claim are_captured_or_at(
    lexemes_of_rounds(repetition, captures, rounds, site, count),
    input,
    site,
  )

  if count > 0 {
    only_captures_are_elsewhere_in_rounds(repetition, captures, rounds, site, count - 1, input)
    only_captures_are_elsewhere(repetition.body, captures, rounds + [count - 1], site, input)
  }
}

pub proof fn replacement_is_captured_or_at_site(
  rule: Rule,
  captures: Captures,
  site: Position,
  input: [Tree],
) {
  require are_drawn_from(captures, subtrees(input))
  claim are_captured_or_at(rule.lexemes_due_at(captures, site), input, site)

  only_captures_are_elsewhere(rule.template, captures, [], site, input)
}
