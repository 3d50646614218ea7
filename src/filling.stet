// Fills a checked template from captures.

import ./captures { Capture, Captures }
import ./parts { all_are_present, has_parts, has_rounds, outer_parts_are_present }
import ./syntax { Element, Hole, Mark, Repetition }
import ./trees { Group, Lexeme, Position, Token, Tree, lexemes_of }

// How many items a capture has, in the round that was being filled.
pub data Length { name: Text, size: Size }

pub type FillProblem = unequal_lengths(Length, Length) | too_few(Length) | too_many(Length)

// `at` is the position of the template's repetition.
pub data FillError { at: Position, problem: FillProblem }

Length is Shown {
  fn text(self) -> Text { "`${@name}` has {@size.with_noun("item", "items")}" }
}

FillError is Shown {
  fn text(self) -> Text {
    match @problem {
      :unequal_lengths(a, b) => "{@at}: {a} and {b}, but they're repeated together"
      :too_few(length) => "{@at}: {length}, but a `+` repetition needs at least one"
      :too_many(length) => "{@at}: {length}, but a `?` repetition takes at most one"
    }
  }
}

// `rounds` says which round each enclosing repetition is in, the outermost first. If there's a
// `site`, all that the template spells out takes that position. Captured trees keep their own.
pub fn fill(
  elements: [Element],
  captures: Captures,
  rounds: [Int],
  site: Position?,
  edit output: List<Tree>,
) fails FillError {
  proved require has_parts(elements, captures, rounds)
  claim succeeds == can_fill(elements, captures, rounds)
  claim if succeeds {
    lexemes_of(output) == lexemes_of(old output) + lexemes_due(elements, captures, rounds, site)
  }

  for element in elements {
    match element {
      :literal(token) => output.push(:token(placed(token, site)))
      :hole(hole) => {
        :one(tree) = current(hole, captures, rounds) else panic("a hole is used deep enough")
        output.push(tree)
      }
      :brackets(inner) => {
        var items = List<Tree>()
        fill(inner.body, captures, rounds, site, edit items)
        output.push(:group(Group {
          bracket: inner.bracket,
          items,
          opened_at: site else inner.opened_at,
          closed_at: site else inner.closed_at,
        }))
      }
      :repetition(inner) => fill_rounds(inner, captures, rounds, site, edit output)
    }
  }
}

fn fill_rounds(
  repetition: Repetition,
  captures: Captures,
  rounds: [Int],
  site: Position?,
  edit output: List<Tree>,
) fails FillError {
  spec count = longest(repetition.body, captures, rounds)

  proved require has_rounds(repetition, captures, rounds)
  claim succeeds == can_fill_rounds(repetition, captures, rounds)
  claim if succeeds {
    lexemes_of(output)
      == lexemes_of(old output) + lexemes_of_rounds(repetition, captures, rounds, site, count)
  }

  for round in 0..round_count(repetition, captures, rounds) {
    // The output has the rounds so far.
    invariant lexemes_of(output)
      == lexemes_of(old output) + lexemes_of_rounds(repetition, captures, rounds, site, round)

    if round > 0 and repetition.separator is some(token) {
      output.push(:token(placed(token, site)))
    }

    fill(repetition.body, captures, rounds + [round], site, edit output)
  }
}

fn placed(token: Token, site: Position?) -> Token { Token { ..token, at: site else token.at } }

// The part of a hole's capture that belongs to these rounds. Once it's down to one tree, deeper
// repetitions all get that tree.
pub fn current(hole: Hole, captures: Captures, rounds: [Int]) -> read Capture {
  from captures
  proved require part_of(captures, hole.name, rounds) is not none
  claim part_of(captures, hole.name, rounds) is some(wanted) and wanted == result

  proof outer_parts_are_present(captures, hole.name, rounds)
  var part: read Capture =
    captures.get(hole.name) else panic("a template's holes are its pattern's")
  for index, round in rounds {
    invariant part_of(captures, hole.name, rounds[..index]) is some(wanted) and wanted == part

    if part is :many(items) { part = items[round] }
  }

  part
}

pub fn round_count(repetition: Repetition, captures: Captures, rounds: [Int]) -> Size
    fails FillError {
  spec count = longest(repetition.body, captures, rounds)

  proved require all_are_present(repetition.body, captures, rounds)
  proved require not sizes_in(repetition.body, captures, rounds).is_empty()
  claim if succeeds { result == count }
  claim succeeds
    == (all_have_length(repetition.body, captures, rounds, count)
      and allows(repetition.mark, count))

  lengths = lengths_in(repetition.body, captures, rounds)
  first = lengths.first() else panic("a repetition has a capture that repeats")
  problem: FillProblem = if lengths.first_where(length => length.size != first.size)
      is some(other) {
    :unequal_lengths(first, other)
  } else if repetition.mark == :one_or_more and first.size == 0 {
    :too_few(first)
  } else if repetition.mark == :zero_or_one and first.size > 1 {
    :too_many(first)
  } else {
    return first.size
  }

  fail FillError { at: repetition.at, problem }
}

// The length of each capture in the elements that's still a list in these rounds.
fn lengths_in(elements: [Element], captures: Captures, rounds: [Int]) -> List<Length> {
  proved require all_are_present(elements, captures, rounds)
  claim result.map(length => Int(length.size)) == sizes_in(elements, captures, rounds)

  var lengths = List<Length>()
  for element in elements {
    match element {
      :literal(_) => {}
      :hole(hole) => if current(hole, captures, rounds) is :many(items) {
        lengths.push(Length { name: hole.name, size: items.size })
      }
      :brackets(inner) => lengths += lengths_in(inner.body, captures, rounds)
      :repetition(inner) => lengths += lengths_in(inner.body, captures, rounds)
    }
  }

  lengths
}

// The rest of this file says what filling has to do, for the claims above.

// A capture's item for each of the rounds in turn, for as long as it's a list.
pub spec fn part_of(captures: Captures, name: Text, rounds: [Int]) -> Capture? {
  round = rounds.last() else return captures.get(name)
  outer = part_of(captures, name, rounds[..rounds.size - 1])
  if outer is some(:many(items)) { items.get(round) } else { outer }
}

// The size of each list that the elements' holes stand for in these rounds.
pub spec fn sizes_in(elements: [Element], captures: Captures, rounds: [Int]) -> [Int] {
  last = elements.last() else return []
  before = sizes_in(elements[..elements.size - 1], captures, rounds)
  match last {
    :literal(_) => before
    :hole(hole) => if part_of(captures, hole.name, rounds) is some(:many(items)) {
      before + [items.size]
    } else {
      before
    }
    :brackets(inner) => before + sizes_in(inner.body, captures, rounds)
    :repetition(inner) => before + sizes_in(inner.body, captures, rounds)
  }
}

pub spec fn longest(elements: [Element], captures: Captures, rounds: [Int]) -> Int {
  largest(sizes_in(elements, captures, rounds))
}

pub spec fn largest(sizes: [Int]) -> Int {
  claim every size in sizes { size <= result }
  claim sizes.is_empty() or any size in sizes { size == result }

  last = sizes.last() else return 0
  if sizes.size == 1 { last } else { max(largest(sizes[..sizes.size - 1]), last) }
}

pub spec fn all_have_length(
  elements: [Element],
  captures: Captures,
  rounds: [Int],
  length: Int,
) -> Bool {
  every size in sizes_in(elements, captures, rounds) { size == length }
}

spec fn allows(mark: Mark, count: Int) -> Bool {
  match mark {
    :zero_or_more => true
    :one_or_more => count >= 1
    :zero_or_one => count <= 1
  }
}

// Each of the elements' repetitions can be filled, however deep it is.
pub spec fn can_fill(elements: [Element], captures: Captures, rounds: [Int]) -> Bool {
  every element in elements {
    match element {
      :literal(_) | :hole(_) => true
      :brackets(inner) => can_fill(inner.body, captures, rounds)
      :repetition(inner) => can_fill_rounds(inner, captures, rounds)
    }
  }
}

// The lists that the repetition steps through have one length, which its mark allows, and its body
// can be filled in every round.
pub spec fn can_fill_rounds(repetition: Repetition, captures: Captures, rounds: [Int]) -> Bool {
  count = longest(repetition.body, captures, rounds)
  all_have_length(repetition.body, captures, rounds, count)
    and allows(repetition.mark, count)
    and every round in 0..count { can_fill(repetition.body, captures, rounds + [round]) }
}

// The tokens and brackets that a template calls for, if each repetition goes on to the end of its
// longest list. Those that it spells out are at `site`, if there's one.
pub spec fn lexemes_due(
  elements: [Element],
  captures: Captures,
  rounds: [Int],
  site: Position?,
) -> [Lexeme] {
  last = elements.last() else return []
  before = lexemes_due(elements[..elements.size - 1], captures, rounds, site)
  match last {
    :literal(token) => before + [Lexeme.token(Token { ..token, at: site else token.at })]
    :hole(hole) => if part_of(captures, hole.name, rounds) is some(:one(tree)) {
      before + lexemes_of([tree])
    } else {
      before
    }
    :brackets(inner) => before
      + [Lexeme.open(inner.bracket, site else inner.opened_at)]
      + lexemes_due(inner.body, captures, rounds, site)
      + [Lexeme.close(inner.bracket, site else inner.closed_at)]
    :repetition(inner) => before
      + lexemes_of_rounds(inner, captures, rounds, site, longest(inner.body, captures, rounds))
  }
}

// The same for a repetition's first `count` rounds, with separators between them.
pub spec fn lexemes_of_rounds(
  repetition: Repetition,
  captures: Captures,
  rounds: [Int],
  site: Position?,
  count: Int,
) -> [Lexeme] {
  if count <= 0 { return [] }
  before = lexemes_of_rounds(repetition, captures, rounds, site, count - 1)
  separated = if count > 1 and repetition.separator is some(token) {
    before + [Lexeme.token(Token { ..token, at: site else token.at })]
  } else {
    before
  }

  separated + lexemes_due(repetition.body, captures, rounds + [count - 1], site)
}
