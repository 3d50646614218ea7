// Fills a checked template from captures.

import ./captures { Capture, Captures }
import ./syntax { Element, Hole, Repetition }
import ./trees { Group, Position, Tree }

// How many items a capture has, in the round that was being filled.
pub data Length { name: Text, size: Size }

pub type FillProblem = unequal_lengths(Length, Length) | too_few(Length) | too_many(Length)

// `at` is the position of the template's repetition.
pub data FillError { at: Position, problem: FillProblem }

Length is Shown {
  fn text(self) -> Text { "`${@name}` has {@size.with_noun("item", "items")}" }
}

FillError is Shown {
  fn text(self) -> Text {
    match @problem {
      :unequal_lengths(a, b) => "{@at}: {a} and {b}, but they're repeated together"
      :too_few(length) => "{@at}: {length}, but a `+` repetition needs at least one"
      :too_many(length) => "{@at}: {length}, but a `?` repetition takes at most one"
    }
  }
}

// `rounds` says which round each enclosing repetition is in, the outermost first.
pub fn fill(elements: [Element], captures: Captures, rounds: [Size], edit output: List<Tree>)
    fails FillError {
  for element in elements {
    match element {
      :literal(token) => output.push(:token(token))
      :hole(hole) => {
        :one(tree) = current(hole, captures, rounds) else panic("a hole is used deep enough")
        output.push(tree)
      }
      :brackets(inner) => {
        var items = List<Tree>()
        fill(inner.body, captures, rounds, edit items)
        output.push(:group(Group {
          bracket: inner.bracket,
          items,
          opened_at: inner.opened_at,
          closed_at: inner.closed_at,
        }))
      }
      :repetition(inner) => for round in 0..round_count(inner, captures, rounds) {
        if round > 0 and inner.separator is some(token) { output.push(:token(token)) }
        fill(inner.body, captures, rounds + [round], edit output)
      }
    }
  }
}

// The part of a hole's capture that belongs to these rounds. Once it's down to one tree, deeper
// repetitions all get that tree.
fn current(hole: Hole, captures: Captures, rounds: [Size]) -> read Capture {
  from captures

  var part: read Capture =
    captures.get(hole.name) else panic("a template's holes are its pattern's")
  for round in rounds {
    :many(items) = part else break
    part = items[round]
  }

  part
}

fn round_count(repetition: Repetition, captures: Captures, rounds: [Size]) -> Size fails FillError {
  lengths = lengths_in(repetition.body, captures, rounds)
  first = lengths.first() else panic("a repetition has a capture that repeats")
  problem: FillProblem = if lengths.first_where(length => length.size != first.size)
      is some(other) {
    :unequal_lengths(first, other)
  } else if repetition.mark == :one_or_more and first.size == 0 {
    :too_few(first)
  } else if repetition.mark == :zero_or_one and first.size > 1 {
    :too_many(first)
  } else {
    return first.size
  }

  fail FillError { at: repetition.at, problem }
}

// The length of each capture in the elements that's still a list in these rounds.
fn lengths_in(elements: [Element], captures: Captures, rounds: [Size]) -> List<Length> {
  var lengths = List<Length>()
  for element in elements {
    match element {
      :literal(_) => {}
      :hole(hole) => if current(hole, captures, rounds) is :many(items) {
        lengths.push(Length { name: hole.name, size: items.size })
      }
      :brackets(inner) => lengths += lengths_in(inner.body, captures, rounds)
      :repetition(inner) => lengths += lengths_in(inner.body, captures, rounds)
    }
  }

  lengths
}
