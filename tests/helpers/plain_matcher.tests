// A plain matcher that tries every way to read the input, for tests to compare the real one with.
// It takes exponential time, so it's only for small patterns and short input.

import tokenpatterns { Capture, Captures, Expected, Mismatch, Position, Tree }
import ./shapes { Repeat, Shape, first_token, hole_names, kinds }

// A way to read the first `used` trees.
pub data Reading { used: Int, captures: Captures = Map() }

// Each index at which a reading failed, with what it wanted there.
pub type Misses = List<(Int, Expected)>

// Which tokens of the repetitions around a hole stop it. The package always uses both kinds, and
// `separators_only` lets a test see which reading would win if there were no closing tokens.
pub type Stops = separators_and_closing_tokens | separators_only

// The trees of one group, and how many tokens and brackets of the whole input come before them.
// `delimiters` are the separators and closing tokens of the repetitions that have been entered
// since the group began.
data Level { trees: [Tree], base: Int = 0, delimiters: List<Text> = [], stops: Stops }

// The captures of the preferred reading of all the trees.
pub fn match_whole(
  shapes: [Shape],
  trees: [Tree],
  edit misses: Misses,
  stops: Stops = :separators_and_closing_tokens,
) -> Captures? {
  whole_readings(shapes, Level { trees, stops }, :end_of_input, edit misses).first()?.captures
}

// The preferred reading, however many of the trees it takes.
pub fn match_prefix(shapes: [Shape], trees: [Tree], edit misses: Misses) -> Reading? {
  readings(shapes, Level { trees, stops: :separators_and_closing_tokens }, 0, edit misses).first()
}

pub fn weight(trees: [Tree]) -> Int {
  trees.sum(tree => if tree is :group(group) { 2 + weight(group.items) } else { 1 })
}

fn Level.index(self, at: Int) -> Int { @base + weight(@trees[..at]) }

// The readings of the shapes that start at `at`, the preferred ones first. Of those that end at one
// place only the first can win, and keeping the others would take gigabytes on some patterns.
fn readings(shapes: [Shape], level: Level, at: Int, edit misses: Misses) -> List<Reading> {
  if shapes.is_empty() { return [Reading { used: at }] }
  var all = List<Reading>(), closed = level
  if level.stops == :separators_and_closing_tokens
      and shapes[0] is :repeat(_)
      and first_token(shapes[1..]) is some(text) {
    closed.delimiters.push(text)
  }

  for head in readings_of_one(shapes[0], closed, at, edit misses) {
    for tail in readings(shapes[1..], level, head.used, edit misses) {
      if all.any(earlier => earlier.used == tail.used) { continue }
      var captures = copy head.captures
      for name, captured in tail.captures { captures[name] = captured }
      all.push(Reading { used: tail.used, captures })
    }
  }

  all
}

fn readings_of_one(shape: Shape, level: Level, at: Int, edit misses: Misses) -> List<Reading> {
  next = level.trees.get(at)
  wanted: Expected = match shape {
    :token(text) => {
      if next is some(:token(token)) and token.text == text { return [Reading { used: at + 1 }] }
      :token(kinds[text], text)
    }
    :hole(_) if next is some(:token(token)) and level.delimiters.has(token.text) =>
      :tree_other_than(token.kind, token.text)
    :hole(name) => {
      if next is some(tree) {
        var captures = Captures()
        captures[name] = :one(tree)
        return [Reading { used: at + 1, captures }]
      }

      :any_tree
    }
    :group(bracket, body) => {
      if next is some(:group(group)) and group.bracket == bracket {
        inside = Level { ..level, trees: group.items, base: level.index(at) + 1, delimiters: [] }
        whole = whole_readings(body, inside, :close(bracket), edit misses)
        return whole.map(reading => Reading { used: at + 1, captures: reading.captures })
      }

      :open(bracket)
    }
    :repeat(repeat) => {
      var inside = level
      if repeat.separator is some(text) { inside.delimiters.push(text) }
      all = more_rounds(repeat, [], inside, at, edit misses)
      return all.map(reading => {
        if reading.used == at and repeat.mark != "+" { gather(repeat, [], at) } else { reading }
      })
    }
  }

  misses.push((level.index(at), wanted))
  []
}

fn more_rounds(
  repeat: Repeat,
  done: [Reading],
  level: Level,
  at: Int,
  edit misses: Misses,
) -> List<Reading> {
  var shorter = List<Reading>(), longer = List<Reading>()
  if repeat.mark != "+" or done.size > 0 { shorter.push(gather(repeat, done, at)) }
  if repeat.mark != "?" or done.size == 0 {
    var next_round = copy repeat.body
    if repeat.separator is some(text) and done.size > 0 { next_round.insert(0, :token(text)) }
    for round in readings(next_round, level, at, edit misses) {
      longer += more_rounds(repeat, done + [round], level, round.used, edit misses)
    }
  }

  is_bare = repeat.body is [:hole(_)] and repeat.separator is none and repeat.mark != "?"
  if is_bare { shorter + longer } else { longer + shorter }
}

fn gather(repeat: Repeat, rounds: [Reading], used: Int) -> Reading {
  var captures = Captures()
  for name in hole_names(repeat.body) {
    captures[name] =
      Capture.many(rounds.map(round => round.captures.get(name) else panic("{name}")))
  }

  Reading { used, captures }
}

fn whole_readings(
  shapes: [Shape],
  level: Level,
  end: Expected,
  edit misses: Misses,
) -> List<Reading> {
  all = readings(shapes, level, 0, edit misses)
  for reading in all {
    if reading.used < level.trees.size { misses.push((level.index(reading.used), end)) }
  }

  all.filter(reading => reading.used == level.trees.size)
}

// The text and the position of each token and bracket, in reading order.
fn written(trees: [Tree]) -> List<(Text, Position)> {
  var all = List<(Text, Position)>()
  for tree in trees {
    match tree {
      :token(token) => all.push((token.text, token.at))
      :group(group) => {
        all.push((group.bracket.opener, group.opened_at))
        all += written(group.items)
        all.push((group.bracket.closer, group.closed_at))
      }
    }
  }

  all
}

pub fn expect_furthest(mismatch: Mismatch, misses: Misses, input: [Tree]) {
  expect misses.map(miss => miss.0).max() == mismatch.index
  wanted = Set.of(misses.filter(miss => miss.0 == mismatch.index).map(miss => miss.1))
  expect Set.of(mismatch.expected) == wanted
  expect mismatch.expected.size == wanted.size

  all = written(input)
  if all.get(mismatch.index) is some((text, at)) {
    expect mismatch.found == text and mismatch.at == at
  } else {
    expect mismatch.found is none and mismatch.at == all.last().map(last => last.1)
  }
}
