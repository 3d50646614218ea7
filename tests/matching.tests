// Compares the matcher with a plain one that tries every way to read the input.

import random { Rng }
import tokenpatterns {
  Capture, Captures, Expected, Mismatch, Pattern, Position, Refusal, Rule, Tree, capture, expand,
  render, tokenize,
}
import ./shapes {
  Breadth, Palette, Repeat, Shape, first_token, hole_names, kinds, random_palette, spell,
}

// A way to read the first `used` trees.
pub data Reading { used: Int, captures: Captures = Map() }

// The trees of one group, and how many tokens and brackets of the whole input come before them.
// `delimiters` are the separators and closing tokens of the repetitions that have been entered
// since the group began.
pub data Level {
  trees: [Tree],
  base: Int,
  delimiters: List<Text> = [],
  heeds_closing_tokens: Bool = true,
}

pub type Misses = List<(Int, Expected)>

pub fn weight(trees: [Tree]) -> Int {
  trees.sum(tree => if tree is :group(group) { 2 + weight(group.items) } else { 1 })
}

fn Level.index(self, at: Int) -> Int { @base + weight(@trees[..at]) }

// The readings of the shapes that start at `at`, the preferred ones first. Of those that end at one
// place only the first can win, and keeping the others would take gigabytes on some patterns.
pub fn readings(shapes: [Shape], level: Level, at: Int, edit misses: Misses) -> List<Reading> {
  if shapes.is_empty() { return [Reading { used: at }] }
  var all = List<Reading>(), closed = level
  if level.heeds_closing_tokens
      and shapes[0] is :repeat(_)
      and first_token(shapes[1..]) is some(text) {
    closed.delimiters.push(text)
  }

  for head in readings_of_one(shapes[0], closed, at, edit misses) {
    for tail in readings(shapes[1..], level, head.used, edit misses) {
      if all.any(earlier => earlier.used == tail.used) { continue }
      var captures = copy head.captures
      for name, captured in tail.captures { captures[name] = captured }
      all.push(Reading { used: tail.used, captures })
    }
  }

  all
}

fn readings_of_one(shape: Shape, level: Level, at: Int, edit misses: Misses) -> List<Reading> {
  next = level.trees.get(at)
  wanted: Expected = match shape {
    :token(text) => {
      if next is some(:token(token)) and token.text == text { return [Reading { used: at + 1 }] }
      :token(kinds[text], text)
    }
    :hole(_) if next is some(:token(token)) and level.delimiters.has(token.text) =>
      :tree_other_than(token.kind, token.text)
    :hole(name) => {
      if next is some(tree) {
        var captures = Captures()
        captures[name] = :one(tree)
        return [Reading { used: at + 1, captures }]
      }

      :any_tree
    }
    :group(bracket, body) => {
      if next is some(:group(group)) and group.bracket == bracket {
        inside = Level { ..level, trees: group.items, base: level.index(at) + 1, delimiters: [] }
        whole = whole_readings(body, inside, :close(bracket), edit misses)
        return whole.map(reading => Reading { used: at + 1, captures: reading.captures })
      }

      :open(bracket)
    }
    :repeat(repeat) => {
      var inside = level
      if repeat.separator is some(text) { inside.delimiters.push(text) }
      all = more_rounds(repeat, [], inside, at, edit misses)
      return all.map(reading => {
        if reading.used == at and repeat.mark != "+" { gather(repeat, [], at) } else { reading }
      })
    }
  }

  misses.push((level.index(at), wanted))
  []
}

fn more_rounds(
  repeat: Repeat,
  done: [Reading],
  level: Level,
  at: Int,
  edit misses: Misses,
) -> List<Reading> {
  var shorter = List<Reading>(), longer = List<Reading>()
  if repeat.mark != "+" or done.size > 0 { shorter.push(gather(repeat, done, at)) }
  if repeat.mark != "?" or done.size == 0 {
    var next_round = copy repeat.body
    if repeat.separator is some(text) and done.size > 0 { next_round.insert(0, :token(text)) }
    for round in readings(next_round, level, at, edit misses) {
      longer += more_rounds(repeat, done + [round], level, round.used, edit misses)
    }
  }

  is_bare = repeat.body is [:hole(_)] and repeat.separator is none and repeat.mark != "?"
  if is_bare { shorter + longer } else { longer + shorter }
}

fn gather(repeat: Repeat, rounds: [Reading], used: Int) -> Reading {
  var captures = Captures()
  for name in hole_names(repeat.body) {
    captures[name] =
      Capture.many(rounds.map(round => round.captures.get(name) else panic("{name}")))
  }

  Reading { used, captures }
}

pub fn whole_readings(
  shapes: [Shape],
  level: Level,
  end: Expected,
  edit misses: Misses,
) -> List<Reading> {
  all = readings(shapes, level, 0, edit misses)
  for reading in all {
    if reading.used < level.trees.size { misses.push((level.index(reading.used), end)) }
  }

  all.filter(reading => reading.used == level.trees.size)
}

fn fewest_trees(shapes: [Shape]) -> Int {
  shapes.sum(shape => match shape {
    :repeat(repeat) => if repeat.mark == "+" { fewest_trees(repeat.body) } else { 0 }
    else => 1
  })
}

pub fn is_endless(shapes: [Shape]) -> Bool {
  shapes.any(shape => match shape {
    :token(_) | :hole(_) => false
    :group(_, body) => is_endless(body)
    :repeat(repeat) => is_endless(repeat.body)
      or (repeat.mark != "?" and repeat.separator is none and fewest_trees(repeat.body) == 0)
  })
}

// The text and the position of each token and bracket, in reading order.
fn written(trees: [Tree]) -> List<(Text, Position)> {
  var all = List<(Text, Position)>()
  for tree in trees {
    match tree {
      :token(token) => all.push((token.text, token.at))
      :group(group) => {
        all.push((group.bracket.opener, group.opened_at))
        all += written(group.items)
        all.push((group.bracket.closer, group.closed_at))
      }
    }
  }

  all
}

pub fn expect_furthest(mismatch: Mismatch, misses: Misses, input: [Tree]) {
  expect misses.map(miss => miss.0).max() == mismatch.index
  wanted = Set.of(misses.filter(miss => miss.0 == mismatch.index).map(miss => miss.1))
  expect Set.of(mismatch.expected) == wanted
  expect mismatch.expected.size == wanted.size

  all = written(input)
  if all.get(mismatch.index) is some((text, at)) {
    expect mismatch.found == text and mismatch.at == at
  } else {
    expect mismatch.found is none and mismatch.at == all.last().map(last => last.1)
  }
}

fn expect_agreement(pattern: Pattern, shapes: [Shape], input: [Tree]) {
  var misses = Misses()
  all = whole_readings(shapes, Level { trees: input, base: 0 }, :end_of_input, edit misses)
  captures = capture(pattern, input) catch mismatch {
    expect all.is_empty()
    return expect_furthest(mismatch, misses, input)
  }

  expect all.first()?.captures == captures
}

fn expect_agreement_on_draws(seed: u32, breadth: Breadth) {
  var rng = random.new(seed)
  for _ in 0..20 {
    var holes = 0
    palette = random_palette(edit rng, breadth)
    shapes = palette.random_shapes(edit rng, 1 + rng.below(3), edit holes)

    // Long rows can have too many readings to list.
    if breadth == :wide and holes > 8 { continue }
    pattern = Pattern(tokenize(spell(shapes))) catch Refusal { reason: :endless_repetition, .. } {
      expect is_endless(shapes)
      continue
    }

    expect not is_endless(shapes)
    input = tokenize(palette.random_input(edit rng, shapes))

    // The plain matcher takes exponential time, so it only gets the start of a long input.
    expect_agreement(pattern, shapes, input.first_items(7))
  }
}

test "captures and mismatches agree with a plain matcher" (seed: u32) {
  expect_agreement_on_draws(seed, each(Breadth.all))
}

test "a pattern with over a million readings agrees with the plain matcher" {
  expect_agreement_on_draws(3774424932, :wide)
}

// Patterns that start alike, so that they often tie, or match the same input.
fn rival_patterns(edit rng: Rng, palette: Palette) -> List<List<Shape>> {
  var holes = 0, rivals = List<List<Shape>>()
  start = palette.random_shapes(edit rng, 1, edit holes)
  for _ in 0..2 + rng.below(4) {
    rest = palette.random_shapes(edit rng, rng.below(3), edit holes)
    shapes = start[..rng.below(start.size + 1)] + rest
    if not is_endless(shapes) and hole_names(shapes).size <= 8 { rivals.push(shapes) }
  }

  rivals
}

test "several rules agree with a plain matcher that tries each in turn" (seed: u32) {
  var rng = random.new(seed)
  breadth = each(Breadth.all)
  for _ in 0..20 {
    palette = random_palette(edit rng, breadth)
    rivals = rival_patterns(edit rng, palette)
    if rivals.is_empty() { continue }
    aimed_at = rivals[rng.below(rivals.size)]
    input = tokenize(palette.random_input(edit rng, aimed_at))
    level = Level { trees: input.first_items(7), base: 0 }

    var misses = Misses()
    fits = rivals.map(shapes => whole_readings(shapes, level, :end_of_input, edit misses))
    winner = fits.find_where(all => not all.is_empty())
    rules = List.filled_by(rivals.size, index => Rule.parse(spell(rivals[index]), "{index}"))
    expansion = expand(rules, level.trees) catch Mismatch(mismatch) {
      expect winner is none
      expect_furthest(mismatch, misses, level.trees)
      continue
    }

    expect winner == expansion.rule
    expect expansion.captures == fits[expansion.rule][0].captures
    expect render(expansion.output) == "{expansion.rule}"
  }
}

// Each way to repeat the body.
fn repeats_of(body: List<Shape>) -> List<Shape> {
  endings: List<(Text?, Text)> = [(none, "*"), (none, "+"), (none, "?"), (",", "*"), (",", "+")]
  endings.map(((separator, mark)) => Shape.repeat(Repeat { body, separator, mark }))
}

fn small_shapes(hole: Str) -> List<Shape> {
  leaves: List<Shape> = [:token("a"), :hole(hole)]
  leaves + leaves.flat_map(leaf => repeats_of([leaf]))
}

test "every repeated pair of small shapes agrees with the plain matcher, on every short input" {
  var texts: List<Text> = [""]
  for shorter in 0..15 { texts += ["{texts[shorter]} a", "{texts[shorter]} ,"] }
  inputs = texts.map(text => tokenize(text))
  expect inputs.count(input => input.size == 4) == 16

  for shape in repeats_of([each(small_shapes("x")), each(small_shapes("y"))]) {
    if is_endless([shape]) { continue }
    pattern = Pattern(tokenize(spell([shape])))
    for input in inputs { expect_agreement(pattern, [shape], input) }
  }
}
