// Compares the checking and filling of random templates with plain versions of both.

import random { Rng }
import tokenpatterns {
  Capture, Captures, FillError, Refusal, Rule, Tree, capture, expand, render, tokenize,
}
import ./helpers/samples { Recipe, Sample }
import ./helpers/shapes { Breadth, Shape, enclosed, hole_names, random_palette, spell }

const pattern = "$h0 [$($h1)*] [$($h2 [$($h3)*])*] [$([$($h4)*] $h5)*] $h6"

const depths: Map<Text, Int> =
  Map.of_pairs([("h0", 0), ("h1", 1), ("h2", 1), ("h3", 2), ("h4", 2), ("h5", 1), ("h6", 0)])

// Every token is different, so an item from the wrong round would show.
fn input_for_pattern(edit rng: Rng) -> Text {
  first = List.filled_by(rng.below(3), row => "c{row} [{list(edit rng, "d{row}")}]").join(" ")
  second = List.filled_by(rng.below(3), row => "[{list(edit rng, "e{row}")}] f{row}").join(" ")
  "x [{list(edit rng, "b")}] [{first}] [{second}] (y z)"
}

fn list(edit rng: Rng, prefix: Str) -> Text {
  List.filled_by(rng.below(3), item => "{prefix}_{item}").join(" ")
}

fn depth_of(name: Str) -> Int { depths.get(name) else Int.max_value() }

fn is_allowed(shapes: [Shape], level: Int) -> Bool {
  shapes.all(shape => match shape {
    :token(_) => true
    :hole(name) => depth_of(name) <= level
    :group(_, body) => is_allowed(body, level)
    :repeat(repeat) => is_allowed(repeat.body, level + 1)
      and hole_names(repeat.body).any(name => depth_of(name) > level)
  })
}

// Each round gets its own captures, with one level taken off each list. None means that it can't be
// filled.
fn filled(shapes: [Shape], captures: Captures) -> Text? {
  var parts = List<Text>()
  for shape in shapes {
    match shape {
      :token(text) => parts.push(text)
      :hole(name) => parts.push("{try captures.get(name)}")
      :group(bracket, body) => parts.push(enclosed(bracket, try filled(body, captures)))
      :repeat(repeat) => {
        var lists = Map<Text, List<Capture>>()
        for name in hole_names(repeat.body) {
          if captures.get(name) is some(:many(items)) { lists[name] = items }
        }

        [count] = Set.of(lists.map((_, items) => items.size)).keys() else return none
        if (repeat.mark == "+" and count == 0) or (repeat.mark == "?" and count > 1) { return none }
        for round in 0..count {
          var inner = copy captures
          for name, items in lists { inner[name] = items[round] }
          if repeat.separator is some(text) and round > 0 { parts.push(text) }
          parts.push(try filled(repeat.body, inner))
        }
      }
    }
  }

  parts.join(" ")
}

test "templates are refused and filled as by the plain versions" (seed: u32) {
  var rng = random.new(seed)
  breadth = each(Breadth.all)
  for _ in 0..50 {
    var next_hole: Int = rng.below(7)
    palette = random_palette(edit rng, breadth)
    template = palette.random_shapes(edit rng, 1 + rng.below(3), edit next_hole)
    rule = Rule.parse(pattern, spell(template)) catch Refusal(_) {
      expect not is_allowed(template, 0)
      continue
    }

    expect is_allowed(template, 0)
    input = tokenize(input_for_pattern(edit rng))
    wanted = filled(template, capture(rule.pattern, input))
    expansion = expand([rule], input) catch FillError(_) {
      expect wanted is none
      continue
    }

    expect render(expansion.output) == render(tokenize(try wanted))
  }
}

// The tokens that came from the input, each with its position.
fn tokens_from_input(trees: [Tree]) -> List<Text> {
  trees.flat_map(tree => match tree {
    :token(token) => if token.at.source.value == "input" {
      ["{token.text} {token.at}"]
    } else {
      List<Text>()
    }
    :group(group) => tokens_from_input(group.items)
  })
}

test "a pattern that's its own template gives the input back" (seed: u32) {
  for Sample { shapes, input } in Recipe { breadth: each(Breadth.all) }.draw(seed, 50) {
    rule = Rule.parse(spell(shapes), spell(shapes)) catch Refusal(refusal) {
      expect refusal.reason is :endless_repetition | :nothing_repeats
      continue
    }

    _ = capture(rule.pattern, input) catch _ { continue }
    output = expand([rule], input).output
    expect render(output) == render(input)

    // The captured tokens are still in their order, at their own positions.
    captured = tokens_from_input(output)
    expect tokens_from_input(input).filter(token => captured.has(token)) == captured
  }
}
