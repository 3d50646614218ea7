// A hole never takes the separator of a list that it's in.

import random
import tokenpatterns { Capture, Captures, Mismatch, Pattern, Refusal, capture, tokenize }
import ./shapes { Breadth, Shape, random_palette, spell }

const table_pattern: Str = `table $name { $($key = $($value)+),* }`

// The captures as they print, or else the failure.
fn outcome(pattern: Str, input: Str) -> Text {
  captures = capture(Pattern(tokenize(pattern)), tokenize(input)) catch e { return "{e}" }
  captures.map((name, captured) => "{name}={captured}").join(" ")
}

test "a mistyped pair isn't read as part of the value before it" {
  expect outcome(table_pattern, `table t { a = 1, b: 2, c = 3 }`)
    == "input:1:19: expected `=`, but found `:`"
}

test "a table with one slip is refused, wherever the slip is" {
  value = each("1", "x + 1", "f(x, y)")
  table_with = each(
    `table t { SLIP }`,
    `table t { SLIP, b = 2 }`,
    `table t { a = 1, SLIP }`,
    `table t { a = 1, SLIP, c = 3 }`,
  )
  slip = each(
    "k: {value}",
    "k {value}",
    "= {value}",
    "k =",
    ", k = {value}",
    "k, = {value}",
    "k =, {value}",
    "k = {value},",
    "k = {value}, 4",
  )
  pattern = Pattern(tokenize(table_pattern))
  _ = capture(pattern, tokenize(table_with.replace("SLIP", "k = {value}")))
  expect capture(pattern, tokenize(table_with.replace("SLIP", slip))) fails Mismatch { .. }
}

fn has_bare_token(captured: Capture, text: Str) -> Bool {
  match captured {
    :one(tree) => tree is :token(token) and token.text == text
    :many(items) => items.any(item => has_bare_token(item, text))
  }
}

// The holes that aren't inside brackets.
fn exposed_holes(shapes: [Shape]) -> List<Text> {
  shapes.flat_map(shape => match shape {
    :token(_) | :group(_, _) => List<Text>()
    :hole(name) => [name]
    :repeat(repeat) => exposed_holes(repeat.body)
  })
}

fn expect_no_separator_taken(shapes: [Shape], captures: Captures) {
  for shape in shapes {
    if shape is :group(_, body) { expect_no_separator_taken(body, captures) }
    if shape is :repeat(repeat) {
      expect_no_separator_taken(repeat.body, captures)
      separator = repeat.separator else continue
      for name in exposed_holes(repeat.body) {
        expect not has_bare_token(captures[name], separator)
      }
    }
  }
}

test "no hole of any pattern captures the separator of a list that it's in" (seed: u32) {
  var rng = random.new(seed)
  breadth = each(Breadth.all)
  for _ in 0..20 {
    var holes = 0
    palette = random_palette(edit rng, breadth)
    shapes = palette.random_shapes(edit rng, 1 + rng.below(4), edit holes)
    pattern = Pattern(tokenize(spell(shapes))) catch Refusal { reason: :endless_repetition, .. } {
      continue
    }

    input = tokenize(palette.random_input(edit rng, shapes))
    captures = capture(pattern, input) catch Mismatch(_) { continue }
    expect_no_separator_taken(shapes, captures)
  }
}
