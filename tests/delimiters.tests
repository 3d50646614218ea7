// Random tests of a hole's delimiters, which are the separators and closing tokens that it may not
// take. separators.tests and closing_tokens.tests have the examples of each kind.

import tokenpatterns { Capture, Captures, Mismatch, Pattern, Refusal, capture, tokenize }
import ./helpers/plain_matcher { Misses, match_whole }
import ./helpers/samples { Recipe, Sample }
import ./helpers/shapes { Breadth, Shape, first_token, is_endless, spell }

fn has_bare_token(captured: Capture, text: Str) -> Bool {
  match captured {
    :one(tree) => tree is :token(token) and token.text == text
    :many(items) => items.any(item => has_bare_token(item, text))
  }
}

// The holes that aren't inside brackets.
fn exposed_holes(shapes: [Shape]) -> List<Text> {
  shapes.flat_map(shape => match shape {
    :token(_) | :group(_, _) => List<Text>()
    :hole(name) => [name]
    :repeat(repeat) => exposed_holes(repeat.body)
  })
}

// Some hole has the separator or the closing token of a repetition that it's in.
fn takes_delimiter(shapes: [Shape], captures: Captures) -> Bool {
  for index, shape in shapes {
    if shape is :group(_, body) and takes_delimiter(body, captures) { return true }
    :repeat(repeat) = shape else continue
    if takes_delimiter(repeat.body, captures) { return true }
    for delimiter in [repeat.separator, first_token(shapes[index + 1..])] {
      text = delimiter else continue
      if exposed_holes(repeat.body).any(name => has_bare_token(captures[name], text)) {
        return true
      }
    }
  }

  false
}

test "no hole captures the separator or closing token of a repetition that it's in" (seed: u32) {
  recipe = Recipe { breadth: each(Breadth.all), levels: [1, 2, 3, 4] }
  for Sample { shapes, input } in recipe.draw(seed, 20) {
    pattern = Pattern(tokenize(spell(shapes))) catch Refusal { reason: :endless_repetition, .. } {
      continue
    }

    captures = capture(pattern, input) catch Mismatch(_) { continue }
    expect not takes_delimiter(shapes, captures)
  }
}

test "a reading that would win without closing tokens still does, unless it takes one" (seed: u32) {
  // The plain matcher takes exponential time, so it gets few holes and a short input.
  recipe = Recipe { breadth: each(Breadth.all), levels: [2], max_holes: 8, ends_with_token: true }
  for Sample { shapes, input } in recipe.draw(seed, 20) {
    if is_endless(shapes) { continue }
    var misses = Misses()
    start = input.first_items(7)
    winner = match_whole(shapes, start, edit misses, :separators_only) else continue
    if not takes_delimiter(shapes, winner) {
      expect capture(Pattern(tokenize(spell(shapes))), start) == winner
    }
  }
}
