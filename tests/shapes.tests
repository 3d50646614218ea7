// Random patterns and inputs. They're made from very few tokens, so that they're often ambiguous.

import random { Rng }

pub type Shape = word(Text) | hole(Text) | square(List<Shape>) | repeat(Repeat)

pub data Repeat { body: List<Shape>, has_comma: Bool, mark: Text }

const words: List<Text> = ["a", "b", ","]
const marks: List<Text> = ["*", "+", "?"]

// The holes are named h0, h1 and so on, and `holes` counts them.
pub fn random_shapes(edit rng: Rng, levels: Int, edit holes: Int) -> List<Shape> {
  var shapes = List<Shape>()
  for _ in 0..1 + rng.below(2) {
    shapes.push(match rng.below(if levels == 0 { 3 } else { 8 }) {
      0 => :word(words[rng.below(3)])
      1 | 2 => {
        holes += 1
        :hole("h{holes - 1}")
      }
      3 => :square(random_shapes(edit rng, levels - 1, edit holes))
      else => {
        mark = marks[rng.below(3)]
        has_comma = mark != "?" and rng.below(2) == 0
        :repeat(Repeat { body: random_shapes(edit rng, levels - 1, edit holes), has_comma, mark })
      }
    })
  }

  shapes
}

pub fn spell(shapes: [Shape]) -> Text {
  shapes
    .map(shape => match shape {
      :word(text) => text
      :hole(name) => "${name}"
      :square(body) => "[{spell(body)}]"
      :repeat(repeat) =>
        "$({spell(repeat.body)}){if repeat.has_comma { "," } else { "" }}{repeat.mark}"
    })
    .join(" ")
}

// Input that's written to fit the shapes, apart from a slip now and then.
pub fn random_input(edit rng: Rng, shapes: [Shape]) -> Text {
  var parts = List<Text>()
  for shape in shapes {
    if rng.below(12) == 0 {
      parts.push(["", "a", "b ,", "(a)"][rng.below(4)])
      continue
    }

    parts.push(match shape {
      :word(text) => text
      :hole(_) => ["a", "b", ",", "[a]"][rng.below(4)]
      :square(body) => "[{random_input(edit rng, body)}]"
      :repeat(repeat) => {
        count = rng.below(if repeat.mark == "?" { 2 } else { 3 })
        rounds = List.filled_by(count, _ => random_input(edit rng, repeat.body))
        rounds.join(if repeat.has_comma { " , " } else { " " })
      }
    })
  }

  parts.join(" ")
}

pub fn hole_names(shapes: [Shape]) -> List<Text> {
  shapes.flat_map(shape => match shape {
    :word(_) => List<Text>()
    :hole(name) => [name]
    :square(body) => hole_names(body)
    :repeat(repeat) => hole_names(repeat.body)
  })
}
