// Random patterns and inputs. Each is made from very few tokens, so that they're often ambiguous.

import random { Rng }
import tokenpatterns { Bracket, Kind }

pub type Shape = token(Text) | hole(Text) | group(Bracket, List<Shape>) | repeat(Repeat)

pub data Repeat { body: List<Shape>, separator: Text?, mark: Text }

// Every kind of token, and every symbol that means something in the notation.
pub const kinds: Map<Text, Kind> = Map.of_pairs([
  ("a", :word),
  ("b", :word),
  ("1", :number),
  (`"$"`, :string),
  (",", :symbol),
  (";", :symbol),
  ("=", :symbol),
  ("=>", :symbol),
  ("+=", :symbol),
  ("$", :symbol),
  ("*", :symbol),
  ("+", :symbol),
  ("?", :symbol),
])

const marks: List<Text> = ["*", "+", "?"]

// What a pattern and its input are drawn from. `row_sizes` is how many shapes may come in a row.
pub data Palette {
  tokens: List<Text>,
  separators: List<Text>,
  brackets: List<Bracket>,
  row_sizes: List<Int>,
}

// A narrow palette gives the most ambiguity, and a wide one covers all of the notation.
pub type Breadth = narrow | wide

pub fn random_palette(edit rng: Rng, breadth: Breadth) -> Palette {
  match breadth {
    :narrow => Palette {
      tokens: ["a", "b", ","],
      separators: [","],
      brackets: [:square],
      row_sizes: [1, 2],
    }
    :wide => {
      tokens = List.filled_by(3, _ => pick(edit rng, kinds.keys()))
      Palette {
        tokens,
        separators: tokens,
        brackets: [:round, :square, :curly],
        row_sizes: [0, 1, 1, 1, 2, 2, 3, 4],
      }
    }
  }
}

pub fn pick<T: Copy + Owned>(edit rng: Rng, choices: [T]) -> T { choices[rng.below(choices.size)] }

// The holes are named h0, h1 and so on, and `holes` counts them.
pub fn Palette.random_shapes(self, edit rng: Rng, levels: Int, edit holes: Int) -> List<Shape> {
  var shapes = List<Shape>()
  for _ in 0..pick(edit rng, @row_sizes) {
    shapes.push(match rng.below(if levels == 0 { 3 } else { 8 }) {
      0 => :token(pick(edit rng, @tokens))
      1 | 2 => {
        holes += 1
        :hole("h{holes - 1}")
      }
      3 => :group(pick(edit rng, @brackets), @random_shapes(edit rng, levels - 1, edit holes))
      else => {
        mark = pick(edit rng, marks)
        separator: Text? = if mark != "?" and rng.below(2) == 0 {
          pick(edit rng, @separators)
        } else {
          none
        }

        :repeat(Repeat { body: @random_shapes(edit rng, levels - 1, edit holes), separator, mark })
      }
    })
  }

  shapes
}

pub fn spell(shapes: [Shape]) -> Text {
  shapes
    .map(shape => match shape {
      :token(text) => escaped(text)
      :hole(name) => "${name}"
      :group(bracket, body) => enclosed(bracket, spell(body))
      :repeat(repeat) => "$({spell(repeat.body)}){escaped(repeat.separator else "")}{repeat.mark}"
    })
    .join(" ")
}

fn escaped(token: Str) -> Text {
  if token is "$" | "*" | "+" | "?" { "${token}" } else { token }
}

pub fn enclosed(bracket: Bracket, text: Str) -> Text { "{bracket.opener}{text}{bracket.closer}" }

// Input that's written to fit the shapes, apart from a slip now and then.
pub fn Palette.random_input(self, edit rng: Rng, shapes: [Shape]) -> Text {
  var parts = List<Text>()
  for shape in shapes {
    if rng.below(12) == 0 {
      slips: List<Text> = ["", @tokens[0], "{@tokens[1]} {@tokens[2]}", "({@tokens[0]})"]
      parts.push(pick(edit rng, slips))
      continue
    }

    parts.push(match shape {
      :token(text) => text
      :hole(_) => {
        group = enclosed(pick(edit rng, @brackets), @tokens[0])
        pick(edit rng, @tokens + [group])
      }
      :group(bracket, body) => enclosed(bracket, @random_input(edit rng, body))
      :repeat(repeat) => {
        count = rng.below(if repeat.mark == "?" { 2 } else { 3 })
        rounds = List.filled_by(count, _ => @random_input(edit rng, repeat.body))
        rounds.join(" {repeat.separator else ""} ")
      }
    })
  }

  parts.join(" ")
}

pub fn hole_names(shapes: [Shape]) -> List<Text> {
  shapes.flat_map(shape => match shape {
    :token(_) => List<Text>()
    :hole(name) => [name]
    :group(_, body) => hole_names(body)
    :repeat(repeat) => hole_names(repeat.body)
  })
}

// The first token that's spelled out at the shapes' own level.
pub fn first_token(shapes: [Shape]) -> Text? {
  for shape in shapes {
    if shape is :token(text) { return text }
  }

  none
}

fn fewest_trees(shapes: [Shape]) -> Int {
  shapes.sum(shape => match shape {
    :repeat(repeat) => if repeat.mark == "+" { fewest_trees(repeat.body) } else { 0 }
    else => 1
  })
}

// Some repetition could repeat forever, so the pattern should be refused.
pub fn is_endless(shapes: [Shape]) -> Bool {
  shapes.any(shape => match shape {
    :token(_) | :hole(_) => false
    :group(_, body) => is_endless(body)
    :repeat(repeat) => is_endless(repeat.body)
      or (repeat.mark != "?" and repeat.separator is none and fewest_trees(repeat.body) == 0)
  })
}
