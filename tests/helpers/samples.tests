// Draws random patterns, each with an input that's written to fit it.

import random { Rng }
import tokenpatterns { Tree, tokenize }
import ./shapes { Breadth, Shape, is_endless, pick, random_palette }

// An endless pattern has no input, since it should be refused.
pub data Sample { shapes: List<Shape>, input: List<Tree> = [] }

pub data Recipe {
  breadth: Breadth,
  levels: List<Int> = [1, 2, 3],  // One of these is picked as the deepest that a pattern may nest.
  max_holes: Int? = none,         // A pattern with more is dropped.
  ends_with_token: Bool = false,  // This gives each outermost repetition a closing token.
}

pub fn Recipe.draw(self, seed: u32, tries: Int) -> List<Sample> {
  var rng = random.new(seed), samples = List<Sample>()
  for _ in 0..tries {
    if @draw_one(edit rng) is some(sample) { samples.push(sample) }
  }

  samples
}

fn Recipe.draw_one(self, edit rng: Rng) -> Sample? {
  var holes = 0
  palette = random_palette(edit rng, @breadth)
  levels = pick(edit rng, @levels)
  var shapes = palette.random_shapes(edit rng, levels, edit holes)
  if @ends_with_token { shapes.push(:token(palette.tokens[0])) }

  if @max_holes is some(most) and holes > most { return none }
  if is_endless(shapes) { return Sample { shapes } }
  Sample { shapes, input: tokenize(palette.random_input(edit rng, shapes)) }
}
