// Compares `expand_program` with a plain, recursive version that uses the plain matcher.

import random { Rng }
import tokenpatterns {
  FillError, Group, Mismatch, OverLimit, Position, Refusal, Rule, Token, Tree, Use, UseError,
  UseProblem, expand, expand_program, render, tokenize,
}
import ./helpers/plain_matcher { Misses, expect_furthest, match_prefix, weight }
import ./helpers/shapes { Breadth, Palette, Shape, hole_names, is_endless, random_palette, spell }

data Definition { pattern: List<Shape>, rule: Rule }

// A mismatch has all that was missed at the keyword, and the trees that it began.
type Stop = missed(Misses, List<Tree>) | failed(UseProblem) | too_slow

data Model {
  definitions: List<Definition>,
  limit: Size,
  points_at_uses: Bool = true,  // Otherwise, a template's tokens keep their own positions.
  written: Int = 0,
  chain: List<Use> = [],
}

// `closer` stands for the bracket around the trees, if there's one.
fn Model.expanded(edit self, trees: [Tree], closer: [Tree]) -> List<Tree> fails Stop {
  var output = List<Tree>(), rest = trees
  while rest.first() is some(first) {
    match first {
      :token(token) if @definitions.any(one => one.pattern[0] == :token(token.text)) => {
        rest = rest[@replace_use(rest, closer, edit output)..]
        continue
      }
      :token(_) => output.push(first)
      :group(group) => {
        bracket = Token { kind: :symbol, text: group.bracket.closer, at: group.closed_at }
        output.push(:group(Group { ..group, items: @expanded(group.items, [:token(bracket)]) }))
      }
    }

    rest = rest[1..]
  }

  output
}

// Returns how many trees the use took.
fn Model.replace_use(edit self, trees: [Tree], closer: [Tree], edit output: List<Tree>) -> Int
    fails Stop {
  // The plain matcher takes exponential time on repetitions of repetitions.
  if trees.size > 8 and @definitions.any(one => has_nested_repetition(one.pattern)) {
    fail Stop.too_slow
  }

  var misses = Misses()
  fits = @definitions.map(one => match_prefix(one.pattern, trees, edit misses))
  rule = fits.find_where(fit => fit is not none) else fail Stop.missed(misses, trees + closer)
  used = fits[rule]?.used else panic("that rule fits")
  at = trees[0].at()

  @chain.push(Use { rule, at })
  expansion = expand([@definitions[rule].rule], trees[..used]) catch e {
    match e {
      FillError(error) => fail Stop.failed(:cannot_fill(error))
      Mismatch(_) => panic("a use fits its pattern")
    }
  }

  @written += weight(expansion.output)
  if @written > @limit {
    fail Stop.failed(:over_limit(OverLimit { at, limit: @limit }))
  }

  replacement = if @points_at_uses { pointed_at(at, expansion.output) } else { expansion.output }
  output += @expanded(replacement, [])
  _ = @chain.pop()
  used
}

// Moves all that's from a template, which it tells by the name of its source.
fn pointed_at(keyword: Position, trees: [Tree]) -> List<Tree> {
  trees.map(tree => match tree {
    :token(token) => Tree.token(Token { ..token, at: moved(token.at, keyword) })
    :group(group) => Tree.group(Group {
      bracket: group.bracket,
      items: pointed_at(keyword, group.items),
      opened_at: moved(group.opened_at, keyword),
      closed_at: moved(group.closed_at, keyword),
    })
  })
}

fn moved(at: Position, keyword: Position) -> Position {
  if at.source.value == "template" { keyword } else { at }
}

fn has_nested_repetition(pattern: [Shape]) -> Bool {
  pattern.any(shape => shape is :repeat(outer) and outer.body.any(inner => inner is :repeat(_)))
}

fn expect_agreement(definitions: List<Definition>, program: [Tree], limit: Size) {
  rules = definitions.map(one => one.rule)
  var model = Model { definitions, limit }
  wanted = model.expanded(program, []) catch stop {
    if stop is :too_slow { return }
    _ = expand_program(rules, program, limit) catch UseError(error) {
      expect error.chain == model.chain
      return expect_problem(error.problem, stop)
    }

    panic("it should have failed")
  }

  expect expand_program(rules, program, limit) == wanted

  // It needs just as much as the model wrote.
  expect expand_program(rules, program, model.written) == wanted
  if model.written > 0 { expect_agreement(definitions, program, model.written - 1) }
}

fn expect_problem(problem: UseProblem, stop: Stop) {
  match (stop, problem) {
    (:missed(misses, trees), :mismatch(mismatch)) => expect_furthest(mismatch, misses, trees)
    else => expect stop == :failed(problem)
  }
}

// Patterns share two keywords, so they often compete.
fn random_patterns(edit rng: Rng, palette: Palette) -> List<List<Shape>> {
  keywords: List<Text> = ["b", "1"]
  count = 1 + rng.below(4)
  var patterns = List<List<Shape>>()
  while patterns.size < count {
    var holes = 0
    rest = palette.random_shapes(edit rng, rng.below(3), edit holes)
    if holes <= 6 and not is_endless(rest) {
      patterns.push([Shape.token(keywords[rng.below(2)])] + rest)
    }
  }

  patterns
}

// The template copies the captures, uses other rules, or has random shapes.
fn random_rule(edit rng: Rng, palette: Palette, pattern: [Shape], all: [List<Shape>]) -> Rule {
  loop {
    var holes = 0
    parts = List.filled_by(rng.below(3), _ => match rng.below(5) {
      0 => spell(pattern[1..])
      1 => spell(all[rng.below(all.size)])
      2 => "[{palette.random_input(edit rng, all[rng.below(all.size)])}]"
      3 => "$({hole_names(pattern).map(name => "${name}").join(" ")})+"
      else => spell(palette.random_shapes(edit rng, 2, edit holes))
    })

    return Rule.parse(spell(pattern), parts.join(" ")) catch Refusal(_) { continue }
  }
}

fn random_program(edit rng: Rng, palette: Palette, patterns: [List<Shape>]) -> Text {
  var program = ""
  for _ in 0..1 + rng.below(4) {
    use = palette.random_input(edit rng, patterns[rng.below(patterns.size)])
    program = match rng.below(4) {
      0 => "x ({program} {use})"
      1 => "{program} y [{use}]"
      else => "{program} {use}"
    }
  }

  program
}

fn random_case(edit rng: Rng, breadth: Breadth) -> (List<Definition>, List<Tree>) {
  palette = random_palette(edit rng, breadth)
  patterns = random_patterns(edit rng, palette)
  definitions = patterns.map(pattern => Definition {
    pattern,
    rule: random_rule(edit rng, palette, pattern, patterns),
  })

  (definitions, tokenize(random_program(edit rng, palette, patterns)))
}

test "programs are expanded as by a plain version" (seed: u32) {
  var rng = random.new(seed)
  breadth = each(Breadth.all)
  for _ in 0..20 {
    (definitions, program) = random_case(edit rng, breadth)
    expect_agreement(definitions, program, rng.below(40))
  }
}

fn expect_only_positions_change(definitions: List<Definition>, program: [Tree], limit: Size) {
  rules = definitions.map(one => one.rule)
  var model = Model { definitions, limit, points_at_uses: false }
  unmoved = model.expanded(program, []) catch stop {
    if stop is not :too_slow {
      expect expand_program(rules, program, limit) fails UseError { .. }
    }

    return
  }

  expect render(expand_program(rules, program, model.written)) == render(unmoved)
  if model.written > 0 {
    expect expand_program(rules, program, model.written - 1) fails UseError {
      problem: :over_limit(_),
      ..,
    }
  }
}

test "pointing code at its uses changes only positions" (seed: u32) {
  var rng = random.new(seed)
  breadth = each(Breadth.all)
  for _ in 0..10 {
    (definitions, program) = random_case(edit rng, breadth)
    expect_only_positions_change(definitions, program, rng.below(40))
  }
}
