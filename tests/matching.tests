// Matching a whole input: examples first, and then comparisons with the plain matcher.

import random { Rng }
import tokenpatterns {
  Mismatch, Pattern, Position, Refusal, Rule, Token, Tree, capture, expand, render, tokenize,
}
import ./helpers/outcomes { captured_by }
import ./helpers/plain_matcher { Misses, expect_furthest, match_whole }
import ./helpers/samples { Recipe, Sample }
import ./helpers/shapes {
  Breadth, Palette, Repeat, Shape, hole_names, is_endless, random_palette, spell,
}

test "the spec's example is captured" {
  pattern = `table $name { $($key = $value),* }`
  expect captured_by(pattern, `table t { a = 1, b = (2 + 3) }`)
    == "name=t key=<a | b> value=<1 | (2 + 3)>"
  expect captured_by(pattern, `table t {}`) == "name=t key=<> value=<>"
}

test captured_by {
  "", ""                                 => ""
  "$($k: [$($v)*]);*", "a: [1 2]; b: []" => "k=<a | b> v=<<1 | 2> | <>>"
  "$($x),* $(,)?", "a, b,"               => "x=<a | b>"
  "$($x)* $last", "a b c"                => "x=<a | b> last=c"
  "$($x)? $($y)*", "a b"                 => "x=<a> y=<b>"
  "$($x),* $($y)*", "a, b c"             => "x=<a | b> y=<c>"
  "$($x)* ; $($y)*", "a ; b ; c"         => "x=<a> y=<b | ; | c>"
  "$($k = $($v)+),*", "a = 1 + 2, b = 3" => "k=<a | b> v=<<1 | + | 2> | <3>>"
  "$($($x),*);*", ""                     => "x=<>"
  "$($($x),*);+", ""                     => "x=<<>>"
  "$($($x)*),*", "a,,b"                  => "x=<<a> | <> | <b>>"
  "$($x),*", "a,"                        => "input:1:2: expected any token or group after this, but the input ends"
  "$($x)+", ""                           => "expected any token or group, but the input is empty"
  "$($x)?", "a b"                        => "input:1:3: expected the end of the input, but found `b`"
  "[$x]", "(a)"                          => "input:1:1: expected `[`, but found `(`"
  "[$x $y]", "[a] b"                     => "input:1:3: expected any token or group, but found `]`"
}

test "a token matches by its kind as well as its text" {
  at = Position { source: Frozen.of("input"), line: 1, column: 1, offset: 0 }
  input: List<Tree> = [:token(Token { kind: :string, text: "if", at })]
  expect capture(Pattern(tokenize("if")), input) fails Mismatch { index: 0, .. }
}

test "tokens that look alike only match if their code points are equal" {
  expect captured_by("\u{e9}", "\u{e9}") == ""
  expect captured_by("\u{e9}", "e\u{301}") == "input:1:1: expected `\u{e9}`, but found `e\u{301}`"
}

test "nested runs that can't match don't take exponential time" {
  expect captured_by("$($($($x)+)+)+ end", "a ".repeat(2000))
    == "input:1:3999: expected any token or group or `end` after this, but the input ends"
  expect captured_by("$(a)? ".repeat(100) + "a ".repeat(100), "a ".repeat(100)) == ""
}

fn expect_agreement(pattern: Pattern, shapes: [Shape], input: [Tree]) {
  var misses = Misses()
  wanted = match_whole(shapes, input, edit misses)
  captures = capture(pattern, input) catch mismatch {
    expect wanted is none
    return expect_furthest(mismatch, misses, input)
  }

  expect wanted == captures
}

fn small_samples(seed: u32, breadth: Breadth) -> List<Sample> {
  // Long rows can have too many readings to list.
  Recipe { breadth, max_holes: if breadth == :wide { 8 } else { none } }.draw(seed, 20)
}

fn expect_agreement_on(samples: [Sample]) {
  for Sample { shapes, input } in samples {
    pattern = Pattern(tokenize(spell(shapes))) catch Refusal { reason: :endless_repetition, .. } {
      expect is_endless(shapes)
      continue
    }

    expect not is_endless(shapes)

    // The plain matcher takes exponential time, so it only gets the start of a long input.
    expect_agreement(pattern, shapes, input.first_items(7))
  }
}

test "captures and mismatches agree with a plain matcher" (seed: u32) {
  expect_agreement_on(small_samples(seed, each(Breadth.all)))
}

test "a pattern with over a million readings agrees with the plain matcher" {
  pattern = "$($($()1*);+ $($h0)? $($h1 $(; $h2 ; ;)*)+ $($(1 $h3 $h4 $+)?)?)* $($($h5)?)$+*"
  samples = small_samples(3774424932, :wide)
  expect samples.any(sample => spell(sample.shapes) == pattern)
  expect_agreement_on(samples)
}

// Patterns that start alike, so that they often tie, or match the same input.
fn rival_patterns(edit rng: Rng, palette: Palette) -> List<List<Shape>> {
  var holes = 0, rivals = List<List<Shape>>()
  start = palette.random_shapes(edit rng, 1, edit holes)
  for _ in 0..2 + rng.below(4) {
    rest = palette.random_shapes(edit rng, rng.below(3), edit holes)
    shapes = start[..rng.below(start.size + 1)] + rest
    if not is_endless(shapes) and hole_names(shapes).size <= 8 { rivals.push(shapes) }
  }

  rivals
}

test "several rules agree with a plain matcher that tries each in turn" (seed: u32) {
  var rng = random.new(seed)
  breadth = each(Breadth.all)
  for _ in 0..20 {
    palette = random_palette(edit rng, breadth)
    rivals = rival_patterns(edit rng, palette)
    if rivals.is_empty() { continue }
    aimed_at = rivals[rng.below(rivals.size)]
    drawn = tokenize(palette.random_input(edit rng, aimed_at))
    input = drawn.first_items(7)

    var misses = Misses()
    fits = rivals.map(shapes => match_whole(shapes, input, edit misses))
    winner = fits.find_where(fit => fit is not none)
    rules = List.filled_by(rivals.size, index => Rule.parse(spell(rivals[index]), "{index}"))
    expansion = expand(rules, input) catch Mismatch(mismatch) {
      expect winner is none
      expect_furthest(mismatch, misses, input)
      continue
    }

    expect winner == expansion.rule
    expect fits[expansion.rule] == expansion.captures
    expect render(expansion.output) == "{expansion.rule}"
  }
}

// Each way to repeat the body.
fn repeats_of(body: List<Shape>) -> List<Shape> {
  endings: List<(Text?, Text)> = [(none, "*"), (none, "+"), (none, "?"), (",", "*"), (",", "+")]
  endings.map(((separator, mark)) => Shape.repeat(Repeat { body, separator, mark }))
}

fn small_shapes(hole: Str) -> List<Shape> {
  leaves: List<Shape> = [:token("a"), :hole(hole)]
  leaves + leaves.flat_map(leaf => repeats_of([leaf]))
}

test "every repeated pair of small shapes agrees with the plain matcher, on every short input" {
  var texts: List<Text> = [""]
  for shorter in 0..15 { texts += ["{texts[shorter]} a", "{texts[shorter]} ,"] }
  inputs = texts.map(text => tokenize(text))
  expect inputs.count(input => input.size == 4) == 16

  for shape in repeats_of([each(small_shapes("x")), each(small_shapes("y"))]) {
    if is_endless([shape]) { continue }
    pattern = Pattern(tokenize(spell([shape])))
    for input in inputs { expect_agreement(pattern, [shape], input) }
  }
}
