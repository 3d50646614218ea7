// Makes the package's calls on text, and returns their answers in forms that examples can compare.

import tokenpatterns { Limit, Pattern, Rule, UseError, capture, expand_program, render, tokenize }

// The captures as they print, or else the failure.
pub fn captured_by(pattern: Str, input: Str) -> Text {
  captures = capture(Pattern(tokenize(pattern)), tokenize(input)) catch e { return "{e}" }
  captures.map((name, captured) => "{name}={captured}").join(" ")
}

// The finished program, or else the failure.
pub fn expanded_by(rules: [Rule], program: Str, limit: Limit = 1000) -> Text {
  render(expand_program(rules, tokenize(program), limit)) catch e { "{e}" }
}

// Why the program can't be expanded.
pub fn failure_by(rules: [Rule], program: Str, limit: Limit = 1000) -> UseError {
  _ = expand_program(rules, tokenize(program), limit) catch UseError(error) { return error }
  panic("it was expanded")
}

pub fn chain_of(error: UseError) -> List<Text> { error.chain.map(use => "{use.rule} at {use.at}") }
