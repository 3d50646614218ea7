// A hole never takes the separator of a list that it's in.

import tokenpatterns { Pattern, capture, tokenize }

const table_pattern: Str = `table $name { $($key = $($value)+),* }`

// The captures as they print, or else the failure.
fn outcome(pattern: Str, input: Str) -> Text {
  captures = capture(Pattern(tokenize(pattern)), tokenize(input)) catch e { return "{e}" }
  captures.map((name, captured) => "{name}={captured}").join(" ")
}

test "a mistyped pair isn't read as part of the value before it" {
  expect outcome(table_pattern, `table t { a = 1, b: 2, c = 3 }`)
    == "input:1:19: expected `=`, but found `:`"
}
