import ./lexer { tokenize }
import ./matcher
import ./patterns { Pattern }
import ./trees { flatten }

fn complaint(pattern_text: Str, input_text: Str) -> Text {
  pattern = Pattern(tokenize(pattern_text, "pattern")) catch e { return "{e}" }
  input = tokenize(input_text, "t") catch e { return "{e}" }
  pieces = flatten(input)
  :missed(furthest) = matcher.attempt(pattern, pieces) else return "a match"
  "{furthest.report(pieces)}"
}

test complaint {
  "[$($k = $v),*]", "[a = 1, b: 2]" => "t:1:10: expected `=`, but found `:`"
  "[$($k = $v),*]", "[a = 1 b]"     => "t:1:8: expected `,` or `]`, but found `b`"
  "[$($k = $v),*]", "[a =\n]"       => "t:2:1: expected any token or group, but found `]`"
  "[$x]", "(a)"                     => "t:1:1: expected `[`, but found `(`"
  "a", "a b"                        => "t:1:3: expected the end of the input, but found `b`"
  "$x ;", "(a)"                     => "t:1:3: expected `;` after this, but the input ends"
  "a", ""                           => "expected `a`, but the input is empty"
}

test "a point that was backed out of still counts" {
  expect complaint("$(a b c)? a ;", "a b d") == "t:1:5: expected `c`, but found `d`"
}

test "the point after a group is further than any inside it" {
  expect complaint("$((a b c))? $x ;", "(a b d) e") == "t:1:9: expected `;`, but found `e`"
}
