import ./lexer

// The depth of each hole, or else where and why the pattern is refused.
fn verdict(text: Str) -> Text {
  trees = lexer.tokenize(text, "t") catch e { return "{e}" }
  pattern = Pattern(trees) catch e { return "{e.at.column} {e.reason}" }
  pattern.depths.map((name, depth) => "{name}:{depth}").join(" ")
}

test verdict {
  `table $name { $($key = $value),* }` => "name:0 key:1 value:1"
  "$($a [$($b $($c)?)*])+ $d"          => "a:1 b:2 c:3 d:0"
  "$a [$($a)*]"                        => `7 duplicate_hole("a")`
  "$()*"                               => "1 endless_repetition"
  "x $($($a)* $(b)?)+"                 => "3 endless_repetition"
  "$($($($a)?),+)*"                    => "1 endless_repetition"
  "$($($a)+)*"                         => "a:2"
  "$([$($a)*])*"                       => "a:2"
  "$($($a),*);*"                       => "a:2"
  "$($($a)*)?"                         => "a:2"
}
