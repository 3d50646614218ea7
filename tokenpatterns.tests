// What one rule makes of the input, or else the failure.
fn rewrite(pattern: Str, template: Str, input: Str) -> Text {
  render(expand([Rule.parse(pattern, template)], tokenize(input)).output) catch e { "{e}" }
}

test "the spec's example is expanded" {
  rule = Rule.parse(`table $name { $($key = $value),* }`, "$(set($name, $key, $value));*")
  expansion = expand([rule], tokenize(`table t { a = 1, b = [2, 3] }`))
  expect render(expansion.output) == "set (t, a, 1); set (t, b, [2, 3])"
  expect "{try expansion.captures.get("value")}" == "<1 | [2, 3]>"
}

test rewrite {
  "$($x),*", "$($x)$+*", "a, b, c"                         => "a + b + c"
  "$($x),*", "[$($x);*]", ""                               => "[]"
  "$x $(= $y)?", "$x $(is $y)?", "a"                       => "a"
  "$($k: [$($v)*])*", "$($($k.$v),*);*", "a: [1 2] b: [3]" => "a . 1, a . 2; b . 3"
  "[$($a)*] [$($b)*]", "$(($a $b))*", "[1 2] [x y]"        => "(1 x) (2 y)"
  "[$($a)*] [$($b)*]", "$($b)* $($a)*", "[1 2] [x]"        => "x 1 2"
  "$($x)*= $y", "$($x),+= $y", "a b = 1"                   => "a, b = 1"
  "$a $b", "$b $a $$", "$ b"                               => "b $ $"
}

test "lists that are repeated together are never cut to fit" {
  zip = Rule.parse("[$($a)*] [$($b)*]", "x $(($a $b))*")
  input = each("[1 2] [x]", "[1] [x y]", "[] [x]", "[1] []")
  expect expand([zip], tokenize(input)) fails FillError { problem: :unequal_lengths(_, _), .. }
}

test "lengths are compared in each round, and through inner repetitions" {
  pattern = "$([$($a)*] [$($b)*]);*"
  expect rewrite(pattern, "$($($a $b)*)*", "[1] [x]; [2 3] [y z]") == "1 x 2 y 3 z"
  expect rewrite(pattern, "$($($a $b)*)*", "[1] [x]; [2 3] [y]")
    == "template:1:3: `$a` has 2 items and `$b` has 1 item, but they're repeated together"
  expect rewrite("$([$($a)*])* ; $($b)*", "$($($a)* $b)*", "[1 2] ; x y")
    == "template:1:1: `$a` has 1 item and `$b` has 2 items, but they're repeated together"
}

test "a table's headings are stepped through by row, so a square table is paired wrongly" {
  (pattern, template) = ("[$($col),*] $([$($cell),*])*", `$({$($col: $cell),*})*`)
  square = "[name, age] [ann, 30] [bob, 40]"
  expect rewrite(pattern, template, square) == `{ name : ann, name : 30 } { age : bob, age : 40 }`
  expect rewrite(pattern, template, "{square} [cy, 50]")
    == "template:1:1: `$col` has 2 items and `$cell` has 3 items, but they're repeated together"
}

test "a template's `+` and `?` are held to their counts" {
  expect rewrite("$($x)*", "$($x)+", "")
    == "template:1:1: `$x` has 0 items, but a `+` repetition needs at least one"
  expect rewrite("$($x)*", "$($x)?", "a b")
    == "template:1:1: `$x` has 2 items, but a `?` repetition takes at most one"
  expect rewrite("$($x)*", "$($x)+ $($x)?", "a") == "a a"
}

test "the first matching pattern wins" {
  choices = [Rule.parse("a", "first"), Rule.parse("$x", "second"), Rule.parse("b", "third")]
  expect render(expand(choices, tokenize("a")).output) == "first"
  expansion = expand(choices, tokenize("b"))
  expect expansion.rule == 1 and render(expansion.output) == "second"
}

test "it wins even if its template can't be filled" {
  choices = [Rule.parse("$($a)* ; $($b)*", "$($a $b)*"), Rule.parse("$($any)*", "fallback")]
  expect expand(choices, tokenize("1 2 ; x")) fails FillError { .. }
}

test "the mismatch is the furthest of all the rules" {
  choices = ["a", "a b c", "x", "a b d", "a b c e"].map(pattern => Rule.parse(pattern, ""))
  complaint = render(expand(choices, tokenize("a b z")).output) catch e { "{e}" }
  expect complaint == "input:1:5: expected `c` or `d`, but found `z`"
  expect expand([], tokenize("a")) fails Mismatch { index: 0, .. }
}

test "tied rules list what they expected in their order, and each thing once" {
  choices = ["f [$x]", "f $(!)? ()", "g", "f []", "f"].map(pattern => Rule.parse(pattern, ""))
  complaint = render(expand(choices, tokenize("f 1")).output) catch e { "{e}" }
  expect complaint == "input:1:3: expected `[` or `!` or `(` or the end of the input, but found `1`"
}

test "captured tokens keep their positions, and the template's tokens keep theirs" {
  rule = Rule.parse("$($x)*", "[$($x),*]")
  output = expand([rule], tokenize("a\n (b)", "user.txt")).output
  places = trees.flatten(output).map(piece => "{piece.text()} {piece.at()}")
  expect places == [
    "[ template:1:1", "a user.txt:1:1", ", template:1:7", "( user.txt:2:2", "b user.txt:2:3",
    ") user.txt:2:4", "] template:1:9",
  ]
}

test "a non-joiner inside an operator splits it, and takes a column" {
  output = expand([Rule.parse("$($x)*", "$($x)*")], tokenize("a=\u{200c}>b")).output
  pieces = trees.flatten(output)
  expect pieces.map(piece => "{piece.text()}") == ["a", "=", ">", "b"]
  expect pieces.map(piece => piece.at().column) == [1, 2, 4, 5]
  expect pieces.map(piece => piece.at().offset) == [0, 1, 5, 6]
}
