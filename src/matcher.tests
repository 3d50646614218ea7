import ./lexer { tokenize }
import ./trees { Position, Token, flatten }

fn outcome(pattern_text: Str, input_text: Str) -> Text {
  pattern = Pattern(tokenize(pattern_text, "pattern")) catch e { return "{e}" }
  input = tokenize(input_text, "input") catch e { return "{e}" }
  :matched(captures) = attempt(pattern, flatten(input)) else return "no match"
  captures.map((name, captured) => "{name}={captured}").join(" ")
}

test "the spec's example is captured" {
  pattern = `table $name { $($key = $value),* }`
  expect outcome(pattern, `table t { a = 1, b = (2 + 3) }`)
    == "name=t key=<a | b> value=<1 | (2 + 3)>"
  expect outcome(pattern, `table t {}`) == "name=t key=<> value=<>"
}

test outcome {
  "", ""                                 => ""
  "$($k: [$($v)*]);*", "a: [1 2]; b: []" => "k=<a | b> v=<<1 | 2> | <>>"
  "$($x),* $(,)?", "a, b,"               => "x=<a | b>"
  "$($x)* $last", "a b c"                => "x=<a | b> last=c"
  "$($x)? $($y)*", "a b"                 => "x=<a> y=<b>"
  "$($x),* $($y)*", "a, b c"             => "x=<a | b> y=<c>"
  "$($x)* ; $($y)*", "a ; b ; c"         => "x=<a> y=<b | ; | c>"
  "$($k = $($v)+),*", "a = 1 + 2, b = 3" => "k=<a | b> v=<<1 | + | 2> | <3>>"
  "$($($x),*);*", ""                     => "x=<>"
  "$($($x),*);+", ""                     => "x=<<>>"
  "$($($x)*),*", "a,,b"                  => "x=<<a> | <> | <b>>"
  "$($x),*", "a,"                        => "no match"
  "$($x)+", ""                           => "no match"
  "$($x)?", "a b"                        => "no match"
  "[$x]", "(a)"                          => "no match"
  "[$x $y]", "[a] b"                     => "no match"
}

test "a token matches by its kind as well as its text" {
  at = Position { source: Frozen.of("input"), line: 1, column: 1, offset: 0 }
  input: List<Tree> = [:token(Token { kind: :string, text: "if", at })]
  expect attempt(Pattern(tokenize("if", "pattern")), flatten(input)) is :missed(_)
}

test "tokens that look alike only match if their code points are equal" {
  expect outcome("\u{e9}", "\u{e9}") == ""
  expect outcome("\u{e9}", "e\u{301}") == "no match"
}

test "nested runs that can't match don't take exponential time" {
  expect outcome("$($($($x)+)+)+ end", "a ".repeat(2000)) == "no match"
  expect outcome("$(a)? ".repeat(100) + "a ".repeat(100), "a ".repeat(100)) == ""
}

// The pieces that the pattern takes from `start`, or the index at which it fails.
fn taken(pattern_text: Str, input_text: Str, start: Size) -> Text {
  pattern = Pattern(tokenize(pattern_text, "pattern")) catch e { return "{e}" }
  input = tokenize(input_text, "input") catch e { return "{e}" }
  pieces = flatten(input)
  if start > pieces.size { return "no such piece" }
  var visits = Visits()
  match attempt_from(pattern, pieces, start, edit visits) {
    :matched(prefix) => pieces[start..prefix.end].map(piece => piece.text()).join(" ")
    :missed(furthest) => "missed at {furthest.piece}"
  }
}

test taken {
  "f $x", "f (a) b", 0            => "f ( a )"
  "f $x", "a [f b c] d", 2        => "f b"
  "f $($x),*", "f a, b, , c", 0   => "f a , b"
  "f $($x)+", "f a b", 0          => "f a"
  "f $($x)+ ;", "f a b ; c ;", 0  => "f a b ;"
  "f $($x $y)*", "[f a b c] d", 1 => "f a b"
  "f $x", "[f] a", 1              => "missed at 2"
  "f $($x)+ ;", "[f a] ;", 1      => "missed at 3"
  "f $x", "a f", 1                => "missed at 2"
}
