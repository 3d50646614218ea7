import ./lexer { tokenize }
import ./trees { flatten }

// The pieces that the pattern takes from `start`, or the index at which it fails.
fn taken(pattern_text: Str, input_text: Str, start: Size) -> Text {
  pattern = Pattern(tokenize(pattern_text, "pattern")) catch e { return "{e}" }
  input = tokenize(input_text, "input") catch e { return "{e}" }
  pieces = flatten(input)
  if start > pieces.size { return "no such piece" }
  var visits = Visits()
  match attempt_from(pattern, pieces, start, edit visits) {
    :matched(prefix) => pieces[start..prefix.end].map(piece => piece.text()).join(" ")
    :missed(furthest) => "missed at {furthest.piece}"
  }
}

test taken {
  "f $x", "f (a) b", 0            => "f ( a )"
  "f $x", "a [f b c] d", 2        => "f b"
  "f $($x),*", "f a, b, , c", 0   => "f a , b"
  "f $($x)+", "f a b", 0          => "f a"
  "f $($x)+ ;", "f a b ; c ;", 0  => "f a b ;"
  "f $($x $y)*", "[f a b c] d", 1 => "f a b"
  "f $x", "[f] a", 1              => "missed at 2"
  "f $($x)+ ;", "[f a] ;", 1      => "missed at 3"
  "f $x", "a f", 1                => "missed at 2"
}
