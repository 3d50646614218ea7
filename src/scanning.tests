import ./keywords { keywords_of }
import ./lexer { tokenize }

// Each use is shown as its rule's index and its column.
fn scanned(text: Str) -> Text {
  segments = {
    rules = ["neg $x $y", "neg $x", "pair($a, $b)"].map(pattern => Rule.parse(pattern, ""))
    scan(rules, keywords_of(rules), tokenize(text, "t"))
  } catch e {
    return "{e}"
  }

  segments
    .map(segment => match segment {
      :plain(:token(token)) => token.text
      :plain(:open(bracket, _)) => "{bracket.opener}"
      :plain(:close(bracket, _)) => "{bracket.closer}"
      :use(use, _, _) => "{use.rule}@{use.at.column}"
      :mismatch(mismatch) => "<{mismatch.index} {mismatch}>"
    })
    .join(" ")
}

test scanned {
  ""                  => ""
  "a neg b c d"       => "a 0@3 d"
  "[(neg a)] b"       => "[ ( 1@3 ) ] b"
  "neg (neg a) neg b" => "0@1 b"
  "pair(a, b) neg a"  => "2@1 1@12"
  `"neg" negate`      => `"neg" negate`
  "x pair(a b) neg a" => "x <3 t:1:10: expected `,`, but found `b`>"
  "x (neg) a"         => "x ( <1 t:1:7: expected any token or group, but found `)`>"
  "x pair"            => "x <1 t:1:3: expected `(` after this, but the input ends>"
}
