// Examples of expanding shorthand throughout a program.

import tokenpatterns {
  Limit, NoKeyword, Position, Rule, Token, Tree, UseError, expand, expand_program, render, tokenize,
}
import ./helpers/outcomes { chain_of, expanded_by, failure_by }
import /src/trees { flatten }

fn shorthand() -> List<Rule> {
  [
    Rule.parse("twice($x)", "($x + $x)"),
    Rule.parse(`unless $c { $($b)* }`, `if not $c { $($b)* }`),
    Rule.parse("all($x)", "$x"),
    Rule.parse("all($x, $($rest),+)", "$x && all($($rest),+)"),
    Rule.parse("let $n = $($v)+ ;", "set($n, $($v)+);"),
    Rule.parse("zip [$($l),*] [$($r),*]", "[$(($l, $r)),*]"),
    Rule.parse("skip $x", ""),
    Rule.parse("double", "twice"),
  ]
}

fn expanded(program: Str, limit: Limit = 1000) -> Text { expanded_by(shorthand(), program, limit) }

fn failure(program: Str, limit: Limit = 1000) -> UseError {
  failure_by(shorthand(), program, limit)
}

test "uses are expanded inside brackets and replacements, and captures keep their positions" {
  program = tokenize(`print(twice(1)); unless done { let a = 1 + twice(b); let c = all(p, q, r); }`)
  output = expand_program(shorthand(), program)
  expect render(output)
    == `print ((1 + 1)); if not done { set (a, 1 + (b + b)); set (c, p && q && r); }`

  pieces = flatten(output).filter(piece => piece.text() is "not" | "b" | "r")
  expect pieces.map(piece => "{piece.text()} {piece.at()}")
    == ["not input:1:18", "b input:1:50", "b input:1:50", "r input:1:72"]
}

test "a dropped capture is never read, and a string isn't a keyword" {
  expect expanded(`skip (twice) "twice" x`, each(0, 1000)) == `"twice" x`
}

test "single quotes and comments are read as code" {
  expect expanded("a = 'twice(b)'; // twice(c)") == "a = ' (b + b) '; / / (c + c)"
}

test "an empty program, or one with no rules, comes back unchanged" {
  expect expand_program(shorthand(), []).is_empty()
  expect expand_program([], tokenize("twice(1)")) == tokenize("twice(1)")
}

test "a token of another kind isn't a keyword, even with the same text" {
  at = Position { source: Frozen.of("input"), line: 1, column: 1, offset: 0 }
  program: List<Tree> = [:token(Token { kind: :string, text: "twice", at })]
  expect expand_program(shorthand(), program) == program
}

test "the first rule that fits wins, even if a later one would take more" {
  one = Rule.parse("neg $x", "(- $x)")
  two = Rule.parse("neg $x $y", "($x - $y)")
  expect expanded_by([one, two], "neg a b") == "(- a) b"
  expect expanded_by([two, one], "neg a b [neg c]") == "(a - b) [(- c)]"
}

test "a use ends where its pattern's preferred reading does" {
  expect expanded_by([Rule.parse("say $($w)+", "[$($w)+]")], "say a b") == "[a] b"
  expect expanded_by([Rule.parse("list $($x),*", "[$($x)*]")], "list a, b, , c") == "[a b],, c"
}

test "a list that ends a pattern hides slips, unless it has a closing token" {
  template = "$(set($k, $v));*"
  unclosed = [Rule.parse("vars $($k = $v),*", template)]
  expect expanded_by(unclosed, "vars a = 1, b: 2") == "set (a, 1), b : 2"
  expect expanded_by(unclosed, "vars a: 1") == "a : 1"
  closed = [Rule.parse("vars $($k = $v),* ;", template)]
  expect expanded_by(closed, "vars a = 1, b: 2;") == "input:1:14: expected `=`, but found `:`"
}

test "a hole can take a keyword without the rest of its use, unless that's in brackets" {
  rules = [Rule.parse("twice($x)", "($x + $x)"), Rule.parse("call $f", "$f(0)")]
  expect expanded_by(rules, "call twice(1)") == "(0 + 0) (1)"
  expect expanded_by(rules, "call (twice(1))") == "((1 + 1)) (0)"
}

test "a name that a template writes can clash with one of the program's" {
  rules = [Rule.parse("swap($a, $b)", "tmp = $a; $a = $b; $b = tmp")]
  expect expanded_by(rules, "swap(tmp, b)") == "tmp = tmp; tmp = b; b = tmp"
}

test "an escaped symbol can be a keyword" {
  rules = [Rule.parse("$$ $x", "env($x)")]
  expect expanded_by(rules, `f($home, "$home")`) == `f (env (home), "$home")`
  expect expanded_by(rules, "f($)") == "input:1:4: expected any token or group, but found `)`"
}

test "a keyword that no rule fits is a mismatch, whose index counts from the keyword" {
  error = failure("print(twice) all()")
  expect "{error}" == "input:1:12: expected `(`, but found `)`"
  expect error.problem is :mismatch(mismatch) and mismatch.index == 1
  expect error.chain.is_empty()
  expect expanded("all(a b)") == "input:1:7: expected `)` or `,`, but found `b`"
}

test "a mismatch has the furthest point, even if an earlier keyword's rule failed there too" {
  rules = [Rule.parse("k $($x)+ ;", ""), Rule.parse("k a", "")]
  expect expanded_by(rules, "(k a k b c d)")
    == "input:1:13: expected `;` or any token or group, but found `)`"
}

test "a rule that read past its use's end still fits at the next keyword" {
  rules = [Rule.parse("k $(!)? $($x $y $z .)?", "[$($x)?]")]
  expect expanded_by(rules, "k k k ! k a b c .") == "[] [] [] [a]"
}

test "a mismatch has the chain of uses that it arose in" {
  error = failure(`unless x { let y = twice(1, 2); }`)
  expect "{error}"
    == "input:1:27: expected `)`, but found `,` "
      + "(in the use at input:1:12, inside the one at input:1:1)"
  expect error.problem is :mismatch(mismatch) and mismatch.index == 3
  expect chain_of(error) == ["1 at input:1:1", "4 at input:1:12"]
}

test "a use that has finished isn't in the chain" {
  expect chain_of(failure(`twice(1) unless x { all(p, q) twice }`)) == ["1 at input:1:10"]
}

test "a template that can't be filled fails as that, in its definition, whatever the limit" {
  expect expanded("f(zip [1, 2] [x])", each(0, 1000))
    == "template:1:2: `$l` has 2 items and `$r` has 1 item, but they're repeated together "
      + "(in the use at input:1:3)"
}

test "a failure inside a use comes before a mismatch after it" {
  expect failure("twice((zip [1] [])) twice").problem is :cannot_fill(_)
}

test "a use in a replacement can't take tokens from after it, and fails at the outer use" {
  expect expanded("double (1)")
    == "input:1:1: expected `(` after this, but the input ends (in the use at input:1:1)"
}

test "the limit is summed over the call, and may be reached exactly" {
  expect expanded("twice(1) twice(2)", each(10, Int.max_value())) == "(1 + 1) (2 + 2)"
  expect expanded("twice(1) twice(2)", 9)
    == "input:1:10: expansion writes more than 9 tokens and brackets (in the use at input:1:10)"
}

test "output that's later replaced counts toward the limit" {
  expect expanded("all(p, q, r)", 15) == "p && q && r"
  error = failure("all(p, q, r)", 14)
  expect error.problem is :over_limit(over) and "{over.at}" == "input:1:1" and over.limit == 14
  expect chain_of(error) == ["3 at input:1:1", "3 at input:1:1", "2 at input:1:1"]
}

// test/large_programs.stet runs these with the default limit.
test "rules that never finish stop at the limit" {
  expect expanded_by([Rule.parse("again", "[again]")], "go again")
    == "input:1:4: expansion writes more than 1000 tokens and brackets "
      + "(in the use at input:1:4, inside the one at input:1:4)"
  expect expanded_by([Rule.parse("grow $x", "grow ($x $x)")], "grow a")
    == "input:1:1: expansion writes more than 1000 tokens and brackets "
      + "(in the use at input:1:1, inside the one at input:1:1)"
}

test "a rule with no keyword fails any program, but can still be used on a whole input" {
  (pattern, input) =
    each(("$a or $b", "p or q"), ("[$a]", "[p]"), ("$(pub)? fn $a", "fn f"), ("", ""))
  rules = [Rule.parse("twice($x)", ""), Rule.parse(pattern, "")]
  expect expanded_by(rules, each("", "twice(1)", "twice")) == "rule 1 doesn't begin with a keyword"
  expect expand_program(rules, []) fails NoKeyword { rule: 1 }
  expect expand(rules, tokenize(input)).rule == 1
}
