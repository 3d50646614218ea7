// A hole never takes the separator of a list that it's in.

import tokenpatterns { Kind, Mismatch, Pattern, Rule, Token, capture, expand, tokenize }
import ./helpers/outcomes { captured_by }

const table_pattern: Str = `table $name { $($key = $($value)+),* }`

test "a mistyped pair isn't read as part of the value before it" {
  expect captured_by(table_pattern, `table t { a = 1, b: 2, c = 3 }`)
    == "input:1:19: expected `=`, but found `:`"
}

test "a value with a bare separator needs brackets" {
  expect captured_by(table_pattern, `table t { a = Map<A, B> }`)
    == "input:1:23: expected `=`, but found `>`"
  expect captured_by(table_pattern, `table t { a = -1, b = f(x, y), c = "," }`)
    == `name=t key=<a | b | c> value=<<- | 1> | <f | (x, y)> | <",">>`
}

test "a missing separator isn't noticed" {
  expect captured_by(table_pattern, `table t { a = 1 b = 2 }`)
    == "name=t key=<a> value=<<1 | b | = | 2>>"
}

test "a trailing separator has to be in the pattern" {
  input = `table t { a = 1, b = 2, }`
  expect captured_by(table_pattern, input)
    == "input:1:25: expected any token or group, but found `}`"
  expect captured_by(`table $name { $($key = $($value)+),* $(,)? }`, input)
    == "name=t key=<a | b> value=<<1> | <2>>"
}

test "a mismatch names the separator that stopped a hole" {
  input = `table t { a = , b = 2 }`
  expect captured_by(table_pattern, input)
    == "input:1:15: expected a token or group other than `,`, but found `,`"
  expect capture(Pattern(tokenize(table_pattern)), tokenize(input)) fails Mismatch {
    index: 5,
    expected: [:tree_other_than(:symbol, ",")],
    ..,
  }

  expect captured_by("$($($x),+);+", "a, ;; b")
    == "input:1:4: expected a token or group other than `;`, but found `;`"
  expect captured_by("$($($w)+)and+", "p and and")
    == "input:1:7: expected a token or group other than `and`, but found `and`"
  expect captured_by("$($x),*", ", a")
    == "input:1:1: expected a token or group other than `,` or the end of the input, but found `,`"
}

test captured_by {
  "$($($x),+);+", "a, b; c"            => "x=<<a | b> | <c>>"
  "$($f($($arg)*)),*", "f(a, b), g(c)" => "f=<f | g> arg=<<a | , | b> | <c>>"
  "$($x, $y),*", "a, b, c, d"          => "x=<a | c> y=<b | d>"
  "$($x),* $($rest)*", "a, ,"          => "x=<a> rest=<, | ,>"
  "$first $($x),*", ", a"              => "first=, x=<a>"
  "$($($x);* $y),*", "a ;"             => "x=<<a>> y=<;>"
  "$([$x] $($y)*),*", "[,] a, [b]"     => "x=<, | b> y=<<a> | <>>"
  "$($($x $y)*),*", "a b, c d, e f"    => "x=<<a> | <c> | <e>> y=<<b> | <d> | <f>>"
}

test "input that only fitted by giving a hole a separator goes to the next rule" {
  expansion = expand([Rule.parse("$($x),*", ""), Rule.parse("$($any)*", "")], tokenize("a, ,"))
  expect expansion.rule == 1 and "{expansion.captures["any"]}" == "<a | , | ,>"
}

// A caller's own lexer may give one text to tokens of several kinds.
test "a token is only a separator if its kind is the same too" {
  trees = tokenize("$($($x)a+)a+")
  (outer, inner, found) = (each(Kind.all), each(Kind.all), each(Kind.all))
  token = Token { kind: found, text: "a", at: trees[0].at() }
  :group(group) = trees[1] else panic("the pattern starts with `$(`")
  var body = group
  body.items[2] = :token(Token { ..token, kind: inner })
  pattern = Pattern([trees[0], :group(body), :token(Token { ..token, kind: outer }), trees[3]])
  if found == inner or found == outer {
    expect capture(pattern, [:token(token)]) fails Mismatch { index: 0, .. }
  } else {
    expect "{capture(pattern, [:token(token)])["x"]}" == "<<a>>"
  }
}

test "a hole is bound by every list around it, however deep they nest" {
  endings = List.filled_by(200, level => ")s{level}+")
  pattern = "$(".repeat(200) + "$x" + endings.join("")
  separator = "s{each(0..200)}"
  expect captured_by(pattern, separator)
    == "input:1:1: expected a token or group other than `{separator}`, but found `{separator}`"
}

test "a table with one slip is refused, wherever the slip is" {
  value = each("1", "x + 1", "f(x, y)")
  table_with = each(
    `table t { SLIP }`,
    `table t { SLIP, b = 2 }`,
    `table t { a = 1, SLIP }`,
    `table t { a = 1, SLIP, c = 3 }`,
  )
  slip = each(
    "k: {value}",
    "k {value}",
    "= {value}",
    "k =",
    ", k = {value}",
    "k, = {value}",
    "k =, {value}",
    "k = {value},",
    "k = {value}, 4",
  )
  pattern = Pattern(tokenize(table_pattern))
  _ = capture(pattern, tokenize(table_with.replace("SLIP", "k = {value}")))
  expect capture(pattern, tokenize(table_with.replace("SLIP", slip))) fails Mismatch { .. }
}
