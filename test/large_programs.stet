// Expands programs that are far larger and deeper than the tests', and fails if an answer is wrong
// or slow.

import tokenpatterns { Limit, Rule, expand_program, render, tokenize }

data WrongAnswer { case: Text }
data TooSlow { case: Text }

// Each case takes about a second, and would take minutes if its time were quadratic.
const time_limit = 30s

// `wanted` is the finished program, or else the failure.
fn expect_outcome(case: Str, rules: [Rule], text: Str, wanted: Str, limit: Limit? = none) {
  program = tokenize(text)
  start = Clock.monotonic()
  outcome = render(match limit {
    some(given) => expand_program(rules, program, given)
    none => expand_program(rules, program)
  }) catch e {
    "{e}"
  }

  took = Clock.monotonic() - start
  Console.print("{case}: {took}")
  if outcome != wanted { fail WrongAnswer { case } }
  if took > time_limit { fail TooSlow { case } }
}

fn over_limit(at: Str, outermost: Str? = none) -> Text {
  inside = if outermost is some(outer) { ", inside the one at {outer}" } else { "" }
  "{at}: expansion writes more than 1000000 tokens and brackets (in the use at {at}{inside})"
}

fn run_endless_rules() {
  again = [Rule.parse("again", "[again]")]
  expect_outcome("endless brackets", again, "go again", over_limit("input:1:4", "input:1:4"))

  endless = over_limit("input:1:1", "input:1:1")
  expect_outcome("the longest chain", [Rule.parse("again", "again")], "again", endless)
  expect_outcome("doubling", [Rule.parse("grow $x", "grow ($x $x)")], "grow a", endless)

  product = [Rule.parse("each [$($x)*] $big", "$($x $big)*")]
  many = "a ".repeat(100_000)
  expect_outcome("one huge template", product, "each [{many}] ({many})", over_limit("input:1:1"))
}

fn run_large_programs() {
  twice = [Rule.parse("twice($x)", "($x + $x)")]
  uses = "a b c d e f g twice(1); ".repeat(100_000)
  expect_outcome("many uses", twice, uses, "a b c d e f g (1 + 1); ".repeat(100_000).trim())

  lets = [Rule.parse("let $n = $($v)+ ;", "set($n, $($v)+);")]
  sets = "set (a, b + c + d e); ".repeat(100_000)
  expect_outcome("many runs", lets, "let a = b + c + d e; ".repeat(100_000), sets.trim(), 1_200_000)

  blocks = [Rule.parse("do $($($s)+ ;)* end", `{ $($($s)+ ;)* }`)]
  braced = `{ a b c; d e f; } `.repeat(100_000)
  expect_outcome("many blocks", blocks, "do a b c; d e f; end ".repeat(100_000), braced.trim())

  // At each use, the first rule looks for a `;` as far as the end of the program.
  unended = [lets[0], Rule.parse("let $n = $v", "$n $v")]
  short = "let a = b c d e f g h ".repeat(100_000)
  expect_outcome("long misses", unended, short, "a b c d e f g h ".repeat(100_000).trim())

  rules = List.filled_by(10_000, n => Rule.parse("k{n} $($x),* ;", "$($x)*"))
  each_once = List.filled_by(10_000, n => "k{n} a, b, c, d, e; ").join("")
  expect_outcome("many rules", rules, each_once.repeat(10), "a b c d e ".repeat(100_000).trim())

  (opening, closing) = ("[".repeat(1_000_000), "]".repeat(1_000_000))
  expect_outcome("a deep use", twice, "{opening}twice(1){closing}", "{opening}(1 + 1){closing}")
  deep = opening + closing
  expect_outcome("a deep capture", twice, "twice({deep})", "({deep} + {deep})", 4_000_003)
}

fn run_nested_uses() {
  id = [Rule.parse("id($($x)*)", "$($x)*")]
  deepest = "id(".repeat(816) + "a" + ")".repeat(816)
  expect_outcome("uses 816 deep", id, deepest, "a")
  expect_outcome("uses 817 deep", id, "id({deepest})", over_limit("input:1:2380", "input:1:1"))
}

fn main() {
  run_endless_rules()
  run_large_programs()
  run_nested_uses()
}
