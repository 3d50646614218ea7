// Runs inputs that are far larger and deeper than the tests', and fails if an answer is wrong.

import tokenpatterns { Mismatch, Rule, expand, render, tokenize }

data WrongAnswer { case: Text }

fn expect_output(case: Str, pattern: Str, template: Str, input: Str, wanted: Str) {
  start = Clock.monotonic()
  output = expand([Rule.parse(pattern, template)], tokenize(input)).output
  if render(output) != wanted { fail WrongAnswer { case } }
  Console.print("{case}: {Clock.monotonic() - start}")
}

fn expect_mismatch(case: Str, pattern: Str, input: Str, index: Int) {
  start = Clock.monotonic()
  _ = expand([Rule.parse(pattern, "")], tokenize(input)) catch Mismatch(mismatch) {
    if mismatch.index != index { fail WrongAnswer { case } }
    return Console.print("{case}: {Clock.monotonic() - start}")
  }

  fail WrongAnswer { case }
}

fn joined(count: Size, separator: Str, part: fn(Int) -> Text) -> Text {
  List.filled_by(count, n => part(n)).join(separator)
}

fn main() {
  pairs = joined(250_000, ", ", n => "k{n} = {n}")
  swapped = joined(250_000, "; ", n => "{n} k{n}")
  expect_output("a million tokens", "$($k = $($v)+),*", "$($($v)+ $k);*", pairs, swapped)
  expect_mismatch("a late slip", "$($k = $($v)+),*", "{pairs}, last: 1", 1_000_001)
  expect_mismatch("ambiguous runs", "$($($($x)+)+)+ end", "a ".repeat(1_000_000), 1_000_000)

  deep = "[".repeat(1_000_000) + "]".repeat(1_000_000)
  expect_output("deep input", "$x", "($x)", deep, "({deep})")
  expect_mismatch("a miss after deep input", "[$x] end", deep, 2_000_000)

  nested = "$(".repeat(200) + "$x" + ")+".repeat(200)
  expect_output("the deepest pattern", nested, nested, "a ".repeat(100), joined(100, " ", _ => "a"))

  lists = "$(".repeat(199) + "$($x),+" + joined(199, "", n => ")s{n}+")
  items = joined(500_000, ", ", n => "s{n}x")
  expect_output("the most separators", lists, lists, items, items)

  blocks = "$(".repeat(199) + "$($x)+" + joined(199, "", n => " e{n})s{n}+")
  words = joined(500_000, " ", n => "e{n}x")
  ended = "{words} {joined(199, " ", n => "e{n}")}"
  expect_output("the most closing tokens", blocks, nested, ended, words)

  holes = "$(" + joined(50_000, " ", n => "$h{n}") + ")*"
  numbers = joined(100_000, " ", n => "{n}")
  expect_output("many holes", holes, holes, numbers, numbers)
  expect_mismatch("many choices", joined(50_000, " ", n => "$(w{n})?"), "other", 0)

  closer = "w".repeat(1_000_000)
  options = joined(50_000, " ", n => "$(k $h{n})?")
  expect_output("one long closing token for many", "{options} {closer}", "done", closer, "done")
}
