import ./lexer

// The parsed structure, or else where and why it's refused.
fn outline(text: Str) -> Text {
  trees = lexer.tokenize(text, "t") catch e { return "{e}" }
  outline_all(parse(trees) catch e { return "{e.at.column} {e.reason}" })
}

fn outline_all(elements: [Element]) -> Text { elements.map(outline_one).join(" ") }

fn outline_one(element: Element) -> Text {
  match element {
    :literal(token) => token.text
    :hole(hole) => "<{hole.name}>"
    :brackets(inner) => "{inner.bracket.name}({outline_all(inner.body)})"
    :repetition(inner) =>
      "{inner.mark.name}{inner.separator?.text else ""}({outline_all(inner.body)})"
  }
}

test outline {
  `table $name { $($key = $value),* }` => "table <name> curly(zero_or_more,(<key> = <value>))"
  "$($($x)+) and +"                    => "one_or_moreand(one_or_more(<x>))"
  "$(,)?"                              => "zero_or_one(,)"
  "$$ x $$$x"                          => "$ x $ <x>"
  `"$" x`                              => `"$" x`
  "$($x)$+*"                           => "zero_or_more+(<x>)"
  "$($x)+ $*"                          => "one_or_more(<x>) *"
  "$($x),* * 2"                        => "zero_or_more,(<x>) * 2"
  "$($x)* ?"                           => "zero_or_more(<x>) ?"
  "a $"                                => "3 stray_dollar"
  "$1"                                 => "1 stray_dollar"
  "$[a]*"                              => "1 stray_dollar"
  "a $(b)"                             => "3 missing_mark"
  "$(b),;*"                            => "1 missing_mark"
  "$(b)$c*"                            => "1 missing_mark"
  "$(b)[]*"                            => "1 missing_mark"
  "$($x)+*"                            => "6 ambiguous_marks"
  "$($x),?"                            => "6 separator_on_optional"
}

test "a mark may be joined to an `=`" {
  expect outline("$($x)*= $y") == "zero_or_more(<x>) = <y>"
  expect outline("[$($x),+=]") == "square(one_or_more,(<x>) =)"
  expect outline("$($x)$+*= 1") == "zero_or_more+(<x>) = 1"
  expect outline("$($x)+=*= $y") == "zero_or_more+=(<x>) = <y>"
}

test "a space between a mark and an `=` changes nothing, whatever the separator" {
  separator = each("", ",", "and", "1", "=", "=>", "-=", "*=", "+=", "$*", "$+", "$?", "$$")
  mark = each(Mark.all).symbol
  rest = each("", "$y", "[a]", ", b", "$* b")
  expect outline("$($x){separator}{mark}= {rest}") == outline("$($x){separator}{mark} = {rest}")
}

test "`*=` and `+=` stay whole where no mark is needed" {
  expect outline("$x += 1") == "<x> += 1"
  expect outline("$($x)+=*") == "zero_or_more+=(<x>)"
  expect outline("$($x)+ *= 2") == "one_or_more(<x>) *= 2"
}

test "a mark that's joined to half of a longer symbol is refused" {
  expect outline("$($x)*=> $y") == "6 joined_mark"
  expect outline("$($x),+== $y") == "7 joined_mark"
  expect outline("$($x)* => $y") == "zero_or_more(<x>) => <y>"
}

test "a `+=` before a star is a separator, however they're spaced" {
  expect outline("$($x)+= *$y") == outline("$($x)+=* $y")
  expect outline("$($x)+ = *$y") == "one_or_more(<x>) = * <y>"
}

test "nesting is accepted up to the limit" {
  (opener, closer) = each(("[", "]"), ("$(", ")+"))
  expect parse(lexer.tokenize(opener.repeat(200) + closer.repeat(200), "t")) succeeds
  deeper = lexer.tokenize(opener.repeat(201) + closer.repeat(201), "t")
  expect parse(deeper) fails Refusal { reason: :nested_too_deep, .. }
}
