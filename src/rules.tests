fn verdict(pattern: Str, template: Str) -> Text {
  _ = Rule.parse(pattern, template) catch e { return "{e}" }
  "accepted"
}

test "a capture that's used too shallowly is refused" {
  expect verdict("$($x),*", "f($x)")
    == "template:1:3: `$x` is captured inside 1 repetition, but used inside only 0"
  expect verdict("$($k [$($v)*])*", "$($k = [$v])*")
    == "template:1:9: `$v` is captured inside 2 repetitions, but used inside only 1"
  expect Rule.parse("$($x)?", "$($x)* $x") fails Refusal { reason: :too_shallow(_), .. }
}

test "a capture may be used deeper, more than once or not at all" {
  template = each("$($($name $k $v)*)*", "$($k $k)* $($k),+", "$($($v)*)*", "")
  expect verdict("$name $($k [$($v)*])*", template) == "accepted"
}

test "a repetition needs a capture that says how many rounds it has" {
  template = each("$(a)*", "$($name)*", "$($($x)*)*", "$()?")
  expect Rule.parse("$name $($x)*", template) fails Refusal { reason: :nothing_repeats, .. }
}

test "a refusal says where the mistake is" {
  expect verdict("$x", "$($y)*") == "template:1:3: the pattern has no hole named `$y`"
  expect verdict("$x $x", "") == "pattern:1:4: the pattern already has a hole named `$x`"
  expect verdict("$($x)+=> $y", "")
    == "pattern:1:6: this mark runs into the symbol after it; put a space before the `=`"
  expect verdict("$x", "a (") == "template:1:3: this `(` is never closed"
}

test "a refusal says what to do about it" {
  (pattern, template, advice) = each(
    ("$", "", "write `$$`"),
    ("$(a)", "", "needs `*`, `+` or `?`"),
    ("$(a)+*", "", "put `$` before"),
    ("$(a),?", "", "can't have a separator"),
    ("$()*", "", "could repeat forever"),
    ("", "$(a)*", "no capture in this repetition repeats"),
  )
  expect verdict(pattern, template).contains(advice)
}

test "a template's nesting is limited too" {
  expect verdict("", "[".repeat(100_000) + "]".repeat(100_000))
    == "template:1:201: brackets and repetitions are nested more than 200 deep"
}
