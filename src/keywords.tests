fn rules_for(patterns: [Str]) -> List<Rule> { patterns.map(pattern => Rule.parse(pattern, "")) }

test "rules are listed under their keywords, in order" {
  expect keywords_of(rules_for(["neg $x", "$$ $x", "neg", "1 [a]"]))
    == Keywords.of_pairs([((:word, "neg"), [0, 2]), ((:symbol, "$"), [1]), ((:number, "1"), [3])])
}

test "the first rule with no keyword is reported" {
  pattern = each("$a or $b", "[$a]", "(a)", "$(pub)? fn $a", "$(a)+", "")
  expect keywords_of(rules_for(["twice($x)", pattern, "$x"])) fails NoKeyword { rule: 1 }
}
