import ./lexer { tokenize }
import ./matcher { attempt }
import ./trees { flatten, render }

// The filled template and what's left of the limit, or else why there's none.
fn filled_within(limit: Size, template: Str) -> Text {
  rule = Rule.parse("$x [$($a)*] [$($b)*]", template) catch e { return "{e}" }
  input = tokenize("(p [q]) [1 2 3] []", "input") catch e { return "{e}" }
  :matched(captures) = attempt(rule.pattern, flatten(input)) else return "no match"
  var budget = Budget { left: limit }
  filled = fill_within(rule, captures, input[0].at(), edit budget) catch _ {
    return "can't be filled"
  }

  (some(output), some(left)) = (filled, budget.left) else return "too large"
  "{render(output)} leaves {left}"
}

test filled_within {
  0, ""               => " leaves 0"
  9, "f()"            => "f () leaves 6"
  6, "$x"             => "(p [q]) leaves 0"
  5, "$x"             => "too large"
  5, "$($a),*"        => "1, 2, 3 leaves 0"
  4, "$($a),*"        => "too large"
  0, "$($b $x),*"     => " leaves 0"
  0, "$x $x $($b)+"   => "can't be filled"
  0, "$x [$($a $b)*]" => "can't be filled"
}
