// A hole never takes the closing token of a repetition that it's in.

import random { Rng }
import tokenpatterns { Expected, Rule, expand, render, tokenize }
import ./helpers/outcomes { captured_by, chain_of, expanded_by, failure_by }
import ./helpers/shapes { pick }

fn statements() -> List<Rule> {
  [
    Rule.parse("do $($($s)+ ;)* end", `{ $($($s)+ ;)* }`),
    Rule.parse("return $($($v)+),* ;", "ret($($($v)+),*);"),
    Rule.parse("log $($v)+ ;", ""),
  ]
}

fn expanded(program: Str) -> Text { expanded_by(statements(), program) }

test "a block ends at its own `end`" {
  expect expanded("do a; end do b; end") == `{ a; } { b; }`
  expect expanded("do end do b; end") == `{} { b; }`
  expect expanded("do a; end while x b; end") == `{ a; } while x b; end`
}

test "an empty list doesn't swallow the next statement" {
  expect expanded("return; f(x);") == "ret (); f (x);"
  expect expanded("do return; f(x); end") == `{ ret (); f (x); }`
}

test "a run that's left empty is refused at its closing token" {
  expect expanded("log; save(x); done();")
    == "input:1:4: expected a token or group other than `;`, but found `;`"
  error = failure_by(statements(), "log; save(x); done();")
  expect error.problem is :mismatch(mismatch) and mismatch.index == 1
  expect error.chain.is_empty()
}

test "a closing token in brackets or a string closes nothing" {
  expect expanded(`do f(end); "end"; end`) == `{ f (end); "end"; }`
}

test "a joiner doesn't hide a closing token" {
  joiners = each("\u{200c}", "\u{200d}", "\u{200c}\u{200d}", "\u{200d}\u{200c}")
  expect expanded("log a;{joiners}save(x); done();") == "save (x); done ();"
}

test "a closing token is found beyond a later repetition" {
  rules = [Rule.parse("return $($($v)+),* $(,)? ;", "ret($($($v)+),*);")]
  expect expanded_by(rules, "return; f(x);") == "ret (); f (x);"
  expect expanded_by(rules, "return a,; f(x);") == "ret (a); f (x);"
}

test "a mismatch names the closing token that stopped a hole" {
  error = failure_by(statements(), "do a end do b; end")
  :mismatch(mismatch) = error.problem else panic("no rule fits")
  wanted: List<Expected> = [:token(:symbol, ";"), :tree_other_than(:word, "end")]
  expect mismatch.index == 2 and mismatch.expected == wanted and error.chain.is_empty()
  expect "{error}"
    == "input:1:6: expected `;` or a token or group other than `end`, but found `end`"
}

test "a missing closing token isn't noticed if a later one stands in for it" {
  expect expanded("log a save(x); done();") == "done ();"
}

test "an inner block with the same closing token needs brackets" {
  expect expanded("do a; (do b; end); end") == `{ a; ({ b; }); }`
  error = failure_by(statements(), "do a; do b; end; end")
  expect error.problem is :mismatch(mismatch) and mismatch.index == 3
  expect chain_of(error) == ["0 at input:1:1"]
}

test "a token in a later repetition closes nothing, so only a bare run stops at it" {
  input = "a; else b; end"
  expect captured_by("$($($x)+ ;)* $(else $($y)*)? end", input) == "x=<<a> | <else | b>> y=<>"
  expect captured_by("$($x)* $(else $($y)*)? end", input) == "x=<a | ;> y=<<b | ;>>"
}

test "a mistyped statement isn't read as part of the one before it" {
  pairs = "$($key = $($value)+ ;)*"
  expect captured_by(pairs, "a = 1; b: 2; c = 3;") == "input:1:9: expected `=`, but found `:`"
  expect captured_by(pairs, "a = 1 + 2; b = 3;") == "key=<a | b> value=<<1 | + | 2> | <3>>"
}

test "input that only fitted by giving a hole a closing token goes to the next rule" {
  expect captured_by("$($x)+ . $y", "a.b.c")
    == "input:1:4: expected the end of the input, but found `.`"
  rules = [Rule.parse("$($x)+ . $y", ""), Rule.parse("$($x .)+ $y", "")]
  expansion = expand(rules, tokenize("a.b.c"))
  expect expansion.rule == 1
  expect "{expansion.captures["x"]} {expansion.captures["y"]}" == "<a | b> c"
}

test "a hole between a repetition and its closing token is passed over, and isn't bound" {
  expect captured_by("$($x)* $last ;", "a ; b ;")
    == "input:1:5: expected the end of the input or `;`, but found `b`"
  expect captured_by("$($x)* $last ;", "a ; ;") == "x=<a> last=;"
}

test "any token closes any repetition" {
  mark = each("*", "+", "?", ",*", ",+")
  (spelled, token) = each(("end", "end"), ("1", "1"), (`"s"`, `"s"`), ("=>", "=>"), ("$*", "*"))
  expect captured_by("$($x){mark} {spelled}", "a {token}") == "x=<a>"
  expect captured_by("$($x){mark} {spelled}", "{token} {token}").ends_with("but found `{token}`")
}

test captured_by {
  "$($x)* ; $($y)*", "a ; b ; c"   => "x=<a> y=<b | ; | c>"
  "$($f($($arg)*))* ;", "f(a; b);" => "f=<f> arg=<<a | ; | b>>"
  "$($x)* $(;)?", "a ; b"          => "x=<a | ; | b>"
  "$($x)* (;)", "a ; (;)"          => "x=<a | ;>"
  "$($x)* . ;", "a ; . ;"          => "x=<a | ;>"
  "$($x ;)* ;", "a ; b ; ;"        => "x=<a | b>"
  "$(; $($x)+)*", "; ;"            => "x=<<;>>"
  "$($x)+ () ;", "; () ;"          => "input:1:1: expected a token or group other than `;`, but found `;`"
  "$($x)+= $y", "= = 1"            => "input:1:1: expected a token or group other than `=`, but found `=`"
}

// Some code, and what its author means by it. No matcher has a part in making this.
data Code { written: Text, meant: Text }

fn random_statements(edit rng: Rng, depth: Int) -> Code {
  all = List.filled_by(rng.below(4), _ => random_statement(edit rng, depth))
  Code {
    written: all.map(one => one.written).join(" "),
    meant: all.map(one => one.meant).join(" "),
  }
}

fn random_statement(edit rng: Rng, depth: Int) -> Code {
  values: List<Text> = ["a", "a + 1", "f(end; b)", `"end"`, `";"`]
  value = pick(edit rng, values)
  match rng.below(6) {
    0 | 1 if depth < 2 => {
      body = random_statements(edit rng, depth + 1)
      (open, close) = if depth == 0 { ("", "") } else { ("(", ");") }
      Code { written: "{open}do {body.written} end{close}", meant: "{open}\{{body.meant}}{close}" }
    }
    2 => {
      list = List.filled_by(rng.below(3), _ => pick(edit rng, values)).join(", ")
      Code { written: "return {list};", meant: "ret({list});" }
    }
    3 => Code { written: "log {value};", meant: "" }
    4 if depth == 0 => Code { written: "while x {value}; end", meant: "while x {value}; end" }
    else => Code { written: "{value};", meant: "{value};" }
  }
}

test "a correct program comes out as its author meant" (seed: u32) {
  var rng = random.new(seed)
  for _ in 0..20 {
    program = random_statements(edit rng, 0)
    expect expanded(program.written) == render(tokenize(program.meant))
  }
}

test "a slip is refused on its own line, whatever code is around it" (seed: u32) {
  var rng = random.new(seed)
  slip = each("log;", "return a,;", "return , a;", "do a end", "do a; log; b; end")
  (before, after) = (random_statements(edit rng, 0), random_statements(edit rng, 0))
  expect expanded("{before.written}\n{slip}\n{after.written}").starts_with("input:2:")
}
