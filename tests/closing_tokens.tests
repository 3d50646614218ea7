// A hole never takes the closing token of a repetition that it's in.

import random { Rng }
import tokenpatterns { Rule, render, tokenize }
import ./program_examples { outcome_by }
import ./shapes { pick }

fn statements() -> List<Rule> {
  [
    Rule.parse("do $($($s)+ ;)* end", `{ $($($s)+ ;)* }`),
    Rule.parse("return $($($v)+),* ;", "ret($($($v)+),*);"),
    Rule.parse("log $($v)+ ;", ""),
  ]
}

fn expanded(program: Str) -> Text { outcome_by(statements(), program) }

test "a block ends at its own `end`" {
  expect expanded("do a; end do b; end") == `{ a; } { b; }`
  expect expanded("do end do b; end") == `{} { b; }`
  expect expanded("do a; end while x b; end") == `{ a; } while x b; end`
}

test "an empty list doesn't swallow the next statement" {
  expect expanded("return; f(x);") == "ret (); f (x);"
  expect expanded("do return; f(x); end") == `{ ret (); f (x); }`
}

test "a run that's left empty is refused at its closing token" {
  expect expanded("log; save(x); done();")
    == "input:1:4: expected a token or group other than `;`, but found `;`"
}

// Some code, and what its author means by it. No matcher has a part in making this.
data Code { written: Text, meant: Text }

fn random_statements(edit rng: Rng, depth: Int) -> Code {
  all = List.filled_by(rng.below(4), _ => random_statement(edit rng, depth))
  Code {
    written: all.map(one => one.written).join(" "),
    meant: all.map(one => one.meant).join(" "),
  }
}

fn random_statement(edit rng: Rng, depth: Int) -> Code {
  values: List<Text> = ["a", "a + 1", "f(end; b)", `"end"`, `";"`]
  value = pick(edit rng, values)
  match rng.below(6) {
    0 | 1 if depth < 2 => {
      body = random_statements(edit rng, depth + 1)
      (open, close) = if depth == 0 { ("", "") } else { ("(", ");") }
      Code { written: "{open}do {body.written} end{close}", meant: "{open}\{{body.meant}}{close}" }
    }
    2 => {
      list = List.filled_by(rng.below(3), _ => pick(edit rng, values)).join(", ")
      Code { written: "return {list};", meant: "ret({list});" }
    }
    3 => Code { written: "log {value};", meant: "" }
    4 if depth == 0 => Code { written: "while x {value}; end", meant: "while x {value}; end" }
    else => Code { written: "{value};", meant: "{value};" }
  }
}

test "a correct program comes out as its author meant" (seed: u32) {
  var rng = random.new(seed)
  for _ in 0..20 {
    program = random_statements(edit rng, 0)
    expect expanded(program.written) == render(tokenize(program.meant))
  }
}

test "a slip is refused on its own line, whatever code is around it" (seed: u32) {
  var rng = random.new(seed)
  slip = each("log;", "return a,;", "return , a;", "do a end", "do a; log; b; end")
  (before, after) = (random_statements(edit rng, 0), random_statements(edit rng, 0))
  expect expanded("{before.written}\n{slip}\n{after.written}").starts_with("input:2:")
}
