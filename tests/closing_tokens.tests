// A hole never takes the closing token of a repetition that it's in.

import tokenpatterns { Rule }
import ./program_examples { outcome_by }

fn statements() -> List<Rule> {
  [
    Rule.parse("do $($($s)+ ;)* end", `{ $($($s)+ ;)* }`),
    Rule.parse("return $($($v)+),* ;", "ret($($($v)+),*);"),
    Rule.parse("log $($v)+ ;", ""),
  ]
}

fn expanded(program: Str) -> Text { outcome_by(statements(), program) }

test "a block ends at its own `end`" {
  expect expanded("do a; end do b; end") == `{ a; } { b; }`
  expect expanded("do end do b; end") == `{} { b; }`
  expect expanded("do a; end while x b; end") == `{ a; } while x b; end`
}

test "an empty list doesn't swallow the next statement" {
  expect expanded("return; f(x);") == "ret (); f (x);"
  expect expanded("do return; f(x); end") == `{ ret (); f (x); }`
}

test "a run that's left empty is refused at its closing token" {
  expect expanded("log; save(x); done();")
    == "input:1:4: expected a token or group other than `;`, but found `;`"
}
