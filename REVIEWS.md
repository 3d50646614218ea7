# Reviews

## 2027-01-08, at 684ddb5
**No bug found.**

### What was tried
All of it went through a caller that isn't committed.
- 40,000 random sets of rules and programs, against a separate plain model of README.md and NOTES.md. `expand_program` agreed on every token, position, chain, kind of failure and mismatch index. About a quarter were failures.
- The ticket's cases 1 to 6, limits of 0 and 2^63 - 1, empty patterns and input, empty rows, escapes, and marks joined to `=`.
- Odd text: Unicode spaces, invisible characters, emoji, numbers, escapes in strings, and unclosed brackets.
- 25 shapes of large input, each with 100,000 and 400,000 parts, such as deeply nested keywords, rules that read far ahead and fail, and many rules with one keyword. None took quadratic time, and the slowest took under 3 s.

### For the owner to decide
Each of these follows the rules as they're written, but could hurt a user. README.md doesn't warn of the first three.

1. **A use can run past its closing token.** Repetitions take as many rounds as they can, and in a whole program that includes the code after the use. Take `do $($($s)+ ;)* end`, with the template `{ $($($s)+ ;)* }`.
   - `do a; end` gives `{ a; }`, but `do a; end do b; end` fails with ``input:1:1: expected any token or group or `end` or `;`, but found `}` (in the use at input:1:1)``. A user would expect `{ a; } { b; }`.
   - `do a; end while x b; end` gives `{ a; end while x b; }`, with no error.
2. **An empty list can swallow the next statement.** With `return $($($v)+),* ;` and the template `ret($($($v)+),*);`, the program `return; f(x);` gives `ret (; f (x));`, with no error. A user would expect `ret (); f (x);`.
3. **A list that ends a pattern hides slips.** With `vars $($k = $v),*` and the template `$(set($k, $v));*`, `expand_program` turns `vars a = 1, b: 2` into `set (a, 1), b : 2`, and `vars a: 1` into `a : 1`. README.md asks for a closing token only after a bare run. With one here, the first slip is refused.
4. **Captured tokens aren't moved to their use's keyword.** In what `twice(b)` gives, each `b` is at input:1:7, and the rest at input:1:1. This is the open question in NOTES.md. It agrees with SPEC.md, but not with the ticket's literal words.
5. **The limit counts tokens, and not their length.** With `k [$($x)*] $s` and the template `$($x $s)*`, a 140 KB program of 20,000 words and one long string stays far under the default limit, and writes 2 GB. Expanding and rendering it took over 5 GB.
6. **The default limit refuses a small recursive program.** `all($x)` and `all($x, $($r),+)`, with the templates `$x` and `$x && all($($r),+)`, expand 900 arguments but not 1,000.
7. **The other gaps that are documented also give no warning.**
   - `$($k = $($v)+),*` reads `a = 1 b = 2` as one pair.
   - With the template `tmp = $a; $a = $b; $b = tmp`, `swap(tmp, b)` gives `tmp = tmp; tmp = b; b = tmp`.
   - A keyword is left unexpanded if a zero-width space follows it, or if its `é` is spelled the other way.

## 2027-01-08, at bad0fa4
**No bug found.**

### What was tried
The last review looked mostly at `expand_program`, so this one began with the other calls. All of it but the demo went through a separate project that got the package by `stet add`, and isn't committed.
- 100,000 random cases for `Rule.parse` and `expand`, against a separate plain model. They agreed on every refusal's kind and position, rule, capture, output token and position, fill error and mismatch message. About 24,000 were refusals, 4,600 mismatches and 1,700 fill errors.
- README.md's three programs, and the demo.
- Tokens from a caller's own lexer, with empty text, text that looks like a bracket, a separator or `$`, and positions that are extreme or out of order.
- JavaScript and Wasm builds, with a rule nested 200 deep and input 100,000 deep. Natively, input a million deep in `tasks.isolated`, and in four tasks that share their rules.
- 29 shapes of large text, definitions and input, each at two sizes up to a million parts, including failures in deep input. None took quadratic time.
- Ordinary shorthand, with uses inside uses, small slips, and text that only looks like a use.

### For the owner to decide
Each of these follows the rules as they're written, but could hurt a user. The first five give no error.

1. **A table's headings are paired with its rows, and not its columns.** Take `[$($col),*] $([$($cell),*])*`, with the template `$({$($col: $cell),*})*`. Then `[name, age] [ann, 30] [bob, 40]` gives `{ name : ann, name : 30 } { age : bob, age : 40 }`, where a user would expect a name and an age in each row. A third row makes it a `FillError`. This is the settled rule that the outermost repetitions step through a capture.
2. **A bare run can take its own closing token, so a slip loses code.**
   - README.md's `$($key = $($value)+ ;)*` reads `a = 1; b: 2; c = 3;` as two pairs, the first with the value `1; b: 2`.
   - With `log $($v)+ ;` and an empty template, `log; save(x); done();` gives `done ();`.
   - So does `log a;save(x); done();` with a zero-width non-joiner (U+200C) after its first `;`, which makes that a different symbol. A zero-width space there is skipped.
3. **A use that's closed by a word doesn't nest.** With `debug $($b)+ end` and an empty template, `debug a debug b end c end` gives `c end`. A user would expect nothing.
4. **A hole can take a keyword without the rest of its use.** With the rule for `twice($x)`, and `call $f` with the template `$f(0)`, the program `call twice(1)` gives `(0 + 0) (1)`. A user would expect `(1 + 1) (0)`, and has to write `call (twice(1))`.
5. **`tokenize` reads single quotes and comments as code,** which README.md doesn't say. Both uses are expanded in `a = 'twice(b)'; // twice(c)`. None is in `a = '"'; twice(b); c = '"';`, whose middle is read as a string.
6. **Nested uses cost the square of their depth,** though README.md says that they may be nested to any depth. With `id($($x)*)` and the template `$($x)*`, the default limit allows `id(id(…a…))` 816 deep, but not 817. With the largest limit, 8,000 deep took 14 s, and 16,000 deep, which is 64 KB, took 57 s.
