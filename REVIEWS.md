# Reviews

## 2027-01-08, at 684ddb5
**No bug found.**

### What was tried
All of it went through a caller that isn't committed.
- 40,000 random sets of rules and programs, against a separate plain model of README.md and NOTES.md. `expand_program` agreed on every token, position, chain, kind of failure and mismatch index. About a quarter were failures.
- The ticket's cases 1 to 6, limits of 0 and 2^63 - 1, empty patterns and input, empty rows, escapes, and marks joined to `=`.
- Odd text: Unicode spaces, invisible characters, emoji, numbers, escapes in strings, and unclosed brackets.
- 25 shapes of large input, each with 100,000 and 400,000 parts, such as deeply nested keywords, rules that read far ahead and fail, and many rules with one keyword. None took quadratic time, and the slowest took under 3 s.

### For the owner to decide
Each of these follows the rules as they're written, but could hurt a user. README.md doesn't warn of the first three.

1. **A use can run past its closing token.** Repetitions take as many rounds as they can, and in a whole program that includes the code after the use. Take `do $($($s)+ ;)* end`, with the template `{ $($($s)+ ;)* }`.
   - `do a; end` gives `{ a; }`, but `do a; end do b; end` fails with ``input:1:1: expected any token or group or `end` or `;`, but found `}` (in the use at input:1:1)``. A user would expect `{ a; } { b; }`.
   - `do a; end while x b; end` gives `{ a; end while x b; }`, with no error.
2. **An empty list can swallow the next statement.** With `return $($($v)+),* ;` and the template `ret($($($v)+),*);`, the program `return; f(x);` gives `ret (; f (x));`, with no error. A user would expect `ret (); f (x);`.
3. **A list that ends a pattern hides slips.** With `vars $($k = $v),*` and the template `$(set($k, $v));*`, `expand_program` turns `vars a = 1, b: 2` into `set (a, 1), b : 2`, and `vars a: 1` into `a : 1`. README.md asks for a closing token only after a bare run. With one here, the first slip is refused.
4. **Captured tokens aren't moved to their use's keyword.** In what `twice(b)` gives, each `b` is at input:1:7, and the rest at input:1:1. This is the open question in NOTES.md. It agrees with SPEC.md, but not with the ticket's literal words.
5. **The limit counts tokens, and not their length.** With `k [$($x)*] $s` and the template `$($x $s)*`, a 140 KB program of 20,000 words and one long string stays far under the default limit, and writes 2 GB. Expanding and rendering it took over 5 GB.
6. **The default limit refuses a small recursive program.** `all($x)` and `all($x, $($r),+)`, with the templates `$x` and `$x && all($($r),+)`, expand 900 arguments but not 1,000.
7. **The other gaps that are documented also give no warning.**
   - `$($k = $($v)+),*` reads `a = 1 b = 2` as one pair.
   - With the template `tmp = $a; $a = $b; $b = tmp`, `swap(tmp, b)` gives `tmp = tmp; tmp = b; b = tmp`.
   - A keyword is left unexpanded if a zero-width space follows it, or if its `é` is spelled the other way.
