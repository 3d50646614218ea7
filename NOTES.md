# Notes

## Questions about the spec
None is open. SPEC.md is a brief, and the owner has settled these.

- **What does a hole match?** Exactly one token or one bracketed group. The package doesn't know the caller's grammar, so it can't tell where an expression ends. A longer value is written `$($value)+`.
- **Which reading wins when a pattern fits in several ways?** Earlier repetitions choose first, and take as many rounds as they can. But a bare run, `$($x)*` or `$($x)+`, takes as few as it can, or it would swallow the tokens that are meant to end it.
- **May a capture be used deeper than it was captured?** Yes. The template's outermost repetitions step through it, and the inner ones repeat the same item.
- **If the first matching pattern's template can't be filled, is the next pattern tried?** No. The first match wins, and the failure is reported.
- **Are sizes limited, or the input's depth?** Only what `expand_program`'s templates write. The rest is the caller's job. A hostile pattern of 1,200 tokens, nested 200 deep, takes 3.7 GB on 2,000 tokens of input, and `$($x $big)*` copies `$big` in each round. This package's calls take input of any depth, but a caller's own `==` on trees runs out of stack at about a million levels.
- **Are tokens that look alike equal?** Only if their code points are. So the two ways to spell `é` differ, as do an emoji with and without its variation selector, and a word with and without an invisible character in it or at its end.
- **How is a mark read if it's joined to an `=`?** `$($x)*=> $y` is refused, and `$($x)+= *$y` has `+=` as its separator. A space before the `=` makes either a list and then what follows.
- **Do captured tokens take their use's position?** No. Captured tokens and brackets keep their own, and only what a template spells out takes the keyword's.

## Rules that must always hold
1. A template that uses a capture at too shallow a depth is refused when I define it, and not when someone uses it.
2. Captures that are repeated together have equal lengths, or I get an error. None is ever cut short to fit.
3. The first of my patterns that matches is the one that's used.
4. Input that fits a pattern is matched, and its captures are nested as the pattern's repetitions are.
5. A captured token comes out as it went in, with its source position.
6. When nothing matches, I'm shown the furthest point that any pattern reached.
7. No pattern or input that my users write can make matching take exponential time. Nor can it crash my program, so long as I limit its size and the input's depth. That's my job, since the package sets no limit on either.
8. No hole ever captures, as a bare token, the separator or the closing token of a repetition that it's in, unless the pattern has brackets between them.
9. Whatever rules my users write, `expand_program` ends, with an error or with a program that has no keyword left in it. I never get a half-expanded program.
10. An `expand_program` that succeeds wrote no more than its limit.
11. Tokens and brackets outside every use come out unchanged, in order, with their positions.
12. Every position in a finished program is one that was in the program that I passed in.
13. A zero-width joiner or non-joiner at the end of a symbol never makes it a different symbol.

## Other rules
- A pattern may name each hole only once. A template may use a hole many times, or never.
- A pattern's `*` or `+` repetition is refused if it has no separator and its body can match nothing.
- A `*` or `?` repetition that matched no tokens has no rounds, so `$($($x),*);*` reads empty input as no rows, and not as one empty row.
- A repetition doesn't match a trailing separator, unless its body can match nothing. To allow one, add `$(,)?`.
- A separator or a closing token doesn't bind a hole that's before or after its repetition.
- A hole that's stopped by a separator or a closing token fails at that token, which counts toward the furthest point. At a closing bracket or the end of the input, it expects "any token or group".
- A `?` repetition can't have a separator.
- `$($x)+*` is refused as ambiguous. Write `$($x)$+*` for a separator, or `$($x)+ $*` for a star after the list.
- A `*=` or `+=` after a repetition is its separator if a mark follows, as in `$($x)+=*` or `$($x)+=*= $y`. Where it's split into a mark and an `=`, the `=` has the position of the whole token.
- Filling fails if a template's `+` repetition gets no rounds, or its `?` gets more than one.
- "Furthest" goes by reading order, and not by source position. If rules tie, the mismatch lists what each expected.
- For `expand`, the tokens, brackets and separators that a template spells out have the template's positions.
- For `expand_program`, they have the position of their use's keyword, before they're expanded in turn. So mismatches, the limit's failure and chains point into the program, and a chain keeps uses whose positions repeat. A template that can't be filled is reported at its repetition, in the definition.
- `tokenize` knows double-quoted strings with backslash escapes, and no comments. A symbol is one character as a person sees it, such as a whole emoji or flag, or one of `... .. :: := == != <= >= => -> && || += -= *= /=`.
- `tokenize` skips an invisible character, such as a byte-order mark or a zero-width space, where it would start a token. It also skips joiners and non-joiners (U+200D and U+200C) at the end of a symbol, even a longer one such as `=>`, but keeps those inside an emoji or before a mark. Columns count code points, apart from byte-order marks.
- For `expand_program`, a pattern that begins with a repetition has no keyword, even if it's `$(a)+`. Any kind of token can be a keyword, including an escaped one such as `$$`.
- The first failure is the first in reading order, with each replacement read in its use's place. So a failure inside one use comes before a mismatch at a later keyword.
- The separators that a template writes count toward the limit, and a pair of brackets counts as two.
