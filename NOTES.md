# Notes

## Questions about the spec
None is open.

## Rules that must always hold
1. A template that uses a capture at too shallow a depth is refused when I define it, and not when someone uses it.
2. Captures that are repeated together have equal lengths, or I get an error. None is ever cut short to fit.
3. The first of my patterns that matches is the one that's used.
4. Input that fits a pattern is matched, and its captures are nested as the pattern's repetitions are.
5. A captured token comes out as it went in, with its source position.
6. When nothing matches, I'm shown the furthest point that any pattern reached.
7. No pattern or input that my users write can make matching take exponential time. Nor can it crash my program, so long as I limit its size and the input's depth.
8. No hole ever captures, as a bare token, the separator or the closing token of a repetition that it's in, unless the pattern has brackets between them.
9. Whatever rules my users write, `expand_program` ends, with an error or with a program that has no keyword left in it. I never get a half-expanded program.
10. An `expand_program` that succeeds wrote no more than its limit.
11. Tokens and brackets outside every use come out unchanged, in order, with their positions.
12. Every position in a finished program is one that was in the program that I passed in.
13. A zero-width joiner or non-joiner (U+200D or U+200C) at the end of a symbol is skipped, so it never makes that a different symbol.

## Other rules
- A pattern may name each hole only once. A template may use a hole many times, or never.
- A pattern's `*` or `+` repetition is refused if it has no separator and its body can match nothing.
- A `*` or `?` repetition that matched no tokens has no rounds, so `$($($x),*);*` reads empty input as no rows, and not as one empty row.
- A repetition doesn't match a trailing separator, unless its body can match nothing. To allow one, add `$(,)?`.
- A hole that's stopped by a separator or a closing token fails at that token, which counts toward the furthest point. At a closing bracket or the end of the input, it expects "any token or group".
- A `?` repetition can't have a separator.
- `$($x)+*` is refused as ambiguous. Write `$($x)$+*` for a separator, or `$($x)+ $*` for a star after the list.
- A `*=` or `+=` after a repetition is its separator if a mark follows, as in `$($x)+=*`, `$($x)+= *$y` or `$($x)+=*= $y`. To mean a list and then `=` there, put a space before the `=`. Where one token is split into a mark and an `=`, the `=` has the position of the whole token.
- "Furthest" goes by reading order, and not by source position.
- For `tokenize`, a string may have backslash escapes. A symbol is one character as a person sees it, such as a whole emoji or flag, or one of `... .. :: := == != <= >= => -> && || += -= *= /=`.
- `tokenize` skips an invisible character, such as a byte-order mark or a zero-width space, where it would start a token. It keeps a joiner or a non-joiner that's inside an emoji or before a combining mark, but one inside an operator such as `=>` splits it. Columns count code points, apart from byte-order marks.
- For `expand_program`, a pattern that begins with a repetition has no keyword, even if it's `$(a)+`. Any kind of token can be a keyword, including an escaped one such as `$$`.
- The first failure is the first in reading order, with each replacement read in its use's place. So a failure inside one use comes before a mismatch at a later keyword.
- The separators that a template writes count toward the limit, and a pair of brackets counts as two.
