// Parses by-example patterns with named holes and nested repetitions, matches them against token
// trees, and fills templates from what they captured.

pub module

import ./src/captures
import ./src/filling
import ./src/lexer
import ./src/matcher
import ./src/mismatch
import ./src/patterns
import ./src/refusal
import ./src/rules
import ./src/trees

pub type Position = trees.Position
pub type Kind = trees.Kind
pub type Token = trees.Token
pub type Bracket = trees.Bracket
pub type Group = trees.Group
pub type Tree = trees.Tree

pub type TextError = lexer.TextError
pub type TextProblem = lexer.TextProblem

pub type Pattern = patterns.Pattern
pub type Rule = rules.Rule
pub type Refusal = refusal.Refusal
pub type Reason = refusal.Reason
pub type TooShallow = refusal.TooShallow

pub type Capture = captures.Capture
pub type Captures = captures.Captures
pub type Mismatch = mismatch.Mismatch
pub type Expected = patterns.Expected

pub type Expansion = rules.Expansion
pub type FillError = filling.FillError
pub type FillProblem = filling.FillProblem
pub type Length = filling.Length

// Splits text into words, numbers, "strings" and symbols, nested by (), [] and {}. `source` names
// the text in each position. Lines and columns count from 1, and offsets count bytes from 0.
pub fn tokenize(text: Str, source: Str = "input") -> List<Tree> fails TextError {
  lexer.tokenize(text, source)
}

// Writes trees on one line, for people to read.
pub fn render(input: [Tree]) -> Text { trees.render(input) }

// Fills the template of the first rule whose pattern matches all of the input. If none does, the
// Mismatch has the furthest point that any of them reached.
pub fn expand(choices: [Rule], input: [Tree]) -> Expansion fails Mismatch | FillError {
  rules.expand(choices, input)
}

// Matches one pattern against all of the input, for a caller that needs no template.
pub fn capture(pattern: Pattern, input: [Tree]) -> Captures fails Mismatch {
  pieces = trees.flatten(input)
  match matcher.attempt(pattern, pieces) {
    :matched(captured) => captured
    :missed(furthest) => fail furthest.report(pieces)
  }
}
