// Parses by-example patterns with named holes and nested repetitions, matches them against token
// trees, and fills templates from what they captured.

pub module

import ./src/lexer
import ./src/trees

pub type Position = trees.Position
pub type Kind = trees.Kind
pub type Token = trees.Token
pub type Bracket = trees.Bracket
pub type Group = trees.Group
pub type Tree = trees.Tree

pub type TextError = lexer.TextError
pub type TextProblem = lexer.TextProblem

// Splits text into words, numbers, "strings" and symbols, nested by (), [] and {}. `source` names
// the text in each position. Lines and columns count from 1, and offsets count bytes from 0.
pub fn tokenize(text: Str, source: Str = "input") -> List<Tree> fails TextError {
  lexer.tokenize(text, source)
}

// Writes trees on one line, for people to read.
pub fn render(input: [Tree]) -> Text { trees.render(input) }
