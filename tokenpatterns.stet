// Parses by-example patterns with named holes and nested repetitions, matches them against token
// trees, and fills templates from what they captured.

pub module

import ./src/trees

pub type Position = trees.Position
pub type Kind = trees.Kind
pub type Token = trees.Token
pub type Bracket = trees.Bracket
pub type Group = trees.Group
pub type Tree = trees.Tree

// Writes trees on one line, for people to read.
pub fn render(input: [Tree]) -> Text { trees.render(input) }
