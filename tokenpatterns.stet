// Parses by-example patterns with named holes and nested repetitions, matches them against token
// trees, and fills templates from what they captured, either once or throughout a program.

pub module

import ./src/budget
import ./src/captures
import ./src/filling
import ./src/keywords
import ./src/lexer
import ./src/matcher
import ./src/mismatch
import ./src/patterns
import ./src/positions
import ./src/programs
import ./src/refusal
import ./src/replacements
import ./src/rules
import ./src/scanning
import ./src/trees

pub type Position = trees.Position
pub type Kind = trees.Kind
pub type Token = trees.Token
pub type Bracket = trees.Bracket
pub type Group = trees.Group
pub type Tree = trees.Tree
pub type Lexeme = trees.Lexeme  // Only claims use this.

pub type TextError = lexer.TextError
pub type TextProblem = lexer.TextProblem

pub type Pattern = patterns.Pattern
pub type Rule = rules.Rule
pub type Refusal = refusal.Refusal
pub type Reason = refusal.Reason
pub type TooShallow = refusal.TooShallow

pub type Capture = captures.Capture
pub type Captures = captures.Captures
pub type Mismatch = mismatch.Mismatch
pub type Expected = patterns.Expected

pub type Expansion = rules.Expansion
pub type FillError = filling.FillError
pub type FillProblem = filling.FillProblem
pub type Length = filling.Length

pub type Limit = budget.Limit
pub type NoKeyword = keywords.NoKeyword
pub type Use = scanning.Use
pub type UseError = programs.UseError
pub type UseProblem = programs.UseProblem
pub type OverLimit = programs.OverLimit

// Splits text into words, numbers, "strings" and symbols, nested by (), [] and {}. `source` names
// the text in each position. Lines and columns count from 1, and offsets count bytes from 0.
pub fn tokenize(text: Str, source: Str = "input") -> List<Tree> fails TextError {
  claim terminates
  claim never panics

  lexer.tokenize(text, source)
}

// Writes trees for people to read, on one line unless a token has a line break.
pub fn render(input: [Tree]) -> Text {
  claim terminates
  claim never panics

  trees.render(input)
}

// Fills the template of the first rule whose pattern matches all of the input. If none does, the
// Mismatch has the furthest point that any of them reached.
pub fn expand(choices: [Rule], input: [Tree]) -> Expansion fails Mismatch | FillError {
  // The rule that's used is the first whose pattern `capture` accepts, and it has those captures.
  claim if succeeds {
    result.rule < choices.size
      and identical(capture(choices[result.rule].pattern, input), result.captures)
      and every earlier in choices[..result.rule] { capture(earlier.pattern, input) fails _ }
  }

  claim if succeeds {
    captures.are_nested_as(result.captures, choices[result.rule].pattern.depths)
  }

  claim if succeeds {
    captures.are_drawn_from(result.captures, trees.subtrees(input))
  }

  claim if succeeds {
    captures.take_none_of(result.captures, choices[result.rule].pattern.hole_delimiters())
  }

  // Lists that were repeated together had equal lengths. The output has just the tokens and
  // brackets that the template calls for, with their positions.
  claim if succeeds {
    choices[result.rule].can_fill(result.captures)
      and trees.lexemes_of(result.output) == choices[result.rule].lexemes_due(result.captures)
  }

  // Filling only fails if the first matching rule's lists have unequal lengths, or break a mark.
  claim if fails FillError(_) {
    any index, rule in choices {
      capture(rule.pattern, input) returns captured
        and not rule.can_fill(captured)
        and every earlier in choices[..index] { capture(earlier.pattern, input) fails _ }
    }
  }

  // A mismatch means that no rule matches, and its point is the furthest of theirs.
  claim if fails Mismatch(furthest) {
    (every rule in choices {
      capture(rule.pattern, input) fails missed and missed.index <= furthest.index
    })
      and (choices.is_empty() or any rule in choices {
        capture(rule.pattern, input) fails missed and missed.index == furthest.index
      })
  }

  // It lists all that was expected by the rules that got so far, and nothing else.
  claim if fails Mismatch(furthest) {
    every wanted: Expected {
      furthest.expected.has(wanted) == any rule in choices {
        capture(rule.pattern, input) fails missed
          and missed.index == furthest.index
          and missed.expected.has(wanted)
      }
    }
  }

  claim if fails Mismatch(furthest) { furthest.points_into(trees.lexemes_of(input)) }
  claim terminates
  claim never panics except ["deep recursion", matcher.visit_number]

  rules.expand_once(choices, input)
}

// Matches one pattern against all of the input, for a caller that needs no template.
pub fn capture(pattern: Pattern, input: [Tree]) -> Captures fails Mismatch {
  // Each hole gets a capture that's nested as deep as it is, and is made of the input's own trees.
  // Which input is accepted, and which tree goes where, are only tested.
  claim if succeeds { captures.are_nested_as(result, pattern.depths) }
  claim if succeeds { captures.are_drawn_from(result, trees.subtrees(input)) }

  // No hole takes the separator or the closing token of a repetition that it's in, unless there are
  // brackets between them.
  claim if succeeds { captures.take_none_of(result, pattern.hole_delimiters()) }

  // A mismatch shows the token or bracket that's at its index. That it's the furthest is only
  // tested.
  claim if fails missed { missed.points_into(trees.lexemes_of(input)) }
  claim terminates
  claim never panics except [matcher.visit_number]

  pieces = trees.flatten(input)
  match matcher.attempt(pattern, pieces) {
    :matched(captured) => captured
    :missed(furthest) => fail furthest.report(pieces)
  }
}

// Replaces each use of a rule in the program, and in what replaces it, until no keyword is left. A
// rule's keyword is the token that its pattern begins with. `limit` is on the tokens and brackets
// that templates write in the whole call.
//
// What a template spells out takes the position of its use's keyword, and captures keep their own.
pub fn expand_program(choices: [Rule], program: [Tree], limit: Limit = 1_000_000) -> List<Tree>
    fails NoKeyword | UseError {
  claim if succeeds { not keywords.has_keyword(result, choices) }

  // The program is made of uses, which begin at keywords, and of other tokens and brackets. Those
  // come out unchanged, and nothing is added but in a use's place. Where a use ends is only tested.
  claim if succeeds {
    segments = scanning.scan(choices, keywords.keywords_of(choices), program)
    scanning.source_of(segments) == trees.lexemes_of(program)
      and scanning.replaces_only_uses(segments, trees.lexemes_of(result))
      and every segment in segments { segment.suits(choices) }
  }

  // Every position in the result is one of the program's.
  claim if succeeds {
    every lexeme in trees.lexemes_of(result) {
      any original in trees.lexemes_of(program) { original.at() == lexeme.at() }
    }
  }

  // Anything that isn't one of the program's own tokens or brackets is at one of its keywords.
  claim if succeeds {
    positions.originate_in(trees.lexemes_of(result), trees.lexemes_of(program), choices)
  }

  // It fails whenever a rule has no keyword, and otherwise only if the program has one.
  claim match keywords.first_without_keyword(choices) {
    some(first) => fails NoKeyword(missing) and missing.rule == first
    none => succeeds or (fails UseError(_) and keywords.has_keyword(program, choices))
  }

  // Templates never build more than the limit, even in a call that fails.
  claim replacements.total_written() <= limit
  claim never uses filling.fill except [rules.Rule.fill]
  claim terminates
  claim never panics except ["deep recursion", matcher.visit_number]

  programs.expand_uses(choices, program, limit)
}
