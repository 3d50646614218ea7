// Rules, which pair a pattern with a template that agrees with it, and their expansion.

import ./captures { Captures }
import ./filling { FillError }
import ./matcher
import ./mismatch { Furthest, Mismatch }
import ./patterns { Pattern }
import ./refusal { Refusal }
import ./lexer { TextError, tokenize }
import ./syntax { Element }
import ./templates
import ./trees { Tree, flatten }

pub type Rule { pub readonly pattern: Pattern, template: List<Element> }

// Defines a rule from tokens, such as those of a definition in the caller's own language.
pub fn Rule.new(pattern: [Tree], template: [Tree]) -> Rule fails Refusal {
  compiled = Pattern(pattern)
  elements = syntax.parse(template)
  templates.check_against(elements, compiled.depths, 0)
  Rule { pattern: compiled, template: elements }
}

// Defines a rule from text. Its positions have the sources "pattern" and "template".
pub fn Rule.parse(pattern: Str, template: Str) -> Rule fails TextError | Refusal {
  Rule(tokenize(pattern, "pattern"), tokenize(template, "template"))
}

// `rule` is the index of the rule that matched.
pub data Expansion { rule: Size, captures: Captures, output: List<Tree> }

pub fn expand(rules: [Rule], input: [Tree]) -> Expansion fails Mismatch | FillError {
  pieces = flatten(input)
  var furthest = Furthest {}
  for index, rule in rules {
    captures = matcher.capture(rule.pattern, pieces, edit furthest) else continue
    var output = List<Tree>()
    filling.fill(rule.template, captures, [], edit output)
    return Expansion { rule: index, captures, output }
  }

  fail furthest.report(pieces)
}
