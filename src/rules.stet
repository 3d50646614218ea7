// A pattern and a template that are known to agree.

import ./patterns { Pattern }
import ./refusal { Refusal }
import ./lexer { TextError, tokenize }
import ./syntax { Element }
import ./templates
import ./trees { Tree }

pub type Rule { pub readonly pattern: Pattern, template: List<Element> }

// Defines a rule from tokens, such as those of a definition in the caller's own language.
pub fn Rule.new(pattern: [Tree], template: [Tree]) -> Rule fails Refusal {
  compiled = Pattern(pattern)
  elements = syntax.parse(template)
  templates.check_against(elements, compiled.depths, 0)
  Rule { pattern: compiled, template: elements }
}

// Defines a rule from text. Its positions have the sources "pattern" and "template".
pub fn Rule.parse(pattern: Str, template: Str) -> Rule fails TextError | Refusal {
  Rule(tokenize(pattern, "pattern"), tokenize(template, "template"))
}
