// Rules, which pair a pattern with a template that agrees with it, and expanding one input once.

import ./captures { Captures, are_nested_as }
import ./filling { FillError }
import ./matcher { attempt }
import ./mismatch { Furthest, Mismatch }
import ./parts
import ./patterns { Expected, Pattern }
import ./refusal { Refusal }
import ./lexer { TextError, tokenize }
import ./syntax { Element, hole_names }
import ./templates
import ./trees { Lexeme, Position, Tree, flatten, lexemes_of }

pub type Rule { pub readonly pattern: Pattern, internal readonly template: List<Element> }
  claim templates.is_deep_enough(@template, @pattern.depths, 0)
  claim templates.is_driven(@template, @pattern.depths, 0)

// Defines a rule from tokens, such as those of a definition in the caller's own language.
pub fn Rule.new(pattern: [Tree], template: [Tree]) -> Rule fails Refusal {
  claim if succeeds {
    patterns.has_depths(syntax.parse(pattern), result.pattern.depths, 0)
  }

  claim if succeeds {
    result.pattern.hole_delimiters() == syntax.hole_delimiters(syntax.parse(pattern), [], none)
  }

  claim if succeeds { result.template == syntax.parse(template) }

  // A template that names a hole which its pattern doesn't have is refused.
  claim if succeeds {
    every name in hole_names(syntax.parse(template)) { hole_names(syntax.parse(pattern)).has(name) }
  }

  // A template is never refused unless it disagrees with its pattern.
  claim if Pattern(pattern) returns checked and syntax.parse(template) returns parsed {
    succeeds
      == (templates.is_deep_enough(parsed, checked.depths, 0)
        and templates.is_driven(parsed, checked.depths, 0))
  }

  claim terminates
  claim never panics except ["deep recursion"]

  compiled = Pattern(pattern)
  elements = syntax.parse(template)
  templates.check_against(elements, compiled.depths, 0)
  Rule { pattern: compiled, template: elements }
}

// Defines a rule from text. Its positions have the sources "pattern" and "template".
pub fn Rule.parse(pattern: Str, template: Str) -> Rule fails TextError | Refusal {
  claim if tokenize(pattern, "pattern") returns left
      and tokenize(template, "template") returns right {
    succeeds == (Rule(left, right) succeeds)
      and if succeeds { identical(result, Rule(left, right)) }
  }

  claim terminates
  claim never panics except ["deep recursion"]

  Rule(tokenize(pattern, "pattern"), tokenize(template, "template"))
}

// The lists that the template repeats together have equal lengths, which its marks allow.
pub spec fn Rule.can_fill(self, captures: Captures) -> Bool {
  filling.can_fill(@template, captures, [])
}

// The tokens and brackets that the template calls for, with every item of every list.
pub spec fn Rule.lexemes_due(self, captures: Captures) -> [Lexeme] {
  @lexemes_due_at(captures, none)
}

internal spec fn Rule.lexemes_due_at(self, captures: Captures, site: Position?) -> [Lexeme] {
  filling.lexemes_due(@template, captures, [], site)
}

// What the template spells out is put at `site`, or with none, stays where it was defined.
internal fn Rule.fill(self, captures: Captures, site: Position?) -> List<Tree> fails FillError {
  proved require are_nested_as(captures, @pattern.depths)
  claim succeeds == @can_fill(captures)
  claim if succeeds { lexemes_of(result) == @lexemes_due_at(captures, site) }

  proof parts.checked_template_has_parts(@template, captures, @pattern.depths)
  var output = List<Tree>()
  filling.fill(@template, captures, [], site, edit output)
  output
}

// `rule` is the index of the rule that matched.
pub data Expansion { rule: Size, captures: Captures, output: List<Tree> }

pub fn expand_once(rules: [Rule], input: [Tree]) -> Expansion fails Mismatch | FillError {
  claim if succeeds {
    result.rule < rules.size
      and attempt(rules[result.rule].pattern, flatten(input)) is :matched(captured)
      and identical(captured, result.captures)
  }

  claim if succeeds {
    every earlier in rules[..result.rule] { attempt(earlier.pattern, flatten(input)) is :missed(_) }
  }

  claim if succeeds { rules[result.rule].can_fill(result.captures) }

  claim if fails FillError(_) {
    any index, rule in rules {
      attempt(rule.pattern, flatten(input)) is :matched(captured)
        and not rule.can_fill(captured)
        and every earlier in rules[..index] {
          attempt(earlier.pattern, flatten(input)) is :missed(_)
        }
    }
  }

  claim if succeeds {
    lexemes_of(result.output) == rules[result.rule].lexemes_due(result.captures)
  }

  claim if fails Mismatch(mismatch) {
    every rule in rules {
      attempt(rule.pattern, flatten(input)) is :missed(reached) and reached.piece <= mismatch.index
    }
  }

  claim if fails Mismatch(mismatch) {
    rules.is_empty() or any rule in rules {
      attempt(rule.pattern, flatten(input)) is :missed(reached) and reached.piece == mismatch.index
    }
  }

  claim if fails Mismatch(mismatch) {
    every wanted: Expected {
      mismatch.expected.has(wanted) == any rule in rules {
        attempt(rule.pattern, flatten(input)) is :missed(reached)
          and reached.piece == mismatch.index
          and reached.expected.has(wanted)
      }
    }
  }

  claim if fails Mismatch(mismatch) { mismatch.points_into(lexemes_of(input)) }
  claim terminates
  claim never panics except ["deep recursion", matcher.visit_number]

  pieces = flatten(input)
  var furthest = Furthest {}
  for index, rule in rules {
    invariant every earlier in rules[..index] {
      attempt(earlier.pattern, pieces) is :missed(reached) and reached.piece <= furthest.piece
    }

    invariant if index == 0 {
      furthest.piece == 0
    } else {
      any earlier in rules[..index] {
        attempt(earlier.pattern, pieces) is :missed(reached) and reached.piece == furthest.piece
      }
    }

    invariant every wanted: Expected {
      furthest.expected.has(wanted) == any earlier in rules[..index] {
        attempt(earlier.pattern, pieces) is :missed(reached)
          and reached.piece == furthest.piece
          and reached.expected.has(wanted)
      }
    }

    match attempt(rule.pattern, pieces) {
      :missed(reached) => furthest.merge(reached)
      :matched(captures) => {
        output = rule.fill(captures, site: none)
        return Expansion { rule: index, captures, output }
      }
    }
  }

  fail furthest.report(pieces)
}
