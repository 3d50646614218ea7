// Builds what replaces one use in a whole program, within the limit on what templates write.

import ./budget { Budget }
import ./captures { Captures, are_nested_as }
import ./filling { FillError }
import ./parts { checked_template_has_parts }
import ./positions { site_changes_only_positions, spellings }
import ./rules { Rule }
import ./trees { Position, Tree, lexemes_of }

// How many tokens and brackets templates have written in the call that a claim is about.
pub spec fn total_written() -> Int {
  Rule.fill.calls.sum(call => if call.result is some(output) { lexemes_of(output).size } else { 0 })
}

// Fills the rule's template and takes its size off the budget. If that overdraws it, this builds
// nothing and returns none.
pub fn fill_within(
  rule: Rule,
  captures: Captures,
  site: Position,
  edit budget: Budget,
) -> List<Tree>? fails FillError {
  proved require are_nested_as(captures, rule.pattern.depths)
  claim succeeds == rule.can_fill(captures)
  claim if succeeds {
    budget.has_spent(old budget, rule.lexemes_due(captures).size)
  }

  claim if succeeds { (result is none) == budget.is_overdrawn() }
  claim if succeeds and result is some(output) {
    lexemes_of(output) == rule.lexemes_due_at(captures, site)
  }

  // The site changes only positions.
  claim if succeeds and result is some(output) {
    spellings(lexemes_of(output)) == spellings(rule.lexemes_due(captures))
      and lexemes_of(output).size == rule.lexemes_due(captures).size
  }

  // Nothing is built unless all of it fits.
  claim before Rule.fill {
    rule.can_fill(captures)
      and (old budget).left is some(left)
      and rule.lexemes_due(captures).size <= left
  }

  proof checked_template_has_parts(rule.template, captures, rule.pattern.depths)
  proof site_changes_only_positions(rule.template, captures, [], site)
  budget.pay_for(rule.template, captures, [])
  if budget.is_overdrawn() { return none }
  rule.fill(captures, site)
}
