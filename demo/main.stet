// A small language whose users define their own shorthand, with `define { pattern } { template }`.
// Every other line is expanded by the definitions so far.

import tokenpatterns { Rule, Tree, expand, render, tokenize }

const sample: Str = embed "sample.txt"

fn run_statement(edit rules: List<Rule>, statement: [Tree]) {
  match statement {
    [:token(keyword), :group(pattern), :group(template)] if keyword.text == "define" =>
      rules.push(Rule(pattern.items, template.items))
    else => Console.print(render(expand(rules, statement).output))
  }
}

fn main() {
  var rules = List<Rule>()
  trees = tokenize(sample, "sample.txt")
  for statement in trees.chunks_by(tree => tree.at().line) {
    run_statement(edit rules, statement) catch e { Console.print("error: {e}") }
  }
}
