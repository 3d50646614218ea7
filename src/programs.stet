// Expands shorthand throughout a program.

import ./balance { inserting_keeps_balance, is_balanced }
import ./budget { Budget, Limit }
import ./filling { FillError }
import ./keywords { NoKeyword, first_without_keyword, has_keyword, is_keyword, keywords_of }
import ./matcher
import ./mismatch { Mismatch }
import ./positions { originate_in, origins_are_transitive }
import ./replacements { fill_within, total_written }
import ./rules { Rule }
import ./scanning { Segment, Use, has_mismatch, plain_lexemes, replaces_only_uses, scan }
import ./trees { Lexeme, Position, Tree, lexemes_of, nest }

// `at` is the keyword of the use whose template passed the limit.
pub data OverLimit { at: Position, limit: Limit }

OverLimit is Shown {
  fn text(self) -> Text {
    "{@at}: expansion writes more than {@limit} tokens and brackets"
  }
}

pub type UseProblem = mismatch(Mismatch) | cannot_fill(FillError) | over_limit(OverLimit)

// `chain` has the uses that the problem arose in, the outermost first.
pub data UseError { problem: UseProblem, chain: List<Use> }

UseError is Shown {
  fn text(self) -> Text {
    message = match @problem {
      :mismatch(mismatch) => "{mismatch}"
      :cannot_fill(error) => "{error}"
      :over_limit(over) => "{over}"
    }

    match @chain {
      [] => message
      [only] => "{message} (in the use at {only.at})"
      [outer, .., inner] => "{message} (in the use at {inner.at}, inside the one at {outer.at})"
    }
  }
}

// A segment that's still to be read, and how many uses it's inside.
type Pending { segment: Segment, depth: Size }

// This doesn't recurse, since only the limit bounds how deep uses nest.
pub fn expand_uses(rules: [Rule], program: [Tree], limit: Limit) -> List<Tree>
    fails NoKeyword | UseError {
  claim if succeeds { not has_keyword(result, rules) }
  claim if succeeds { originate_in(lexemes_of(result), lexemes_of(program), rules) }
  claim if succeeds {
    segments = scan(rules, keywords_of(rules), program)
    not has_mismatch(segments) and replaces_only_uses(segments, lexemes_of(result))
  }

  claim match first_without_keyword(rules) {
    some(first) => fails NoKeyword(missing) and missing.rule == first
    none => succeeds or (fails UseError(_) and has_keyword(program, rules))
  }

  claim total_written() <= limit
  claim terminates
  claim never panics except ["deep recursion", matcher.visit_number]

  keywords = keywords_of(rules)
  var output = List<Lexeme>(), stack = List<Pending>(), chain = List<Use>()
  var budget = Budget { left: limit }
  push_segments(edit stack, scan(rules, keywords, program), 0)

  // The program's own segments, and how many of them have been read.
  spec outermost = unread(stack)
  spec var done = 0

  while stack.pop() is some(next) {
    invariant every lexeme in output { not is_keyword(lexeme, rules) }
    invariant every segment in unread(stack) { segment.suits(rules) }
    invariant has_mismatch(unread(stack)) or is_balanced(output + plain_lexemes(unread(stack)))
    invariant budget.left is some(left) and total_written() + left == limit

    // The rest of those are at the bottom of the stack, and all that's above them is from a use.
    invariant 0 <= done <= outermost.size <= done + stack.size
    invariant every i in done..outermost.size {
      identical(stack[outermost.size - 1 - i].segment, outermost[i])
    }

    invariant done + stack.size == outermost.size or outermost.get(done - 1) is some(:use(_, _, _))
    invariant not has_mismatch(outermost[..done]) and replaces_only_uses(outermost[..done], output)

    // All that's written, or is about to be, originates in the program.
    invariant originate_in(output, lexemes_of(program), rules)
    invariant every segment in unread(stack) {
      originate_in(segment.replacement(rules), lexemes_of(program), rules)
    }

    // A replacement either spends some of the budget, or adds nothing to the stack.
    decreases (budget.left else 0, stack.size)

    spec done = max(done, outermost.size - stack.size)
    prove identical(unread(stack + [next]), [next.segment] + unread(stack))
    prove originate_in(next.segment.replacement(rules), lexemes_of(program), rules)
    chain.truncate(next.depth)
    match take next.segment {
      :plain(lexeme) => output.push(lexeme)
      :mismatch(mismatch) => fail UseError { problem: :mismatch(mismatch), chain }
      :use(use, captures, _) => {
        chain.push(use)
        filled = fill_within(rules[use.rule], captures, use.at, edit budget) catch error {
          fail UseError { problem: :cannot_fill(error), chain }
        }

        replacement = filled
          else fail UseError { problem: :over_limit(OverLimit { at: use.at, limit }), chain }
        segments = scan(rules, keywords, replacement)
        proof inserting_keeps_balance(output, plain_lexemes(segments), plain_lexemes(unread(stack)))
        prove every segment in segments {
          originate_in(segment.replacement(rules), lexemes_of(program), rules)
        } by {
          origins_are_transitive(
            segment.replacement(rules),
            lexemes_of(replacement),
            lexemes_of(program),
            rules,
          )
        }

        push_segments(edit stack, segments, chain.size)
      }
    }
  }

  prove unread(stack).is_empty()
  prove output + plain_lexemes(unread(stack)) == output
  nest(output)
}

// Puts the segments on the stack, with the first one on top.
fn push_segments(edit stack: List<Pending>, take segments: List<Segment>, depth: Size) {
  claim identical(unread(stack), old segments + unread(old stack))

  segments.reverse()
  for segment in take segments { stack.push(Pending { segment, depth }) }
}

spec fn unread(stack: [Pending]) -> [Segment] { stack.map(pending => pending.segment).reversed() }
