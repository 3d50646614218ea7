// Finds the outermost uses in a program or a replacement. What a use is replaced by can't take
// tokens from after it, so they can all be found before any is replaced.

import ./balance { is_balanced, is_deeper_by, is_well_nested, open_at, unclosed }
import ./captures { Captures, are_nested_as, take_none_of }
import ./keywords { Keywords, are_keywords_of, has_keyword, is_keyword }
import ./matcher { Attempt, Prefix, Visits, are_captured_by, attempt_from }
import ./mismatch { Furthest, Mismatch }
import ./positions { has_keyword_at, originate_in, replacement_is_captured_or_at_site }
import ./rules { Rule }
import ./trees { Lexeme, Piece, Position, Tree, flatten, lexemes_of, skips_stay_inside, trees_at }

// A rule's index, and the position of the keyword at which it's used.
pub data Use { rule: Size, at: Position }

pub type Segment =
  | plain(Lexeme)  // It's outside every use.
  | use(Use, Captures, ProofOnly<List<Lexeme>>)  // The list is what it took.
  | mismatch(Mismatch)  // No rule fits at a keyword, and nothing after it was read.

// No keyword is passed over. A use begins with one, its captures are nested as its rule's holes
// are, and none of them is a delimiter of its hole.
pub spec fn Segment.suits(self, rules: [Rule]) -> Bool {
  match self {
    :plain(lexeme) => not is_keyword(lexeme, rules)
    :use(use, captures, taken) => taken.first() is some(first)
      and is_keyword(first, rules)
      and rules.get(use.rule) is some(rule)
      and are_nested_as(captures, rule.pattern.depths)
      and take_none_of(captures, rule.pattern.hole_delimiters())
    :mismatch(_) => true
  }
}

// What takes the segment's place, before that's expanded in turn.
pub spec fn Segment.replacement(self, rules: [Rule]) -> [Lexeme] {
  opaque
  match self {
    :plain(lexeme) => [lexeme]
    :use(use, captures, _) => {
      rule = rules.get(use.rule) else return []
      rule.lexemes_due_at(captures, use.at)
    }
    :mismatch(_) => []
  }
}

pub spec fn plain_lexemes(segments: [Segment]) -> [Lexeme] {
  segments.flat_map(segment => if segment is :plain(lexeme) { [lexeme] } else { [] })
}

// All that the segments were made from.
pub spec fn source_of(segments: [Segment]) -> [Lexeme] {
  segments.flat_map(segment => match segment {
    :plain(lexeme) => [lexeme]
    :use(_, _, taken) => taken[..]
    :mismatch(_) => []
  })
}

// The output has each plain segment in its place, and anything else only in the place of a use.
pub spec fn replaces_only_uses(segments: [Segment], output: [Lexeme]) -> Bool {
  decreases segments.size + output.size

  last = segments.last() else return output.is_empty()
  earlier = segments[..segments.size - 1]
  match last {
    :plain(lexeme) =>
      output.last() == lexeme and replaces_only_uses(earlier, output[..output.size - 1])
    :use(_, _, _) => replaces_only_uses(earlier, output)
      or (not output.is_empty() and replaces_only_uses(segments, output[..output.size - 1]))
    :mismatch(_) => false
  }
}

pub spec fn has_mismatch(segments: [Segment]) -> Bool {
  any segment in segments { segment is :mismatch(_) }
}

type VisitsByRule = Map<Size, Visits>

pub fn scan(rules: [Rule], keywords: Keywords, trees: [Tree]) -> List<Segment> {
  proved require are_keywords_of(keywords, rules)
  claim every segment in result { segment.suits(rules) }
  claim every segment in result {
    originate_in(segment.replacement(rules), lexemes_of(trees), rules)
  }

  claim has_mismatch(result) or source_of(result) == lexemes_of(trees)
  claim has_mismatch(result) or is_balanced(plain_lexemes(result))
  claim (every segment in result { segment is :plain(_) }) or has_keyword(trees, rules)
  claim result.size <= lexemes_of(trees).size
  claim terminates

  pieces = flatten(trees)
  var segments = List<Segment>(), at: Size = 0

  // Without these, a rule that reads far ahead and then fails would do so again at each keyword.
  var visits = VisitsByRule()
  while at < pieces.size {
    invariant every segment in segments { segment.suits(rules) }
    invariant every segment in segments {
      originate_in(segment.replacement(rules), lexemes_of(trees), rules)
    }

    invariant (every segment in segments { segment is :plain(_) }) or has_keyword(trees, rules)
    invariant source_of(segments) == lexemes_of(trees)[..at]
    invariant unclosed(plain_lexemes(segments)) == open_at(lexemes_of(trees), at)
    invariant segments.size <= at <= pieces.size
    decreases pieces.size - at

    if pieces[at] is :token(token) and keywords.get((token.kind, token.text)) is some(choices) {
      prove rules[choices[0]].pattern.keyword() == (token.kind, token.text)
      prove is_keyword(lexemes_of(trees)[at], rules)
      match first_fit(rules, choices, pieces, at, edit visits) {
        :matched((rule, prefix)) => {
          proof replacement_is_captured_or_at_site(rules[rule], prefix.captures, token.at, trees)
          prove has_keyword_at(lexemes_of(trees), token.at, rules)
          prove originate_in(
            rules[rule].lexemes_due_at(prefix.captures, token.at),
            lexemes_of(trees),
            rules,
          )
          spec taken = lexemes_of(trees)[at..prefix.end]
          at = prefix.end
          segments.push(:use(Use { rule, at: token.at }, prefix.captures, proof_only(taken)))
        }
        :missed(furthest) => {
          segments.push(:mismatch(furthest.report_from(at, pieces)))
          return segments
        }
      }
    } else {
      prove originate_in([lexemes_of(trees)[at]], lexemes_of(trees), rules)
      segments.push(:plain(pieces[at].lexeme()))
      at += 1
    }
  }

  segments
}

// Finds the index of the first rule that fits, and what it matched. It only tries the rules whose
// indexes are `choices`, since any other would fail at the keyword itself.
fn first_fit(
  rules: [Rule],
  choices: [Size],
  pieces: [Piece],
  start: Size,
  edit visits: VisitsByRule,
) -> Attempt<(Size, Prefix)> {
  proved require can_try(rules, choices, pieces, start)
  claim is_attempt_from(result, rules, pieces, start)

  fit = try_in_turn(rules, choices, pieces, start, edit visits)
  if fit is :matched(_) { return fit }

  // The furthest point may be beyond a fork that an earlier keyword's attempt visited.
  visits.clear()
  try_in_turn(rules, choices, pieces, start, edit visits)
}

fn try_in_turn(
  rules: [Rule],
  choices: [Size],
  pieces: [Piece],
  start: Size,
  edit visits: VisitsByRule,
) -> Attempt<(Size, Prefix)> {
  proved require can_try(rules, choices, pieces, start)
  claim is_attempt_from(result, rules, pieces, start)

  var furthest = Furthest { piece: start }
  for rule in choices {
    edit visited = visits.get_or_insert(rule, Visits())
    match attempt_from(rules[rule].pattern, pieces, start, edit visited) {
      :matched(prefix) => return :matched((rule, prefix))
      :missed(reached) => furthest.merge(reached)
    }
  }

  :missed(furthest)
}

spec fn can_try(rules: [Rule], choices: [Size], pieces: [Piece], start: Int) -> Bool {
  skips_stay_inside(pieces)
    and is_well_nested(pieces)
    and start <= pieces.size
    and every index in choices {
      index < rules.size and rules[index].pattern.keyword() is not none
    }
}

spec fn is_attempt_from(
  attempt: Attempt<(Size, Prefix)>,
  rules: [Rule],
  pieces: [Piece],
  start: Int,
) -> Bool {
  match attempt {
    :matched((index, prefix)) => start < prefix.end <= pieces.size
      and is_deeper_by(pieces, start, prefix.end, 0)
      and rules.get(index) is some(rule)
      and are_captured_by(prefix.captures, rule.pattern, pieces)
    :missed(reached) => start <= reached.piece <= pieces.size
  }
}
