// Finds the outermost uses in a program or a replacement. What a use is replaced by can't take
// tokens from after it, so they can all be found before any is replaced.

import ./captures { Captures }
import ./keywords { Keywords }
import ./matcher { Prefix, Visits, attempt_from }
import ./mismatch { Furthest, Mismatch }
import ./rules { Rule }
import ./trees { Lexeme, Piece, Position, Tree, flatten }

// A rule's index, and the position of the keyword at which it's used.
pub data Use { rule: Size, at: Position }

pub type Segment =
  | plain(Lexeme)  // It's outside every use.
  | use(Use, Captures)
  | mismatch(Mismatch)  // No rule fits at a keyword, and nothing after it was read.

type VisitsByRule = Map<Size, Visits>

pub fn scan(rules: [Rule], keywords: Keywords, trees: [Tree]) -> List<Segment> {
  pieces = flatten(trees)
  var segments = List<Segment>(), at: Size = 0

  // Without these, a rule that reads far ahead and then fails would do so again at each keyword.
  var visits = VisitsByRule()
  while at < pieces.size {
    if pieces[at] is :token(token) and keywords.get((token.kind, token.text)) is some(choices) {
      match first_fit(rules, choices, pieces, at, edit visits) {
        :matched(rule, prefix) => {
          at = prefix.end
          segments.push(:use(Use { rule, at: token.at }, prefix.captures))
        }
        :missed(furthest) => {
          segments.push(:mismatch(furthest.report_from(at, pieces)))
          return segments
        }
      }
    } else {
      segments.push(:plain(pieces[at].lexeme()))
      at += 1
    }
  }

  segments
}

type Fit = matched(Size, Prefix) | missed(Furthest)

// Tries the rules whose indexes are `choices`. Any other would fail at the keyword itself.
fn first_fit(
  rules: [Rule],
  choices: [Size],
  pieces: [Piece],
  start: Size,
  edit visits: VisitsByRule,
) -> Fit {
  fit = try_in_turn(rules, choices, pieces, start, edit visits)
  if fit is :matched(_, _) { return fit }

  // The furthest point may be beyond a fork that an earlier keyword's attempt visited.
  visits.clear()
  try_in_turn(rules, choices, pieces, start, edit visits)
}

fn try_in_turn(
  rules: [Rule],
  choices: [Size],
  pieces: [Piece],
  start: Size,
  edit visits: VisitsByRule,
) -> Fit {
  var furthest = Furthest { piece: start }
  for rule in choices {
    match attempt_from(
      rules[rule].pattern,
      pieces,
      start,
      edit visits.get_or_insert(rule, Visits()),
    ) {
      :matched(prefix) => return :matched(rule, prefix)
      :missed(reached) => furthest.merge(reached)
    }
  }

  :missed(furthest)
}
