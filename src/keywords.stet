// The tokens that rules begin with, each of which starts a use wherever it's found.

import ./rules { Rule }
import ./trees { Kind }

// `rule` is the index of the first rule whose pattern doesn't begin with a token that it spells
// out.
pub data NoKeyword { rule: Size }

NoKeyword is Shown {
  fn text(self) -> Text { "rule {@rule} doesn't begin with a keyword" }
}

// The indexes of the rules that begin with each keyword, in order.
pub type Keywords = Map<(Kind, Text), List<Size>>

pub fn keywords_of(rules: [Rule]) -> Keywords fails NoKeyword {
  var keywords = Keywords()
  for index, rule in rules {
    keyword = rule.pattern.keyword() else fail NoKeyword { rule: index }
    keywords.get_or_insert(keyword, []).push(index)
  }

  keywords
}
