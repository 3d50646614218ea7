// The tokens that rules begin with, each of which starts a use wherever it's found.

import ./rules { Rule }
import ./trees { Kind, Lexeme, Tree, lexemes_of }

// `rule` is the index of the first rule whose pattern doesn't begin with a token that it spells
// out.
pub data NoKeyword { rule: Size }

NoKeyword is Shown {
  fn text(self) -> Text { "rule {@rule} doesn't begin with a keyword" }
}

// The indexes of the rules that begin with each keyword, in order.
pub type Keywords = Map<(Kind, Text), List<Size>>

pub fn keywords_of(rules: [Rule]) -> Keywords fails NoKeyword {
  claim succeeds == every rule in rules { rule.pattern.keyword() is not none }
  claim if succeeds { are_keywords_of(result, rules) }
  claim if fails missing { first_without_keyword(rules) == missing.rule }

  var keywords = Keywords()
  for index, rule in rules {
    invariant are_keywords_of(keywords, rules[..index])

    keyword = rule.pattern.keyword() else fail NoKeyword { rule: index }
    keywords.get_or_insert(keyword, []).push(index)
  }

  keywords
}

// It has the rules' keywords and no others, and each rule that's listed has the keyword that it's
// under.
pub spec fn are_keywords_of(keywords: Keywords, rules: [Rule]) -> Bool {
  (every rule in rules {
    rule.pattern.keyword() is some(keyword) and keywords.has(keyword)
  })
    and every keyword, indexes in keywords {
      not indexes.is_empty() and every index in indexes {
        index < rules.size and rules[index].pattern.keyword() == keyword
      }
    }
}

pub spec fn is_keyword(lexeme: Lexeme, rules: [Rule]) -> Bool {
  lexeme is :token(token)
    and any rule in rules { rule.pattern.keyword() == (token.kind, token.text) }
}

pub spec fn has_keyword(trees: [Tree], rules: [Rule]) -> Bool {
  any lexeme in lexemes_of(trees) { is_keyword(lexeme, rules) }
}

pub spec fn first_without_keyword(rules: [Rule]) -> Int? {
  rules.find_where(rule => rule.pattern.keyword() is none)
}
