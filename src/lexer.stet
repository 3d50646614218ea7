// Turns text into token trees, for callers that have no lexer of their own.

import scan
import unicode
import ./trees { Bracket, Group, Kind, Position, Token, Tree }

pub type TextProblem = unclosed_string | unclosed(Bracket) | stray_closer(Bracket)

pub data TextError { at: Position, problem: TextProblem }

TextError is Shown {
  fn text(self) -> Text {
    match @problem {
      :unclosed_string => "{@at}: this string is never closed"
      :unclosed(bracket) => "{@at}: this `{bracket.opener}` is never closed"
      :stray_closer(bracket) => "{@at}: this `{bracket.closer}` doesn't match an open bracket"
    }
  }
}

// The symbols of more than one character, each before any that it starts with. None may end in `*`,
// `+` or `?`, or it would swallow the mark that follows a separator.
const operators: List<Text> = [
  "...", "..", "::", ":=", "==", "!=", "<=", ">=", "=>", "->", "&&", "||", "+=", "-=", "*=", "/=",
]

const digits = ascii_set("0123456789")
const digits_or_underscore = ascii_set("0123456789_")

// Some editors start a file with this, and don't count it as a column.
const byte_order_mark: Char = '\u{feff}'

// A group that's still open, with the trees that came before it.
type OpenGroup { bracket: Bracket, at: Position, before: List<Tree> }

pub fn tokenize(text: Str, source: Str) -> List<Tree> fails TextError {
  var input = scan.new(text), open = List<OpenGroup>(), trees = List<Tree>()
  var at = Position { source: Frozen.of("{source}"), line: 1, column: 1, offset: 0 }
  loop {
    invariant 0 <= at.offset <= input.offset() and input.text == text
    invariant at.line <= at.offset + 1 and at.column <= at.offset + 1
    decreases input.remaining()

    _ = input.eat_chars_while(is_blank)
    advance(edit at, input.text_since(at.offset))
    if input.is_at_end() { break }

    if Bracket.all.find_where(bracket => input.eat(bracket.opener)) is some(index) {
      open.push(OpenGroup { bracket: Bracket.all[index], at, before: replace(edit trees, []) })
    } else if Bracket.all.find_where(bracket => input.eat(bracket.closer)) is some(index) {
      bracket = Bracket.all[index]
      stray = TextError { at, problem: :stray_closer(bracket) }
      group = open.pop() else fail stray
      if group.bracket != bracket { fail stray }
      items = replace(edit trees, take group.before)
      trees.push(:group(Group { bracket, items, opened_at: group.at, closed_at: at }))
    } else {
      kind = eat_token(edit input) else fail TextError { at, problem: :unclosed_string }
      trees.push(:token(Token { kind, text: input.text_since(at.offset), at }))
    }
  }

  if open.last() is some(group) {
    fail TextError { at: group.at, problem: :unclosed(group.bracket) }
  }

  trees
}

fn advance(edit at: Position, passed: Str) {
  at.offset += passed.size
  for c in passed.chars {
    if c == '\n' {
      at.line += 1
      at.column = 1
    } else if c != byte_order_mark {
      at.column += 1
    }
  }
}

// Consumes one token. Returns none if it's a string that never ends.
fn eat_token(edit input: scan.Scanner) -> Kind? {
  if input.eat("\"") {
    return if eat_rest_of_string(edit input) { :string } else { none }
  }

  if eat_number(edit input) { return :number }
  if not input.eat_chars_while(is_word_char).is_empty() { return :word }
  _ = input.eat(leading_symbol(input.rest))
  :symbol
}

// An operator, or else one character as a person sees it, which may be several code points.
fn leading_symbol(text: Str) -> Str {
  for operator in operators {
    if not text.starts_with(operator) { continue }
    symbol = without_trailing_joiners(unicode.first_graphemes(text, operator.size))
    if symbol == operator { return symbol }
  }

  without_trailing_joiners(unicode.first_graphemes(text, 1))
}

// Unicode counts a zero-width joiner or non-joiner as part of the character before it. At a
// symbol's end it joins nothing, so it's left to be skipped as a blank.
fn without_trailing_joiners(symbol: Str) -> Str {
  claim symbol.starts_with(result) and result.is_empty() == symbol.is_empty()

  attached = symbol[symbol.first_chars(1).size..]
  (_, joiners) = unicode.split_suffix_where(attached, c => c is '\u{200c}' | '\u{200d}')
  symbol[..symbol.size - joiners.size]
}

fn eat_rest_of_string(edit input: scan.Scanner) -> Bool {
  while input.next() is some(c) {
    if c == '"' { return true }
    if c == '\\' { _ = input.next() }
  }

  false
}

// A number is digits, then any fraction and exponent, then any suffix, as in 0xff or 1.5e-3kg.
fn eat_number(edit input: scan.Scanner) -> Bool {
  if not eat_digits_after(edit input, "") { return false }
  _ = eat_digits_after(edit input, ".")
  _ = ["e-", "e+", "E-", "E+"].any(prefix => eat_digits_after(edit input, prefix))
  _ = input.eat_chars_while(is_word_char)
  true
}

// Consumes the prefix and the digits that follow it, or nothing if there are none.
fn eat_digits_after(edit input: scan.Scanner, prefix: Str) -> Bool {
  var ahead = copy input
  if not ahead.eat(prefix) or ahead.eat_while(digits).is_empty() { return false }
  ahead.skip_while(digits_or_underscore)
  input = ahead
  true
}

// What's skipped between tokens. An invisible character doesn't end a word, since some scripts
// spell with them.
fn is_blank(c: Char) -> Bool { c.is_space() or unicode.is_default_ignorable(c) }

// Many scripts spell words with marks that aren't letters, so this says what a word can't have.
fn is_word_char(c: Char) -> Bool {
  c == '_' or not (c.is_space() or unicode.is_punctuation_or_symbol(c))
}
