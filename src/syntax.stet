// The notation that patterns and templates share: `$name`, `$(…),*` and plain tokens.

import ./refusal { Refusal, max_nesting }
import ./trees { Bracket, Position, Token, Tree }

pub type Element = literal(Token) | hole(Hole) | brackets(Brackets) | repetition(Repetition)

pub data Hole { name: Text, at: Position }

pub data Brackets {
  bracket: Bracket,
  body: List<Element>,
  opened_at: Position,
  closed_at: Position,
}

pub data Repetition { body: List<Element>, separator: Token?, mark: Mark, at: Position }

pub table Mark | symbol: Str {
  zero_or_more | "*"
  one_or_more  | "+"
  zero_or_one  | "?"
}

// The names of the holes, in the order that they're written.
pub spec fn hole_names(elements: [Element]) -> [Text] {
  last = elements.last() else return []
  before = hole_names(elements[..elements.size - 1])
  match last {
    :literal(_) => before
    :hole(hole) => before + [hole.name]
    :brackets(inner) => before + hole_names(inner.body)
    :repetition(inner) => before + hole_names(inner.body)
  }
}

// For each hole in that order, the separators and closing tokens of the repetitions around it, back
// to the nearest brackets. `around` has those that the elements themselves are inside, and `next`
// is the first token that's spelled out after the elements, at their level.
pub spec fn hole_delimiters(elements: [Element], around: [Token], next: Token?) -> [[Token]] {
  claim result.size == hole_names(elements).size

  last = elements.last() else return []
  from_last: Token? = if last is :literal(token) { token } else { next }
  before = hole_delimiters(elements[..elements.size - 1], around, from_last)
  match last {
    :literal(_) => before
    :hole(_) => before + [around]
    :brackets(inner) => before + hole_delimiters(inner.body, [], none)
    :repetition(inner) => before + hole_delimiters(
      inner.body,
      around + token_if_any(next) + token_if_any(inner.separator),
      none,
    )
  }
}

pub spec fn token_if_any(token: Token?) -> [Token] {
  if token is some(one) { [one] } else { [] }
}

// The first token that the elements spell out at their own level.
pub spec fn first_literal(elements: [Element]) -> Token? {
  index = try elements.find_where(element => element is :literal(_))
  if elements[index] is :literal(token) { token } else { none }
}

// How many elements there are, with those inside brackets and repetitions.
pub spec fn element_count(elements: [Element]) -> Int {
  elements.sum(element => match element {
    :literal(_) | :hole(_) => 1
    :brackets(inner) => 1 + element_count(inner.body)
    :repetition(inner) => 1 + element_count(inner.body)
  })
}

// How deep the brackets and repetitions are nested.
pub spec fn height(elements: [Element]) -> Int {
  claim result >= 0
  claim every element in elements { element.height() <= result }

  last = elements.last() else return 0
  max(height(elements[..elements.size - 1]), last.height())
}

pub spec fn Element.height(self) -> Int {
  match self {
    :literal(_) | :hole(_) => 0
    :brackets(inner) => 1 + height(inner.body)
    :repetition(inner) => 1 + height(inner.body)
  }
}

// The trees of one group that haven't been parsed yet. `split_off` is the `=` of a `*=` or a `+=`
// whose first half has just been read as a mark.
type Reader { rest: [Tree], split_off: Token? = none }

pub fn parse(trees: [Tree]) -> List<Element> fails Refusal {
  claim if succeeds { height(result) <= max_nesting }

  parse_nested(trees, 0)
}

fn parse_nested(trees: [Tree], nesting: Int) -> List<Element> fails Refusal {
  require nesting <= max_nesting
  decreases (max_nesting - nesting, 1)
  claim if succeeds { nesting + height(result) <= max_nesting }
  claim terminates

  var elements = List<Element>(), reader = Reader { rest: trees }

  while not reader.rest.is_empty() {
    // allow(deep-input): `one_deeper` refuses anything past `max_nesting`.
    elements.push(reader.eat_element(nesting))
    if reader.split_off.take() is some(token) { elements.push(:literal(token)) }
  }

  elements
}

fn Reader.eat_element(edit self, nesting: Int) -> Element fails Refusal {
  require nesting <= max_nesting, not @rest.is_empty()
  decreases (max_nesting - nesting, 0)
  claim if succeeds { @rest.size < old @rest.size }
  claim if succeeds { nesting + result.height() <= max_nesting }

  if @eat_literal() is some(token) { return :literal(token) }

  // What isn't a literal is a group, or starts with a `$`.
  at = @rest[0].at()
  match @rest {
    [:group(group), ..] => {
      @rest = @rest[1..]
      body = parse_nested(group.items, one_deeper(nesting, at))
      :brackets(Brackets {
        bracket: group.bracket,
        body,
        opened_at: at,
        closed_at: group.closed_at,
      })
    }
    [_, :token(name), ..] if name.kind == :word => {
      @rest = @rest[2..]
      :hole(Hole { name: name.text, at })
    }
    [_, :group(group), ..] if group.bracket == :round => {
      @rest = @rest[2..]
      body = parse_nested(group.items, one_deeper(nesting, at))
      (separator, mark) = @eat_ending(at)
      :repetition(Repetition { body, separator, mark, at })
    }
    else => fail Refusal { at, reason: :stray_dollar }
  }
}

fn one_deeper(nesting: Int, at: Position) -> Int fails Refusal {
  if nesting >= max_nesting { fail Refusal { at, reason: :nested_too_deep } }
  nesting + 1
}

// Consumes a token that stands for itself: any but `$`, or an escaped `$`, `*`, `+` or `?`.
fn Reader.eat_literal(edit self) -> Token? {
  is_escaped = starts_with_symbol(@rest, "$")
  if is_escaped {
    if not starts_with_symbol(@rest[1..], "$") and leading_mark(@rest[1..]) is none { return none }
    @rest = @rest[1..]
  }

  [:token(token), ..] = @rest else return none
  @rest = @rest[1..]
  token
}

// Consumes the separator and the mark that follow the repetition at `at`.
fn Reader.eat_ending(edit self, at: Position) -> (Token?, Mark) fails Refusal {
  // A `*=` or a `+=` is a separator if a mark comes after it, even one that's joined to an `=`.
  is_at_mark = leading_mark(@rest) is not none
    or (joined_mark(@rest) is not none
      and leading_mark(@rest[1..]) is none
      and joined_mark(@rest[1..]) is none)
  separator = if is_at_mark { none } else { @eat_literal() }
  if @eat_joined_mark() is some(joined) { return (separator, joined) }

  mark = leading_mark(@rest) else fail Refusal { at, reason: :missing_mark }
  mark_at = @rest[0].at()
  @rest = @rest[1..]
  if separator is some(token) {
    if mark == :zero_or_one {
      fail Refusal { at: token.at, reason: :separator_on_optional }
    }
  } else if leading_mark(@rest) is some(next) and next != :zero_or_one {
    // `$($x)+*` could be a sum, or a list and then a star. A guess would silently misread one.
    fail Refusal { at: mark_at, reason: :ambiguous_marks }
  }

  (separator, mark)
}

// `tokenize` makes one token of the `*=` in `$($x)*= $y`, since it can't tell a pattern from input.
// This consumes it as a mark and an `=`.
fn Reader.eat_joined_mark(edit self) -> Mark? fails Refusal {
  mark = try joined_mark(@rest)
  at = @rest[0].at()
  @rest = @rest[1..]

  // `*=>` has the same tokens as `*= >`. A guess would silently misread one.
  if @rest is [:token(next), ..] and next.kind == :symbol and next.text.get(0) is some('=' | '>') {
    fail Refusal { at, reason: :joined_mark }
  }

  // It keeps the whole token's position, since a caller's lexer may count in any way.
  @split_off = Token { kind: :symbol, text: "=", at }
  mark
}

fn joined_mark(trees: [Tree]) -> Mark? {
  if starts_with_symbol(trees, "*=") { return :zero_or_more }
  if starts_with_symbol(trees, "+=") { :one_or_more } else { none }
}

fn leading_mark(trees: [Tree]) -> Mark? {
  Mark.all[try Mark.all.find_where(mark => starts_with_symbol(trees, mark.symbol))]
}

fn starts_with_symbol(trees: [Tree], symbol: Str) -> Bool {
  trees is [:token(token), ..] and token.kind == :symbol and token.text == symbol
}
