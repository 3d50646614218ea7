// Token trees: the tokens of a caller's language, nested by their brackets.

import ./balance { is_balanced, is_well_nested, open_at, prefixes_match, skips_are_level }

// Where a token was written. Matching only carries positions along and never compares them, so a
// caller's own lexer may count in any way, and one input may mix several sources.
pub data Position { source: Frozen<Text>, line: Int, column: Int, offset: Int }

Position is Shown {
  fn text(self) -> Text { "{@source.value}:{@line}:{@column}" }
}

pub type Kind = word | number | string | symbol

pub data Token { kind: Kind, text: Text, at: Position }

// One of `others` has the token's kind and text.
pub spec fn is_among(token: Token, others: [Token]) -> Bool {
  any other in others { other.kind == token.kind and other.text == token.text }
}

pub table Bracket | opener: Str | closer: Str {
  round           | "("         | ")"
  square          | "["         | "]"
  curly           | "\{"        | "}"
}

pub data Group { bracket: Bracket, items: List<Tree>, opened_at: Position, closed_at: Position }

pub type Tree = token(Token) | group(Group)

// Where the tree starts.
pub fn Tree.at(self) -> Position {
  match self {
    :token(token) => token.at
    :group(group) => group.opened_at
  }
}

// A token or a bracket, with its position.
pub type Lexeme = token(Token) | open(Bracket, Position) | close(Bracket, Position)

pub spec fn Lexeme.text(self) -> Str {
  match self {
    :token(token) => token.text
    :open(bracket, _) => bracket.opener
    :close(bracket, _) => bracket.closer
  }
}

pub spec fn Lexeme.at(self) -> Position {
  match self {
    :token(token) => token.at
    :open(_, at) | :close(_, at) => at
  }
}

// All that's written in some trees, in reading order.
pub spec fn lexemes_of(trees: [Tree]) -> [Lexeme] {
  trees.flat_map(tree => match tree {
    :token(token) => [Lexeme.token(token)]
    :group(group) => [Lexeme.open(group.bracket, group.opened_at)]
      + lexemes_of(group.items)
      + [Lexeme.close(group.bracket, group.closed_at)]
  })
}

// Each of the trees, and every tree inside them.
pub spec fn subtrees(trees: [Tree]) -> [Tree] {
  trees.flat_map(tree => match tree {
    :token(_) => [tree]
    :group(group) => [tree] + subtrees(group.items)
  })
}

// One token or one bracket. An opening bracket also has the index of the piece after its group.
pub type Piece = token(read Token) | open(read Group, Size) | close(read Group)

pub fn Piece.text(self) -> Str {
  match self {
    :token(token) => token.text
    :open(group, _) => group.bracket.opener
    :close(group) => group.bracket.closer
  }
}

pub fn Piece.at(self) -> Position {
  match self {
    :token(token) => token.at
    :open(group, _) => group.opened_at
    :close(group) => group.closed_at
  }
}

pub fn Piece.lexeme(self) -> Lexeme {
  match self {
    :token(token) => :token(token)
    :open(group, _) => :open(group.bracket, group.opened_at)
    :close(group) => :close(group.bracket, group.closed_at)
  }
}

// The trees that start at these pieces.
pub spec fn trees_at(pieces: [Piece]) -> [Tree] {
  pieces.flat_map(piece => match piece {
    :token(token) => [Tree.token(token)]
    :open(group, _) => [Tree.group(group)]
    :close(_) => []
  })
}

// Skipping a group never leads back, or past the end.
pub spec fn skips_stay_inside(pieces: [Piece]) -> Bool {
  every index, piece in pieces {
    if piece is :open(_, after) { index <= after <= pieces.size }
  }
}

// A group that `flatten` is inside, with the index of its opening piece and the trees after it.
type Entered { group: read Group, start: Size, after: [Tree] }

// Lists the tokens and brackets in reading order. It doesn't recurse, since input may be nested to
// any depth.
pub fn flatten(trees: [Tree]) -> List<Piece> {
  claim result.map(piece => piece.lexeme()) == lexemes_of(trees)
  claim trees_at(result) == subtrees(trees)
  claim skips_stay_inside(result)
  claim is_well_nested(result)
  claim terminates
  claim never panics

  var pieces = List<Piece>(), entered = List<Entered>(), rest = trees
  loop {
    invariant pieces.map(piece => piece.lexeme()) + lexemes_of(rest) + lexemes_after(entered)
      == lexemes_of(trees)
    invariant trees_at(pieces) + subtrees(rest) + subtrees_after(entered) == subtrees(trees)
    invariant every outer in entered {
      pieces.get(outer.start) is some(:open(opened, _)) and opened == outer.group
    }

    invariant open_at(lexemes_of(trees), pieces.size) == entered.map(outer => outer.group.bracket)
    invariant every level, inner in entered {
      open_at(lexemes_of(trees), inner.start) == entered[..level].map(outer => outer.group.bracket)
    }

    invariant skips_are_level(pieces, lexemes_of(trees))
    invariant skips_stay_inside(pieces)
    decreases lexemes_of(trees).size - pieces.size

    if rest.is_empty() {
      Entered { group, start, after } = entered.pop() else return pieces
      spec before = pieces
      pieces.push(:close(group))
      pieces[start] = :open(group, pieces.size)
      proof same_trees(before, pieces[..before.size])
      prove trees_at(pieces) == trees_at(before)
      rest = after
      continue
    }

    prove subtrees(rest) == subtrees([rest[0]]) + subtrees(rest[1..])
    match rest[0] {
      :token(token) => {
        pieces.push(:token(token))
        rest = rest[1..]
      }
      :group(group) => {
        entered.push(Entered { group, start: pieces.size, after: rest[1..] })
        pieces.push(:open(group, pieces.size))  // The index is set when the group closes.
        rest = group.items
      }
    }
  }
}

// What's left to list once the innermost group's items are done.
spec fn lexemes_after(entered: [Entered]) -> [Lexeme] {
  last = entered.last() else return []
  [Lexeme.close(last.group.bracket, last.group.closed_at)]
    + lexemes_of(last.after)
    + lexemes_after(entered[..entered.size - 1])
}

spec fn subtrees_after(entered: [Entered]) -> [Tree] {
  last = entered.last() else return []
  subtrees(last.after) + subtrees_after(entered[..entered.size - 1])
}

proof fn same_trees(a: [Piece], b: [Piece]) {
  require a.size == b.size, every i in 0..a.size { trees_at([a[i]]) == trees_at([b[i]]) }
  claim trees_at(a) == trees_at(b)

  if a.size > 0 { same_trees(a[..a.size - 1], b[..b.size - 1]) }
}

// A group that `nest` is inside, with the trees before it.
type Opened { bracket: Bracket, at: Position, before: List<Tree> }

// Builds trees from their tokens and brackets, which have to be balanced. Like `flatten`, it
// doesn't recurse.
pub fn nest(take lexemes: List<Lexeme>) -> List<Tree> {
  proved require is_balanced(lexemes)
  claim lexemes_of(result) == old lexemes
  claim never panics

  var trees = List<Tree>(), opened = List<Opened>()
  for index, lexeme in take lexemes {
    invariant lexemes_before(opened) + lexemes_of(trees) == (old lexemes)[..index]
    invariant open_at(old lexemes, index) == opened.map(outer => outer.bracket)

    proof prefixes_match(old lexemes, index + 1)
    match take lexeme {
      :token(token) => trees.push(:token(token))
      :open(bracket, at) => opened.push(Opened { bracket, at, before: replace(edit trees, []) })
      :close(_, closed_at) => {
        Opened { bracket, at, before } =
          opened.pop() else panic("a bracket is opened before it's closed")
        items = replace(edit trees, before)
        trees.push(:group(Group { bracket, items, opened_at: at, closed_at }))
      }
    }
  }

  trees
}

// What comes before the innermost group's items.
spec fn lexemes_before(opened: [Opened]) -> [Lexeme] {
  opened.flat_map(outer => lexemes_of(outer.before) + [Lexeme.open(outer.bracket, outer.at)])
}

// Writes trees for people to read, on one line unless a token has a line break.
pub fn render(trees: [Tree]) -> Text {
  pieces = flatten(trees)
  var text = ""
  for index, piece in pieces {
    if index > 0 and is_spaced(pieces[index - 1], piece) { text.push(' ') }
    text.add(piece.text())
  }

  text
}

fn is_spaced(left: Piece, right: Piece) -> Bool {
  match (left, right) {
    (:open(_, _), :close(_)) => false
    (:open(group, _), _) | (_, :close(group)) => group.bracket == :curly
    (_, :token(token)) => token.text != "," and token.text != ";"
    else => true
  }
}
