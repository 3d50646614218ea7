// Token trees: the tokens of a caller's language, nested by their brackets.

// Where a token was written. Matching only carries positions along and never compares them, so a
// caller's own lexer may count in any way, and one input may mix several sources.
pub data Position { source: Frozen<Text>, line: Int, column: Int, offset: Int }

Position is Shown {
  fn text(self) -> Text { "{@source.value}:{@line}:{@column}" }
}

pub type Kind = word | number | string | symbol

pub data Token { kind: Kind, text: Text, at: Position }

pub table Bracket | opener: Str | closer: Str {
  round           | "("         | ")"
  square          | "["         | "]"
  curly           | "\{"        | "}"
}

pub data Group { bracket: Bracket, items: List<Tree>, opened_at: Position, closed_at: Position }

pub type Tree = token(Token) | group(Group)

// Where the tree starts.
pub fn Tree.at(self) -> Position {
  match self {
    :token(token) => token.at
    :group(group) => group.opened_at
  }
}

// A token or a bracket, with its position.
pub spec type Lexeme = token(Token) | open(Bracket, Position) | close(Bracket, Position)

// All that's written in some trees, in reading order.
pub spec fn lexemes_of(trees: [Tree]) -> [Lexeme] {
  trees.flat_map(tree => match tree {
    :token(token) => [Lexeme.token(token)]
    :group(group) => [Lexeme.open(group.bracket, group.opened_at)]
      + lexemes_of(group.items)
      + [Lexeme.close(group.bracket, group.closed_at)]
  })
}

// One token or one bracket. An opening bracket also has the index of the piece after its group.
pub type Piece = token(read Token) | open(read Group, Size) | close(read Group)

pub fn Piece.text(self) -> Str {
  match self {
    :token(token) => token.text
    :open(group, _) => group.bracket.opener
    :close(group) => group.bracket.closer
  }
}

pub fn Piece.at(self) -> Position {
  match self {
    :token(token) => token.at
    :open(group, _) => group.opened_at
    :close(group) => group.closed_at
  }
}

// A group that `flatten` is inside, with the index of its opening piece and the trees after it.
type Entered { group: read Group, start: Size, after: [Tree] }

// Lists the tokens and brackets in reading order. It doesn't recurse, since input may be nested to
// any depth.
pub fn flatten(trees: [Tree]) -> List<Piece> {
  var pieces = List<Piece>(), entered = List<Entered>(), rest = trees
  loop {
    if rest.is_empty() {
      Entered { group, start, after } = entered.pop() else return pieces
      pieces.push(:close(group))
      pieces[start] = :open(group, pieces.size)
      rest = after
      continue
    }

    match rest[0] {
      :token(token) => {
        pieces.push(:token(token))
        rest = rest[1..]
      }
      :group(group) => {
        entered.push(Entered { group, start: pieces.size, after: rest[1..] })
        pieces.push(:open(group, 0))  // The index is set when the group closes.
        rest = group.items
      }
    }
  }
}

// Writes trees on one line, for people to read.
pub fn render(trees: [Tree]) -> Text {
  pieces = flatten(trees)
  var text = ""
  for index, piece in pieces {
    if index > 0 and is_spaced(pieces[index - 1], piece) { text.push(' ') }
    text.add(piece.text())
  }

  text
}

fn is_spaced(left: Piece, right: Piece) -> Bool {
  match (left, right) {
    (:open(_, _), :close(_)) => false
    (:open(group, _), _) | (_, :close(group)) => group.bracket == :curly
    (_, :token(token)) => token.text != "," and token.text != ";"
    else => true
  }
}
