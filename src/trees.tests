fn somewhere() -> Position {
  Position { source: Frozen.of("a.txt"), line: 2, column: 5, offset: 9 }
}

fn word(text: Str) -> Tree { :token(Token { kind: :word, text, at: somewhere() }) }

fn group(bracket: Bracket, take items: List<Tree>) -> Tree {
  :group(Group { bracket, items, opened_at: somewhere(), closed_at: somewhere() })
}

expect "{somewhere()}" == "a.txt:2:5"

test "trees are written with their brackets" {
  comma: Tree = :token(Token { kind: :symbol, text: ",", at: somewhere() })
  call = group(:round, [word("a"), comma, group(:square, [word("b")])])
  expect render([word("f"), call]) == "f (a, [b])"
  expect render([group(:curly, [word("a"), group(:curly, [])])]) == `{ a {} }`
  expect render([]) == ""
}

test "an opening bracket knows where its group ends" {
  trees = [group(:round, [group(:square, []), word("a")]), word("b")]
  pieces = flatten(trees)
  expect pieces.map(piece => piece.text()).join(" ") == "( [ ] a ) b"
  expect pieces[0] is :open(_, 5) and pieces[1] is :open(_, 3)
}

test "nesting undoes flattening" (trees: List<Tree>) {
  expect nest(flatten(trees).map(piece => piece.lexeme())) == trees
}
