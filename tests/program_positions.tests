// Examples of where expanded code points.

import tokenpatterns { Position, Rule, Token, Tree, Use, expand, expand_program, render, tokenize }
import ./helpers/outcomes { failure_by }
import /src/trees { flatten }

fn shorthand() -> List<Rule> {
  [
    Rule.parse("origin", "point(0, 0)"),
    Rule.parse("corners", "[origin, origin]"),
    Rule.parse("todo $x", "pass"),
    Rule.parse("twice($x)", "($x + $x)"),
    Rule.parse("zip [$($l),*] [$($r),*]", "[$(($l, $r)),*]"),
    Rule.parse("again", "[again]"),
  ]
}

fn positions(trees: [Tree]) -> List<Position> { flatten(trees).map(piece => piece.at()) }

// A position on the first line of a program.
fn at_column(column: Int, source: Text = "input") -> Position {
  Position { source: Frozen.of(source), line: 1, column, offset: column - 1 }
}

fn at_columns(columns: [Int]) -> List<Position> { columns.map(column => at_column(column)) }

test "a replacement is at its use's keyword, and what's around it stays put" {
  output = expand_program(shorthand(), tokenize("draw(origin)"))
  expect render(output) == "draw (point (0, 0))"
  expect positions(output) == at_columns([1, 5, 6, 6, 6, 6, 6, 6, 12])
}

test "each use gives its own source, line, column and offset" {
  first = Position { source: Frozen.of("game.cfg"), line: 3, column: 7, offset: 41 }
  second = Position { source: Frozen.of("map.cfg"), line: 9, column: 2, offset: 120 }
  program = [first, second].map(at => Tree.token(Token { kind: :word, text: "origin", at }))
  output = expand_program(shorthand(), program)
  expect render(output) == "point (0, 0) point (0, 0)"
  expect positions(output) == List.filled(6, first) + List.filled(6, second)
}

test "a keyword that a template spells out passes on the outer use's position" {
  output = expand_program(shorthand(), tokenize("x = corners;"), 17)
  expect render(output) == "x = [point (0, 0), point (0, 0)];"
  expect positions(output) == at_columns([1, 3] + List.filled(15, 5) + [12])
}

test "a chain keeps every use, even where positions repeat" {
  error = failure_by(shorthand(), "x = corners;", 16)
  expect "{error}"
    == "input:1:5: expansion writes more than 16 tokens and brackets "
      + "(in the use at input:1:5, inside the one at input:1:5)"
  expect error.chain == [Use { rule: 1, at: at_column(5) }, Use { rule: 0, at: at_column(5) }]

  // test/large_programs.stet runs this with the default limit.
  expect failure_by(shorthand(), "go again", 30).chain
    == List.filled(11, Use { rule: 5, at: at_column(4) })
}

test "a dropped capture leaves no position behind" {
  output = expand_program(shorthand(), tokenize("a todo (origin) b"))
  expect render(output) == "a pass b"
  expect positions(output) == at_columns([1, 3, 17])
}

test "matching once gives the template's positions, even after a program was expanded" {
  rules = shorthand()
  _ = expand_program(rules, tokenize("draw(origin)"))
  expect positions(expand(rules, tokenize("origin")).output)
    == [1, 6, 7, 8, 10, 11].map(column => at_column(column, "template"))
}

test "separators are at the keyword, and captured tokens and groups keep their positions" {
  output = expand_program(shorthand(), tokenize("zip [1, 2] [x, (y)]"))
  expect render(output) == "[(1, x), (2, (y))]"
  expect positions(output) == at_columns([1, 1, 6, 1, 13, 1, 1, 1, 9, 1, 16, 17, 18, 1, 1])
}

test "a captured keyword passes on its own position" {
  output = expand_program(shorthand(), tokenize("twice(origin)"))
  expect render(output) == "(point (0, 0) + point (0, 0))"
  expect positions(output) == at_columns([1, 7, 7, 7, 7, 7, 7, 1, 7, 7, 7, 7, 7, 7, 1])
}

test "it makes no difference if a definition and the program share a source" {
  source = each("input", "template")
  rule = Rule(tokenize("twice($x)", source), tokenize("($x + $x)", source))
  expect positions(expand_program([rule], tokenize("a twice(b)", source)))
    == [1, 3, 9, 3, 9, 3].map(column => at_column(column, source))
}
