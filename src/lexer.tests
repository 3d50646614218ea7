import ./trees { flatten, render }

// Each token with its kind, or else the error.
fn describe(text: Str) -> Text {
  trees = tokenize(text, "t") catch e { return "{e}" }
  flatten(trees)
    .map(piece => match piece {
      :token(token) => "{token.kind.name}:{token.text}"
      else => "{piece.text()}"
    })
    .join(" ")
}

test describe {
  ""                => ""
  "f(x_1,[2])"      => "word:f ( word:x_1 symbol:, [ number:2 ] )"
  "a=>b...c"        => "word:a symbol:=> word:b symbol:... word:c"
  "$($x),*"         => "symbol:$ ( symbol:$ word:x ) symbol:, symbol:*"
  "1..2 1_0.5e-3kg" => "number:1 symbol:.. number:2 number:1_0.5e-3kg"
  "0xfe-1 2.x"      => "number:0xfe symbol:- number:1 number:2 symbol:. word:x"
  `"a \" ($" ""`    => `string:"a \" ($" string:""`
  "größe→नमस्ते"      => "word:größe symbol:→ word:नमस्ते"
  `a "b\"`          => "t:1:3: this string is never closed"
  "(a [b] (c"       => "t:1:8: this `(` is never closed"
  "(a]"             => "t:1:3: this `]` doesn't match an open bracket"
  "a\n)"            => "t:2:1: this `)` doesn't match an open bracket"
}

test "an emoji is one symbol, and none of it goes to the next word" {
  emoji = each("➡\u{fe0f}", "👍\u{1f3fd}", "🇫🇷", "👩\u{200d}💻")
  expect describe("x{emoji}y") == "word:x symbol:{emoji} word:y"
}

fn chars_with(property: Str) -> List<Char> {
  ranges = unicode.property_ranges(property) else panic("Unicode has this property")
  var chars = List<Char>()
  for range in ranges.chunks(2) {
    for code in range[0]..=range[1] { chars.push(Char(u32(code))) }
  }

  chars
}

test "any symbol keeps what's joined to it, and takes nothing from its neighbors" {
  joined = each("", "\u{338}", "\u{fe0f}\u{20e3}", "\u{1f3fd}")
  for c in chars_with("P") + chars_with("S") {
    if `()[]{}"_`.contains("{c}") { continue }
    expect describe("x {c}{joined}y") == "word:x symbol:{c}{joined} word:y"
  }
}

test "an operator never ends inside a character" {
  for operator in operators {
    (start, last) = (operator[..operator.size - 1], operator[operator.size - 1..])
    expect describe("{operator}\u{338}y") == "symbol:{start} symbol:{last}\u{338} word:y"
  }
}

test "joiners at the end of any symbol are read just as zero-width spaces are" {
  joiners = each("\u{200c}", "\u{200d}", "\u{200d}\u{200c}\u{200d}")
  after = each("", "y", "=")
  spaces = "\u{200b}".repeat(joiners.char_count())
  longer: List<Text> = ["➡\u{fe0f}", "=\u{338}", "👍\u{1f3fd}", "🇫🇷", "👩\u{200d}💻"]
  for symbol in (chars_with("P") + chars_with("S")).map(c => "{c}") + operators + longer {
    if `()[]{}"_`.contains(symbol) { continue }
    trees = tokenize("{symbol}{joiners}{after}", "t")
    expect trees[0] is :token(token) and token.text == symbol
    expect trees == tokenize("{symbol}{spaces}{after}", "t")
  }
}

test "a joiner doesn't split the operator before it, and takes a column" {
  expect describe("a=>\u{200c}b") == "word:a symbol:=> word:b"
  at = tokenize("a=>\u{200c}b", "t")[2].at()
  expect "{at}+{at.offset}" == "t:1:5+6"
}

test "a joiner is kept at the end of a word or a number, and in a string" {
  joiner = each("\u{200c}", "\u{200d}")
  expect describe("a{joiner} 1{joiner} \";{joiner}\"")
    == "word:a{joiner} number:1{joiner} string:\";{joiner}\""
}

test "a byte-order mark isn't part of the first word, and takes no column" {
  expect describe("\u{feff}table t") == "word:table word:t"
  at = tokenize("\u{feff}table t", "t")[0].at()
  expect "{at}+{at.offset}" == "t:1:1+3"
}

test "nothing invisible starts a token, or changes the one after it" {
  before = each("", "a\n", "(a)")
  after = each("", " b", "b", "1", "=>", "[]", `"b"`)
  plain = describe(before + after)
  for c in chars_with("Default_Ignorable_Code_Point") {
    expect describe("{before}{c}{after}") == plain
  }
}

test "what's invisible is kept in a string, and where a word is spelled with it" {
  expect describe("\"\u{feff}\"") == "string:\"\u{feff}\""
  word = each("می\u{200c}روم", "葛\u{e0100}")
  expect describe("{word} b") == "word:{word} word:b"
}

test "positions count lines, characters and bytes" {
  trees = tokenize("é (\r\n  \"a\nb\" c)", "t")
  :group(group) = trees[1] else panic("the second tree is a group")
  places = [
    trees[0].at(),
    group.opened_at,
    group.items[0].at(),
    group.items[1].at(),
    group.closed_at,
  ]
  expect places.map(at => "{at}+{at.offset}").join(" ")
    == "t:1:1+0 t:1:3+3 t:2:3+8 t:3:4+14 t:3:5+15"
}

test "what's rendered reads back as the same tokens" (text: Str) {
  trees = tokenize(text, "t") catch _ { return }
  expect describe(render(trees)) == describe(text)
}

fn shows_nothing(text: Str) -> Bool {
  text.char_list().all(c => c.is_space() or unicode.is_default_ignorable(c))
}

test "each token is where its position says, and nothing visible is left out" (text: Str) {
  trees = tokenize(text, "t") catch _ { return }
  var end = 0
  for piece in flatten(trees) {
    at = piece.at()
    expect shows_nothing(text[end..at.offset])
    end = at.offset + piece.text().size
    expect text[at.offset..end] == piece.text()
    lines = text[..at.offset].split('\n').list()
    expect at.line == lines.size
    expect at.column == lines[lines.size - 1].replace("\u{feff}", "").char_count() + 1
  }

  expect shows_nothing(text[end..])
}

test "nesting has no limit" {
  text = "(".repeat(100_000) + ")".repeat(100_000)
  expect render(tokenize(text, "t")) == text
}
