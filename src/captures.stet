// What a pattern's holes matched.

import ./trees { Token, Tree, is_among, render }

// A hole outside all repetitions has `one` tree. Each repetition around it adds a level of `many`,
// with an item for each round.
pub type Capture = one(Tree) | many(List<Capture>)

Capture is Shown {
  fn text(self) -> Text {
    match self {
      :one(tree) => render([tree])
      :many(items) => "<{items.map(item => item.text()).join(" | ")}>"
    }
  }
}

// Each hole's capture, by its name, in the pattern's order.
pub type Captures = Map<Text, Capture>

// Each of its trees is under exactly `depth` levels of `many`, and there's no deeper level.
pub spec fn Capture.has_depth(self, depth: Int) -> Bool {
  match self {
    :one(_) => depth == 0
    :many(items) => depth > 0 and every item in items { item.has_depth(depth - 1) }
  }
}

// Each of its trees equals one of these, positions and all.
pub spec fn Capture.is_drawn_from(self, trees: [Tree]) -> Bool {
  match self {
    :one(tree) => trees.has(tree)
    :many(items) => every item in items { item.is_drawn_from(trees) }
  }
}

// None of its trees is a bare token with the kind and text of one of these.
pub spec fn Capture.avoids(self, delimiters: [Token]) -> Bool {
  match self {
    :one(tree) => if tree is :token(token) { not is_among(token, delimiters) }
    :many(items) => every item in items { item.avoids(delimiters) }
  }
}

// Each hole has a capture, which is nested as deep as the hole is, and there are no others.
pub spec fn are_nested_as(captures: Captures, depths: Map<Text, Size>) -> Bool {
  captures.keys() == depths.keys() and every name, depth in depths {
    captures.get(name) is some(captured) and captured.has_depth(depth)
  }
}

pub spec fn are_drawn_from(captures: Captures, trees: [Tree]) -> Bool {
  every _, captured in captures { captured.is_drawn_from(trees) }
}

// `delimiters` has a list for each hole, in order, and the hole has taken none of them.
pub spec fn take_none_of(captures: Captures, delimiters: [[Token]]) -> Bool {
  captures.size == delimiters.size
    and every hole in 0..captures.size { captures.values()[hole].avoids(delimiters[hole]) }
}
