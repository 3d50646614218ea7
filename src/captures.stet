// What a pattern's holes matched.

import ./trees { Tree, render }

// A hole outside all repetitions has `one` tree. Each repetition around it adds a level of `many`,
// with an item for each round.
pub type Capture = one(Tree) | many(List<Capture>)

Capture is Shown {
  fn text(self) -> Text {
    match self {
      :one(tree) => render([tree])
      :many(items) => "<{items.map(item => item.text()).join(" | ")}>"
    }
  }
}

// Each hole's capture, by its name, in the pattern's order.
pub type Captures = Map<Text, Capture>
