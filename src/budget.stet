// Counts what a template would write, so that one which passes the limit is never built.

import ./captures { Captures }
import ./filling {
  FillError, can_fill, can_fill_rounds, current, lexemes_due, lexemes_of_rounds, longest,
  round_count,
}
import ./parts { has_parts, has_rounds }
import ./syntax { Element, Repetition }
import ./trees { Tree, flatten, lexemes_of }

// A number of tokens and brackets.
pub type Limit = Int where it >= 0

// How many more tokens and brackets may be written, or none once the limit has been passed.
pub data Budget { left: Limit? }

pub fn Budget.is_overdrawn(self) -> Bool { @left is none }

// It has exactly `count` less than it had before, or is overdrawn if it didn't have that many.
pub spec fn Budget.has_spent(self, before: Budget, count: Int) -> Bool {
  if before.left is some(had) and count <= had {
    @left is some(left) and left == had - count
  } else {
    @left is none
  }
}

// Takes off what filling the elements would write. It carries on once it's overdrawn, since a
// template that can't be filled has to fail as that.
pub fn Budget.pay_for(edit self, elements: [Element], captures: Captures, rounds: [Int])
    fails FillError {
  proved require has_parts(elements, captures, rounds)
  claim succeeds == can_fill(elements, captures, rounds)
  claim if succeeds {
    @has_spent(old self, lexemes_due(elements, captures, rounds, none).size)
  }

  for element in elements {
    match element {
      :literal(_) => @spend(1)
      :hole(hole) => {
        :one(tree) = current(hole, captures, rounds) else panic("a hole is used deep enough")
        @pay_for_tree(tree)
      }
      :brackets(inner) => {
        @spend(2)
        @pay_for(inner.body, captures, rounds)
      }
      :repetition(inner) => @pay_for_rounds(inner, captures, rounds)
    }
  }
}

fn Budget.pay_for_rounds(edit self, repetition: Repetition, captures: Captures, rounds: [Int])
    fails FillError {
  spec count = longest(repetition.body, captures, rounds)

  proved require has_rounds(repetition, captures, rounds)
  claim succeeds == can_fill_rounds(repetition, captures, rounds)
  claim if succeeds {
    @has_spent(old self, lexemes_of_rounds(repetition, captures, rounds, none, count).size)
  }

  for round in 0..round_count(repetition, captures, rounds) {
    // The rounds so far have been paid for.
    invariant @has_spent(
      old self,
      lexemes_of_rounds(repetition, captures, rounds, none, round).size,
    )

    if round > 0 and repetition.separator is not none { @spend(1) }
    @pay_for(repetition.body, captures, rounds + [round])
  }
}

fn Budget.pay_for_tree(edit self, tree: Tree) {
  claim @has_spent(old self, lexemes_of([tree]).size)

  // Measuring a large group in each of many rounds would take as long as copying it.
  if @is_overdrawn() { return }

  match tree {
    :token(_) => @spend(1)
    :group(group) => @spend(2 + flatten(group.items).size)
  }
}

fn Budget.spend(edit self, count: Limit) {
  if @left is some(left) { @left = Limit.of(left - count) }
}
