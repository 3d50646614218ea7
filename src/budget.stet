// Counts what a template would write, so that one which passes the limit is never built.

import ./captures { Captures }
import ./filling { FillError, current, round_count }
import ./syntax { Element, Repetition }
import ./trees { Tree, flatten }

// A number of tokens and brackets.
pub type Limit = Int where it >= 0

// How many more tokens and brackets may be written, or none once the limit has been passed.
pub data Budget { left: Limit? }

pub fn Budget.is_overdrawn(self) -> Bool { @left is none }

// Takes off what filling the elements would write. It carries on once it's overdrawn, since a
// template that can't be filled has to fail as that.
pub fn Budget.pay_for(edit self, elements: [Element], captures: Captures, rounds: [Int])
    fails FillError {
  for element in elements {
    match element {
      :literal(_) => @spend(1)
      :hole(hole) => {
        :one(tree) = current(hole, captures, rounds) else panic("a hole is used deep enough")
        @pay_for_tree(tree)
      }
      :brackets(inner) => {
        @spend(2)
        @pay_for(inner.body, captures, rounds)
      }
      :repetition(inner) => @pay_for_rounds(inner, captures, rounds)
    }
  }
}

fn Budget.pay_for_rounds(edit self, repetition: Repetition, captures: Captures, rounds: [Int])
    fails FillError {
  for round in 0..round_count(repetition, captures, rounds) {
    if round > 0 and repetition.separator is not none { @spend(1) }
    @pay_for(repetition.body, captures, rounds + [round])
  }
}

fn Budget.pay_for_tree(edit self, tree: Tree) {
  // Measuring a large group in each of many rounds would take as long as copying it.
  if @is_overdrawn() { return }

  match tree {
    :token(_) => @spend(1)
    :group(group) => @spend(2 + flatten(group.items).size)
  }
}

fn Budget.spend(edit self, count: Limit) {
  if @left is some(left) { @left = Limit.of(left - count) }
}
