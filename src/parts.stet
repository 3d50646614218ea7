// Why filling a checked template finds every part of a capture that it looks for. Only proofs use
// this.

import ./captures { Captures, are_nested_as }
import ./filling { all_have_length, longest, part_of, sizes_in }
import ./syntax { Element, Repetition, hole_names }
import ./templates { any_hole_is_deeper, is_deep_enough, is_driven }

// Each hole comes down to one tree, and each repetition has a list to step through.
pub spec fn has_parts(elements: [Element], captures: Captures, rounds: [Int]) -> Bool {
  every element in elements {
    match element {
      :literal(_) => true
      :hole(hole) => part_of(captures, hole.name, rounds) is some(:one(_))
      :brackets(inner) => has_parts(inner.body, captures, rounds)
      :repetition(inner) => has_rounds(inner, captures, rounds)
    }
  }
}

pub spec fn has_rounds(repetition: Repetition, captures: Captures, rounds: [Int]) -> Bool {
  count = longest(repetition.body, captures, rounds)
  all_are_present(repetition.body, captures, rounds)
    and not sizes_in(repetition.body, captures, rounds).is_empty()
    and if all_have_length(repetition.body, captures, rounds, count) {
      every round in 0..count { has_parts(repetition.body, captures, rounds + [round]) }
    }
}

pub spec fn all_are_present(elements: [Element], captures: Captures, rounds: [Int]) -> Bool {
  every name in hole_names(elements) { part_of(captures, name, rounds) is not none }
}

pub proof fn outer_parts_are_present(captures: Captures, name: Text, rounds: [Int]) {
  require part_of(captures, name, rounds) is not none
  claim captures.has(name)
  claim every count in 0..=rounds.size { part_of(captures, name, rounds[..count]) is not none }

  if not rounds.is_empty() {
    outer_parts_are_present(captures, name, rounds[..rounds.size - 1])
  }
}

pub proof fn checked_template_has_parts(
  template: [Element],
  captures: Captures,
  depths: Map<Text, Size>,
) {
  require is_deep_enough(template, depths, 0), is_driven(template, depths, 0)
  require are_nested_as(captures, depths)
  claim has_parts(template, captures, [])

  holes_are_known(template, depths, 0)
  has_parts_in_rounds(template, captures, depths, [])
}

// Each round has taken one level off each hole's capture, until there were none left.
spec fn parts_have_depths(
  elements: [Element],
  captures: Captures,
  depths: Map<Text, Size>,
  rounds: [Int],
) -> Bool {
  every name in hole_names(elements) {
    depths.get(name) is some(depth)
      and part_of(captures, name, rounds) is some(part)
      and part.has_depth(max(depth - rounds.size, 0))
  }
}

proof fn holes_are_known(elements: [Element], depths: Map<Text, Size>, level: Int) {
  require is_deep_enough(elements, depths, level)
  claim every name in hole_names(elements) { depths.has(name) }

  if elements.last() is some(last) {
    holes_are_known(elements[..elements.size - 1], depths, level)
    if last is :brackets(inner) { holes_are_known(inner.body, depths, level) }
    if last is :repetition(inner) { holes_are_known(inner.body, depths, level + 1) }
  }
}

proof fn deeper_hole_is_named(elements: [Element], depths: Map<Text, Size>, level: Int) {
  claim if any_hole_is_deeper(elements, depths, level) {
    any name in hole_names(elements) { depths.get(name) is some(depth) and depth > level }
  }

  if elements.last() is some(last) {
    deeper_hole_is_named(elements[..elements.size - 1], depths, level)
    if last is :brackets(inner) { deeper_hole_is_named(inner.body, depths, level) }
    if last is :repetition(inner) { deeper_hole_is_named(inner.body, depths, level) }
  }
}

proof fn every_list_is_measured(elements: [Element], captures: Captures, rounds: [Int]) {
  claim every name in hole_names(elements) {
    if part_of(captures, name, rounds) is some(:many(items)) {
      sizes_in(elements, captures, rounds).has(items.size)
    }
  }

  if elements.last() is some(last) {
    every_list_is_measured(elements[..elements.size - 1], captures, rounds)
    if last is :brackets(inner) { every_list_is_measured(inner.body, captures, rounds) }
    if last is :repetition(inner) { every_list_is_measured(inner.body, captures, rounds) }
  }
}

proof fn has_parts_in_rounds(
  elements: [Element],
  captures: Captures,
  depths: Map<Text, Size>,
  rounds: [Int],
) {
  require is_deep_enough(elements, depths, rounds.size), is_driven(elements, depths, rounds.size)
  require parts_have_depths(elements, captures, depths, rounds)
  claim has_parts(elements, captures, rounds)

  if elements.last() is some(last) {
    has_parts_in_rounds(elements[..elements.size - 1], captures, depths, rounds)
    if last is :brackets(inner) { has_parts_in_rounds(inner.body, captures, depths, rounds) }
    if last is :repetition(inner) {
      deeper_hole_is_named(inner.body, depths, rounds.size)
      every_list_is_measured(inner.body, captures, rounds)
      count = longest(inner.body, captures, rounds)
      if all_have_length(inner.body, captures, rounds, count) {
        prove every round in 0..count { has_parts(inner.body, captures, rounds + [round]) } by {
          has_parts_in_rounds(inner.body, captures, depths, rounds + [round])
        }
      }
    }
  }
}
