// Checks that a template agrees with its pattern.

import ./refusal { Refusal, TooShallow, max_nesting }
import ./syntax { Element, height, hole_names }

// `depths` has the depth of each of the pattern's holes, and `level` is how many of the template's
// repetitions the elements are inside.
pub fn check_against(elements: [Element], depths: Map<Text, Size>, level: Int) fails Refusal {
  proved require level + height(elements) <= max_nesting
  claim succeeds == (is_deep_enough(elements, depths, level) and is_driven(elements, depths, level))
  claim if succeeds {
    every name in hole_names(elements) { depths.has(name) }
  }

  for element in elements {
    match element {
      :literal(_) => {}
      :hole(hole) => {
        depth = depths.get(hole.name)
          else fail Refusal { at: hole.at, reason: :unknown_hole(hole.name) }
        if depth > level {
          shallow = TooShallow { name: hole.name, captured_at: depth, used_at: level }
          fail Refusal { at: hole.at, reason: :too_shallow(shallow) }
        }
      }
      :brackets(inner) => check_against(inner.body, depths, level)
      :repetition(inner) => {
        check_against(inner.body, depths, level + 1)

        // Only a capture that's still a list here can say how many rounds there are.
        if not has_deeper_hole(inner.body, depths, level) {
          fail Refusal { at: inner.at, reason: :nothing_repeats }
        }
      }
    }
  }
}

fn has_deeper_hole(elements: [Element], depths: Map<Text, Size>, level: Int) -> Bool {
  claim result == any_hole_is_deeper(elements, depths, level)

  for element in elements {
    is_found = match element {
      :literal(_) => false
      :hole(hole) => depths.get(hole.name) is some(depth) and depth > level
      :brackets(inner) => has_deeper_hole(inner.body, depths, level)
      :repetition(inner) => has_deeper_hole(inner.body, depths, level)
    }

    if is_found { return true }
  }

  false
}

// Each hole is one of the pattern's, and is inside at least as many repetitions as it is there.
pub spec fn is_deep_enough(elements: [Element], depths: Map<Text, Size>, level: Int) -> Bool {
  every element in elements {
    match element {
      :literal(_) => true
      :hole(hole) => depths.get(hole.name) is some(depth) and depth <= level
      :brackets(inner) => is_deep_enough(inner.body, depths, level)
      :repetition(inner) => is_deep_enough(inner.body, depths, level + 1)
    }
  }
}

// Each repetition has a capture to step through.
pub spec fn is_driven(elements: [Element], depths: Map<Text, Size>, level: Int) -> Bool {
  every element in elements {
    match element {
      :literal(_) | :hole(_) => true
      :brackets(inner) => is_driven(inner.body, depths, level)
      :repetition(inner) =>
        any_hole_is_deeper(inner.body, depths, level) and is_driven(inner.body, depths, level + 1)
    }
  }
}

pub spec fn any_hole_is_deeper(elements: [Element], depths: Map<Text, Size>, level: Int) -> Bool {
  any element in elements {
    match element {
      :literal(_) => false
      :hole(hole) => depths.get(hole.name) is some(depth) and depth > level
      :brackets(inner) => any_hole_is_deeper(inner.body, depths, level)
      :repetition(inner) => any_hole_is_deeper(inner.body, depths, level)
    }
  }
}
