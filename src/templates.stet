// Checks that a template agrees with its pattern.

import ./refusal { Refusal, TooShallow }
import ./syntax { Element }

// `depths` has the depth of each of the pattern's holes, and `level` is how many of the template's
// repetitions the elements are inside.
pub fn check_against(elements: [Element], depths: Map<Text, Size>, level: Int) fails Refusal {
  for element in elements {
    match element {
      :literal(_) => {}
      :hole(hole) => {
        depth = depths.get(hole.name)
          else fail Refusal { at: hole.at, reason: :unknown_hole(hole.name) }
        if depth > level {
          shallow = TooShallow { name: hole.name, captured_at: depth, used_at: level }
          fail Refusal { at: hole.at, reason: :too_shallow(shallow) }
        }
      }
      :brackets(inner) => check_against(inner.body, depths, level)
      :repetition(inner) => {
        check_against(inner.body, depths, level + 1)

        // Only a capture that's still a list here can say how many rounds there are.
        if not has_deeper_hole(inner.body, depths, level) {
          fail Refusal { at: inner.at, reason: :nothing_repeats }
        }
      }
    }
  }
}

fn has_deeper_hole(elements: [Element], depths: Map<Text, Size>, level: Int) -> Bool {
  for element in elements {
    is_found = match element {
      :literal(_) => false
      :hole(hole) => depths.get(hole.name) is some(depth) and depth > level
      :brackets(inner) => has_deeper_hole(inner.body, depths, level)
      :repetition(inner) => has_deeper_hole(inner.body, depths, level)
    }

    if is_found { return true }
  }

  false
}
