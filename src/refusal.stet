// Why a pattern or a template is refused when it's defined.

import ./trees { Position }

// How deep brackets and repetitions may nest in a pattern or a template. They're walked by
// recursion, so this keeps a hostile one from overflowing the stack. Input has no such limit.
pub const max_nesting = 200

pub type Reason =
  | stray_dollar
  | missing_mark
  | ambiguous_marks
  | joined_mark
  | separator_on_optional
  | nested_too_deep
  | duplicate_hole(Text)
  | endless_repetition
  | unknown_hole(Text)
  | too_shallow(TooShallow)
  | nothing_repeats

// How many repetitions a hole is inside in the pattern, and in the template.
pub data TooShallow { name: Text, captured_at: Int, used_at: Int }

pub data Refusal { at: Position, reason: Reason }

Refusal is Shown {
  fn text(self) -> Text { "{@at}: {explain(@reason)}" }
}

fn explain(reason: Reason) -> Text {
  match reason {
    :stray_dollar => "`$` needs a name or `(` after it; write `$$` for a dollar sign"
    :missing_mark =>
      "this repetition needs `*`, `+` or `?` after it, or one separator and then that"
    :ambiguous_marks =>
      "either of these marks could end the repetition; put `$` before the one that's a plain token"
    :joined_mark => "this mark runs into the symbol after it; put a space before the `=`"
    :separator_on_optional => "a `?` repetition has at most one round, so it can't have a separator"
    :nested_too_deep => "brackets and repetitions are nested more than {max_nesting} deep"
    :duplicate_hole(name) => "the pattern already has a hole named `${name}`"
    :endless_repetition =>
      "this repetition has no separator and its body can match nothing, so it could repeat forever"
    :unknown_hole(name) => "the pattern has no hole named `${name}`"
    :too_shallow(hole) => {
      captured = hole.captured_at.with_noun("repetition", "repetitions")
      "`${hole.name}` is captured inside {captured}, but used inside only {hole.used_at}"
    }
    :nothing_repeats => "no capture in this repetition repeats at this depth"
  }
}
