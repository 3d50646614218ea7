// Checks a pattern, and compiles it into instructions for the matcher.

import ./refusal { Refusal, max_nesting }
import ./delimiters { Delimiters, Level }
import ./syntax {
  Element, Mark, Repetition, element_count, first_literal, height, hole_names, hole_delimiters,
}
import ./trees { Bracket, Kind, Token, Tree }
import ./well_formed { Scope, Span, keeps_scope, loops_by_forks }

pub type Pattern {
  // How many repetitions each hole is inside. A hole's number is its place in this map.
  pub readonly depths: Map<Text, Size>,
  // What each hole may not take, by its number.
  internal readonly delimiters: List<Delimiters>,
  internal readonly instructions: List<Instruction>,
  internal readonly fork_count: Size,
  internal readonly scopes: ProofOnly<List<Scope>>,
}
  claim @delimiters.size == @depths.size
  claim @instructions.last() is some(:require_next(:end_of_input))
  claim @scopes.size == @instructions.size + 1
  claim @scopes.first() == Scope {} and @scopes.last() == Scope { finished: @depths.size }
  claim every at in 0..@instructions.size {
    keeps_scope(@instructions, @scopes, @depths.values(), at)
  }
  claim every at in 0..@instructions.size { loops_by_forks(@instructions, @fork_count, at) }

// A pattern that's partly compiled.
type Compiler {
  depths: Map<Text, Size> = Map(),
  delimiters: List<Delimiters> = [],
  instructions: List<Instruction> = [],
  fork_count: Size = 0,
  scopes: ProofOnly<List<Scope>> = proof_only([Scope {}]),
}

// What a pattern needs next.
pub type Expected =
  | token(Kind, Text)
  | any_tree
  | tree_other_than(Kind, Text)  // A hole met this token, which separates or closes a repetition.
  | open(Bracket)
  | close(Bracket)
  | end_of_input

pub type Instruction =
  | require_next(Expected)
  | capture(Size)  // Gives the next tree to this hole, unless it's one of the hole's delimiters.
  | enter(Holes)
  | leave(Holes, Mark)
  | fork(Fork)
  | jump(Size)

// The numbers of the holes inside a repetition are `first..end`.
pub data Holes { first: Size, end: Size }

// Goes on at `preferred`, and comes back to try `fallback` if that leads to no match.
pub data Fork { number: Size, preferred: Size, fallback: Size }

pub fn Pattern.new(trees: [Tree]) -> Pattern fails Refusal {
  claim if succeeds { has_depths(syntax.parse(trees), result.depths, 0) }
  claim if succeeds { result.depths.keys() == hole_names(syntax.parse(trees)) }
  claim if succeeds {
    result.hole_delimiters() == hole_delimiters(syntax.parse(trees), [], none)
  }

  claim if succeeds {
    result.fork_count <= result.instructions.size <= 6 * element_count(syntax.parse(trees)) + 1
  }

  claim terminates
  claim never panics except ["deep recursion"]

  var compiler = Compiler {}
  compiler.compile(syntax.parse(trees), 0, Delimiters())
  compiler.emit(:require_next(:end_of_input))
  Compiler { depths, delimiters, instructions, fork_count, scopes } = take compiler
  Pattern { depths, delimiters, instructions, fork_count, scopes }
}

// The kind and text of the token that the pattern begins with, if it spells one out.
internal fn Pattern.keyword(self) -> (Kind, Text)? {
  if @instructions.first() is some(:require_next(:token(kind, text))) { (kind, text) } else { none }
}

// `around` has the delimiters of the repetitions around the elements, back to the nearest brackets.
fn Compiler.compile(edit self, elements: [Element], depth: Size, around: Delimiters) fails Refusal {
  proved require @is_ready_for(hole_names(elements).size, depth)
  proved require depth + height(elements) <= max_nesting
  claim if succeeds { has_depths(elements, @depths, depth) }
  claim if succeeds {
    @depths.keys() == (old @depths).keys() + hole_names(elements)
  }

  claim if succeeds {
    tokens_of(@delimiters)
      == tokens_of(old @delimiters) + hole_delimiters(elements, around.tokens, none)
  }

  claim if succeeds { @extends(old self, depth) }
  claim if succeeds {
    @instructions.size <= old @instructions.size + 6 * element_count(elements)
  }

  var level = Level(elements, around)
  for index, element in elements {
    invariant @depths.keys() == (old @depths).keys() + hole_names(elements[..index])
    invariant tokens_of(@delimiters)
      == tokens_of(old @delimiters)
        + hole_delimiters(elements[..index], around.tokens, first_literal(elements[index..]))
    invariant level.elements == elements and level.around.tokens == around.tokens
    invariant @extends(old self, depth)

    spec before = @depths
    prove hole_names(elements[..=index]).size <= hole_names(elements).size
    match element {
      :literal(token) => @emit(:require_next(:token(token.kind, token.text)))
      :hole(hole) => {
        if @depths.has(hole.name) {
          fail Refusal { at: hole.at, reason: :duplicate_hole(hole.name) }
        }

        @emit(:capture(@depths.size))
        @depths[hole.name] = depth
        @delimiters.push(around)
      }
      :brackets(inner) => {
        @emit(:require_next(:open(inner.bracket)))
        @compile(inner.body, depth, Delimiters())
        @emit(:require_next(:close(inner.bracket)))
      }
      :repetition(inner) => @compile_repetition(inner, depth, level.delimiters_inside(inner, index))
    }

    proof depths_stay_right(elements[..index], before, @depths, depth)
  }
}

// `inside` has the delimiters for its body. The instructions are:
//
//          enter
//          fork to body or exit        unless the mark is `+`
//   body:  …
//          fork to again or exit       this and the next two, unless the mark is `?`
//   again: the separator, if any
//          jump to body
//   exit:  leave
fn Compiler.compile_repetition(edit self, repetition: Repetition, depth: Size, inside: Delimiters)
    fails Refusal {
  proved require @is_ready_for(hole_names(repetition.body).size, depth)
  proved require depth + height(repetition.body) < max_nesting
  claim if succeeds { has_depths(repetition.body, @depths, depth + 1) }
  claim if succeeds {
    @depths.keys() == (old @depths).keys() + hole_names(repetition.body)
  }

  claim if succeeds {
    tokens_of(@delimiters)
      == tokens_of(old @delimiters) + hole_delimiters(repetition.body, inside.tokens, none)
  }

  claim if succeeds { @extends(old self, depth) }
  claim if succeeds {
    @instructions.size <= old @instructions.size + 6 + 6 * element_count(repetition.body)
  }

  if could_repeat_forever(repetition) {
    fail Refusal { at: repetition.at, reason: :endless_repetition }
  }

  first_hole = @depths.size
  entrance = @reserve()

  // The `enter` is only written at the end, but its scope starts here.
  spec span = Span { first: first_hole, end: first_hole + hole_names(repetition.body).size }
  @scopes = proof_only(@scopes[..=entrance] + [@scopes[entrance].inside(span)])

  var forks = List<Size>()
  if repetition.mark != :one_or_more { forks.push(@reserve()) }
  body = @instructions.size
  @compile(repetition.body, depth + 1, inside)
  if repetition.mark != :zero_or_one {
    forks.push(@reserve())
    if repetition.separator is some(token) { @emit(:require_next(:token(token.kind, token.text))) }

    @emit(:jump(body))
  }

  exit = @instructions.size
  spec unpatched = @instructions
  spec earlier_forks = @fork_count
  for index, at in forks {
    invariant @instructions.size == exit and @fork_count == earlier_forks + index
    invariant every i in 0..exit {
      if forks[..index].has(i) {
        @instructions[i] is :fork(fork)
          and fork.number < @fork_count
          and (fork.preferred == exit or fork.preferred == i + 1)
          and (fork.fallback == exit or fork.fallback == i + 1)
      } else {
        @instructions[i] == unpatched[i]
      }
    }

    (preferred, fallback) = if is_bare_run(repetition) { (exit, at + 1) } else { (at + 1, exit) }
    @instructions[at] = :fork(Fork { number: @fork_count, preferred, fallback })
    @fork_count += 1
  }

  holes = Holes { first: first_hole, end: @depths.size }
  @instructions[entrance] = :enter(holes)
  @emit(:leave(holes, repetition.mark))
}

fn Compiler.emit(edit self, take instruction: Instruction) {
  @scopes = proof_only(@scopes + [@scope().after(instruction)])
  @instructions.push(instruction)
}

// Leaves room for an instruction that depends on what comes after it, and returns its index.
fn Compiler.reserve(edit self) -> Size {
  @emit(:jump(0))
  @instructions.size - 1
}

// `$($x)*` and `$($x)+` match almost anything, so they stop as soon as they can. If they were
// greedy, the first run in `$($then)* $(else $($other)*)?` would swallow the `else`.
fn is_bare_run(repetition: Repetition) -> Bool {
  repetition.body is [:hole(_)] and repetition.separator is none and repetition.mark != :zero_or_one
}

fn could_repeat_forever(repetition: Repetition) -> Bool {
  repetition.mark != :zero_or_one and repetition.separator is none and can_be_empty(repetition.body)
}

fn can_be_empty(elements: [Element]) -> Bool {
  elements.all(
    element => element is :repetition(inner)
      and (inner.mark != :one_or_more or can_be_empty(inner.body))
  )
}

// `depths` has each hole, with the number of repetitions that it's inside.
pub spec fn has_depths(elements: [Element], depths: Map<Text, Size>, level: Int) -> Bool {
  every element in elements {
    match element {
      :literal(_) => true
      :hole(hole) => depths.get(hole.name) is some(depth) and depth == level
      :brackets(inner) => has_depths(inner.body, depths, level)
      :repetition(inner) => has_depths(inner.body, depths, level + 1)
    }
  }
}

// What each hole may not take, in the order that the holes are written.
pub spec fn Pattern.hole_delimiters(self) -> [[Token]] { tokens_of(@delimiters) }

spec fn tokens_of(delimiters: [Delimiters]) -> [[Token]] { delimiters.map(one => one.tokens[..]) }

// The scope of the next instruction.
spec fn Compiler.scope(self) -> Scope { @scopes.last() else Scope {} }

// It's inside `depth` repetitions, each of which has the next `hole_count` holes.
spec fn Compiler.is_ready_for(self, hole_count: Int, depth: Int) -> Bool {
  @scopes.size == @instructions.size + 1
    and @fork_count <= @instructions.size
    and @scope().brackets >= 0
    and @scope().open.size == depth
    and (depth > 0 or @scope().finished == @depths.size)
    and every span in @scope().open {
      span.first <= @depths.size and @depths.size + hole_count <= span.end
    }
}

// It has added some whole elements to what it had before, and their instructions are well formed.
spec fn Compiler.extends(self, before: Compiler, depth: Int) -> Bool {
  start = before.instructions.size
  before.instructions.is_prefix_of(@instructions)
    and before.scopes.is_prefix_of(@scopes)
    and before.depths.values().is_prefix_of(@depths.values())
    and keeps_depths(before.depths, @depths)
    and 0 <= @fork_count - before.fork_count <= @instructions.size - start
    and @scopes.size == @instructions.size + 1
    and @scope()
      == (if depth == 0 {
        Scope { ..before.scope(), finished: @depths.size }
      } else {
        before.scope()
      })
    and every hole in before.depths.size..@depths.size { @depths.values()[hole] >= depth }
    and every at in start..@instructions.size {
      keeps_scope(@instructions, @scopes, @depths.values(), at)
    }
    and every at in start..@instructions.size { loops_by_forks(@instructions, @fork_count, at) }
    and every at in start..@instructions.size {
      if @instructions[at] is :jump(target) { target >= start }
    }
}

spec fn keeps_depths(before: Map<Text, Size>, after: Map<Text, Size>) -> Bool {
  every name, depth in before { after.get(name) == depth }
}

proof fn depths_stay_right(
  elements: [Element],
  before: Map<Text, Size>,
  after: Map<Text, Size>,
  level: Int,
) {
  require has_depths(elements, before, level), keeps_depths(before, after)
  claim has_depths(elements, after, level)

  if elements.last() is some(last) {
    depths_stay_right(elements[..elements.size - 1], before, after, level)
    if last is :brackets(inner) { depths_stay_right(inner.body, before, after, level) }
    if last is :repetition(inner) { depths_stay_right(inner.body, before, after, level + 1) }
  }
}
