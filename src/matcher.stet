// Runs a pattern's instructions over flattened input, and backtracks when one doesn't fit.

import bitset { BitSet }
import ./balance { depth_after_piece, depth_at_start, is_deeper_by, is_well_nested }
import ./captures { Capture, Captures, are_drawn_from, are_nested_as, take_none_of }
import ./delimiters { Delimiters }
import ./mismatch { Furthest }
import ./patterns { Expected, Fork, Instruction, Pattern }
import ./trees { Piece, Token, Tree, is_among, skips_stay_inside, trees_at }
import ./well_formed { Scope, keeps_scope }

// An instruction's index, and the index of the piece that it's looking at.
type Step { instruction: Size, piece: Size }

// A fork's other branch, and how long the trail was at the fork.
type Retry { step: Step, trail_size: Size }

// How much of the input a pattern has to match.
type Extent = whole | prefix

// A pattern's last instruction requires the end of the input, so a prefix stops short of it.
fn Extent.instructions_of(self, pattern: Pattern) -> [Instruction] {
  match self {
    :whole => pattern.instructions
    :prefix => pattern.instructions[..pattern.instructions.size - 1]
  }
}

// The `enter`, `leave` and `capture` steps of a way to match, and the index of the piece after it.
type Reading { trail: List<Step>, end: Size }

// The forks that one pattern has reached in one list of pieces, from the piece `first` to `last`.
// What can follow a fork depends only on the piece, so if it's reached there again, it has already
// failed. Skipping it is what keeps the search from taking exponential time.
pub type Visits { first: Size = 0, last: Size = 0, tried: BitSet = BitSet.new() }

pub fn Visits.new() -> Visits { Visits {} }

// What matching found, or else how far it got.
pub type Attempt<Found> = matched(Found) | missed(Furthest)

// All that's proved about the captures of a match.
pub spec fn are_captured_by(captures: Captures, pattern: Pattern, pieces: [Piece]) -> Bool {
  are_nested_as(captures, pattern.depths)
    and are_drawn_from(captures, trees_at(pieces))
    and take_none_of(captures, pattern.hole_delimiters())
}

pub fn attempt(pattern: Pattern, pieces: [Piece]) -> Attempt<Captures> {
  proved require skips_stay_inside(pieces), is_well_nested(pieces)
  claim if result is :matched(captures) { are_captured_by(captures, pattern, pieces) }
  claim if result is :missed(reached) { reached.piece <= pieces.size }
  claim terminates

  var furthest = Furthest {}, visits = Visits()
  reading =
    search(pattern, pieces, 0, :whole, edit visits, edit furthest) else return :missed(furthest)
  :matched(collect(pattern, pieces, reading.trail))
}

// `end` is the index of the piece after those that were matched.
pub data Prefix { captures: Captures, end: Size }

// Matches the pieces from `start`, for as far as the pattern's preferred reading goes.
//
// If the pattern has a keyword, and no attempt starts inside an earlier match, attempts may share
// `visits`. None then repeats another's failures, but a miss may not be the furthest.
pub fn attempt_from(
  pattern: Pattern,
  pieces: [Piece],
  start: Size,
  edit visits: Visits,
) -> Attempt<Prefix> {
  proved require skips_stay_inside(pieces), is_well_nested(pieces)
  proved require start <= pieces.size, pattern.keyword() is not none
  claim if result is :matched(prefix) { start < prefix.end <= pieces.size }
  claim if result is :matched(prefix) { is_deeper_by(pieces, start, prefix.end, 0) }
  claim if result is :matched(prefix) { are_captured_by(prefix.captures, pattern, pieces) }
  claim if result is :missed(reached) { start <= reached.piece <= pieces.size }
  claim terminates

  // The set's memory grows with the distance from `first`, so it starts afresh whenever it can.
  if not (visits.first <= start < visits.last) { visits = Visits { first: start } }

  var furthest = Furthest { piece: start }
  found = search(pattern, pieces, start, :prefix, edit visits, edit furthest)
  visits.last = max(visits.last, furthest.piece)
  reading = found else return :missed(furthest)
  :matched(Prefix { captures: collect(pattern, pieces, reading.trail), end: reading.end })
}

// Returns the preferred way to match.
fn search(
  pattern: Pattern,
  pieces: [Piece],
  start: Size,
  extent: Extent,
  edit visits: Visits,
  edit furthest: Furthest,
) -> Reading? {
  spec fork_visits = (pieces.size + 1) * pattern.fork_count

  proved require skips_stay_inside(pieces), is_well_nested(pieces)
  proved require visits.first <= start <= pieces.size
  claim if result is some(reading) { start <= reading.end <= pieces.size }
  claim if result is some(reading) and pattern.keyword() is not none { start < reading.end }
  claim if result is some(reading) { is_deeper_by(pieces, start, reading.end, 0) }
  claim if result is some(reading) { is_whole_trail(pattern, pieces, reading.trail) }
  claim old furthest.piece <= furthest.piece <= max(old furthest.piece, pieces.size)
  claim terminates

  // The search never takes exponential time. It runs through the instructions at most twice from
  // the start, and from each branch of each fork at each piece.
  claim fetch.calls.size <= (2 * fork_visits + 1) * 2 * pattern.instructions.size

  instructions = extent.instructions_of(pattern)
  var step = Step { instruction: 0, piece: start }, trail = List<Step>(), retries = List<Retry>()

  // The jump that has been taken since the last fork or retry, if any.
  spec var jumped_at = -1

  proof depth_at_start(pieces, start)
  while step.instruction < instructions.size {
    spec branches_left = 2 * untried(visits.tried, fork_visits) + retries.size
    spec fetches_left = (2 * branches_left + 1 + Int(jumped_at == -1)) * pattern.instructions.size
      - min(step.instruction, pattern.instructions.size)

    invariant leads_to(pattern, pieces, trail, step) and can_go_back(pattern, trail, retries)
    invariant step.is_reached_from(start, pattern, pieces)
    invariant every retry in retries { retry.step.is_reached_from(start, pattern, pieces) }

    // The search ends, since it can't jump twice without using up one of a fork's branches.
    invariant jumped_at == -1 or has_no_fork_since_jump(pattern, jumped_at, step)
    invariant fetch.calls.size + fetches_left
      <= (2 * fork_visits + 1) * 2 * pattern.instructions.size
    decreases fetches_left

    prove keeps_scope(
      pattern.instructions,
      pattern.scopes,
      pattern.depths.values(),
      step.instruction,
    )
    proof depth_after_piece(pieces, start, step.piece, pattern.scopes[step.instruction].brackets)
    spec tried_before = visits.tried
    next: Step? = match fetch(instructions, step) {
      :require_next(expected) => step.consume(expected, pieces, edit furthest)
      :capture(hole) => step.capture(pattern.delimiters[hole], pieces, edit trail, edit furthest)
      :enter(_) | :leave(_, _) => {
        trail.push(step)
        Step { ..step, instruction: step.instruction + 1 }
      }
      :fork(fork) => step.branch(fork, pattern, trail.size, edit retries, edit visits)
      :jump(instruction) => Step { ..step, instruction }
    }

    proof if pattern.instructions[step.instruction] is :fork(fork) {
      visit = (step.piece - visits.first) * pattern.fork_count + fork.number
      prove visit < fork_visits
      one_more_tried(tried_before, visits.tried, visit, fork_visits)
    }

    spec jumped_at = match pattern.instructions[step.instruction] {
      :jump(_) => Int(step.instruction)
      :fork(_) => -1
      else => if next is none { -1 } else { jumped_at }
    }

    step = next else {
      retry = try retries.pop()
      trail.truncate(retry.trail_size)
      retry.step
    }
  }

  Reading { trail, end: step.piece }
}

// Returns the step after what's expected, or else notes the miss.
inline fn Step.consume(
  self,
  expected: Expected,
  pieces: [Piece],
  edit furthest: Furthest,
) -> Step? {
  piece = piece_after(expected, pieces, @piece) else {
    furthest.note(@piece, expected)
    return none
  }

  Step { instruction: @instruction + 1, piece }
}

// Gives a hole the next tree and returns the step after it, or else notes the miss.
inline fn Step.capture(
  self,
  delimiters: Delimiters,
  pieces: [Piece],
  edit trail: List<Step>,
  edit furthest: Furthest,
) -> Step? {
  if pieces.get(@piece) is some(:token(token)) and delimiters.has(token) {
    furthest.note_delimiter(@piece, token)
    return none
  }

  next = try @consume(:any_tree, pieces, edit furthest)
  trail.push(self)
  next
}

// Returns a fork's preferred branch and keeps the other to retry, unless it has been here before.
inline fn Step.branch(
  self,
  fork: Fork,
  pattern: Pattern,
  trail_size: Size,
  edit retries: List<Retry>,
  edit visits: Visits,
) -> Step? {
  if not visits.tried.add(visit_number(pattern, fork, @piece - visits.first)) { return none }
  retries.push(Retry { step: Step { ..self, instruction: fork.fallback }, trail_size })
  Step { ..self, instruction: fork.preferred }
}

// A number for each fork at each piece. It's too large for a Size only if a set that held it would
// take petabytes.
fn visit_number(pattern: Pattern, fork: Fork, piece: Size) -> Size {
  piece * pattern.fork_count + fork.number
}

// This is a function so that a claim can count its calls.
inline fn fetch(instructions: [Instruction], step: Step) -> read Instruction {
  require step.instruction < instructions.size
  from instructions

  instructions[step.instruction]
}

// If the input has what's expected at `index`, returns the index of the piece after that.
fn piece_after(expected: Expected, pieces: [Piece], index: Size) -> Size? {
  piece = pieces.get(index) else return if expected == :end_of_input { index } else { none }
  match (expected, piece) {
    (:token(kind, text), :token(token)) if token.kind == kind and token.text == text => index + 1
    (:any_tree, :token(_)) => index + 1
    (:any_tree, :open(_, after)) => after
    (:open(bracket), :open(group, _)) if group.bracket == bracket => index + 1
    (:close(_), :close(_)) => index + 1  // Its kind was tested when it opened.
    else => none
  }
}

// Builds the captures by replaying the trail, so nothing is copied for a path that failed.
fn collect(pattern: Pattern, pieces: [Piece], trail: [Step]) -> Captures {
  proved require is_whole_trail(pattern, pieces, trail)
  claim are_captured_by(result, pattern, pieces)
  claim never panics

  // Each hole has a stack of unfinished lists: one for each repetition that it's in at the moment,
  // above one that will hold its finished capture.
  var stacks = List<List<List<Capture>>>.filled(pattern.depths.size, [[]])
  var entered_at = List<Size>()
  for index, step in trail {
    invariant stacks.size == pattern.depths.size
    invariant every hole, stack in stacks {
      is_stack_in(stack, hole, scope_after(pattern, trail, index))
    }

    invariant every hole, stack in stacks {
      is_stack_of(stack, pattern.depths.values()[hole], trees_at(pieces))
    }

    invariant every hole, stack in stacks { stack_avoids(stack, pattern.delimiters[hole].tokens) }

    prove keeps_scope(
      pattern.instructions,
      pattern.scopes,
      pattern.depths.values(),
      step.instruction,
    )
    match pattern.instructions[step.instruction] {
      :capture(hole) => add_to_top(edit stacks[hole], :one(tree_at(pieces[step.piece])))
      :enter(holes) => {
        entered_at.push(step.piece)
        for edit stack in stacks[holes.first..holes.end] { stack.push([]) }
      }
      :leave(holes, mark) => {
        // `$($($x),*);*` fits empty input as no rows or as one empty row. It means no rows.
        has_no_rounds = entered_at.pop() == step.piece and mark != :one_or_more
        for edit stack in stacks[holes.first..holes.end] {
          rounds = stack.pop() else panic("a repetition is entered before it's left")
          add_to_top(edit stack, :many(if has_no_rounds { [] } else { rounds }))
        }
      }
      :require_next(_) | :fork(_) | :jump(_) => panic("the trail has no such steps")
    }
  }

  spec finished = stacks
  var captures = Captures()
  for hole, name in pattern.depths.keys() {
    invariant stacks.size == pattern.depths.size
    invariant every later in hole..stacks.size { stacks[later] == finished[later] }
    invariant captures.keys() == pattern.depths.keys()[..hole]
    invariant every earlier in 0..hole {
      captures.values()[earlier].has_depth(pattern.depths.values()[earlier])
        and captures.values()[earlier].avoids(pattern.delimiters[earlier].tokens)
    }

    invariant are_drawn_from(captures, trees_at(pieces))

    captures[name] = stacks[hole][0].pop() else panic("a match gives each hole a capture")
  }

  captures
}

fn add_to_top(edit stack: List<List<Capture>>, take item: Capture) {
  stack[stack.size - 1].push(item)
}

fn tree_at(piece: Piece) -> Tree {
  match piece {
    :token(token) => :token(token)
    :open(group, _) => :group(group)
    :close(_) => panic("a hole never matches a closing bracket")
  }
}

// The rest of this file is for the proofs above.

// An instruction's scope, apart from its brackets, which a trail doesn't record.
spec fn scope_at(pattern: Pattern, instruction: Int) -> Scope? {
  Scope { ..try pattern.scopes.get(instruction), brackets: 0 }
}

// The scope that the first `count` steps of a trail lead to.
spec fn scope_after(pattern: Pattern, trail: [Step], count: Int) -> Scope {
  last = trail.get(count - 1) else return Scope {}
  scope_at(pattern, last.instruction + 1) else Scope {}
}

// The trail is a path to the step's instruction, and each capture has a tree that it may take.
spec fn leads_to(pattern: Pattern, pieces: [Piece], trail: [Step], step: Step) -> Bool {
  is_trail(pattern, trail)
    and scope_at(pattern, step.instruction) == scope_after(pattern, trail, trail.size)
    and every taken in trail { captures_a_tree(pattern, pieces, taken) }
}

// Each retry keeps a part of the trail that leads to it, and a later one keeps at least as much.
spec fn can_go_back(pattern: Pattern, trail: [Step], retries: [Retry]) -> Bool {
  (every retry in retries {
    retry.trail_size <= trail.size
      and scope_at(pattern, retry.step.instruction) == scope_after(pattern, trail, retry.trail_size)
  })
    and every j in 0..retries.size {
      every i in 0..j { retries[i].trail_size <= retries[j].trail_size }
    }
}

// Since `start`, the input has gone into as many groups as the pattern has. If there's a keyword,
// it was read before anything else happened.
spec fn Step.is_reached_from(self, start: Int, pattern: Pattern, pieces: [Piece]) -> Bool {
  start <= @piece <= pieces.size
    and pattern.scopes.get(@instruction) is some(scope)
    and is_deeper_by(pieces, start, @piece, scope.brackets)
    and (pattern.keyword() is none or @instruction == 0 or start < @piece)
}

// The step has come straight from the target of the jump at `jumped_at`.
spec fn has_no_fork_since_jump(pattern: Pattern, jumped_at: Int, step: Step) -> Bool {
  pattern.instructions.get(jumped_at) is some(:jump(target))
    and target <= step.instruction < jumped_at
    and every between in target..step.instruction { pattern.instructions[between] is not :fork(_) }
}

// Each step enters, leaves or captures, in the scope that the steps before it led to.
spec fn is_trail(pattern: Pattern, trail: [Step]) -> Bool {
  every index, step in trail {
    pattern.instructions.get(step.instruction) is some(:capture(_) | :enter(_) | :leave(_, _))
      and scope_at(pattern, step.instruction) == scope_after(pattern, trail, index)
  }
}

// If the step captures, there's a tree at its piece, which isn't one of the hole's delimiters.
spec fn captures_a_tree(pattern: Pattern, pieces: [Piece], step: Step) -> Bool {
  if pattern.instructions.get(step.instruction) is some(:capture(hole)) {
    match pieces.get(step.piece) {
      some(:token(token)) =>
        pattern.delimiters.get(hole) is some(delimiters) and not is_among(token, delimiters.tokens)
      some(:open(_, _)) => true
      some(:close(_)) | none => false
    }
  }
}

spec fn is_whole_trail(pattern: Pattern, pieces: [Piece], trail: [Step]) -> Bool {
  is_trail(pattern, trail)
    and scope_after(pattern, trail, trail.size) == Scope { finished: pattern.depths.size }
    and every step in trail { captures_a_tree(pattern, pieces, step) }
}

// A hole's stack has as many lists as the scope calls for, and its capture if that's finished.
spec fn is_stack_in(stack: [List<Capture>], hole: Int, scope: Scope) -> Bool {
  stack.size == 1 + scope.level(hole) and (hole >= scope.finished or stack[0].size > 0)
}

// Each list's items are a level shallower than those of the list below it.
spec fn is_stack_of(stack: [List<Capture>], depth: Int, trees: [Tree]) -> Bool {
  every level, items in stack {
    every item in items { item.has_depth(depth - level) and item.is_drawn_from(trees) }
  }
}

spec fn stack_avoids(stack: [List<Capture>], delimiters: [Token]) -> Bool {
  every items in stack {
    every item in items { item.avoids(delimiters) }
  }
}

spec fn is_tried(tried: BitSet, visit: Int) -> Bool {
  0 <= visit <= Int.max_value() and tried.has(visit)
}

spec fn untried(tried: BitSet, visits: Int) -> Int {
  range_list(0, visits).count(visit => not is_tried(tried, visit))
}

proof fn one_more_tried(before: BitSet, after: BitSet, added: Size, visits: Int) {
  require every n: Int { after.has(n) == (n == added or before.has(n)) }
  claim untried(after, visits)
    == untried(before, visits) - Int(added < visits and not before.has(added))

  if visits > 0 { one_more_tried(before, after, added, visits - 1) }
}
