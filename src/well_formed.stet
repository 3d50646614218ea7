// What the matcher relies on in a pattern's instructions. Only proofs use this.

import ./patterns { Holes, Instruction }

// A fork has one of the pattern's numbers. A jump goes back to before a fork, and not into the
// middle of another loop. So the search can't go round without passing a fork.
pub spec fn loops_by_forks(instructions: [Instruction], fork_count: Int, at: Int) -> Bool {
  match instructions.get(at) {
    some(:fork(fork)) => fork.number < fork_count
    some(:jump(target)) => (any between in target..at { instructions[between] is :fork(_) })
      and every between in target..at {
        if instructions[between] is :jump(inner) { inner >= target }
      }
    else => true
  }
}

// Where an instruction is in its pattern. `open` has the holes of each repetition that it's inside,
// the outermost first, and the holes below `finished` have their whole captures. `brackets` is how
// many of the pattern's groups it's inside.
pub spec data Scope { open: List<Span> = [], finished: Int = 0, brackets: Int = 0 }

pub spec data Span { first: Int, end: Int }

pub spec fn Span.of(holes: Holes) -> Span { Span { first: holes.first, end: holes.end } }

pub spec fn Span.has(self, hole: Int) -> Bool { @first <= hole < @end }

// How many of the open repetitions have this hole.
pub spec fn Scope.level(self, hole: Int) -> Int { @open.count(span => span.has(hole)) }

pub spec fn Scope.inside(self, span: Span) -> Scope { Scope { ..self, open: @open + [span] } }

pub spec fn Scope.after(self, instruction: Instruction) -> Scope {
  match instruction {
    :capture(hole) if @open.is_empty() => Scope { ..self, finished: hole + 1 }
    :enter(holes) => @inside(Span.of(holes))
    :leave(holes, _) if @open.size <= 1 => Scope { ..self, open: [], finished: holes.end }
    :leave(_, _) => Scope { ..self, open: @open[..@open.size - 1] }
    :require_next(:open(_)) => Scope { ..self, brackets: @brackets + 1 }
    :require_next(:close(_)) => Scope { ..self, brackets: @brackets - 1 }
    else => self
  }
}

// `scopes` has each instruction's scope, and then the one at the end. Every path to an instruction
// arrives in that scope, so repetitions are left in the order that they nest, and a hole is
// captured at its depth.
pub spec fn keeps_scope(
  instructions: [Instruction],
  scopes: [Scope],
  depths: [Size],
  at: Int,
) -> Bool {
  instruction = instructions.get(at) else return false
  scope = scopes.get(at) else return false
  scopes.get(at + 1) == scope.after(instruction) and match instruction {
    :require_next(:close(_)) => scope.brackets > 0
    :require_next(_) => true
    :capture(hole) => hole < depths.size
      and depths[hole] == scope.open.size
      and (scope.open.size > 0 or hole == scope.finished)
      and every span in scope.open { span.has(hole) }
    :enter(holes) => holes.first <= holes.end <= depths.size
    :leave(holes, _) => holes.first <= holes.end <= depths.size
      and scope.open.last() == Span.of(holes)
      and (scope.open.size > 1 or holes.first == scope.finished)
      and every hole in holes.first..holes.end { depths[hole] >= scope.open.size }
    :fork(fork) => scopes.get(fork.preferred) == scope and scopes.get(fork.fallback) == scope
    :jump(target) => scopes.get(target) == scope
  }
}
