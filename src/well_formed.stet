// What the matcher relies on in a pattern's instructions. Only proofs use this.

import ./patterns { Instruction }

// A fork has one of the pattern's numbers. A jump goes back to before a fork, and not into the
// middle of another loop. So the search can't go round without passing a fork.
pub spec fn loops_by_forks(program: [Instruction], fork_count: Int, at: Int) -> Bool {
  match program.get(at) {
    some(:fork(fork)) => fork.number < fork_count
    some(:jump(target)) => (any between in target..at { program[between] is :fork(_) })
      and every between in target..at {
        if program[between] is :jump(inner) { inner >= target }
      }
    else => true
  }
}
