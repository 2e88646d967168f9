// Refuses a loop that keeps one variable. Each round would overwrite it, so the last value would be
// released once for each round, and the others never.

import ../holds { Resource }
import ../lower { Lowered, Op }
import ../refusal { Refusal }

pub fn check(procedure: Lowered) {
  check_ops(procedure.ops, Set(), procedure.numbering.names.spellings)
}

// `unindexed` is that of the innermost loop.
fn check_ops(ops: [Op], unindexed: Set<Resource>, names: [Text]) {
  for op in ops {
    match op {
      :assign_kept(resource, step) => if unindexed.has(resource) {
        fail Refusal { step, reason: :kept_in_one_variable(names[resource]) }
      }
      :branch(fork) => {
        check_ops(fork.then, unindexed, names)
        check_ops(fork.otherwise, unindexed, names)
      }
      :repeat(repeat) => check_ops(repeat.body, Set.of(repeat.unindexed), names)
      :run(_)
        | :use(_, _)
        | :read_index(_, _)
        | :acquire(_)
        | :overwrite(_)
        | :hand_over(_)
        | :release(_)
        | :exit(_) => {}
    }
  }
}
