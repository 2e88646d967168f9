// Refuses a loop that keeps one variable. Each round would overwrite it, so the last value would be
// released once for each round, and the others never. Lowering notes each such assignment, and it's
// only refused here so that every other refusal comes first.

import ../lower { Lowered, Op }
import ../refusal { Refusal }

pub fn check(procedure: Lowered) {
  has_loops = not procedure.numbering.indexes.spellings.is_empty()
  if has_loops {
    check_ops(procedure.ops, procedure.numbering.names.spellings)
  }
}

fn check_ops(ops: [Op], names: [Text]) {
  for op in ops {
    match op {
      :assign_kept(resource, step) => fail Refusal {
        step,
        reason: :kept_in_one_variable(names[resource]),
      }
      :branch(fork) => {
        check_ops(fork.then, names)
        check_ops(fork.otherwise, names)
      }
      :repeat(repeat) => check_ops(repeat.body, names)
      :run(_)
        | :use(_, _)
        | :read_index(_, _)
        | :acquire(_)
        | :overwrite(_)
        | :hand_over(_)
        | :release(_)
        | :exit(_) => {}
    }
  }
}
