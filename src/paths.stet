// What "a run uses a resource that's gone" means, for claims. It's gone once it has been handed
// over, or released by a step or at a round's end. Likewise for an index that's been counted down.

import ./lower { Loop, Op }
import ./runs { Run, after_ops, after_rounds }

// Whether the run uses a resource that's gone, or parts with it again, on its way through `ops`.
pub spec fn has_misuse(ops: [Op], run: Run) -> Bool {
  last = ops.last() else return false
  earlier = ops[..ops.size - 1]
  has_misuse(earlier, run) or misuses(last, after_ops(earlier, run))
}

pub spec fn misuses(op: Op, run: Run) -> Bool {
  if run.has_finished { return false }
  match op {
    :run(_) | :read_index(_, _) | :assign_kept(_, _) | :acquire(_) | :overwrite(_) | :exit(_) =>
      false
    :use(resource, _) => not run.can_use(resource)

    // To return a resource "if it's held" does nothing on a path where it isn't.
    :hand_over(handover) =>
      run.gone.has(handover.resource) and not (handover.is_optional and handover.is_to_caller)
    :release(disposal) => run.gone.has(disposal.resource) and not disposal.is_optional
    :branch(fork) => if run.history.next_answer() {
      has_misuse(fork.then, run.after_asking(fork.condition))
    } else {
      has_misuse(fork.otherwise, run.after_asking(fork.condition))
    }
    :repeat(repeat) =>
      rounds_misuse(repeat, run.after_starting(repeat.index), run.history.answers.size)
  }
}

// This covers the first `count` rounds, and the condition before and after each of them.
pub spec fn rounds_misuse(repeat: Loop, start: Run, count: Int) -> Bool {
  end = after_rounds(repeat, start, count)
  if not end.has_finished and any resource in repeat.uses { not end.can_use(resource) } {
    return true
  }

  if count <= 0 { return false }
  run = after_rounds(repeat, start, count - 1)
  rounds_misuse(repeat, start, count - 1)
    or (run.has_another_round() and has_misuse(repeat.body, run.after_asking(repeat.condition)))
}

// Whether the run comes to text that mentions an index that has been counted down.
pub spec fn has_misreading(ops: [Op], run: Run) -> Bool {
  last = ops.last() else return false
  earlier = ops[..ops.size - 1]
  has_misreading(earlier, run) or misreads(last, after_ops(earlier, run))
}

pub spec fn misreads(op: Op, run: Run) -> Bool {
  if run.has_finished { return false }
  match op {
    :run(_)
      | :use(_, _)
      | :assign_kept(_, _)
      | :overwrite(_)
      | :hand_over(_)
      | :release(_)
      | :exit(_) => false
    :read_index(index, _) => run.counted_down.has(index)
    :acquire(acquisition) => any index in acquisition.release.reads { run.counted_down.has(index) }
    :branch(fork) => if run.history.next_answer() {
      has_misreading(fork.then, run.after_asking(fork.condition))
    } else {
      has_misreading(fork.otherwise, run.after_asking(fork.condition))
    }
    :repeat(repeat) =>
      rounds_misread(repeat, run.after_starting(repeat.index), run.history.answers.size)
  }
}

pub spec fn rounds_misread(repeat: Loop, start: Run, count: Int) -> Bool {
  end = after_rounds(repeat, start, count)
  if not end.has_finished and any index in repeat.reads { end.counted_down.has(index) } {
    return true
  }

  if count <= 0 { return false }
  run = after_rounds(repeat, start, count - 1)
  rounds_misread(repeat, start, count - 1)
    or (run.has_another_round() and has_misreading(repeat.body, run.after_asking(repeat.condition)))
}
