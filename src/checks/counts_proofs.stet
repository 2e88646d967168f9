// Why no run of a procedure that passes the check reads an index that has been counted down.

part of counts

spec fn has_counter(state: State, counter: Counter) -> Bool {
  any kept in state.kept {
    kept.resource == counter.name.resource
      and kept.index == counter.index
      and kept.depth == counter.name.depth
  }
}

spec fn allows(state: State, run: Run) -> Bool {
  run.has_finished
    or (run.rounds.size == state.depth
      and (every counter in run.counters { has_counter(state, counter) })
      and every index in run.counted_down { state.counted_down.has(index) })
}

spec fn tracks(ops: [Op], before: State, after: State) -> Bool {
  opaque
  every run: Run {
    if allows(before, run) {
      allows(after, after_ops(ops, run)) and not has_misreading(ops, run)
    }
  }
}

spec fn tracks_op(op: Op, before: State, after: State) -> Bool {
  opaque
  every run: Run {
    if allows(before, run) { allows(after, after_op(op, run)) and not misreads(op, run) }
  }
}

spec fn includes(wider: State, state: State) -> Bool {
  wider.depth == state.depth
    and wider.kept.has_all(state.kept)
    and wider.counted_down.has_all(state.counted_down)
}

proof fn track_next(ops: [Op], at: Int, start: State, before: State, after: State) {
  require 0 <= at < ops.size, tracks(ops[..at], start, before), tracks_op(ops[at], before, after)
  claim tracks(ops[..at + 1], start, after)
}

proof fn track_handover(handover: Handover, before: State, after: State) {
  require after.depth == before.depth, after.counted_down.has_all(before.counted_down)
  require every kept in before.kept { kept.resource == handover.resource or after.kept.has(kept) }
  claim tracks_op(:hand_over(handover), before, after)
}

proof fn track_disposal(disposal: Disposal, before: State, after: State) {
  require after.depth == before.depth, after.counted_down.has_all(before.counted_down)
  require every kept in before.kept {
    if kept.resource == disposal.resource {
      after.counted_down.has(kept.index)
    } else {
      after.kept.has(kept)
    }
  }

  claim tracks_op(:release(disposal), before, after)
}

proof fn track_fork(fork: Fork, before: State, then: State, otherwise: State, after: State) {
  require tracks(fork.then, before, then), tracks(fork.otherwise, before, otherwise)
  require includes(after, then) or always_finishes(fork.then)
  require includes(after, otherwise) or always_finishes(fork.otherwise)
  claim tracks_op(:branch(fork), before, after)
}

// A round that starts with what `head` allows also ends with that, if it ends at all.
spec fn is_steady(repeat: Loop, head: State, end: State) -> Bool {
  (every index in repeat.reads { not head.counted_down.has(index) })
    and tracks(repeat.body, head, end)
    and head.depth > 0
    and (always_finishes(repeat.body) or includes_round(head, end))
}

spec fn includes_round(head: State, end: State) -> Bool {
  head.depth == end.depth
    and head.counted_down.has_all(end.counted_down)
    and every kept in end.kept {
      if kept.depth >= end.depth { head.counted_down.has(kept.index) } else { head.kept.has(kept) }
    }
}

proof fn track_round_end(head: State, end: State, run: Run, keeps: [Resource]) {
  require includes_round(head, end), head.depth > 0, allows(end, run)
  claim allows(head, run.after_round(keeps))
}

proof fn track_rounds(repeat: Loop, head: State, end: State, start: Run, count: Int) {
  spec run = after_rounds(repeat, start, count)

  require is_steady(repeat, head, end), allows(head, start)

  claim allows(head, run) and not rounds_misread(repeat, start, count)
  claim if always_finishes(repeat.body) { run.has_finished or run == start }

  if count > 0 {
    track_rounds(repeat, head, end, start, count - 1)
    asked = after_rounds(repeat, start, count - 1).after_asking(repeat.condition)
    if not always_finishes(repeat.body) {
      track_round_end(head, end, after_ops(repeat.body, asked), repeat.keeps)
    }
  }
}

proof fn track_loop(repeat: Loop, before: State, head: State, end: State, after: State) {
  require is_steady(repeat, head, end)
  require head.depth == before.depth + 1, after.depth == before.depth
  require head.kept.has_all(before.kept), after.kept.has_all(head.kept)
  require every index in before.counted_down {
    index == repeat.index or head.counted_down.has(index)
  }

  require after.counted_down.has_all(head.counted_down)
  require always_finishes(repeat.body) or every resource in repeat.keeps {
    after.kept.has(Kept { resource, index: repeat.index, depth: before.depth })
  }

  claim tracks_op(:repeat(repeat), before, after)

  prove every run: Run {
    if allows(before, run) and not run.has_finished {
      allows(after, after_op(:repeat(repeat), run)) and not misreads(:repeat(repeat), run)
    }
  } by {
    (start, count) = (run.after_starting(repeat.index), run.history.answers.size)
    track_rounds(repeat, head, end, start, count)
    rounds_follow_on(repeat, start, count)
    last = after_rounds(repeat, start, count)
    prove last.has_finished or last.rounds.last()?.index == repeat.index
  }
}
