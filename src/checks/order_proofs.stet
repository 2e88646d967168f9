// Why no run of a procedure that passes the check releases early from under a newer resource.

part of order

// A proof's numbers can be larger than any that code could look up.
spec fn fits(resource: Resource) -> Bool { Int.min_value() <= resource <= Int.max_value() }

// A resource that isn't watched may be held, and may be under any other.
spec fn may_hold(state: State, resource: Resource) -> Bool {
  opaque
  not state.watched.has(resource) or state.newer.has(resource)
}

spec fn may_be_under(state: State, older: Resource, newer: Resource) -> Bool {
  opaque
  not state.watched.has(older)
    or (state.newer.get(older) is some(found) and fits(newer) and found.has(newer))
}

// The state allows for this stack, inside the loops that have these indexes.
spec fn covers(state: State, stack: [Held], indexes: [Index]) -> Bool {
  (every held in stack { fits(held.resource) and may_hold(state, held.resource) })
    and (every j in 0..stack.size {
      every i in 0..j { may_be_under(state, stack[i].resource, stack[j].resource) }
    })
    and every held in stack {
      every other in stack {
        if held.alternates_with(other, indexes) {
          may_be_under(state, held.resource, other.resource)
        }
      }
    }
}

spec fn allows(state: State, run: Run) -> Bool {
  not run.releases_out_of_order
    and (run.has_finished or covers(state, run.held, indexes_of(run.rounds)))
}

spec fn tracks(ops: [Op], before: State, after: State) -> Bool {
  opaque
  every run: Run {
    if allows(before, run) { allows(after, after_ops(ops, run)) }
  }
}

spec fn tracks_op(op: Op, before: State, after: State) -> Bool {
  opaque
  every run: Run {
    if allows(before, run) { allows(after, after_op(op, run)) }
  }
}

spec fn includes(wider: State, state: State) -> Bool {
  (every resource: Resource { may_hold(wider, resource) or not may_hold(state, resource) })
    and every older: Resource {
      every newer: Resource {
        may_be_under(wider, older, newer) or not may_be_under(state, older, newer)
      }
    }
}

spec fn has_row(state: State, older: Resource, newer: BitSet) -> Bool {
  state.newer.get(older) is some(found) and found.has_all(newer)
}

// The resources may be held, and may be above all that may be held.
spec fn has_on_top(state: State, resources: [Resource]) -> Bool {
  every resource in resources {
    may_hold(state, resource) and every older: Resource {
      may_be_under(state, older, resource) or not may_hold(state, older)
    }
  }
}

// The state allows for all that `before` does with the other resources.
spec fn is_without(state: State, resource: Resource, before: State) -> Bool {
  every older: Resource {
    if older != resource {
      (may_hold(state, older) or not may_hold(before, older)) and every newer: Resource {
        newer == resource
          or may_be_under(state, older, newer)
          or not may_be_under(before, older, newer)
      }
    }
  }
}

proof fn track_acquisition(acquisition: Acquisition, before: State, after: State) {
  require includes(after, before), has_on_top(after, [acquisition.release.resource])
  claim tracks_op(:acquire(acquisition), before, after)
}

proof fn track_handover(handover: Handover, before: State, after: State) {
  require is_without(after, handover.resource, before)
  claim tracks_op(:hand_over(handover), before, after)
}

proof fn track_disposal(disposal: Disposal, before: State, after: State) {
  spec resource = disposal.resource

  require is_without(after, resource, before)
  require every newer: Resource {
    newer == resource or not may_be_under(before, resource, newer)
  }

  claim tracks_op(:release(disposal), before, after)
}

proof fn track_fork(fork: Fork, before: State, then: State, otherwise: State, after: State) {
  require tracks(fork.then, before, then), tracks(fork.otherwise, before, otherwise)
  require includes(after, then) or always_finishes(fork.then)
  require includes(after, otherwise) or always_finishes(fork.otherwise)
  claim tracks_op(:branch(fork), before, after)
}

// All that wasn't acquired in the loop with this index is from before it, and is in an order that
// the state allows.
spec fn is_built_on(stack: [Held], base: [Held], index: Index, state: State) -> Bool {
  (every held in stack { has_index(held.rounds, index) or base.has(held) })
    and every j in 0..stack.size {
      every i in 0..j {
        has_index(stack[j].rounds, index)
          or may_be_under(state, stack[i].resource, stack[j].resource)
      }
    }
}

proof fn ops_build_on(ops: [Op], run: Run, base: [Held], index: Index, state: State) {
  require run.has_finished or indexes_of(run.rounds).has(index),
    is_built_on(run.held, base, index, state)
  claim is_built_on(after_ops(ops, run).held, base, index, state)

  if ops.last() is some(last) {
    earlier = ops[..ops.size - 1]
    ops_build_on(earlier, run, base, index, state)
    ops_follow_on(earlier, run)
    op_builds_on(last, after_ops(earlier, run), base, index, state)
  }
}

proof fn op_builds_on(op: Op, run: Run, base: [Held], index: Index, state: State) {
  require run.has_finished or indexes_of(run.rounds).has(index),
    is_built_on(run.held, base, index, state)
  claim is_built_on(after_op(op, run).held, base, index, state)

  if op is :branch(fork) {
    ops_build_on(fork.then, run.after_asking(fork.condition), base, index, state)
    ops_build_on(fork.otherwise, run.after_asking(fork.condition), base, index, state)
  }

  if op is :repeat(repeat) {
    start = run.after_starting(repeat.index)
    rounds_build_on(repeat, start, run.history.answers.size, base, index, state)
  }
}

proof fn rounds_build_on(
  repeat: Loop,
  start: Run,
  count: Int,
  base: [Held],
  index: Index,
  state: State,
) {
  require start.has_finished or indexes_of(start.rounds).has(index),
    is_built_on(start.held, base, index, state)
  claim is_built_on(after_rounds(repeat, start, count).held, base, index, state)

  if count > 0 {
    rounds_build_on(repeat, start, count - 1, base, index, state)
    rounds_follow_on(repeat, start, count - 1)
    asked = after_rounds(repeat, start, count - 1).after_asking(repeat.condition)
    ops_build_on(repeat.body, asked, base, index, state)
    round_builds_on(after_ops(repeat.body, asked), repeat.keeps, base, index, state)
  }
}

proof fn round_builds_on(run: Run, keeps: [Resource], base: [Held], index: Index, state: State) {
  require is_built_on(run.held, base, index, state)
  claim is_built_on(run.after_round(keeps).held, base, index, state)
}

// All that a round leaves on the stack is what its loop keeps.
proof fn cover_round_end(repeat: Loop, head: State, base: [Held], stack: [Held], outer: [Index]) {
  spec rest = stack.filter(held => not held.is_own(repeat.index, repeat.keeps))

  require covers(head, base, outer), has_on_top(head, repeat.keeps)
  require is_built_on(stack, base, repeat.index, head)

  claim covers(head, rest, outer)

  prove is_built_on(rest, base, repeat.index, head)
}

// Between rounds, the state allows for the stack as it will be seen after the loop.
spec fn is_between_rounds(head: State, run: Run, outer: [Index], index: Index) -> Bool {
  not run.releases_out_of_order
    and (run.has_finished
      or (indexes_of(run.rounds) == outer + [index] and covers(head, run.held, outer)))
}

proof fn track_round(repeat: Loop, head: State, end: State, run: Run, outer: [Index]) {
  require tracks(repeat.body, head, end),
    has_on_top(head, repeat.keeps) or always_finishes(repeat.body)
  require is_between_rounds(head, run, outer, repeat.index), not run.has_finished
  claim is_between_rounds(
    head,
    after_ops(repeat.body, run).after_round(repeat.keeps),
    outer,
    repeat.index,
  )

  so_far = after_ops(repeat.body, run)
  prove allows(head, run)
  if not so_far.has_finished {
    ops_follow_on(repeat.body, run)
    ops_build_on(repeat.body, run, run.held, repeat.index, head)
    cover_round_end(repeat, head, run.held, so_far.held, outer)
  }
}

proof fn track_rounds(
  repeat: Loop,
  head: State,
  end: State,
  start: Run,
  outer: [Index],
  count: Int,
) {
  require tracks(repeat.body, head, end),
    has_on_top(head, repeat.keeps) or always_finishes(repeat.body)
  require is_between_rounds(head, start, outer, repeat.index)
  claim is_between_rounds(head, after_rounds(repeat, start, count), outer, repeat.index)

  if count > 0 {
    track_rounds(repeat, head, end, start, outer, count - 1)
    run = after_rounds(repeat, start, count - 1)
    if run.has_another_round() {
      track_round(repeat, head, end, run.after_asking(repeat.condition), outer)
    }
  }
}

proof fn track_loop(repeat: Loop, before: State, head: State, end: State) {
  require includes(head, before)
  require tracks(repeat.body, head, end),
    has_on_top(head, repeat.keeps) or always_finishes(repeat.body)
  claim tracks_op(:repeat(repeat), before, head)

  prove every run: Run {
    if allows(before, run) and not run.has_finished { allows(head, after_op(:repeat(repeat), run)) }
  } by {
    (start, outer) = (run.after_starting(repeat.index), indexes_of(run.rounds))
    track_rounds(repeat, head, end, start, outer, run.history.answers.size)
    op_follows_on(:repeat(repeat), run)
  }
}
