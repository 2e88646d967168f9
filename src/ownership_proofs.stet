// Why no run of a procedure that passes the check is faulty.

part of ownership

spec fn is_sound(run: Run) -> Bool {
  not (run.is_faulty or run.returns_released or run.release_uses_taken)
}

// The run is sound so far, and the state allows for where it stands.
spec fn allows(state: State, run: Run) -> Bool {
  is_sound(run) and (run.has_finished or (allows_holds(state, run) and allows_needs(state, run)))
}

spec fn allows_holds(state: State, run: Run) -> Bool {
  every resource, status in state.statuses {
    (if run.holds(resource) { status.is_held() } else { status.is_missing })
      and (status.is_handed_over or not run.taken.has(resource))
  }
}

spec fn allows_needs(state: State, run: Run) -> Bool {
  every need in run.needs {
    state.needs.has(need) and (state.unmet.has(need) or not run.taken.has(need.needed))
  }
}

spec fn has_noted(state: State, need: Need) -> Bool {
  state.needs.has(need)
    and state.statuses.get(need.needed) is some(status)
    and (state.unmet.has(need) or not status.is_handed_over)
}

spec fn tracks(ops: [Op], before: State, after: State) -> Bool {
  opaque
  every run: Run {
    if allows(before, run) { allows(after, after_ops(ops, run)) }
  }
}

spec fn tracks_op(op: Op, before: State, after: State) -> Bool {
  opaque
  every run: Run {
    if allows(before, run) { allows(after, after_op(op, run)) }
  }
}

spec fn includes(wider: State, state: State) -> Bool {
  wider.needs.has_all(state.needs)
    and wider.unmet.has_all(state.unmet)
    and wider.statuses.size == state.statuses.size
    and every resource, status in state.statuses {
      (wider.statuses[resource].is_held() or not status.is_held())
        and (wider.statuses[resource].is_missing or not status.is_missing)
        and (wider.statuses[resource].is_handed_over or not status.is_handed_over)
    }
}

proof fn track_handover(handover: Handover, before: State, after: State) {
  spec resource = handover.resource

  require 0 <= resource < before.statuses.size, after.statuses.size == before.statuses.size
  require handover.is_optional or not before.statuses[resource].is_missing
  require after.statuses[resource].is_missing, after.statuses[resource].is_handed_over
  require every other, status in before.statuses {
    other == resource or after.statuses[other] == status
  }

  require every need in before.needs {
    if need.holder != resource {
      after.needs.has(need)
        and if before.unmet.has(need) or (need.needed == resource and not handover.is_to_caller) {
          after.unmet.has(need)
        }
    }
  }

  claim tracks_op(:hand_over(handover), before, after)
}

proof fn track_fork(fork: Fork, before: State, then: State, otherwise: State, after: State) {
  require tracks(fork.then, before, then), tracks(fork.otherwise, before, otherwise)
  require includes(after, then) or always_finishes(fork.then)
  require includes(after, otherwise) or always_finishes(fork.otherwise)
  claim tracks_op(:branch(fork), before, after)
}
