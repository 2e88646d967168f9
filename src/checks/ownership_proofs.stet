// Why no run of a procedure that passes the check is faulty.

part of ownership

spec fn is_sound(run: Run) -> Bool {
  not (run.is_faulty or run.returns_released or run.release_uses_taken)
}

// The run is sound so far, and the state allows for where it stands.
spec fn allows(state: State, run: Run) -> Bool {
  is_sound(run) and (run.has_finished or (allows_holds(state, run) and allows_needs(state, run)))
}

spec fn allows_holds(state: State, run: Run) -> Bool {
  run.rounds.size == state.depth
    and (every name in run.names {
      state.statuses.get(name.resource) is some(status) and has_depth(status, name.depth)
    })
    and (every resource, status in state.statuses { run.holds(resource) or status.is_missing })
    and (every resource in run.taken { not is_usable(state, resource) })
    and every resource in run.gone { may_be_gone(state, resource) }
}

spec fn has_depth(status: Status, depth: Int) -> Bool {
  status.depths is some(depths) and depths.least <= depth <= depths.most
}

spec fn is_usable(state: State, resource: Resource) -> Bool {
  state.statuses.get(resource) is some(status) and not status.is_gone and not status.has_old_value
}

spec fn may_be_gone(state: State, resource: Resource) -> Bool {
  if state.statuses.get(resource) is some(status) { status.is_gone } else { true }
}

spec fn may_hold(state: State, resource: Resource) -> Bool {
  state.statuses.get(resource) is some(status) and status.depths is not none
}

spec fn allows_needs(state: State, run: Run) -> Bool {
  (every need in run.set_aside { state.set_aside.has(need) }) and every need in run.needs {
    (run.holds(need.holder) or state.kept.has(need.holder))
      and state.needs.has(need)
      and (state.unmet.has(need) or not run.taken.has(need.needed))
      and not (state.loose.has(need) and run.holds(need.needed))
  }
}

spec fn tracks(ops: [Op], before: State, after: State) -> Bool {
  opaque
  every run: Run {
    if allows(before, run) {
      allows(after, after_ops(ops, run)) and not has_misuse(ops, run)
    }
  }
}

spec fn tracks_op(op: Op, before: State, after: State) -> Bool {
  opaque
  every run: Run {
    if allows(before, run) { allows(after, after_op(op, run)) and not misuses(op, run) }
  }
}

spec fn is_alike(state: State, other: State) -> Bool {
  state.statuses.size == other.statuses.size
    and state.depth == other.depth
    and state.kept == other.kept
}

// The state allows for all that `outer` does, inside one more loop.
spec fn is_inside(state: State, keeps: [Resource], outer: State) -> Bool {
  state.depth == outer.depth + 1
    and state.kept == outer.kept + keeps
    and includes(state, State { ..outer, depth: state.depth, kept: state.kept })
}

spec fn includes(wider: State, state: State) -> Bool {
  is_alike(wider, state)
    and wider.needs.has_all(state.needs)
    and wider.unmet.has_all(state.unmet)
    and wider.set_aside.has_all(state.set_aside)
    and is_no_looser(wider, state)
    and every resource, status in state.statuses { covers(wider.statuses[resource], status) }
}

// None of the needs that `state` has is made loose.
spec fn is_no_looser(wider: State, state: State) -> Bool {
  every need in wider.loose { state.loose.has(need) or not state.needs.has(need) }
}

spec fn covers(wider: Status, status: Status) -> Bool {
  (wider.is_missing or not status.is_missing)
    and (wider.is_gone or not status.is_gone)
    and (wider.has_old_value or not status.has_old_value)
    and if status.depths is some(depths) {
      wider.depths is some(range) and range.least <= depths.least and depths.most <= range.most
    }
}

proof fn still_allows(wider: State, state: State, run: Run) {
  require includes(wider, state), allows(state, run)
  claim allows(wider, run)
}

proof fn track_next(ops: [Op], at: Int, start: State, before: State, after: State) {
  require 0 <= at < ops.size, tracks(ops[..at], start, before), tracks_op(ops[at], before, after)
  claim tracks(ops[..at + 1], start, after)
}

proof fn track_acquisition(acquisition: Acquisition, before: State, after: State) {
  spec resource = acquisition.release.resource

  require only_changes([resource], before, after), is_alike(after, before)
  require before.statuses[resource].depths is none, has_depth(after.statuses[resource], after.depth)
  require after.needs.has_all(before.needs), after.unmet.has_all(before.unmet)
  require after.set_aside.has_all(before.set_aside), is_no_looser(after, before)
  require every need in before.needs { need.needed != resource }
  require every needed in acquisition.needs {
    after.needs.has(Need { holder: resource, needed })
      and (after.unmet.has(Need { holder: resource, needed }) or is_usable(before, needed))
      and not (after.loose.has(Need { holder: resource, needed }) and may_hold(after, needed))
  }

  claim tracks_op(:acquire(acquisition), before, after)
}

proof fn track_handover(handover: Handover, before: State, after: State) {
  spec resource = handover.resource

  require 0 <= resource < before.statuses.size, after.statuses.size == before.statuses.size
  require handover.is_optional or not before.statuses[resource].is_missing
  require after.statuses[resource].is_missing, after.statuses[resource].is_gone
  require is_alike(after, before), after.set_aside.has_all(before.set_aside)
  require before.loose.has_all(after.loose)
  require (handover.is_optional and handover.is_to_caller) or not may_be_gone(before, resource)
  require every other, status in before.statuses {
    other == resource or after.statuses[other] == status
  }

  require every need in before.needs {
    if need.holder != resource {
      after.needs.has(need)
        and if before.unmet.has(need) or (need.needed == resource and not handover.is_to_caller) {
          after.unmet.has(need)
        }
    }
  }

  claim tracks_op(:hand_over(handover), before, after)
}

proof fn track_disposal(disposal: Disposal, before: State, after: State) {
  spec resource = disposal.resource

  require only_changes([resource], before, after), is_alike(after, before)
  require disposal.is_optional
    or (not may_be_gone(before, resource) and not before.statuses[resource].is_missing)
  require if may_hold(before, resource) {
    after.statuses[resource].is_missing and after.statuses[resource].is_gone
  } else {
    after.statuses[resource] == before.statuses[resource]
  }

  require after.unmet.has_all(before.unmet), after.set_aside.has_all(before.set_aside)
  require before.loose.has_all(after.loose)
  require every need in before.unmet { need.holder != resource }
  require every need in before.needs {
    if need.holder != resource {
      after.needs.has(need)
        and (need.needed != resource or before.loose.has(need) or after.unmet.has(need))
    }
  }

  claim tracks_op(:release(disposal), before, after)
}

proof fn track_fork(fork: Fork, before: State, then: State, otherwise: State, after: State) {
  require tracks(fork.then, before, then), tracks(fork.otherwise, before, otherwise)
  require includes(after, then) or always_finishes(fork.then)
  require includes(after, otherwise) or always_finishes(fork.otherwise)
  claim tracks_op(:branch(fork), before, after)
}

spec fn tracks_keeping(keeps: [Resource], before: State, after: State) -> Bool {
  opaque
  every run: Run {
    if allows(before, run) and not run.has_finished { allows(after, run.after_keeping(keeps)) }
  }
}

// Only the statuses of these resources have changed.
spec fn only_changes(resources: [Resource], before: State, after: State) -> Bool {
  after.statuses.size == before.statuses.size
    and (every resource in resources { 0 <= resource < before.statuses.size })
    and every resource, status in before.statuses {
      resources.has(resource) or after.statuses[resource] == status
    }
}

proof fn track_keeping(keeps: [Resource], before: State, after: State) {
  require only_changes(keeps, before, after), is_alike(after, before)
  require every resource in keeps { before.kept.has(resource) }
  require before.loose.has_all(after.loose)
  require after.unmet.has_all(before.unmet), after.set_aside.has_all(before.set_aside)
  require every resource in keeps {
    not before.statuses[resource].is_missing
      and after.statuses[resource].is_missing
      and after.statuses[resource].is_gone == before.statuses[resource].is_gone
      and after.statuses[resource].has_old_value == before.statuses[resource].has_old_value
  }

  require every need in before.needs {
    if is_among(need, keeps) { after.set_aside.has(need) } else { after.needs.has(need) }
  }

  claim tracks_keeping(keeps, before, after)
}

// On each path, these are the resources that are held, if at all, by the innermost round.
spec fn are_own(own: [Resource], state: State) -> Bool {
  (every resource in own { 0 <= resource < state.statuses.size })
    and every resource, status in state.statuses {
      if status.depths is some(depths) {
        if own.has(resource) { depths.least >= state.depth } else { depths.most < state.depth }
      }
    }
}

spec fn tracks_release(before: State, after: State) -> Bool {
  opaque
  every run: Run {
    every keeps: List<Resource> {
      if allows(before, run) and not run.has_finished {
        allows(after, run.after_releasing_own(keeps))
      }
    }
  }
}

proof fn track_release(own: [Resource], before: State, after: State) {
  require are_own(own, before),
    only_changes(own, before, after),
    is_alike(after, before),
    before.depth > 0
  require every resource in own { after.statuses[resource] == gone }
  require after.unmet.has_all(before.unmet), after.set_aside.has_all(before.set_aside)
  require before.loose.has_all(after.loose)
  require every need in before.unmet { not own.has(need.holder) }
  require every need in before.needs {
    (own.has(need.holder) and not before.kept.has(need.holder))
      or (after.needs.has(need) and (after.unmet.has(need) or not own.has(need.needed)))
  }

  claim tracks_release(before, after)

  prove every run: Run {
    every keeps: List<Resource> {
      if allows(before, run) and not run.has_finished {
        allows(after, run.after_releasing_own(keeps))
      }
    }
  } by {
    end = run.after_releasing_own(keeps)
    prove every resource in run.own_names() { own.has(resource) }
    prove every name in run.names { own.has(name.resource) == run.own_names().has(name.resource) }
    prove every name in run.names { own.has(name.resource) == (name.depth >= before.depth) }
    prove is_sound(end)
    prove allows_holds(after, end)
    prove allows_needs(after, end)
  }
}

spec fn tracks_end(keeps: [Resource], indexed: [Resource], before: State, after: State) -> Bool {
  opaque
  every run: Run {
    every condition: Text {
      if allows(before, run) { allows(after, run.after_loop(condition, keeps, indexed)) }
    }
  }
}

// The name is held after its loop, which hasn't made it usable unless it's indexed.
spec fn is_kept(resource: Resource, indexed: [Resource], before: State, after: State) -> Bool {
  after.statuses.get(resource) is some(status)
    and has_depth(status, after.depth)
    and (indexed.has(resource) or is_usable(before, resource) or status.has_old_value)
}

proof fn track_end(keeps: [Resource], indexed: [Resource], before: State, after: State) {
  require only_changes(keeps, before, after), after.depth == before.depth - 1
  require before.kept == after.kept + keeps
  require every resource in keeps { is_kept(resource, indexed, before, after) }
  require after.needs.has_all(before.needs), after.unmet.has_all(before.unmet)
  require every need in after.loose { before.loose.has(need) and not keeps.has(need.needed) }
  require every need in before.set_aside {
    if is_among(need, keeps) { after.needs.has(need) } else { after.set_aside.has(need) }
  }

  claim tracks_end(keeps, indexed, before, after)

  // An importer's proof needs these steps.
  prove every run: Run {
    every condition: Text {
      if allows(before, run) and not run.has_finished {
        allows_holds(after, run.after_loop(condition, keeps, indexed))
      }
    }
  } by {
    end = run.after_loop(condition, keeps, indexed)
    prove end.rounds.size == after.depth
    prove every resource in keeps { end.holds(resource) }
    prove every name in run.names { end.holds(name.resource) }
    prove every name in end.names {
      after.statuses.get(name.resource) is some(status) and has_depth(status, name.depth)
    }

    prove every resource, status in after.statuses { end.holds(resource) or status.is_missing }
  }
}

// A round that starts with what the state allows also ends with that.
spec fn is_steady(repeat: Loop, head: State) -> Bool {
  opaque
  (every resource in repeat.uses { is_usable(head, resource) }) and every run: Run {
    if allows(head, run) {
      allows(head, after_ops(repeat.body, run).after_round(repeat.keeps))
        and not has_misuse(repeat.body, run)
    }
  }
}

proof fn track_round(repeat: Loop, head: State, end: State, kept: State, released: State) {
  require every resource in repeat.uses { is_usable(head, resource) }
  require tracks(repeat.body, head, end), tracks_keeping(repeat.keeps, end, kept)
  require tracks_release(kept, released), includes(head, released)
  claim is_steady(repeat, head)

  prove every run: Run {
    if allows(head, run) {
      allows(head, after_ops(repeat.body, run).after_round(repeat.keeps))
        and not has_misuse(repeat.body, run)
    }
  } by {
    so_far = after_ops(repeat.body, run)
    if not so_far.has_finished {
      still_allows(head, released, so_far.after_round(repeat.keeps))
    }
  }
}

proof fn track_rounds(repeat: Loop, head: State, start: Run, count: Int) {
  require is_steady(repeat, head), allows(head, start)
  claim allows(head, after_rounds(repeat, start, count)) and not rounds_misuse(repeat, start, count)

  if count > 0 {
    track_rounds(repeat, head, start, count - 1)
    prove allows(head, after_rounds(repeat, start, count - 1).after_asking(repeat.condition))
  }
}

proof fn track_loop(repeat: Loop, before: State, head: State, after: State) {
  require is_inside(head, repeat.keeps, before)
  require is_steady(repeat, head), tracks_end(repeat.keeps, repeat.indexed, head, after)
  claim tracks_op(:repeat(repeat), before, after)

  prove every run: Run {
    if allows(before, run) {
      allows(after, after_op(:repeat(repeat), run)) and not misuses(:repeat(repeat), run)
    }
  } by {
    start = run.after_starting(repeat.index)
    track_rounds(repeat, head, start, run.history.answers.size)
  }
}
