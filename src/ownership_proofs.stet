// Why no run of a procedure that passes the check is faulty.

part of ownership

// The run is sound so far, and the statuses allow for what it holds and what it doesn't.
spec fn allows(statuses: [Status], run: Run) -> Bool {
  not run.is_faulty
    and not run.returns_released
    and (run.has_finished or every resource, status in statuses {
      if run.holds(resource) { status.is_held } else { status.is_missing }
    })
}

spec fn tracks(ops: [Op], before: [Status], after: [Status]) -> Bool {
  opaque
  every run: Run {
    if allows(before, run) { allows(after, after_ops(ops, run)) }
  }
}

spec fn tracks_op(op: Op, before: [Status], after: [Status]) -> Bool {
  opaque
  every run: Run {
    if allows(before, run) { allows(after, after_op(op, run)) }
  }
}

spec fn includes(wider: [Status], statuses: [Status]) -> Bool {
  wider.size == statuses.size and every resource, status in statuses {
    (wider[resource].is_held or not status.is_held)
      and (wider[resource].is_missing or not status.is_missing)
  }
}

proof fn track_fork(
  fork: Fork,
  before: [Status],
  then: [Status],
  otherwise: [Status],
  after: [Status],
) {
  require tracks(fork.then, before, then), tracks(fork.otherwise, before, otherwise)
  require includes(after, then) or always_finishes(fork.then)
  require includes(after, otherwise) or always_finishes(fork.otherwise)
  claim tracks_op(:branch(fork), before, after)
}
