// Why the walk's actions and exits do what the operations do, on every path.

part of plan

// What the walk knows at one point.
spec data Point { held: List<Hold>, flag_count: Int, links: List<Link>, indexes: List<Index> }

spec fn Planner.point(self, held: [Hold]) -> Point {
  Point { held, flag_count: @flags.size, links: @chains.links, indexes: @indexes }
}

spec fn Point.is_before(self, later: Point) -> Bool {
  @flag_count <= later.flag_count and @links.is_prefix_of(later.links) and @indexes == later.indexes
}

// Between two points, the walk only deals in the flags that it started with and those that it made.
spec fn is_own_flag(flag: Flag, from: Point, to: Point) -> Bool {
  has_flag(from.held, flag) or from.flag_count <= flag < to.flag_count
}

spec fn leads_to(from: Point, to: Point) -> Bool {
  from.is_before(to)
    and (every flag: Flag {
      if has_flag(from.held, flag) { flag < from.flag_count }
    })
    and every flag: Flag {
      if has_flag(to.held, flag) { is_own_flag(flag, from, to) }
    }
}

// Either the holds, flags and indexes give the run's stack, or both have finished in the same way.
spec fn is_in_step(progress: Progress, run: Run, point: Point) -> Bool {
  not run.reuses_index
    and not run.ends_round_out_of_order
    and if progress.exit is not none {
      run.has_finished and progress.outcome(point.links) == run.outcome()
    } else {
      not run.has_finished
        and progress.history == run.history
        and run.rounds == progress.counts.rounds_of(point.indexes)
        and stand_for(live(point.held, progress.assigned), progress.counts, run.held)
    }
}

// Outside loops, no flag has been assigned before the walk comes to it.
spec fn can_start(progress: Progress, run: Run, point: Point) -> Bool {
  progress.exit is none
    and is_in_step(progress, run, point)
    and (point.indexes.size > 0
      or every change in progress.assigned { change.flag < point.flag_count })
}

// Nothing is said of a run that has released out of order, since an unwinding may then have counted
// down an index that's still needed.
spec fn has_kept_up(start: Progress, end: Progress, run: Run, from: Point, to: Point) -> Bool {
  run.releases_out_of_order
    or (is_in_step(end, run, to) and every change in end.assigned {
      start.assigned.has(change) or is_own_flag(change.flag, from, to)
    })
}

// The actions and then the exit keep up with the operations, on every path.
spec fn is_planned(ops: [Op], actions: [Action], exit: Exit?, from: Point, to: Point) -> Bool {
  opaque
  leads_to(from, to) and every start: Progress {
    every run: Run {
      if can_start(start, run, from) {
        has_kept_up(start, after_stretch(actions, exit, start), after_ops(ops, run), from, to)
      }
    }
  }
}

spec fn after_stretch(actions: [Action], exit: Exit?, start: Progress) -> Progress {
  after_actions(actions, start).leaving_by(exit)
}

proof fn on_path(
  ops: [Op],
  actions: [Action],
  exit: Exit?,
  from: Point,
  to: Point,
  start: Progress,
  run: Run,
) {
  require is_planned(ops, actions, exit, from, to), can_start(start, run, from)
  claim has_kept_up(start, after_stretch(actions, exit, start), after_ops(ops, run), from, to)
}

proof fn points_of(ops: [Op], actions: [Action], exit: Exit?, from: Point, to: Point) {
  require is_planned(ops, actions, exit, from, to)
  claim leads_to(from, to)
}

// Later links and assignments change nothing, and nor does what's held after an exit.
proof fn still_kept_up(
  start: Progress,
  end: Progress,
  run: Run,
  from: Point,
  to: Point,
  wider_from: Point,
  wider_to: Point,
) {
  require has_kept_up(start, end, run, from, to)
  require wider_from.held == from.held,
    wider_from.flag_count <= from.flag_count,
    to.is_before(wider_to)
  require end.exit is not none or wider_to.held == to.held
  claim has_kept_up(start, end, run, wider_from, wider_to)
}

proof fn plan_wider(
  ops: [Op],
  actions: [Action],
  exit: Exit?,
  from: Point,
  to: Point,
  wider_from: Point,
  wider_to: Point,
) {
  require is_planned(ops, actions, exit, from, to), leads_to(wider_from, wider_to)
  require wider_from.held == from.held,
    wider_from.flag_count <= from.flag_count,
    to.is_before(wider_to)
  require exit is not none or wider_to.held == to.held
  claim is_planned(ops, actions, exit, wider_from, wider_to)
}

proof fn plan_next(
  done: [Op],
  op: Op,
  actions: [Action],
  more: [Action],
  exit: Exit?,
  from: Point,
  middle: Point,
  to: Point,
) {
  require is_planned(done, actions, none, from, middle), is_planned([op], more, exit, middle, to)
  claim is_planned(done + [op], actions + more, exit, from, to)

  points_of(done, actions, none, from, middle)
  prove every start: Progress {
    every run: Run {
      if can_start(start, run, from) {
        has_kept_up(
          start,
          after_stretch(actions + more, exit, start),
          after_ops(done + [op], run),
          from,
          to,
        )
      }
    }
  } by {
    actions_in_turn(actions, more, start)
    (so_far, run_so_far) = (after_actions(actions, start), after_ops(done, run))
    prove after_stretch(actions, none, start) == so_far
    if run_so_far.releases_out_of_order {
      ops_follow_on([op], run_so_far)
    } else if so_far.exit is none {
      on_path([op], more, exit, middle, to, so_far, run_so_far)
    } else {
      an_exit_is_final(more, so_far)
      still_kept_up(start, so_far, run_so_far, from, middle, from, to)
    }
  }
}

// Nothing runs after an exit.
proof fn plan_rest(ops: [Op], count: Int, actions: [Action], exit: Exit?, from: Point, to: Point) {
  require 0 <= count <= ops.size,
    exit is not none,
    is_planned(ops[..count], actions, exit, from, to)
  claim is_planned(ops, actions, exit, from, to)

  prove every start: Progress {
    every run: Run {
      if can_start(start, run, from) {
        has_kept_up(start, after_stretch(actions, exit, start), after_ops(ops, run), from, to)
      }
    }
  } by {
    so_far = after_ops(ops[..count], run)
    ops_in_turn(ops[..count], ops[count..], run)
    ops_follow_on(ops[count..], so_far)
    if so_far.has_finished { finished_runs_stay(ops[count..], so_far) }
  }
}

// What an operation that isn't a branch does to the walk.
spec fn is_plain_step(op: Op, actions: [Action], exit: Exit?, from: Point, to: Point) -> Bool {
  from.is_before(to) and match op {
    :run(code) => actions == [:run(code)] and exit is none and to.held == from.held
    :use(_, _) | :read_index(_, _) | :assign_kept(_, _) | :overwrite(_) =>
      actions.size == 0 and exit is none and to.held == from.held
    :acquire(acquisition) => actions.size == 0
      and exit is none
      and to.held.last() is some(hold)
      and to.held == from.held + [hold]
      and hold.is_held == :yes
      and hold.release
        == Release { ..acquisition.release, indexes: hold.release.indexes, span: hold.release.span }
      and hold.release.indexes == from.indexes
      and hold.release.span != :past_rounds
    :hand_over(handover) => actions.size == 0
      and exit is none
      and to.held == from.held.filter(hold => hold.release.resource != handover.resource)
    :exit(described) => actions.size == 0
      and to.held == from.held
      and exit is some(found)
      and found.value == described.value
      and is_within(found.cleanup, to.links)
      and cleans(chain_cleanups(to.links, found.cleanup), from.held)
    :release(_) | :branch(_) | :repeat(_) => false
  }
}

proof fn plan_plain(op: Op, actions: [Action], exit: Exit?, from: Point, to: Point) {
  require is_sound(from.held, from.flag_count), is_plain_step(op, actions, exit, from, to)
  claim is_planned([op], actions, exit, from, to)

  prove every start: Progress {
    every run: Run {
      if can_start(start, run, from) {
        has_kept_up(start, after_stretch(actions, exit, start), after_ops([op], run), from, to)
      }
    }
  } by {
    constants_stay(start.assigned)
    releases = live(from.held, start.assigned)
    if op is :acquire(_) and to.held.last() is some(hold) {
      // The new hold goes on top of the stack.
      stand_after_acquiring(releases, start.counts, run.held, hold.release)
    }

    if op is :hand_over(handover) {
      those_live(from.held, start.assigned, handover.resource, false)
      stand_after_giving(releases, start.counts, run.held, handover.resource)
    }

    if exit is some(found) {
      leaving = Progress { ..start, history: start.history.after_working_out(found.value) }
      releases_the_stack(releases, leaving, run.held)
    }
  }
}

proof fn those_live(holds: [Hold], assigned: [Assignment], resource: Resource, is_it: Bool) {
  claim live(holds.filter(hold => (hold.release.resource == resource) == is_it), assigned)
    == those(live(holds, assigned), resource, is_it)
}

proof fn constants_stay(assigned: [Assignment]) {
  claim traced_back(:yes, assigned) == :yes and traced_back(:no, assigned) == :no
}

// The actions ask the fork's condition, and then do as one of the arms does.
spec fn chooses(condition: Text, whole: Stretch, then: Stretch, otherwise: Stretch) -> Bool {
  every start: Progress {
    if start.exit is none {
      arm = if start.history.next_answer() { then } else { otherwise }
      asked = Progress { ..start, history: start.history.after_asking(condition) }
      after_stretch(whole.actions, whole.exit, start) == after_stretch(arm.actions, arm.exit, asked)
    }
  }
}

proof fn plan_choice(
  fork: Fork,
  whole: Stretch,
  then: Stretch,
  otherwise: Stretch,
  from: Point,
  to: Point,
) {
  require is_planned(fork.then, then.actions, then.exit, from, to)
  require is_planned(fork.otherwise, otherwise.actions, otherwise.exit, from, to)
  require chooses(fork.condition, whole, then, otherwise)
  claim is_planned([:branch(fork)], whole.actions, whole.exit, from, to)
}

// The walk takes one arm and then the other, and each starts with what's held at the fork.
spec fn are_planned(
  fork: Fork,
  then: Stretch,
  otherwise: Stretch,
  from: Point,
  middle: Point,
  end: Point,
) -> Bool {
  is_planned(fork.then, then.actions, then.exit, from, middle)
    and is_planned(
      fork.otherwise,
      otherwise.actions,
      otherwise.exit,
      Point { ..middle, held: from.held },
      end,
    )
}

proof fn plan_early_exit(
  fork: Fork,
  whole: Stretch,
  then: Stretch,
  otherwise: Stretch,
  from: Point,
  middle: Point,
  end: Point,
) {
  spec is_negated = then.exit is none
  spec leaving = if is_negated { otherwise } else { then }
  spec staying = if is_negated { then } else { otherwise }
  spec to = Point { ..end, held: if is_negated { middle.held } else { end.held } }

  require are_planned(fork, then, otherwise, from, middle, end)
  require whole.exit == staying.exit, whole.actions.size > 0, whole.actions[1..] == staying.actions
  require whole.actions[0] is :leave_if(condition, ending)
    and condition == Condition { text: fork.condition, is_negated }
    and ending.actions == leaving.actions
    and leaving.exit == ending.exit

  claim is_planned([:branch(fork)], whole.actions, whole.exit, from, to)

  second = Point { ..middle, held: from.held }
  plan_wider(fork.then, then.actions, then.exit, from, middle, from, to)
  plan_wider(fork.otherwise, otherwise.actions, otherwise.exit, second, end, from, to)
  prove every start: Progress {
    if start.exit is none {
      arm = if start.history.next_answer() { then } else { otherwise }
      asked = Progress { ..start, history: start.history.after_asking(fork.condition) }
      after_stretch(whole.actions, whole.exit, start) == after_stretch(arm.actions, arm.exit, asked)
    }
  } by {
    first = after_action(whole.actions[0], start)
    if first.exit is not none { an_exit_is_final(staying.actions, first) }
  }
}

spec fn without_clearing(assignments: [Assignment], first_unset: Flag) -> [Assignment] {
  assignments.filter(each => each.value != :no or each.flag < first_unset)
}

spec fn as_actions(changes: [Assignment]) -> [Action] {
  changes.map(change => Action.assign(change))
}

proof fn plan_junction(
  fork: Fork,
  junction: Junction,
  first_unset: Flag,
  then: Stretch,
  otherwise: Stretch,
  whole: Stretch,
  from: Point,
  middle: Point,
  end: Point,
  to: Point,
) {
  spec left = without_clearing(junction.left, first_unset)
  spec right = without_clearing(junction.right, first_unset)

  require -(1 << 63) <= from.flag_count <= to.flag_count < 1 << 63
  require first_unset == if from.indexes.size == 0 { from.flag_count } else { to.flag_count }
  require are_planned(fork, then, otherwise, from, middle, end),
    then.exit is none,
    otherwise.exit is none
  require held_after(junction.left, junction.holds) == middle.held
  require held_after(junction.right, junction.holds) == end.held
  require are_spare(junction.left, middle.held, junction.holds)
  require are_spare(junction.right, end.held, junction.holds)
  require every flag: Flag {
    if has_flag(junction.holds, flag) {
      has_flag(middle.held, flag)
        or has_flag(end.held, flag)
        or end.flag_count <= flag < to.flag_count
    }
  }

  require to.held == junction.holds, end.is_before(to)
  require whole.exit is none, whole.actions.size == 1
  require whole.actions[0] is :branch(condition, first, second)
    and condition == Condition { text: fork.condition }
    and first == then.actions + as_actions(left)
    and second == otherwise.actions + as_actions(right)

  claim is_planned([:branch(fork)], whole.actions, whole.exit, from, to)

  restart = Point { ..middle, held: from.held }
  points_of(fork.then, then.actions, none, from, middle)
  plan_arm(fork.then, then.actions, junction.left, first_unset, from, middle, from, to)
  plan_arm(fork.otherwise, otherwise.actions, junction.right, first_unset, restart, end, from, to)
  if whole.actions[0] is :branch(_, first, second) {
    (first_arm, second_arm) =
      (Stretch { actions: first, exit: none }, Stretch { actions: second, exit: none })
    prove whole.actions == [whole.actions[0]]

    plan_choice(fork, whole, first_arm, second_arm, from, to)
  }
}

// An arm that goes from `from` to `to` ends with its assignments, in a fork that goes from
// `fork_start` to `joined`.
proof fn plan_arm(
  ops: [Op],
  actions: [Action],
  assignments: [Assignment],
  first_unset: Flag,
  from: Point,
  to: Point,
  fork_start: Point,
  joined: Point,
) {
  spec changes = without_clearing(assignments, first_unset)

  require first_unset
    == if from.indexes.size == 0 { fork_start.flag_count } else { joined.flag_count }
  require is_planned(ops, actions, none, from, to), leads_to(fork_start, joined)
  require fork_start.held == from.held,
    fork_start.flag_count <= from.flag_count,
    to.is_before(joined)
  require held_after(assignments, joined.held) == to.held, are_distinct(assignments)
  require every change in assignments { has_flag(joined.held, change.flag) }
  require every change in assignments { not (from.flag_count <= change.flag < to.flag_count) }

  claim is_planned(ops, actions + as_actions(changes), none, fork_start, joined)

  prove every start: Progress {
    every run: Run {
      if can_start(start, run, fork_start) {
        has_kept_up(
          start,
          after_stretch(actions + as_actions(changes), none, start),
          after_ops(ops, run),
          fork_start,
          joined,
        )
      }
    }
  } by {
    on_path(ops, actions, none, from, to, start, run)
    actions_in_turn(actions, as_actions(changes), start)
    so_far = after_actions(actions, start)
    prove after_stretch(actions, none, start) == so_far
    if after_ops(ops, run).releases_out_of_order {} else if so_far.exit is none {
      assigning(changes, so_far)
      live_after_junction(joined.held, so_far.assigned, assignments, first_unset)
    } else {
      an_exit_is_final(as_actions(changes), so_far)
      still_kept_up(start, so_far, after_ops(ops, run), from, to, fork_start, joined)
    }
  }
}

proof fn assigning(changes: [Assignment], progress: Progress) {
  require progress.exit is none
  claim after_actions(as_actions(changes), progress)
    == Progress { ..progress, assigned: progress.assigned + changes }

  if changes.size > 0 { assigning(changes[..changes.size - 1], progress) }
}

// No flag from `first_unset` on that's in `assignments` has been assigned before.
spec fn are_untouched(
  assignments: [Assignment],
  assigned: [Assignment],
  first_unset: Flag,
) -> Bool {
  every change in assignments {
    change.flag < first_unset or every earlier in assigned { earlier.flag != change.flag }
  }
}

proof fn live_after_junction(
  holds: [Hold],
  assigned: [Assignment],
  assignments: [Assignment],
  first_unset: Flag,
) {
  require are_distinct(assignments), are_untouched(assignments, assigned, first_unset)
  claim live(holds, assigned + without_clearing(assignments, first_unset))
    == live(held_after(assignments, holds), assigned)

  if holds.last() is some(newest) {
    older = holds[..holds.size - 1]
    live_after_junction(older, assigned, assignments, first_unset)
    clearing_is_needless(newest.is_held, assigned, assignments, first_unset)
    constants_stay(assigned)
  }
}

proof fn clearing_is_needless(
  truth: Truth,
  assigned: [Assignment],
  assignments: [Assignment],
  first_unset: Flag,
) {
  require are_distinct(assignments), are_untouched(assignments, assigned, first_unset)
  claim is_true(truth, assigned + without_clearing(assignments, first_unset))
    == is_true(traced_back(truth, assignments), assigned)

  if assignments.last() is some(last) {
    earlier = assignments[..assignments.size - 1]
    so_far = assigned + without_clearing(earlier, first_unset)
    clearing_is_needless(
      if truth == :flag(last.flag) { last.value } else { truth },
      assigned,
      earlier,
      first_unset,
    )
    if last.value == :no and last.flag >= first_unset { unassigned_stays(:flag(last.flag), so_far) }
  }
}

proof fn unassigned_stays(truth: Truth, assigned: [Assignment]) {
  require every change in assigned { truth != :flag(change.flag) }
  claim traced_back(truth, assigned) == truth
}

proof fn whole_plan(
  ops: [Op],
  actions: [Action],
  planned: Plan,
  flags: Set<Flag>,
  to: Point,
  history: History,
) {
  spec from = Point { held: [], flag_count: 0, links: [], indexes: [] }

  require is_planned(ops, actions, planned.body.exit, from, to), to.links == planned.chains.links
  require only_drops(actions, planned.body.actions, flags)
  require every link in to.links { only_tests([link.cleanup], flags) }

  claim is_faithful(planned, after_ops(ops, Run { history }), history)

  start = Progress { history }
  on_path(ops, actions, planned.body.exit, from, to, start, Run { history })
  drops_on(actions, planned.body.actions, flags, start)
  end = after_stretch(actions, planned.body.exit, start)
  if end.exit is some(exit) {
    leaving = Progress { ..end, history: end.history.after_working_out(exit.value), exit: none }
    chain_only_tests(to.links, exit.cleanup, flags)
    cleanups_stay(chain_cleanups(to.links, exit.cleanup), leaving, flags)
  }
}
