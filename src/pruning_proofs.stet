// Why dropping the flags that no cleanup needs changes no path's outcome.

part of pruning

spec fn is_kept(truth: Truth, flags: Set<Flag>) -> Bool {
  if truth is :flag(flag) { flags.has(flag) } else { true }
}

spec fn are_kept(holds: [Hold], flags: Set<Flag>) -> Bool {
  every hold in holds { is_kept(hold.is_held, flags) }
}

pub spec fn only_tests(cleanups: [Cleanup], flags: Set<Flag>) -> Bool {
  every cleanup in cleanups {
    match cleanup {
      :release(hold) => is_kept(hold.is_held, flags)
      :unwind(it) => are_kept(it.older + it.holds, flags)
    }
  }
}

// Nothing that's kept depends on another flag.
spec fn only_reads(actions: [Action], flags: Set<Flag>) -> Bool {
  every action in actions { action_only_reads(action, flags) }
}

spec fn action_only_reads(action: Action, flags: Set<Flag>) -> Bool {
  match action {
    :run(_) | :start(_) => true
    :assign(change) => is_kept(change.value, flags) or not flags.has(change.flag)
    :release(cleanups) => only_tests(cleanups, flags)
    :branch(_, then, otherwise) => only_reads(then, flags) and only_reads(otherwise, flags)
    :leave_if(_, ending) => only_reads(ending.actions, flags)
    :repeat(rounds) => only_reads(rounds.actions, flags) and only_tests(rounds.own, flags)
  }
}

// No flag that's kept gets its value from one that isn't.
spec fn are_closed(assigned: [Assignment], flags: Set<Flag>) -> Bool {
  every change in assigned { is_kept(change.value, flags) or not flags.has(change.flag) }
}

spec fn keeping(progress: Progress, flags: Set<Flag>) -> Progress {
  Progress { ..progress, assigned: progress.assigned.filter(change => flags.has(change.flag)) }
}

spec fn is_dropped(start: Progress, end: Progress, fewer_end: Progress, flags: Set<Flag>) -> Bool {
  if are_closed(start.assigned, flags) {
    fewer_end == keeping(end, flags) and are_closed(end.assigned, flags)
  }
}

// `fewer` does all that `actions` do, apart from assigning the other flags.
pub spec fn only_drops(actions: [Action], fewer: [Action], flags: Set<Flag>) -> Bool {
  opaque
  every start: Progress {
    is_dropped(
      start,
      after_actions(actions, start),
      after_actions(fewer, keeping(start, flags)),
      flags,
    )
  }
}

spec fn is_wanted(action: Action, flags: Set<Flag>) -> Bool {
  if action is :assign(change) { flags.has(change.flag) } else { true }
}

// The two are the same action, but for what's dropped inside it.
spec fn only_drops_inside(action: Action, fewer: Action, flags: Set<Flag>) -> Bool {
  match action {
    :run(_) | :assign(_) | :release(_) | :start(_) => fewer == action
    :branch(condition, then, otherwise) => fewer is :branch(same, fewer_then, fewer_otherwise)
      and same == condition
      and only_drops(then, fewer_then, flags)
      and only_drops(otherwise, fewer_otherwise, flags)
    :leave_if(condition, ending) => fewer is :leave_if(same, fewer_ending)
      and same == condition
      and fewer_ending.exit == ending.exit
      and only_drops(ending.actions, fewer_ending.actions, flags)
    :repeat(rounds) => fewer is :repeat(fewer_rounds)
      and fewer_rounds.index == rounds.index
      and fewer_rounds.condition == rounds.condition
      and fewer_rounds.own == rounds.own
      and only_drops(rounds.actions, fewer_rounds.actions, flags)
  }
}

proof fn drop_each(actions: [Action], fewer: [Action], flags: Set<Flag>) {
  spec wanted = actions.filter(action => is_wanted(action, flags))

  require fewer.size == wanted.size, only_reads(actions, flags)
  require every at, action in wanted { only_drops_inside(action, fewer[at], flags) }

  claim only_drops(actions, fewer, flags)

  prove every start: Progress {
    is_dropped(
      start,
      after_actions(actions, start),
      after_actions(fewer, keeping(start, flags)),
      flags,
    )
  } by {
    drop_on_path(actions, fewer, flags, start)
  }
}

proof fn drop_on_path(actions: [Action], fewer: [Action], flags: Set<Flag>, start: Progress) {
  spec wanted = actions.filter(action => is_wanted(action, flags))

  require fewer.size == wanted.size, only_reads(actions, flags)
  require every at, action in wanted { only_drops_inside(action, fewer[at], flags) }

  claim is_dropped(
    start,
    after_actions(actions, start),
    after_actions(fewer, keeping(start, flags)),
    flags,
  )

  if actions.last() is some(last) {
    earlier = actions[..actions.size - 1]
    if is_wanted(last, flags) {
      drop_on_path(earlier, fewer[..fewer.size - 1], flags, start)
      drop_inside(last, fewer[fewer.size - 1], flags, after_actions(earlier, start))
    } else {
      drop_on_path(earlier, fewer, flags, start)
    }
  }
}

proof fn drop_inside(action: Action, fewer: Action, flags: Set<Flag>, start: Progress) {
  require is_wanted(action, flags),
    action_only_reads(action, flags),
    only_drops_inside(action, fewer, flags)
  claim is_dropped(
    start,
    after_action(action, start),
    after_action(fewer, keeping(start, flags)),
    flags,
  )

  if action is :release(cleanups) and are_closed(start.assigned, flags) {
    cleanups_stay(cleanups, start, flags)
  }

  if action is :repeat(rounds) and fewer is :repeat(fewer_rounds) {
    drop_in_rounds(rounds, fewer_rounds, flags, start, start.history.answers.size)
  }
}

proof fn drop_in_rounds(
  rounds: Rounds,
  fewer: Rounds,
  flags: Set<Flag>,
  start: Progress,
  count: Int,
) {
  require only_tests(rounds.own, flags), only_drops_inside(:repeat(rounds), :repeat(fewer), flags)
  claim is_dropped(
    start,
    after_planned_rounds(rounds, start, count),
    after_planned_rounds(fewer, keeping(start, flags), count),
    flags,
  )

  if count > 0 and are_closed(start.assigned, flags) {
    drop_in_rounds(rounds, fewer, flags, start, count - 1)
    so_far = after_planned_rounds(rounds, start, count - 1)
    asked = Progress { ..so_far, history: so_far.history.after_asking(rounds.condition) }
    drops_on(rounds.actions, fewer.actions, flags, asked)
    cleanups_stay(rounds.own, after_actions(rounds.actions, asked), flags)
  }
}

pub proof fn drops_on(actions: [Action], fewer: [Action], flags: Set<Flag>, start: Progress) {
  require only_drops(actions, fewer, flags)
  claim is_dropped(
    start,
    after_actions(actions, start),
    after_actions(fewer, keeping(start, flags)),
    flags,
  )
}

proof fn kept_truths_stay(truth: Truth, assigned: [Assignment], flags: Set<Flag>) {
  require is_kept(truth, flags), are_closed(assigned, flags)
  claim traced_back(truth, assigned.filter(change => flags.has(change.flag)))
    == traced_back(truth, assigned)

  if assigned.last() is some(last) {
    earlier = assigned[..assigned.size - 1]
    kept_truths_stay(if truth == :flag(last.flag) { last.value } else { truth }, earlier, flags)
  }
}

proof fn live_stay(holds: [Hold], assigned: [Assignment], flags: Set<Flag>) {
  require are_kept(holds, flags), are_closed(assigned, flags)
  claim live(holds, assigned.filter(change => flags.has(change.flag))) == live(holds, assigned)

  if holds.last() is some(newest) {
    live_stay(holds[..holds.size - 1], assigned, flags)
    kept_truths_stay(newest.is_held, assigned, flags)
  }
}

pub proof fn cleanups_stay(cleanups: [Cleanup], progress: Progress, flags: Set<Flag>) {
  require are_closed(progress.assigned, flags), only_tests(cleanups, flags)
  claim after_cleanups(cleanups, keeping(progress, flags))
    == keeping(after_cleanups(cleanups, progress), flags)

  if cleanups.last() is some(newest) {
    match newest {
      :release(hold) => kept_truths_stay(hold.is_held, progress.assigned, flags)
      :unwind(it) => { live_stay(it.holds, progress.assigned, flags) }
    }

    prove after_cleanup(newest, keeping(progress, flags))
      == keeping(after_cleanup(newest, progress), flags)
    cleanups_stay(cleanups[..cleanups.size - 1], after_cleanup(newest, progress), flags)
  }
}

pub proof fn chain_only_tests(links: [Link], chain: Chain, flags: Set<Flag>) {
  require every link in links { only_tests([link.cleanup], flags) }
  claim only_tests(chain_cleanups(links, chain), flags)

  if chain is some(number) and 0 <= number < links.size {
    chain_only_tests(links[..number], links[number].next, flags)
  }
}
