// Why dropping the flags that no cleanup needs changes no path's outcome.

part of plan

spec fn is_kept(truth: Truth, flags: Set<Flag>) -> Bool {
  if truth is :flag(flag) { flags.has(flag) } else { true }
}

// No flag that's kept gets its value from one that isn't.
spec fn are_closed(assigned: [Assignment], flags: Set<Flag>) -> Bool {
  every change in assigned { is_kept(change.value, flags) or not flags.has(change.flag) }
}

spec fn keeping(progress: Progress, flags: Set<Flag>) -> Progress {
  Progress { ..progress, assigned: progress.assigned.filter(change => flags.has(change.flag)) }
}

// `fewer` does all that `actions` do, apart from assigning the other flags.
spec fn only_drops(actions: [Action], fewer: [Action], flags: Set<Flag>) -> Bool {
  opaque
  every start: Progress {
    after_actions(fewer, keeping(start, flags)) == keeping(after_actions(actions, start), flags)
  }
}

spec fn is_wanted(action: Action, flags: Set<Flag>) -> Bool {
  if action is :assign(change) { flags.has(change.flag) } else { true }
}

// The two are the same action, but for what's dropped inside it.
spec fn only_drops_inside(action: Action, fewer: Action, flags: Set<Flag>) -> Bool {
  match action {
    :repeat(_) => false
    :run(_) | :assign(_) | :start(_) => fewer == action
    :branch(condition, then, otherwise) => fewer is :branch(same, fewer_then, fewer_otherwise)
      and same == condition
      and only_drops(then, fewer_then, flags)
      and only_drops(otherwise, fewer_otherwise, flags)
    :leave_if(condition, ending) => fewer is :leave_if(same, fewer_ending)
      and same == condition
      and fewer_ending.exit == ending.exit
      and only_drops(ending.actions, fewer_ending.actions, flags)
  }
}

proof fn drop_each(actions: [Action], fewer: [Action], flags: Set<Flag>) {
  spec wanted = actions.filter(action => is_wanted(action, flags))

  require fewer.size == wanted.size
  require every at, action in wanted { only_drops_inside(action, fewer[at], flags) }

  claim only_drops(actions, fewer, flags)

  prove every start: Progress {
    after_actions(fewer, keeping(start, flags)) == keeping(after_actions(actions, start), flags)
  } by {
    drop_on_path(actions, fewer, flags, start)
  }
}

proof fn drop_on_path(actions: [Action], fewer: [Action], flags: Set<Flag>, start: Progress) {
  spec wanted = actions.filter(action => is_wanted(action, flags))

  require fewer.size == wanted.size
  require every at, action in wanted { only_drops_inside(action, fewer[at], flags) }

  claim after_actions(fewer, keeping(start, flags)) == keeping(after_actions(actions, start), flags)

  if actions.last() is some(last) {
    earlier = actions[..actions.size - 1]
    if is_wanted(last, flags) {
      drop_on_path(earlier, fewer[..fewer.size - 1], flags, start)
      drop_inside(last, fewer[fewer.size - 1], flags, after_actions(earlier, start))
    } else {
      drop_on_path(earlier, fewer, flags, start)
    }
  }
}

proof fn drop_inside(action: Action, fewer: Action, flags: Set<Flag>, start: Progress) {
  require is_wanted(action, flags), only_drops_inside(action, fewer, flags)
  claim after_action(fewer, keeping(start, flags)) == keeping(after_action(action, start), flags)

  if action is :branch(condition, then, otherwise)
      and fewer is :branch(_, fewer_then, fewer_otherwise) {
    drops_on(then, fewer_then, flags, start.after_asking(condition))
  }

  if action is :leave_if(condition, ending) and fewer is :leave_if(_, fewer_ending) {
    drops_on(ending.actions, fewer_ending.actions, flags, start.after_asking(condition))
  }
}

proof fn drops_on(actions: [Action], fewer: [Action], flags: Set<Flag>, start: Progress) {
  require only_drops(actions, fewer, flags)
  claim after_actions(fewer, keeping(start, flags)) == keeping(after_actions(actions, start), flags)
}

proof fn kept_truths_stay(truth: Truth, assigned: [Assignment], flags: Set<Flag>) {
  require is_kept(truth, flags), are_closed(assigned, flags)
  claim traced_back(truth, assigned.filter(change => flags.has(change.flag)))
    == traced_back(truth, assigned)

  if assigned.last() is some(last) {
    earlier = assigned[..assigned.size - 1]
    kept_truths_stay(if truth == :flag(last.flag) { last.value } else { truth }, earlier, flags)
  }
}

proof fn cleanup_stays(links: [Link], chain: Chain, progress: Progress, flags: Set<Flag>) {
  require are_closed(progress.assigned, flags),
    every link in links {
      link.cleanup.holds().all(hold => is_kept(hold.is_held, flags))
    }

  claim after_cleanups(chain_cleanups(links, chain), keeping(progress, flags))
    == keeping(after_cleanups(chain_cleanups(links, chain), progress), flags)

  if chain is some(number) and 0 <= number < links.size {
    cleanup_stays(links[..number], links[number].next, progress, flags)
  }
}

proof fn whole_plan(
  ops: [Op],
  actions: [Action],
  planned: Plan,
  flags: Set<Flag>,
  to: Point,
  history: History,
) {
  spec from = Point { held: [], flag_count: 0, links: [] }

  require is_planned(ops, actions, planned.body.exit, from, to), to.links == planned.chains.links
  require only_drops(actions, planned.body.actions, flags)
  require every link in to.links {
    link.cleanup.holds().all(hold => is_kept(hold.is_held, flags))
  }

  claim planned_outcome(planned, history) == after_ops(ops, Run { history }).outcome()

  start = Progress { history }
  on_path(ops, actions, planned.body.exit, from, to, start, Run { history })
  end = after_stretch(actions, planned.body.exit, start)
  if end.exit is some(exit) { cleanup_stays(to.links, exit.cleanup, end, flags) }
}
