// Works out each exit's cleanup, and the flags that those need. Both styles are laid out from this.

part plan_proofs, flag_proofs

import ./chains { Chain, Chains, Link, chain_holds, is_within }
import ./holds {
  Assignment, Flag, Hold, Junction, Resource, Truth, are_distinct, are_spare, has_flag, held_after,
  is_sound, traced_back,
}
import ./lower { Fork, Lowered, Op }
import ./plan_runs {
  Progress, actions_in_turn, after_action, after_actions, an_exit_is_final, is_true, live,
  planned_outcome,
}
import ./runs { History, Run, after_ops, finished_runs_stay, ops_in_turn }

pub data Condition { text: Text, is_negated: Bool = false }

pub fn Condition.negated(self) -> Condition {
  Condition { text: @text, is_negated: not @is_negated }
}

pub type Action =
  | run(Text)
  | assign(Assignment)
  // Some path through each arm carries on.
  | branch(Condition, List<Action>, List<Action>)
  | leave_if(Condition, Ending)

pub data Exit { value: Text?, cleanup: Chain }
pub data Ending { actions: List<Action>, exit: Exit }

pub data Plan {
  body: Ending,
  chains: Chains,

  // The flags that a cleanup depends on, and what each stands for. They all start out false.
  flags: Map<Flag, Resource>,
}

type Planner { chains: Chains, flags: List<Resource>, assignments: List<Assignment> }

// Planned operations. `exit` is none if some path through them carries on.
data Stretch { actions: List<Action>, exit: Exit? }

pub fn plan(procedure: Lowered) -> Plan {
  // On every path, the plan does just what the operations do with a real stack.
  claim every history: History {
    planned_outcome(result, history) == after_ops(procedure.ops, Run { history }).outcome()
  }

  var planner = Planner { chains: Chains.new(), flags: [], assignments: [] }, held = List<Hold>()
  var stretch = planner.follow(procedure.ops, edit held)
  exit = stretch.exit else panic("a lowered procedure always exits")

  spec (actions, end) = (stretch.actions, planner.point(held))
  flags = planner.needed_flags()
  drop_other_flags(edit stretch.actions, flags)
  planned = Plan { body: Ending { actions: stretch.actions, exit }, chains: planner.chains, flags }
  prove every history: History {
    planned_outcome(planned, history) == after_ops(procedure.ops, Run { history }).outcome()
  } by {
    whole_plan(procedure.ops, actions, planned, end, history)
  }

  planned
}

fn Planner.follow(edit self, ops: [Op], edit held: List<Hold>) -> Stretch {
  spec from = (old self).point(old held)

  proved require is_sound(held, @flags.size)
  claim is_sound(held, @flags.size) and @flags.size >= old @flags.size
  claim is_planned(ops, result.actions, result.exit, from, @point(held))

  var actions = List<Action>()
  for at, op in ops {
    // The actions so far keep up with the operations so far, and some path carries on.
    invariant is_planned(ops[..at], actions, none, from, @point(held))

    // An importer's proof doesn't find this by itself.
    invariant is_sound(held, @flags.size) and @flags.size >= old @flags.size

    spec middle = @point(held)
    Stretch { actions: more, exit } = @step(op, edit held)
    proof plan_next(ops[..at], op, actions, more, exit, from, middle, @point(held))
    actions.append(more)
    if exit is not none {
      proof plan_rest(ops, at + 1, actions, exit, from, @point(held))
      return Stretch { actions, exit }
    }
  }

  Stretch { actions, exit: none }
}

fn Planner.step(edit self, op: Op, edit held: List<Hold>) -> Stretch {
  spec from = (old self).point(old held)

  proved require is_sound(held, @flags.size)
  claim is_sound(held, @flags.size) and @flags.size >= old @flags.size
  claim is_planned([op], result.actions, result.exit, from, @point(held))

  var stretch = Stretch { actions: [], exit: none }
  match op {
    :run(code) => stretch.actions.push(:run(code))
    :use(_, _) | :overwrite(_) => {}
    :acquire(acquisition) => holds.acquire(edit held, acquisition.release)
    :hand_over(handover) => holds.hand_over(edit held, handover.resource)
    :branch(fork) => return @fork(fork, edit held)
    :exit(exit) => stretch.exit = Exit { value: exit.value, cleanup: @chains.add(held) }
  }

  proof plan_plain(op, stretch.actions, stretch.exit, from, @point(held))
  stretch
}

// An arm that always exits never meets the other, so the other simply carries on after it.
fn Planner.fork(edit self, fork: Fork, edit held: List<Hold>) -> Stretch {
  spec from = (old self).point(old held)

  proved require is_sound(held, @flags.size)
  claim is_sound(held, @flags.size) and @flags.size >= old @flags.size
  claim is_planned([:branch(fork)], result.actions, result.exit, from, @point(held))

  first_new_flag = @flags.size
  var held_by_then = copy held
  var then = @follow(fork.then, edit held_by_then)
  spec middle = @point(held_by_then)
  var otherwise = @follow(fork.otherwise, edit held)
  spec end = @point(held)
  spec (then_arm, otherwise_arm) = (then, otherwise)
  condition = Condition { text: fork.condition }

  if then.exit is some(exit) {
    otherwise.actions.insert(0, :leave_if(condition, Ending { actions: then.actions, exit }))
    proof plan_early_exit(fork, otherwise, then_arm, otherwise_arm, from, middle, end)
    return otherwise
  }

  if otherwise.exit is some(exit) {
    ending = Ending { actions: otherwise.actions, exit }
    then.actions.insert(0, :leave_if(condition.negated(), ending))
    held = held_by_then
    proof plan_early_exit(fork, then, then_arm, otherwise_arm, from, middle, end)
    return then
  }

  junction = holds.join(held_by_then, held, edit @flags)
  then.actions.append(@assign(junction.left, first_new_flag))
  otherwise.actions.append(@assign(junction.right, first_new_flag))
  spec joined = junction
  held = junction.holds
  whole = Stretch { actions: [:branch(condition, then.actions, otherwise.actions)], exit: none }
  proof plan_junction(fork, joined, then_arm, otherwise_arm, whole, from, middle, end, @point(held))
  whole
}

fn Planner.assign(edit self, assignments: [Assignment], first_new_flag: Flag) -> List<Action> {
  spec needed = without_clearing(assignments, first_new_flag)

  claim result == as_actions(needed) and @assignments == old @assignments + needed
  claim @flags == old @flags and identical(@chains, old @chains)

  // An arm is only asked to assign a flag that isn't its own. So one that's newer than the branch
  // hasn't been touched on this path, and is still false.
  changes = assignments.filter(each => each.value != :no or each.flag < first_new_flag)
  @assignments.extend(changes)
  changes.map(change => Action.assign(change))
}

// A disagreement may be settled before any exit, as when an optional resource is handed over.
fn Planner.needed_flags(self) -> Map<Flag, Resource> {
  claim every link in @chains.links { is_kept(link.hold.is_held, result) }
  claim are_closed(@assignments, result)

  var needed = Set<Flag>()
  for at, link in @chains.links {
    invariant every done in @chains.links[..at] {
      if done.hold.is_held is :flag(flag) { needed.has(flag) }
    }

    if link.hold.is_held is :flag(flag) { needed.add(flag) }
  }

  // A flag is also needed if it's copied to one that is.
  var known = 0
  while needed.size > known {
    invariant known <= needed.size
    invariant every link in @chains.links {
      if link.hold.is_held is :flag(flag) { needed.has(flag) }
    }

    invariant needed.size > known or every change in @assignments {
      if change.value is :flag(source) and needed.has(change.flag) { needed.has(source) }
    }

    known = needed.size
    for at, assignment in reverse @assignments {
      invariant known <= needed.size
      invariant every link in @chains.links {
        if link.hold.is_held is :flag(flag) { needed.has(flag) }
      }

      invariant needed.size > known or every change in @assignments[at..] {
        if change.value is :flag(source) and needed.has(change.flag) { needed.has(source) }
      }

      if assignment.value is :flag(source) and needed.has(assignment.flag) { needed.add(source) }
    }
  }

  in_order = needed.keys().sorted()
  flags = Map.of(in_order, flag => (flag, @flags[flag]))
  prove every flag: Flag { in_order.has(flag) == needed.has(flag) }
  prove every flag: Flag { flags.has(flag) == in_order.has(flag) }
  flags
}

// allow(deep-input): this goes as deep as the branches that the author has built.
fn drop_other_flags(edit actions: List<Action>, flags: Map<Flag, Resource>) {
  claim terminates
  claim only_drops(old actions, actions, flags)

  actions.retain(action => if action is :assign(it) { flags.has(it.flag) } else { true })
  for edit action in actions {
    match edit action {
      :run(_) | :assign(_) => {}
      :branch(_, then, otherwise) => {
        drop_other_flags(edit then, flags)
        drop_other_flags(edit otherwise, flags)
      }
      :leave_if(_, ending) => drop_other_flags(edit ending.actions, flags)
    }
  }

  proof drop_each(old actions, actions, flags)
}
