// Works out each exit's cleanup, and the flags that those need. Both styles are laid out from this.

part plan_proofs, loop_proofs, release_proofs

import ./chains { Chain, Chains, Link, chain_cleanups, is_within }
import ./checks/loops
import ./cleanups { Cleanup, cleans, cleans_from, cleanups_of }
import ./holds {
  Assignment, Flag, Hold, Index, Junction, Release, Resource, Span, Truth, are_distinct, are_spare,
  has_flag, held_after, is_sound, needs_index, traced_back,
}
import ./lower { Disposal, Fork, Loop, Lowered, Op }
import ./plan_runs {
  Counts, Progress, actions_in_turn, after_action, after_actions, after_cleanup, after_cleanups,
  after_planned_rounds, an_exit_is_final, is_true, live, planned_outcome,
}
import ./pruning { chain_only_tests, cleanups_stay, drops_on, only_drops, only_tests }
import ./rounds { kept_acquisitions }
import ./runs {
  History, Round, Run, after_ops, after_rounds, finished_runs_stay, indexes_of, ops_follow_on,
  ops_in_turn,
}
import ./stacks {
  are_outside, is_on_the_stack, is_round, leaves_index, releases_one_resource, releases_the_stack,
  stand_after_acquiring, stand_after_giving, stand_after_round, stand_after_starting, stand_for,
  stand_with_other_counts, those,
}

pub data Condition { text: Text, is_negated: Bool = false }

pub fn Condition.negated(self) -> Condition {
  Condition { text: @text, is_negated: not @is_negated }
}

pub type Action =
  | run(Text)
  | assign(Assignment)
  // The cleanups are listed oldest first.
  | release(List<Cleanup>)
  // Some path through each arm carries on.
  | branch(Condition, List<Action>, List<Action>)
  | leave_if(Condition, Ending)
  // Sets a loop's index to 0.
  | start(Index)
  | repeat(Rounds)

// Each round runs the actions, releases its own resources, newest first, and adds one to the index.
pub data Rounds { index: Index, condition: Text, actions: List<Action>, own: List<Cleanup> }

pub data Exit { value: Text?, cleanup: Chain }
pub data Ending { actions: List<Action>, exit: Exit }

pub data Plan {
  body: Ending,
  chains: Chains,

  // The flags that a cleanup depends on, and what each stands for. They all start out false.
  flags: Map<Flag, Resource>,
}

// `indexes` has those of the loops around the operation that's being planned, outermost first.
// `keeps` has what the innermost one keeps.
type Planner {
  procedure: read Lowered,
  chains: Chains,
  flags: List<Resource> = [],
  indexes: List<Index> = [],
  keeps: List<Resource> = [],
}

// Planned operations. `exit` is none if some path through them carries on.
data Stretch { actions: List<Action>, exit: Exit? }

pub spec fn is_faithful(planned: Plan, run: Run, history: History) -> Bool {
  if not run.releases_out_of_order {
    planned_outcome(planned, history) == run.outcome()
      and not run.reuses_index
      and not run.ends_round_out_of_order
  }
}

pub fn plan(procedure: Lowered) -> Plan {
  // On every path, the plan does just what the operations do with a real stack, so long as their
  // early releases are in order.
  claim if succeeds {
    every history: History {
      is_faithful(result, after_ops(procedure.ops, Run { history }), history)
    }
  }

  var planner = Planner { procedure, chains: Chains.new() }, held = List<Hold>()
  var stretch = planner.follow(procedure.ops, edit held)
  exit = stretch.exit else panic("a lowered procedure always exits")

  spec (actions, end) = (stretch.actions, planner.point(held))
  needed = pruning.prune(edit stretch.actions, planner.chains)
  flags = Map.of(needed.keys().sorted(), flag => (flag, planner.flags[flag]))
  planned = Plan { body: Ending { actions: stretch.actions, exit }, chains: planner.chains, flags }
  prove every history: History {
    is_faithful(planned, after_ops(procedure.ops, Run { history }), history)
  } by {
    whole_plan(procedure.ops, actions, planned, needed, end, history)
  }

  planned
}

fn Planner.follow(edit self, ops: [Op], edit held: List<Hold>) -> Stretch {
  spec from = (old self).point(old held)

  proved require is_sound(held, @flags.size)
  claim if succeeds {
    is_sound(held, @flags.size) and @flags.size >= old @flags.size
  }

  claim if succeeds {
    is_planned(ops, result.actions, result.exit, from, @point(held))
  }

  var actions = List<Action>()
  for at, op in ops {
    // The actions so far keep up with the operations so far, and some path carries on.
    invariant is_planned(ops[..at], actions, none, from, @point(held))

    // An importer's proof doesn't find this by itself.
    invariant is_sound(held, @flags.size) and @flags.size >= old @flags.size

    spec middle = @point(held)
    Stretch { actions: more, exit } = @step(op, edit held)
    proof plan_next(ops[..at], op, actions, more, exit, from, middle, @point(held))
    actions.append(more)
    if exit is not none {
      proof plan_rest(ops, at + 1, actions, exit, from, @point(held))
      return Stretch { actions, exit }
    }
  }

  Stretch { actions, exit: none }
}

fn Planner.step(edit self, op: Op, edit held: List<Hold>) -> Stretch {
  spec from = (old self).point(old held)

  proved require is_sound(held, @flags.size)
  claim if succeeds {
    is_sound(held, @flags.size) and @flags.size >= old @flags.size
  }

  claim if succeeds {
    is_planned([op], result.actions, result.exit, from, @point(held))
  }

  var stretch = Stretch { actions: [], exit: none }
  match op {
    :run(code) => stretch.actions.push(:run(code))
    :use(_, _) | :read_index(_, _) | :assign_kept(_, _) | :overwrite(_) => {}
    :acquire(acquisition) => holds.acquire(edit held, @in_round(acquisition.release))
    :hand_over(handover) => holds.part_with(edit held, handover.resource)
    :release(disposal) => return @release(disposal, edit held)
    :branch(fork) => return @fork(fork, edit held)
    :repeat(repeat) => return @repeat(repeat, edit held)
    :exit(exit) => stretch.exit = Exit {
      value: exit.value,
      cleanup: @chains.add(cleanups_of(held)),
    }
  }

  proof plan_plain(op, stretch.actions, stretch.exit, from, @point(held))
  stretch
}

fn Planner.in_round(self, release: Release) -> Release {
  span: Span = if @keeps.has(release.resource) { :this_round } else { :single }
  Release { ..release, indexes: @indexes, span }
}

// Branches may have left the resource in several holds, and the flags pick each path's own.
fn Planner.release(self, disposal: Disposal, edit held: List<Hold>) -> Stretch {
  spec from = @point(old held)

  proved require is_sound(held, @flags.size)
  claim is_sound(held, @flags.size)
  claim is_planned([:release(disposal)], result.actions, result.exit, from, @point(held))

  released = held.filter(hold => hold.release.resource == disposal.resource)
  holds.part_with(edit held, disposal.resource)
  if not released.all(hold => @can_unwind(hold.release, held)) {
    panic("an early release would count down the index of a loop that's running")
  }

  cleanups = cleanups_of(released)
  proof plan_release(disposal, cleanups, from, @point(held))
  Stretch { actions: [:release(cleanups)], exit: none }
}

// Other holds may have the same index if they're from loops that have ended too. No path has both.
fn Planner.can_unwind(self, release: Release, others: [Hold]) -> Bool {
  index = release.counter() else return true
  not @indexes.has(index)
    and others.all(it => not it.release.indexes.has(index) or it.release.indexes == release.indexes)
}

// An arm that always exits never meets the other, so the other simply carries on after it.
fn Planner.fork(edit self, fork: Fork, edit held: List<Hold>) -> Stretch {
  spec from = (old self).point(old held)

  proved require is_sound(held, @flags.size)
  claim if succeeds {
    is_sound(held, @flags.size) and @flags.size >= old @flags.size
  }

  claim if succeeds {
    is_planned([:branch(fork)], result.actions, result.exit, from, @point(held))
  }

  first_new_flag = @flags.size
  var held_by_then = copy held
  var then = @follow(fork.then, edit held_by_then)
  spec middle = @point(held_by_then)
  var otherwise = @follow(fork.otherwise, edit held)
  spec end = @point(held)
  spec (then_arm, otherwise_arm) = (then, otherwise)
  condition = Condition { text: fork.condition }

  if then.exit is some(exit) {
    otherwise.actions.insert(0, :leave_if(condition, Ending { actions: then.actions, exit }))
    proof plan_early_exit(fork, otherwise, then_arm, otherwise_arm, from, middle, end)
    return otherwise
  }

  if otherwise.exit is some(exit) {
    ending = Ending { actions: otherwise.actions, exit }
    then.actions.insert(0, :leave_if(condition.negated(), ending))
    held = held_by_then
    proof plan_early_exit(fork, then, then_arm, otherwise_arm, from, middle, end)
    return then
  }

  junction = holds.join(held_by_then, held, edit @flags)

  // In a loop, any flag may have been set by an earlier round.
  first_unset = if @indexes.is_empty() { first_new_flag } else { @flags.size }
  then.actions.append(assign(junction.left, first_unset))
  otherwise.actions.append(assign(junction.right, first_unset))
  spec joined = junction
  held = junction.holds
  whole = Stretch { actions: [:branch(condition, then.actions, otherwise.actions)], exit: none }
  proof plan_junction(
    fork,
    joined,
    first_unset,
    then_arm,
    otherwise_arm,
    whole,
    from,
    middle,
    end,
    @point(held),
  )
  whole
}

fn assign(assignments: [Assignment], first_unset: Flag) -> List<Action> {
  claim result == as_actions(without_clearing(assignments, first_unset))

  // An arm is only asked to assign a flag that isn't its own. So outside loops, one that's newer
  // than the branch hasn't been touched on this path, and is still false.
  changes = assignments.filter(each => each.value != :no or each.flag < first_unset)
  changes.map(change => Action.assign(change))
}

// Every round starts with the same holds, so one round's plan does for all of them. Those holds
// include the past rounds of what's kept, even in the first round, when there are none.
fn Planner.repeat(edit self, repeat: Loop, edit held: List<Hold>) -> Stretch {
  spec from = (old self).point(old held)

  proved require is_sound(held, @flags.size)
  claim if succeeds {
    is_sound(held, @flags.size) and @flags.size >= old @flags.size
  }

  claim if succeeds {
    is_planned([:repeat(repeat)], result.actions, result.exit, from, @point(held))
  }

  loops.check_index(repeat, @indexes, held, @procedure.numbering)
  index = repeat.index
  @indexes.push(index)
  outer_keeps = replace(edit @keeps, repeat.keeps)
  kept = @kept_by(repeat)
  past = kept.map(hold => Hold { ..hold, release: Release { ..hold.release, span: :past_rounds } })
  held.extend(past)

  spec head = @point(held)
  var at_end = copy held
  Stretch { actions, exit } = @follow(repeat.body, edit at_end)
  spec end = @point(at_end)
  var stretch = Stretch { actions: [:start(index)], exit: none }
  if exit is some(found) {
    // No round gets to its end, so there's at most one.
    ending = Ending { actions, exit: found }
    proof plan_one_round(repeat, ending, past, from, head, end)
    stretch.actions.push(:leave_if(Condition { text: repeat.condition }, ending))
  } else {
    own = @own_holds(repeat, held, kept, at_end)
    rounds = Rounds { index, condition: repeat.condition, actions, own: cleanups_of(own) }
    proof plan_loop(repeat, rounds, past, kept, own, from, head, end)
    stretch.actions.push(:repeat(rounds))
  }

  _ = @indexes.pop()
  @keeps = outer_keeps
  stretch
}

// Returns what one path through a round keeps, which every other path has to agree with.
fn Planner.kept_by(self, repeat: Loop) -> List<Hold> {
  claim every hold in result { is_this_round(hold, @indexes, repeat.keeps) }

  var kept = List<Hold>(), seen = Set<Resource>()
  for acquisition in kept_acquisitions(repeat) {
    if seen.has(acquisition.release.resource) { continue }
    seen.add(acquisition.release.resource)
    kept.push(Hold { release: @in_round(acquisition.release), is_held: :yes })
  }

  kept
}

// A round has to end with what it started with, then what it keeps, and then its own holds.
fn Planner.own_holds(
  self,
  repeat: Loop,
  at_start: [Hold],
  kept: [Hold],
  at_end: [Hold],
) -> List<Hold> {
  claim if succeeds { at_end == at_start + kept + result }
  claim if succeeds {
    every hold in result { is_own_hold(hold, repeat, @indexes, at_start) }
  }

  if at_end.first_items(at_start.size) != at_start { panic("a round has changed an older hold") }

  added = at_end[at_start.size..]
  loops.check_round_end(repeat, kept, added, @procedure.numbering.names.spellings)
  own = added[kept.size..]
  if not own.all(hold => @can_release(hold.release, repeat, at_start)) {
    panic("a round's end would release what isn't its own")
  }

  copy own
}

// It has to be the round's own, and unwinding it mustn't change an index that's still needed.
fn Planner.can_release(self, release: Release, repeat: Loop, at_start: [Hold]) -> Bool {
  if release.counter() is some(index) and needs_index(index, @indexes, at_start) { return false }

  release.indexes.has(repeat.index) and not repeat.keeps.has(release.resource)
}
