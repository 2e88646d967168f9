// Works out each exit's cleanup, and the flags that those need. Both styles are laid out from this.

import ./chains { Chain, Chains }
import ./holds { Assignment, Flag, Hold, Resource, is_sound }
import ./lower { Fork, Lowered, Op }

pub data Condition { text: Text, is_negated: Bool = false }

pub fn Condition.negated(self) -> Condition {
  Condition { text: @text, is_negated: not @is_negated }
}

pub type Action =
  | run(Text)
  | assign(Assignment)
  // Some path through each arm carries on.
  | branch(Condition, List<Action>, List<Action>)
  | leave_if(Condition, Ending)

pub data Exit { value: Text?, cleanup: Chain }
pub data Ending { actions: List<Action>, exit: Exit }

pub data Plan {
  body: Ending,
  chains: Chains,

  // The flags that a cleanup depends on, and what each stands for. They all start out false.
  flags: Map<Flag, Resource>,
}

type Planner { chains: Chains, flags: List<Resource>, assignments: List<Assignment> }

// Planned operations. `exit` is none if some path through them carries on.
data Stretch { actions: List<Action>, exit: Exit? }

pub fn plan(procedure: Lowered) -> Plan {
  var planner = Planner { chains: Chains.new(), flags: [], assignments: [] }, held = List<Hold>()
  var stretch = planner.follow(procedure.ops, edit held)
  exit = stretch.exit else panic("a lowered procedure always exits")

  flags = planner.needed_flags()
  drop_other_flags(edit stretch.actions, flags)
  Plan { body: Ending { actions: stretch.actions, exit }, chains: planner.chains, flags }
}

fn Planner.follow(edit self, ops: [Op], edit held: List<Hold>) -> Stretch {
  proved require is_sound(held, @flags.size)
  claim is_sound(held, @flags.size) and @flags.size >= old @flags.size

  var actions = List<Action>(), exit: Exit? = none
  for op in ops {
    match op {
      :run(code) => actions.push(:run(code))
      :use(_, _) => {}
      :acquire(acquisition) => holds.acquire(edit held, acquisition.release)
      :hand_over(handover) => holds.hand_over(edit held, handover.resource)
      :branch(fork) => {
        stretch = @fork(fork, edit held)
        actions.append(stretch.actions)
        exit = stretch.exit
      }
      :exit(value, _) => exit = Exit { value, cleanup: @chains.add(held) }
    }
  }

  Stretch { actions, exit }
}

// An arm that always exits never meets the other, so the other simply carries on after it.
fn Planner.fork(edit self, fork: Fork, edit held: List<Hold>) -> Stretch {
  proved require is_sound(held, @flags.size)
  claim is_sound(held, @flags.size) and @flags.size >= old @flags.size

  first_new_flag = @flags.size
  var held_by_then = copy held
  var then = @follow(fork.then, edit held_by_then), otherwise = @follow(fork.otherwise, edit held)
  condition = Condition { text: fork.condition }

  if then.exit is some(exit) {
    otherwise.actions.insert(0, :leave_if(condition, Ending { actions: then.actions, exit }))
    return otherwise
  }

  if otherwise.exit is some(exit) {
    ending = Ending { actions: otherwise.actions, exit }
    then.actions.insert(0, :leave_if(condition.negated(), ending))
    held = held_by_then
    return then
  }

  junction = holds.join(held_by_then, held, edit @flags)
  then.actions.append(@assign(junction.left, first_new_flag))
  otherwise.actions.append(@assign(junction.right, first_new_flag))
  held = junction.holds
  Stretch { actions: [:branch(condition, then.actions, otherwise.actions)], exit: none }
}

fn Planner.assign(edit self, assignments: [Assignment], first_new_flag: Flag) -> List<Action> {
  // An arm is only asked to assign a flag that isn't its own. So one that's newer than the branch
  // hasn't been touched on this path, and is still false.
  changes = assignments.filter(each => each.value != :no or each.flag < first_new_flag)
  @assignments.extend(changes)
  changes.map(change => Action.assign(change))
}

// A disagreement may be settled before any exit, as when an optional resource is handed over.
fn Planner.needed_flags(self) -> Map<Flag, Resource> {
  var needed = Set<Flag>()
  for link in @chains.links {
    if link.hold.is_held is :flag(flag) { needed.add(flag) }
  }

  // A flag is also needed if it's copied to one that is.
  var known = 0
  while needed.size > known {
    known = needed.size
    for assignment in reverse @assignments {
      if assignment.value is :flag(source) and needed.has(assignment.flag) { needed.add(source) }
    }
  }

  Map.of(needed.keys().sorted(), flag => (flag, @flags[flag]))
}

// allow(deep-input): this goes as deep as the branches that the author has built.
fn drop_other_flags(edit actions: List<Action>, flags: Map<Flag, Resource>) {
  claim terminates

  actions.retain(action => if action is :assign(it) { flags.has(it.flag) } else { true })
  for edit action in actions {
    match edit action {
      :run(_) | :assign(_) => {}
      :branch(_, then, otherwise) => {
        drop_other_flags(edit then, flags)
        drop_other_flags(edit otherwise, flags)
      }
      :leave_if(_, ending) => drop_other_flags(edit ending.actions, flags)
    }
  }
}
