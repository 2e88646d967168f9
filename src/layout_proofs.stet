// The terms and lemmas that the proofs of both layouts use.

import ./chains { Chain, Link, chain_cleanups }
import ./cleanups { Cleanup }
import ./line_runs { Machine, after_line, after_lines, after_passes, lines_in_turn }
import ./lines { Line, Style }
import ./plan { Action, Condition, Ending, Exit, Rounds }
import ./plan_runs {
  Progress, actions_in_turn, after_action, after_actions, after_cleanups, after_planned_rounds,
  an_exit_is_final, one_action,
}

pub spec data Layout { style: Style, links: List<Link> }

// Runs the chain, and returns.
pub spec fn cleaned_up(machine: Machine, chain: Chain, links: [Link]) -> Machine {
  cleaned = after_cleanups(chain_cleanups(links, chain), machine.progress())
  Machine { ..machine.with_cleanup(cleaned), mode: :returned }
}

pub spec fn settled(machine: Machine, owed: Chain, links: [Link]) -> Machine {
  if machine.mode == :running and owed is not none {
    cleaned_up(machine, owed, links)
  } else {
    machine
  }
}

// Where the lines should be when the plan has got this far.
pub spec fn machine_at(progress: Progress, layout: Layout) -> Machine {
  machine = Machine {
    history: progress.history,
    assigned: progress.assigned,
    counts: progress.counts,
  }

  exit = progress.exit else return machine
  leaving = Machine {
    ..machine,
    history: machine.history.after_working_out(exit.value),
    result: exit.value,
  }

  if layout.style == :labeled and exit.cleanup is some(number) {
    Machine { ..leaving, mode: :jumping(number) }
  } else {
    cleaned_up(leaving, exit.cleanup, layout.links)
  }
}

pub spec fn is_passing(machine: Machine) -> Bool {
  if machine.mode is :skipping(depth) { depth >= 0 } else { machine.mode != :running }
}

// The lines close each block that they open, and have no labels.
pub spec fn can_be_passed(lines: [Line]) -> Bool {
  opaque
  every machine: Machine {
    if is_passing(machine) { after_lines(lines, machine) == machine }
  }
}

pub spec fn does_from(
  start: Progress,
  lines: [Line],
  owed: Chain,
  actions: [Action],
  exit: Exit?,
  layout: Layout,
) -> Bool {
  start.exit is not none
    or settled(after_lines(lines, machine_at(start, layout)), owed, layout.links)
      == machine_at(after_actions(actions, start).leaving_by(exit), layout)
}

// On every path, the lines and then the cleanup that they owe do what the actions and the exit do.
pub spec fn does(
  lines: [Line],
  owed: Chain,
  actions: [Action],
  exit: Exit?,
  layout: Layout,
) -> Bool {
  opaque
  can_be_passed(lines)
    and every start: Progress { does_from(start, lines, owed, actions, exit, layout) }
}

pub proof fn on_path(
  start: Progress,
  lines: [Line],
  owed: Chain,
  actions: [Action],
  exit: Exit?,
  layout: Layout,
) {
  require does(lines, owed, actions, exit, layout)
  claim does_from(start, lines, owed, actions, exit, layout)
}

pub proof fn pass_both(first: [Line], second: [Line]) {
  require can_be_passed(first), can_be_passed(second)
  claim can_be_passed(first + second)
}

pub proof fn pass_plain(lines: [Line]) {
  require every line in lines { line is not (:open_if(_) | :otherwise | :close | :label(_)) }
  claim can_be_passed(lines)
}

pub proof fn lay_in_turn(
  first: [Line],
  actions: [Action],
  second: [Line],
  owed: Chain,
  more: [Action],
  exit: Exit?,
  layout: Layout,
) {
  require does(first, none, actions, none, layout), does(second, owed, more, exit, layout)
  claim does(first + second, owed, actions + more, exit, layout)

  pass_both(first, second)
  prove every start: Progress {
    does_from(start, first + second, owed, actions + more, exit, layout)
  } by {
    so_far = after_actions(actions, start)
    lines_in_turn(first, second, machine_at(start, layout))
    actions_in_turn(actions, more, start)
    if so_far.exit is not none { an_exit_is_final(more, so_far) }
  }
}

pub spec fn if_then(condition: Condition, then: [Line]) -> [Line] {
  [Line.open_if(condition)] + then + [:close]
}

pub spec fn if_else(condition: Condition, then: [Line], otherwise: [Line]) -> [Line] {
  [Line.open_if(condition)] + then + [:otherwise] + otherwise + [:close]
}

proof fn run_if_then(condition: Condition, then: [Line], machine: Machine) {
  spec opened = after_line(:open_if(condition), machine)

  require can_be_passed(then)

  claim after_lines(if_then(condition, then), machine)
    == after_line(:close, after_lines(then, opened))
  claim if is_passing(opened) { after_lines(then, opened) == opened }

  lines_in_turn([Line.open_if(condition)], then, machine)
}

proof fn run_if_else(condition: Condition, then: [Line], otherwise: [Line], machine: Machine) {
  spec opened = after_line(:open_if(condition), machine)
  spec switched = after_line(:otherwise, after_lines(then, opened))

  require can_be_passed(then), can_be_passed(otherwise)

  claim after_lines(if_else(condition, then, otherwise), machine)
    == after_line(:close, after_lines(otherwise, switched))
  claim if is_passing(opened) { after_lines(then, opened) == opened }
  claim if is_passing(switched) { after_lines(otherwise, switched) == switched }

  head = [Line.open_if(condition)] + then
  lines_in_turn(head + [:otherwise], otherwise, machine)
  lines_in_turn([Line.open_if(condition)], then, machine)
}

proof fn pass_if_else(condition: Condition, then: [Line], otherwise: [Line]) {
  spec lines = if_else(condition, then, otherwise)

  require can_be_passed(then), can_be_passed(otherwise)

  claim can_be_passed(lines)

  prove every machine: Machine {
    if is_passing(machine) { after_lines(lines, machine) == machine }
  } by {
    run_if_else(condition, then, otherwise, machine)
  }
}

pub proof fn lay_branch(action: Action, first: [Line], second: [Line], layout: Layout) {
  require action is :branch(_, then, otherwise)
    and does(first, none, then, none, layout)
    and does(second, none, otherwise, none, layout)
  claim action is :branch(condition, _, _)
    and does(if_else(condition, first, second), none, [action], none, layout)

  if action is :branch(condition, then, otherwise) {
    pass_if_else(condition, first, second)
    prove every start: Progress {
      does_from(start, if_else(condition, first, second), none, [action], none, layout)
    } by {
      run_if_else(condition, first, second, machine_at(start, layout))
      on_path(start.after_asking(condition), first, none, then, none, layout)
      on_path(start.after_asking(condition), second, none, otherwise, none, layout)
    }
  }
}

pub proof fn lay_early_exit(condition: Condition, ending: Ending, arm: [Line], layout: Layout) {
  spec lines = if_then(condition, arm)
  spec action = Action.leave_if(condition, ending)

  require does(arm, none, ending.actions, ending.exit, layout)

  claim does(lines, none, [action], none, layout)

  prove every machine: Machine {
    if is_passing(machine) { after_lines(lines, machine) == machine }
  } by {
    run_if_then(condition, arm, machine)
  }

  prove every start: Progress { does_from(start, lines, none, [action], none, layout) } by {
    run_if_then(condition, arm, machine_at(start, layout))
    on_path(start.after_asking(condition), arm, none, ending.actions, ending.exit, layout)
  }
}

// The actions after an early exit go in its `else`. They either owe what it does, or have returned.
pub proof fn lay_else(
  condition: Condition,
  early: Ending,
  arm: [Line],
  owed: Chain,
  rest: [Line],
  rest_owes: Chain,
  actions: [Action],
  exit: Exit,
  layout: Layout,
) {
  spec lines = if_else(condition, arm, rest)
  spec action = Action.leave_if(condition, early)

  require does(arm, owed, early.actions, early.exit, layout)
  require does(rest, rest_owes, actions, exit, layout), rest_owes == owed or rest_owes is none

  claim does(lines, owed, [action] + actions, exit, layout)

  pass_if_else(condition, arm, rest)
  prove every start: Progress {
    does_from(start, lines, owed, [action] + actions, exit, layout)
  } by {
    run_if_else(condition, arm, rest, machine_at(start, layout))
    actions_in_turn([action], actions, start)
    one_action(action, start)
    on_path(start.after_asking(condition), arm, owed, early.actions, early.exit, layout)
    on_path(start.after_asking(condition), rest, rest_owes, actions, exit, layout)
    if after_action(action, start).exit is not none {
      an_exit_is_final(actions, after_action(action, start))
    }
  }
}

pub spec fn is_before_cleanup(lines: [Line], exit: Exit) -> Bool {
  if exit.cleanup is none { return lines == [:return_now(exit.value)] }
  if exit.value is some(value) { lines == [:save_result(value)] } else { lines.size == 0 }
}

pub proof fn lay_nested_exit(lines: [Line], exit: Exit, layout: Layout) {
  require layout.style == :nested, is_before_cleanup(lines, exit)
  claim does(lines, exit.cleanup, [], exit, layout)
}

pub spec fn with_jump(lines: [Line], cleanup: Chain) -> [Line] {
  if cleanup is some(number) { lines + [:jump(number)] } else { lines }
}

pub proof fn lay_labeled_exit(lines: [Line], exit: Exit, layout: Layout) {
  spec all = with_jump(lines, exit.cleanup)

  require layout.style == :labeled, is_before_cleanup(lines, exit)

  claim does(all, none, [], exit, layout)
}

pub spec fn as_releases(cleanups: [Cleanup]) -> [Line] {
  cleanups.map(cleanup => Line.release(cleanup))
}

pub proof fn run_releases(cleanups: [Cleanup], older: [Cleanup], machine: Machine) {
  spec end = after_lines(as_releases(cleanups), machine)

  require machine.mode == :running

  claim end == machine.with_cleanup(end.progress())
  claim after_cleanups(older, end.progress())
    == after_cleanups(older + cleanups.reversed(), machine.progress())

  if cleanups.last() is some(oldest) {
    newer = cleanups[..cleanups.size - 1]
    run_releases(newer, older + [oldest], machine)
  }
}

pub proof fn lay_release(lines: [Line], cleanups: List<Cleanup>, layout: Layout) {
  require if cleanups.size == 0 {
    lines == [:idle]
  } else {
    lines == as_releases(cleanups.reversed())
  }

  claim does(lines, none, [:release(cleanups)], none, layout)

  pass_plain(lines)
  prove every start: Progress {
    does_from(start, lines, none, [:release(cleanups)], none, layout)
  } by {
    if start.exit is none {
      run_releases(cleanups.reversed(), [], machine_at(start, layout))
    }
  }
}

// `round` does what the body and then the round's releases do.
pub spec fn is_laid_out(round: [Line], body: [Line], rounds: Rounds, layout: Layout) -> Bool {
  opaque
  does(body, none, rounds.actions, none, layout) and every machine: Machine {
    if machine.mode == :running {
      after_lines(round, machine) == after_lines(body + as_releases(rounds.own.reversed()), machine)
    }
  }
}

proof fn lay_round(round: [Line], body: [Line], rounds: Rounds, layout: Layout, start: Progress) {
  spec end = after_actions(rounds.actions, start)

  require is_laid_out(round, body, rounds, layout), start.exit is none

  claim after_lines(round, machine_at(start, layout)).counted_up(rounds.index)
    == machine_at(end.after_round(rounds.index, rounds.own), layout)

  releases = as_releases(rounds.own.reversed())
  on_path(start, body, none, rounds.actions, none, layout)
  lines_in_turn(body, releases, machine_at(start, layout))
  if end.exit is none {
    run_releases(rounds.own.reversed(), [], machine_at(end, layout))
    prove [] + rounds.own.reversed().reversed() == rounds.own
  } else {
    pass_plain(releases)
  }
}

proof fn lay_rounds(
  round: [Line],
  body: [Line],
  rounds: Rounds,
  layout: Layout,
  start: Progress,
  count: Int,
) {
  require is_laid_out(round, body, rounds, layout)
  claim after_passes(rounds.index, rounds.condition, round, machine_at(start, layout), count)
    == machine_at(after_planned_rounds(rounds, start, count), layout)

  if count > 0 {
    lay_rounds(round, body, rounds, layout, start, count - 1)
    so_far = after_planned_rounds(rounds, start, count - 1)
    if so_far.exit is none {
      lay_round(round, body, rounds, layout, Progress {
        ..so_far,
        history: so_far.history.after_asking(rounds.condition),
      })
    }
  }
}

pub proof fn lay_loop(round: List<Line>, body: [Line], rounds: Rounds, layout: Layout) {
  spec line = Line.repeat(rounds.index, rounds.condition, round)

  require is_laid_out(round, body, rounds, layout)

  claim does([line], none, [:repeat(rounds)], none, layout)

  prove every start: Progress {
    does_from(start, [line], none, [:repeat(rounds)], none, layout)
  } by {
    lay_rounds(round, body, rounds, layout, start, start.history.answers.size)
  }
}
