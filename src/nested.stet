// Lays a plan out with no jumps. What follows an early exit goes in that exit's `else`, and the
// releases that the two share come after both.

part nested_proofs

import ./chains { Chain, Chains, Link, chain_cleanups }
import ./cleanups { Cleanup }
import ./layout_proofs {
  Layout, as_releases, can_be_passed, does, does_from, lay_early_exit, lay_else, lay_in_turn,
  lay_nested_exit, machine_at, pass_plain, run_releases, settled,
}
import ./line_runs { Machine, after_lines, body_outcome, lines_in_turn }
import ./lines { Line, before_cleanup, in_sequence }
import ./plan { Action, Ending, Exit, Plan }
import ./plan_runs { Progress, planned_outcome }
import ./runs { History }

// Lines that still owe a cleanup and a return. If `owed` is none, they have returned.
data Unfinished { lines: List<Line>, owed: Chain }

pub fn lay_out(plan: Plan, max_depth: Size?) -> List<Line> {
  claim every history: History {
    if planned_outcome(plan, history) is some(outcome) {
      body_outcome(result, false, history) == outcome
    }
  }

  shared = finished(plan.body, plan.chains, true)
  is_too_deep = max_depth is some(limit) and depth_of(shared) > limit
  if is_too_deep { finished(plan.body, plan.chains, false) } else { shared }
}

fn depth_of(lines: [Line]) -> Int {
  var depth = 0, deepest = 0
  for line in lines {
    if line is :open_if(_) { depth += 1 }
    if line is :close { depth -= 1 }
    inside = if line is :repeat(_, _, body) { 1 + depth_of(body) } else { 0 }
    deepest = max(deepest, depth + inside)
  }

  deepest
}

// Unless it `may_share`, each exit has its own releases, and what follows it goes no deeper.
pub fn finished(ending: Ending, chains: Chains, may_share: Bool) -> List<Line> {
  spec layout = Layout { style: :nested, links: chains.links }

  claim does(result, none, ending.actions, ending.exit, layout)

  Unfinished { lines, owed } = nest(ending, chains, may_share)
  payment = pay(owed, none, chains)
  proof lay_payment(lines, owed, payment, none, ending.actions, ending.exit, layout)
  lines + payment
}

// Works back from the last action, and wraps each one around what follows it.
fn nest(ending: Ending, chains: Chains, may_share: Bool) -> Unfinished {
  spec layout = Layout { style: :nested, links: chains.links }

  claim does(result.lines, result.owed, ending.actions, ending.exit, layout)

  var openings: List<List<Line>> = [before_cleanup(ending.exit)], closings = List<Line>()
  var owed = ending.exit.cleanup
  proof lay_nested_exit(openings[0], ending.exit, layout)
  for index, action in reverse ending.actions {
    invariant does(wrapped(openings, closings), owed, ending.actions[index..], ending.exit, layout)

    spec (rest, later) = (wrapped(openings, closings), ending.actions[index + 1..])
    :leave_if(condition, early) = action else {
      // Without a jump, an exit inside a branch that carries on can't reach any shared releases.
      opening = in_sequence(ending.actions[index..=index], :nested, chains, may_share)
      proof lay_in_turn(opening, [action], rest, owed, later, ending.exit, layout)
      openings.push(opening)
      continue
    }

    arm = nest(early, chains, may_share)
    if arm.owed is none or not may_share {
      payment = pay(arm.owed, none, chains)
      proof lay_early_exit(condition, early, arm.lines + payment, layout)
      opening = [Line.open_if(condition)] + arm.lines + payment + [:close]
      proof lay_in_turn(opening, [action], rest, owed, later, ending.exit, layout)
      proof wrap(openings, closings, opening, [])
      openings.push(opening)
      continue
    }

    shared = chains.shared_end(arm.owed, owed)
    (arm_owes, rest_owes): (Chain, Chain) = if is_better_apart(arm.owed, shared, chains) {
      (arm.owed, none)
    } else {
      (shared, shared)
    }

    (arm_pays, rest_pays) = (pay(arm.owed, arm_owes, chains), pay(owed, rest_owes, chains))
    spec (then, otherwise) = (arm.lines + arm_pays, rest + rest_pays)
    proof {
      lay_payment(arm.lines, arm.owed, arm_pays, arm_owes, early.actions, early.exit, layout)
      lay_payment(rest, owed, rest_pays, rest_owes, later, ending.exit, layout)
      lay_else(condition, early, then, arm_owes, otherwise, rest_owes, later, ending.exit, layout)
    }

    opening = [Line.open_if(condition)] + arm.lines + arm_pays + [:otherwise]
    closing = rest_pays + [:close]
    proof wrap(openings, closings, opening, closing)
    openings.push(opening)
    closings.append(closing)
    owed = arm_owes
  }

  Unfinished { lines: openings.reversed().flat_map(opening => opening) + closings, owed }
}

// Says whether the lines after an early exit should return by themselves, which repeats the shared
// releases once. If they don't, the exit's other releases stay inside its arm, where the earlier
// exits can't reach them and each has to repeat its part. That grows as the square of their number.
fn is_better_apart(early: Chain, shared: Chain, chains: Chains) -> Bool {
  unshared = chains.cleanups(early, shared).size
  unshared * unshared > chains.cleanups(shared).size
}

// Runs a chain up to `left`, and returns if nothing is left.
fn pay(owed: Chain, left: Chain, chains: Chains) -> List<Line> {
  proved require chains.reaches(owed, left)
  claim pays(result, owed, left, chains.links)

  cleanups = chains.cleanups(owed, left)
  var lines = cleanups.map(cleanup => Line.release(cleanup))
  if owed is not none and left is none { lines.push(:return_saved) }
  proof releases_pay(lines, cleanups, owed, left, chains.links)
  lines
}
