// Lays a plan out with no jumps. What follows an early exit goes in that exit's `else`, and the
// releases that the two share come after both.

import ./chains { Chain, Chains }
import ./lines { Line, before_cleanup, in_sequence }
import ./plan { Ending, Plan }

// Lines that still owe a cleanup and a return. If `owed` is none, they have returned.
data Unfinished { lines: List<Line>, owed: Chain }

pub fn lay_out(plan: Plan) -> List<Line> { finished(plan.body, plan.chains) }

pub fn finished(ending: Ending, chains: Chains) -> List<Line> {
  Unfinished { lines, owed } = nest(ending, chains)
  lines + pay(owed, none, chains)
}

// Works back from the last action, and wraps each one around what follows it.
fn nest(ending: Ending, chains: Chains) -> Unfinished {
  var openings: List<List<Line>> = [before_cleanup(ending.exit)], closings = List<Line>()
  var owed = ending.exit.cleanup
  for index, action in reverse ending.actions {
    :leave_if(condition, early) = action else {
      // Without a jump, an exit inside a branch that carries on can't reach any shared releases.
      openings.push(in_sequence(ending.actions[index..=index], :nested, chains))
      continue
    }

    arm = nest(early, chains)
    if arm.owed is none {
      openings.push([Line.open_if(condition)] + arm.lines + [:close])
      continue
    }

    shared = chains.shared_end(arm.owed, owed)
    rest_returns = is_better_apart(arm.owed, shared, chains)
    closings.append(pay(owed, if rest_returns { none } else { shared }, chains) + [:close])
    owed = if rest_returns { arm.owed } else { shared }
    openings.push(
      [Line.open_if(condition)] + arm.lines + pay(arm.owed, owed, chains) + [:otherwise]
    )
  }

  Unfinished { lines: openings.reversed().join([]) + closings, owed }
}

// Says whether the lines after an early exit should return by themselves, which repeats the shared
// releases once. If they don't, the exit's other releases stay inside its arm, where the earlier
// exits can't reach them and each has to repeat its part. That grows as the square of their number.
fn is_better_apart(early: Chain, shared: Chain, chains: Chains) -> Bool {
  unshared = chains.holds(early, shared).size
  unshared * unshared > chains.holds(shared).size
}

// Runs a chain up to `left`, and returns if nothing is left.
fn pay(owed: Chain, left: Chain, chains: Chains) -> List<Line> {
  var lines = chains.holds(owed, left).map(hold => Line.release(hold))
  if owed is not none and left is none { lines.push(:return_saved) }
  lines
}
