// Lays a plan out with its cleanup at the end, and a jump into that from each exit.

part labeled_proofs

import ./chains { Chains, Link, chain_cleanups, first_link }
import ./holds { Index }
import ./layout_proofs { Layout, cleaned_up, does, lay_in_turn, lay_labeled_exit }
import ./line_runs { Machine, after_lines, after_passes, body_outcome, then_line }
import ./lines { Line, before_cleanup, in_sequence }
import ./plan { Ending, Plan }
import ./plan_runs { planned_outcome }
import ./runs { History, Outcome }

pub fn lay_out(plan: Plan) -> List<Line> {
  claim every history: History {
    if planned_outcome(plan, history) is some(outcome) {
      body_outcome(result, false, history) == outcome
    }
  }

  var all = ending(plan.body, plan.chains)
  proof write_body(all, plan)

  // In this order, every jump goes forward.
  for number, link in reverse plan.chains.links {
    invariant is_written(all, number, plan)

    spec before = all
    if all.last() == Line.jump(number) { _ = all.pop() }
    spec kept = all
    all.push(:label(number))
    all.push(:release(link.cleanup))
    all.push(if link.next is some(next) { :jump(next) } else { :return_saved })
    proof write_link(before, kept, all, number, plan)
  }

  // Compilers complain of a label that nothing jumps to.
  targets = Set.of(jumps_in(all))
  spec written = all
  all.retain(line => if line is :label(number) { targets.has(number) } else { true })
  prove every history: History {
    if planned_outcome(plan, history) is some(outcome) {
      body_outcome(all, false, history) == outcome
    }
  } by {
    prove is_written_from(history, written, 0, plan)
    other_labels_are_idle(written, targets, history)
  }

  all
}

fn jumps_in(lines: [Line]) -> List<Int> {
  claim every number: Int {
    if jumps_to(lines, number) { result.has(number) }
  }

  var targets = List<Int>()
  for line in lines {
    if line is :jump(number) { targets.push(number) }
    if line is :repeat(_, _, body) { targets.append(jumps_in(body)) }
  }

  targets
}

pub fn ending(planned: Ending, chains: Chains) -> List<Line> {
  spec layout = Layout { style: :labeled, links: chains.links }

  claim does(result, none, planned.actions, planned.exit, layout)

  body = in_sequence(planned.actions, :labeled, chains, true)
  var leaving = before_cleanup(planned.exit)
  proof lay_labeled_exit(leaving, planned.exit, layout)
  if planned.exit.cleanup is some(number) { leaving.push(:jump(number)) }
  proof lay_in_turn(body, planned.actions, leaving, none, [], planned.exit, layout)
  body + leaving
}
