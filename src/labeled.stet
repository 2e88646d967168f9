// Lays a plan out with its cleanup at the end, and a jump into that from each exit.

import ./chains { Chains }
import ./layout_proofs { Layout, does, lay_in_turn, lay_labeled_exit, with_jump }
import ./lines { Line, before_cleanup, in_sequence }
import ./plan { Ending, Plan }

pub fn lay_out(plan: Plan) -> List<Line> {
  var all = ending(plan.body, plan.chains)

  // In this order, every jump goes forward.
  for number, link in reverse plan.chains.links {
    if all.last() == Line.jump(number) { _ = all.pop() }
    all.push(:label(number))
    all.push(:release(link.hold))
    all.push(if link.next is some(next) { :jump(next) } else { :return_saved })
  }

  // Compilers complain of a label that nothing jumps to.
  targets = Set.of(all.filter_map(line => if line is :jump(number) { some(number) } else { none }))
  all.retain(line => if line is :label(number) { targets.has(number) } else { true })
  all
}

pub fn ending(planned: Ending, chains: Chains) -> List<Line> {
  spec layout = Layout { style: :labeled, links: chains.links }

  claim does(result, none, planned.actions, planned.exit, layout)

  body = in_sequence(planned.actions, :labeled, chains)
  var leaving = before_cleanup(planned.exit)
  proof lay_labeled_exit(leaving, planned.exit, layout)
  if planned.exit.cleanup is some(number) { leaving.push(:jump(number)) }
  proof lay_in_turn(body, planned.actions, leaving, none, [], planned.exit, layout)
  body + leaving
}
