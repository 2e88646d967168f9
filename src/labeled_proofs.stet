// Why each jump runs its own chain, and no other.

part of labeled

// What the machine comes to, if its jump runs that label's chain.
spec fn landed(machine: Machine, links: [Link]) -> Machine {
  if machine.mode is :jumping(number) { cleaned_up(machine, number, links) } else { machine }
}

// The lines have written the links from `number` on. Every path has either returned as it should,
// or is on its way to a link that's still to come.
spec fn is_written_from(history: History, lines: [Line], number: Int, plan: Plan) -> Bool {
  outcome = planned_outcome(plan, history) else return true
  end = after_lines(lines, Machine { history })
  done = landed(end, plan.chains.links)
  (end.mode == :returned or (end.mode is :jumping(target) and 0 <= target < number))
    and outcome == Outcome { history: done.history, value: done.result }
}

spec fn is_written(lines: [Line], number: Int, plan: Plan) -> Bool {
  opaque
  every history: History { is_written_from(history, lines, number, plan) }
}

proof fn write_body(lines: [Line], plan: Plan) {
  spec layout = Layout { style: :labeled, links: plan.chains.links }

  require does(lines, none, plan.body.actions, plan.body.exit, layout)

  claim is_written(lines, plan.chains.links.size, plan)
}

// `kept` is the lines before, without a last jump that would only go to the next line.
proof fn write_link(before: [Line], kept: [Line], after: [Line], number: Int, plan: Plan) {
  spec link = plan.chains.links[number]
  spec onward = if link.next is some(next) { Line.jump(next) } else { Line.return_saved }

  require 0 <= number < plan.chains.links.size, is_written(before, number + 1, plan)
  require before == kept or before == kept + [:jump(number)]
  require after == kept + [:label(number)] + [:release(link.cleanup)] + [onward]

  claim is_written(after, number, plan)

  first_link(plan.chains, number)
  older = chain_cleanups(plan.chains.links, link.next)
  prove (older + [link.cleanup])[..older.size] == older
  prove every history: History { is_written_from(history, after, number, plan) } by {
    prove is_written_from(history, before, number + 1, plan)
    start = Machine { history }
    then_line(kept, :jump(number), start)
    then_line(kept, :label(number), start)
    then_line(kept + [:label(number)], :release(link.cleanup), start)
    then_line(kept + [:label(number)] + [:release(link.cleanup)], onward, start)
  }
}

spec fn with_labels(lines: [Line], targets: Set<Int>) -> [Line] {
  lines.filter(line => if line is :label(number) { targets.has(number) } else { true })
}

spec fn jumps_to(lines: [Line], number: Int) -> Bool {
  last = lines.last() else return false
  jumps_to(lines[..lines.size - 1], number)
    or (last is :jump(target) and target == number)
    or (last is :repeat(_, _, body) and jumps_to(body, number))
}

// Nothing but a jump sets the machine looking for a label.
proof fn only_jumps(lines: [Line], start: Machine, number: Int) {
  require start.mode != :jumping(number)
  claim jumps_to(lines, number) or after_lines(lines, start).mode != :jumping(number)

  if lines.last() is some(last) and not jumps_to(lines, number) {
    only_jumps(lines[..lines.size - 1], start, number)
    machine = after_lines(lines[..lines.size - 1], start)
    if last is :repeat(index, condition, body) {
      passes_only_jump(index, condition, body, machine, machine.history.answers.size, number)
    }
  }
}

proof fn passes_only_jump(
  index: Index,
  condition: Text,
  body: [Line],
  start: Machine,
  count: Int,
  number: Int,
) {
  require start.mode != :jumping(number), not jumps_to(body, number)
  claim after_passes(index, condition, body, start, count).mode != :jumping(number)

  if count > 0 {
    passes_only_jump(index, condition, body, start, count - 1, number)
    only_jumps(
      body,
      after_passes(index, condition, body, start, count - 1).after_asking(condition),
      number,
    )
  }
}

proof fn other_labels_are_idle(lines: [Line], targets: Set<Int>, history: History) {
  spec end = after_lines(lines, Machine { history })

  require every number: Int {
    if jumps_to(lines, number) { targets.has(number) }
  }

  claim after_lines(with_labels(lines, targets), Machine { history }) == end

  if lines.last() is some(last) {
    earlier = lines[..lines.size - 1]
    other_labels_are_idle(earlier, targets, history)
    if last is :label(number) { only_jumps(earlier, Machine { history }, number) }
  }
}
