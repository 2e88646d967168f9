// Why paying part of a cleanup early changes no path.

part of nested

// After the lines, a path that owed `owed` only owes `left`.
spec fn pays(lines: [Line], owed: Chain, left: Chain, links: [Link]) -> Bool {
  opaque
  can_be_passed(lines) and every machine: Machine {
    if machine.mode == :running {
      settled(after_lines(lines, machine), left, links) == settled(machine, owed, links)
    }
  }
}

proof fn releases_pay(lines: [Line], cleanups: [Cleanup], owed: Chain, left: Chain, links: [Link]) {
  require owed is not none or left is none
  require chain_cleanups(links, owed) == chain_cleanups(links, left) + cleanups.reversed()
  require lines
    == as_releases(cleanups) + if owed is not none and left is none { [:return_saved] } else { [] }
  claim pays(lines, owed, left, links)

  pass_plain(lines)
  prove every machine: Machine {
    if machine.mode == :running {
      settled(after_lines(lines, machine), left, links) == settled(machine, owed, links)
    }
  } by {
    run_releases(cleanups, chain_cleanups(links, left), machine)
  }
}

proof fn lay_payment(
  lines: [Line],
  owed: Chain,
  payment: [Line],
  left: Chain,
  actions: [Action],
  exit: Exit,
  layout: Layout,
) {
  require does(lines, owed, actions, exit, layout), pays(payment, owed, left, layout.links)
  claim does(lines + payment, left, actions, exit, layout)

  prove every start: Progress {
    does_from(start, lines + payment, left, actions, exit, layout)
  } by {
    lines_in_turn(lines, payment, machine_at(start, layout))
  }
}

// The lines of `nest` so far.
spec fn wrapped(openings: [List<Line>], closings: [Line]) -> [Line] {
  openings.reversed().flat_map(opening => opening) + closings
}

proof fn wrap(openings: [List<Line>], closings: [Line], opening: List<Line>, closing: [Line]) {
  claim wrapped(openings + [opening], closings + closing)
    == opening + wrapped(openings, closings) + closing
}
