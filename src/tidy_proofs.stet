// Why tidying a body changes no path.

part of lines

// `tidy` does what the first `count` lines do. If it has just left out an `otherwise`, that's only
// so once the `close` has run.
spec fn is_tidied(body: [Line], count: Int, tidy: [Line]) -> Bool {
  opaque
  every start: Machine {
    if is_sane(start) { is_tidied_from(body, count, tidy, start) }
  }
}

spec fn is_sane(machine: Machine) -> Bool {
  if machine.mode is :skipping(depth) { depth >= 0 } else { true }
}

spec fn is_tidied_from(body: [Line], count: Int, tidy: [Line], start: Machine) -> Bool {
  if not (0 <= count <= body.size) { return false }
  (plain, short) = (after_lines(body[..count], start), after_lines(tidy, start))
  plain == short
    or (count < body.size
      and body[count] is :close
      and after_line(:close, plain) == after_line(:close, short))
}

proof fn stays_sane(lines: [Line], start: Machine) {
  require is_sane(start)
  claim is_sane(after_lines(lines, start))
}

proof fn tidy_next(body: [Line], at: Int, before: [Line], after: [Line]) {
  require 0 <= at < body.size, is_tidied(body, at, before)
  require after == before + [body[at]]
    or (body[at] is :otherwise
      and at + 1 < body.size
      and body[at + 1] is :close
      and after == before)
    or (body[at] is :otherwise
      and before.last() is some(:open_if(condition))
      and after
        == before[..before.size - 1]
          + [:open_if(Condition { ..condition, is_negated: not condition.is_negated })])
  claim is_tidied(body, at + 1, after)

  prove every start: Machine {
    if is_sane(start) { is_tidied_from(body, at + 1, after, start) }
  } by {
    prove is_tidied_from(body, at, before, start)
    prove body[..at + 1] == body[..at] + [body[at]]
    then_line(body[..at], body[at], start)
    then_line(before, body[at], start)
    if before.last() is some(:open_if(condition)) {
      earlier = before[..before.size - 1]
      stays_sane(earlier, start)
      then_line(
        earlier,
        :open_if(Condition { ..condition, is_negated: not condition.is_negated }),
        start,
      )
    }
  }
}
