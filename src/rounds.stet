// What a loop's steps say about its rounds, before any path is followed.

import ./lower { Acquisition, Loop, Op, always_exits }

// Lists the acquisitions and handovers on the paths that get to the end of `ops`.
pub fn lasting_changes(ops: [Op]) -> List<Op> {
  if always_exits(ops) { return [] }

  var changes = List<Op>()
  for op in ops {
    match op {
      :acquire(_) | :hand_over(_) => changes.push(op)
      :branch(fork) => changes.append(lasting_changes(fork.then) + lasting_changes(fork.otherwise))
      :repeat(inner) => changes.append(lasting_changes(inner.body))
      :run(_) | :use(_, _) | :overwrite(_) | :exit(_) => {}
    }
  }

  changes
}

// Lists the acquisitions of what the loop keeps, on the paths that get to a round's end.
pub fn kept_acquisitions(repeat: Loop) -> List<Acquisition> {
  if repeat.keeps.is_empty() { return [] }

  var kept = List<Acquisition>()
  for change in lasting_changes(repeat.body) {
    if change is :acquire(found) and repeat.keeps.has(found.release.resource) { kept.push(found) }
  }

  kept
}
