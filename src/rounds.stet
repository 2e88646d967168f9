// What a loop's steps say about its rounds, before any path is followed.

import ./lower { Op, always_exits }

// Lists the acquisitions and handovers on the paths that get to the end of `ops`.
pub fn lasting_changes(ops: [Op]) -> List<Op> {
  if always_exits(ops) { return [] }

  var changes = List<Op>()
  for op in ops {
    match op {
      :acquire(_) | :hand_over(_) => changes.push(op)
      :branch(fork) => changes.append(lasting_changes(fork.then) + lasting_changes(fork.otherwise))
      :repeat(inner) => changes.append(lasting_changes(inner.body))
      :run(_) | :use(_, _) | :overwrite(_) | :exit(_) => {}
    }
  }

  changes
}
