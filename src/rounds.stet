// What a loop's steps say about its rounds, before any path is followed.

import ./lower { Acquisition, Loop, Op, always_exits }

// Lists the acquisitions, handovers and releases on the paths that get to the end of `ops`.
pub fn lasting_changes(ops: [Op]) -> List<Op> {
  var changes = List<Op>()
  add_lasting_changes(ops, edit changes)
  changes
}

fn add_lasting_changes(ops: [Op], edit changes: List<Op>) {
  if always_exits(ops) { return }
  for op in ops {
    match op {
      :acquire(_) | :hand_over(_) | :release(_) => changes.push(op)
      :branch(fork) => {
        add_lasting_changes(fork.then, edit changes)
        add_lasting_changes(fork.otherwise, edit changes)
      }
      :repeat(inner) => add_lasting_changes(inner.body, edit changes)
      :run(_) | :use(_, _) | :read_index(_, _) | :assign_kept(_, _) | :overwrite(_) | :exit(_) => {}
    }
  }
}

// Lists the acquisitions of what the loop keeps, on the paths that get to a round's end.
pub fn kept_acquisitions(repeat: Loop) -> List<Acquisition> {
  claim every found in result { repeat.keeps.has(found.release.resource) }

  if repeat.keeps.is_empty() { return [] }

  var kept = List<Acquisition>()
  for change in lasting_changes(repeat.body) {
    if change is :acquire(found) and repeat.keeps.has(found.release.resource) { kept.push(found) }
  }

  kept
}
