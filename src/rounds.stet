// What a loop's steps say about its rounds, before any path is followed.

import ./holds { Resource }
import ./lower { Acquisition, Loop, Op, always_exits }
import ./refusal { Refusal }

// Refuses a loop that can't keep what it lists, whichever paths are taken.
pub fn check_keeps(repeat: Loop, names: [Text]) {
  if repeat.keeps.is_empty() { return }

  keeps = Set.of(repeat.keeps)
  var acquisitions = List<Acquisition>()
  find_acquisitions(repeat.body, keeps, false, names, edit acquisitions)
  acquired = Set.of(acquisitions.map(acquisition => acquisition.release.resource))
  if repeat.keeps.first_where(resource => not acquired.has(resource)) is some(resource) {
    fail Refusal { step: repeat.place, reason: :kept_not_acquired(names[resource]) }
  }

  for acquisition in acquisitions {
    kept = acquisition.release.resource
    if not keeps.has(kept) { continue }
    own = acquisition.needs.first_where(used => acquired.has(used) and not keeps.has(used))
      else continue
    fail Refusal {
      step: acquisition.place,
      reason: :kept_release_uses_own(names[kept], names[own]),
    }
  }
}

// Lists every acquisition, and refuses what mustn't happen to a kept name on the way.
fn find_acquisitions(
  ops: [Op],
  keeps: Set<Resource>,
  is_inner: Bool,
  names: [Text],
  edit found: List<Acquisition>,
) {
  for op in ops {
    match op {
      :acquire(acquisition) => {
        resource = acquisition.release.resource
        if is_inner and keeps.has(resource) {
          fail Refusal { step: acquisition.place, reason: :kept_in_inner_loop(names[resource]) }
        }

        found.push(acquisition)
      }
      :hand_over(handover) => if keeps.has(handover.resource) {
        fail Refusal { step: handover.place, reason: :kept_handed_over(names[handover.resource]) }
      }
      :release(disposal) => if keeps.has(disposal.resource) {
        fail Refusal { step: disposal.place, reason: :kept_released(names[disposal.resource]) }
      }
      :branch(fork) => {
        find_acquisitions(fork.then, keeps, is_inner, names, edit found)
        find_acquisitions(fork.otherwise, keeps, is_inner, names, edit found)
      }
      :repeat(inner) => find_acquisitions(inner.body, keeps, true, names, edit found)
      :run(_) | :use(_, _) | :read_index(_, _) | :assign_kept(_, _) | :overwrite(_) | :exit(_) => {}
    }
  }
}

// Lists the acquisitions, handovers and releases on the paths that get to the end of `ops`.
pub fn lasting_changes(ops: [Op]) -> List<Op> {
  var changes = List<Op>()
  add_lasting_changes(ops, edit changes)
  changes
}

fn add_lasting_changes(ops: [Op], edit changes: List<Op>) {
  if always_exits(ops) { return }
  for op in ops {
    match op {
      :acquire(_) | :hand_over(_) | :release(_) => changes.push(op)
      :branch(fork) => {
        add_lasting_changes(fork.then, edit changes)
        add_lasting_changes(fork.otherwise, edit changes)
      }
      :repeat(inner) => add_lasting_changes(inner.body, edit changes)
      :run(_) | :use(_, _) | :read_index(_, _) | :assign_kept(_, _) | :overwrite(_) | :exit(_) => {}
    }
  }
}

// Lists the acquisitions of what the loop keeps, on the paths that get to a round's end.
pub fn kept_acquisitions(repeat: Loop) -> List<Acquisition> {
  claim every found in result { repeat.keeps.has(found.release.resource) }

  if repeat.keeps.is_empty() { return [] }

  var kept = List<Acquisition>()
  for change in lasting_changes(repeat.body) {
    if change is :acquire(found) and repeat.keeps.has(found.release.resource) { kept.push(found) }
  }

  kept
}
