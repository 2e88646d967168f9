// Refuses a loop for what it keeps, for its index, or for how its rounds end. Lowering calls the
// first check. Planning calls the other two, since they need the holds that it has worked out.

import ../holds { Hold, Index, Resource, needs_index }
import ../lower { Acquisition, Loop, Op }
import ../numbering { Numbering }
import ../refusal { Reason, Refusal }

// Refuses a loop that can't keep what it lists, whichever paths are taken.
pub fn check_keeps(repeat: Loop, names: [Text]) {
  if repeat.keeps.is_empty() { return }

  keeps = Set.of(repeat.keeps)
  var acquisitions = List<Acquisition>()
  find_acquisitions(repeat.body, keeps, false, names, edit acquisitions)
  acquired = Set.of(acquisitions.map(acquisition => acquisition.release.resource))
  if repeat.keeps.first_where(resource => not acquired.has(resource)) is some(resource) {
    fail Refusal { step: repeat.place, reason: :kept_not_acquired(names[resource]) }
  }

  for acquisition in acquisitions {
    kept = acquisition.release.resource
    if not keeps.has(kept) { continue }
    own = acquisition.needs.first_where(used => acquired.has(used) and not keeps.has(used))
      else continue
    fail Refusal {
      step: acquisition.place,
      reason: :kept_release_uses_own(names[kept], names[own]),
    }
  }
}

// Lists every acquisition, and refuses what mustn't happen to a kept name on the way.
fn find_acquisitions(
  ops: [Op],
  keeps: Set<Resource>,
  is_inner: Bool,
  names: [Text],
  edit found: List<Acquisition>,
) {
  for op in ops {
    match op {
      :acquire(acquisition) => {
        resource = acquisition.release.resource
        if is_inner and keeps.has(resource) {
          fail Refusal { step: acquisition.place, reason: :kept_in_inner_loop(names[resource]) }
        }

        found.push(acquisition)
      }
      :hand_over(handover) => if keeps.has(handover.resource) {
        fail Refusal { step: handover.place, reason: :kept_handed_over(names[handover.resource]) }
      }
      :release(disposal) => if keeps.has(disposal.resource) {
        fail Refusal { step: disposal.place, reason: :kept_released(names[disposal.resource]) }
      }
      :branch(fork) => {
        find_acquisitions(fork.then, keeps, is_inner, names, edit found)
        find_acquisitions(fork.otherwise, keeps, is_inner, names, edit found)
      }
      :repeat(inner) => find_acquisitions(inner.body, keeps, true, names, edit found)
      :run(_) | :use(_, _) | :read_index(_, _) | :assign_kept(_, _) | :overwrite(_) | :exit(_) => {}
    }
  }
}

// Starting the loop sets its index to 0. `running` has the indexes of the loops around it.
pub fn check_index(repeat: Loop, running: [Index], held: [Hold], numbering: Numbering) {
  (step, name) = (repeat.place, numbering.indexes.spellings[repeat.index])
  if needs_index(repeat.index, running, held) { fail Refusal { step, reason: :index_in_use(name) } }
  if held.first_where(hold => hold.release.reads.has(repeat.index)) is some(hold) {
    reason = Reason.release_needs_index(numbering.names.spellings[hold.release.resource], name)
    fail Refusal { step, reason }
  }
}

// The holds that a round has `added` have to begin with those that it keeps, on every path.
pub fn check_round_end(repeat: Loop, kept: [Hold], added: [Hold], names: [Text]) {
  for at, hold in kept {
    if added[at] == hold { continue }
    (found, name) = (added[at].release.resource, names[hold.release.resource])
    reason: Reason = if repeat.keeps.has(found) {
      :kept_differently(name)
    } else {
      :older_than_kept(names[found], name)
    }

    fail Refusal { step: repeat.place, reason }
  }
}
