// Turns holds into the statements that release them. What a loop has kept is released by another
// loop, which counts the same index back down to 0.

part cleanups_proofs

import ./holds { Assignment, Hold, Index }
import ./plan_runs { Progress, after_cleanup, after_cleanups, is_true, live }
import ./stacks { after_newest, after_releases, counted_by, counting_down }

pub type Cleanup = release(Hold) | unwind(Unwinding)

// If any of `holds` is held, this goes back through the rounds, and in each one releases `holds`
// and then `older`. Both are listed oldest first.
//
// `older` is usually empty. Where branches have met, other holds may come between those of one
// loop. The later unwinding then does for both, and leaves no rounds for the earlier one.
pub data Unwinding { index: Index, holds: List<Hold>, older: List<Hold> }

// Both lists are oldest first.
pub fn cleanups_of(holds: [Hold]) -> List<Cleanup> {
  claim cleans(result, holds)

  var cleanups = List<Cleanup>()
  for at, hold in holds {
    invariant cleans(cleanups, holds[..at]) and ends_whole(cleanups, holds[..at])

    spec before = cleanups
    index = hold.release.counter() else {
      cleanups.push(:release(hold))
      proof clean_next(before, cleanups, holds[..at], hold)
      continue
    }

    if edit cleanups.last() is some(:unwind(last)) and last.index == index {
      last.holds.push(hold)
    } else {
      older = holds[..at].filter(other => other.release.counter() == index)
      cleanups.push(:unwind(Unwinding { index, holds: [hold], older }))
    }

    proof clean_next(before, cleanups, holds[..at], hold)
  }

  cleanups
}

// Lists all that it may release, oldest first.
pub fn Cleanup.holds(self) -> List<Hold> {
  match self {
    :release(hold) => [copy hold]
    :unwind(unwinding) => unwinding.older + unwinding.holds
  }
}
