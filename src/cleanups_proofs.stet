// Why the cleanups release just what the holds stand for, whatever the flags are.

part of cleanups

pub spec fn cleans(cleanups: [Cleanup], holds: [Hold]) -> Bool {
  opaque
  every progress: Progress {
    after_cleanups(cleanups, progress) == after_releases(live(holds, progress.assigned), progress)
  }
}

pub proof fn cleans_from(cleanups: [Cleanup], holds: [Hold], progress: Progress) {
  require cleans(cleanups, holds)
  claim after_cleanups(cleanups, progress)
    == after_releases(live(holds, progress.assigned), progress)
}

spec fn holds_of(holds: [Hold], index: Index) -> [Hold] {
  holds.filter(hold => hold.release.counter() == index)
}

// If the last cleanup is an unwinding, it has all the holds that its index counts.
spec fn ends_whole(cleanups: [Cleanup], holds: [Hold]) -> Bool {
  if cleanups.last() is some(:unwind(last)) {
    last.older + last.holds == holds_of(holds, last.index)
  }
}

proof fn live_counted(holds: [Hold], assigned: [Assignment], index: Index) {
  claim live(holds_of(holds, index), assigned) == counted_by(live(holds, assigned), index)

  if holds.size > 0 { live_counted(holds[..holds.size - 1], assigned, index) }
}

pub proof fn live_next(holds: [Hold], hold: Hold, assigned: [Assignment]) {
  claim live(holds + [hold], assigned)
    == if is_true(hold.is_held, assigned) {
      live(holds, assigned) + [hold.release]
    } else {
      live(holds, assigned)
    }
}

// The last of `after` is a new cleanup for the hold, or is the last of `before` with the hold
// added.
spec fn has_added(before: [Cleanup], after: [Cleanup], holds: [Hold], hold: Hold) -> Bool {
  newest = after.last() else return false
  earlier = after[..after.size - 1]
  match newest {
    :release(same) => same == hold and hold.release.counter() is none and earlier == before
    :unwind(it) => hold.release.counter() == it.index
      and it.older + it.holds == holds_of(holds + [hold], it.index)
      and ((earlier == before and it.holds == [hold])
        or (before.last() is some(:unwind(last))
          and earlier == before[..before.size - 1]
          and last.index == it.index
          and last.older == it.older
          and it.holds == last.holds + [hold]))
  }
}

proof fn clean_next(before: [Cleanup], after: [Cleanup], holds: [Hold], hold: Hold) {
  require cleans(before, holds), has_added(before, after, holds, hold)
  claim cleans(after, holds + [hold])

  prove every progress: Progress {
    after_cleanups(after, progress)
      == after_releases(live(holds + [hold], progress.assigned), progress)
  } by {
    clean_next_from(before, after, holds, hold, progress)
  }
}

proof fn clean_next_from(
  before: [Cleanup],
  after: [Cleanup],
  holds: [Hold],
  hold: Hold,
  progress: Progress,
) {
  spec releases = live(holds + [hold], progress.assigned)

  require cleans(before, holds), has_added(before, after, holds, hold)

  claim after_cleanups(after, progress) == after_releases(releases, progress)

  next = if is_true(hold.is_held, progress.assigned) {
    after_newest(releases, hold.release, progress)
  } else {
    progress
  }

  live_next(holds, hold, progress.assigned)
  cleans_from(before, holds, next)
  prove after_releases(releases, progress) == after_releases(live(holds, progress.assigned), next)
  newest = after[after.size - 1]
  if newest is :unwind(it) {
    live_counted(holds + [hold], progress.assigned, it.index)
    if after.size == before.size and before.last() is some(:unwind(last)) {
      // Once the index is 0, the unwinding that this one replaces would do nothing.
      counting_down(progress.counts, it.index)
      live_next(last.holds, hold, progress.assigned)
      live_next(last.older + last.holds, hold, progress.assigned)
      prove it.older + it.holds == last.older + last.holds + [hold]
      prove after_cleanup(newest, progress) == after_cleanup(:unwind(last), next)
    } else {
      prove after_cleanup(newest, progress) == next
    }
  } else {
    prove after_cleanup(newest, progress) == next
  }
}
