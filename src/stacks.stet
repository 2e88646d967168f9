// How a list of releases and the indexes give a run's real stack, for the plan's proofs. A release
// that stands for past rounds is spread out to one for each value of its index.

import ./holds { Index, Release, Resource }
import ./plan_runs { Counts, Progress, as_held, each_held, in_rounds }
import ./runs { Held, History }

pub spec fn counted_by(releases: [Release], index: Index) -> [Release] {
  releases.filter(release => release.counter() == index)
}

pub spec fn without(releases: [Release], resource: Resource) -> [Release] {
  releases.filter(release => release.resource != resource)
}

// None of these was acquired in a loop with this index.
pub spec fn are_outside(releases: [Release], index: Index) -> Bool {
  every release in releases { not release.indexes.has(index) }
}

// Runs the releases, newest first. The newest of a loop's unwinds them all.
pub spec fn after_releases(releases: [Release], progress: Progress) -> Progress {
  newest = releases.last() else return progress
  after_releases(releases[..releases.size - 1], after_newest(releases, newest, progress))
}

pub spec fn after_newest(releases: [Release], newest: Release, progress: Progress) -> Progress {
  if newest.counter() is some(index) {
    return progress.after_unwinding(index, counted_by(releases, index))
  }

  Progress {
    ..progress,
    history: progress.history.after(:released(as_held(newest, progress.counts))),
  }
}

// What that releases, oldest first.
pub spec fn spread(releases: [Release], counts: Counts) -> [Held] {
  newest = releases.last() else return []
  older = releases[..releases.size - 1]
  index = newest.counter() else return spread(older, counts) + [as_held(newest, counts)]
  spread(older, counts.counted_down(index))
    + in_rounds(counted_by(releases, index), index, counts.get(index), counts)
}

// Any that depend on the index come last, and stand for its past rounds.
spec fn is_topped(releases: [Release], index: Index) -> Bool {
  newest = releases.last() else return true
  if newest.counter() == index {
    is_topped(releases[..releases.size - 1], index)
  } else {
    are_outside(releases, index)
  }
}

// What each loop has kept is in a row.
spec fn is_grouped(releases: [Release]) -> Bool {
  newest = releases.last() else return true
  older = releases[..releases.size - 1]
  is_grouped(older) and if newest.counter() is some(index) { is_topped(older, index) }
}

pub spec fn stand_for(releases: [Release], counts: Counts, stack: [Held]) -> Bool {
  opaque
  is_grouped(releases) and spread(releases, counts) == stack
}

pub proof fn setting(counts: Counts, index: Index, number: Int) {
  require number >= 0
  claim every other: Index {
    counts.with_number(index, number).get(other)
      == if other == index { number } else { counts.get(other) }
  }
}

pub proof fn counting_down(counts: Counts, index: Index) {
  claim every other: Index {
    counts.counted_down(index).get(other) == if other == index { 0 } else { counts.get(other) }
  }

  setting(counts, index, 0)
}

proof fn releasing_in_turn(history: History, older: [Held], newer: [Held]) {
  claim history.after_releasing(older + newer)
    == history.after_releasing(newer).after_releasing(older)

  if newer.last() is some(newest) {
    releasing_in_turn(history.after(:released(newest)), older, newer[..newer.size - 1])
  }
}

pub proof fn releases_what_is_spread(releases: [Release], progress: Progress) {
  spec end = after_releases(releases, progress)

  claim end.history == progress.history.after_releasing(spread(releases, progress.counts))
  claim every index: Index {
    end.counts.get(index) == progress.counts.get(index)
      or any release in releases { release.counter() == index }
  }

  if releases.last() is some(newest) {
    (older, counts) = (releases[..releases.size - 1], progress.counts)
    releases_what_is_spread(older, after_newest(releases, newest, progress))
    if newest.counter() is some(index) {
      counting_down(counts, index)
      unwound = in_rounds(counted_by(releases, index), index, counts.get(index), counts)
      releasing_in_turn(progress.history, spread(older, counts.counted_down(index)), unwound)
    } else {
      releasing_in_turn(progress.history, spread(older, counts), [as_held(newest, counts)])
    }
  }
}

pub proof fn releases_the_stack(releases: [Release], progress: Progress, stack: [Held]) {
  require stand_for(releases, progress.counts, stack)
  claim after_releases(releases, progress).history == progress.history.after_releasing(stack)

  releases_what_is_spread(releases, progress)
}

// The two give the same values to the indexes that these depend on, other than `apart`.
spec fn agree(first: Counts, second: Counts, releases: [Release], apart: Index?) -> Bool {
  every release in releases {
    every index in release.indexes { apart == index or first.get(index) == second.get(index) }
  }
}

proof fn same_held(releases: [Release], first: Counts, second: Counts) {
  require agree(first, second, releases, none)
  claim each_held(releases, first) == each_held(releases, second)

  prove every release in releases { as_held(release, first) == as_held(release, second) } by {
    prove first.rounds_of(release.indexes) == second.rounds_of(release.indexes)
  }
}

proof fn same_rounds(releases: [Release], index: Index, count: Int, first: Counts, second: Counts) {
  require agree(first, second, releases, index)
  claim in_rounds(releases, index, count, first) == in_rounds(releases, index, count, second)

  if count > 0 {
    same_rounds(releases, index, count - 1, first, second)
    setting(first, index, count - 1)
    setting(second, index, count - 1)
    same_held(releases, first.with_number(index, count - 1), second.with_number(index, count - 1))
  }
}

proof fn same_spread(releases: [Release], first: Counts, second: Counts) {
  require agree(first, second, releases, none)
  claim spread(releases, first) == spread(releases, second)

  if releases.last() is some(newest) {
    older = releases[..releases.size - 1]
    if newest.counter() is some(index) {
      counting_down(first, index)
      counting_down(second, index)
      prove newest.indexes.has(index)
      same_spread(older, first.counted_down(index), second.counted_down(index))
      same_rounds(counted_by(releases, index), index, first.get(index), first, second)
    } else {
      same_spread(older, first, second)
      prove first.rounds_of(newest.indexes) == second.rounds_of(newest.indexes)
    }
  }
}

proof fn no_rounds(releases: [Release], index: Index, count: Int, counts: Counts) {
  require releases.size == 0
  claim in_rounds(releases, index, count, counts).size == 0

  if count > 0 { no_rounds(releases, index, count - 1, counts) }
}

proof fn none_are_counted(releases: [Release], index: Index) {
  require are_outside(releases, index)
  claim counted_by(releases, index).size == 0 and is_topped(releases, index)

  prove every release in releases { release.counter() != index }
}

// The rounds of the loop that's on top come last.
proof fn top_rounds(releases: [Release], index: Index, counts: Counts) {
  require is_topped(releases, index)
  claim spread(releases, counts)
    == spread(releases, counts.counted_down(index))
      + in_rounds(counted_by(releases, index), index, counts.get(index), counts)

  counting_down(counts, index)
  if releases.last() is some(newest) and newest.counter() == index {
    prove counts.counted_down(index).counted_down(index) == counts.counted_down(index)
    prove spread(releases, counts.counted_down(index))
      == spread(releases[..releases.size - 1], counts.counted_down(index))
  } else {
    none_are_counted(releases, index)
    no_rounds(counted_by(releases, index), index, counts.get(index), counts)
    same_spread(releases, counts, counts.counted_down(index))
  }
}

pub proof fn stand_for_nothing(counts: Counts) { claim stand_for([], counts, []) }

pub proof fn stand_after_acquiring(
  releases: [Release],
  counts: Counts,
  stack: [Held],
  release: Release,
) {
  require stand_for(releases, counts, stack), release.counter() is none
  claim stand_for(releases + [release], counts, stack + [as_held(release, counts)])
}

proof fn rounds_without(
  releases: [Release],
  index: Index,
  count: Int,
  counts: Counts,
  resource: Resource,
) {
  claim in_rounds(without(releases, resource), index, count, counts)
    == in_rounds(releases, index, count, counts).filter(held => held.resource != resource)

  if count > 0 {
    rounds_without(releases, index, count - 1, counts, resource)
    held_without(releases, counts.with_number(index, count - 1), resource)
  }
}

proof fn held_without(releases: [Release], counts: Counts, resource: Resource) {
  claim each_held(without(releases, resource), counts)
    == each_held(releases, counts).filter(held => held.resource != resource)

  if releases.size > 0 {
    held_without(releases[..releases.size - 1], counts, resource)
  }
}

proof fn counted_without(releases: [Release], index: Index, resource: Resource) {
  claim counted_by(without(releases, resource), index)
    == without(counted_by(releases, index), resource)

  if releases.size > 0 {
    counted_without(releases[..releases.size - 1], index, resource)
  }
}

proof fn topped_without(releases: [Release], index: Index, resource: Resource) {
  require is_topped(releases, index)
  claim is_topped(without(releases, resource), index)

  if releases.last() is some(newest) and newest.counter() == index {
    topped_without(releases[..releases.size - 1], index, resource)
  } else {
    none_are_counted(without(releases, resource), index)
  }
}

proof fn spread_without(releases: [Release], counts: Counts, resource: Resource) {
  spec fewer = without(releases, resource)

  require is_grouped(releases)

  claim is_grouped(fewer)
  claim spread(fewer, counts) == spread(releases, counts).filter(held => held.resource != resource)

  if releases.last() is some(newest) {
    older = releases[..releases.size - 1]
    rest = without(older, resource)
    prove fewer == if newest.resource == resource { rest } else { rest + [newest] }
    prove (rest + [newest])[..rest.size] == rest
    if newest.counter() is some(index) {
      spread_without(older, counts.counted_down(index), resource)
      topped_without(older, index, resource)
      top_rounds(rest, index, counts)
      counted_without(releases, index, resource)
      rounds_without(counted_by(releases, index), index, counts.get(index), counts, resource)
    } else {
      spread_without(older, counts, resource)
    }
  }
}

pub proof fn stand_after_giving(
  releases: [Release],
  counts: Counts,
  stack: [Held],
  resource: Resource,
) {
  require stand_for(releases, counts, stack)
  claim stand_for(
    without(releases, resource),
    counts,
    stack.filter(held => held.resource != resource),
  )

  spread_without(releases, counts, resource)
}
