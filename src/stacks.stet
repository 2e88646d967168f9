// How a list of releases and the indexes give a run's real stack, for the plan's proofs. A release
// that stands for past rounds is spread out to one for each value of its index.

import ./holds { Index, Release, Resource }
import ./plan_runs { Counts, Progress, as_held, each_held, in_rounds }
import ./runs { Held, History, has_index, indexes_of }

pub spec fn counted_by(releases: [Release], index: Index) -> [Release] {
  releases.filter(release => release.counter() == index)
}

// Those of the resource if `is_it` is true, and otherwise those of all the others.
pub spec fn those(releases: [Release], resource: Resource, is_it: Bool) -> [Release] {
  releases.filter(release => (release.resource == resource) == is_it)
}

spec fn held_of_those(stack: [Held], resource: Resource, is_it: Bool) -> [Held] {
  stack.filter(held => (held.resource == resource) == is_it)
}

// None of these was acquired in a loop with this index.
pub spec fn are_outside(releases: [Release], index: Index) -> Bool {
  every release in releases { not release.indexes.has(index) }
}

// Runs the releases, newest first. The newest of a loop's unwinds them all.
pub spec fn after_releases(releases: [Release], progress: Progress) -> Progress {
  newest = releases.last() else return progress
  after_releases(releases[..releases.size - 1], after_newest(releases, newest, progress))
}

pub spec fn after_newest(releases: [Release], newest: Release, progress: Progress) -> Progress {
  if newest.counter() is some(index) {
    return progress.after_unwinding(index, counted_by(releases, index))
  }

  Progress {
    ..progress,
    history: progress.history.after(:released(as_held(newest, progress.counts))),
  }
}

// What that releases, oldest first.
pub spec fn spread(releases: [Release], counts: Counts) -> [Held] {
  newest = releases.last() else return []
  older = releases[..releases.size - 1]
  index = newest.counter() else return spread(older, counts) + [as_held(newest, counts)]
  spread(older, counts.counted_down(index))
    + in_rounds(counted_by(releases, index), index, counts.get(index), counts)
}

// Any that depend on the index come last, and stand for its past rounds.
spec fn is_topped(releases: [Release], index: Index) -> Bool {
  newest = releases.last() else return true
  if newest.counter() == index {
    is_topped(releases[..releases.size - 1], index)
  } else {
    are_outside(releases, index)
  }
}

// What each loop has kept is in a row.
spec fn is_grouped(releases: [Release]) -> Bool {
  newest = releases.last() else return true
  older = releases[..releases.size - 1]
  is_grouped(older) and if newest.counter() is some(index) { is_topped(older, index) }
}

pub spec fn stand_for(releases: [Release], counts: Counts, stack: [Held]) -> Bool {
  opaque
  is_grouped(releases) and spread(releases, counts) == stack
}

pub proof fn setting(counts: Counts, index: Index, number: Int) {
  require number >= 0
  claim every other: Index {
    counts.with_number(index, number).get(other)
      == if other == index { number } else { counts.get(other) }
  }
}

pub proof fn counting_down(counts: Counts, index: Index) {
  claim every other: Index {
    counts.counted_down(index).get(other) == if other == index { 0 } else { counts.get(other) }
  }
}

proof fn releasing_in_turn(history: History, older: [Held], newer: [Held]) {
  claim history.after_releasing(older + newer)
    == history.after_releasing(newer).after_releasing(older)

  if newer.last() is some(newest) {
    releasing_in_turn(history.after(:released(newest)), older, newer[..newer.size - 1])
  }
}

pub proof fn releases_what_is_spread(releases: [Release], progress: Progress) {
  spec end = after_releases(releases, progress)

  claim end.history == progress.history.after_releasing(spread(releases, progress.counts))
  claim every index: Index {
    end.counts.get(index) == progress.counts.get(index)
      or any release in releases { release.counter() == index }
  }

  if releases.last() is some(newest) {
    (older, counts) = (releases[..releases.size - 1], progress.counts)
    releases_what_is_spread(older, after_newest(releases, newest, progress))
    if newest.counter() is some(index) {
      unwound = in_rounds(counted_by(releases, index), index, counts.get(index), counts)
      releasing_in_turn(progress.history, spread(older, counts.counted_down(index)), unwound)
    }
  }
}

pub proof fn leaves_index(releases: [Release], progress: Progress, index: Index) {
  require progress.counts.get(index) == 0
    or every release in releases { release.counter() != index }
  claim after_releases(releases, progress).counts.get(index) == progress.counts.get(index)

  if releases.last() is some(newest) {
    leaves_index(releases[..releases.size - 1], after_newest(releases, newest, progress), index)
  }
}

pub proof fn releases_the_stack(releases: [Release], progress: Progress, stack: [Held]) {
  require stand_for(releases, progress.counts, stack)
  claim after_releases(releases, progress).history == progress.history.after_releasing(stack)

  releases_what_is_spread(releases, progress)
}

// The two give the same values to the indexes that these depend on, other than `apart`.
spec fn agree(first: Counts, second: Counts, releases: [Release], apart: Index?) -> Bool {
  every release in releases {
    every index in release.indexes { apart == index or first.get(index) == second.get(index) }
  }
}

proof fn same_held(releases: [Release], first: Counts, second: Counts) {
  require agree(first, second, releases, none)
  claim each_held(releases, first) == each_held(releases, second)
}

proof fn same_rounds(releases: [Release], index: Index, count: Int, first: Counts, second: Counts) {
  require agree(first, second, releases, index)
  claim in_rounds(releases, index, count, first) == in_rounds(releases, index, count, second)

  if count > 0 {
    same_rounds(releases, index, count - 1, first, second)
    same_held(releases, first.with_number(index, count - 1), second.with_number(index, count - 1))
  }
}

proof fn same_spread(releases: [Release], first: Counts, second: Counts) {
  require agree(first, second, releases, none)
  claim spread(releases, first) == spread(releases, second)

  if releases.last() is some(newest) {
    older = releases[..releases.size - 1]
    if newest.counter() is some(index) {
      same_spread(older, first.counted_down(index), second.counted_down(index))
      same_rounds(counted_by(releases, index), index, first.get(index), first, second)
    } else {
      same_spread(older, first, second)
    }
  }
}

proof fn no_rounds(releases: [Release], index: Index, count: Int, counts: Counts) {
  require releases.size == 0
  claim in_rounds(releases, index, count, counts).size == 0

  if count > 0 { no_rounds(releases, index, count - 1, counts) }
}

proof fn none_are_counted(releases: [Release], index: Index) {
  require are_outside(releases, index)
  claim counted_by(releases, index).size == 0 and is_topped(releases, index)
}

// The rounds of the loop that's on top come last.
proof fn top_rounds(releases: [Release], index: Index, counts: Counts) {
  require is_topped(releases, index)
  claim spread(releases, counts)
    == spread(releases, counts.counted_down(index))
      + in_rounds(counted_by(releases, index), index, counts.get(index), counts)

  counting_down(counts, index)
  if releases.last() is some(newest) and newest.counter() == index {} else {
    same_spread(releases, counts, counts.counted_down(index))
  }
}

pub proof fn stand_after_acquiring(
  releases: [Release],
  counts: Counts,
  stack: [Held],
  release: Release,
) {
  require stand_for(releases, counts, stack), release.counter() is none
  claim stand_for(releases + [release], counts, stack + [as_held(release, counts)])
}

proof fn rounds_of_those(
  releases: [Release],
  index: Index,
  count: Int,
  counts: Counts,
  resource: Resource,
  is_it: Bool,
) {
  claim in_rounds(those(releases, resource, is_it), index, count, counts)
    == held_of_those(in_rounds(releases, index, count, counts), resource, is_it)

  if count > 0 {
    rounds_of_those(releases, index, count - 1, counts, resource, is_it)
    each_of_those(releases, counts.with_number(index, count - 1), resource, is_it)
  }
}

proof fn each_of_those(releases: [Release], counts: Counts, resource: Resource, is_it: Bool) {
  claim each_held(those(releases, resource, is_it), counts)
    == held_of_those(each_held(releases, counts), resource, is_it)

  if releases.size > 0 {
    each_of_those(releases[..releases.size - 1], counts, resource, is_it)
  }
}

proof fn those_counted(releases: [Release], index: Index, resource: Resource, is_it: Bool) {
  claim counted_by(those(releases, resource, is_it), index)
    == those(counted_by(releases, index), resource, is_it)

  if releases.size > 0 {
    those_counted(releases[..releases.size - 1], index, resource, is_it)
  }
}

proof fn those_topped(releases: [Release], index: Index, resource: Resource, is_it: Bool) {
  require is_topped(releases, index)
  claim is_topped(those(releases, resource, is_it), index)

  if releases.last() is some(newest) and newest.counter() == index {
    those_topped(releases[..releases.size - 1], index, resource, is_it)
  }
}

proof fn those_spread(releases: [Release], counts: Counts, resource: Resource, is_it: Bool) {
  spec fewer = those(releases, resource, is_it)

  require is_grouped(releases)

  claim is_grouped(fewer)
  claim spread(fewer, counts) == held_of_those(spread(releases, counts), resource, is_it)

  if releases.last() is some(newest) {
    older = releases[..releases.size - 1]
    rest = those(older, resource, is_it)
    if newest.counter() is some(index) {
      those_spread(older, counts.counted_down(index), resource, is_it)
      those_topped(older, index, resource, is_it)
      top_rounds(rest, index, counts)
      those_counted(releases, index, resource, is_it)
      rounds_of_those(
        counted_by(releases, index),
        index,
        counts.get(index),
        counts,
        resource,
        is_it,
      )
    } else {
      those_spread(older, counts, resource, is_it)
    }
  }
}

pub proof fn stand_after_giving(
  releases: [Release],
  counts: Counts,
  stack: [Held],
  resource: Resource,
) {
  require stand_for(releases, counts, stack)
  claim stand_for(
    those(releases, resource, false),
    counts,
    stack.filter(held => held.resource != resource),
  )

  those_spread(releases, counts, resource, false)
}

pub proof fn releases_one_resource(
  releases: [Release],
  progress: Progress,
  stack: [Held],
  resource: Resource,
) {
  require stand_for(releases, progress.counts, stack)
  claim after_releases(those(releases, resource, true), progress).history
    == progress.history.after_releasing(stack.filter(held => held.resource == resource))

  those_spread(releases, progress.counts, resource, true)
  releases_what_is_spread(those(releases, resource, true), progress)
}

// The stack has something that this release stands for.
pub spec fn has_one_of(stack: [Held], release: Release) -> Bool {
  any held in stack {
    held.resource == release.resource and indexes_of(held.rounds) == release.indexes
  }
}

proof fn is_spread(releases: [Release], counts: Counts, release: Release) {
  require releases.has(release), if release.counter() is some(index) { counts.get(index) > 0 }
  claim has_one_of(spread(releases, counts), release)

  if releases.last() is some(newest) {
    older = releases[..releases.size - 1]
    if newest.counter() is some(index) {
      if release.counter() == index {
        last_round = counts.with_number(index, counts.get(index) - 1)
        prove each_held(counted_by(releases, index), last_round).has(as_held(release, last_round))
      } else {
        is_spread(older, counts.counted_down(index), release)
      }
    } else if newest != release {
      is_spread(older, counts, release)
    }
  }
}

pub proof fn is_on_the_stack(releases: [Release], counts: Counts, stack: [Held], release: Release) {
  require stand_for(releases, counts, stack)
  require releases.has(release), if release.counter() is some(index) { counts.get(index) > 0 }
  claim has_one_of(stack, release)

  is_spread(releases, counts, release)
}

pub proof fn stand_with_other_counts(
  releases: [Release],
  first: Counts,
  second: Counts,
  stack: [Held],
) {
  require stand_for(releases, first, stack), agree(first, second, releases, none)
  claim stand_for(releases, second, stack)

  same_spread(releases, first, second)
}

proof fn with_past(base: [Release], past: [Release], index: Index, counts: Counts) {
  require is_grouped(base), are_outside(base, index)
  require every release in past { release.counter() == index }
  claim is_grouped(base + past)
    and is_topped(base + past, index)
    and counted_by(base + past, index) == past
  claim spread(base + past, counts)
    == spread(base, counts) + in_rounds(past, index, counts.get(index), counts)

  if past.last() is some(newest) {
    older = past[..past.size - 1]
    with_past(base, older, index, counts.counted_down(index))
    same_spread(base, counts, counts.counted_down(index))
  } else {
    no_rounds(past, index, counts.get(index), counts)
  }
}

// Whether every one of these is released at the round's end, or none is.
spec fn are_own(releases: [Release], index: Index, keeps: [Resource], is_own: Bool) -> Bool {
  every release in releases {
    (release.indexes.has(index) and not keeps.has(release.resource)) == is_own
  }
}

proof fn own_rounds(
  releases: [Release],
  counter: Index,
  count: Int,
  counts: Counts,
  index: Index,
  keeps: [Resource],
  is_own: Bool,
) {
  require are_own(releases, index, keeps, is_own)
  claim every held in in_rounds(releases, counter, count, counts) {
    held.is_own(index, keeps) == is_own
  }

  if count > 0 {
    own_rounds(releases, counter, count - 1, counts, index, keeps, is_own)
  }
}

proof fn own_spread(
  releases: [Release],
  counts: Counts,
  index: Index,
  keeps: [Resource],
  is_own: Bool,
) {
  require are_own(releases, index, keeps, is_own)
  claim every held in spread(releases, counts) { held.is_own(index, keeps) == is_own }

  if releases.last() is some(newest) {
    older = releases[..releases.size - 1]
    if newest.counter() is some(counter) {
      own_spread(older, counts.counted_down(counter), index, keeps, is_own)
      own_rounds(
        counted_by(releases, counter),
        counter,
        counts.get(counter),
        counts,
        index,
        keeps,
        is_own,
      )
    } else {
      own_spread(older, counts, index, keeps, is_own)
    }
  }
}

proof fn unread_rounds(
  releases: [Release],
  counter: Index,
  count: Int,
  counts: Counts,
  index: Index,
) {
  require every release in releases { not release.reads.has(index) }
  claim every held in in_rounds(releases, counter, count, counts) { not held.reads.has(index) }

  if count > 0 { unread_rounds(releases, counter, count - 1, counts, index) }
}

proof fn unread_spread(releases: [Release], counts: Counts, index: Index) {
  require every release in releases { not release.reads.has(index) }
  claim every held in spread(releases, counts) { not held.reads.has(index) }

  if releases.last() is some(newest) {
    older = releases[..releases.size - 1]
    if newest.counter() is some(counter) {
      unread_spread(older, counts.counted_down(counter), index)
      unread_rounds(counted_by(releases, counter), counter, counts.get(counter), counts, index)
    } else {
      unread_spread(older, counts, index)
    }
  }
}

pub proof fn stand_after_starting(
  base: [Release],
  past: [Release],
  index: Index,
  counts: Counts,
  stack: [Held],
) {
  require stand_for(base, counts, stack), are_outside(base, index)
  require every release in base { not release.reads.has(index) }
  require every release in past { release.counter() == index }
  claim stand_for(base + past, counts.with_number(index, 0), stack)
  claim every held in stack {
    not has_index(held.rounds, index) and not held.reads.has(index)
  }

  with_past(base, past, index, counts.with_number(index, 0))
  same_spread(base, counts, counts.with_number(index, 0))
  own_spread(base, counts, index, [], false)
  unread_spread(base, counts, index)
}

// Unwinding the newer ones leaves the indexes of the older ones alone.
pub spec fn are_apart(older: [Release], newer: [Release]) -> Bool {
  every release in newer {
    if release.counter() is some(index) { are_outside(older, index) }
  }
}

proof fn spread_in_turn(older: [Release], newer: [Release], counts: Counts) {
  require are_apart(older, newer), is_grouped(older + newer)
  claim spread(older + newer, counts) == spread(older, counts) + spread(newer, counts)

  if newer.last() is some(newest) {
    rest = newer[..newer.size - 1]
    if newest.counter() is some(index) {
      spread_in_turn(older, rest, counts.counted_down(index))
      same_spread(older, counts, counts.counted_down(index))
      none_are_counted(older, index)
    } else {
      spread_in_turn(older, rest, counts)
    }
  }
}

proof fn older_are_grouped(older: [Release], newer: [Release]) {
  require is_grouped(older + newer)
  claim is_grouped(older)

  if newer.size > 0 { older_are_grouped(older, newer[..newer.size - 1]) }
}

proof fn spread_singly(releases: [Release], counts: Counts) {
  require every release in releases { release.counter() is none }
  claim spread(releases, counts) == each_held(releases, counts)

  if releases.size > 0 { spread_singly(releases[..releases.size - 1], counts) }
}

// `past` stands for the past rounds of just the releases in `kept`.
pub spec fn are_kept(past: [Release], kept: [Release], index: Index, keeps: [Resource]) -> Bool {
  past.size == kept.size and every at, release in kept {
    release.counter() is none
      and keeps.has(release.resource)
      and past[at].counter() == index
      and past[at].resource == release.resource
      and past[at].code == release.code
      and past[at].reads == release.reads
      and past[at].indexes == release.indexes
  }
}

// Once the index goes up, what this round has kept is among the past rounds.
proof fn one_more_round(
  base: [Release],
  past: [Release],
  kept: [Release],
  index: Index,
  keeps: [Resource],
  counts: Counts,
  next: Counts,
) {
  require is_grouped(base + past + kept),
    are_outside(base, index),
    are_kept(past, kept, index, keeps)
  require agree(counts, next, base + past, index), next.get(index) == counts.get(index) + 1
  claim spread(base + past, next) == spread(base + past + kept, counts)

  number = counts.get(index)
  older_are_grouped(base + past, kept)
  with_past(base, past, index, counts)
  with_past(base, past, index, next)
  spread_in_turn(base + past, kept, counts)
  spread_singly(kept, counts)
  same_spread(base, counts, next)
  same_rounds(past, index, number, counts, next)
  setting(next, index, number)
  same_held(past, counts, next.with_number(index, number))
  prove each_held(past, counts) == each_held(kept, counts)
}

// A round ends with `base`, `past`, `kept` and then `own`.
pub spec fn is_round(
  base: [Release],
  past: [Release],
  kept: [Release],
  own: [Release],
  index: Index,
  keeps: [Resource],
) -> Bool {
  are_outside(base, index)
    and are_kept(past, kept, index, keeps)
    and are_apart(base + past + kept, own)
    and every release in own {
      release.indexes.has(index) and not keeps.has(release.resource)
    }
}

proof fn own_come_last(older: [Held], own: [Held], index: Index, keeps: [Resource]) {
  require every held in older { not held.is_own(index, keeps) }
  require every held in own { held.is_own(index, keeps) }
  claim (older + own).filter(held => held.is_own(index, keeps)) == own
  claim (older + own).filter(held => not held.is_own(index, keeps)) == older
}

pub proof fn stand_after_round(
  base: [Release],
  past: [Release],
  kept: [Release],
  own: [Release],
  index: Index,
  keeps: [Resource],
  progress: Progress,
  stack: [Held],
) {
  spec end = after_releases(own, progress)

  require is_round(base, past, kept, own, index, keeps),
    stand_for(base + past + kept + own, progress.counts, stack)
  require every release in own { release.counter() != index }

  claim end.history
    == progress.history.after_releasing(stack.filter(held => held.is_own(index, keeps)))
  claim stack
    == stack.filter(held => not held.is_own(index, keeps))
      + stack.filter(held => held.is_own(index, keeps))
  claim stand_for(
    base + past,
    end.counts.counted_up(index),
    stack.filter(held => not held.is_own(index, keeps)),
  )

  (older, counts) = (base + past + kept, progress.counts)
  releases_what_is_spread(own, progress)
  spread_in_turn(older, own, counts)
  older_are_grouped(base + past, kept)
  own_spread(older, counts, index, keeps, false)
  own_spread(own, counts, index, keeps, true)
  own_come_last(spread(older, counts), spread(own, counts), index, keeps)
  setting(end.counts, index, end.counts.get(index) + 1)
  one_more_round(base, past, kept, index, keeps, counts, end.counts.counted_up(index))
}
