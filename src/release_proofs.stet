// Why releasing one resource early leaves the rest of the stack as it was.

part of plan

spec fn can_unwind(release: Release, point: Point) -> Bool {
  if release.counter() is some(index) {
    not point.indexes.has(index) and every hold in point.held {
      not hold.release.indexes.has(index) or hold.release.indexes == release.indexes
    }
  }
}

// It runs the resource's own holds.
spec fn releases_early(resource: Resource, cleanups: [Cleanup], from: Point, to: Point) -> Bool {
  released = from.held.filter(hold => hold.release.resource == resource)
  to == Point { ..from, held: from.held.filter(hold => hold.release.resource != resource) }
    and cleans(cleanups, released)
    and every hold in released { can_unwind(hold.release, to) }
}

// If two releases have the same loops, and one counts down an index that's above 0, the stack has
// resources of both, and those alternate.
proof fn both_are_held(
  releases: [Release],
  counts: Counts,
  run: Run,
  indexes: [Index],
  unwound: Release,
  other: Release,
) {
  require stand_for(releases, counts, run.held), run.rounds == counts.rounds_of(indexes)
  require releases.has(unwound), releases.has(other)
  require other.resource != unwound.resource, other.indexes == unwound.indexes
  require unwound.counter() is some(index) and counts.get(index) > 0 and not indexes.has(index)
  claim run.holds_newer_than(unwound.resource)

  is_on_the_stack(releases, counts, run.held, unwound)
  is_on_the_stack(releases, counts, run.held, other)
}

proof fn needed_index_stays(
  resource: Resource,
  cleanups: [Cleanup],
  from: Point,
  to: Point,
  start: Progress,
  run: Run,
  index: Index,
) {
  require releases_early(resource, cleanups, from, to), can_start(start, run, from)
  require not run.holds_newer_than(resource)
  require to.indexes.has(index) or not are_outside(live(to.held, start.assigned), index)
  claim after_cleanups(cleanups, start).counts.get(index) == start.counts.get(index)

  released = from.held.filter(hold => hold.release.resource == resource)
  (gone, rest) = (live(released, start.assigned), live(to.held, start.assigned))
  cleans_from(cleanups, released, start)
  live_are_held(released, start.assigned)
  live_are_held(to.held, start.assigned)
  those_live(from.held, start.assigned, resource, true)
  those_live(from.held, start.assigned, resource, false)
  if start.counts.get(index) > 0
      and gone.first_where(release => release.counter() == index) is some(unwound)
      and rest.first_where(release => release.indexes.has(index)) is some(other) {
    both_are_held(live(from.held, start.assigned), start.counts, run, from.indexes, unwound, other)
  }

  leaves_index(gone, start, index)
}

proof fn same_numbers(indexes: [Index], first: Counts, second: Counts) {
  require every index in indexes { first.get(index) == second.get(index) }
  claim first.rounds_of(indexes) == second.rounds_of(indexes)

  if indexes.size > 0 { same_numbers(indexes[..indexes.size - 1], first, second) }
}

proof fn release_on_path(
  disposal: Disposal,
  cleanups: [Cleanup],
  from: Point,
  to: Point,
  start: Progress,
  run: Run,
) {
  spec (resource, end) = (disposal.resource, after_cleanups(cleanups, start))

  require releases_early(resource, cleanups, from, to), can_start(start, run, from)
  require not run.holds_newer_than(resource)

  claim is_in_step(end, run.after_releasing_early(resource, disposal.is_optional), to)

  (releases, rest) = (live(from.held, start.assigned), live(to.held, start.assigned))
  released = from.held.filter(hold => hold.release.resource == resource)
  prove end.history
      == run.history.after_releasing(run.held.filter(held => held.resource == resource)) by {
    cleans_from(cleanups, released, start)
    those_live(from.held, start.assigned, resource, true)
    releases_one_resource(releases, start, run.held, resource)
  }

  prove every index: Index {
    if to.indexes.has(index) or not are_outside(rest, index) {
      end.counts.get(index) == start.counts.get(index)
    }
  } by {
    needed_index_stays(resource, cleanups, from, to, start, run, index)
  }

  prove every index in to.indexes { end.counts.get(index) == start.counts.get(index) } by {
    needed_index_stays(resource, cleanups, from, to, start, run, index)
  }

  same_numbers(to.indexes, start.counts, end.counts)
  those_live(from.held, start.assigned, resource, false)
  stand_after_giving(releases, start.counts, run.held, resource)
  live_are_held(to.held, start.assigned)
  stand_with_other_counts(
    rest,
    start.counts,
    end.counts,
    run.held.filter(held => held.resource != resource),
  )
}

proof fn plan_release(disposal: Disposal, cleanups: [Cleanup], from: Point, to: Point) {
  require cleanups.size <= Size.max_items()  // An importer's proof needs this.
  require is_sound(from.held, from.flag_count),
    releases_early(disposal.resource, cleanups, from, to)
  claim is_planned([:release(disposal)], [:release(cleanups)], none, from, to)

  prove every start: Progress {
    every run: Run {
      if can_start(start, run, from) {
        has_kept_up(
          start,
          after_stretch([:release(cleanups)], none, start),
          after_ops([:release(disposal)], run),
          from,
          to,
        )
      }
    }
  } by {
    if not run.holds_newer_than(disposal.resource) {
      release_on_path(disposal, cleanups, from, to, start, run)
    }
  }
}
