// Why releasing one resource early leaves the rest of the stack as it was.

part of plan

spec fn is_needed(index: Index, point: Point) -> Bool {
  point.indexes.has(index) or not is_outside(point.held, index)
}

// It runs the resource's own holds, and puts back each index that they count and that's needed.
spec fn releases_early(resource: Resource, early: EarlyCleanup, from: Point, to: Point) -> Bool {
  released = from.held.filter(hold => hold.release.resource == resource)
  to == Point { ..from, held: from.held.filter(hold => hold.release.resource != resource) }
    and cleans(early.cleanups, released)
    and every hold in released {
      if hold.release.counter() is some(index) {
        early.restored.has(index) or not is_needed(index, to)
      }
    }
}

proof fn needed_index_stays(
  resource: Resource,
  early: EarlyCleanup,
  from: Point,
  to: Point,
  start: Progress,
  index: Index,
) {
  require releases_early(resource, early, from, to), is_needed(index, to)
  claim after_early_cleanup(early, start).counts.get(index) == start.counts.get(index)

  released = from.held.filter(hold => hold.release.resource == resource)
  restoring(after_cleanups(early.cleanups, start).counts, early.restored, start.counts, index)
  if not early.restored.has(index) {
    // The cleanups only run these holds, and none of them counts this index.
    cleans_from(early.cleanups, released, start)
    live_are_held(released, start.assigned)
    leaves_index(live(released, start.assigned), start, index)
  }
}

proof fn same_numbers(indexes: [Index], first: Counts, second: Counts) {
  require every index in indexes { first.get(index) == second.get(index) }
  claim first.rounds_of(indexes) == second.rounds_of(indexes)

  if indexes.size > 0 { same_numbers(indexes[..indexes.size - 1], first, second) }
}

proof fn release_on_path(
  disposal: Disposal,
  early: EarlyCleanup,
  from: Point,
  to: Point,
  start: Progress,
  run: Run,
) {
  spec (resource, end) = (disposal.resource, after_early_cleanup(early, start))

  require releases_early(resource, early, from, to), can_start(start, run, from)

  claim is_in_step(end, run.after_releasing_early(resource, disposal.is_optional), to)

  (releases, rest) = (live(from.held, start.assigned), live(to.held, start.assigned))
  released = from.held.filter(hold => hold.release.resource == resource)
  prove end.history
      == run.history.after_releasing(run.held.filter(held => held.resource == resource)) by {
    unfold after_early_cleanup(early, start)
    cleans_from(early.cleanups, released, start)
    those_live(from.held, start.assigned, resource, true)
    releases_one_resource(releases, start, run.held, resource)
  }

  prove every index: Index {
    if is_needed(index, to) { end.counts.get(index) == start.counts.get(index) }
  } by {
    needed_index_stays(resource, early, from, to, start, index)
  }

  prove every index in to.indexes { end.counts.get(index) == start.counts.get(index) } by {
    needed_index_stays(resource, early, from, to, start, index)
  }

  same_numbers(to.indexes, start.counts, end.counts)
  those_live(from.held, start.assigned, resource, false)
  stand_after_giving(releases, start.counts, run.held, resource)
  live_are_held(to.held, start.assigned)
  stand_with_other_counts(
    rest,
    start.counts,
    end.counts,
    run.held.filter(held => held.resource != resource),
  )
}

proof fn plan_release(disposal: Disposal, early: EarlyCleanup, from: Point, to: Point) {
  require is_sound(from.held, from.flag_count), releases_early(disposal.resource, early, from, to)
  claim is_planned([:release(disposal)], [:release(early)], none, from, to)

  prove every start: Progress {
    every run: Run {
      if can_start(start, run, from) {
        has_kept_up(
          start,
          after_stretch([:release(early)], none, start),
          after_ops([:release(disposal)], run),
          from,
          to,
        )
      }
    }
  } by {
    release_on_path(disposal, early, from, to, start, run)
  }
}
