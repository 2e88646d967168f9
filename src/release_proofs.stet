// Why releasing one resource early leaves the rest of the stack as it was.

part of plan

// It runs the resource's own holds.
spec fn releases_early(resource: Resource, cleanups: [Cleanup], from: Point, to: Point) -> Bool {
  released = from.held.filter(hold => hold.release.resource == resource)
  to == Point { ..from, held: from.held.filter(hold => hold.release.resource != resource) }
    and cleans(cleanups, released)
}

proof fn same_numbers(indexes: [Index], first: Counts, second: Counts) {
  require every index in indexes { first.get(index) == second.get(index) }
  claim first.rounds_of(indexes) == second.rounds_of(indexes)

  if indexes.size > 0 { same_numbers(indexes[..indexes.size - 1], first, second) }
}

proof fn release_on_path(
  disposal: Disposal,
  cleanups: [Cleanup],
  from: Point,
  to: Point,
  start: Progress,
  run: Run,
) {
  spec (resource, end) = (disposal.resource, after_cleanups(cleanups, start))

  require releases_early(resource, cleanups, from, to), can_start(start, run, from)

  claim is_in_step(end, run.after_releasing_early(resource, disposal.is_optional), to)

  (releases, rest) = (live(from.held, start.assigned), live(to.held, start.assigned))
  released = from.held.filter(hold => hold.release.resource == resource)
  prove end.history
      == run.history.after_releasing(run.held.filter(held => held.resource == resource)) by {
    cleans_from(cleanups, released, start)
    those_live(from.held, start.assigned, resource, true)
    releases_one_resource(releases, start, run.held, resource)
  }

  same_numbers(to.indexes, start.counts, end.counts)
  those_live(from.held, start.assigned, resource, false)
  stand_after_giving(releases, start.counts, run.held, resource)
  live_are_held(to.held, start.assigned)
  stand_with_other_counts(
    rest,
    start.counts,
    end.counts,
    run.held.filter(held => held.resource != resource),
  )
}

proof fn plan_release(disposal: Disposal, cleanups: [Cleanup], from: Point, to: Point) {
  require is_sound(from.held, from.flag_count),
    releases_early(disposal.resource, cleanups, from, to)
  claim is_planned([:release(disposal)], [:release(cleanups)], none, from, to)

  prove every start: Progress {
    every run: Run {
      if can_start(start, run, from) {
        has_kept_up(
          start,
          after_stretch([:release(cleanups)], none, start),
          after_ops([:release(disposal)], run),
          from,
          to,
        )
      }
    }
  } by {
    release_on_path(disposal, cleanups, from, to, start, run)
  }
}
