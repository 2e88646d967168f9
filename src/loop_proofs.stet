// Why one round's plan does for any number of rounds.

part of plan

spec fn is_this_round(hold: Hold, indexes: [Index], keeps: [Resource]) -> Bool {
  hold.is_held == :yes
    and hold.release.indexes == indexes
    and hold.release.span != :past_rounds
    and keeps.has(hold.release.resource)
}

spec fn is_outside(holds: [Hold], index: Index) -> Bool {
  every hold in holds { not hold.release.indexes.has(index) }
}

spec fn is_own_hold(hold: Hold, repeat: Loop, indexes: [Index], at_start: [Hold]) -> Bool {
  hold.release.indexes.has(repeat.index)
    and not repeat.keeps.has(hold.release.resource)
    and if hold.release.counter() is some(index) {
      not indexes.has(index) and is_outside(at_start, index)
    }
}

// The walk comes to the loop at `from`, and starts its round at `head`.
spec fn is_head(index: Index, past: [Hold], from: Point, head: Point) -> Bool {
  not from.indexes.has(index)
    and is_outside(from.held, index)
    and (every hold in from.held { not hold.release.reads.has(index) })
    and (every hold in past { hold.is_held == :yes and hold.release.counter() == index })
    and head == Point { ..from, held: from.held + past, indexes: from.indexes + [index] }
}

// Where the walk is between two rounds, and after the last, once it has come to a round's `end`.
spec fn between_rounds(head: Point, end: Point) -> Point { Point { ..end, held: head.held } }

spec fn after_end(from: Point, head: Point, end: Point) -> Point {
  Point { ..end, held: head.held, indexes: from.indexes }
}

proof fn live_in_turn(older: [Hold], newer: [Hold], assigned: [Assignment]) {
  claim live(older + newer, assigned) == live(older, assigned) + live(newer, assigned)

  if newer.size > 0 { live_in_turn(older, newer[..newer.size - 1], assigned) }
}

proof fn live_are_held(holds: [Hold], assigned: [Assignment]) {
  claim every release in live(holds, assigned) {
    any hold in holds { hold.release == release }
  }

  if holds.size > 0 { live_are_held(holds[..holds.size - 1], assigned) }
}

proof fn all_are_live(holds: [Hold], assigned: [Assignment]) {
  require every hold in holds { hold.is_held == :yes }
  claim live(holds, assigned) == holds.map(hold => hold.release)

  constants_stay(assigned)
  if holds.size > 0 { all_are_live(holds[..holds.size - 1], assigned) }
}

proof fn head_has_no_new_flags(index: Index, past: [Hold], from: Point, head: Point) {
  require is_head(index, past, from, head)
  claim every flag: Flag { has_flag(head.held, flag) == has_flag(from.held, flag) }
}

proof fn start_loop(
  index: Index,
  past: [Hold],
  from: Point,
  head: Point,
  start: Progress,
  run: Run,
) {
  spec counts = start.counts.with_number(index, 0)

  require is_head(index, past, from, head), can_start(start, run, from)

  claim can_start(Progress { ..start, counts }, run.after_starting(index), head)

  base = live(from.held, start.assigned)

  // No hold depends on the index, so none of those that are live does.
  live_are_held(from.held, start.assigned)
  stand_after_starting(base, live(past, start.assigned), index, start.counts, run.held)
}

proof fn end_loop(repeat: Loop, progress: Progress, run: Run, inside: Point, outside: Point) {
  require is_in_step(progress, run, inside)
  require inside == Point { ..outside, indexes: outside.indexes + [repeat.index] }
  claim is_in_step(
    progress.after_loop(repeat.condition),
    run.after_loop(repeat.condition, repeat.keeps, repeat.indexed),
    outside,
  )
}

// The round ends with what it started with, then `kept`, and then `own`.
spec fn is_round_end(
  repeat: Loop,
  past: [Hold],
  kept: [Hold],
  own: [Hold],
  head: Point,
  end: Point,
) -> Bool {
  end.held == head.held + kept + own
    and end.indexes == head.indexes
    and past.size == kept.size
    and (every at, hold in kept {
      is_this_round(hold, head.indexes, repeat.keeps)
        and past[at].release == Release { ..hold.release, span: :past_rounds }
    })
    and every hold in own { is_own_hold(hold, repeat, head.indexes, head.held) }
}

proof fn live_at_round_end(
  repeat: Loop,
  past: [Hold],
  kept: [Hold],
  own: [Hold],
  from: Point,
  head: Point,
  end: Point,
  assigned: [Assignment],
) {
  spec (base, live_past) = (live(from.held, assigned), live(past, assigned))
  spec (live_kept, live_own) = (live(kept, assigned), live(own, assigned))

  require is_head(repeat.index, past, from, head), is_round_end(repeat, past, kept, own, head, end)

  claim live(head.held, assigned) == base + live_past
  claim live(end.held, assigned) == base + live_past + live_kept + live_own
  claim is_round(base, live_past, live_kept, live_own, repeat.index, repeat.keeps)
  claim every release in live_own {
    if release.counter() is some(index) { not head.indexes.has(index) }
  }

  live_in_turn(from.held, past, assigned)
  live_in_turn(head.held + kept, own, assigned)
  live_are_held(from.held, assigned)
  live_are_held(own, assigned)
  all_are_live(past, assigned)
  all_are_live(kept, assigned)
  prove every release in live_own {
    if release.counter() is some(index) {
      are_outside(base + live_past, index) and are_outside(live_kept, index)
    }
  }
}

proof fn end_round(
  repeat: Loop,
  cleanups: [Cleanup],
  past: [Hold],
  kept: [Hold],
  own: [Hold],
  from: Point,
  head: Point,
  end: Point,
  progress: Progress,
  run: Run,
) {
  require is_head(repeat.index, past, from, head), is_round_end(repeat, past, kept, own, head, end)
  require cleans(cleanups, own), is_in_step(progress, run, end)
  claim is_in_step(
    progress.after_round(repeat.index, cleanups),
    run.after_round(repeat.keeps),
    between_rounds(head, end),
  )

  if progress.exit is none {
    (index, assigned) = (repeat.index, progress.assigned)
    live_at_round_end(repeat, past, kept, own, from, head, end, assigned)
    stand_after_round(
      live(from.held, assigned),
      live(past, assigned),
      live(kept, assigned),
      live(own, assigned),
      index,
      repeat.keeps,
      progress,
      run.held,
    )
    cleaned = after_cleanups(cleanups, progress).counts
    prove every other in head.indexes { cleaned.get(other) == progress.counts.get(other) } by {
      leaves_index(live(own, assigned), progress, other)
    }

    count_up(from.indexes, index, progress.counts, cleaned)
  }
}

proof fn count_up(outer: [Index], index: Index, before: Counts, cleaned: Counts) {
  spec rounds = before.rounds_of(outer + [index])

  require not outer.has(index),
    every other in outer + [index] { cleaned.get(other) == before.get(other) }

  claim rounds.last() == Round { index, number: before.get(index) }
  claim cleaned.counted_up(index).rounds_of(outer + [index])
    == rounds[..rounds.size - 1] + [Round { index, number: before.get(index) + 1 }]
}

// A round that starts in step ends in step.
spec fn is_steady(repeat: Loop, rounds: Rounds, head: Point, between: Point) -> Bool {
  opaque
  every start: Progress {
    every run: Run {
      if start.exit is none and is_in_step(start, run, between) {
        has_kept_up(
          start,
          after_actions(rounds.actions, start).after_round(rounds.index, rounds.own),
          after_ops(repeat.body, run).after_round(repeat.keeps),
          head,
          between,
        )
      }
    }
  }
}

proof fn plan_round(
  repeat: Loop,
  rounds: Rounds,
  past: [Hold],
  kept: [Hold],
  own: [Hold],
  from: Point,
  head: Point,
  end: Point,
) {
  spec between = between_rounds(head, end)

  require is_head(repeat.index, past, from, head), is_round_end(repeat, past, kept, own, head, end)
  require is_planned(repeat.body, rounds.actions, none, head, end)
  require rounds.index == repeat.index, cleans(rounds.own, own)

  claim is_steady(repeat, rounds, head, between)

  prove every start: Progress {
    every run: Run {
      if start.exit is none and is_in_step(start, run, between) {
        has_kept_up(
          start,
          after_actions(rounds.actions, start).after_round(rounds.index, rounds.own),
          after_ops(repeat.body, run).after_round(repeat.keeps),
          head,
          between,
        )
      }
    }
  } by {
    on_path(repeat.body, rounds.actions, none, head, end, start, run)
    (so_far, run_so_far) = (after_actions(rounds.actions, start), after_ops(repeat.body, run))
    if not run_so_far.releases_out_of_order {
      end_round(repeat, rounds.own, past, kept, own, from, head, end, so_far, run_so_far)
    }
  }
}

proof fn steady_from(
  repeat: Loop,
  rounds: Rounds,
  head: Point,
  between: Point,
  start: Progress,
  run: Run,
) {
  require is_steady(repeat, rounds, head, between),
    start.exit is none,
    is_in_step(start, run, between)
  claim has_kept_up(
    start,
    after_actions(rounds.actions, start).after_round(rounds.index, rounds.own),
    after_ops(repeat.body, run).after_round(repeat.keeps),
    head,
    between,
  )
}

proof fn plan_rounds(
  repeat: Loop,
  rounds: Rounds,
  head: Point,
  between: Point,
  start: Progress,
  run: Run,
  count: Int,
) {
  require is_steady(repeat, rounds, head, between), rounds.condition == repeat.condition
  require is_in_step(start, run, between)
  claim has_kept_up(
    start,
    after_planned_rounds(rounds, start, count),
    after_rounds(repeat, run, count),
    head,
    between,
  )

  if count > 0 {
    plan_rounds(repeat, rounds, head, between, start, run, count - 1)
    so_far = after_planned_rounds(rounds, start, count - 1)
    run_so_far = after_rounds(repeat, run, count - 1)
    if run_so_far.releases_out_of_order {
      ops_follow_on(repeat.body, run_so_far.after_asking(repeat.condition))
    } else if so_far.exit is none {
      asked = Progress { ..so_far, history: so_far.history.after_asking(rounds.condition) }
      steady_from(repeat, rounds, head, between, asked, run_so_far.after_asking(repeat.condition))
    }
  }
}

proof fn plan_loop(
  repeat: Loop,
  rounds: Rounds,
  past: [Hold],
  kept: [Hold],
  own: [Hold],
  from: Point,
  head: Point,
  end: Point,
) {
  spec actions = [Action.start(repeat.index)] + [:repeat(rounds)]
  spec to = after_end(from, head, end)

  require is_head(repeat.index, past, from, head), is_round_end(repeat, past, kept, own, head, end)
  require is_planned(repeat.body, rounds.actions, none, head, end)
  require rounds.index == repeat.index,
    rounds.condition == repeat.condition,
    cleans(rounds.own, own)

  claim is_planned([:repeat(repeat)], actions, none, from, to)

  plan_round(repeat, rounds, past, kept, own, from, head, end)
  prove every start: Progress {
    every run: Run {
      if can_start(start, run, from) {
        has_kept_up(
          start,
          after_stretch(actions, none, start),
          after_ops([:repeat(repeat)], run),
          from,
          to,
        )
      }
    }
  } by {
    (first, started) = (after_action(:start(repeat.index), start), run.after_starting(repeat.index))
    (between, count) = (between_rounds(head, end), run.history.answers.size)
    start_loop(repeat.index, past, from, head, start, run)
    plan_rounds(repeat, rounds, head, between, first, started, count)
    (last, ended) =
      (after_planned_rounds(rounds, first, count), after_rounds(repeat, started, count))
    if not ended.releases_out_of_order { end_loop(repeat, last, ended, between, to) }
    two_actions(:start(repeat.index), :repeat(rounds), start)
  }
}

proof fn two_actions(first: Action, second: Action, start: Progress) {
  claim after_actions([first] + [second], start) == after_action(second, after_action(first, start))
}

proof fn at_most_one_round(repeat: Loop, start: Run, count: Int) {
  spec end = after_ops(repeat.body, start.after_asking(repeat.condition))
  spec run = after_rounds(repeat, start, count)

  require end.has_finished or end.releases_out_of_order

  claim if count <= 0 or not start.has_another_round() {
    run == start
  } else if end.releases_out_of_order {
    run.releases_out_of_order
  } else {
    run == end
  }

  if count > 0 {
    at_most_one_round(repeat, start, count - 1)
    ops_follow_on(
      repeat.body,
      after_rounds(repeat, start, count - 1).after_asking(repeat.condition),
    )
  }
}

proof fn plan_one_round(
  repeat: Loop,
  ending: Ending,
  past: [Hold],
  from: Point,
  head: Point,
  end: Point,
) {
  spec leaving = Action.leave_if(Condition { text: repeat.condition }, ending)
  spec actions = [Action.start(repeat.index)] + [leaving]
  spec to = after_end(from, head, end)

  require is_head(repeat.index, past, from, head)
  require is_planned(repeat.body, ending.actions, ending.exit, head, end)

  claim is_planned([:repeat(repeat)], actions, none, from, to)

  points_of(repeat.body, ending.actions, ending.exit, head, end)
  head_has_no_new_flags(repeat.index, past, from, head)
  prove leads_to(from, to)
  prove every start: Progress {
    every run: Run {
      if can_start(start, run, from) {
        has_kept_up(
          start,
          after_stretch(actions, none, start),
          after_ops([:repeat(repeat)], run),
          from,
          to,
        )
      }
    }
  } by {
    (first, started) = (after_action(:start(repeat.index), start), run.after_starting(repeat.index))
    asked = first.after_loop(repeat.condition)
    start_loop(repeat.index, past, from, head, start, run)
    on_path(
      repeat.body,
      ending.actions,
      ending.exit,
      head,
      end,
      asked,
      started.after_asking(repeat.condition),
    )
    two_actions(:start(repeat.index), leaving, start)
    ended = after_rounds(repeat, started, run.history.answers.size)
    at_most_one_round(repeat, started, run.history.answers.size)
    prove after_ops([:repeat(repeat)], run)
      == ended.after_loop(repeat.condition, repeat.keeps, repeat.indexed)
    if run.history.next_answer() {
      prove after_stretch(actions, none, start) == after_stretch(ending.actions, ending.exit, asked)
    } else {
      end_loop(repeat, first, started, between_rounds(head, end), to)
      prove after_stretch(actions, none, start) == asked
    }
  }
}
