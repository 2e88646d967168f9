// What it means to run a procedure, for claims. A run keeps a real stack of what it holds, and
// knows nothing of flags or shared cleanup.

part runs_proofs

import ./holds { Index, Need, Resource }
import ./lower { Loop, Op }

pub spec data Round { index: Index, number: Int }

// One acquisition, the indexes that its release mentions, and the rounds that it was made in,
// outermost first.
pub spec data Held { resource: Resource, code: Int, reads: List<Index>, rounds: List<Round> }

pub spec fn has_index(rounds: [Round], index: Index) -> Bool {
  any round in rounds { round.index == index }
}

// Whether it's released when a round of the loop with this index ends.
pub spec fn Held.is_own(self, index: Index, keeps: [Resource]) -> Bool {
  has_index(@rounds, index) and not keeps.has(@resource)
}

pub spec fn indexes_of(rounds: [Round]) -> [Index] { rounds.map(round => round.index) }

// Whether one loop kept both, and has ended. `indexes` has those of the loops that are running.
pub spec fn Held.alternates_with(self, other: Held, indexes: [Index]) -> Bool {
  indexes_of(@rounds) == indexes_of(other.rounds)
    and any index in indexes_of(@rounds) { not indexes.has(index) }
}

// A name that's held, and the number of loops around the steps that hold it.
pub spec data Name { resource: Resource, depth: Int }

// A name whose loop has ended, after one round or more. Releasing it counts the index down.
pub spec data Counter { name: Name, index: Index }

// What can be seen from outside. Each of these runs one piece of the author's text. A release
// runs with each index as it is in the `rounds` of what's released.
pub spec type Event = ran(Text) | asked(Text) | worked_out(Text) | released(Held)

// `answers` picks a path. It has the outcomes of the conditions that are still to be asked, and any
// after those are false.
pub spec data History { answers: List<Bool>, events: List<Event> = [] }

pub spec fn History.next_answer(self) -> Bool { @answers.size > 0 and @answers[0] }

pub spec fn History.after(self, event: Event) -> History {
  opaque
  History { answers: @answers, events: @events + [event] }
}

pub spec fn History.after_asking(self, condition: Text) -> History {
  opaque
  History { answers: @answers[min(1, @answers.size)..], events: @events + [:asked(condition)] }
}

pub spec fn History.after_working_out(self, value: Text?) -> History {
  if value is some(text) { @after(:worked_out(text)) } else { self }
}

// `held` is listed oldest first, and is released newest first.
pub spec fn History.after_releasing(self, held: [Held]) -> History {
  newest = held.last() else return self
  @after(:released(newest)).after_releasing(held[..held.size - 1])
}

pub spec data Run {
  history: History,
  held: List<Held> = [],
  rounds: List<Round> = [],

  // Outside loops, these name just what's in `held`. Inside its loop, a kept name is only for the
  // current round. After the loop it stands for all of them, even if there were none.
  names: List<Name> = [],
  has_finished: Bool = false,
  value: Text? = none,

  // These list each acquisition that succeeded, and each handover of something that was held.
  acquired: List<Held> = [],
  given: List<Held> = [],

  // These have what the releases in `held` use. While a loop runs, what its past rounds need of
  // their own kept resources is set aside, since the current round has new ones.
  needs: List<Need> = [],
  set_aside: List<Need> = [],

  // These have what a transfer, an early release or a round's end has taken since it was last
  // acquired or assigned to. It can't be used.
  taken: List<Resource> = [],

  // These can't be handed over or released again. That includes what the caller is given, and
  // leaves out a name that a loop has since kept, even with no rounds.
  gone: List<Resource> = [],

  // These have the names that stand for past rounds, and the indexes that releasing such a name has
  // counted down, since the last loop that started on them.
  counters: List<Counter> = [],
  counted_down: List<Index> = [],

  // It acquired what it still held or what an older release uses, or had to hand over, release or
  // keep what it didn't hold.
  is_faulty: Bool = false,

  // It released the resource that it returned.
  returns_released: Bool = false,

  // It ran a release that uses what had been taken.
  release_uses_taken: Bool = false,

  // It started a loop whose index was an enclosing one's, or was needed to release something that
  // it still held.
  reuses_index: Bool = false,

  // A step, or a round's end, released something while a newer resource stayed held.
  releases_out_of_order: Bool = false,
  ends_round_out_of_order: Bool = false,
}

// All that a finished run did, and what it returned.
pub spec data Outcome { history: History, value: Text? }

pub spec fn Run.outcome(self) -> Outcome? {
  if @has_finished { Outcome { history: @history, value: @value } } else { none }
}

pub spec fn Run.holds(self, resource: Resource) -> Bool {
  any name in @names { name.resource == resource }
}

pub spec fn Run.can_use(self, resource: Resource) -> Bool {
  not @taken.has(resource) and not @gone.has(resource)
}

pub spec fn Run.after_code(self, code: Text) -> Run {
  Run { ..self, history: @history.after(:ran(code)) }
}

pub spec fn Run.after_asking(self, condition: Text) -> Run {
  Run { ..self, history: @history.after_asking(condition) }
}

pub spec fn Run.after_acquiring(
  self,
  resource: Resource,
  code: Int,
  reads: [Index],
  needs: [Need],
) -> Run {
  held = Held { resource, code, reads, rounds: @rounds }
  Run {
    ..self,
    held: @held + [held],
    names: @names + [Name { resource, depth: @rounds.size }],
    acquired: @acquired + [held],
    needs: @needs + needs,
    taken: @taken.filter(other => other != resource),
    gone: @gone.filter(other => other != resource),
    is_faulty: @is_faulty or @holds(resource) or any need in @needs { need.needed == resource },
  }
}

pub spec fn Run.after_overwriting(self, resource: Resource) -> Run {
  Run {
    ..self,
    taken: @taken.filter(other => other != resource),
    gone: @gone.filter(other => other != resource),
  }
}

pub spec fn Run.after_giving(
  self,
  resource: Resource,
  is_optional: Bool,
  is_to_caller: Bool,
) -> Run {
  Run {
    ..self,
    held: @held.filter(held => held.resource != resource),
    names: @names.filter(name => name.resource != resource),
    counters: @counters.filter(counter => counter.name.resource != resource),
    given: @given + @held.filter(held => held.resource == resource),
    needs: @needs.filter(need => need.holder != resource),
    taken: if is_to_caller { @taken } else { @taken + [resource] },
    gone: @gone + [resource],
    is_faulty: @is_faulty or not (is_optional or @holds(resource)),
  }
}

// Two names that one loop keeps each count as the newer, even if it only ran one round.
pub spec fn Run.holds_newer_than(self, resource: Resource) -> Bool {
  any at, held in @held {
    held.resource == resource and any other_at, other in @held {
      other.resource != resource
        and (other_at > at or held.alternates_with(other, indexes_of(@rounds)))
    }
  }
}

// Releases all that the name stands for, newest first. The name is only gone if it was held.
pub spec fn Run.after_releasing_early(self, resource: Resource, is_optional: Bool) -> Run {
  Run {
    ..self,
    history: @history.after_releasing(@held.filter(held => held.resource == resource)),
    held: @held.filter(held => held.resource != resource),
    names: @names.filter(name => name.resource != resource),
    needs: @needs.filter(need => need.holder != resource),
    counters: @counters.filter(counter => counter.name.resource != resource),
    counted_down: @counted_down
      + @counters
        .filter(counter => counter.name.resource == resource)
        .map(counter => counter.index),
    taken: if @holds(resource) { @taken + [resource] } else { @taken },
    gone: if @holds(resource) { @gone + [resource] } else { @gone },
    is_faulty: @is_faulty or not (is_optional or @holds(resource)),
    release_uses_taken: @release_uses_taken
      or any need in @needs { need.holder == resource and @taken.has(need.needed) },
    releases_out_of_order: @releases_out_of_order or @holds_newer_than(resource),
  }
}

// `returned` is the resource that the value stands for, if any.
pub spec fn Run.after_finishing(self, value: Text?, returned: Resource?) -> Run {
  Run {
    ..self,
    history: @history.after_working_out(value).after_releasing(@held),
    held: [],
    has_finished: true,
    value,
    returns_released: returned is some(resource) and @holds(resource),
    release_uses_taken: @release_uses_taken or any need in @needs { @taken.has(need.needed) },
  }
}

pub spec fn Run.after_starting(self, index: Index) -> Run {
  Run {
    ..self,
    rounds: @rounds + [Round { index, number: 0 }],
    counted_down: @counted_down.filter(other => other != index),
    reuses_index: @reuses_index
      or has_index(@rounds, index)
      or any held in @held { has_index(held.rounds, index) or held.reads.has(index) },
  }
}

pub spec fn Run.has_another_round(self) -> Bool { not @has_finished and @history.next_answer() }

pub spec fn is_among(need: Need, resources: [Resource]) -> Bool {
  resources.has(need.holder) and resources.has(need.needed)
}

// Ends a round, unless the run finished inside it.
pub spec fn Run.after_round(self, keeps: [Resource]) -> Run {
  if @has_finished { self } else { @after_keeping(keeps).after_releasing_own(keeps) }
}

pub spec fn Run.after_keeping(self, keeps: [Resource]) -> Run {
  Run {
    ..self,
    names: @names.filter(name => not keeps.has(name.resource)),
    needs: @needs.filter(need => not is_among(need, keeps)),
    set_aside: @set_aside + @needs.filter(need => is_among(need, keeps)),
    is_faulty: @is_faulty or any resource in keeps { not @holds(resource) },
  }
}

pub spec fn Run.own_names(self) -> [Resource] {
  @names.filter(name => name.depth >= @rounds.size).map(name => name.resource)
}

pub spec fn Run.after_releasing_own(self, keeps: [Resource]) -> Run {
  round = @rounds.last() else return self
  own = @own_names()
  released = @held.filter(held => held.is_own(round.index, keeps))
  rest = @held.filter(held => not held.is_own(round.index, keeps))
  Run {
    ..self,
    history: @history.after_releasing(released),
    held: rest,
    rounds: @rounds[..@rounds.size - 1] + [Round { ..round, number: round.number + 1 }],
    names: @names.filter(name => name.depth < @rounds.size),
    needs: @needs.filter(need => not own.has(need.holder)),
    counters: @counters.filter(counter => counter.name.depth < @rounds.size),
    counted_down: @counted_down
      + @counters
        .filter(counter => counter.name.depth >= @rounds.size)
        .map(counter => counter.index),
    taken: @taken + own,
    gone: @gone + own,
    release_uses_taken: @release_uses_taken
      or any need in @needs { own.has(need.holder) and @taken.has(need.needed) },
    ends_round_out_of_order: @ends_round_out_of_order or @held != rest + released,
  }
}

// Asks the condition for the last time, unless the run finished inside the loop.
//
// Only a round makes a kept name new, unless it's `indexed`, and so stands for no variable if there
// were none. What a past round's release needs is that round's own.
pub spec fn Run.after_loop(self, condition: Text, keeps: [Resource], indexed: [Resource]) -> Run {
  if @has_finished { return self }
  past_needs = @set_aside.filter(need => is_among(need, keeps))
  depth = max(@rounds.size - 1, 0)
  Run {
    ..self,
    history: @history.after_asking(condition),
    rounds: @rounds[..depth],
    names: @names.filter(name => not keeps.has(name.resource))
      + keeps.map(resource => Name { resource, depth }),
    counters: if @rounds.last() is some(round) and round.number > 0 {
      @counters
        + keeps.map(resource => Counter { name: Name { resource, depth }, index: round.index })
    } else {
      @counters
    },
    needs: @needs + past_needs,
    set_aside: @set_aside.filter(need => not is_among(need, keeps)),
    taken: @taken.filter(resource => {
      not indexed.has(resource) and every need in past_needs { need.needed != resource }
    }),
    gone: @gone.filter(resource => not keeps.has(resource)),
  }
}

pub spec fn after_ops(ops: [Op], run: Run) -> Run {
  last = ops.last() else return run
  after_op(last, after_ops(ops[..ops.size - 1], run))
}

pub spec fn after_op(op: Op, run: Run) -> Run {
  if run.has_finished { return run }
  match op {
    :run(code) => run.after_code(code)
    :use(_, _) | :read_index(_, _) | :assign_kept(_, _) => run
    :acquire(acquisition) => {
      release = acquisition.release
      needs = acquisition.needs.map(needed => Need { holder: release.resource, needed })
      run.after_acquiring(release.resource, release.code, release.reads, needs)
    }
    :overwrite(resource) => run.after_overwriting(resource)
    :hand_over(handover) =>
      run.after_giving(handover.resource, handover.is_optional, handover.is_to_caller)
    :release(disposal) => run.after_releasing_early(disposal.resource, disposal.is_optional)
    :branch(fork) => if run.history.next_answer() {
      after_ops(fork.then, run.after_asking(fork.condition))
    } else {
      after_ops(fork.otherwise, run.after_asking(fork.condition))
    }
    :repeat(repeat) => after_rounds(
      repeat,
      run.after_starting(repeat.index),
      run.history.answers.size,
    ).after_loop(repeat.condition, repeat.keeps, repeat.indexed)
    :exit(exit) => run.after_finishing(exit.value, exit.returned)
  }
}

// Runs at most `count` rounds. Each takes an answer, so there are no more rounds than answers.
pub spec fn after_rounds(repeat: Loop, start: Run, count: Int) -> Run {
  if count <= 0 { return start }
  run = after_rounds(repeat, start, count - 1)
  if not run.has_another_round() { return run }
  after_ops(repeat.body, run.after_asking(repeat.condition)).after_round(repeat.keeps)
}

pub spec fn History.release_count(self, held: Held) -> Int {
  @events.count(event => event == :released(held))
}

// Each time that the resource was acquired in these rounds, it has been released with their indexes
// or handed over, once, unless it's still held. So nothing has leaked, been freed twice or been
// freed without being acquired.
pub spec fn Run.accounts_for(self, held: Held) -> Bool {
  (@held.size == 0 or not @has_finished)
    and @acquired.count_of(held)
      == @history.release_count(held) + @given.count_of(held) + @held.count_of(held)
}
