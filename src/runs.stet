// What it means to run a procedure, for claims. A run keeps a real stack of what it holds, and
// knows nothing of flags or shared cleanup.

import ./holds { Need, Release, Resource }
import ./lower { Op }

// What can be seen from outside. Each of these runs one piece of the author's text.
pub spec type Event = ran(Text) | asked(Text) | worked_out(Text) | released(Release)

// `answers` picks a path. It has the outcomes of the conditions that are still to be asked, and any
// after those are false.
pub spec data History { answers: List<Bool>, events: List<Event> = [] }

pub spec fn History.next_answer(self) -> Bool { @answers.size > 0 and @answers[0] }

pub spec fn History.after(self, event: Event) -> History {
  opaque
  History { answers: @answers, events: @events + [event] }
}

pub spec fn History.after_asking(self, condition: Text) -> History {
  opaque
  History { answers: @answers[min(1, @answers.size)..], events: @events + [:asked(condition)] }
}

pub spec fn History.after_working_out(self, value: Text?) -> History {
  if value is some(text) { @after(:worked_out(text)) } else { self }
}

// `held` is listed oldest first, and is released newest first.
pub spec fn History.after_releasing(self, held: [Release]) -> History {
  newest = held.last() else return self
  @after(:released(newest)).after_releasing(held[..held.size - 1])
}

pub spec data Run {
  history: History,
  held: List<Release> = [],
  has_finished: Bool = false,
  value: Text? = none,

  // These list each acquisition that succeeded, and each handover of something that was held.
  acquired: List<Resource> = [],
  given: List<Resource> = [],

  // These have what the releases in `held` use, and what a transfer has taken since it was last
  // acquired or assigned to.
  needs: List<Need> = [],
  taken: List<Resource> = [],

  // It acquired what it still held or what an older release uses, or had to hand over what it
  // didn't hold.
  is_faulty: Bool = false,

  // It released the resource that it returned.
  returns_released: Bool = false,

  // It ran a release that uses what a transfer had taken.
  release_uses_taken: Bool = false,
}

// All that a finished run did, and what it returned.
pub spec data Outcome { history: History, value: Text? }

pub spec fn Run.outcome(self) -> Outcome? {
  if @has_finished { Outcome { history: @history, value: @value } } else { none }
}

pub spec fn Run.holds(self, resource: Resource) -> Bool {
  any release in @held { release.resource == resource }
}

pub spec fn Run.after_code(self, code: Text) -> Run {
  Run { ..self, history: @history.after(:ran(code)) }
}

pub spec fn Run.after_asking(self, condition: Text) -> Run {
  Run { ..self, history: @history.after_asking(condition) }
}

pub spec fn Run.after_acquiring(self, release: Release, needs: [Need]) -> Run {
  Run {
    ..self,
    held: @held + [release],
    acquired: @acquired + [release.resource],
    needs: @needs + needs,
    taken: @taken.filter(resource => resource != release.resource),
    is_faulty: @is_faulty
      or @holds(release.resource)
      or any need in @needs { need.needed == release.resource },
  }
}

pub spec fn Run.after_overwriting(self, resource: Resource) -> Run {
  Run { ..self, taken: @taken.filter(other => other != resource) }
}

pub spec fn Run.after_giving(
  self,
  resource: Resource,
  is_optional: Bool,
  is_to_caller: Bool,
) -> Run {
  Run {
    ..self,
    held: @held.filter(release => release.resource != resource),
    given: if @holds(resource) { @given + [resource] } else { @given },
    needs: @needs.filter(need => need.holder != resource),
    taken: if is_to_caller { @taken } else { @taken + [resource] },
    is_faulty: @is_faulty or not (is_optional or @holds(resource)),
  }
}

// `returned` is the resource that the value stands for, if any.
pub spec fn Run.after_finishing(self, value: Text?, returned: Resource?) -> Run {
  Run {
    ..self,
    history: @history.after_working_out(value).after_releasing(@held),
    held: [],
    has_finished: true,
    value,
    returns_released: returned is some(resource) and @holds(resource),
    release_uses_taken: any need in @needs { @taken.has(need.needed) },
  }
}

pub spec fn after_ops(ops: [Op], run: Run) -> Run {
  last = ops.last() else return run
  after_op(last, after_ops(ops[..ops.size - 1], run))
}

pub spec fn after_op(op: Op, run: Run) -> Run {
  if run.has_finished { return run }
  match op {
    :run(code) => run.after_code(code)
    :use(_, _) => run
    :acquire(acquisition) => {
      release = acquisition.release
      needs = acquisition.needs.map(needed => Need { holder: release.resource, needed })
      run.after_acquiring(release, needs)
    }
    :overwrite(resource) => run.after_overwriting(resource)
    :hand_over(handover) =>
      run.after_giving(handover.resource, handover.is_optional, handover.is_to_caller)
    :branch(fork) => if run.history.next_answer() {
      after_ops(fork.then, run.after_asking(fork.condition))
    } else {
      after_ops(fork.otherwise, run.after_asking(fork.condition))
    }
    :repeat(_) => run
    :exit(exit) => run.after_finishing(exit.value, exit.returned)
  }
}

pub spec fn History.release_count(self, resource: Resource) -> Int {
  @events.count(event => event is :released(release) and release.resource == resource)
}

// Each time that the resource was acquired, it has been released or handed over once, unless it's
// still held. So nothing has leaked, been freed twice or been freed without being acquired.
pub spec fn Run.accounts_for(self, resource: Resource) -> Bool {
  still_held = @held.count(release => release.resource == resource)
  still_held <= (if @has_finished { 0 } else { 1 })
    and @acquired.count_of(resource)
      == @history.release_count(resource) + @given.count_of(resource) + still_held
}

pub proof fn ops_keep_accounts(ops: [Op], run: Run, resource: Resource) {
  require run.is_faulty or run.accounts_for(resource)
  claim after_ops(ops, run).is_faulty or after_ops(ops, run).accounts_for(resource)

  if ops.last() is some(last) {
    ops_keep_accounts(ops[..ops.size - 1], run, resource)
    op_keeps_accounts(last, after_ops(ops[..ops.size - 1], run), resource)
  }
}

proof fn op_keeps_accounts(op: Op, run: Run, resource: Resource) {
  require run.is_faulty or run.accounts_for(resource)
  claim after_op(op, run).is_faulty or after_op(op, run).accounts_for(resource)

  if op is :branch(fork) {
    ops_keep_accounts(fork.then, run.after_asking(fork.condition), resource)
    ops_keep_accounts(fork.otherwise, run.after_asking(fork.condition), resource)
  }

  if op is :exit(exit) {
    each_is_released_once(run.history.after_working_out(exit.value), run.held, resource)
  }
}

proof fn each_is_released_once(history: History, held: [Release], resource: Resource) {
  claim history.after_releasing(held).release_count(resource)
    == history.release_count(resource) + held.count(release => release.resource == resource)

  if held.last() is some(newest) {
    each_is_released_once(history.after(:released(newest)), held[..held.size - 1], resource)
  }
}

pub proof fn finished_runs_stay(ops: [Op], run: Run) {
  require run.has_finished
  claim after_ops(ops, run) == run
}

pub spec fn always_finishes(ops: [Op]) -> Bool {
  every run: Run { after_ops(ops, run).has_finished }
}

pub proof fn ops_in_turn(first: [Op], second: [Op], run: Run) {
  claim after_ops(first + second, run) == after_ops(second, after_ops(first, run))

  if second.size > 0 { ops_in_turn(first, second[..second.size - 1], run) }
}
