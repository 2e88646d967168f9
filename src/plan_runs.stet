// What it means to run a plan, for claims. Where a run has its stack, a plan only has its flags
// and its indexes.

import ./chains { Link, chain_cleanups, is_within }
import ./cleanups { Cleanup }
import ./holds { Assignment, Hold, Index, Release, Truth, traced_back }
import ./plan { Action, Condition, Ending, Exit, Plan, Rounds }
import ./runs { Held, History, Outcome, Round }

// The values that the indexes have been given, in order.
pub spec data Counts { given: List<Round> = [] }

// An index that hasn't been set isn't 0, so a cleanup can't get away with counting it down.
pub spec fn Counts.get(self, index: Index) -> Int {
  decreases @given.size
  claim result >= 0

  last = @given.last() else return 1
  if last.index == index { return max(last.number, 0) }
  Counts { given: @given[..@given.size - 1] }.get(index)
}

pub spec fn Counts.with_number(self, index: Index, number: Int) -> Counts {
  Counts { given: @given + [Round { index, number }] }
}

pub spec fn Counts.counted_up(self, index: Index) -> Counts { @with_number(index, @get(index) + 1) }

pub spec fn Counts.counted_down(self, index: Index) -> Counts {
  if @get(index) > 0 { @with_number(index, 0) } else { self }
}

pub spec fn Counts.rounds_of(self, indexes: [Index]) -> [Round] {
  indexes.map(index => Round { index, number: @get(index) })
}

// What a release's text releases, as the indexes stand.
pub spec fn as_held(release: Release, counts: Counts) -> Held {
  Held {
    resource: release.resource,
    code: release.code,
    reads: release.reads,
    rounds: counts.rounds_of(release.indexes),
  }
}

pub spec fn each_held(releases: [Release], counts: Counts) -> [Held] {
  releases.map(release => as_held(release, counts))
}

// What they release with each value of the index that's below `count`, oldest first.
pub spec fn in_rounds(releases: [Release], index: Index, count: Int, counts: Counts) -> [Held] {
  if count <= 0 { return [] }
  in_rounds(releases, index, count - 1, counts)
    + each_held(releases, counts.with_number(index, count - 1))
}

// `assigned` has the flag assignments that have run. `exit` is the one that was taken, if any.
pub spec data Progress {
  history: History,
  assigned: List<Assignment> = [],
  counts: Counts = Counts {},
  exit: Exit? = none,
}

// A flag is false until it's assigned.
pub spec fn is_true(truth: Truth, assigned: [Assignment]) -> Bool {
  traced_back(truth, assigned) == :yes
}

// The releases that these holds run, as the flags stand.
pub spec fn live(holds: [Hold], assigned: [Assignment]) -> [Release] {
  newest = holds.last() else return []
  older = live(holds[..holds.size - 1], assigned)
  if is_true(newest.is_held, assigned) { older + [newest.release] } else { older }
}

pub spec fn Progress.after_release(self, hold: Hold) -> Progress {
  if not is_true(hold.is_held, @assigned) { return self }
  Progress { ..self, history: @history.after(:released(as_held(hold.release, @counts))) }
}

// Counts the index down to 0, and runs the releases at each value, from the last to the first.
pub spec fn Progress.after_unwinding(self, index: Index, releases: [Release]) -> Progress {
  Progress {
    ..self,
    history: @history.after_releasing(in_rounds(releases, index, @counts.get(index), @counts)),
    counts: @counts.counted_down(index),
  }
}

pub spec fn after_cleanup(cleanup: Cleanup, progress: Progress) -> Progress {
  opaque

  claim result.assigned == progress.assigned and result.exit == progress.exit

  match cleanup {
    :release(hold) => progress.after_release(hold)
    :unwind(it) => if live(it.holds, progress.assigned).size > 0 {
      progress.after_unwinding(it.index, live(it.older + it.holds, progress.assigned))
    } else {
      progress
    }
  }
}

// The cleanups are listed oldest first, and are run newest first.
pub spec fn after_cleanups(cleanups: [Cleanup], progress: Progress) -> Progress {
  claim result.assigned == progress.assigned and result.exit == progress.exit

  newest = cleanups.last() else return progress
  after_cleanups(cleanups[..cleanups.size - 1], after_cleanup(newest, progress))
}

pub spec fn is_met(condition: Condition, history: History) -> Bool {
  history.next_answer() != condition.is_negated
}

pub spec fn Progress.after_asking(self, condition: Condition) -> Progress {
  Progress { ..self, history: @history.after_asking(condition.text) }
}

pub spec fn Progress.leaving_by(self, exit: Exit?) -> Progress {
  if @exit is none { Progress { ..self, exit } } else { self }
}

pub spec fn after_actions(actions: [Action], progress: Progress) -> Progress {
  last = actions.last() else return progress
  after_action(last, after_actions(actions[..actions.size - 1], progress))
}

pub spec fn after_action(action: Action, progress: Progress) -> Progress {
  if progress.exit is not none { return progress }
  match action {
    :run(code) => Progress { ..progress, history: progress.history.after(:ran(code)) }
    :assign(change) => Progress { ..progress, assigned: progress.assigned + [change] }
    :release(cleanups) => after_cleanups(cleanups, progress)
    :branch(condition, then, otherwise) => if is_met(condition, progress.history) {
      after_actions(then, progress.after_asking(condition))
    } else {
      after_actions(otherwise, progress.after_asking(condition))
    }
    :start(index) => Progress { ..progress, counts: progress.counts.with_number(index, 0) }
    :repeat(rounds) => after_planned_rounds(rounds, progress, progress.history.answers.size)
      .after_loop(rounds.condition)
    :leave_if(condition, ending) => if is_met(condition, progress.history) {
      after_actions(ending.actions, progress.after_asking(condition)).leaving_by(ending.exit)
    } else {
      progress.after_asking(condition)
    }
  }
}

// Runs at most `count` rounds.
pub spec fn after_planned_rounds(rounds: Rounds, start: Progress, count: Int) -> Progress {
  if count <= 0 { return start }
  progress = after_planned_rounds(rounds, start, count - 1)
  if progress.exit is not none or not progress.history.next_answer() { return progress }
  asked = Progress { ..progress, history: progress.history.after_asking(rounds.condition) }
  after_actions(rounds.actions, asked).after_round(rounds.index, rounds.own)
}

pub spec fn Progress.after_round(self, index: Index, own: [Cleanup]) -> Progress {
  if @exit is not none { return self }
  cleaned = after_cleanups(own, self)
  Progress { ..cleaned, counts: cleaned.counts.counted_up(index) }
}

pub spec fn Progress.after_loop(self, condition: Text) -> Progress {
  if @exit is none {
    Progress { ..self, history: @history.after_asking(condition) }
  } else {
    self
  }
}

pub spec fn after_ending(ending: Ending, progress: Progress) -> Progress {
  after_actions(ending.actions, progress).leaving_by(ending.exit)
}

// Works out the exit's value, and then runs its cleanup.
pub spec fn Progress.outcome(self, links: [Link]) -> Outcome? {
  exit = @exit else return none
  if not is_within(exit.cleanup, links) { return none }
  leaving = Progress {
    history: @history.after_working_out(exit.value),
    assigned: @assigned,
    counts: @counts,
  }

  history = after_cleanups(chain_cleanups(links, exit.cleanup), leaving).history
  Outcome { history, value: exit.value }
}

pub spec fn planned_outcome(plan: Plan, history: History) -> Outcome? {
  after_ending(plan.body, Progress { history }).outcome(plan.chains.links)
}

pub proof fn actions_in_turn(first: [Action], second: [Action], progress: Progress) {
  claim after_actions(first + second, progress)
    == after_actions(second, after_actions(first, progress))

  if second.size > 0 { actions_in_turn(first, second[..second.size - 1], progress) }
}

pub proof fn one_action(action: Action, progress: Progress) {
  claim after_actions([action], progress) == after_action(action, progress)
}

pub proof fn an_exit_is_final(actions: [Action], progress: Progress) {
  require progress.exit is not none
  claim after_actions(actions, progress) == progress
}
