// What it means to run a plan, for claims. Where a run has its stack, a plan only has its flags.

import ./chains { Link, chain_cleanups, is_within }
import ./cleanups { Cleanup }
import ./holds { Assignment, Hold, Release, Truth, traced_back }
import ./plan { Action, Condition, Ending, Exit, Plan }
import ./runs { History, Outcome }

// `assigned` has the flag assignments that have run. `exit` is the one that was taken, if any.
pub spec data Progress { history: History, assigned: List<Assignment> = [], exit: Exit? = none }

// A flag is false until it's assigned.
pub spec fn is_true(truth: Truth, assigned: [Assignment]) -> Bool {
  traced_back(truth, assigned) == :yes
}

// The releases that these holds run, as the flags stand.
pub spec fn live(holds: [Hold], assigned: [Assignment]) -> [Release] {
  newest = holds.last() else return []
  older = live(holds[..holds.size - 1], assigned)
  if is_true(newest.is_held, assigned) { older + [newest.release] } else { older }
}

pub spec fn released_by(cleanups: [Cleanup], assigned: [Assignment]) -> [Release] {
  live(cleanups.flat_map(cleanup => cleanup.holds()), assigned)
}

pub spec fn is_met(condition: Condition, history: History) -> Bool {
  history.next_answer() != condition.is_negated
}

pub spec fn Progress.after_asking(self, condition: Condition) -> Progress {
  Progress { ..self, history: @history.after_asking(condition.text) }
}

pub spec fn Progress.leaving_by(self, exit: Exit?) -> Progress {
  if @exit is none { Progress { ..self, exit } } else { self }
}

pub spec fn after_actions(actions: [Action], progress: Progress) -> Progress {
  last = actions.last() else return progress
  after_action(last, after_actions(actions[..actions.size - 1], progress))
}

pub spec fn after_action(action: Action, progress: Progress) -> Progress {
  if progress.exit is not none { return progress }
  match action {
    :run(code) => Progress { ..progress, history: progress.history.after(:ran(code)) }
    :assign(change) => Progress { ..progress, assigned: progress.assigned + [change] }
    :branch(condition, then, otherwise) => if is_met(condition, progress.history) {
      after_actions(then, progress.after_asking(condition))
    } else {
      after_actions(otherwise, progress.after_asking(condition))
    }
    :start(_) | :repeat(_) => progress
    :leave_if(condition, ending) => if is_met(condition, progress.history) {
      after_actions(ending.actions, progress.after_asking(condition)).leaving_by(ending.exit)
    } else {
      progress.after_asking(condition)
    }
  }
}

pub spec fn after_ending(ending: Ending, progress: Progress) -> Progress {
  after_actions(ending.actions, progress).leaving_by(ending.exit)
}

// Works out the exit's value, and then runs its cleanup.
pub spec fn Progress.outcome(self, links: [Link]) -> Outcome? {
  exit = @exit else return none
  if not is_within(exit.cleanup, links) { return none }
  releases = released_by(chain_cleanups(links, exit.cleanup), @assigned)
  history = @history.after_working_out(exit.value).after_releasing(releases)
  Outcome { history, value: exit.value }
}

pub spec fn planned_outcome(plan: Plan, history: History) -> Outcome? {
  after_ending(plan.body, Progress { history }).outcome(plan.chains.links)
}

pub proof fn actions_in_turn(first: [Action], second: [Action], progress: Progress) {
  claim after_actions(first + second, progress)
    == after_actions(second, after_actions(first, progress))

  if second.size > 0 { actions_in_turn(first, second[..second.size - 1], progress) }
}

pub proof fn one_action(action: Action, progress: Progress) {
  claim after_actions([action], progress) == after_action(action, progress)
}

pub proof fn an_exit_is_final(actions: [Action], progress: Progress) {
  require progress.exit is not none
  claim after_actions(actions, progress) == progress
}
