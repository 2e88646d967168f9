// What a description means, for claims. This is what the emitted body is proved to do.
//
// The numbering only says which names are the same resource or index, and which release text is
// which.

import ./holds { Need, Resource }
import ./lower { Keeping }
import ./numbering { Numbering }
import ./runs { History, Run }
import ../steps { Acquire, Action, Description, Failure, Finish, Gives, Repeat, Step }

// The run in which the conditions have these outcomes, in the order that they're asked.
pub spec fn described_run(description: Description, numbering: Numbering, answers: [Bool]) -> Run {
  run = after_steps(description.steps, Keeping {}, numbering, Run { history: History { answers } })
  if run.has_finished { run } else { run.after_finishing(none, none) }
}

pub spec fn after_steps(block: [Step], keeping: Keeping, numbering: Numbering, run: Run) -> Run {
  last = block.last() else return run
  so_far = after_steps(block[..block.size - 1], keeping, numbering, run)
  after_step(last.action, marks_of(last, numbering), keeping, numbering, so_far)
}

// What a step is `.using` and `.ignoring`.
pub data Marks { used: List<Resource>, ignored: List<Resource> }

pub spec fn marks_of(step: Step, numbering: Numbering) -> Marks {
  Marks {
    used: resources_named(step.also_uses, numbering),
    ignored: resources_named(step.ignores, numbering),
  }
}

pub spec fn keeping_of(repeat: Repeat, marks: Marks, numbering: Numbering) -> Keeping {
  Keeping {
    resources: resources_named(repeat.keeps, numbering),
    uses: numbering.names.mentioned_in(repeat.index).filter(used => not marks.ignored.has(used)),
    reads: numbering.indexes.mentioned_in(repeat.index),
  }
}

pub spec fn after_step(
  action: Action,
  marks: Marks,
  keeping: Keeping,
  numbering: Numbering,
  run: Run,
) -> Run {
  if run.has_finished { return run }
  match action {
    :acquire(acquire) => {
      tried = after_text(acquire.code, run)
      asked = after_check(acquire.failure, tried)
      if acquire.failure is some(failure) and tried.history.next_answer() {
        failed = after_failing(acquire, failure, numbering, asked)
        return after_steps(failure.steps, keeping, numbering, failed)
      }

      after_acquire(acquire, marks, keeping, numbering, asked)
    }
    :call(call) => {
      tried = after_text(call.code, run)
      asked = after_check(call.failure, tried)
      if call.failure is some(failure) and tried.history.next_answer() {
        return after_steps(failure.steps, keeping, numbering, asked)
      }

      asked
    }
    :transfer(transfer) => {
      tried = after_text(transfer.code, run)
      asked = after_check(transfer.failure, tried)
      given = after_gives(transfer.gives, false, numbering, asked)
      if transfer.failure is some(failure) and tried.history.next_answer() {
        return after_steps(
          failure.steps,
          keeping,
          numbering,
          if transfer.even_on_failure { given } else { asked },
        )
      }

      given
    }
    :release(early) => {
      resource = resource_named(early.resource, numbering)
        else return Run { ..run, is_faulty: true }
      run.after_releasing_early(resource, early.if_held)
    }
    :branch(branch) => if run.history.next_answer() {
      after_steps(branch.then, keeping, numbering, run.after_asking(branch.condition))
    } else {
      after_steps(branch.otherwise, keeping, numbering, run.after_asking(branch.condition))
    }
    :repeat(repeat) => {
      index = numbering.indexes.find(repeat.index) else return Run { ..run, is_faulty: true }
      inner = keeping_of(repeat, marks, numbering)
      indexed = inner.resources.filter(resource => numbering.is_indexed(resource, index))
      after_repeats(repeat, inner, numbering, run.after_starting(index), run.history.answers.size)
        .after_loop(repeat.condition, inner.resources, indexed)
    }
    :finish(finish) => after_gives(finish.gives, true, numbering, run)
      .after_finishing(finish.value, returned_by(finish, marks, numbering))
  }
}

// Runs at most `count` rounds. Each takes an answer, so there are no more rounds than answers.
pub spec fn after_repeats(
  repeat: Repeat,
  keeping: Keeping,
  numbering: Numbering,
  start: Run,
  count: Int,
) -> Run {
  if count <= 0 { return start }
  run = after_repeats(repeat, keeping, numbering, start, count - 1)
  if not run.has_another_round() { return run }
  after_steps(repeat.steps, keeping, numbering, run.after_asking(repeat.condition))
    .after_round(keeping.resources)
}

// A value stands for a resource if it's just that name, unless the step is ignoring it.
pub spec fn returned_by(finish: Finish, marks: Marks, numbering: Numbering) -> Resource? {
  resource = try resource_named(try finish.value, numbering)
  if marks.ignored.has(resource) { none } else { resource }
}

pub spec fn after_text(code: Text, run: Run) -> Run {
  if code.is_blank() { run } else { run.after_code(code) }
}

pub spec fn after_check(failure: Failure?, run: Run) -> Run {
  if failure is some(found) { run.after_asking(found.condition) } else { run }
}

pub spec fn after_acquire(
  acquire: Acquire,
  marks: Marks,
  keeping: Keeping,
  numbering: Numbering,
  run: Run,
) -> Run {
  resource = numbering.names.find(acquire.resource) else return Run { ..run, is_faulty: true }
  code = numbering.code_of(acquire.release) else return Run { ..run, is_faulty: true }

  // The release uses the other resources that it names, and all that the step is `.using`.
  named = numbering.names.mentioned_in(acquire.release)
  used = named.filter(other => not (marks.ignored + [resource]).has(other)) + marks.used
  unwinding = if keeping.resources.has(resource) { keeping } else { Keeping {} }
  needs = (used + unwinding.uses.filter(other => other != resource)).map(needed => Need {
    holder: resource,
    needed,
  })

  reads = numbering.indexes.mentioned_in(acquire.release) + unwinding.reads
  run.after_acquiring(resource, code, reads, needs)
}

// A name that the step fills by assignment is new, even though the step failed.
pub spec fn after_failing(
  acquire: Acquire,
  failure: Failure,
  numbering: Numbering,
  run: Run,
) -> Run {
  resource = numbering.names.find(acquire.resource) else return Run { ..run, is_faulty: true }
  filling = numbering.names.filling(resource, acquire.code, failure.condition)
  if filling == :assigned { run.after_overwriting(resource) } else { run }
}

pub spec fn after_gives(gives: Gives, is_to_caller: Bool, numbering: Numbering, run: Run) -> Run {
  so_far = after_names(gives.always, false, is_to_caller, numbering, run)
  after_names(gives.if_held, true, is_to_caller, numbering, so_far)
}

// A proof's texts can be longer than any that code could look up.
pub spec fn resource_named(name: Text, numbering: Numbering) -> Resource? {
  if name.size > Size.max_items() { none } else { numbering.names.find(name) }
}

pub spec fn resources_named(names: [Text], numbering: Numbering) -> [Resource] {
  names.filter_map(name => resource_named(name, numbering))
}

pub spec fn after_names(
  names: [Text],
  is_optional: Bool,
  is_to_caller: Bool,
  numbering: Numbering,
  run: Run,
) -> Run {
  claim result.has_finished == run.has_finished

  last = names.last() else return run
  so_far = after_names(names[..names.size - 1], is_optional, is_to_caller, numbering, run)
  resource = resource_named(last, numbering) else return Run { ..so_far, is_faulty: true }
  so_far.after_giving(resource, is_optional, is_to_caller)
}
