// Generates procedures for languages with manual resource handling, with the failure paths that
// release exactly what has been acquired so far.
//
// Describe a procedure's steps, `build` it, and `emit` it in a target's syntax.

pub module

import ./src/checks/counts
import ./src/checks/order
import ./src/checks/ownership
import ./src/checks/variables
import ./src/labeled
import ./src/line_runs { body_outcome }
import ./src/lines
import ./src/lower
import ./src/nested
import ./src/numbering { Numbering }
import ./src/paths { has_misreading, has_misuse }
import ./src/plan { Plan }
import ./src/plan_runs { planned_outcome }
import ./src/refusal
import ./src/render { Frame }
import ./src/runs { Held, History, Run, ops_keep_accounts }
import ./src/step_runs { described_run }
import ./src/syntax
import ./steps { Acquire, Branch, Call, EarlyRelease, Finish, Gives, Repeat, Transfer }

pub type Description = steps.Description
pub type Step = steps.Step
pub type Failure = steps.Failure
pub type Refusal = refusal.Refusal
pub type Reason = refusal.Reason
pub type Syntax = syntax.Syntax
pub type Labels = syntax.Labels
pub type Loops = syntax.Loops
pub type SyntaxError = syntax.SyntaxError

// Nested blocks have no jumps. Labeled exits jump to the cleanup, which is at the end.
pub type Style = lines.Style

pub const c: Syntax = syntax.c
pub const rust: Syntax = syntax.rust
pub const python: Syntax = syntax.python

// Runs `code`, and holds the resource unless that fails. `resource` is how the code refers to it.
pub fn acquire(resource: Str, code: Str, release: Str, failure: Failure? = none) -> Step {
  Step { action: :acquire(Acquire { resource, code, release, failure }) }
}

// Runs `code`, which leaves what's held as it was.
pub fn call(code: Str, failure: Failure? = none) -> Step {
  Step { action: :call(Call { code, failure }) }
}

// Runs `code`, which takes over the resources. If it fails, they're still held, unless it takes
// them `even_on_failure`. Every path has to hold them, apart from those in `if_held`.
pub fn transfer(
  resources: List<Text>,
  code: Str,
  failure: Failure? = none,
  even_on_failure: Bool = false,
  if_held: List<Text> = [],
) -> Step {
  gives = Gives { always: resources, if_held }
  Step { action: :transfer(Transfer { gives, code, failure, even_on_failure }) }
}

// Releases the resource here, by the release that its acquisition gave on this path. Every path has
// to hold it, unless it's only released `if_held`, which does nothing on a path that doesn't. No
// path that holds it may still hold a newer resource.
pub fn release(resource: Str, if_held: Bool = false) -> Step {
  Step { action: :release(EarlyRelease { resource, if_held }) }
}

// Runs one of two lists of steps. What either one acquires is still held afterward.
pub fn branch(condition: Str, take then: List<Step>, take otherwise: List<Step> = []) -> Step {
  Step { action: :branch(Branch { condition, then, otherwise }) }
}

// Runs rounds of `steps` while the condition is true. `index` is an integer variable, which starts
// at 0 and goes up by one after each round. What a round still holds is released at its end, apart
// from the resources in `keeps`. After the loop, each of those names stands for all of its rounds.
pub fn repeat(index: Str, condition: Str, take steps: List<Step>, keeps: List<Text> = []) -> Step {
  Step { action: :repeat(Repeat { index, condition, steps, keeps }) }
}

// Works out the value, releases what's held, and returns. The caller takes over the resources in
// `gives`, which every path has to hold, and any in `if_held` that are held. A value that's just
// the name of a resource that would be released is refused, unless the step is `.ignoring` it.
pub fn finish(value: Text? = none, gives: List<Text> = [], if_held: List<Text> = []) -> Step {
  Step { action: :finish(Finish { value, gives: Gives { always: gives, if_held } }) }
}

// The usual failure, which finishes the procedure with `value`.
pub fn fails_if(condition: Str, value: Text? = none) -> Failure {
  Failure { condition, steps: [finish(value)] }
}

// A procedure that has passed every check, and whose cleanup is planned.
pub type Procedure {
  frame: Frame,
  plan: Plan,
  description: ProofOnly<Description>,
  numbering: ProofOnly<Numbering>,
}
  // The plan and the frame are those of the description.
  claim every answers: List<Bool> {
    run = described_run(@description, @numbering, answers)
    run.has_finished
      and (run.value is none) == (@frame.result_type is none)
      and planned_outcome(@plan, History { answers }) == run.outcome()
  }

  claim every release: Text {
    if @numbering.code_of(release) is some(code) { @frame.release_codes.get(code) == release }
  }

// The path on which the conditions have these outcomes, as it goes with a real stack.
spec fn Procedure.path(self, answers: [Bool]) -> Run {
  described_run(@description, @numbering, answers)
}

pub fn build(description: Description) -> Procedure fails Refusal {
  claim if succeeds { result.description == description }

  // Nothing leaks, and nothing is freed twice or without having been acquired. On every path, a
  // resource is released or handed over once for each time that its acquisition succeeded, and
  // it's released with the indexes of the rounds that it was acquired in.
  claim if succeeds {
    every answers: List<Bool> {
      run = result.path(answers)
      not run.is_faulty and every held: Held {
        run.acquired.count_of(held) == run.history.release_count(held) + run.given.count_of(held)
      }
    }
  }

  // Releases run in reverse order of acquisition. An exit releases all that's held, newest first,
  // and neither a step nor a round's end releases anything from under a newer resource.
  claim if succeeds {
    every answers: List<Bool> {
      run = result.path(answers)
      not run.releases_out_of_order and not run.ends_round_out_of_order
    }
  }

  // No path uses a resource once it has been handed over or released, or parts with it again.
  claim if succeeds {
    last lower.lower returned found
      and every history: History { not has_misuse(found.ops, Run { history }) }
  }

  // No caller gets a resource that has been released, unless the author said `.ignoring`.
  claim if succeeds {
    every answers: List<Bool> { not result.path(answers).returns_released }
  }

  // No release uses what a transfer, an early release or a round's end has taken, whether it names
  // it, its step is `.using` it, or it's kept by a loop whose index names it.
  claim if succeeds {
    every answers: List<Bool> { not result.path(answers).release_uses_taken }
  }

  // No loop starts on an index that an enclosing loop has, that a held resource was acquired
  // under, or that a held resource's release mentions.
  claim if succeeds {
    every answers: List<Bool> { not result.path(answers).reuses_index }
  }

  // No text mentions an index that an early release or a round's end has counted down.
  claim if succeeds {
    last lower.lower returned found
      and every history: History { not has_misreading(found.ops, Run { history }) }
  }

  // The order of these six calls decides which refusal an author gets. The first to find a fault
  // wins, even if a later one would name an earlier step, so a cause has to come before its
  // effects. Releasing dev from under a map that uses it is blamed on that step, and not on a later
  // exit. A loop that reuses an index is refused for that, and not for reading it once it's counted
  // down.
  lowered = lower.lower(description)  // A malformed step, or a name that its loop can't keep.
  order.check(lowered)  // An early release from under a newer resource.
  ownership.check(lowered)  // A fault in what's held or used.
  planned = plan.plan(lowered)  // An index that's still needed, or a round that ends out of order.
  counts.check(lowered)  // Text that reads an index that has been counted down.
  variables.check(lowered)  // A loop that keeps one variable.

  prove every answers: List<Bool> {
    every held: Held {
      described_run(description, lowered.numbering, answers).accounts_for(held)
    }
  } by {
    ops_keep_accounts(lowered.ops, Run { history: History { answers } }, held)
  }

  spec numbered = lowered.numbering
  frame = Frame {
    header: description.header,
    result_type: description.result_type,
    locals: description.locals,
    names: lowered.numbering.names.spellings,
    indexes: lowered.numbering.indexes.spellings,
    release_codes: lowered.numbering.release_codes(),
  }

  Procedure {
    frame,
    plan: planned,
    description: proof_only(description),
    numbering: proof_only(numbered),
  }
}

// Returns the procedure's source code, which ends with a newline.
pub fn Procedure.emit(self, target: Syntax, style: Style) -> Text fails SyntaxError {
  // On every path, the lines that are written run the author's text and early releases in order,
  // then release what's held, newest first and each with its own round's index, and return the
  // author's value. Writing them as text is only tested.
  claim before render.render(frame, _, body, _) {
    frame == @frame and every answers: List<Bool> {
      body_outcome(body, frame.result_type is none, History { answers }) == @path(answers).outcome()
    }
  }

  claim if succeeds { last render.render returned code and result == code }

  returns_nothing = @frame.result_type is none
  syntax.check(target, returns_nothing)
  if style == :labeled and target.labels is none { fail :no_labels }

  body = match style {
    :nested => nested.lay_out(@plan, target.max_depth)
    :labeled => labeled.lay_out(@plan)
  }

  if target.loops is none and body.any(line => line is :start(_)) { fail :no_loops }
  render.render(@frame, @plan, lines.tidied(body, returns_nothing), target)
}
