// Generates procedures for languages with manual resource handling, with the failure paths that
// release exactly what has been acquired so far.
//
// Describe a procedure's steps, `build` it, and `emit` it in a target's syntax.

pub module

import ./src/labeled
import ./src/lines
import ./src/lower
import ./src/nested
import ./src/ownership
import ./src/plan { Plan }
import ./src/refusal
import ./src/render { Frame }
import ./src/syntax
import ./steps { Acquire, Branch, Call, Finish, Gives, Transfer }

pub type Description = steps.Description
pub type Step = steps.Step
pub type Failure = steps.Failure
pub type Refusal = refusal.Refusal
pub type Reason = refusal.Reason
pub type Syntax = syntax.Syntax
pub type Labels = syntax.Labels
pub type SyntaxError = syntax.SyntaxError

// Nested blocks have no jumps. Labeled exits jump to the cleanup, which is at the end.
pub type Style = lines.Style

pub const c: Syntax = syntax.c
pub const rust: Syntax = syntax.rust
pub const python: Syntax = syntax.python

// Runs `code`, and holds the resource unless that fails. `resource` is how the code refers to it.
pub fn acquire(resource: Str, code: Str, release: Str, failure: Failure? = none) -> Step {
  Step { action: :acquire(Acquire { resource, code, release, failure }) }
}

// Runs `code`, which leaves what's held as it was.
pub fn call(code: Str, failure: Failure? = none) -> Step {
  Step { action: :call(Call { code, failure }) }
}

// Runs `code`, which takes over the resources. If it fails, they're still held, unless it takes
// them `even_on_failure`. Every path has to hold them, apart from those in `if_held`.
pub fn transfer(
  resources: List<Text>,
  code: Str,
  failure: Failure? = none,
  even_on_failure: Bool = false,
  if_held: List<Text> = [],
) -> Step {
  gives = Gives { always: resources, if_held }
  Step { action: :transfer(Transfer { gives, code, failure, even_on_failure }) }
}

// Runs one of two lists of steps. What either one acquires is still held afterward.
pub fn branch(condition: Str, take then: List<Step>, take otherwise: List<Step> = []) -> Step {
  Step { action: :branch(Branch { condition, then, otherwise }) }
}

// Works out the value, releases what's held, and returns. The caller takes over the resources in
// `gives`, which every path has to hold, and any in `if_held` that are held.
pub fn finish(value: Text? = none, gives: List<Text> = [], if_held: List<Text> = []) -> Step {
  Step { action: :finish(Finish { value, gives: Gives { always: gives, if_held } }) }
}

// The usual failure, which finishes the procedure with `value`.
pub fn fails_if(condition: Str, value: Text? = none) -> Failure {
  Failure { condition, steps: [finish(value)] }
}

// A procedure that has passed every check, and whose cleanup is planned.
pub type Procedure { frame: Frame, plan: Plan }

pub fn build(description: Description) -> Procedure fails Refusal {
  lowered = lower.lower(description)
  ownership.check(lowered)
  frame = Frame {
    header: description.header,
    result_type: description.result_type,
    locals: description.locals,
    names: lowered.names,
    release_codes: lowered.numbering.release_codes(),
  }

  Procedure { frame, plan: plan.plan(lowered) }
}

// Returns the procedure's source code, which ends with a newline.
pub fn Procedure.emit(self, target: Syntax, style: Style) -> Text fails SyntaxError {
  syntax.check(target)
  if style == :labeled and target.labels is none { fail :no_labels }

  body = match style {
    :nested => nested.lay_out(@plan)
    :labeled => labeled.lay_out(@plan)
  }

  render.render(@frame, @plan, lines.tidied(body, @frame.result_type is none), target)
}
