// What an author describes. All text is code in the target language, and is only indented.

pub data Description {
  // Everything before the body, such as "int probe(struct bus *bus)".
  header: Text,

  // This is none if the procedure returns nothing.
  result_type: Text? = none,

  // Variables are declared here, because a step may be moved to another block or be jumped over.
  locals: List<Text> = [],
  steps: List<Step>,
}

pub type Step {
  internal action: Action,
  internal also_uses: List<Text> = [],
  internal ignores: List<Text> = [],
}

internal type Action =
  | acquire(Acquire)
  | call(Call)
  | transfer(Transfer)
  | release(EarlyRelease)
  | branch(Branch)
  | repeat(Repeat)
  | finish(Finish)

internal data Acquire { resource: Text, code: Text, release: Text, failure: Failure? }
internal data Call { code: Text, failure: Failure? }
internal data Transfer { gives: Gives, code: Text, failure: Failure?, even_on_failure: Bool }
internal data EarlyRelease { resource: Text, if_held: Bool }
internal data Branch { condition: Text, then: List<Step>, otherwise: List<Step> }
internal data Repeat { index: Text, condition: Text, steps: List<Step>, keeps: List<Text> }
internal data Finish { value: Text?, gives: Gives }

// Every path has to hold the resources in `always`. Those in `if_held` are optional.
internal data Gives { always: List<Text>, if_held: List<Text> }

// The condition is tested after a step's code. If it's true, the step failed, and `steps` run.
// Unless they finish the procedure, it then carries on.
pub data Failure { condition: Text, steps: List<Step> }

// Says that the step uses resources that its text doesn't name, as it may through an alias. On
// an acquisition, that covers its release too.
pub fn Step.using(take self, resources: List<Text>) -> Step {
  @also_uses.extend(resources)
  self
}

// Says that where the step's text names these resources, it doesn't use them, as in "buf = NULL;".
pub fn Step.ignoring(take self, resources: List<Text>) -> Step {
  @ignores.extend(resources)
  self
}
