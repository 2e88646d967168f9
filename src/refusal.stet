// Why a procedure can't be built.

// `step` is a path of numbers that count from 1. "3.then.2" is the second step in the first arm of
// step 3. The other arms are "otherwise" and "failure", and a loop's steps are under "loop". The
// end of the procedure is "end".
pub data Refusal { step: Text, reason: Reason }

pub type Reason =
  | unknown_resource(Text)
  | blank_name
  | blank_release
  | blank_condition
  | blank_index
  | missing_value
  | unexpected_value
  | unreachable
  | used_after_handover(Text)
  | used_after_release(Text)
  | not_held(Text)
  | released_not_held(Text)
  | already_held(Text)
  | returns_released(Text)
  | index_in_use(Text)
  // This names the resource that's held, and then the index that its release mentions.
  | release_needs_index(Text, Text)
  | read_after_counting_down(Text)
  | handed_over_each_round(Text)
  | released_each_round(Text)
  | kept_not_acquired(Text)
  | kept_in_inner_loop(Text)
  | kept_handed_over(Text)
  | kept_released(Text)
  | kept_missing(Text)
  | kept_differently(Text)
  | kept_in_one_variable(Text)
  // This names the round's own resource, and then the kept one.
  | older_than_kept(Text, Text)
  // This names the resource that's released, and then the newer one.
  | released_out_of_order(Text, Text)
  // These four name the resource that's released, and then the one that its release uses.
  | release_uses_handed_over(Text, Text)
  | release_uses_released(Text, Text)
  | release_uses_newer(Text, Text)
  | kept_release_uses_own(Text, Text)

Refusal is Shown {
  fn text(self) -> Text {
    place = if @step == "end" { "at the end" } else { "step {@step}" }
    "{place}: {explain(@reason)}"
  }
}

fn explain(reason: Reason) -> Text {
  match reason {
    :unknown_resource(name) => "no step acquires {name}"
    :blank_name => "the resource has no name"
    :blank_release => "the resource has no release"
    :blank_condition => "the condition is blank"
    :blank_index => "the index is blank"
    :missing_value => "the procedure has to return a value"
    :unexpected_value => "the procedure has no result type, so it can't return a value"
    :unreachable => "every path has finished before this step"
    :used_after_handover(name) => "{name} is used after it may have been handed over"
    :used_after_release(name) => "{name} is used after it may have been released"
    :not_held(name) => "{name} is handed over, but may not be held"
    :released_not_held(name) => "{name} is released, but may not be held"
    :already_held(name) => "{name} is acquired while it may still be held"
    :returns_released(name) =>
      "{name} is returned but may be released, so list it in `gives` or `if_held`"
    :index_in_use(index) => "another loop may still need the index {index}"
    :release_needs_index(name, index) =>
      "releasing {name} needs {index}, which this loop would change"
    :read_after_counting_down(index) => "{index} is read after it may have been counted down"
    :handed_over_each_round(name) =>
      "{name} is from before the loop, so a round that hands it over has to finish"
    :released_each_round(name) =>
      "{name} is from before the loop, so a round that releases it has to finish"
    :kept_not_acquired(name) => "{name} is kept, but the loop doesn't acquire it"
    :kept_in_inner_loop(name) => "{name} is kept by an outer loop, so this one can't acquire it"
    :kept_handed_over(name) => "{name} is kept, so it can only be handed over after its loop"
    :kept_released(name) => "{name} is kept, so it can only be released after its loop"
    :kept_missing(name) => "{name} is kept, but a round may end without it"
    :kept_differently(name) => "{name} is kept, but paths disagree about its order or its release"
    :kept_in_one_variable(name) =>
      "{name} is kept, but each round would overwrite it, so its name needs the loop's index"
    :older_than_kept(name, kept) =>
      "{name} may still be held at a round's end, and is older than {kept}, which is kept"
    :released_out_of_order(name, newer) =>
      "{name} is released, but a newer {newer} may still be held"
    :release_uses_handed_over(name, used) =>
      "releasing {name} uses {used}, which may have been handed over"
    :release_uses_released(name, used) =>
      "releasing {name} uses {used}, which may have been released"
    :release_uses_newer(name, used) => "releasing {name} uses {used}, which would be released first"
    :kept_release_uses_own(name, used) =>
      "{name} is kept, but releasing it uses {used}, which only lasts for a round"
  }
}
