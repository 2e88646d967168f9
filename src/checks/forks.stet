// How a check that follows every path at once gets past a branch.

import ../lower { Fork, always_exits }

// Takes a check's states at the ends of the two arms, and leaves the one after the branch in
// `then`. An arm that always exits never meets the other, so only two that carry on are joined.
//
// It's `inline` so that an importer proves what `join` requires where each check calls it.
pub inline fn meet<State>(
  fork: Fork,
  edit then: State,
  take otherwise: State,
  join: fn(edit State, State),
) {
  if always_exits(fork.then) {
    then = otherwise
  } else if not always_exits(fork.otherwise) {
    join(edit then, otherwise)
  }
}
