// Refuses a loop that keeps one variable. Each round would overwrite it, so the last value would be
// released once for each round, and the others never.

import ../holds { Resource }
import ../numbering { Numbering }
import ../refusal { Refusal }
import ../../steps { Acquire, Failure, Repeat, Step }

// `unindexed` has what the innermost loop keeps under names that don't mention its index.
type Scope { numbering: read Numbering, unindexed: Set<Resource> = Set() }

pub fn check(block: [Step], numbering: Numbering) {
  has_loops = not numbering.indexes.spellings.is_empty()
  if has_loops { Scope { numbering }.check(block, "") }
}

fn Scope.check(self, block: [Step], prefix: Str) {
  for at, step in block {
    place = "{prefix}{at + 1}"
    match step.action {
      :acquire(acquire) => {
        @check_acquisition(acquire, place)
        @check_failure(acquire.failure, place)
      }
      :call(call) => @check_failure(call.failure, place)
      :transfer(transfer) => @check_failure(transfer.failure, place)
      :branch(branch) => {
        @check(branch.then, "{place}.then.")
        @check(branch.otherwise, "{place}.otherwise.")
      }
      :repeat(repeat) => @inside(repeat).check(repeat.steps, "{place}.loop.")
      :release(_) | :finish(_) => {}
    }
  }
}

fn Scope.check_failure(self, failure: Failure?, place: Str) {
  if failure is some(found) { @check(found.steps, "{place}.failure.") }
}

fn Scope.inside(self, repeat: Repeat) -> Scope {
  indexes = @numbering.indexes
  index = indexes.find(repeat.index) else panic("every index has been numbered")
  unindexed = repeat.keeps.filter(name => not indexes.mentioned_in(name).has(index))
  Scope { numbering: @numbering, unindexed: Set.of(unindexed.map(name => @resource(name))) }
}

fn Scope.check_acquisition(self, acquire: Acquire, place: Str) {
  names = @numbering.names
  resource = @resource(acquire.resource)
  if not @unindexed.has(resource) or not names.mentioned_in(acquire.release).has(resource) {
    return
  }

  texts = [acquire.code, acquire.failure?.condition else ""]
  if texts.any(text => names.has_assignment(resource, text)) {
    fail Refusal { step: place, reason: :kept_in_one_variable(names.spellings[resource]) }
  }
}

fn Scope.resource(self, name: Str) -> Resource {
  @numbering.names.find(name) else panic("an unknown name has been refused")
}
