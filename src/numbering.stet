// Numbers a description's resources, indexes and release texts. That's done before it's lowered,
// since a release can mention a resource that's acquired later.

import ./holds { Index, Resource }
import ./mentions { Names }
import ../steps { Step }

pub type Numbering { pub readonly names: Names, pub readonly indexes: Names, codes: Map<Text, Int> }
  claim every code, entry in @codes.entry_list() { entry.value == code }

pub fn Numbering.of(block: [Step]) -> Numbering {
  var numbering = Numbering { names: Names.new(), indexes: Names.new(), codes: Map() }
  numbering.declare(block)
  numbering
}

pub fn Numbering.code_of(self, release: Str) -> Int? { @codes.get(release) }

// Whether the resource's name mentions the index, as `q[i]` does.
pub fn Numbering.is_indexed(self, resource: Resource, index: Index) -> Bool {
  @names.spellings.get(resource) is some(name) and @indexes.mentioned_in(name).has(index)
}

// Lists the release texts by their numbers.
pub fn Numbering.release_codes(self) -> List<Text> {
  claim every release: Text {
    if @code_of(release) is some(code) { result.get(code) == release }
  }

  @codes.keys()
}

fn Numbering.declare(edit self, block: [Step]) {
  for step in block {
    match step.action {
      :acquire(acquire) => {
        _ = @names.add(acquire.resource)
        _ = @codes.get_or_insert(acquire.release, @codes.size)
        if acquire.failure is some(failure) { @declare(failure.steps) }
      }
      :call(call) => if call.failure is some(failure) { @declare(failure.steps) }
      :transfer(transfer) => if transfer.failure is some(failure) { @declare(failure.steps) }
      :branch(branch) => {
        @declare(branch.then)
        @declare(branch.otherwise)
      }
      :repeat(repeat) => {
        _ = @indexes.add(repeat.index)
        @declare(repeat.steps)
      }
      :release(_) | :finish(_) => {}
    }
  }
}
