// Refuses text that mentions an index once an early release or a round's end may have counted it
// down, since it no longer says how many rounds ran.

import ./holds { Index, Resource }
import ./lower { Loop, Lowered, Op, Place, always_exits }
import ./refusal { Refusal }

// Releasing the resource counts the index down. `depth` counts the loops around the one that kept
// it.
data Kept { resource: Resource, index: Index, depth: Size }

// Each set has what's so on some path to this point. `depth` counts the loops around it.
type State { kept: Set<Kept> = Set(), counted_down: Set<Index> = Set(), depth: Size = 0 }

// `found` has what each loop's rounds are known to count down. An outer loop may follow an inner
// one again, and finding those anew would double the time for each level of nesting.
type Walk { indexes: [Text], found: Map<Place, Set<Index>> = Map() }

pub fn check(procedure: Lowered) {
  var state = State {}, walk = Walk { indexes: procedure.numbering.indexes.spellings }
  state.follow(procedure.ops, edit walk)
}

fn State.follow(edit self, ops: [Op], edit walk: Walk) {
  for op in ops {
    match op {
      :run(_) | :use(_, _) | :overwrite(_) | :exit(_) => {}
      :read_index(index, place) => @check_reads([index], place, walk.indexes)
      :acquire(acquisition) =>
        @check_reads(acquisition.release.reads, acquisition.place, walk.indexes)
      :hand_over(handover) => @kept.retain(kept => kept.resource != handover.resource)
      :release(disposal) => @release(kept => kept.resource == disposal.resource)
      :branch(fork) => {
        var other = copy self
        @follow(fork.then, edit walk)
        other.follow(fork.otherwise, edit walk)
        if always_exits(fork.then) {
          self = other
        } else if not always_exits(fork.otherwise) {
          @join(other)
        }
      }
      :repeat(repeat) => @repeat(repeat, edit walk)
    }
  }
}

fn State.check_reads(self, reads: [Index], step: Place, indexes: [Text]) {
  if reads.first_where(index => @counted_down.has(index)) is some(index) {
    fail Refusal { step, reason: :read_after_counting_down(indexes[index]) }
  }
}

fn State.release(edit self, is_released: pure fn(Kept) -> Bool) {
  for kept in @kept {
    if is_released(kept) { @counted_down.add(kept.index) }
  }

  @kept.retain(kept => not is_released(kept))
}

// Follows rounds until the state at the condition allows for any number of them.
fn State.repeat(edit self, repeat: Loop, edit walk: Walk) {
  depth = @depth
  @depth += 1
  @counted_down.retain(index => index != repeat.index)
  if walk.found.get(repeat.place) is some(known) { @counted_down.add_all(known) }
  loop {
    @check_reads(repeat.reads, repeat.place, walk.indexes)
    var round = copy self
    round.follow(repeat.body, edit walk)
    if always_exits(repeat.body) { break }

    round.release(kept => kept.depth > depth)
    if @includes(round) { break }
    @join(round)
    walk.found[repeat.place] = @counted_down
  }

  @depth = depth
  if always_exits(repeat.body) { return }
  for resource in repeat.keeps { @kept.add(Kept { resource, index: repeat.index, depth }) }
}

fn State.includes(self, other: State) -> Bool {
  @kept.has_all(other.kept) and @counted_down.has_all(other.counted_down)
}

fn State.join(edit self, other: State) {
  @kept.add_all(other.kept)
  @counted_down.add_all(other.counted_down)
}
