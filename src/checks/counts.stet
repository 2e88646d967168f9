// Refuses text that mentions an index once an early release or a round's end may have counted it
// down, since it no longer says how many rounds ran.

part counts_proofs

import ./forks { meet }
import ../holds { Index, Resource }
import ../lower { Disposal, Fork, Handover, Loop, Lowered, Op, Place, always_exits }
import ../paths { has_misreading, misreads, rounds_misread }
import ../refusal { Refusal }
import ../runs {
  Counter, History, Run, after_op, after_ops, after_rounds, always_finishes, rounds_follow_on,
}

// Releasing the resource counts the index down. `depth` counts the loops around the one that kept
// it.
data Kept { resource: Resource, index: Index, depth: Size }

// Each set has what's so on some path to this point. `depth` counts the loops around it.
type State { kept: Set<Kept> = Set(), counted_down: Set<Index> = Set(), depth: Size = 0 }

// `found` has what each loop's rounds are known to count down. An outer loop may follow an inner
// one again, and finding those anew would double the time for each level of nesting.
type Walk { indexes: [Text], found: Map<Place, Set<Index>> = Map() }

pub fn check(procedure: Lowered) {
  claim if succeeds {
    every history: History { not has_misreading(procedure.ops, Run { history }) }
  }

  var state = State {}, walk = Walk { indexes: procedure.numbering.indexes.spellings }
  state.follow(procedure.ops, edit walk)
}

fn State.follow(edit self, ops: [Op], edit walk: Walk) {
  claim if succeeds { tracks(ops, old self, self) and @depth == old @depth }

  for at, op in ops {
    // The state allows for every run that gets this far.
    invariant tracks(ops[..at], old self, self) and @depth == old @depth

    spec before = self
    match op {
      :run(_) | :use(_, _) | :assign_kept(_, _) | :overwrite(_) | :exit(_) => {}
      :read_index(index, place) => @check_reads([index], place, walk.indexes)
      :acquire(acquisition) =>
        @check_reads(acquisition.release.reads, acquisition.place, walk.indexes)
      :hand_over(handover) => {
        @kept.retain(kept => kept.resource != handover.resource)
        proof track_handover(handover, before, self)
      }
      :release(disposal) => {
        @release(kept => kept.resource == disposal.resource)
        proof track_disposal(disposal, before, self)
      }
      :branch(fork) => {
        var other = copy self
        @follow(fork.then, edit walk)
        other.follow(fork.otherwise, edit walk)
        spec (then, otherwise) = (self, other)
        meet(fork, edit self, other, State.join)
        proof track_fork(fork, before, then, otherwise, self)
      }
      :repeat(repeat) => @repeat(repeat, edit walk)
    }

    proof track_next(ops, at, old self, before, self)
  }
}

fn State.check_reads(self, reads: [Index], step: Place, indexes: [Text]) {
  if reads.first_where(index => @counted_down.has(index)) is some(index) {
    fail Refusal { step, reason: :read_after_counting_down(indexes[index]) }
  }
}

fn State.release(edit self, is_released: pure fn(Kept) -> Bool) {
  claim @depth == old @depth and @counted_down.has_all(old @counted_down)
  claim every kept in old @kept {
    if is_released(kept) { @counted_down.has(kept.index) } else { @kept.has(kept) }
  }

  for kept in @kept {
    if is_released(kept) { @counted_down.add(kept.index) }
  }

  @kept.retain(kept => not is_released(kept))
}

// Follows rounds until the state at the condition allows for any number of them.
fn State.repeat(edit self, repeat: Loop, edit walk: Walk) {
  claim if succeeds {
    tracks_op(:repeat(repeat), old self, self) and @depth == old @depth
  }

  depth = @depth
  @depth += 1
  @counted_down.retain(index => index != repeat.index)
  if walk.found.get(repeat.place) is some(known) { @counted_down.add_all(known) }
  spec first = self
  spec var end = self
  loop {
    // The state only grows, so it still allows for the runs that come to the loop.
    invariant includes(self, first)

    @check_reads(repeat.reads, repeat.place, walk.indexes)
    var round = copy self
    round.follow(repeat.body, edit walk)
    spec end = round
    if always_exits(repeat.body) { break }

    round.release(kept => kept.depth > depth)
    if @includes(round) { break }
    @join(round)
    walk.found[repeat.place] = @counted_down
  }

  spec head = self
  @depth = depth
  if not always_exits(repeat.body) {
    for resource in repeat.keeps { @kept.add(Kept { resource, index: repeat.index, depth }) }
  }

  proof track_loop(repeat, old self, head, end, self)
}

fn State.includes(self, other: State) -> Bool {
  @kept.has_all(other.kept) and @counted_down.has_all(other.counted_down)
}

fn State.join(edit self, other: State) {
  @kept.add_all(other.kept)
  @counted_down.add_all(other.counted_down)
}
