// Refuses an early release if any path that holds its resource still holds a newer one.
//
// The plan's list of holds can't tell, since two holds that have flags may never be on one path.

part order_proofs

import bitset { BitSet }
import ./forks { meet }
import ../holds { Index, Resource }
import ../lower { Acquisition, Disposal, Fork, Handover, Loop, Lowered, Op, always_exits }
import ../refusal { Reason, Refusal }
import ../runs {
  Held, History, Run, after_op, after_ops, after_rounds, always_finishes, has_index, indexes_of,
  op_follows_on, ops_follow_on, rounds_follow_on,
}

// `watched` has the resources that some step releases. For each of those that a path to this point
// holds, `newer` has the resource itself, and all that such a path has acquired since and holds.
type State { watched: read Set<Resource>, newer: Map<Resource, BitSet> = Map() }

pub fn check(procedure: Lowered) {
  claim if succeeds {
    every history: History {
      not after_ops(procedure.ops, Run { history }).releases_out_of_order
    }
  }

  var watched = Set<Resource>()
  add_released(procedure.ops, edit watched)
  var state = State { watched }
  state.follow(procedure.ops, procedure.numbering.names.spellings)
}

fn add_released(ops: [Op], edit released: Set<Resource>) {
  for op in ops {
    match op {
      :release(disposal) => released.add(disposal.resource)
      :branch(fork) => {
        add_released(fork.then, edit released)
        add_released(fork.otherwise, edit released)
      }
      :repeat(repeat) => add_released(repeat.body, edit released)
      :run(_)
        | :use(_, _)
        | :read_index(_, _)
        | :assign_kept(_, _)
        | :acquire(_)
        | :overwrite(_)
        | :hand_over(_)
        | :exit(_) => {}
    }
  }
}

fn State.follow(edit self, ops: [Op], names: [Text]) {
  claim if succeeds {
    tracks(ops, old self, self) and identical(@watched, old @watched)
  }

  for at, op in ops {
    // The state allows for every run that gets this far.
    invariant tracks(ops[..at], old self, self) and identical(@watched, old @watched)

    spec before = self
    match op {
      :run(_) | :use(_, _) | :read_index(_, _) | :assign_kept(_, _) | :overwrite(_) | :exit(_) => {}
      :acquire(acquisition) => {
        @acquire([acquisition.release.resource])

        // The new resource is on top of every stack that the state allows for.
        proof track_acquisition(acquisition, before, self)
      }
      :hand_over(handover) => {
        @part_with(handover.resource)
        proof track_handover(handover, before, self)
      }
      :release(disposal) => @release(disposal, names)
      :branch(fork) => {
        var other = copy self
        @follow(fork.then, names)
        other.follow(fork.otherwise, names)
        spec (then, otherwise) = (self, other)
        meet(fork, edit self, other, State.join)
        proof track_fork(fork, before, then, otherwise, self)
      }
      :repeat(repeat) => @repeat(repeat, names)
    }
  }
}

// Each of the resources counts as newer than the others.
fn State.acquire(edit self, resources: [Resource]) {
  claim includes(self, old self) and has_on_top(self, resources)

  for resource in resources {
    if @watched.has(resource) { _ = @newer.get_or_insert(resource, BitSet.new()) }
  }

  for _, edit newer in @newer { add_each(edit newer, resources) }
}

fn add_each(edit set: BitSet, resources: [Resource]) {
  claim every resource in resources { resource >= 0 and set.has(resource) }
  claim set.has_all(old set)

  for resource in resources { set.add(resource) }
}

fn State.part_with(edit self, resource: Resource) {
  claim is_without(self, resource, old self)

  _ = @newer.swap_remove(resource)
  for _, edit newer in @newer { newer.remove(resource) }
}

fn State.release(edit self, disposal: Disposal, names: [Text]) {
  claim if succeeds { tracks_op(:release(disposal), old self, self) }

  resource = disposal.resource
  if not @watched.has(resource) { panic("every released resource is watched") }
  if @newer.get(resource)?.list().first_where(other => other != resource) is some(newer) {
    reason = Reason.released_out_of_order(names[resource], names[newer])
    fail Refusal { step: disposal.place, reason }
  }

  @part_with(resource)
  proof track_disposal(disposal, old self, self)
}

// All that outlasts a round is what the loop keeps, so every round can start from the same state.
fn State.repeat(edit self, repeat: Loop, names: [Text]) {
  claim if succeeds {
    tracks_op(:repeat(repeat), old self, self) and identical(@watched, old @watched)
  }

  if not always_exits(repeat.body) { @acquire(repeat.keeps) }
  var round = copy self
  round.follow(repeat.body, names)
  proof track_loop(repeat, old self, self, round)
}

fn State.join(edit self, other: State) {
  proved require identical(@watched, other.watched)
  claim includes(self, old self) and includes(self, other)

  for resource, theirs in other.newer {
    invariant every older, found in old @newer { has_row(self, older, found) }
    invariant every older, found in other.newer { _rest.has(older) or has_row(self, older, found) }

    @newer.get_or_insert(resource, BitSet.new()).add_all(theirs)
  }
}
