// Refuses an early release if any path that holds its resource still holds a newer one.
//
// The plan's list of holds can't tell, since two holds that have flags may never be on one path.

import bitset { BitSet }
import ./holds { Resource }
import ./lower { Disposal, Loop, Lowered, Op, always_exits }
import ./refusal { Reason, Refusal }

// `watched` has the resources that some step releases. For each of those that a path to this point
// holds, `newer` has the resource itself, and all that such a path has acquired since and holds.
type State { watched: read Set<Resource>, newer: Map<Resource, BitSet> = Map() }

pub fn check(procedure: Lowered) {
  var watched = Set<Resource>()
  add_released(procedure.ops, edit watched)
  var state = State { watched }
  state.follow(procedure.ops, procedure.names)
}

fn add_released(ops: [Op], edit released: Set<Resource>) {
  for op in ops {
    match op {
      :release(disposal) => released.add(disposal.resource)
      :branch(fork) => {
        add_released(fork.then, edit released)
        add_released(fork.otherwise, edit released)
      }
      :repeat(repeat) => add_released(repeat.body, edit released)
      :run(_)
        | :use(_, _)
        | :read_index(_, _)
        | :acquire(_)
        | :overwrite(_)
        | :hand_over(_)
        | :exit(_) => {}
    }
  }
}

fn State.follow(edit self, ops: [Op], names: [Text]) {
  for op in ops {
    match op {
      :run(_) | :use(_, _) | :read_index(_, _) | :overwrite(_) | :exit(_) => {}
      :acquire(acquisition) => @acquire([acquisition.release.resource])
      :hand_over(handover) => @part_with(handover.resource)
      :release(disposal) => @release(disposal, names)
      :branch(fork) => {
        var other = copy self
        other.follow(fork.then, names)
        @follow(fork.otherwise, names)
        if always_exits(fork.otherwise) {
          self = other
        } else if not always_exits(fork.then) {
          @join(other)
        }
      }
      :repeat(repeat) => @repeat(repeat, names)
    }
  }
}

// Each of the resources counts as newer than the others.
fn State.acquire(edit self, resources: [Resource]) {
  for resource in resources {
    if @watched.has(resource) { _ = @newer.get_or_insert(resource, BitSet.new()) }
  }

  for _, edit newer in @newer {
    for resource in resources { newer.add(resource) }
  }
}

fn State.part_with(edit self, resource: Resource) {
  _ = @newer.swap_remove(resource)
  for _, edit newer in @newer { newer.remove(resource) }
}

fn State.release(edit self, disposal: Disposal, names: [Text]) {
  resource = disposal.resource
  if not @watched.has(resource) { panic("every released resource is watched") }
  if @newer.get(resource)?.list().first_where(other => other != resource) is some(newer) {
    reason = Reason.released_out_of_order(names[resource], names[newer])
    fail Refusal { step: disposal.place, reason }
  }

  @part_with(resource)
}

// All that outlasts a round is what the loop keeps, so every round can start from the same state.
fn State.repeat(edit self, repeat: Loop, names: [Text]) {
  if not always_exits(repeat.body) { @acquire(repeat.keeps) }
  var round = copy self
  round.follow(repeat.body, names)
}

fn State.join(edit self, other: State) {
  for resource, theirs in other.newer {
    @newer.get_or_insert(resource, BitSet.new()).add_all(theirs)
  }
}
