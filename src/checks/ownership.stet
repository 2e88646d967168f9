// Refuses a procedure if any path through it misuses a resource. Conditions are only text, so every
// combination of outcomes counts as a path.

part ownership_proofs

import ./forks { meet }
import ../holds { Need, Resource }
import ../lower {
  Acquisition, Disposal, Fork, Handover, Loop, Lowered, Op, Place, Return, always_exits,
}
import ../paths { has_misuse, misuses, rounds_misuse }
import ../refusal { Reason, Refusal }
import ../rounds { kept_acquisitions, lasting_changes }
import ../runs { History, Run, after_op, after_ops, after_rounds, always_finishes, is_among }

// Each Bool is true if it's so on some path to this point. The depths count the loops that the
// resource was acquired in, on the paths that hold it.
//
// A name `is_gone` once it has been handed over, or released by a step or at a round's end. It
// `has_old_value` if it was gone, and a loop has since kept it. Its rounds are held, but if there
// were none, its variable hasn't been filled again.
//
// `blames_release` only words a refusal, which then says "released" and not "handed over". It's set
// by a `release` step, and not by a round's end.
data Status {
  depths: Depths?,
  is_missing: Bool,
  is_gone: Bool,
  has_old_value: Bool = false,
  blames_release: Bool = false,
}

data Depths { least: Int, most: Int }

const untouched = Status { depths: none, is_missing: true, is_gone: false }
const gone = Status { depths: none, is_missing: true, is_gone: true }

fn held_at(depth: Int) -> Status {
  Status { depths: Depths { least: depth, most: depth }, is_missing: false, is_gone: false }
}

fn Status.is_held(self) -> Bool { @depths is not none }

fn Status.can_be_used(self) -> Bool { not @is_gone and not @has_old_value }

fn Status.joined(self, other: Status) -> Status {
  var depths = @depths else other.depths
  if @depths is some(ours) and other.depths is some(theirs) {
    depths = Depths { least: min(ours.least, theirs.least), most: max(ours.most, theirs.most) }
  }

  Status {
    depths,
    is_missing: @is_missing or other.is_missing,
    is_gone: @is_gone or other.is_gone,
    has_old_value: @has_old_value or other.has_old_value,
    blames_release: @blames_release or other.blames_release,
  }
}

// `needs` has those of each release that's held on some path. `unmet` has the needs whose resource
// has gone while the holder was held. That's only a fault if the holder is then released, since it
// may be handed over. `depth` counts the loops around this point, and `kept` has what they keep.
//
// A need is `loose` if no path that has it holds its resource, as when that acquisition failed. So
// releasing the resource where it's held doesn't make the need unmet.
//
// Inside a loop, a kept name's status is for the current round. What a past round has kept needs
// its own round's resources and not this one's, so those needs are `set_aside` until the loop ends.
type State {
  statuses: List<Status>,
  needs: Set<Need>,
  unmet: Set<Need>,
  loose: Set<Need> = Set(),
  set_aside: Set<Need> = Set(),
  depth: Size = 0,
  kept: List<Resource> = [],
}

pub fn check(procedure: Lowered) {
  claim if succeeds {
    every history: History { not has_misuse(procedure.ops, Run { history }) }
  }

  claim if succeeds {
    every history: History { is_sound(after_ops(procedure.ops, Run { history })) }
  }

  names = procedure.numbering.names.spellings
  var state = State { statuses: List.filled(names.size, untouched), needs: Set(), unmet: Set() }
  state.follow(procedure.ops, names)
}

fn State.follow(edit self, ops: [Op], names: [Text]) {
  claim if succeeds { tracks(ops, old self, self) and is_alike(self, old self) }

  for at, op in ops {
    // The state allows for every run that gets this far.
    invariant tracks(ops[..at], old self, self) and is_alike(self, old self)

    spec before = self
    match op {
      :run(_) | :read_index(_, _) | :assign_kept(_, _) => {}
      :use(resource, place) => @use(resource, place, names)
      :acquire(acquisition) => @acquire(acquisition, names)
      :overwrite(resource) => @overwrite(resource)
      :hand_over(handover) => @hand_over(handover, names)
      :release(disposal) => @release(disposal, names)
      :branch(fork) => {
        var other = copy self
        @follow(fork.then, names)
        other.follow(fork.otherwise, names)
        spec (then, otherwise) = (self, other)
        meet(fork, edit self, other, State.join)
        proof track_fork(fork, before, then, otherwise, self)
      }
      :repeat(repeat) => @repeat(repeat, names)
      :exit(exit) => @exit(exit, names)
    }

    proof track_next(ops, at, old self, before, self)
  }
}

fn State.use(self, resource: Resource, place: Place, names: [Text]) {
  claim if succeeds { is_usable(self, resource) }

  if not @statuses[resource].can_be_used() { fail @late_use(resource, place, names) }
}

fn State.late_use(self, resource: Resource, step: Place, names: [Text]) -> Refusal {
  name = names[resource]
  if @statuses[resource].blames_release {
    return Refusal { step, reason: :used_after_release(name) }
  }

  Refusal { step, reason: :used_after_handover(name) }
}

fn State.acquire(edit self, acquisition: Acquisition, names: [Text]) {
  claim if succeeds { tracks_op(:acquire(acquisition), old self, self) }

  resource = acquisition.release.resource
  name = names[resource]
  step = acquisition.place

  // The variable would be overwritten, and what it held would leak.
  if @statuses[resource].is_held() { fail Refusal { step, reason: :already_held(name) } }

  // The newer resource would be released first, and the older one's release would then use it.
  for need in @needs {
    if need.needed == resource {
      fail Refusal { step, reason: :release_uses_newer(names[need.holder], name) }
    }
  }

  for needed in acquisition.needs {
    need = Need { holder: resource, needed }
    @add_need(need)
    if not @statuses[needed].can_be_used() { @unmet.add(need) }
  }

  @statuses[resource] = held_at(@depth)
  proof track_acquisition(acquisition, old self, self)  // An importer's proof needs this.
}

fn State.add_need(edit self, need: Need) {
  if need.needed == need.holder or @statuses[need.needed].is_held() {
    _ = @loose.swap_remove(need)
  } else if not @needs.has(need) {
    @loose.add(need)
  }

  @needs.add(need)
}

fn State.overwrite(edit self, resource: Resource) {
  claim tracks_op(:overwrite(resource), old self, self)

  @statuses[resource].is_gone = false
  @statuses[resource].has_old_value = false
  @statuses[resource].blames_release = false
}

fn State.hand_over(edit self, handover: Handover, names: [Text]) {
  claim if succeeds { tracks_op(:hand_over(handover), old self, self) }

  resource = handover.resource

  // A transfer's code runs on every path, even for an optional resource. A return has no such code.
  if @statuses[resource].is_gone and not (handover.is_optional and handover.is_to_caller) {
    fail @late_use(resource, handover.place, names)
  }

  if @statuses[resource].is_missing and not handover.is_optional {
    fail Refusal { step: handover.place, reason: :not_held(names[resource]) }
  }

  @statuses[resource] = gone
  @needs.retain(need => need.holder != resource)
  @unmet.retain(need => need.holder != resource)
  if not handover.is_to_caller {
    spec kept = @unmet
    for need in @needs {
      invariant @unmet.has_all(kept)
      invariant every done in @needs {
        if done.needed == resource { _rest.has(done) or @unmet.has(done) }
      }

      if need.needed == resource { @unmet.add(need) }
    }
  }

  proof track_handover(handover, old self, self)
}

fn State.release(edit self, disposal: Disposal, names: [Text]) {
  claim if succeeds { tracks_op(:release(disposal), old self, self) }

  Disposal { resource, is_optional, place } = disposal
  if @statuses[resource].is_gone and not is_optional { fail @late_use(resource, place, names) }

  if @statuses[resource].is_missing and not is_optional {
    fail Refusal { step: place, reason: :released_not_held(names[resource]) }
  }

  if @unmet.keys().first_where(need => need.holder == resource) is some(need) {
    fail @unmet_need(need, place, names)
  }

  if @statuses[resource].is_held() {
    @statuses[resource] = Status { ..gone, blames_release: true }
  }

  @needs.retain(need => need.holder != resource)
  @unmet.add_all(@needs.filter(need => need.needed == resource and not @loose.has(need)))
  proof track_disposal(disposal, old self, self)
}

// All that's still held is released here.
fn State.exit(self, exit: Return, names: [Text]) {
  claim if succeeds { tracks_op(:exit(exit), self, self) }

  if @unmet.keys().first() is some(need) { fail @unmet_need(need, exit.place, names) }
  if exit.returned is some(resource) and @statuses[resource].is_held() {
    fail Refusal { step: exit.place, reason: :returns_released(names[resource]) }
  }
}

fn State.unmet_need(self, need: Need, step: Place, names: [Text]) -> Refusal {
  (holder, needed) = (names[need.holder], names[need.needed])
  if @statuses[need.needed].blames_release {
    return Refusal { step, reason: :release_uses_released(holder, needed) }
  }

  Refusal { step, reason: :release_uses_handed_over(holder, needed) }
}

// Follows rounds until the state at the condition allows for any number of them.
fn State.repeat(edit self, repeat: Loop, names: [Text]) {
  claim if succeeds {
    tracks_op(:repeat(repeat), old self, self) and is_alike(self, old self)
  }

  outer_kept = copy @kept
  @enter_loop(repeat, names)
  spec first = self
  loop {
    // The state only grows, so it still allows for the runs that come to the loop.
    invariant includes(self, first)

    for resource in repeat.uses { @use(resource, repeat.place, names) }
    var round = copy self
    round.follow(repeat.body, names)
    spec (head, body_end) = (self, round)
    if always_exits(repeat.body) { break }

    round.set_kept_aside(repeat.keeps, repeat.place, names)
    spec kept = round
    round.release_own(repeat.place, names)
    if @includes(round) {
      proof track_round(repeat, head, body_end, kept, round)
      break
    }

    @join(round)
  }

  spec steady = self
  @end_loop(repeat.keeps, repeat.indexed, outer_kept)
  proof track_loop(repeat, old self, steady, self)
}

fn State.enter_loop(edit self, repeat: Loop, names: [Text]) {
  claim if succeeds { is_inside(self, repeat.keeps, old self) }

  for change in lasting_changes(repeat.body) {
    if change is :hand_over(handover) and @statuses[handover.resource].is_held() {
      reason = Reason.handed_over_each_round(names[handover.resource])
      fail Refusal { step: handover.place, reason }
    }

    if change is :release(disposal) and @statuses[disposal.resource].is_held() {
      fail Refusal { step: disposal.place, reason: :released_each_round(names[disposal.resource]) }
    }
  }

  // Finding these would cost an extra round, which doubles the time for each level of nesting.
  for kept in kept_acquisitions(repeat) {
    for needed in kept.needs {
      need = Need { holder: kept.release.resource, needed }
      if need.is_among(repeat.keeps) { @set_aside.add(need) } else { @add_need(need) }
    }
  }

  @depth += 1
  @kept.extend(repeat.keeps)
}

fn State.set_kept_aside(edit self, keeps: [Resource], place: Place, names: [Text]) {
  proved require every resource in keeps { @kept.has(resource) }
  claim if succeeds {
    tracks_keeping(keeps, old self, self) and is_alike(self, old self)
  }

  if keeps.first_where(resource => @statuses[resource].is_missing) is some(resource) {
    fail Refusal { step: place, reason: :kept_missing(names[resource]) }
  }

  for resource in keeps {
    @statuses[resource] = Status { ..@statuses[resource], depths: none, is_missing: true }
  }

  @set_aside.add_all(@needs.filter(need => need.is_among(keeps)))
  @needs.retain(need => not need.is_among(keeps))
  proof track_keeping(keeps, old self, self)
}

// From here on, each kept name stands for all of its rounds.
fn State.end_loop(
  edit self,
  keeps: [Resource],
  indexed: [Resource],
  take outer_kept: List<Resource>,
) {
  proved require @depth > 0, @kept == outer_kept + keeps
  claim tracks_end(keeps, indexed, old self, self)
  claim @depth == old @depth - 1 and @kept == outer_kept and @statuses.size == old @statuses.size

  @depth -= 1
  @kept = outer_kept
  for at, resource in keeps {
    // The other names are as they were.
    invariant only_changes(keeps[..at], old self, self)

    // The names so far are held, and are only usable if they were before or are indexed.
    invariant every done in keeps[..at] { is_kept(done, indexed, old self, self) }

    status = @statuses[resource]
    has_old_value = not status.can_be_used() and not indexed.has(resource)
    blames_release = has_old_value and status.blames_release
    @statuses[resource] = Status { ..held_at(@depth), has_old_value, blames_release }
  }

  @needs.add_all(@set_aside.filter(need => need.is_among(keeps)))
  @set_aside.retain(need => not need.is_among(keeps))
  @loose.retain(need => not keeps.has(need.needed))
  proof track_end(keeps, indexed, old self, self)
}

fn State.release_own(edit self, place: Place, names: [Text]) {
  proved require @depth > 0
  claim if succeeds { tracks_release(old self, self) and is_alike(self, old self) }

  own = @own_resources()
  if @unmet.keys().first_where(need => own.has(need.holder)) is some(need) {
    fail @unmet_need(need, place, names)
  }

  @needs.retain(need => @kept.has(need.holder) or not own.has(need.holder))
  @unmet.add_all(@needs.filter(need => own.has(need.needed)))
  for resource in own { @statuses[resource] = gone }
  proof track_release(own, old self, self)
}

fn State.own_resources(self) -> List<Resource> {
  claim are_own(result, self)

  var own = List<Resource>()
  for resource, status in @statuses {
    depths = status.depths else continue
    if depths.most < @depth { continue }
    if depths.least < @depth {
      panic("a round has replaced a resource from before the loop")
    }

    own.push(resource)
  }

  own
}

fn State.includes(self, other: State) -> Bool {
  proved require is_alike(self, other)
  claim if result { includes(self, other) }

  @needs.has_all(other.needs)
    and @unmet.has_all(other.unmet)
    and @loose.all(need => other.can_be_loose(need))
    and @set_aside.has_all(other.set_aside)
    and List.filled_by(@statuses.size, at => @statuses[at].joined(other.statuses[at])) == @statuses
}

fn State.can_be_loose(self, need: Need) -> Bool { @loose.has(need) or not @needs.has(need) }

fn State.join(edit self, other: State) {
  proved require is_alike(self, other)
  claim includes(self, old self) and includes(self, other)

  for resource, theirs in other.statuses {
    @statuses[resource] = @statuses[resource].joined(theirs)
  }

  @loose.retain(need => other.can_be_loose(need))
  @loose.add_all(other.loose.filter(need => not @needs.has(need)))
  @needs.add_all(other.needs)
  @unmet.add_all(other.unmet)
  @set_aside.add_all(other.set_aside)
}
