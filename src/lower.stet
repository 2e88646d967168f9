// Turns a description into a few simple operations, and refuses one that's malformed.
//
// A step that can fail becomes its code and then a branch. It's only in the branch's arms that
// ownership changes, which is why a failed acquisition is never released.

import ./holds { Release, Resource }
import ./numbering { Numbering }
import ./paths { can_end }
import ./refusal { Refusal }
import ./runs { always_finishes }
import ../steps { Acquire, Description, Failure, Finish, Gives, Step, Transfer }

// A step's path, for a refusal.
pub type Place = Text

pub type Op =
  | run(Text)
  | use(Resource, Place)
  | acquire(Acquisition)
  | hand_over(Handover)
  | branch(Fork)
  | exit(Text?, Place)

// `needs` has the other resources that the release uses.
pub data Acquisition { release: Release, needs: List<Resource>, place: Place }

// The caller only gets a resource after the cleanup, so the releases can still use it.
pub data Handover { resource: Resource, is_optional: Bool, is_to_caller: Bool, place: Place }
pub data Fork { condition: Text, then: List<Op>, otherwise: List<Op> }

// Every path through `ops` ends at an exit, and every operation is on some path.
pub data Lowered { ops: List<Op>, names: List<Text>, release_codes: List<Text> }

type Lowerer { numbering: read Numbering, returns_value: Bool }

// The step that's being lowered.
data Site { place: Place, ignored: List<Resource> }

pub fn lower(description: Description) -> Lowered {
  numbering = Numbering.of(description.steps)
  returns_value = description.result_type is not none
  lowerer = Lowerer { numbering, returns_value }
  var ops = lowerer.block(description.steps, "")
  if not always_exits(ops) {
    if returns_value { fail Refusal { step: "end", reason: :missing_value } }
    ops.push(:exit(none, "end"))
  }

  Lowered { ops, names: numbering.names.spellings, release_codes: numbering.release_codes() }
}

pub fn always_exits(ops: [Op]) -> Bool {
  claim if result {
    every resource: Resource {
      every from: Bool {
        every to: Bool { not can_end(ops, resource, from, to) }
      }
    }
  }

  claim if result { always_finishes(ops) }

  last = ops.last() else return false
  if last is :branch(fork) {
    return always_exits(fork.then) and always_exits(fork.otherwise)
  }

  last is :exit(_, _)
}

fn Lowerer.block(self, block: [Step], prefix: Str) -> List<Op> {
  var ops = List<Op>()
  for index, step in block {
    place = "{prefix}{index + 1}"
    if always_exits(ops) { fail Refusal { step: place, reason: :unreachable } }

    site = Site { place, ignored: step.ignores.map(name => @resource(name, place)) }
    for name in step.also_uses { ops.push(:use(@resource(name, place), place)) }
    ops.append(match step.action {
      :acquire(acquire) => @acquire(acquire, site)
      :call(call) => @code(call.code, site) + @outcomes(call.failure, [], [], site)
      :transfer(transfer) => @transfer(transfer, site)
      :branch(branch) => @condition(branch.condition, site) + [
        :branch(Fork {
          condition: branch.condition,
          then: @block(branch.then, "{place}.then."),
          otherwise: @block(branch.otherwise, "{place}.otherwise."),
        }),
      ]
      :finish(finish) => @finish(finish, site)
    })
  }

  ops
}

fn Lowerer.acquire(self, acquire: Acquire, step_site: Site) -> List<Op> {
  place = step_site.place
  if acquire.resource.is_blank() { fail Refusal { step: place, reason: :blank_name } }
  if acquire.release.is_blank() { fail Refusal { step: place, reason: :blank_release } }

  // The step may name the variable that it fills, even if that was handed over earlier. A second
  // mention, as in "buf = dup(buf);", may read the old value.
  resource = @resource(acquire.resource, place)
  site = Site { place, ignored: step_site.ignored + [resource] }
  attempt = if acquire.code.is_blank() { acquire.failure?.condition else "" } else { acquire.code }
  reads_itself = @used_by(attempt, step_site).count(used => used == resource) > 1
  own_use: List<Op> = if reads_itself { [:use(resource, place)] } else { [] }

  code = @numbering.code_of(acquire.release) else panic("every release has been numbered")
  release = Release { resource, code }
  success = Op.acquire(Acquisition { release, needs: @used_by(acquire.release, site), place })
  own_use + @code(acquire.code, site) + @outcomes(acquire.failure, [], [success], site)
}

fn Lowerer.transfer(self, transfer: Transfer, site: Site) -> List<Op> {
  handovers = @handovers(transfer.gives, false, site.place)
  var on_success = copy handovers
  on_failure = if transfer.even_on_failure { handovers } else { [] }

  // If the code has handed the resources over, it's too late for the condition to use them. With no
  // code, it's the condition that hands them over.
  if transfer.failure is some(failure) and not transfer.code.is_blank() {
    on_success.append(@uses(failure.condition, site))
  }

  @code(transfer.code, site) + @outcomes(transfer.failure, on_failure, on_success, site)
}

fn Lowerer.finish(self, finish: Finish, site: Site) -> List<Op> {
  place = site.place
  value = finish.value else ""
  if @returns_value and value.is_blank() { fail Refusal { step: place, reason: :missing_value } }
  if not @returns_value and finish.value is not none {
    fail Refusal { step: place, reason: :unexpected_value }
  }

  @uses(value, site) + @handovers(finish.gives, true, place) + [:exit(finish.value, place)]
}

// Returns what follows a step's code.
fn Lowerer.outcomes(
  self,
  failure: Failure?,
  on_failure: List<Op>,
  on_success: List<Op>,
  site: Site,
) -> List<Op> {
  check = failure else return on_success
  uses = @condition(check.condition, site)
  then = on_failure + @block(check.steps, "{site.place}.failure.")
  uses + [:branch(Fork { condition: check.condition, then, otherwise: on_success })]
}

fn Lowerer.handovers(self, gives: Gives, is_to_caller: Bool, place: Place) -> List<Op> {
  var ops = List<Op>()
  for index, name in gives.always + gives.if_held {
    is_optional = index >= gives.always.size
    resource = @resource(name, place)
    ops.push(:hand_over(Handover { resource, is_optional, is_to_caller, place }))
  }

  ops
}

fn Lowerer.code(self, code: Str, site: Site) -> List<Op> {
  if code.is_blank() { [] } else { @uses(code, site) + [:run(code)] }
}

fn Lowerer.condition(self, condition: Str, site: Site) -> List<Op> {
  if condition.is_blank() { fail Refusal { step: site.place, reason: :blank_condition } }
  @uses(condition, site)
}

fn Lowerer.uses(self, code: Str, site: Site) -> List<Op> {
  @used_by(code, site).map(resource => Op.use(resource, site.place))
}

fn Lowerer.used_by(self, code: Str, site: Site) -> List<Resource> {
  @numbering.names.mentioned_in(code).filter(resource => not site.ignored.has(resource))
}

fn Lowerer.resource(self, name: Str, place: Place) -> Resource {
  @numbering.names.find(name) else fail Refusal { step: place, reason: :unknown_resource(name) }
}
