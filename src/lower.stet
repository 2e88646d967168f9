// Turns a description into a few simple operations, and refuses one that's malformed.
//
// A step that can fail becomes its code and then a branch. It's only in the branch's arms that
// ownership changes, which is why a failed acquisition is never released.

part lower_proofs

import ./checks/loops
import ./holds { Index, Release, Resource }
import ./numbering { Numbering }
import ./refusal { Refusal }
import ./runs {
  History, Run, after_op, after_ops, after_rounds, always_finishes, finished_runs_stay, ops_in_turn,
}
import ./step_runs {
  Marks, after_check, after_gives, after_names, after_repeats, after_step, after_steps, after_text,
  described_run, keeping_of, marks_of, resource_named, resources_named,
}
import ../steps {
  Acquire, Action, Branch, Call, Description, EarlyRelease, Failure, Finish, Gives, Repeat, Step,
  Transfer,
}

// A step's path, for a refusal.
pub type Place = Text

pub type Op =
  | run(Text)
  | use(Resource, Place)
  | read_index(Index, Place)
  // The step assigns to a name that its loop keeps with no index, and that its release mentions.
  | assign_kept(Resource, Place)
  | acquire(Acquisition)
  // An acquisition failed, but the name no longer has the value that was handed over.
  | overwrite(Resource)
  | hand_over(Handover)
  | release(Disposal)
  | branch(Fork)
  | repeat(Loop)
  | exit(Return)

// `needs` has the other resources that the release names, and all that the step is `.using`. If
// its loop keeps it, that includes those that the loop's index names.
pub data Acquisition { release: Release, needs: List<Resource>, place: Place }

// The caller only gets a resource after the cleanup, so the releases can still use it.
pub data Handover { resource: Resource, is_optional: Bool, is_to_caller: Bool, place: Place }
pub data Disposal { resource: Resource, is_optional: Bool, place: Place }
pub data Fork { condition: Text, then: List<Op>, otherwise: List<Op> }

// `uses` and `reads` have the resources and the indexes that are needed each time that the
// condition is asked. `indexed` has the kept resources whose names mention the index.
pub data Loop {
  index: Index,
  condition: Text,
  uses: List<Resource>,
  reads: List<Index>,
  body: List<Op>,
  keeps: List<Resource>,
  indexed: List<Resource>,
  place: Place,
}

// `returned` is the resource that the value stands for, which mustn't be released on the way out.
pub data Return { value: Text?, returned: Resource?, place: Place }

// Every path through `ops` ends at an exit, and every operation is on some path.
pub data Lowered { ops: List<Op>, numbering: Numbering }

// What the innermost loop keeps. Releasing those counts the loop's index down, so it `uses` the
// resources that the index mentions, and `reads` the indexes.
pub data Keeping {
  resources: List<Resource> = [],
  uses: List<Resource> = [],
  reads: List<Index> = [],
}

// `unindexed` has what the innermost loop keeps under names that don't mention its index.
type Lowerer {
  numbering: read Numbering,
  returns_value: Bool,
  keeping: Keeping = Keeping {},
  unindexed: Set<Resource> = Set(),
}

// The step that's being lowered.
data Site { place: Place, ignored: List<Resource>, used: List<Resource> }

pub fn lower(description: Description) -> Lowered {
  // On every path, the operations do what the steps do, and return a value just if they have to.
  claim if succeeds {
    every answers: List<Bool> {
      run = after_ops(result.ops, Run { history: History { answers } })
      run == described_run(description, result.numbering, answers)
        and run.has_finished
        and (run.value is none) == (description.result_type is none)
    }
  }

  numbering = Numbering.of(description.steps)
  returns_value = description.result_type is not none
  lowerer = Lowerer { numbering, returns_value }
  var ops = lowerer.block(description.steps, "")
  if not always_exits(ops) {
    if returns_value { fail Refusal { step: "end", reason: :missing_value } }
    ops.push(:exit(Return { value: none, returned: none, place: "end" }))
  }

  Lowered { ops, numbering }
}

pub fn always_exits(ops: [Op]) -> Bool {
  claim if result { always_finishes(ops) }

  last = ops.last() else return false
  if last is :branch(fork) {
    return always_exits(fork.then) and always_exits(fork.otherwise)
  }

  last is :exit(_)
}

fn Lowerer.block(self, block: [Step], prefix: Str) -> List<Op> {
  claim if succeeds { @means(result, block) }

  var ops = List<Op>()
  for index, step in block {
    // The operations so far do what the steps so far do.
    invariant @means(ops, block[..index])

    place = "{prefix}{index + 1}"
    if always_exits(ops) { fail Refusal { step: place, reason: :unreachable } }

    site = Site {
      place,
      ignored: step.ignores.map(name => @resource(name, place)),
      used: step.also_uses.map(name => @resource(name, place)),
    }

    uses = site.used.map(resource => Op.use(resource, place))
    more = match step.action {
      :acquire(acquire) => @acquire(acquire, site)
      :call(call) => @call(call, site)
      :transfer(transfer) => @transfer(transfer, site)
      :release(early) => @release(early, site)
      :branch(branch) => @branch(branch, site)
      :repeat(repeat) => @repeat(repeat, site)
      :finish(finish) => @finish(finish, site)
    }

    proof lower_next(self, ops, uses, more, block, index, site)
    ops.append(uses)
    ops.append(more)
  }

  ops
}

fn Lowerer.acquire(self, acquire: Acquire, step_site: Site) -> List<Op> {
  claim if succeeds { @means_step(result, :acquire(acquire), step_site) }

  place = step_site.place
  if acquire.resource.is_blank() { fail Refusal { step: place, reason: :blank_name } }
  if acquire.release.is_blank() { fail Refusal { step: place, reason: :blank_release } }

  resource = @resource(acquire.resource, place)
  filling = @numbering.names.filling(resource, acquire.code, acquire.failure?.condition else "")

  // The step may fill a variable that was handed over earlier, but may not read its old value. No
  // other mention of its own name is a use.
  site = Site { ..step_site, ignored: step_site.ignored + [resource] }
  reads_old_value = filling == :reads and not step_site.ignored.has(resource)
  var notes: List<Op> = if reads_old_value { [:use(resource, place)] } else { [] }
  if @assigns_kept(acquire, resource) { notes.push(:assign_kept(resource, place)) }

  // An assignment replaces the old value even if the step fails, or is `.ignoring` the name.
  on_failure: List<Op> = if filling == :assigned { [:overwrite(resource)] } else { [] }
  success = Op.acquire(@acquisition(resource, acquire.release, site))
  ops = @attempt(acquire.code, acquire.failure, on_failure, [success], site)
  proof {
    stays_idle(notes)
    in_turn(notes, ops)
  }

  notes + ops
}

// Unlike `filling`, this counts an assignment in either text, whatever else the step does with the
// name, since the last round's value is lost all the same.
fn Lowerer.assigns_kept(self, acquire: Acquire, resource: Resource) -> Bool {
  if not @unindexed.has(resource) { return false }

  names = @numbering.names
  texts = [acquire.code, acquire.failure?.condition else ""]
  names.mentioned_in(acquire.release).has(resource)
    and texts.any(text => names.has_assignment(resource, text))
}

// Works out the resources and the indexes that the release needs.
fn Lowerer.acquisition(self, resource: Resource, release: Str, site: Site) -> Acquisition {
  code = @numbering.code_of(release) else panic("every release has been numbered")
  unwinding = if @keeping.resources.has(resource) { @keeping } else { Keeping {} }
  reads = @numbering.indexes.mentioned_in(release) + unwinding.reads
  needs = @used_by(release, site) + site.used + unwinding.uses.filter(other => other != resource)
  Acquisition { release: Release { resource, code, reads }, needs, place: site.place }
}

fn Lowerer.call(self, call: Call, site: Site) -> List<Op> {
  claim if succeeds { @means_step(result, :call(call), site) }

  @attempt(call.code, call.failure, [], [], site)
}

fn Lowerer.transfer(self, transfer: Transfer, site: Site) -> List<Op> {
  claim if succeeds { @means_step(result, :transfer(transfer), site) }

  handovers = @handovers(transfer.gives, false, site.place)
  var on_success = copy handovers
  on_failure = if transfer.even_on_failure { handovers } else { [] }

  // If the code has handed the resources over, it's too late for the condition to use them. With no
  // code, it's the condition that hands them over.
  if transfer.failure is some(failure) and not transfer.code.is_blank() {
    uses = @uses(failure.condition, site)
    proof {
      stays_idle(uses)
      in_turn(on_success, uses)
    }

    on_success.append(uses)
  }

  @attempt(transfer.code, transfer.failure, on_failure, on_success, site)
}

fn Lowerer.release(self, early: EarlyRelease, site: Site) -> List<Op> {
  claim if succeeds { @means_step(result, :release(early), site) }

  resource = @resource(early.resource, site.place)
  [:release(Disposal { resource, is_optional: early.if_held, place: site.place })]
}

fn Lowerer.branch(self, branch: Branch, site: Site) -> List<Op> {
  claim if succeeds { @means_step(result, :branch(branch), site) }

  uses = @condition(branch.condition, site)
  fork = Op.branch(Fork {
    condition: branch.condition,
    then: @block(branch.then, "{site.place}.then."),
    otherwise: @block(branch.otherwise, "{site.place}.otherwise."),
  })

  proof stays_idle(uses)

  uses + [fork]
}

fn Lowerer.repeat(self, repeat: Repeat, site: Site) -> List<Op> {
  claim if succeeds { @means_step(result, :repeat(repeat), site) }

  place = site.place
  if repeat.index.is_blank() { fail Refusal { step: place, reason: :blank_index } }
  if repeat.condition.is_blank() { fail Refusal { step: place, reason: :blank_condition } }

  index = @numbering.indexes.find(repeat.index) else panic("every index has been numbered")
  index_uses = @used_by(repeat.index, site)
  uses = site.used + index_uses + @used_by(repeat.condition, site)
  keeps = repeat.keeps.map(name => @resource(name, place))
  prove keeps == resources_named(repeat.keeps, @numbering)  // An importer's proof needs this.
  index_reads = @numbering.indexes.mentioned_in(repeat.index)
  reads = index_reads + @numbering.indexes.mentioned_in(repeat.condition)
  keeping = Keeping { resources: keeps, uses: index_uses, reads: index_reads }
  inner = Lowerer { ..self, keeping, unindexed: @unindexed_of(repeat.keeps, index) }
  body = inner.block(repeat.steps, "{place}.loop.")
  indexed = keeps.filter(resource => @numbering.is_indexed(resource, index))
  lowered = Loop { index, condition: repeat.condition, uses, reads, body, keeps, indexed, place }
  loops.check_keeps(lowered, @numbering.names.spellings)
  proof lower_loop(self, inner, lowered, repeat, site)
  [:repeat(lowered)]
}

// This goes by the names as the loop lists them, and `Loop.indexed` by how they were first
// acquired. Those can differ, since `s. i` is the same name as `s.i`, but only the first mentions
// `i`.
fn Lowerer.unindexed_of(self, keeps: [Text], index: Index) -> Set<Resource> {
  listed = keeps.filter(name => not @numbering.indexes.mentioned_in(name).has(index))
  Set.of(
    listed.map(name => @numbering.names.find(name) else panic("an unknown name has been refused"))
  )
}

fn Lowerer.finish(self, finish: Finish, site: Site) -> List<Op> {
  claim if succeeds { @means_step(result, :finish(finish), site) }

  place = site.place
  value = finish.value else ""
  if @returns_value and value.is_blank() { fail Refusal { step: place, reason: :missing_value } }
  if not @returns_value and finish.value is not none {
    fail Refusal { step: place, reason: :unexpected_value }
  }

  uses = @uses(value, site)
  handovers = @handovers(finish.gives, true, place)
  exit = Op.exit(Return { value: finish.value, returned: @returned_by(finish, site), place })
  proof {
    stays_idle(uses)
    in_turn(uses, handovers)
  }

  uses + handovers + [exit]
}

// Only a value that's just a name is known to be the resource. Any other may be worked out from it.
fn Lowerer.returned_by(self, finish: Finish, site: Site) -> Resource? {
  resource = try @numbering.names.find(try finish.value)
  if site.ignored.has(resource) { none } else { resource }
}

// Returns a step's code, and what follows it.
fn Lowerer.attempt(
  self,
  code: Str,
  failure: Failure?,
  on_failure: List<Op>,
  on_success: List<Op>,
  site: Site,
) -> List<Op> {
  claim if succeeds {
    every run: Run {
      tried = after_text(code, run)
      asked = after_check(failure, tried)
      if not run.has_finished {
        if failure is some(check) and tried.history.next_answer() {
          failed = after_ops(on_failure, asked)
          failed.has_finished
            or (after_ops(result, run) == after_steps(check.steps, @keeping, @numbering, failed)
              and @fits(after_ops(result, run)))
        } else {
          after_ops(result, run) == after_ops(on_success, asked)
        }
      }
    }
  }

  tried = @code(code, site)
  proof in_turn(tried, on_success)
  check = failure else return tried + on_success
  uses = @condition(check.condition, site)
  recovery = @block(check.steps, "{site.place}.failure.")
  proof in_turn(on_failure, recovery)
  fork = Op.branch(Fork {
    condition: check.condition,
    then: on_failure + recovery,
    otherwise: on_success,
  })

  proof {
    stays_idle(uses)
    in_turn(tried, uses)
  }

  tried + uses + [fork]
}

fn Lowerer.handovers(self, gives: Gives, is_to_caller: Bool, place: Place) -> List<Op> {
  spec count = gives.always.size

  claim if succeeds {
    every run: Run {
      if not run.has_finished {
        after_ops(result, run) == after_gives(gives, is_to_caller, @numbering, run)
      }
    }
  }

  var ops = List<Op>()
  for index, name in gives.always + gives.if_held {
    invariant ops.size == index and every at, op in ops {
      op is :hand_over(handover)
        and handover.is_optional == (at >= count)
        and handover.is_to_caller == is_to_caller
        and @numbering.names.find((gives.always + gives.if_held)[at]) == handover.resource
    }

    is_optional = index >= gives.always.size
    resource = @resource(name, place)
    ops.push(:hand_over(Handover { resource, is_optional, is_to_caller, place }))
  }

  prove every run: Run {
    if not run.has_finished {
      after_ops(ops, run) == after_gives(gives, is_to_caller, @numbering, run)
    }
  } by {
    ops_in_turn(ops[..count], ops[count..], run)
    each_is_given(self, ops[..count], gives.always, false, is_to_caller, run)
    each_is_given(
      self,
      ops[count..],
      gives.if_held,
      true,
      is_to_caller,
      after_ops(ops[..count], run),
    )
  }

  ops
}

fn Lowerer.code(self, code: Str, site: Site) -> List<Op> {
  claim every run: Run {
    if not run.has_finished { after_ops(result, run) == after_text(code, run) }
  }

  if code.is_blank() { return [] }
  uses = @uses(code, site)
  proof stays_idle(uses)

  uses + [:run(code)]
}

fn Lowerer.condition(self, condition: Str, site: Site) -> List<Op> {
  claim if succeeds { is_idle(result) }

  if condition.is_blank() { fail Refusal { step: site.place, reason: :blank_condition } }
  @uses(condition, site)
}

fn Lowerer.uses(self, code: Str, site: Site) -> List<Op> {
  claim is_idle(result)

  @used_by(code, site).map(resource => Op.use(resource, site.place))
    + @numbering.indexes.mentioned_in(code).map(index => Op.read_index(index, site.place))
}

fn Lowerer.used_by(self, code: Str, site: Site) -> List<Resource> {
  @numbering.names.mentioned_in(code).filter(resource => not site.ignored.has(resource))
}

fn Lowerer.resource(self, name: Str, place: Place) -> Resource {
  @numbering.names.find(name) else fail Refusal { step: place, reason: :unknown_resource(name) }
}
