// A slow, plain account of what a procedure should do. It walks every path with a real stack, and
// knows nothing of flags or shared cleanup.

// A piece of code, which records its number when it runs, and may use a resource. A value may
// instead be just the name of the resource with that number, which records nothing. Code
// that `reads` an index records that index's value too.
pub data Code { number: Int, used: Int?, is_name: Bool = false, reads: Int? = none }
pub data Check { condition: Code, moves: List<Move> }
pub data Gifts { always: List<Int> = [], if_held: List<Int> = [] }

pub fn Gifts.all(self) -> List<Int> { @always + @if_held }

// The release also uses what's in `using`, which the walk fills in from the move.
pub data Held { resource: Int, release: Code, using: List<Int> = [], origin: Origin = Origin {} }

// The rounds that it was acquired in. If it `is_past`, its round has ended and kept it. One that
// `is_name_only` is never released, and just holds a kept name for all of that name's rounds.
// `number` is what its release has to record, going by the indexes as they were then.
pub data Origin {
  rounds: List<Round> = [],
  number: Int = 0,
  is_past: Bool = false,
  is_name_only: Bool = false,
}

pub data Round { index: Int, number: Int }

// `owner` is the resource that the index is inside.
pub data Loop { index: Int, owner: Int?, condition: Code, moves: List<Move>, keeps: List<Int> }

// Every fault shows by the end of the second round.
pub const max_rounds = 2

// Code in a loop adds each index to its number, in a decimal place of its own.
pub fn weight(index: Int) -> Int { 100_000 * 10.pow(index) }

// This index is inside a resource. No code mentions it, since that would be a use by itself.
pub const embedded_index = 3

// An index that the code `reads` has a place above those.
pub const reading_weight = 100_000_000

// Each index starts out as it might be left by other code, which no cleanup should take for rounds.
pub const leftover = 7

fn Held.is_named(self, resource: Int) -> Bool { @resource == resource and not @origin.is_past }

fn real(stack: [Held]) -> List<Held> { stack.filter(held => not held.origin.is_name_only) }

fn Held.uses(self, resource: Int) -> Bool { @release.used == resource or @using.has(resource) }

// The author says that the move also uses what's in `using`, and that its own pieces of code don't
// use what's in `ignoring`, though they may name it.
pub data Move { action: Action, using: List<Int> = [], ignoring: List<Int> = [] }

// A `Code?` that's none is blank.
pub type Action =
  | get(Code?, Held, Check?)
  | work(Code?, Check?)
  // The Bool says that the gifts are taken even if the check fails.
  | give(Code?, Gifts, Check?, Bool)
  // The Bool says that it's only released if it's held.
  | release(Int, Bool)
  | choose(Code, List<Move>, List<Move>)
  | repeat(Loop)
  | leave(Code?, Gifts)

// One path so far. `answers` has the outcome of each condition, and `trace` the code that ran.
pub data Run {
  answers: List<Bool> = [],
  trace: List<Int> = [],
  value: Int? = none,
  stack: List<Held> = [],
  gone: List<Int> = [],  // These have been handed over or released.

  // Each index has the number of rounds that its last loop has run. Releasing what that loop kept
  // spoils it.
  counts: List<Int> = [leftover, leftover, leftover, leftover],
  spoiled: List<Int> = [],

  // For each loop that it's in, this has the round, and the stack at that round's start.
  rounds: List<Round> = [],
  bases: List<List<Held>> = [],
}

pub data Verdict {
  runs: List<Run> = [],
  is_faulty: Bool = false,

  // The resources that two paths have disagreed about where they met.
  disputed: Set<Int> = Set(),
  acquired: Set<Int> = Set(),
  listed: Set<Int> = Set(),

  // What the innermost loop keeps, and the resource that its index is inside.
  keeps: List<Int> = [],
  owner: Int? = none,
}

pub fn judge(moves: [Move]) -> Verdict {
  var verdict = Verdict {}
  for run in verdict.walk(moves, [Run {}]) { verdict.leave(run, none, Gifts {}) }
  if not verdict.acquired.has_all(verdict.listed) { verdict.is_faulty = true }
  verdict
}

// Returns the runs that carry on after these moves.
// allow(may-not-terminate): each call is for the moves inside a move, which `as_marked` keeps.
fn Verdict.walk(edit self, moves: [Move], start: List<Run>) -> List<Run> {
  var runs = copy start
  for move in moves {
    if runs.is_empty() { @is_faulty = true }
    if runs.any(run => move.using.any(used => run.gone.has(used))) { @is_faulty = true }
    @listed.extend(move.using + move.ignoring)
    runs = @step(as_marked(move), move.using, runs)
    @note_disputes(runs)
  }

  runs
}

// Paths agree about a resource if they all hold it with the same release, and in the same order.
fn Verdict.note_disputes(edit self, runs: [Run]) {
  var holders = Map<(Int, Int), Int>(), orders = Set<(Int, Int)>()
  for run in runs {
    stack = run.stack.filter(held => not held.origin.is_past)
    for at, held in stack {
      holders.increment((held.resource, held.number(held.origin.rounds.map(it => it.index))))
      for older in stack[..at] { orders.add((older.resource, held.resource)) }
    }
  }

  for (resource, _), count in holders {
    if count < runs.size { @disputed.add(resource) }
  }

  for (older, newer) in orders {
    if orders.has((newer, older)) { @disputed.add(older) }
  }
}

// This differs just if the release's text does.
fn Held.number(self, indexes: [Int]) -> Int {
  @release.number + indexes.sum(index => weight(index))
}

// Leaves the moves inside the action as they are.
fn as_marked(move: Move) -> Action {
  ignored = move.ignoring
  match move.action {
    :get(code, held, check) => {
      // A release may name its own resource. No code here assigns to one, so it's read elsewhere.
      release = held.release.without(ignored + [held.resource])
      kept = Held { ..held, release, using: move.using }
      :get(code?.without(ignored), kept, check?.without(ignored))
    }
    :work(code, check) => :work(code?.without(ignored), check?.without(ignored))
    :give(code, gifts, check, even_on_failure) =>
      :give(code?.without(ignored), gifts, check?.without(ignored), even_on_failure)
    :release(_, _) => move.action
    :choose(condition, then, otherwise) => :choose(condition.without(ignored), then, otherwise)
    :repeat(it) => {
      owner = if ignored.any(resource => it.owner == resource) { none } else { it.owner }
      :repeat(Loop { ..it, owner, condition: it.condition.without(ignored) })
    }
    :leave(value, gifts) => :leave(value?.without(ignored), gifts)
  }
}

fn Code.without(self, ignored: [Int]) -> Code {
  if ignored.any(resource => @used == resource) { Code { ..self, used: none } } else { self }
}

fn Check.without(self, ignored: [Int]) -> Check {
  Check { ..self, condition: @condition.without(ignored) }
}

fn Verdict.step(edit self, action: Action, using: [Int], take runs: List<Run>) -> List<Run> {
  match action {
    :get(code, held, check) => {
      (failed, passed) = @split(@run_all(runs, code), check?.condition)
      @recover(check, failed) + passed.map(run => @get(run, held))
    }
    :work(code, check) => {
      (failed, passed) = @split(@run_all(runs, code), check?.condition)
      @recover(check, failed) + passed
    }
    :give(code, gifts, check, even_on_failure) => {
      (failed, passed) = @split(@run_all(runs, code), check?.condition)

      // With blank code, it's the condition that takes the gifts.
      if code is not none and gifts.all().any(gift => check?.condition.used == gift) {
        @is_faulty = true
      }

      @recover(check, failed.map(run => if even_on_failure { @give(run, gifts) } else { run }))
        + passed.map(run => @give(run, gifts))
    }
    :release(resource, if_held) => runs.map(run => @release(run, resource, if_held))
    :choose(condition, then, otherwise) => {
      (yes, no) = @split(runs, condition)
      @walk(then, yes) + @walk(otherwise, no)
    }
    :repeat(repeat) => @repeat(repeat, using, runs)
    :leave(value, gifts) => {
      for run in runs { @leave(run, value, gifts) }
      []
    }
  }
}

fn Verdict.run(edit self, take run: Run, code: Code) -> Run {
  if code.used is some(resource) and run.gone.has(resource) { @is_faulty = true }
  if run.spoiled.any(index => code.reads == index) { @is_faulty = true }
  if not code.is_name { run.trace.push(run.number_of(code)) }
  run
}

fn Run.number_of(self, code: Code) -> Int {
  if code.is_name { return code.number }
  read_value = if code.reads is some(index) { @counts[index] } else { 0 }
  mentioned = @rounds.filter(it => it.index != embedded_index)
  code.number + mentioned.sum(it => it.number * weight(it.index)) + read_value * reading_weight
}

fn Verdict.run_all(edit self, runs: [Run], code: Code?) -> List<Run> {
  runs.map(run => if code is some(found) { @run(run, found) } else { run })
}

// Returns the runs in which the condition is true, and those in which it's false or is missing.
fn Verdict.split(edit self, take runs: List<Run>, condition: Code?) -> (List<Run>, List<Run>) {
  asked = @run_all(runs, condition else return ([], runs))
  (asked.map(run => answered(run, true)), asked.map(run => answered(run, false)))
}

fn answered(run: Run, answer: Bool) -> Run { Run { ..run, answers: run.answers + [answer] } }

fn Verdict.recover(edit self, check: Check?, failed: List<Run>) -> List<Run> {
  if check is some(found) { @walk(found.moves, failed) } else { [] }
}

fn Verdict.get(edit self, take run: Run, held: Held) -> Run {
  for older in run.stack {
    // What an earlier round has kept uses that round's resource, and not this one.
    has_its_own = older.origin.is_past and @keeps.has(older.resource) and @keeps.has(held.resource)
    if older.is_named(held.resource) or (older.uses(held.resource) and not has_its_own) {
      @is_faulty = true
    }
  }

  if run.spoiled.any(index => held.release.reads == index) { @is_faulty = true }
  @acquired.add(held.resource)
  origin = Origin { rounds: run.rounds, number: run.number_of(held.release) }
  var using = copy held.using
  if @owner is some(owner) and owner != held.resource and @keeps.has(held.resource) {
    using.push(owner)
  }

  run.stack.push(Held { ..held, using, origin })
  run.gone.retain(resource => resource != held.resource)
  run
}

fn Verdict.give(edit self, take run: Run, gifts: Gifts) -> Run {
  for at, gift in gifts.all() {
    // A kept name's rounds can be handed over, even if there were none and it can't be used.
    is_held = run.stack.any(held => held.is_named(gift)) and not gifts.all()[..at].has(gift)
    if run.gone.has(gift) and not is_held { @is_faulty = true }
    run.gone.push(gift)
  }

  @part_with(run, gifts)
}

fn Verdict.release(edit self, take run: Run, resource: Int, if_held: Bool) -> Run {
  @listed.add(resource)
  if not run.stack.any(held => held.is_named(resource)) {
    if not if_held { @is_faulty = true }
    return run
  }

  others = run.stack.filter(held => held.resource != resource)
  reordered = others + run.stack.filter(held => held.resource == resource)
  if real(reordered) != real(run.stack) { @is_faulty = true }
  run.stack = reordered
  run = @release_above(run, others.size)
  run.gone.push(resource)
  run
}

fn Verdict.part_with(edit self, take run: Run, gifts: Gifts) -> Run {
  @listed.extend(gifts.all())
  for gift in gifts.always {
    if not run.stack.any(held => held.is_named(gift)) { @is_faulty = true }
    run.stack.retain(held => held.resource != gift)
  }

  run.stack.retain(held => not gifts.if_held.has(held.resource))
  run
}

fn Verdict.leave(edit self, take run: Run, value: Code?, gifts: Gifts) {
  if value is some(code) {
    run = @run(run, code)
    run.value = run.number_of(code)
  }

  run = @part_with(run, gifts)
  if value is some(code) and code.is_name and code.used is some(returned) {
    if run.stack.any(held => held.is_named(returned)) { @is_faulty = true }
  }

  @runs.push(@release_above(run, 0))
}

fn Verdict.release_above(edit self, take run: Run, size: Int) -> Run {
  while run.stack.size > size and run.stack.pop() is some(held) {
    if held.origin.is_name_only { continue }
    if run.gone.any(taken => held.uses(taken)) { @is_faulty = true }
    run.trace.push(held.origin.number)
    if held.origin.is_past and held.origin.rounds.last() is some(round) {
      run.spoiled.push(round.index)
    }
  }

  run
}

fn Verdict.repeat(edit self, repeat: Loop, using: [Int], start: [Run]) -> List<Run> {
  if not can_keep(repeat) or start.any(run => run.needs_index(repeat.index)) { @is_faulty = true }

  outer_keeps = replace(edit @keeps, repeat.keeps)
  outer_owner = replace(edit @owner, repeat.owner)
  var runs = copy start, ended = List<Run>(), kept_lists = Set<List<(Int, Int)>>()
  for number in 0..=max_rounds {
    if runs.any(run => run.gone.any(it => using.has(it) or repeat.owner == it)) {
      @is_faulty = true
    }

    for edit run in runs {
      run.counts[repeat.index] = number
      run.spoiled.retain(index => index != repeat.index)
    }

    (going_on, done) = @split(runs, repeat.condition)
    ended.append(done)
    if number == max_rounds or going_on.is_empty() { break }

    round = Round { index: repeat.index, number }
    started = going_on.map(run => Run {
      ..run,
      rounds: run.rounds + [round],
      bases: run.bases + [run.stack],
    })

    runs = @walk(repeat.moves, started).map(run => @end_round(run, edit kept_lists))
  }

  if kept_lists.size > 1 { @is_faulty = true }
  @keeps = outer_keeps
  @owner = outer_owner
  for edit run in ended {
    origin = Origin {
      rounds: run.rounds + [Round { index: repeat.index, number: 0 }],
      is_name_only: true,
    }

    for resource in repeat.keeps {
      number = kept_lists.keys().first()?.first_where(it => it.0 == resource)?.1 else 0
      run.stack.push(Held { resource, release: Code { number, used: none }, origin })
    }
  }

  ended
}

fn Run.needs_index(self, index: Int) -> Bool {
  (@rounds + real(@stack).flat_map(held => held.origin.rounds)).any(round => round.index == index)
    or @stack.any(held => held.release.reads == index)
}

// Adds the round's kept resources and their releases, in order, to `kept_lists`.
fn Verdict.end_round(edit self, take run: Run, edit kept_lists: Set<List<(Int, Int)>>) -> Run {
  base = run.bases.pop() else panic("a round has started")
  _ = run.rounds.pop()
  if run.stack.first_items(base.size) != base {
    @is_faulty = true
    return run
  }

  added = copy run.stack[base.size..]
  (kept, own) =
    (added.filter(it => @keeps.has(it.resource)), added.filter(it => not @keeps.has(it.resource)))
  if real(added).first_items(kept.size) != kept { @is_faulty = true }
  if not @keeps.all(resource => kept.any(held => held.resource == resource)) { @is_faulty = true }
  kept_lists.add(kept.map(held => (held.resource, held.release.number)))

  run.stack =
    base + kept.map(held => Held { ..held, origin: Origin { ..held.origin, is_past: true } }) + own
  run = @release_above(run, base.size + kept.size)
  run.gone.extend(own.map(held => held.resource))
  run
}

// These rules are about all of a loop's moves, whether or not their round gets to its end.
fn can_keep(repeat: Loop) -> Bool {
  inside = actions_in(repeat.moves)
  acquired = acquired_by(inside)
  repeat.keeps.all(resource => acquired.has(resource)) and inside.all(action => match action {
    :get(_, held, _) => not repeat.keeps.has(held.resource)
      or acquired.all(it => repeat.keeps.has(it) or not (held.uses(it) or repeat.owner == it))
    :give(_, gifts, _, _) | :leave(_, gifts) => not gifts.all().any(gift => repeat.keeps.has(gift))
    :release(resource, _) => not repeat.keeps.has(resource)
    :repeat(inner) => not acquired_by(actions_in(inner.moves)).any(it => repeat.keeps.has(it))
    :work(_, _) | :choose(_, _, _) => true
  })
}

fn acquired_by(actions: [Action]) -> List<Int> {
  actions.filter_map(action => if action is :get(_, held, _) { some(held.resource) } else { none })
}

// Lists the moves' actions as they're marked, and all those inside them.
pub fn actions_in(moves: [Move]) -> List<Action> {
  moves.flat_map(
    move => [as_marked(move)] + match move.action {
      :get(_, _, some(check)) | :work(_, some(check)) | :give(_, _, some(check), _) =>
        actions_in(check.moves)
      :choose(_, then, otherwise) => actions_in(then) + actions_in(otherwise)
      :repeat(repeat) => actions_in(repeat.moves)
      else => []
    }
  )
}
