// A slow, plain account of what a procedure should do. It walks every path with a real stack, and
// knows nothing of flags or shared cleanup.

// A piece of code, which records its number when it runs, and may use a resource. A value may
// instead be just the name of the resource with that number, which records nothing.
pub data Code { number: Int, used: Int?, is_name: Bool = false }
pub data Check { condition: Code, moves: List<Move> }
pub data Gifts { always: List<Int> = [], if_held: List<Int> = [] }

pub fn Gifts.all(self) -> List<Int> { @always + @if_held }

// The release also uses what's in `using`, which the walk fills in from the move.
pub data Held { resource: Int, release: Code, using: List<Int> = [] }

fn Held.uses(self, resource: Int) -> Bool { @release.used == resource or @using.has(resource) }

// The author says that the move also uses what's in `using`, and that its own pieces of code don't
// use what's in `ignoring`, though they may name it.
pub data Move { action: Action, using: List<Int> = [], ignoring: List<Int> = [] }

// A `Code?` that's none is blank.
pub type Action =
  | get(Code?, Held, Check?)
  | work(Code?, Check?)
  // The Bool says that the gifts are taken even if the check fails.
  | give(Code?, Gifts, Check?, Bool)
  | choose(Code, List<Move>, List<Move>)
  | leave(Code?, Gifts)

// One path so far. `answers` has the outcome of each condition, and `trace` the code that ran.
pub data Run {
  answers: List<Bool> = [],
  trace: List<Int> = [],
  value: Int? = none,
  stack: List<Held> = [],
  handed_over: List<Int> = [],
}

pub data Verdict {
  runs: List<Run> = [],
  is_faulty: Bool = false,

  // The resources that two paths have disagreed about where they met.
  disputed: Set<Int> = Set(),
  acquired: Set<Int> = Set(),
  listed: Set<Int> = Set(),
}

pub fn judge(moves: [Move]) -> Verdict {
  var verdict = Verdict {}
  for run in verdict.walk(moves, [Run {}]) { verdict.leave(run, none, Gifts {}) }
  if not verdict.acquired.has_all(verdict.listed) { verdict.is_faulty = true }
  verdict
}

// Returns the runs that carry on after these moves.
// allow(may-not-terminate): each call is for the moves inside a move, which `as_marked` keeps.
fn Verdict.walk(edit self, moves: [Move], start: List<Run>) -> List<Run> {
  var runs = copy start
  for move in moves {
    if runs.is_empty() { @is_faulty = true }
    if runs.any(run => move.using.any(used => run.handed_over.has(used))) { @is_faulty = true }
    @listed.extend(move.using + move.ignoring)
    runs = @step(as_marked(move), runs)
    @note_disputes(runs)
  }

  runs
}

// Paths agree about a resource if they all hold it with the same release, and in the same order.
fn Verdict.note_disputes(edit self, runs: [Run]) {
  var holders = Map<(Int, Int), Int>(), orders = Set<(Int, Int)>()
  for run in runs {
    for at, held in run.stack {
      holders.increment((held.resource, held.release.number))
      for older in run.stack[..at] { orders.add((older.resource, held.resource)) }
    }
  }

  for (resource, _), count in holders {
    if count < runs.size { @disputed.add(resource) }
  }

  for (older, newer) in orders {
    if orders.has((newer, older)) { @disputed.add(older) }
  }
}

// Leaves the moves inside the action as they are.
fn as_marked(move: Move) -> Action {
  ignored = move.ignoring
  match move.action {
    :get(code, held, check) => {
      // A release may name its own resource. No code here assigns to one, so it's read elsewhere.
      release = held.release.without(ignored + [held.resource])
      kept = Held { ..held, release, using: move.using }
      :get(code?.without(ignored), kept, check?.without(ignored))
    }
    :work(code, check) => :work(code?.without(ignored), check?.without(ignored))
    :give(code, gifts, check, even_on_failure) =>
      :give(code?.without(ignored), gifts, check?.without(ignored), even_on_failure)
    :choose(condition, then, otherwise) => :choose(condition.without(ignored), then, otherwise)
    :leave(value, gifts) => :leave(value?.without(ignored), gifts)
  }
}

fn Code.without(self, ignored: [Int]) -> Code {
  if ignored.any(resource => @used == resource) { Code { ..self, used: none } } else { self }
}

fn Check.without(self, ignored: [Int]) -> Check {
  Check { ..self, condition: @condition.without(ignored) }
}

fn Verdict.step(edit self, action: Action, take runs: List<Run>) -> List<Run> {
  match action {
    :get(code, held, check) => {
      (failed, passed) = @split(@run_all(runs, code), check?.condition)
      @recover(check, failed) + passed.map(run => @get(run, held))
    }
    :work(code, check) => {
      (failed, passed) = @split(@run_all(runs, code), check?.condition)
      @recover(check, failed) + passed
    }
    :give(code, gifts, check, even_on_failure) => {
      (failed, passed) = @split(@run_all(runs, code), check?.condition)

      // With blank code, it's the condition that takes the gifts.
      if code is not none and gifts.all().any(gift => check?.condition.used == gift) {
        @is_faulty = true
      }

      @recover(check, failed.map(run => if even_on_failure { @give(run, gifts) } else { run }))
        + passed.map(run => @give(run, gifts))
    }
    :choose(condition, then, otherwise) => {
      (yes, no) = @split(runs, condition)
      @walk(then, yes) + @walk(otherwise, no)
    }
    :leave(value, gifts) => {
      for run in runs { @leave(run, value, gifts) }
      []
    }
  }
}

fn Verdict.run(edit self, take run: Run, code: Code) -> Run {
  if code.used is some(resource) and run.handed_over.has(resource) { @is_faulty = true }
  if not code.is_name { run.trace.push(code.number) }
  run
}

fn Verdict.run_all(edit self, runs: [Run], code: Code?) -> List<Run> {
  runs.map(run => if code is some(found) { @run(run, found) } else { run })
}

// Returns the runs in which the condition is true, and those in which it's false or is missing.
fn Verdict.split(edit self, take runs: List<Run>, condition: Code?) -> (List<Run>, List<Run>) {
  asked = @run_all(runs, condition else return ([], runs))
  (asked.map(run => answered(run, true)), asked.map(run => answered(run, false)))
}

fn answered(run: Run, answer: Bool) -> Run { Run { ..run, answers: run.answers + [answer] } }

fn Verdict.recover(edit self, check: Check?, failed: List<Run>) -> List<Run> {
  if check is some(found) { @walk(found.moves, failed) } else { [] }
}

fn Verdict.get(edit self, take run: Run, held: Held) -> Run {
  if run.stack.any(older => older.resource == held.resource or older.uses(held.resource)) {
    @is_faulty = true
  }

  @acquired.add(held.resource)
  run.stack.push(held)
  run.handed_over.retain(resource => resource != held.resource)
  run
}

fn Verdict.give(edit self, take run: Run, gifts: Gifts) -> Run {
  for gift in gifts.all() {
    if run.handed_over.has(gift) { @is_faulty = true }
    run.handed_over.push(gift)
  }

  @part_with(run, gifts)
}

fn Verdict.part_with(edit self, take run: Run, gifts: Gifts) -> Run {
  @listed.extend(gifts.all())
  for gift in gifts.always {
    if not run.stack.any(held => held.resource == gift) { @is_faulty = true }
    run.stack.retain(held => held.resource != gift)
  }

  run.stack.retain(held => not gifts.if_held.has(held.resource))
  run
}

fn Verdict.leave(edit self, take run: Run, value: Code?, gifts: Gifts) {
  if value is some(code) { run = @run(run, code) }
  run.value = value?.number
  run = @part_with(run, gifts)
  while run.stack.pop() is some(held) {
    if value is some(code) and code.is_name and code.used == held.resource { @is_faulty = true }
    if run.handed_over.any(taken => held.uses(taken)) { @is_faulty = true }
    run = @run(run, held.release)
  }

  @runs.push(run)
}
