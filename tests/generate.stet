// Makes random procedures, and describes them to the package.

import cleanup { Description, Failure, Step }
import random { Rng }
import ./model { Action, Check, Code, Gifts, Held, Loop, Move }

// There are few, so that moves often name the same one.
pub const resources: List<Text> = ["a", "b", "c", "d"]

// Rust doesn't warn if one of these is unused. The last is inside a resource.
pub const indexes: List<Text> = ["_i", "_j", "_k", "_n[d]"]

fn owner_of(index: Int) -> Int? {
  if index == model.embedded_index { resources.find("d") } else { none }
}

// A loop squares its number of paths, and the model follows each one.
const max_paths = 400.0

pub data Sample { moves: List<Move>, returns_value: Bool }

// The kinds of step that only some procedures are given.
pub data Features { has_loops: Bool = false, has_releases: Bool = false }

type Generator { rng: Rng, returns_value: Bool, features: Features, count: Int = 0 }

// Grows a procedure by putting moves in at random places, and keeping those that the model allows.
// `visit` sees every attempt, including the faulty ones.
pub fn grow<E>(seed: Int, attempts: Int, features: Features, visit: fn(Sample) fails E) -> Sample
    fails E {
  var rng = random.new(seed)
  returns_value = rng.chance(0.7)
  var generator = Generator { rng, returns_value, features }
  var moves: List<Move> = if returns_value {
    [Move { action: :leave(generator.code(), Gifts {}) }]
  } else {
    []
  }

  for _ in 0..attempts {
    var attempt = copy moves
    generator.insert(edit attempt)
    if features.has_loops and paths_through(attempt).total() > max_paths { continue }
    visit(Sample { moves: attempt, returns_value })
    if not model.judge(attempt).is_faulty { moves = attempt }
  }

  Sample { moves, returns_value }
}

// Counts the paths that get to the end, and those that finish on the way.
data Paths { ending: F64 = 1.0, finishing: F64 = 0.0 }

fn Paths.total(self) -> F64 { @ending + @finishing }

fn Paths.then(self, next: Paths) -> Paths {
  Paths { ending: @ending * next.ending, finishing: @finishing + @ending * next.finishing }
}

fn Paths.or_else(self, other: Paths) -> Paths {
  Paths { ending: @ending + other.ending, finishing: @finishing + other.finishing }
}

fn paths_through(moves: [Move]) -> Paths {
  var paths = Paths {}
  for move in moves {
    paths = paths.then(match move.action {
      :get(_, _, some(check)) | :work(_, some(check)) | :give(_, _, some(check), _) =>
        paths_through(check.moves).or_else(Paths {})
      :choose(_, then, otherwise) => paths_through(then).or_else(paths_through(otherwise))
      :repeat(repeat) => {
        round = paths_through(repeat.moves)
        var rounds = Paths {}
        for _ in 0..model.max_rounds { rounds = round.then(rounds).or_else(Paths {}) }
        rounds
      }
      :leave(_, _) => Paths { ending: 0.0, finishing: 1.0 }
      else => Paths {}
    })
  }

  paths
}

fn Generator.insert(edit self, edit moves: List<Move>) {
  at = @rng.below(moves.size + 1)
  if at < moves.size and @rng.chance(0.6) {
    match edit moves[at].action {
      :choose(_, then, otherwise) => {
        return if @rng.chance(0.5) { @insert(edit then) } else { @insert(edit otherwise) }
      }
      :repeat(repeat) => return @insert(edit repeat.moves)
      :get(_, _, some(check)) | :work(_, some(check)) | :give(_, _, some(check), _) => {
        if @rng.chance(0.3) { return @insert(edit check.moves) }
      }
      else => {}
    }
  }

  moves.insert(at, @move())
}

// allow(may-not-terminate): each move makes a seventh of another on average, so this soon stops.
fn Generator.move(edit self) -> Move {
  if @features.has_loops and @rng.chance(0.25) { return @loops() }
  if @features.has_releases and @rng.chance(0.25) { return @release() }

  action: Action = match @rng.below(14) {
    0..=2 => return @get(@resource())
    3 => :work(@code_or_blank(), @check())
    4..=6 => return @give(@gifts())
    7 => :choose(@code(), [], [])
    8 => :choose(@code(), [@move()], [@move()])
    9 => {
      // Branches that may acquire the same things in different orders are the hardest to join.
      (first, second) = (@resource(), @resource())
      :choose(@code(), [@get(first), @get(second)], [@get(@resource()), @get(first)])
    }
    10 => {
      gifts = @gifts()
      given = Move { action: :give(@code_or_blank(), gifts, none, false) }
      :choose(@code(), [given] + gifts.all().map(resource => @get(resource)), [])
    }
    11 | 12 => {
      // A step that lists several resources is seldom sound unless they've just been acquired.
      gifts = @gifts()
      last = if @rng.chance(0.5) { @give(gifts) } else { @leave(gifts) }
      :choose(@code(), gifts.always.map(resource => @get(resource)) + [last], [])
    }
    else => return @leave(if @rng.chance(0.5) { @gifts() } else { Gifts {} })
  }

  @marked(action)
}

// Branches that each have a loop are the hardest to join, most of all if the index is the same.
fn Generator.loops(edit self) -> Move {
  if @rng.chance(0.7) { return @repeat(@rng.below(indexes.size)) }
  index = @rng.below(indexes.size)
  if @features.has_releases and @rng.chance(0.4) { return @release_one_arm(index) }
  @marked(:choose(@code(), [@repeat(index)], if @rng.chance(0.7) { [@repeat(index)] } else { [] }))
}

// Each arm's loop keeps one name under the same index, and then the first is released.
fn Generator.release_one_arm(edit self, index: Int) -> Move {
  kept = [@resource(), @resource()]
  arms = kept.map(resource => Move {
    action: :repeat(Loop {
      index,
      owner: owner_of(index),
      condition: @code(),
      moves: [@get(resource)],
      keeps: [resource],
    }),
  })

  either = Move { action: :choose(@code(), [arms[0]], [arms[1]]) }
  Move { action: :choose(@code(), [either, Move { action: :release(kept[0], true) }], []) }
}

// allow(may-not-terminate): each inner loop has a later index, and there are only a few.
fn Generator.repeat(edit self, index: Int) -> Move {
  var keeps = List.filled_by(resources.size, resource => resource)
  @rng.shuffle(edit keeps)
  keeps.truncate(@rng.below(3))
  var moves = keeps.map(resource => @get(resource))
  if keeps.size > 0 and @rng.chance(0.2) {
    // The paths have to agree about what's kept, though they needn't about the round's own.
    var other = keeps.map(resource => @get(resource))
    own = @resource()
    moves.insert(@rng.below(moves.size + 1), @get(own))
    other.insert(@rng.below(other.size + 1), @get(own))
    moves = [Move { action: :choose(@code(), moves, other) }]
    if @rng.chance(0.7) { moves.push(@give(Gifts { always: [own] })) }
  }

  if index + 1 < indexes.size and @rng.chance(0.25) { moves.push(@repeat(index + 1)) }
  if @features.has_releases and @rng.chance(0.1) { moves.push(@release()) }
  if @rng.chance(0.05) { keeps.push(@resource()) }
  @marked(:repeat(Loop { index, owner: owner_of(index), condition: @code(), moves, keeps }))
}

fn Generator.marked(edit self, action: Action) -> Move {
  Move {
    action,
    using: if @rng.chance(0.06) { [@resource(), @resource()] } else { [] },
    ignoring: if @rng.chance(0.15) { [@resource(), @resource()] } else { [] },
  }
}

fn Generator.get(edit self, resource: Int) -> Move {
  // Most releases of a resource read the same, and some name a resource.
  other = @rng.below(20)
  used = if other < resources.size { some(other) } else { none }
  reads = @index_read()
  number = 10_000 + resource * 100 + ((reads else -1) + 1) * 10 + (used else -1) + 1
  release = Code { number, used, reads }
  @marked(:get(@code_or_blank(), Held { resource, release }, @check()))
}

fn Generator.give(edit self, gifts: Gifts) -> Move {
  @marked(:give(@code_or_blank(), gifts, @check(), @rng.chance(0.5)))
}

fn Generator.release(edit self) -> Move { @marked(:release(@resource(), @rng.chance(0.6))) }

fn Generator.leave(edit self, gifts: Gifts) -> Move {
  @marked(:leave(if @returns_value { @value() } else { none }, gifts))
}

fn Generator.value(edit self) -> Code {
  if @rng.chance(0.75) { return @code() }
  resource = @resource()
  Code { number: resource, used: resource, is_name: true }
}

fn Generator.check(edit self) -> Check? {
  if @rng.chance(0.5) { return none }
  Check { condition: @code(), moves: if @rng.chance(0.85) { [@leave(Gifts {})] } else { [] } }
}

fn Generator.code_or_blank(edit self) -> Code? {
  if @rng.chance(0.25) { none } else { @code() }
}

fn Generator.code(edit self) -> Code {
  @count += 1
  used = if @rng.chance(0.2) { some(@resource()) } else { none }
  Code { number: @count, used, reads: @index_read() }
}

fn Generator.index_read(edit self) -> Int? {
  if @features.has_loops and @rng.chance(0.15) { @rng.below(model.embedded_index) } else { none }
}

// Half of these list one resource, and the rest list several. Now and then one is listed twice.
fn Generator.gifts(edit self) -> Gifts {
  var listed = List.filled_by(resources.size, resource => resource), gifts = Gifts {}
  @rng.shuffle(edit listed)
  listed.truncate(if @rng.chance(0.5) { 1 } else { 2 + @rng.below(resources.size - 1) })
  if @rng.chance(0.1) { listed.push(@resource()) }
  for resource in listed {
    if @rng.chance(0.4) { gifts.if_held.push(resource) } else { gifts.always.push(resource) }
  }

  gifts
}

fn Generator.resource(edit self) -> Int { @rng.below(resources.size) }

// The code calls `op` and `ask`, which record the number that they're given. `op` returns it too.
// A resource's name stands for its number.
pub fn describe(sample: Sample, header: Str, result_type: Str) -> Description {
  Description {
    header,
    result_type: if sample.returns_value { result_type } else { none },
    steps: Scope { offset: "" }.steps(sample.moves),
  }
}

// `offset` is the code that adds the indexes of the loops around a move to each of its numbers.
data Scope { offset: Text }

fn Scope.steps(self, moves: [Move]) -> List<Step> {
  moves.map(move => @step(move.action).using(named(move.using)).ignoring(named(move.ignoring)))
}

fn Scope.step(self, action: Action) -> Step {
  match action {
    :get(code, held, check) =>
      cleanup.acquire(resources[held.resource], @run(code), @run(held.release), @failure(check))
    :work(code, check) => cleanup.call(@run(code), @failure(check))
    :give(code, gifts, check, even_on_failure) => cleanup.transfer(
      named(gifts.always),
      @run(code),
      @failure(check),
      even_on_failure,
      named(gifts.if_held),
    )
    :release(resource, if_held) => cleanup.release(resources[resource], if_held)
    :choose(condition, then, otherwise) =>
      cleanup.branch(@call("ask", condition), @steps(then), @steps(otherwise))
    :repeat(repeat) => {
      index = indexes[repeat.index]
      var inner = copy self
      if repeat.owner is none {
        inner.offset.add(" + {model.weight(repeat.index)} * {index}")
      }

      cleanup.repeat(
        index,
        @call("ask", repeat.condition),
        inner.steps(repeat.moves),
        named(repeat.keeps),
      )
    }
    :leave(value, gifts) => cleanup.finish(
      value.map(code => @call("op", code)),
      named(gifts.always),
      named(gifts.if_held),
    )
  }
}

fn Scope.failure(self, check: Check?) -> Failure? {
  check.map(it => Failure { condition: @call("ask", it.condition), steps: @steps(it.moves) })
}

fn named(listed: [Int]) -> List<Text> { listed.map(resource => resources[resource]) }

fn Scope.run(self, code: Code?) -> Text {
  if code is some(found) { "{@call("op", found)};" } else { "" }
}

fn Scope.call(self, function: Str, code: Code) -> Text {
  if code.is_name { return resources[code.number] }
  used: Str = if code.used is some(resource) { resources[resource] } else { "0" }
  reading = code.reads.map(index => " + {model.reading_weight} * {indexes[index]}") else ""
  "{function}({code.number}{@offset}{reading}, {used})"
}
