// Compares the package with the model, on every path of random procedures.

import cleanup { Style, Syntax }
import ./generate { Features, Sample }
import ./model { Action, Move }

// Runs the C that's emitted for a sample, a line at a time.
type Machine { answers: List<Bool>, trace: List<Int> = [], variables: Map<Text, Int> }

fn Machine.run(edit self, lines: [Str]) -> Int? {
  var at = 2
  while at < lines.size {
    line = lines[at].trim().trim_suffix(";")
    if line.strip_prefix("if ") is some(condition) {
      if @evaluate(condition.trim_suffix(" \{")) == 0 { at = block_end(lines, at) }
    } else if line.strip_prefix("while ") is some(condition) {
      if @evaluate(condition.trim_suffix(" \{")) == 0 { at = block_end(lines, at) }
    } else if line == "}" and lines[block_start(lines, at)].trim().starts_with("while ") {
      at = block_start(lines, at) - 1
    } else if line.cut_text(" += ") is (name, some("1")) {
      @variables.increment(name)
    } else if line.cut_text(" -= ") is (name, some("1")) {
      @variables[name] = @evaluate(name) - 1
    } else if line == "} else \{" {
      at = block_end(lines, at)
    } else if line.strip_prefix("goto ") is some(label) {
      at += lines[at..].find_where(later => later == "{label}:") else panic("no label lies ahead")
    } else if line.strip_prefix("return") is some(value) {
      return if value.is_empty() { none } else { @evaluate(value.trim()) }
    } else if line.trim_prefix("int ").cut_text(" = ") is (name, some(value)) {
      @variables[name] = @evaluate(value)
    } else if line.starts_with("op(") {
      _ = @evaluate(line)
    } else {
      expect line is "" | "}" | "int result" or line.ends_with(":")
    }

    at += 1
  }

  none
}

fn Machine.evaluate(edit self, text: Str) -> Int {
  if text.strip_prefix("!") is some(inner) {
    return if @evaluate(inner) == 0 { 1 } else { 0 }
  }

  if generate.resources.find_where(name => name == text) is some(resource) { return resource }
  if text.starts_with("(") { return @evaluate(text[1..text.size - 1]) }
  (function, some(arguments)) = text.cut('(') else {
    if text.cut_text(" || ") is (left, some(right)) {
      return max(@evaluate(left), @evaluate(right))
    }

    if text.strip_suffix(" > 0") is some(left) {
      return if @evaluate(left) > 0 { 1 } else { 0 }
    }

    if text.cut_text(" + ") is (left, some(right)) { return @evaluate(left) + @evaluate(right) }
    if text.cut_text(" * ") is (left, some(right)) { return @evaluate(left) * @evaluate(right) }
    return text.to_int() else @variables.get(text) else panic("{text} has no value")
  }

  number = @evaluate(arguments.cut(',').0)
  @trace.push(number)
  if function == "op" { number } else if @answers.remove(0) { 1 } else { 0 }
}

fn block_end(lines: [Str], start: Int) -> Int {
  closing = "{lines[start][..lines[start].bytes.skip(0, " ")]}}"
  start
    + 1
    + (lines[start + 1..].find_where(line => line.starts_with(closing)) else panic("unclosed"))
}

fn block_start(lines: [Str], end: Int) -> Int {
  indent = lines[end].bytes.skip(0, " ")
  lines[..end].find_last_where(line => line.ends_with("\{") and line.bytes.skip(0, " ") == indent)
    else panic("unopened")
}

fn compare(sample: Sample) {
  verdict = model.judge(sample.moves)
  procedure = cleanup.build(generate.describe(sample, "f()", "int")) catch _ {
    expect verdict.is_faulty
    return
  }

  expect not verdict.is_faulty
  shallow = Syntax { ..cleanup.c, max_depth: 0 }
  for (target, style) in [
    (cleanup.c, Style.nested),
    (cleanup.c, Style.labeled),
    (shallow, Style.nested),
  ] {
    code = procedure.emit(target, style)
    expect not verdict.disputed.is_empty() or not code.contains("has_")
    for resource, name in generate.resources {
      expect verdict.disputed.has(resource) or not code.contains("has_{name}")
    }

    expect style == :labeled or not code.contains("goto")
    lines = code.lines()
    for run in verdict.runs {
      variables = Map.of(generate.indexes, index => (index, model.leftover))
      var machine = Machine { answers: run.answers, variables }
      expect machine.run(lines) == run.value
      expect machine.trace == run.trace
    }
  }
}

test "a procedure is refused just when a path is faulty, and otherwise each path runs as it should" (
  seed: Int,
) {
  set_time_limit(120s)
  _ = generate.grow(seed, 28, Features {}, compare)
}

test "so is a procedure with loops, on each path of up to two rounds" (seed: Int) {
  set_time_limit(120s)
  _ = generate.grow(seed, 28, Features { has_loops: true }, compare)
}

test "so is a procedure that releases early, with loops or without" (seed: Int, has_loops: Bool) {
  set_time_limit(120s)
  _ = generate.grow(seed, 28, Features { has_loops, has_releases: true }, compare)
}

// Names the rarer kinds of move that are among these.
fn kinds(moves: [Move]) -> List<Text> {
  var found = List<Text>()
  for move in moves {
    if not move.using.is_empty() { found.push("using") }
    if not move.using.is_empty() and move.action is :get(_, _, _) {
      found.push("using acquisition")
    }

    if not move.ignoring.is_empty() { found.push("ignoring") }
    match move.action {
      :get(none, _, some(_)) => found.push("blank acquisition")
      :work(none, some(_)) => found.push("blank call")
      :give(code, gifts, check, even_on_failure) => {
        if code is none and check is not none { found.push("blank transfer") }
        if gifts.if_held.size > 1 and not gifts.always.is_empty() { found.push("mixed transfer") }
        if gifts.all().size > 1 and check is not none and even_on_failure {
          found.push("several even on failure")
        }
      }
      :leave(value, gifts) => {
        if gifts.all().size > 1 { found.push("several returned") }
        if value is some(code) and code.is_name {
          found.push(if gifts.all().has(code.number) { "name given" } else { "name not given" })
        }
      }
      :choose(_, then, otherwise) => found.append(kinds(then) + kinds(otherwise))
      else => {}
    }
  }

  found
}

// Faulty attempts are thrown away, so a change to the generator could silently lose a kind.
test "the random procedures that are accepted have each hard case" {
  var seen = Set<Text>()
  for seed in 0..500 {
    sample = generate.grow(seed, 28, Features {}, _ => {})
    seen.extend(kinds(sample.moves))
    code = cleanup.build(generate.describe(sample, "f()", "int")).emit(cleanup.c, :labeled)
    if code.contains(" = has_") { seen.add("copied flag") }
  }

  expect seen.keys().sorted() == [
    "blank acquisition",
    "blank call",
    "blank transfer",
    "copied flag",
    "ignoring",
    "mixed transfer",
    "name given",
    "name not given",
    "several even on failure",
    "several returned",
    "using",
    "using acquisition",
  ]
}

test "the random procedures with loops have each hard case, and each refusal" {
  set_time_limit(120s)
  var seen = Set<Text>()
  for seed in 0..200 {
    _ = generate.grow(seed, 28, Features { has_loops: true }, sample => {
      procedure = cleanup.build(generate.describe(sample, "f()", "int")) catch e {
        seen.add("{e.reason}".cut('(').0)
        return
      }

      code = procedure.emit(cleanup.c, :labeled)
      if code.contains(" || ") { seen.add("several flags for an unwinding") }
      if code.contains("        while (_j > 0)") and code.contains("_i + ") {
        seen.add("inner unwinding")
      }

      if code.contains("_i + 1000000 * _j") { seen.add("nested loops") }
    })
  }

  expect [
    "several flags for an unwinding",
    "inner unwinding",
    "nested loops",
    "index_in_use",
    "release_needs_index",
    "read_after_counting_down",
    "handed_over_each_round",
    "kept_not_acquired",
    "kept_in_inner_loop",
    "kept_handed_over",
    "kept_missing",
    "kept_differently",
    "older_than_kept",
    "kept_release_uses_own",
  ].filter(kind => not seen.has(kind)) == []
}

// Whether it releases what one arm's loop keeps, while the other arm's still needs the same index.
fn unwinds_one_arm(action: Action) -> Bool {
  :choose(_, [either, after], _) = action else return false
  :choose(_, [first], [second]) = either.action else return false
  (:repeat(ours), :repeat(theirs), :release(resource, _)) =
    (first.action, second.action, after.action) else return false
  ours.index == theirs.index
    and ours.keeps.has(resource)
    and theirs.keeps.any(other => other != resource)
}

test "the random procedures that release early have each hard case, and each refusal" {
  set_time_limit(120s)
  var seen = Set<Text>()
  for seed in 0..200 {
    _ = generate.grow(seed, 28, Features { has_loops: true, has_releases: true }, sample => {
      _ = cleanup.build(generate.describe(sample, "f()", "int")) catch e {
        seen.add("{e.reason}".cut('(').0)
        return
      }

      if model.actions_in(sample.moves).any(unwinds_one_arm) { seen.add("one arm unwound") }
    })
  }

  expect [
    "one arm unwound",
    "released_out_of_order",
    "used_after_release",
    "released_not_held",
    "released_each_round",
    "kept_released",
    "release_uses_released",
  ].filter(kind => not seen.has(kind)) == []
}
