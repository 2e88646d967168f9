// Builds and emits procedures that are far larger than real ones, in each shape that could be slow
// or deep, and checks how many releases come out.

import cleanup {
  Description, Step, Style, acquire, branch, call, fails_if, finish, release, repeat, transfer,
}

data WrongCount { shape: Text, style: Style, releases: Int }
data SlowJoin { making_flags: Duration, keeping_flags: Duration }

fn get(name: Str) -> Step {
  acquire(name, "{name} = get(base);", "put(base, {name});", fails_if("!{name}", "-1"))
}

fn give(name: Str) -> Step { transfer([name], "", fails_if("give({name})", "-2")) }

fn names(count: Size) -> List<Text> { List.filled_by(count, n => "r{n}") }

fn run(shape: Str, body: List<Step>, labeled_releases: Int, nested_releases: Int) {
  started = Clock.monotonic()
  steps = [acquire("base", "base = open();", "close(base);")] + body + [finish("0")]
  procedure = cleanup.build(Description { header: "int f(void)", result_type: "int", steps })
  for (style, expected) in [(Style.labeled, labeled_releases), (Style.nested, nested_releases)] {
    releases = procedure.emit(cleanup.c, style).count("put(")
    if releases != expected { fail WrongCount { shape, style, releases } }
  }

  Console.print("{shape}: {Clock.monotonic() - started}")
}

fn time_to_build(steps: List<Step>) -> Duration {
  started = Clock.monotonic()
  _ = cleanup.build(Description { header: "void f(void)", steps })
  Clock.monotonic() - started
}

// A join that keeps many flags should cost about as much as the one that made them. Each level of a
// deep branch is such a join.
fn check_join() {
  optional = branch("inner", names(100_000).map(name => acquire(name, "", "put({name});")))
  making_flags = time_to_build([optional])
  keeping_flags = time_to_build([branch("outer", [branch("middle", [], [optional])])])
  if keeping_flags > making_flags * 10 { fail SlowJoin { making_flags, keeping_flags } }
}

fn main() {
  check_join()
  run("2,000 held at once", names(2000).map(get), 2000, 2000)
  run("200,000 calls", [get("a")] + List.filled(200_000, call("use(a);")), 1, 1)
  run("1,000 items, each handed over", names(1000).flat_map(_ => [get("a"), give("a")]), 1, 1000)

  // There are 2^500 paths. In nested blocks, each failure repeats the releases before it.
  optional = names(500).map(name => branch("wants({name})", [get(name)]))
  run("500 optional resources", optional, 500, 500 * 501 / 2)

  // Each handover leaves a list that no earlier cleanup ends with.
  oldest_first = names(300).map(get) + names(300).map(give)
  run("300 handed over oldest first", oldest_first, 300 * 301 / 2, 300 * 301 / 2)

  var deep = List<Step>()
  for name in names(1000) { deep = [branch("is({name})", [get(name)], deep)] }
  run("1,000 branches deep", deep, 1000, 1000)
  run_loops()
  run_releases()
}

fn run_loops() {
  // In nested blocks, each exit inside a round has its own copy of the releases.
  indexed = names(500).map(name => "{name}[i]")
  kept = repeat("i", "more()", indexed.map(get), indexed)
  run("500 kept by one loop", [kept], 500 + 499, 501 * 500 + 500 * 499 / 2)

  in_turn = names(300).map(name => {
    slot = "{name}[at_{name}]"
    repeat("at_{name}", "more()", [get(slot)], [slot])
  })

  run("300 loops in turn", in_turn, 300, 300 + 300 * 301 / 2)

  // Each kept name gets a flag of its own, and they share one unwinding.
  plain = names(500).map(name => acquire(name, "", "put(base, {name});"))
  optional = names(500).map(name => branch("c", [transfer([name], "")]))
  run(
    "500 kept, each maybe handed over",
    [repeat("i", "c", plain, names(500))] + optional,
    500,
    500,
  )

  // Every loop has to be checked for more than one round.
  var deep = List<Step>()
  for name in names(200) {
    own = acquire("own_{name}", "", "drop();")
    deep = [repeat("at_{name}", "c", [acquire(name, "", "put(base);"), own] + deep, [name])]
  }

  run("200 loops deep", deep, 200, 200)

  // Each level starts on an index that the innermost one counts down.
  deep = [repeat("k", "c", [acquire("a", "", "put(base);")], ["a"])]
  for name in names(200) {
    deep = [repeat("k", "c", []), repeat("at_{name}", "c", deep)]
  }

  run("200 loops deep, with an index counted down", deep, 1, 1)
}

fn run_releases() {
  (all, plain) = (names(2000), names(2000).map(name => acquire(name, "", "put(base, {name});")))
  releases = all.map(name => release(name, if_held: true))
  run("2,000 released newest first", plain + releases.reversed(), 2000, 2000)
  run("2,000 that can fail, each released", all.map(get) + releases.reversed(), 3999, 3999)
  optional = plain[..500].map(step => branch("c", [step]))
  run("500 optional resources, each released", optional + releases[..500].reversed(), 500, 500)

  // A kept name can only be released once the others have been handed over.
  kept = repeat("i", "c", plain[..500], all[..500])
  thinned = List.filled_by(500, at => {
    branch("c", [
      transfer([], "", if_held: all[..500].filter(name => name != all[at])),
      releases[at],
      finish("1"),
    ])
  })

  run("500 kept, each released on its own path", [kept] + thinned, 1000, 1000)
  pairs = List.filled(50_000, [copy plain[0], release("r0")]).flat_map(pair => pair)
  run("50,000 acquired and released", pairs, 50_000, 50_000)
}
