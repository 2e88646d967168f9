// What can be handed over, and that it can't be used afterward.

import cleanup { Failure, acquire, branch, call, fails_if, finish, transfer }
import ./samples { get_or, give, handed_over, hold, use, verdict, verdict_as_is }

test "only what's held can be handed over, unless it's marked as optional" {
  optional = each(branch("c", [hold("a")]), get_or("a", Failure { condition: "!a", steps: [] }))
  expect verdict_as_is([optional, give("a")]) == "step 2: a is handed over, but may not be held"
  expect verdict_as_is([optional, transfer([], "give(a);", if_held: ["a"])]) == "built"
  expect verdict_as_is([optional, finish(if_held: ["a"])]) == "built"
}

test "a required resource has to be held, even beside an optional one" {
  start = [branch("c", [hold("a")]), branch("d", [hold("b")]), hold("kept")]
  step =
    each(transfer(["kept", "a"], "", if_held: ["b"]), finish(gives: ["kept", "a"], if_held: ["b"]))

  expect verdict_as_is(start + [step]) == "step 4: a is handed over, but may not be held"
}

test "a resource can't be handed over twice in one step" {
  expect verdict_as_is([hold("a"), each(transfer(["a", "a"], ""), finish(gives: ["a", "a"]))])
    == "step 2: {handed_over("a")}"
}

test "every kind of step is refused if it uses what was handed over" {
  step = each(
    use("a"),
    call("", fails_if("a->bad", "1")),
    call("use(alias);").using(["a"]),
    acquire("b", "b = from(a);", "put(b);"),
    branch("a->ready", []),
    transfer(["a"], ""),
    transfer([], "", if_held: ["a"]),
    finish("a->size"),
    finish("0", ["a"]),
  )

  expect verdict([hold("a"), give("a"), branch("c", [step])]) == "step 3.then.1: {handed_over("a")}"
}

test "a handover on one path is enough, unless that path has finished" {
  expect verdict_as_is([hold("a"), branch("c", [], [give("a")]), use("a")])
    == "step 3: {handed_over("a")}"
  expect verdict_as_is([hold("a"), branch("c", [give("a"), finish()]), use("a")]) == "built"
  expect verdict_as_is([hold("a"), branch("c", [give("a")], [use("a")])]) == "built"
}

test "each resource that a step lists is handed over" {
  start = [hold("a"), hold("b"), hold("c"), hold("d")]
  name = each("a", "b", "c", "d")
  late = handed_over(name)
  expect verdict_as_is(start + [transfer(["a", "b"], "", if_held: ["c", "d"]), use(name)])
    == "step 6: {late}"

  failure = Failure { condition: "failed", steps: [use(name), finish()] }
  expect verdict_as_is(start + [transfer(["a", "b"], "", failure, true, ["c", "d"])])
    == "step 5.failure.1: {late}"
  expect verdict_as_is(start + [transfer(["a", "b"], "", failure, false, ["c", "d"])]) == "built"
}

test "a failed transfer leaves the resource usable, unless it's taken even on failure" {
  failure = Failure { condition: "give(a) < 0", steps: [call("log(a);"), finish()] }
  expect verdict_as_is([hold("a"), transfer(["a"], "", failure)]) == "built"
  expect verdict_as_is([hold("a"), transfer(["a"], "", failure, true)])
    == "step 2.failure.1: {handed_over("a")}"
}

test "a transfer's condition can't use what its code has handed over" {
  expect verdict_as_is([hold("a"), transfer(["a"], "give(a);", fails_if("a->bad"))])
    == "step 2: {handed_over("a")}"
}

test "code that's only spaces is blank, so the condition is the transfer" {
  expect verdict_as_is([hold("a"), transfer(["a"], each("", " ", "\t\n"), fails_if("give(a)"))])
    == "built"
}
