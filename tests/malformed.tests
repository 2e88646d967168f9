// The descriptions that are refused for how they're written, whatever they hold.

import cleanup { acquire, branch, call, fails_if, finish, transfer }
import ./samples { get_or, hold, use, verdict, verdict_as_is }

test "a procedure with no result may just end" {
  expect verdict_as_is([]) == "built"
  expect verdict_as_is([get_or("a", fails_if("!a")), use("a")]) == "built"
}

test "every path has to return a value, or none may" {
  expect verdict_as_is([branch("c", [finish("1")], [finish("2")])], "int") == "built"
  expect verdict_as_is([branch("c", [finish("1")])], "int")
    == "at the end: the procedure has to return a value"
  expect verdict([call("", fails_if("c"))])
    == "step 1.failure.1: the procedure has to return a value"
  expect verdict_as_is([finish(" ")], "int") == "step 1: the procedure has to return a value"
  expect verdict_as_is([finish("0")])
    == "step 1: the procedure has no result type, so it can't return a value"
}

test "a step that could never run is refused, and not dropped" {
  expect verdict_as_is([branch("c", [finish()], [finish()]), call("f();")])
    == "step 2: every path has finished before this step"
  expect verdict_as_is([branch("c", [], [finish(), call("f();")])])
    == "step 1.otherwise.2: every path has finished before this step"
}

test "a misspelled resource is refused wherever it's listed" {
  step = each(
    transfer(["b"], ""),
    transfer([], "", if_held: ["b"]),
    finish(gives: ["b"]),
    call("f();").using(["b"]),
    call("f();").ignoring(["b"]),
  )

  expect verdict_as_is([hold("a"), step]) == "step 2: no step acquires b"
}

test "a name, a release or a condition can't be blank" {
  expect verdict_as_is([acquire(" ", "get();", "put();")]) == "step 1: the resource has no name"
  expect verdict_as_is([acquire("a", "get();", "")]) == "step 1: the resource has no release"
  expect verdict_as_is([branch("", [])]) == "step 1: the condition is blank"
  expect verdict_as_is([get_or("a", fails_if("\n"))]) == "step 1: the condition is blank"
}
