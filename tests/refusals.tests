import cleanup { Description, Failure, Step, acquire, branch, call, fails_if, finish, transfer }

fn verdict(steps: List<Step>, result_type: Text? = none) -> Text {
  _ = cleanup.build(Description { header: "f()", result_type, steps }) catch e { return "{e}" }
  "built"
}

fn get(name: Str, failure: Failure? = none) -> Step {
  acquire(name, "{name} = get();", "put({name});", failure)
}

test "a procedure with no result may just end" {
  expect verdict([]) == "built"
  expect verdict([get("a", fails_if("!a")), call("use(a);")]) == "built"
}

test "every path has to return a value, or none may" {
  expect verdict([branch("c", [finish("1")], [finish("2")])], "int") == "built"
  expect verdict([branch("c", [finish("1")])], "int")
    == "at the end: the procedure has to return a value"
  expect verdict([call("", fails_if("c")), finish("0")], "int")
    == "step 1.failure.1: the procedure has to return a value"
  expect verdict([finish(" ")], "int") == "step 1: the procedure has to return a value"
  expect verdict([finish("0")])
    == "step 1: the procedure has no result type, so it can't return a value"
}

test "a step that could never run is refused, and not dropped" {
  expect verdict([branch("c", [finish()], [finish()]), call("f();")])
    == "step 2: every path has finished before this step"
  expect verdict([branch("c", [], [finish(), call("f();")])])
    == "step 1.otherwise.2: every path has finished before this step"
}

test "a misspelled resource is refused wherever it's listed" {
  step = each(
    transfer(["b"], ""),
    transfer([], "", if_held: ["b"]),
    finish(gives: ["b"]),
    call("f();").using(["b"]),
    call("f();").ignoring(["b"]),
  )

  expect verdict([get("a"), step]) == "step 2: no step acquires b"
}

test "a name, a release or a condition can't be blank" {
  expect verdict([acquire(" ", "get();", "put();")]) == "step 1: the resource has no name"
  expect verdict([acquire("a", "get();", "")]) == "step 1: the resource has no release"
  expect verdict([branch("", [])]) == "step 1: the condition is blank"
  expect verdict([get("a", fails_if("\n"))]) == "step 1: the condition is blank"
}
