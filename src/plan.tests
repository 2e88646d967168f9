import ../cleanup { Description, Step, acquire, branch, call, fails_if, finish, transfer }

fn plan_of(steps: List<Step>) -> Plan { plan(lower.lower(Description { header: "f()", steps })) }

fn get(name: Str) -> Step {
  acquire(name, "get({name})", "put({name})", fails_if("failed"))
}

fn give(name: Str) -> Step { transfer([name], "give({name})") }
fn may_fail() -> Step { call("", fails_if("failed")) }

test "the failures of a straight line share one chain" {
  planned = plan_of([get("a"), may_fail(), get("b"), get("c"), may_fail()])
  expect planned.chains.links.size == 3 and planned.flags.is_empty()
}

test "a name that's acquired again shares its release" {
  item = [get("item"), may_fail(), give("item")]
  expect plan_of([get("list")] + item + item + item).chains.links.size == 2
}

test "there's no flag if the branches that meet agree" {
  step = each(
    branch("c", [get("b")], [get("b")]),
    branch("c", [get("b"), give("b")]),
    branch("c", [give("a")], [give("a")]),
    branch("c", [give("a"), get("a")]),
    branch("c", [get("b"), finish()]),
    branch("c", [may_fail()], [give("a"), finish()]),
  )

  expect plan_of([get("a"), step, may_fail()]).flags.is_empty()
}

test "a disagreement has one flag, however deep it is" {
  step = each(
    branch("c", [get("b")]),
    branch("c", [], [give("a")]),
    branch("c", [branch("d", [], [branch("e", [get("b")])])]),
    branch("c", [get("b")], [branch("d", [get("b")])]),
  )

  expect plan_of([get("a"), step]).flags.size == 1
}

test "a flag that no cleanup tests is left out" {
  optional = branch("c", [acquire("a", "", "put(a)")])
  planned = plan_of([optional, finish(if_held: ["a"])])
  expect planned.flags.is_empty()
  expect planned.body.actions == [:branch(Condition { text: "c" }, [], [])]
}
